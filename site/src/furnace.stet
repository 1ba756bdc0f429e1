// What a student can do to the temperature.
import shading { Vec2 }
import ./rules/heat { Heat }

// How fast the whole slide cools by itself.
pub table Pace | label: Str | degrees_per_second: F32 {
  hold         | "Hold"     | 0
  slow         | "Slow"     | 5
  fast         | "Fast"     | 20
  quench       | "Quench"   | 150
}

// A jet of gas from the pointer, which is aimed at a place on the slide.
pub data Jet { place: Vec2, is_hot: Bool }

// This is in cells.
pub const jet_radius: F32 = 52

// The last minerals can still grow at this temperature, so the pointer alone makes rock and not
// glass.
const cold_jet_degrees: F32 = 600

pub fn apply(edit warmth: Heat, pace: Pace, jet: Jet?, seconds: F32) {
  warmth.cool_by(pace.degrees_per_second * seconds)
  gas = jet else return
  warmth.blow(gas.place, jet_radius, 0.55 * seconds, degrees => {
    if gas.is_hot { heat.hottest } else { min(degrees, cold_jet_degrees) }
  })
}
