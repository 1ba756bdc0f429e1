// What a student can do to the temperature.
import shading { Vec2 }
import ./rules/heat { Heat }

// How fast the whole slide cools by itself.
pub table Pace | label: Str | degrees_per_second: F32 {
  hold         | "Hold"     | 0
  slow         | "Slow"     | 5
  fast         | "Fast"     | 20
  quench       | "Quench"   | 150
}

// A jet of gas from the pointer, which brings a place on the slide toward `degrees`.
pub data Jet { place: Vec2, degrees: F32 }

// This is in cells.
pub const jet_radius: F32 = 46

// The last minerals can still grow at this temperature, so the pointer alone makes rock and not
// glass.
pub const cold_jet_degrees: F32 = 600

pub fn apply(edit heat: Heat, pace: Pace, jet: Jet?, seconds: F32) {
  heat.cool_by(pace.degrees_per_second * seconds)
  if jet is some(gas) { heat.blow(gas.place, jet_radius, gas.degrees, 0.4 * seconds) }
}
