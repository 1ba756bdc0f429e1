// The specks of light over the slide: a glint where a crystal has just begun, and the gas that
// streams from the pointer.
import math { tau }
import shading { Quad, Rgb, Rgba, Vec2, direction, exp, fract, random, rgb, saturate }
import ../furnace { Jet }
import ../rules/rock { Rock }
import ../rules/slide
import ./eyepiece { Lens }

// `radius` is in cells.
pub data Spark { place: Vec2, radius: F32, color: Rgb }

const glint_ticks = 18

pub fn glints(rock: Rock, tick: Int) -> List<Spark> {
  rock.grains.filter_map(grain => {
    age = F32(tick - grain.birth.tick) / F32(glint_ticks)
    if age < 0 or age >= 1 { return none }
    Spark {
      place: slide.middle_of_cell(grain.birth.first_cell),
      radius: 6 + 8 * age.sqrt(),
      color: rgb(1, 0.95, 0.85) * (1 - age) * 1.5,
    }
  })
}

pub fn spray(jet: Jet, time: F32) -> List<Spark> {
  color = if jet.is_hot { rgb(1, 0.55, 0.12) } else { rgb(0.25, 0.65, 1) }
  List.filled_by(140, index => {
    flight = fract(time * (0.5 + random(index)) + random(index + 1000))
    heading = direction(random(index + 2000) * tau + flight * 0.9)
    Spark {
      place: jet.place + heading * flight.sqrt() * furnace.jet_radius,
      radius: 2 + 5 * random(index + 3000),
      color: color * (1 - flight) * 2,
    }
  })
}

pub fn Spark.quad(self, lens: Lens) -> Quad {
  Quad.square(lens.spot_of(@place), @radius / lens.cells_per_unit())
}

// A star with four rays.
pub fn Spark.color_at(self, uv: Vec2) -> Rgba {
  offset = (uv * 2 - 1).abs()
  fade = saturate(1 - offset.length())
  @color.with_alpha(saturate(fade.powi(6) + exp(-offset.x * offset.y * 160) * fade * fade))
}
