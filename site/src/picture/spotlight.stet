// Picks out the two grains of a quiz question, by outlining them and dimming the rest.
import shading { Rgb, smoothstep, srgb }
import ../rules/question { Question }
import ../rules/rock { no_grain }
import ./outlines { Found }

const color_of_a = srgb(0xffd34d)
const color_of_b = srgb(0x5fe3ff)

pub data Spotlight { a: i32 = no_grain, b: i32 = no_grain }

pub fn Spotlight.new(asked: Question?) -> Spotlight {
  pair = asked else return Spotlight {}
  Spotlight { a: i32(pair.a.id), b: i32(pair.b.id) }
}

// `pixel` is the width of one, in cells.
pub fn Spotlight.shine_on(self, color: Rgb, found: Found, pixel: F32) -> Rgb {
  if @a == no_grain { return color }
  if found.owner != @a and found.owner != @b { return color * 0.22 }

  outline = if found.owner == @a { color_of_a } else { color_of_b }
  outline.mix(color, smoothstep(pixel * 1.5, pixel * 2.5, found.edge))
}
