// Picks out the two grains of a quiz question, by outlining them and dimming the rest. It can also
// mark where they touch.
import shading { Rgb, Vec2, smoothstep, srgb }
import ../rules/question { Question }
import ../rules/rock { no_grain }
import ./outlines { Found }

const color_of_a = srgb(0xffd34d)
const color_of_b = srgb(0x5fe3ff)
const color_of_contact = srgb(0xff3df0)

pub data Spotlight { a: i32 = no_grain, b: i32 = no_grain, marks_contact: Bool = false }

pub fn Spotlight.new(asked: Question?, marks_contact: Bool) -> Spotlight {
  pair = asked else return Spotlight {}
  Spotlight { a: i32(pair.a.id), b: i32(pair.b.id), marks_contact }
}

// `pixel` is the width of one, in cells.
pub fn Spotlight.shine_on(self, color: Rgb, found: Found, pixel: F32) -> Rgb {
  if @a == no_grain { return color }
  if found.owner != @a and found.owner != @b { return color * 0.22 }

  outline = if found.owner == @a { color_of_a } else { color_of_b }
  outline.mix(color, smoothstep(pixel * 1.5, pixel * 2.5, found.edge))
}

// The mark follows the drawn boundary, which can be a cell from the true one. It's the same on both
// sides, so that it favors neither grain.
pub fn Spotlight.mark_contact(
  self,
  color: Rgb,
  place: Vec2,
  found: Found,
  pixel: F32,
  owners: [i32],
) -> Rgb {
  if not @marks_contact { return color }
  if found.owner != @a and found.owner != @b and found.owner != no_grain { return color }
  along = smoothstep(1.6, 1.3, outlines.distance_to_contact(place, @a, @b, owners))

  // A dark rim sets it off from a grain of much the same color, as the tint plate gives.
  rimmed = color * (1 - along * smoothstep(pixel * 5, pixel * 4, found.edge))
  rimmed.mix(color_of_contact, along * smoothstep(pixel * 3.5, pixel * 2.5, found.edge))
}
