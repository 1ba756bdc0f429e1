// The microscope around the slide. A spot in the eyepiece runs from -1 to 1 each way across the
// canvas, which is square.
import math { tau }
import shading { Rgb, Vec2, cos, direction, fract, mix, rgb, smoothstep }
import ../rules/slide

// The slide shows inside this radius, and the ring that turns the filters lies outside it.
pub const field_radius: F32 = 0.91

// `focus` is the place on the slide that's in the middle of the field.
pub data Lens { focus: Vec2 = slide.center, zoom: F32 = 1 }

// Looks as near to a place as it can without seeing past the edge of the slide.
pub fn Lens.near(place: Vec2, zoom: F32) -> Lens {
  offset = place - slide.center
  distance = min(offset.length(), slide.radius * (1 - 1 / zoom))
  Lens { focus: slide.center + offset.normalize_or_zero() * distance, zoom }
}

// Zooms in so that what the whole slide has at a spot stays at that spot.
pub fn Lens.magnifying(spot: Vec2) -> Lens {
  zoom: F32 = 3
  Lens { focus: slide.center.mix(Lens {}.place_at(spot), 1 - 1 / zoom), zoom }
}

// This blends the fields' widths and not their zooms, which keeps the field on the slide all the
// way.
pub fn Lens.toward(self, goal: Lens, share: F32) -> Lens {
  Lens { focus: @focus.mix(goal.focus, share), zoom: 1 / mix(1 / @zoom, 1 / goal.zoom, share) }
}

pub fn Lens.place_at(self, spot: Vec2) -> Vec2 { @focus + spot * @cells_per_unit() }

pub fn Lens.spot_of(self, place: Vec2) -> Vec2 { (place - @focus) / @cells_per_unit() }

pub fn Lens.cells_per_unit(self) -> F32 { slide.radius / field_radius / @zoom }

const steel = rgb(0.016, 0.017, 0.021)
const brass = rgb(0.8, 0.52, 0.19)

// The ring has a mark every five degrees and a knurled rim. Its two brass arrows show which way the
// first filter polarizes. `pixel` is the width of one.
pub fn ring_color(spot: Vec2, angle: F32, pixel: F32) -> Rgb {
  outward = (spot.length() - field_radius) / (1 - field_radius)
  turned = spot.rotate(direction(-angle))
  bearing = turned.y.atan2(turned.x)
  sheen = 0.55 + 0.9 * spot.normalize_or_zero().dot(direction(0.9)).powi(6)

  marks = max(
    line_every(5, bearing, pixel) * smoothstep(0.36, 0.33, outward),
    line_every(45, bearing, pixel) * smoothstep(0.58, 0.55, outward),
  )
  knurl = smoothstep(0.7, 0.74, outward) * cos(bearing * 150)
  arrow = smoothstep(pixel, -pixel, turned.y.abs() - (outward - 0.08) * 0.04)
    * smoothstep(0.66, 0.63, outward)
  lip = smoothstep(0.1, 0.07, outward)
  (steel * (1 + knurl * 0.85)).mix(rgb(0.4, 0.39, 0.36), marks).mix(brass, max(arrow, lip)) * sheen
}

fn line_every(degrees: F32, bearing: F32, pixel: F32) -> F32 {
  spacing = degrees / 360 * tau
  smoothstep(0.001 + pixel, 0.001, (fract(bearing / spacing + 0.5) - 0.5).abs() * spacing)
}
