// The temperature across the slide, in degrees Celsius.
import shading { Vec2, exp, mix }
import ./slide { Cell, parcels_across }

part proofs/heat

pub const coldest: F32 = 500
pub const hottest: F32 = 1300

// Each temperature is that of a parcel's middle.
pub type Heat { pub readonly degrees: List<F32> } where degrees.size == slide.parcel_count

pub fn Heat.new(degrees: F32) -> Heat { Heat { degrees: List.filled(slide.parcel_count, degrees) } }

// This blends the four nearest parcels, so that their edges don't show in the rock.
pub fn Heat.at(self, cell: Cell) -> Int {
  spec x = between_parcels(cell % slide.width)
  spec y = between_parcels(cell / slide.width)
  spec corners = @corners(x.0, y.0)
  spec exact = blend(blend(corners[0], corners[1], x.1), blend(corners[2], corners[3], x.1), y.1)
  claim if @is_on_scale() { (F64(result) - exact).abs() <= 0.52 }

  (column, across) = between_parcels(cell % slide.width)
  (row, down) = between_parcels(cell / slide.width)
  (upper, lower) = (row * parcels_across + column, (row + 1) * parcels_across + column)
  above = mix(@degrees[upper], @degrees[upper + 1], across)
  below = mix(@degrees[lower], @degrees[lower + 1], across)
  proof first_mix_is_close(@degrees[upper], @degrees[upper + 1], across)
  proof first_mix_is_close(@degrees[lower], @degrees[lower + 1], across)
  proof second_mix_is_close(
    above,
    below,
    blend(corners[0], corners[1], across),
    blend(corners[2], corners[3], across),
    down,
  )
  proof rounding_is_close(mix(above, below, down), exact)
  mix(above, below, down).round().to_int_clamped(0, 2000)
}

spec fn Heat.is_on_scale(self) -> Bool {
  every degrees in @degrees { 0 <= degrees <= 2000 }
}

// The temperatures of a square of four parcels, row by row from this one.
spec fn Heat.corners(self, column: Int, row: Int) -> [F64; 4] {
  require 0 <= column < parcels_across - 1, 0 <= row < parcels_across - 1

  first = row * parcels_across + column
  [
    F64(@degrees[first]),
    F64(@degrees[first + 1]),
    F64(@degrees[first + parcels_across]),
    F64(@degrees[first + parcels_across + 1]),
  ]
}

spec fn blend(from: F64, to: F64, share: F32) -> F64 { from + (to - from) * F64(share) }

// Along one axis, the parcel whose middle comes before a cell, and how far the cell is toward the
// next one's.
fn between_parcels(position: Int) -> (Int, F32) {
  require 0 <= position < slide.width
  claim 0 <= result.0 < parcels_across - 1 and 0 <= result.1 <= 1

  // Measured in parcels, that leads to the cell's middle, or as near it as the outer parcels' get.
  spec middle = (F64(position) + 0.5) / F64(slide.parcel_width)
  spec reached = F64(result.0) + 0.5 + F64(result.1)
  claim (reached - middle.clamp(0.5, F64(parcels_across) - 0.5)).abs() <= 0.0001

  first = ((position - slide.parcel_width / 2) / slide.parcel_width).clamp(0, parcels_across - 2)
  (first, ((F32(position) + 0.5) / F32(slide.parcel_width) - 0.5 - F32(first)).clamp(0, 1))
}

pub fn Heat.average(self) -> F32 {
  var sum: F32 = 0
  for parcel, degrees in @degrees {
    if slide.is_poured[parcel] { sum += degrees }
  }

  sum / F32(slide.poured_parcels)
}

pub fn Heat.cool_by(edit self, drop: F32) {
  for parcel in 0..slide.parcel_count { @degrees[parcel] = max(@degrees[parcel] - drop, coldest) }
}

// A jet of gas, which brings the spot that it's aimed at `strength` of the way to a goal. That may
// depend on the temperature that it finds there.
pub fn Heat.blow(edit self, spot: Vec2, radius: F32, strength: F32, goal: fn(F32) -> F32) {
  for parcel in 0..slide.parcel_count {
    distance = (slide.middle_of_parcel(parcel) - spot).length() / radius
    @degrees[parcel] =
      mix(@degrees[parcel], goal(@degrees[parcel]), strength * exp(-distance * distance))
  }
}

// Each parcel passes `share` of the difference to each cooler neighbor.
pub fn Heat.conduct(edit self, share: F32) {
  for (a, b) in slide.borders {
    flow = (@degrees[a] - @degrees[b]) * share
    @degrees[a] -= flow
    @degrees[b] += flow
  }
}
