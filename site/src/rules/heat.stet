// The temperature across the slide, in degrees Celsius.
import shading { Vec2, exp, mix }
import ./slide { Cell, parcels_across }

pub const coldest: F32 = 500
pub const hottest: F32 = 1300

// Each temperature is that of a parcel's middle.
pub type Heat { pub readonly degrees: List<F32> } where degrees.size == slide.parcel_count

pub fn Heat.new(degrees: F32) -> Heat { Heat { degrees: List.filled(slide.parcel_count, degrees) } }

// This blends the four nearest parcels, so that their edges don't show in the rock.
pub fn Heat.at(self, cell: Cell) -> Int {
  (column, across) = between_parcels(cell % slide.width)
  (row, down) = between_parcels(cell / slide.width)
  (upper, lower) = (row * parcels_across + column, (row + 1) * parcels_across + column)
  above = mix(@degrees[upper], @degrees[upper + 1], across)
  below = mix(@degrees[lower], @degrees[lower + 1], across)
  mix(above, below, down).round().to_int_clamped(0, 2000)
}

// Along one axis, the parcel whose middle comes before a cell, and how far the cell is toward the
// next one's.
fn between_parcels(position: Int) -> (Int, F32) {
  first = ((position - slide.parcel_width / 2) / slide.parcel_width).clamp(0, parcels_across - 2)
  (first, ((F32(position) + 0.5) / F32(slide.parcel_width) - 0.5 - F32(first)).clamp(0, 1))
}

pub fn Heat.average(self) -> F32 {
  var sum: F32 = 0
  for parcel, degrees in @degrees {
    if slide.is_poured[parcel] { sum += degrees }
  }

  sum / F32(slide.poured_parcels)
}

pub fn Heat.cool_by(edit self, drop: F32) {
  for parcel in 0..slide.parcel_count { @degrees[parcel] = max(@degrees[parcel] - drop, coldest) }
}

// A jet of gas, which brings the spot that it's aimed at `strength` of the way to a goal. That may
// depend on the temperature that it finds there.
pub fn Heat.blow(edit self, spot: Vec2, radius: F32, strength: F32, goal: fn(F32) -> F32) {
  for parcel in 0..slide.parcel_count {
    distance = (slide.middle_of_parcel(parcel) - spot).length() / radius
    @degrees[parcel] =
      mix(@degrees[parcel], goal(@degrees[parcel]), strength * exp(-distance * distance))
  }
}

// Each parcel passes `share` of the difference to each cooler neighbor.
pub fn Heat.conduct(edit self, share: F32) {
  for (a, b) in slide.borders {
    flow = (@degrees[a] - @degrees[b]) * share
    @degrees[a] -= flow
    @degrees[b] += flow
  }
}
