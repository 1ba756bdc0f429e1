// What a student stirs together before pouring.
import ../rules/ingredients { Amounts, Ingredient }
import ../rules/minerals { Mineral }
import ../rules/slide

pub table Preset | label: Str {
  granite        | "Granite"
  pegmatite      | "Pegmatite"
  diorite        | "Diorite"
  gabbro         | "Gabbro"
}

// A mix is in parts, of which only the proportions matter.
pub table parts_of(preset: Preset) -> Amounts {
  :granite   => Amounts { silica: 63, alumina: 14, iron: 7, soda: 6, potash: 5, water: 5 }
  :pegmatite => Amounts { silica: 62, alumina: 18, iron: 0, soda: 5, potash: 6, water: 9 }
  :diorite   => Amounts { silica: 56, alumina: 17, iron: 9, soda: 14, potash: 1, water: 3 }
  :gabbro    => Amounts { silica: 50, alumina: 12, iron: 21, soda: 16, potash: 1, water: 0 }
}

// A cell of crystal takes twelve units. The spare one lets the last gaps close, and stays behind as
// the film between the grains.
const units_per_cell = 13

// One parcel's melt. It's a whole number of batches, so its proportions are exactly the mix's.
pub fn pool_of(parts: Amounts) -> Amounts {
  claim every ingredient: Ingredient {
    result.of(ingredient) * parts.total() == parts.of(ingredient) * result.total()
  }

  // There's enough to fill every cell.
  claim if parts.total() > 0 { result.total() > 12 * slide.cells_per_parcel }

  batches = (units_per_cell * slide.cells_per_parcel).ceil_div(max(parts.total(), 1))
  Amounts.by(ingredient => parts.of(ingredient) * batches)
}

// A melt is poured just too hot for its first mineral, so that there's no long wait.
pub fn pouring_degrees(pool: Amounts) -> F32 {
  first = Mineral.all.first_where(mineral => mineral.can_start(mineral.hottest, pool))
  F32((first?.hottest else 900) + 5)
}
