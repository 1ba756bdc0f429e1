// A seed that a student plants, and what comes of it. The rock judges it as it does any other.
import ../rules/ingredients { Ingredient }
import ../rules/minerals { Mineral, recipe }
import ../rules/rock { Birth, Rock, no_grain }
import ../rules/slide { Cell }

pub data Seed { mineral: Mineral, cell: Cell }

// What kept a seed from starting. `quiz` means that a question was open.
pub type Obstacle =
  | quiz
  | grain
  | too_hot(degrees: Int)
  | too_cold(degrees: Int)
  | too_little(Ingredient)

pub type Outcome = planted(Birth) | refused(Mineral, Obstacle)

// Why the rock has refused a seed, whose cell is at this temperature.
pub fn obstacle_to(seed: Seed, degrees: Int, made: Rock) -> Obstacle {
  Seed { mineral, cell } = seed
  melt = made.melt_at(cell)
  if made.owner(cell) is not none { return :grain }
  if degrees > mineral.hottest { return :too_hot(degrees) }
  if degrees < mineral.coldest { return :too_cold(degrees) }

  // If there's a whole recipe, only the key ingredient's share can be what's short.
  missing =
    Ingredient.all.first_where(ingredient => melt.of(ingredient) < recipe(mineral).of(ingredient))
  :too_little(missing else mineral.key)
}
