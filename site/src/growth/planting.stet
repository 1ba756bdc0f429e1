// A seed that a student plants, and what comes of it. The rock judges it as it does any other.
import ../rules/ingredients { Ingredient }
import ../rules/minerals { Mineral, recipe }
import ../rules/rock { Birth, Rock, no_grain }
import ../rules/slide { Cell }

pub data Seed { mineral: Mineral, cell: Cell }

// What kept a seed from starting.
pub type Obstacle = grain | too_hot(degrees: Int) | too_cold(degrees: Int) | too_little(Ingredient)

pub type Outcome = planted(Birth) | refused(Mineral, Obstacle)

pub spec fn Outcome.is_true_of(self, seed: Seed, degrees: Int, rock: Rock) -> Bool {
  match self {
    :planted(birth) => (birth.mineral, birth.first_cell, birth.degrees)
        == (seed.mineral, seed.cell, degrees)
      and rock.owner(seed.cell) is some(id)
      and rock.grains[id].birth == birth
    :refused(mineral, obstacle) => mineral == seed.mineral and obstacle.stops(seed, degrees, rock)
  }
}

// Whether it's true that this stands in a seed's way.
pub spec fn Obstacle.stops(self, seed: Seed, degrees: Int, rock: Rock) -> Bool {
  (mineral, melt) = (seed.mineral, rock.melt_at(seed.cell))
  match self {
    :grain => rock.owners[seed.cell] != no_grain
    :too_hot(said) => said == degrees and degrees > mineral.hottest
    :too_cold(said) => said == degrees and degrees < mineral.coldest
    :too_little(ingredient) => melt.of(ingredient) < recipe(mineral).of(ingredient)
      or (ingredient == mineral.key
        and melt.of(ingredient) * 100 < melt.total() * mineral.least_percent)
  }
}

// Why the rock has refused a seed, whose cell is at this temperature.
pub fn obstacle_to(seed: Seed, degrees: Int, rock: Rock) -> Obstacle {
  proved require rock.owners[seed.cell] != no_grain
    or not seed.mineral.can_start(degrees, rock.melt_at(seed.cell))
  claim result.stops(seed, degrees, rock)

  Seed { mineral, cell } = seed
  melt = rock.melt_at(cell)
  if rock.owner(cell) is not none { return :grain }
  if degrees > mineral.hottest { return :too_hot(degrees) }
  if degrees < mineral.coldest { return :too_cold(degrees) }

  // If there's a whole recipe, only the key ingredient's share can be what's short.
  missing =
    Ingredient.all.first_where(ingredient => melt.of(ingredient) < recipe(mineral).of(ingredient))
  :too_little(missing else mineral.key)
}
