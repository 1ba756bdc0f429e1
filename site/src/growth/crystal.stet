// A growing crystal. It chooses which cell to take next, and the rock decides whether it may.
import ../rules/heat { Heat }
import ../rules/ingredients { Amounts }
import ../rules/minerals { Mineral }
import ../rules/rock { Rock, no_grain }
import ../rules/slide { Cell, Side }
import ./facets { Facets }

// `speed` is in cells a second. A crystal slows to a stop as its key ingredient falls to
// `starves_at` percent of the melt, which leaves the rest for later minerals.
data Appetite { speed: F64, starves_at: F64 }

table appetite(mineral: Mineral) -> Appetite {
  :olivine     => Appetite { speed: 1.0, starves_at: 11.0 }
  :augite      => Appetite { speed: 1.0, starves_at: 4.0 }
  :hornblende  => Appetite { speed: 1.2, starves_at: 4.6 }
  :biotite     => Appetite { speed: 1.0, starves_at: 0.0 }
  :plagioclase => Appetite { speed: 1.2, starves_at: 0.0 }
  :microcline  => Appetite { speed: 1.4, starves_at: 0.3 }
  :muscovite   => Appetite { speed: 1.0, starves_at: 2.0 }
  :quartz      => Appetite { speed: 1.6, starves_at: 0.0 }
}

// A crystal grows faster in a richer melt, and the farther it's cooled below the top of its range.
fn speed_of(mineral: Mineral, degrees: Int, melt: Amounts) -> F64 {
  if not mineral.can_grow(degrees, melt) { return 0.0 }
  Appetite { speed, starves_at } = appetite(mineral)
  richness = (melt.percent(mineral.key) - starves_at) / (F64(mineral.least_percent) - starves_at)

  // A crystal that crept on after others had closed in would lose its faces.
  if richness < 0.12 { return 0.0 }
  chill = min(0.6 + F64(mineral.hottest - degrees) / 80.0, 3.5)
  speed * richness.clamp(0.0, 1.0) * chill
}

// A cell beside the crystal, which it will take once it has grown to `reach`.
data Opening { reach: F32, cell: Cell }

fn is_nearer(a: Opening, b: Opening) -> Bool { a.reach < b.reach }

// Behind an obstacle, cells are already inside the outline. Each waits this much longer than the
// one before it, so that the crystal is seen to flow around.
const least_advance: F32 = 0.15

// `id` is its grain's position in the rock's history. `reach` is the farthest that it has ever
// grown, and `front` is where it's growing now, which is less if it has partly melted.
pub type Crystal {
  pub readonly id: Size,
  pub readonly facets: Facets,
  pub readonly reach: F32 = 0,
  front: F32 = 0,
  openings: Heap<Opening> = Heap(),
}

pub fn Crystal.new(id: Size, facets: Facets, rock: Rock) -> Crystal {
  var crystal = Crystal { id, facets }
  crystal.look_around(Opening { reach: 0, cell: rock.grains[id].birth.first_cell }, rock)
  crystal
}

// The whole crystal waits for its nearest opening, which keeps its faces flat.
pub fn Crystal.grow(edit self, edit rock: Rock, heat: Heat, seconds: F64) {
  claim @id == old @id and identical(@facets, old @facets)
  claim rock.carries_on(old rock, heat) and rock.grains.size == old rock.grains.size

  // It takes only melt, and only for its own grain.
  claim every cell, owner in old rock.owners {
    rock.owners[cell] == owner or (owner == no_grain and rock.owners[cell] == @id)
  }

  nearest = @nearest_opening(rock) else return
  mineral = rock.grains[@id].birth.mineral
  @front += F32(speed_of(mineral, heat.at(nearest.cell), rock.melt_at(nearest.cell)) * seconds)
  @reach = max(@reach, @front)
  while @nearest_opening(rock) is some(opening) and opening.reach <= @front {
    if not rock.grow(@id, opening.cell, heat) { return }
    @look_around(opening, rock)
  }
}

// Lets the crystal grow into a cell beside it that has just melted.
pub fn Crystal.reopen(edit self, cell: Cell) {
  reach = @facets.reach_to(slide.middle_of_cell(cell))
  @openings.push(Opening { reach, cell }, is_nearer)
  @front = min(@front, reach)
}

// Forgets the openings that have been filled, or that the crystal has melted away from.
fn Crystal.nearest_opening(edit self, rock: Rock) -> Opening? {
  loop {
    opening = try @openings.peek()
    if rock.owner(opening.cell) is none and rock.is_beside(@id, opening.cell) { return opening }
    @openings.pop(is_nearer)
  }
}

fn Crystal.look_around(edit self, taken: Opening, rock: Rock) {
  for side in Side.all {
    cell = slide.neighbor(taken.cell, side) else continue
    if rock.owner(cell) is not none or not slide.is_poured[slide.parcel_of(cell)] { continue }
    reach = max(@facets.reach_to(slide.middle_of_cell(cell)), taken.reach + least_advance)
    @openings.push(Opening { reach, cell }, is_nearer)
  }
}
