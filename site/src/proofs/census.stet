// Adding up the grains' sizes gives the same figures as counting the slide cell by cell.
part of census

spec fn cells_in(grains: [Grain], mineral: Mineral) -> Int {
  grains.sum(grain => if grain.birth.mineral == mineral { grain.size } else { 0 })
}

proof fn sizes_count_the_cells(rock: Rock, mineral: Mineral, end: Int) {
  require 0 <= end <= rock.grains.size
  claim cells_in(rock.grains[..end], mineral)
    == rock.owners.count(owner => owner < end and is_of(mineral, owner, rock))

  if end > 0 { sizes_count_the_cells(rock, mineral, end - 1) }
}

proof fn grains_hold_recipes(grains: [Grain], ingredient: Ingredient) {
  claim grains.sum(grain => grain.holds(ingredient))
    == Mineral.all.sum(mineral => cells_in(grains, mineral) * recipe(mineral).of(ingredient))
}
