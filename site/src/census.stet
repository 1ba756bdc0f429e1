// A summary of the slide, for the page to show.
import ./growth/magma { Magma }
import ./rules/ingredients { Amounts, Ingredient }
import ./rules/minerals { Mineral, recipe }
import ./rules/naming
import ./rules/rock { Grain, Rock }
import ./rules/slide

part proofs/census

// `cells` has a count for each mineral, and `degrees` is the average. `is_cold` means that it's too
// cold everywhere for anything to grow.
pub data Census {
  degrees: Int,
  is_cold: Bool,
  poured: Amounts,
  in_melt: Amounts,
  in_crystals: Amounts,
  cells: List<Size>,
  grain_count: Int,
}

pub fn Census.new(magma: Magma) -> Census {
  claim result.cells.size == Mineral.all.size
  claim every mineral: Mineral {
    result.cells[Int(mineral)]
      == magma.rock.owners.count(owner => is_of(mineral, owner, magma.rock))
  }

  // The account adds up, and the crystals in it are the ones in the chart.
  claim every ingredient: Ingredient {
    result.in_melt.of(ingredient) == magma.rock.pools.sum(pool => pool.of(ingredient))
      and result.in_melt.of(ingredient) + result.in_crystals.of(ingredient)
        == result.poured.of(ingredient)
  }

  claim result.poured == magma.rock.poured
  claim every ingredient: Ingredient {
    result.in_crystals.of(ingredient)
      == Mineral.all.sum(mineral => result.cells[Int(mineral)] * recipe(mineral).of(ingredient))
  }

  rock = magma.rock
  var cells: List<Size> = List.filled(Mineral.all.size, 0)
  for id, grain in rock.grains {
    invariant cells.size == Mineral.all.size
    invariant every mineral: Mineral { cells[Int(mineral)] == cells_in(rock.grains[..id], mineral) }

    cells[Int(grain.birth.mineral)] += grain.size
  }

  prove every mineral: Mineral {
    cells[Int(mineral)] == rock.owners.count(owner => is_of(mineral, owner, rock))
  } by {
    sizes_count_the_cells(rock, mineral, rock.grains.size)
  }

  prove every ingredient: Ingredient {
    rock.grains.sum(grain => grain.holds(ingredient))
      == Mineral.all.sum(mineral => cells[Int(mineral)] * recipe(mineral).of(ingredient))
  } by {
    grains_hold_recipes(rock.grains, ingredient)
  }

  Census {
    degrees: magma.heat.average().round().to_int_clamped(),
    is_cold: magma.heat.degrees.all(degrees => degrees.round() < F32(minerals.glass_degrees)),
    poured: rock.poured,
    in_melt: Amounts.by(ingredient => rock.pools.sum(pool => pool.of(ingredient))),
    in_crystals: Amounts.by(ingredient => rock.grains.sum(grain => grain.holds(ingredient))),
    cells,
    grain_count: rock.grains.count(grain => grain.size > 0),
  }
}

spec fn is_of(mineral: Mineral, owner: Int, rock: Rock) -> Bool {
  0 <= owner < rock.grains.size and rock.grains[owner].birth.mineral == mineral
}

// How much of the slide these minerals cover, to the nearest percent.
pub fn Census.percent(self, kinds: [Mineral]) -> Int {
  spec exact = 100 * kinds.sum(mineral => @cells.get(Int(mineral)) else 0)
  claim 2 * (result * slide.poured_cells - exact).abs() <= slide.poured_cells

  covered = kinds.sum(mineral => @cells[Int(mineral)])
  (covered * 100 + slide.poured_cells / 2) / slide.poured_cells
}

// How much of what was poured is still in the melt, as a percent that's rounded down.
pub fn Census.percent_left(self, ingredient: Ingredient) -> Int {
  spec whole = @poured.of(ingredient)
  claim if whole > 0 {
    result * whole <= 100 * @in_melt.of(ingredient) < (result + 1) * whole
  }

  claim if @in_melt.of(ingredient) <= whole { 0 <= result <= 100 }

  @in_melt.of(ingredient) * 100 / max(@poured.of(ingredient), 1)
}

pub fn Census.is_solid(self) -> Bool { @is_cold or @percent(Mineral.all) >= 99 }

// The rock is named from the percents that the chart shows, each of which is rounded by itself.
pub fn Census.rock_name(self) -> Text {
  spec total = Mineral.all.sum(mineral => @percent([mineral]))
  spec feldspar = @percent([:plagioclase]) + @percent([:microcline])

  // Wherever the lines are drawn, a student is never told of a rock that the chart contradicts.
  claim if result == "granite" { @percent([:quartz]) > 0 and @percent([:microcline]) > 0 }
  claim if result is "gabbro" | "diorite" | "granodiorite" | "tonalite" | "monzonite" {
    @percent([:plagioclase]) > 0
  }

  claim if result is "syenite" | "monzonite" | "granodiorite" { @percent([:microcline]) > 0 }
  claim if result is "quartzolite" | "quartz-rich granitoid" | "granodiorite" | "tonalite" {
    @percent([:quartz]) > 0
  }

  claim if result == "peridotite" {
    @percent([:olivine]) > 0 and (feldspar + @percent([:quartz])) * 10 < total
  }

  claim if feldspar * 10 < total {
    result is "volcanic glass" | "quartzolite" | "peridotite" or result.starts_with("a rock of ")
  }

  naming.rock_name(Mineral.all.map(mineral => @percent([mineral])))
}

// A student can check the name, since nothing that the chart hides or rounds away can change it.
pub proof fn same_chart_same_name(one: Census, other: Census) {
  require every mineral: Mineral { one.percent([mineral]) == other.percent([mineral]) }
  claim if one.rock_name() returns name and other.rock_name() returns other_name {
    name == other_name
  }
}
