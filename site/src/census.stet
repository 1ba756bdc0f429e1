// A summary of the slide, for the page to show.
import ./growth/magma { Magma }
import ./rules/ingredients { Amounts }
import ./rules/minerals { Mineral }
import ./rules/naming
import ./rules/slide

// `cells` has a count for each mineral, and `degrees` is the average. `is_cold` means that it's too
// cold everywhere for anything to grow.
pub data Census {
  degrees: Int,
  is_cold: Bool,
  poured: Amounts,
  in_melt: Amounts,
  in_crystals: Amounts,
  cells: List<Size>,
  grain_count: Int,
}

pub fn Census.new(magma: Magma) -> Census {
  rock = magma.rock
  var cells: List<Size> = List.filled(Mineral.all.size, 0)
  for grain in rock.grains { cells[Int(grain.birth.mineral)] += grain.size }
  Census {
    degrees: magma.heat.average().round().to_int_clamped(),
    is_cold: magma.heat.degrees.all(degrees => degrees < F32(minerals.glass_degrees)),
    poured: rock.poured,
    in_melt: Amounts.by(ingredient => rock.pools.sum(pool => pool.of(ingredient))),
    in_crystals: Amounts.by(ingredient => rock.grains.sum(grain => grain.holds(ingredient))),
    cells,
    grain_count: rock.grains.count(grain => grain.size > 0),
  }
}

// How much of the slide these minerals cover, to the nearest percent.
pub fn Census.percent(self, kinds: [Mineral]) -> Int {
  covered = kinds.sum(mineral => @cells[Int(mineral)])
  (covered * 100 + slide.poured_cells / 2) / slide.poured_cells
}

pub fn Census.is_solid(self) -> Bool { @is_cold or @percent(Mineral.all) >= 99 }

// The rock is named from the percents that the chart shows, each of which is rounded by itself.
pub fn Census.rock_name(self) -> Text {
  spec total = Mineral.all.sum(mineral => @percent([mineral]))
  spec feldspar = @percent([:plagioclase]) + @percent([:microcline])

  // Wherever the lines are drawn, a student is never told of a rock that the chart contradicts.
  claim if result == "granite" { @percent([:quartz]) > 0 and @percent([:microcline]) > 0 }
  claim if result is "gabbro" | "diorite" | "granodiorite" | "tonalite" | "monzonite" {
    @percent([:plagioclase]) > 0
  }

  claim if result is "syenite" | "monzonite" | "granodiorite" { @percent([:microcline]) > 0 }
  claim if result is "quartzolite" | "quartz-rich granitoid" | "granodiorite" | "tonalite" {
    @percent([:quartz]) > 0
  }

  claim if result == "peridotite" {
    @percent([:olivine]) > 0 and (feldspar + @percent([:quartz])) * 10 < total
  }

  claim if feldspar * 10 < total {
    result is "volcanic glass" | "quartzolite" | "peridotite" or result.starts_with("a rock of ")
  }

  naming.rock_name(Mineral.all.map(mineral => @percent([mineral])))
}

// A student can check the name, since nothing that the chart hides or rounds away can change it.
pub proof fn same_chart_same_name(one: Census, other: Census) {
  require every mineral: Mineral { one.percent([mineral]) == other.percent([mineral]) }
  claim if one.rock_name() returns name and other.rock_name() returns other_name {
    name == other_name
  }
}
