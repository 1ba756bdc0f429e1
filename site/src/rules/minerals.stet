// The minerals: what each is made of, and when it may start.
import ./ingredients { Amounts, Ingredient }

// A mineral grows from `hottest` down to `coldest`, in degrees Celsius. It starts only where its
// `key` ingredient is at least `least_percent` of the melt. The rows follow Bowen's reaction
// series.
pub table Mineral | label: Str | hottest: Int | coldest: Int | key: Ingredient
    | least_percent: Int {
  olivine     | "Olivine"     | 1180 | 950 | :iron    | 16
  augite      | "Augite"      | 1100 | 800 | :iron    | 10
  hornblende  | "Hornblende"  | 1020 | 720 | :iron    | 6
  biotite     | "Biotite"     | 960  | 620 | :iron    | 4
  plagioclase | "Plagioclase" | 900  | 580 | :soda    | 5
  microcline  | "Microcline"  | 810  | 560 | :potash  | 5
  muscovite   | "Muscovite"   | 780  | 560 | :alumina | 10
  quartz      | "Quartz"      | 710  | 540 | :silica  | 45
}

// Nothing grows below this, so any melt that's left is glass.
pub const glass_degrees = Mineral.quartz.coldest
claim every mineral: Mineral { mineral.coldest >= glass_degrees }

// The chart is read from the top as the order of crystallization, and no range is empty.
claim every early: Mineral {
  early.coldest < early.hottest
    and every late: Mineral { Int(late) <= Int(early) or late.hottest < early.hottest }
}

// What one cell of a mineral takes from the melt. Each is the real formula, rounded to twelve
// units.
pub table recipe(mineral: Mineral) -> Amounts {
  :olivine     => Amounts { silica: 4, iron: 8 }
  :augite      => Amounts { silica: 6, iron: 3, soda: 3 }
  :hornblende  => Amounts { silica: 5, alumina: 1, iron: 3, soda: 2, water: 1 }
  :biotite     => Amounts { silica: 4, alumina: 1, iron: 4, potash: 1, water: 2 }
  :plagioclase => Amounts { silica: 7, alumina: 3, soda: 2 }
  :microcline  => Amounts { silica: 8, alumina: 2, potash: 2 }
  :muscovite   => Amounts { silica: 4, alumina: 4, potash: 1, water: 3 }
  :quartz      => Amounts { silica: 12 }
}

claim every mineral: Mineral { recipe(mineral).total() == 12 }
claim every mineral: Mineral { recipe(mineral).of(mineral.key) > 0 }

pub fn Mineral.can_grow(self, degrees: Int, melt: Amounts) -> Bool {
  claim result
    == (@coldest <= degrees <= @hottest
      and every ingredient: Ingredient { melt.of(ingredient) >= recipe(self).of(ingredient) })

  @coldest <= degrees <= @hottest and melt.covers(recipe(self))
}

// It takes a richer melt to start a crystal than to feed one that's already there.
pub fn Mineral.can_start(self, degrees: Int, melt: Amounts) -> Bool {
  spec whole = Ingredient.all.sum(ingredient => melt.of(ingredient))
  claim result == (@can_grow(degrees, melt) and melt.of(@key) * 100 >= whole * @least_percent)

  @can_grow(degrees, melt) and melt.of(@key) * 100 >= melt.total() * @least_percent
}

// Whatever the tables say, a student must never see these.
pub proof fn nothing_starts_out_of_place(mineral: Mineral, degrees: Int, melt: Amounts) {
  require mineral.can_start(degrees, melt)
  claim melt.silica > 0
  claim 500 < degrees < 1200
  claim if mineral is :hornblende | :biotite | :muscovite { melt.water > 0 }
  claim if mineral is :quartz { not Mineral.olivine.can_grow(degrees, melt) }
}

// Nor is any mineral impossible to start.
pub proof fn each_starts_from_its_own_recipe(mineral: Mineral) {
  claim mineral.can_start(mineral.hottest, recipe(mineral))
}
