// What a melt is made of. Everything is counted in whole units, so nothing is lost to rounding.

// `iron` stands for iron and magnesium together, and `soda` for sodium and calcium.
pub table Ingredient | label: Str       | symbol: Str {
  silica             | "Silica"         | "Si"
  alumina            | "Alumina"        | "Al"
  iron               | "Iron, magnesia" | "Fe"
  soda               | "Soda, lime"     | "Na"
  potash             | "Potash"         | "K"
  water              | "Water"          | "H₂O"
}

// Some units of each ingredient.
pub data Amounts {
  silica: Size = 0,
  alumina: Size = 0,
  iron: Size = 0,
  soda: Size = 0,
  potash: Size = 0,
  water: Size = 0,
}

pub fn Amounts.of(self, ingredient: Ingredient) -> Size {
  match ingredient {
    :silica => @silica
    :alumina => @alumina
    :iron => @iron
    :soda => @soda
    :potash => @potash
    :water => @water
  }
}

pub fn Amounts.by(units: fn(Ingredient) -> Size) -> Amounts {
  Amounts {
    silica: units(:silica),
    alumina: units(:alumina),
    iron: units(:iron),
    soda: units(:soda),
    potash: units(:potash),
    water: units(:water),
  }
}

pub fn Amounts.total(self) -> Int { @silica + @alumina + @iron + @soda + @potash + @water }

pub fn Amounts.covers(self, wanted: Amounts) -> Bool {
  claim result == every ingredient: Ingredient { @of(ingredient) >= wanted.of(ingredient) }

  Ingredient.all.all(ingredient => @of(ingredient) >= wanted.of(ingredient))
}

pub fn Amounts.with_added(self, more: Amounts) -> Amounts {
  claim every ingredient: Ingredient {
    result.of(ingredient) == @of(ingredient) + more.of(ingredient)
  }

  Amounts.by(ingredient => @of(ingredient) + more.of(ingredient))
}

pub fn Amounts.without(self, part: Amounts) -> Amounts {
  proved require @covers(part)
  claim every ingredient: Ingredient {
    result.of(ingredient) == @of(ingredient) - part.of(ingredient)
  }

  Amounts.by(ingredient => @of(ingredient) - part.of(ingredient))
}

// An ingredient's share of the whole, from 0 to 100.
pub fn Amounts.percent(self, ingredient: Ingredient) -> F64 {
  100.0 * F64(@of(ingredient)) / F64(max(@total(), 1))
}
