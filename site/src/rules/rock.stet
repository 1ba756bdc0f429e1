// The rock: what's still melt, which grain holds each cell, and how each grain began. Other modules
// can only change it through these methods, so its rules hold whatever they ask for.
import ./heat { Heat }
import ./ingredients { Amounts, Ingredient }
import ./minerals { Mineral, recipe }
import ./slide { Cell, Parcel, Side }

// A cell's owner is a grain's position in `grains`, or this.
pub const no_grain = -1

// The record of how a grain began, which never changes. `melt` is what its parcel held just before.
pub data Birth { mineral: Mineral, first_cell: Cell, tick: Int, degrees: Int, melt: Amounts }

// `size` is in cells.
pub data Grain { birth: Birth, size: Size }

pub fn Grain.holds(self, ingredient: Ingredient) -> Int {
  @size * recipe(@birth.mineral).of(ingredient)
}

// `pools` has each parcel's melt. `grains` is the history, oldest first, and a grain stays in it
// even if it melts away. `set_at` has the tick at which each cell last became part of a grain.
pub type Rock {
  pub readonly poured: Amounts,
  pub readonly pools: List<Amounts>,
  pub readonly owners: List<i32>,
  pub readonly set_at: List<Int>,
  pub readonly grains: List<Grain> = [],
  pub readonly tick: Int = 0,
} where pools.size == slide.parcel_count and owners.size == set_at.size == slide.cell_count
  // Every unit that was poured is in the melt, or in a grain as part of a whole recipe.
  claim every ingredient: Ingredient {
    @pools.sum(pool => pool.of(ingredient)) + @grains.sum(grain => grain.holds(ingredient))
      == @poured.of(ingredient)
  }
  // Each grain has all the cells that it has paid for to itself, so no two overlap.
  claim every id in 0..@grains.size { @grains[id].size == @owners.count(owner => owner == id) }
  claim every owner in @owners { no_grain <= owner < @grains.size }
  // Every grain began when both the temperature and the melt allowed it.
  claim every grain in @grains {
    grain.birth.mineral.can_start(grain.birth.degrees, grain.birth.melt)
  }
  // The history is in order of time.
  claim every grain in @grains { grain.birth.tick <= @tick }
  claim every later in 0..@grains.size {
    every earlier in 0..later { @grains[earlier].birth.tick <= @grains[later].birth.tick }
  }
  // No cell is on record as older than its grain, so a replay never shows a grain before it began.
  claim every cell, owner in @owners {
    owner == no_grain or @grains[owner].birth.tick <= @set_at[cell] <= @tick
  }

// Pours the same melt into each parcel.
pub fn Rock.new(pool: Amounts) -> Rock {
  claim result.grains.is_empty() and result.tick == 0
  claim every parcel in 0..slide.parcel_count {
    result.pools[parcel] == if slide.is_poured[parcel] { pool } else { Amounts {} }
  }

  pools = slide.is_poured.map(is_poured => if is_poured { pool } else { Amounts {} })
  Rock {
    poured: Amounts.by(ingredient => pools.sum(each => each.of(ingredient))),
    pools,
    owners: List.filled(slide.cell_count, i32(no_grain)),
    set_at: List.filled(slide.cell_count, 0),
  }
}

pub fn Rock.owner(self, cell: Cell) -> Size? {
  claim if result is some(id) { @owners[cell] == id } else { @owners[cell] == no_grain }

  Size.of(@owners[cell])
}

pub fn Rock.cells_of(self, id: Size) -> List<Cell> {
  claim every cell: Cell { result.has(cell) == (@owners[cell] == id) }

  var cells = List<Cell>()
  for cell in 0..slide.cell_count {
    if @owners[cell] == id { cells.push(cell) }
  }

  cells
}

// The owners as they were at an earlier tick, leaving out whatever has melted since.
pub fn Rock.owners_at(self, tick: Int) -> List<i32> {
  claim result.size == slide.cell_count
  claim every cell, shown in result {
    if @set_at[cell] > tick { shown == no_grain } else { shown == @owners[cell] }
  }

  // No grain shows before it began, and the present shows as it is.
  claim every shown in result { shown == no_grain or @grains[shown].birth.tick <= tick }
  claim if tick >= @tick { result == @owners }

  List.filled_by(slide.cell_count, cell => if @set_at[cell] <= tick {
    @owners[cell]
  } else {
    no_grain
  })
}

// What each frame keeps of the record is kept over any number of frames.
pub proof fn record_lasts(first: Rock, second: Rock, third: Rock) {
  require second.keeps_record(first, first.tick + 1), third.keeps_record(second, second.tick + 1)
  claim third.keeps_record(first, first.tick + 1)
}

// However the rock has changed since, a replay shows a grain only where it really was at the time.
pub proof fn replay_is_true(then: Rock, now: Rock) {
  require now.keeps_record(then, then.tick + 1)
  claim every cell, shown in now.owners_at(then.tick) {
    shown == no_grain or shown == then.owners[cell]
  }
}

pub fn Rock.melt_at(self, cell: Cell) -> Amounts { @pools[slide.parcel_of(cell)] }

pub fn Rock.is_beside(self, id: Size, cell: Cell) -> Bool {
  claim result == any touched: Cell { slide.share_a_side(cell, touched) and @owners[touched] == id }

  Side.all.any(side => slide.neighbor(cell, side) is some(other) and @owners[other] == id)
}

pub fn Rock.advance_clock(edit self) {
  claim identical(self, Rock { ..old self, tick: @tick }) and @tick == old @tick + 1

  @tick += 1
}

// Starts a new grain of one cell, if the rules allow it.
pub fn Rock.start(edit self, mineral: Mineral, first_cell: Cell, heat: Heat) -> Bool {
  claim result
    == (old @owners[first_cell] == no_grain
      and mineral.can_start(heat.at(first_cell), old @melt_at(first_cell)))
  claim if not result { identical(self, old self) }
  claim if result {
    birth = Birth {
      mineral,
      first_cell,
      tick: @tick,
      degrees: heat.at(first_cell),
      melt: old @melt_at(first_cell),
    }

    @grains == old @grains + [Grain { birth, size: 1 }] and @owners[first_cell] == old @grains.size
  }

  claim if result {
    @set_at[first_cell] == @tick and has_paid(first_cell, mineral, self, old self)
  }

  claim differ_only_at(first_cell, self, old self)

  birth = Birth {
    mineral,
    first_cell,
    tick: @tick,
    degrees: heat.at(first_cell),
    melt: @melt_at(first_cell),
  }

  if @owners[first_cell] != no_grain or not mineral.can_start(birth.degrees, birth.melt) {
    return false
  }

  @pools[slide.parcel_of(first_cell)] = birth.melt.without(recipe(mineral))
  @owners[first_cell] = i32(@grains.size)
  @set_at[first_cell] = @tick
  @grains.push(Grain { birth, size: 1 })
  true
}

// Adds a cell of melt to the grain beside it, if the rules allow it.
pub fn Rock.grow(edit self, id: Size, cell: Cell, heat: Heat) -> Bool {
  require id < @grains.size
  claim result
    == old (@owners[cell] == no_grain
      and @is_beside(id, cell)
      and @grains[id].birth.mineral.can_grow(heat.at(cell), @melt_at(cell)))
  claim if result { @owners[cell] == id } else { identical(self, old self) }
  claim if result {
    @set_at[cell] == @tick and has_paid(cell, old @grains[id].birth.mineral, self, old self)
  }

  claim differ_only_at(cell, self, old self) and have_same_history(self, old self)

  mineral = @grains[id].birth.mineral
  if @owners[cell] != no_grain or not @is_beside(id, cell) { return false }
  if not mineral.can_grow(heat.at(cell), @melt_at(cell)) { return false }
  @pools[slide.parcel_of(cell)] = @melt_at(cell).without(recipe(mineral))
  @owners[cell] = i32(id)
  @set_at[cell] = @tick
  @grains[id].size += 1
  true
}

// Gives a cell's recipe back to the melt, if it's too hot for its mineral.
pub fn Rock.melt(edit self, cell: Cell, heat: Heat) -> Bool {
  claim result
    == old (@owner(cell) is some(holder) and heat.at(cell) > @grains[holder].birth.mineral.hottest)
  claim if result { @owners[cell] == no_grain } else { identical(self, old self) }
  claim if result and old @owner(cell) is some(holder) {
    has_paid(cell, @grains[holder].birth.mineral, old self, self)
  }

  claim differ_only_at(cell, self, old self) and have_same_history(self, old self)

  id = @owner(cell) else return false
  mineral = @grains[id].birth.mineral
  if heat.at(cell) <= mineral.hottest { return false }
  @pools[slide.parcel_of(cell)] = @melt_at(cell).with_added(recipe(mineral))
  @owners[cell] = no_grain
  @grains[id].size -= 1
  true
}

// Moves melt from one parcel to another, if the first has that much.
pub fn Rock.move_melt(edit self, from: Parcel, to: Parcel, moved: Amounts) {
  claim identical(self, Rock { ..old self, pools: @pools })
  claim if old @pools[from].covers(moved) {
    every parcel in 0..slide.parcel_count {
      every ingredient: Ingredient {
        @pools[parcel].of(ingredient)
          == old @pools[parcel].of(ingredient)
            + (Int(parcel == to) - Int(parcel == from)) * moved.of(ingredient)
      }
    }
  } else {
    identical(self, old self)
  }

  if not @pools[from].covers(moved) { return }
  @pools[from] = @pools[from].without(moved)
  @pools[to] = @pools[to].with_added(moved)
}

// Nothing that `earlier` has on record is rewritten or backdated: any grain or cell that's new is
// dated `since` or later. Cells may have melted.
pub spec fn Rock.keeps_record(self, earlier: Rock, since: Int) -> Bool {
  @poured == earlier.poured
    and @tick >= earlier.tick
    and @grains.size >= earlier.grains.size
    and (every id in 0..earlier.grains.size { @grains[id].birth == earlier.grains[id].birth })
    and (every id in earlier.grains.size..@grains.size { @grains[id].birth.tick >= since })
    and every cell in 0..slide.cell_count {
      @owners[cell] == no_grain
        or @set_at[cell] >= since
        or (@owners[cell] == earlier.owners[cell] and @set_at[cell] == earlier.set_at[cell])
    }
}

// Since `earlier`, each new grain has recorded this heat at its first cell, and a grain has gained
// cells only where this heat is in its range, and lost them only where it's above that.
pub spec fn Rock.obeys(self, heat: Heat, earlier: Rock) -> Bool {
  (every id in earlier.grains.size..@grains.size {
    @grains[id].birth.degrees == heat.at(@grains[id].birth.first_cell)
  })
    and (every cell, id in @owners {
      if id != no_grain and id != earlier.owners[cell] {
        @grains[id].birth.mineral.coldest <= heat.at(cell) <= @grains[id].birth.mineral.hottest
      }
    })
    and every cell, id in earlier.owners {
      if id != no_grain and id != @owners[cell] {
        heat.at(cell) > earlier.grains[id].birth.mineral.hottest
      }
    }
}

// What any part of a tick may do to the rock.
pub spec fn Rock.carries_on(self, earlier: Rock, heat: Heat) -> Bool {
  opaque

  @tick == earlier.tick and @keeps_record(earlier, @tick) and @obeys(heat, earlier)
}

pub proof fn parts_add_up(first: Rock, second: Rock, third: Rock, heat: Heat) {
  require second.carries_on(first, heat), third.carries_on(second, heat)
  claim third.carries_on(first, heat)
}

pub spec fn Rock.differs_only_in_melt(self, other: Rock) -> Bool {
  @poured == other.poured
    and @tick == other.tick
    and @grains == other.grains
    and @owners == other.owners
    and @set_at == other.set_at
}

// This also pins what was poured, or a change could balance the books by rewriting that.
spec fn differ_only_at(cell: Cell, a: Rock, b: Rock) -> Bool {
  a.poured == b.poured and a.tick == b.tick and every other in 0..slide.cell_count {
    other == cell or (a.owners[other] == b.owners[other] and a.set_at[other] == b.set_at[other])
  }
}

// The cell's own parcel has one recipe less in `poorer`, and no other parcel differs.
spec fn has_paid(cell: Cell, mineral: Mineral, poorer: Rock, richer: Rock) -> Bool {
  every parcel in 0..slide.parcel_count {
    if parcel == slide.parcel_of(cell) {
      every ingredient: Ingredient {
        richer.pools[parcel].of(ingredient) - poorer.pools[parcel].of(ingredient)
          == recipe(mineral).of(ingredient)
      }
    } else {
      poorer.pools[parcel] == richer.pools[parcel]
    }
  }
}

spec fn have_same_history(a: Rock, b: Rock) -> Bool {
  a.grains.size == b.grains.size
    and every id in 0..a.grains.size { a.grains[id].birth == b.grains[id].birth }
}
