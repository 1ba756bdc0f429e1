// A melt that's turning into rock, one tick at a time.
import random { Rng }
import ../rules/heat { Heat }
import ../rules/ingredients { Amounts }
import ../rules/minerals { Mineral }
import ../rules/rock { Birth, Grain, Rock, no_grain }
import ../rules/slide { Cell }
import ./crystal { Crystal }
import ./diffusion
import ./facets { Facets }
import ./melting
import ./mix
import ./planting { Outcome, Seed }
import ./seeding

pub const ticks_per_second = 20
pub const tick_seconds = 1.0 / F64(ticks_per_second)

// Each parcel gets a chance of a seed once in this many ticks.
const seeding_turns = 7

pub type Magma {
  pub readonly rock: Rock,
  pub readonly crystals: List<Crystal> = [],
  pub heat: Heat,
  rng: Rng,
}
  // There's a crystal for each of the rock's grains, in the same order, and around its first cell.
  claim @crystals.size == @rock.grains.size
  claim every id, crystal in @crystals {
    crystal.id == id
      and identical(crystal.facets.center, slide.middle_of_cell(@rock.grains[id].birth.first_cell))
  }

pub fn Magma.new(parts: Amounts, random_seed: Int) -> Magma {
  claim result.rock.grains.is_empty()
  claim every parcel in 0..slide.parcel_count {
    if slide.is_poured[parcel] { result.rock.pools[parcel] == mix.pool_of(parts) }
  }

  pool = mix.pool_of(parts)
  Magma { rock: Rock(pool), heat: Heat(mix.pouring_degrees(pool)), rng: random.new(random_seed) }
}

pub fn Magma.tick(edit self) {
  claim @rock.tick == old @rock.tick + 1 and @rock.keeps_record(old @rock, @rock.tick)
  claim @rock.obeys(@heat, old @rock)

  @rock.advance_clock()
  @heat.conduct(0.008)
  diffusion.step(edit @rock)
  spec seeped = @rock
  @grow()
  spec grown = @rock
  @sow()
  spec sown = @rock
  @remelt()

  // Without these two, the proof is found only now and then.
  proof rock.parts_add_up(seeped, grown, sown, @heat)
  proof rock.parts_add_up(seeped, sown, @rock, @heat)
}

fn Magma.grow(edit self) {
  claim identical(@heat, old @heat) and @rock.carries_on(old @rock, @heat)

  for edit crystal in @crystals { crystal.grow(edit @rock, @heat, tick_seconds) }
}

fn Magma.remelt(edit self) {
  claim identical(@heat, old @heat) and @rock.carries_on(old @rock, @heat)

  for cell in melting.propose(@rock, @heat) {
    if not @rock.melt(cell, @heat) { continue }
    for side in slide.Side.all {
      beside = slide.neighbor(cell, side) else continue
      if @rock.owner(beside) is some(id) { @crystals[id].reopen(cell) }
    }
  }
}

fn Magma.sow(edit self) {
  claim identical(@heat, old @heat) and @rock.carries_on(old @rock, @heat)

  seconds = tick_seconds * F64(seeding_turns)
  for parcel in @rock.tick % seeding_turns..slide.parcel_count by seeding_turns {
    // This and the lemma below spare the prover a long search.
    invariant @rock.carries_on(old @rock, @heat)

    (mineral, cell) = seeding.propose(@rock, @heat, parcel, seconds, edit @rng) else continue
    spec before = @rock
    if not @start(mineral, cell) { continue }
    proof rock.parts_add_up(old @rock, before, @rock, @heat)
  }
}

// The new grain is dated to the latest tick, so this belongs at the end of one.
pub fn Magma.plant(edit self, seed: Seed) -> Outcome {
  spec degrees = old @heat.at(seed.cell)
  spec melt = old @rock.melt_at(seed.cell)
  claim identical(@heat, old @heat) and @rock.carries_on(old @rock, @heat)
  claim (result is :planted(_))
    == (old @rock.owners[seed.cell] == no_grain and seed.mineral.can_start(degrees, melt))

  // What the student is told is what happened: just this grain began, or else nothing changed, not
  // even the luck of later seeds.
  claim if result is :planted(birth) {
    birth == Birth { mineral: seed.mineral, first_cell: seed.cell, tick: @rock.tick, degrees, melt }
      and @rock.grains == old @rock.grains + [Grain { birth, size: 1 }]
      and @rock.owners[seed.cell] == old @rock.grains.size
  }

  claim if result is :refused(mineral, obstacle) {
    identical(self, old self) and mineral == seed.mineral and obstacle.stops(seed, degrees, @rock)
  }

  if @start(seed.mineral, seed.cell) { return :planted(@rock.grains[@rock.grains.size - 1].birth) }
  :refused(seed.mineral, planting.obstacle_to(seed, @heat.at(seed.cell), @rock))
}

// Starts a grain and its crystal, if the rock allows it.
fn Magma.start(edit self, mineral: Mineral, cell: Cell) -> Bool {
  if not @rock.start(mineral, cell, @heat) { return false }
  facets = Facets(mineral, slide.middle_of_cell(cell), edit @rng)
  @crystals.push(Crystal(@crystals.size, facets, @rock))
  true
}
