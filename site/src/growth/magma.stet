// A melt that's turning into rock, one tick at a time.
import random { Rng }
import ../rules/heat { Heat }
import ../rules/ingredients { Amounts }
import ../rules/rock { Rock }
import ../rules/slide
import ./crystal { Crystal }
import ./diffusion
import ./facets { Facets }
import ./melting
import ./mix
import ./seeding

pub const ticks_per_second = 20
pub const tick_seconds = 1.0 / F64(ticks_per_second)

// Each parcel gets a chance of a seed once in this many ticks.
const seeding_turns = 7

// There's a crystal for each of the rock's grains, in the same order.
pub type Magma {
  pub readonly rock: Rock,
  pub readonly crystals: List<Crystal> = [],
  pub heat: Heat,
  rng: Rng,
}

pub fn Magma.new(parts: Amounts, seed: Int) -> Magma {
  pool = mix.pool_of(parts)
  Magma { rock: Rock(pool), heat: Heat(mix.pouring_degrees(pool)), rng: random.new(seed) }
}

pub fn Magma.tick(edit self) {
  @rock.advance_clock()
  @heat.conduct(0.008)
  diffusion.step(edit @rock)
  for edit crystal in @crystals { crystal.grow(edit @rock, @heat, tick_seconds) }
  @sow()
  @remelt()
}

fn Magma.remelt(edit self) {
  for cell in melting.propose(@rock, @heat) {
    if not @rock.melt(cell, @heat) { continue }
    for side in slide.Side.all {
      beside = slide.neighbor(cell, side) else continue
      if @rock.owner(beside) is some(id) { @crystals[id].reopen(cell) }
    }
  }
}

fn Magma.sow(edit self) {
  seconds = tick_seconds * F64(seeding_turns)
  for parcel in @rock.tick % seeding_turns..slide.parcel_count by seeding_turns {
    (mineral, cell) = seeding.propose(@rock, @heat, parcel, seconds, edit @rng) else continue
    if not @rock.start(mineral, cell, @heat) { continue }
    facets = Facets(mineral, slide.middle_of_cell(cell), edit @rng)
    @crystals.push(Crystal(@crystals.size, facets, @rock))
  }
}
