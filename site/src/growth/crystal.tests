import random
import shading { Vec2, vec2 }

const plenty = Amounts {
  silica: 9000,
  alumina: 3000,
  iron: 4000,
  soda: 2000,
  potash: 2000,
  water: 2000,
}

fn plant(edit rock: Rock, mineral: Mineral, place: Vec2, random_seed: Int = 1) -> Crystal {
  var rng = random.new(random_seed)
  cell = slide.cell_at(place)
  expect rock.start(mineral, cell, Heat(F32(mineral.hottest)))
  Crystal(rock.grains.size - 1, Facets(mineral, slide.middle_of_cell(cell), edit rng), rock)
}

fn Crystal.grow_to(edit self, edit rock: Rock, reach: F32) {
  heat = Heat(F32(rock.grains[@id].birth.mineral.hottest))
  for _ in 0..2000 {
    if @reach < reach { @grow(edit rock, heat, 0.05) }
  }

  expect @reach >= reach
}

test "a crystal with room fills its outline, and nothing outside it" {
  mineral = each(Mineral.all)
  var rock = Rock(if mineral is :quartz { Amounts { silica: 9000 } } else { plenty })
  var crystal = plant(edit rock, mineral, slide.center, random_seed: each(1, 2))
  crystal.grow_to(edit rock, 12)
  for cell in 0..slide.cell_count {
    reach = crystal.facets.reach_to(slide.middle_of_cell(cell))
    if reach > crystal.reach { expect rock.owner(cell) is none }
    if reach < crystal.reach - 0.5 { expect rock.owner(cell) == 0 }
  }
}

test "a late crystal flows around an early one, which keeps its shape" {
  var rock = Rock(plenty)
  var early = plant(edit rock, :hornblende, vec2(200, 200))
  early.grow_to(edit rock, 4)
  size = rock.grains[0].size

  var late = plant(edit rock, :microcline, vec2(185, 200))
  late.grow_to(edit rock, 36)
  expect rock.grains[0].size == size
  expect rock.owner(slide.cell_at(vec2(212, 200))) == 1
}

test "growth speeds up with cold, slows with hunger, and stops outside the range" {
  rich = Amounts { silica: 800, alumina: 100, soda: 100 }
  poor = Amounts { silica: 880, alumina: 100, soda: 20 }
  expect speed_of(:plagioclase, 800, rich) > speed_of(:plagioclase, 890, rich)
  expect 0.0 < speed_of(:plagioclase, 800, poor) < speed_of(:plagioclase, 800, rich)
  expect speed_of(:plagioclase, 901, rich) == 0.0 and speed_of(:plagioclase, 579, rich) == 0.0
}
