import shading { vec2 }
import ../furnace { Jet }
import ../helpers { fingerprint, poured }
import ../rules/ingredients { Ingredient }
import ../rules/minerals { Mineral, recipe }
import ./mix { Preset }

// Any mix, cooled at any rate until it can get no colder.
fn frozen(parts: Amounts, degrees_per_second: F32) -> Magma {
  var magma = Magma(parts, 1)
  while magma.heat.at(0) > 500 {
    magma.heat.cool_by(degrees_per_second * F32(tick_seconds))
    magma.tick()
  }

  magma
}

const granite = mix.parts_of(:granite)

fn Magma.percent_of(self, mineral: Mineral) -> Int {
  cells = @rock.grains.filter(grain => grain.birth.mineral == mineral).sum(grain => grain.size)
  cells * 100 / slide.poured_cells
}

fn Magma.order(self) -> List<Mineral> {
  var order = List<Mineral>()
  for grain in @rock.grains {
    if not order.has(grain.birth.mineral) { order.push(grain.birth.mineral) }
  }

  order
}

test "granite crystallizes in Bowen's order, and leaves almost no melt" {
  magma = frozen(granite, 5)
  expect magma.order() == [:hornblende, :biotite, :plagioclase, :microcline, :muscovite, :quartz]
  expect [Mineral.plagioclase, :microcline, :quartz].all(mineral => magma.percent_of(mineral) >= 18)
  expect Mineral.all.sum(mineral => magma.percent_of(mineral)) >= 95
}

test "gabbro is olivine, augite and plagioclase" {
  magma = frozen(mix.parts_of(:gabbro), 5)
  expect Mineral.all.filter(mineral => magma.percent_of(mineral) > 2)
    == [:olivine, :augite, :plagioclase]
}

test "early minerals can enrich the melt until a later one may start" {
  parts = Amounts { ..granite, potash: 4, iron: 0 }
  expect not Mineral.microcline.can_start(800, mix.pool_of(parts))
  expect frozen(parts, 5).percent_of(:microcline) > 10
}

test "faster cooling gives more grains, a wet melt fewer, and quenching gives glass" {
  slow = frozen(granite, 5).rock.grains.size
  expect frozen(granite, 20).rock.grains.size > slow * 3 / 2
  expect frozen(mix.parts_of(:pegmatite), 5).rock.grains.size < slow * 2 / 3
  quenched = frozen(granite, 150)
  expect Mineral.all.sum(mineral => quenched.percent_of(mineral)) < 15
}

test "any mix cools with every unit accounted for, counted cell by cell" (parts: [u8; 6]) {
  set_time_limit(120s)
  poured = Amounts.by(ingredient => parts[Int(ingredient)])
  rock = frozen(poured, 200).rock
  var found = Amounts {}
  for pool in rock.pools { found = found.with_added(pool) }
  for cell in 0..slide.cell_count {
    if rock.owner(cell) is some(id) {
      found = found.with_added(recipe(rock.grains[id].birth.mineral))
    }
  }

  expect found == rock.poured
}

test "a reheated granite loses its late minerals, keeps its early ones, and can set again" {
  set_time_limit(120s)
  var magma = frozen(granite, 10)
  hornblende = magma.percent_of(:hornblende)
  magma.heat = Heat(900)
  for _ in 0..400 { magma.tick() }
  expect magma.percent_of(:quartz) == 0 and magma.percent_of(:microcline) == 0
  expect magma.percent_of(:hornblende) == hornblende > 0

  for _ in 0..800 {
    magma.heat.cool_by(0.5)
    magma.tick()
  }

  expect Mineral.all.sum(mineral => magma.percent_of(mineral)) >= 95
}

fn Magma.hold_at(edit self, degrees: F32, ticks: Int) {
  @heat = Heat(degrees)
  for _ in 0..ticks { @tick() }
}

test "a partly melted grain grows back into the cells that it lost, a little at a time" {
  set_time_limit(120s)
  var magma = Magma(Amounts { silica: 1 }, 1)
  magma.hold_at(700, 100)
  whole = magma.rock
  magma.hold_at(780, 20)
  var lost = List<Int>()
  for cell in 0..slide.cell_count {
    if whole.owner(cell) is some(id)
        and magma.rock.owner(cell) is none
        and magma.rock.grains[id].size > 0 {
      lost.push(cell)
    }
  }

  magma.hold_at(700, 1)
  expect lost.count(cell => magma.rock.owners[cell] == whole.owners[cell]) < lost.size / 4
  magma.hold_at(700, 100)
  expect lost.count(cell => magma.rock.owners[cell] == whole.owners[cell]) > lost.size * 9 / 10
}

test "an empty mix grows nothing" { expect frozen(Amounts {}, 50).rock.grains.is_empty() }

// These were taken before a student could plant seeds.
test "a slide that's left to chance grows cell for cell as it always has" {
  set_time_limit(2m)
  (preset, expected) = each((mix.Preset.granite, 543972359), (mix.Preset.gabbro, 339232815))
  var world = poured(preset, 1)
  world.advance(10.0, :slow, jet: Jet { place: vec2(120, 250), is_hot: false })
  world.advance(5.0, :hold, jet: Jet { place: vec2(120, 250), is_hot: true })
  world.advance(30.0, :fast)
  expect fingerprint(world.magma.rock) == expected
}
