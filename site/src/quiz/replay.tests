import random
import shading { vec2 }
import ../furnace { Jet }
import ../growth/mix
import ../rules/rock { no_grain }
import ../rules/slide
import ../world { World }

test "a replay shows neither grain, then the answer, and ends with the rock as it is" {
  var world = World(mix.parts_of(:granite), 1)
  world.advance(70.0, :slow)
  made = world.magma.rock
  world.handle(:ask)
  asked = world.quiz.round?.question else panic("a question was asked")
  var replay = Replay(asked, made)
  var appeared = List<Int>()
  expect not made.owners_at(replay.first).any(owner => owner == asked.a.id or owner == asked.b.id)
  while replay.tick() is some(tick) {
    owners = made.owners_at(tick)
    for id in [asked.a.id, asked.b.id] {
      if owners.has(i32(id)) and not appeared.has(id) { appeared.push(id) }
    }

    replay.advance(0.05)
  }

  expect appeared.size == 2 and appeared[0] == asked.candidate(asked.answer()).id
  expect made.owners_at(replay.last) == made.owners
}

test "however the slide was heated, a replay never has the younger grain visible before the older" {
  set_time_limit(4m)
  seed = each(0..4)
  var world = World(mix.parts_of(mix.Preset.all[seed]), seed), rng = random.new(seed), asked = 0
  for _ in 0..30 {
    place = slide.center + vec2(F32(rng.below(60)), F32(rng.below(60)))
    world.advance(F64(2 + rng.below(5)), :hold, jet: Jet { place, is_hot: rng.chance(0.35) })
    for _ in 0..3 {
      world.handle(:ask)
      pair = world.quiz.round?.question else continue
      asked += 1
      made = world.magma.rock
      older = pair.candidate(pair.answer())
      younger = if pair.answer() is :a { pair.b } else { pair.a }

      // A grain of one cell isn't drawn, one of three barely is, and one of sixteen is plain.
      ticks = framing.cells_of(younger, made).map(cell => made.set_at[cell]).sorted()
      for size in [3, 16] {
        expect made.owners_at(ticks[size - 1]).count(shown => shown == older.id) >= size
      }
    }

    world.handle(:close)
  }

  expect asked > 30
}

test "the record gives back the slide as it was, apart from what has melted since" {
  set_time_limit(120s)
  var world = World(mix.parts_of(:granite), 1), snapshots = List<Rock>()
  for _ in 0..6 {
    world.advance(4.0, :fast)
    snapshots.push(world.magma.rock)
  }

  for then in snapshots { expect world.magma.rock.owners_at(then.tick) == then.owners }

  // Whatever grows in the torch's hole is new, even if it's part of an old grain.
  solid = world.magma.rock
  world.advance(6.0, :hold, jet: Jet { place: slide.center, is_hot: true })
  world.advance(110.0, :slow)
  recalled = world.magma.rock.owners_at(solid.tick)
  for cell, shown in recalled { expect shown == solid.owners[cell] or shown == no_grain }
  (hole, far_off) = (slide.cell_at(slide.center), slide.cell_at(vec2(60, 192)))
  expect solid.owners[hole] != no_grain and world.magma.rock.owners[hole] != no_grain
  expect recalled[hole] == no_grain
  expect recalled[far_off] == solid.owners[far_off] and recalled[far_off] != no_grain
}

test "a replay only runs forward, and gives the two grains seven of its nine seconds" {
  var replay = Replay { first: 100, grown: 240, last: 1040 }
  var ticks = List<Int?>()
  for _ in 0..=9 {
    ticks.push(replay.tick())
    replay.advance(1.0)
  }

  expect ticks[..9].filter_map(tick => tick) == [100, 120, 140, 160, 180, 200, 220, 240, 640]
  expect ticks[9] is none
}
