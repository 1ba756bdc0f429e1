// Planting a seed, from the press to the caption. growth/planting.tests has which seeds may start.
import random
import ./census { Census }
import ./furnace { Jet, Pace }
import ./helpers { cell_at, chilled, cooled, fingerprint, open_round, poured }
import ./page/caption
import ./rules/minerals { Mineral }
import ./rules/question { Pair }
import ./rules/rock { Grain }
import ./rules/slide { Cell }
import ./timeline
import ./world { Request, World }

const middle = cell_at(192, 192)

const nothing_more = "Planted olivine at 1,175 °C. Nothing more was planted."

fn World.words(self) -> Text? { caption.of_notice(try @presses.notice) }

// Presses with a seed, and goes on for this long.
fn World.sow(edit self, mineral: Mineral, cell: Cell, seconds: F64, pace: Pace) {
  @press(:seed(Seed { mineral, cell }))
  @advance(seconds, pace)
}

fn World.grain_at(self, cell: Cell) -> Grain {
  @magma.rock.grains[@magma.rock.owner(cell) else panic("a grain has the cell")]
}

fn World.count_begun_at(self, cell: Cell) -> Int {
  @magma.rock.grains.count(grain => grain.birth.first_cell == cell)
}

test "hornblende that's planted in a granite is on record, and grows like any other" {
  set_time_limit(2m)
  var world = cooled(:granite, 1, :slow, 2.0)
  world.sow(:hornblende, middle, 0.25, :slow)
  expect world.words() == "Planted hornblende at 1,015 °C."
  world.advance(2.625, :slow)
  expect world.words() == "Planted hornblende at 1,015 °C."
  world.advance(0.125, :slow)
  expect world.words() is none
  expect caption.of_cell(world.magma, middle) == "Hornblende, which began after 2.00 s, at 1,015 °C"

  world.advance(135.0, :slow)
  expect world.grain_at(middle).birth.first_cell == middle and world.grain_at(middle).size > 300
  expect Census(world.magma).rock_name() == "granite"
}

test "the torch melts a planted grain" {
  var world = cooled(:granite, 1, :slow, 2.0)
  world.sow(:hornblende, middle, 10.0, :slow)
  expect world.grain_at(middle).birth.first_cell == middle
  world.advance(8.0, :hold, jet: Jet { place: slide.middle_of_cell(middle), is_hot: true })
  expect caption.of_cell(world.magma, middle).starts_with("Melt at ")
}

test "two olivines that are planted side by side meet, and the quiz knows which began first" {
  set_time_limit(2m)
  (left, right) = (cell_at(186, 192), cell_at(200, 192))
  var world = cooled(:gabbro, 1, :slow, 2.0)
  world.sow(:olivine, left, 3.0, :hold)
  world.sow(:olivine, right, 20.0, :hold)
  for cell in [left, right] {
    expect world.grain_at(cell).birth.first_cell == cell and world.grain_at(cell).size > 200
  }

  pair: Pair = (Int(world.magma.rock.owners[left]), Int(world.magma.rock.owners[right]))
  for _ in 0..100 {
    if world.quiz.round?.question.pair() != pair { world.handle(:ask) }
  }

  asked = open_round(world.quiz).question
  expect asked.pair() == pair and asked.older().birth.first_cell == left
}

test "microcline that's planted early starts its bar in the order of growth" {
  set_time_limit(2m)
  var world = cooled(:granite, 1, :slow, 44.0)
  world.sow(:microcline, middle, 1.0, :slow)
  expect world.words() == "Planted microcline at 805 °C."
  world.advance(95.0, :slow)
  bar = timeline.bars_of(world.magma.rock).first_where(one => one.mineral is :microcline)

  // The tick at 44.00 s was already on record, so the seed went in with the next.
  expect bar is some(found) and caption.time_of(found.from) == "44.05 s"
}

test "a seed neither cools nor heats, and two presses within a tick plant one each" {
  cells = [cell_at(132, 192), cell_at(252, 192)]
  var world = cooled(:gabbro, 1, :slow, 2.0)
  for cell in cells { world.press(:seed(Seed { mineral: :olivine, cell })) }
  world.advance(2.0, :hold)
  expect world.words() == "Planted olivine at 1,175 °C."
  expect world.magma.heat.degrees.all(degrees => degrees.round() == 1175)
  for cell in cells {
    expect world.magma.rock.grains.count(grain => grain.birth.first_cell == cell) == 1
  }
}

test "a refusal recalls a planting in its own tick, unless another tool's press came between" {
  var world = cooled(:granite, 1, :slow, 2.0)
  world.press(:seed(Seed { mineral: :hornblende, cell: middle }))
  world.sow(:hornblende, middle, 0.1, :slow)
  expect world.presses.notice == :nothing_more(world.grain_at(middle).birth)
  world.press(:other_tool)
  expect world.presses.notice is none
  world.sow(:hornblende, middle, 0.1, :slow)
  expect world.presses.notice == :tried(:refused(:hornblende, :grain))
}

test "a double click, or a second finger on a grain, doesn't say that nothing was planted" {
  (gap, is_free_first) = (each(0.0, 0.15), each(true, false))
  (taken, free) = (cell_at(139, 139), cell_at(252, 192))
  var world = cooled(:gabbro, 1, :slow, 2.0)
  world.sow(:olivine, taken, gap, :hold)
  world.sow(:olivine, taken, 2.0, :hold)
  expect world.words() == nothing_more and world.count_begun_at(taken) == 1
  world.sow(:olivine, taken, 0.1, :hold)
  expect world.words() == "Nothing planted: there was already a grain there."

  for cell in if is_free_first { [free, taken] } else { [taken, free] } {
    world.press(:seed(Seed { mineral: :olivine, cell }))
  }

  world.advance(0.1, :hold)
  expect world.words() == if is_free_first { nothing_more } else { "Planted olivine at 1,175 °C." }
  expect world.count_begun_at(free) == 1 and world.count_begun_at(taken) == 1
}

test "an Ask me that finds no pair doesn't come between two presses" {
  var world = cooled(:gabbro, 1, :slow, 2.0)
  world.sow(:olivine, cell_at(139, 139), 0.25, :hold)
  world.handle(:ask)
  expect world.quiz.round is none
  world.advance(0.25, :hold)
  world.sow(:olivine, cell_at(139, 139), 0.25, :hold)
  expect world.words() == nothing_more
}

test "a planting is recalled for a second after its own press, and a refusal doesn't add to that" {
  var world = cooled(:gabbro, 1, :slow, 2.0)
  world.sow(:olivine, cell_at(139, 139), 0.75, :hold)
  world.sow(:quartz, cell_at(139, 179), 0.75, :hold)
  expect world.words() == nothing_more
  world.sow(:quartz, cell_at(139, 219), 0.25, :hold)
  expect world.words() == "Nothing planted: 1,175 °C was too hot for quartz (710 to 540 °C)."
}

test "a refused seed isn't tried again, and the slide grows as if it had never been pressed" {
  var world = poured(:granite, 1), untouched = poured(:granite, 1)
  for mineral in Mineral.all {
    world.sow(mineral, middle, 0.1, :slow)
    expect world.presses.notice
      is some(:tried(:refused(_, :too_hot(_) | :too_cold(_) | :too_little(_))))
    untouched.advance(0.1, :slow)
  }

  world.advance(30.0, :fast)
  untouched.advance(30.0, :fast)
  expect fingerprint(world.magma.rock) == fingerprint(untouched.magma.rock)
}

test "a question ends the caption, and nothing is planted while it's open or afterward" {
  var world = cooled(:granite, 1, :slow, 44.0)
  world.sow(:microcline, middle, 0.1, :hold)
  expect world.presses.notice is some(:tried(:planted(_)))
  world.handle(:ask)
  expect world.presses.notice is none

  (before, free) = (fingerprint(world.magma.rock), cell_at(100, 100))
  world.sow(:microcline, free, 0.01, :hold)
  expect world.presses.notice == :question_was_open and fingerprint(world.magma.rock) == before
  world.handle(:close)
  world.advance(0.1, :hold)
  expect world.magma.rock.owner(free) is none
  world.sow(:microcline, free, 0.1, :hold)
  expect world.presses.notice is some(:tried(:planted(_)))
}

test "asking when there's no pair leaves the caption" {
  var world = poured(:granite, 1)
  world.sow(:quartz, middle, 0.1, :hold)
  world.handle(:ask)
  expect world.presses.notice == :tried(:refused(:quartz, :too_hot(1025)))
}

test "among crowded seeds and the torch, each outcome matches the slide, and the quiz goes on" {
  set_time_limit(4m)
  var world = poured(:granite, 1), rng = random.new(1), planted = 0
  var latest: Birth? = none
  for turn in 1..=600 {
    seed = Seed {
      mineral: Mineral.all[rng.below(8)],
      cell: cell_at(150 + rng.below(80), 150 + rng.below(80)),
    }

    (known, place) = (world.magma.rock.grains.size, slide.middle_of_cell(seed.cell))
    world.press(:seed(seed))
    world.advance(
      0.0625,
      :slow,
      jet: if turn % 20 == 0 { Jet { place, is_hot: true } } else { none },
    )
    births = world.magma.rock.grains[known..].map(grain => grain.birth)
    there = births.filter(birth => birth.first_cell == seed.cell)
    match world.presses.notice else panic("a tick has passed") {
      :tried(:planted(birth)) => {
        expect there == [birth] and birth.mineral == seed.mineral
        planted += 1
        latest = birth
      }
      :tried(:refused(_, obstacle)) => expect there.is_empty() or obstacle is :grain
      :nothing_more(birth) => expect birth == latest and there.is_empty()
      :question_was_open => panic("each question was closed")
    }

    if turn % 50 == 0 {
      for request in [Request.ask, :choose(:a), :close] { world.handle(request) }
    }
  }

  expect 10 < planted < 600 and world.quiz.marks.size > 5
}

// What a student has done, in order. A question or another tool's press is a `pause`.
type Deed = sowed(cell: Cell, tick: Int, time: F64) | pause

// A seed goes in with the tick after its press. A grain may begin there by chance at any other.
fn birth_at(cell: Cell, tick: Int, rock: Rock) -> Birth? {
  rock.grains.first_where(
    grain => grain.birth.first_cell == cell and grain.birth.tick == tick + 1
  )?.birth
}

// README.md's rules for the caption, the plain way. It leaves out a refusal's reason.
fn words_after(deeds: [Deed], now: F64, rock: Rock) -> Text? {
  :sowed(cell, tick, time) = try deeds.last() else return none
  if now >= time + 3.0 { return none }
  if birth_at(cell, tick, rock) is some(birth) { return caption.of_notice(:tried(:planted(birth))) }
  for deed in reverse deeds {
    :sowed(earlier, earlier_tick, then) = deed else break
    if time - then <= 1.0 and birth_at(earlier, earlier_tick, rock) is some(birth) {
      return "{caption.of_notice(:tried(:planted(birth)))} Nothing more was planted."
    }
  }

  "Nothing planted"
}

test "however presses, pauses and questions fall, the caption agrees with a plain model" {
  set_time_limit(4m)
  var world = chilled(:gabbro, 761, 5.0), rng = random.new(each(1, 2)), deeds = List<Deed>()
  var endings = Set<Text>()
  for turn in 0..400 {
    // These come in one frame or a few, and each seed has its own cell.
    for press in 0..rng.below(4) {
      cell = cell_at(110 + turn % 20 * 8 + press, 110 + turn / 20 * 8)
      mineral: Mineral = if rng.chance(0.5) { :olivine } else { :quartz }
      is_seed = rng.chance(0.85)
      world.press(if is_seed { :seed(Seed { mineral, cell }) } else { :other_tool })
      deeds.push(if is_seed { :sowed(cell, world.magma.rock.tick, world.time) } else { :pause })
      world.advance(F64(rng.below(2)) / 64.0, :hold)
    }

    world.advance([0.0625, 0.0625, 0.5, 0.96875, 1.0, 2.96875][rng.below(6)], :hold)
    words = world.words().map(all => Text(all.cut(':').0))
    expect words == words_after(deeds, world.time, world.magma.rock)
    endings.add((words else "").cut_last(' ').1 else "")

    if rng.chance(0.1) {
      world.handle(:ask)
      expect world.quiz.round is not none
      deeds.push(:pause)
    }

    if rng.chance(0.6) { world.handle(:close) }
  }

  expect endings == Set.of(["", "°C.", "planted.", "planted"])
}
