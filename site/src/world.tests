import random
import shading { Vec2, vec2 }
import ./census { Census }
import ./growth/mix
import ./growth/planting { Seed }
import ./helpers { Heating, ask, cell_at, chilled, cooled, heat_at_random, open_round, poured }
import ./page/caption
import ./rules/minerals { Mineral }
import ./rules/question { Pair }
import ./rules/slide { Cell }
import ./timeline
import ./rules/rock { Birth, Grain, Rock }

test "a melt that's held hot stays melt" {
  world = cooled(:granite, 1, :hold, 30.0)
  expect world.magma.rock.grains.is_empty()
}

test "the pointer crystallizes the place that it's held on, and nowhere far off" {
  place = vec2(120, 250)
  rock = chilled(:granite, 1, 15.0, at: place).magma.rock
  expect rock.owner(slide.cell_at(place)) is not none
  expect rock.grains.any(grain => grain.birth.mineral is :quartz)
  expect rock.grains.all(
    grain => (slide.middle_of_cell(grain.birth.first_cell) - place).length() < 140
  )
}

test "the hot jet melts a hole in cold rock, and the cold one doesn't warm it" {
  var world = cooled(:granite, 1, :fast, 30.0)
  (place, far_off) = (vec2(120, 250), vec2(260, 130))
  world.advance(2.0, :hold, jet: Jet { place, is_hot: false })
  expect world.magma.heat.at(slide.cell_at(place)) == 500

  untouched = world.magma.rock.owner(slide.cell_at(far_off))
  world.advance(9.0, :hold, jet: Jet { place, is_hot: true })
  expect world.magma.rock.owner(slide.cell_at(place)) is none
  expect untouched is not none and world.magma.rock.owner(slide.cell_at(far_off)) == untouched
}

// This covers every birth, and each cell's owner and time.
fn World.fingerprint(self) -> Int {
  var numbers = List<Int>(), mixed = 0
  for grain in @magma.rock.grains {
    numbers.extend([Int(grain.birth.mineral), grain.birth.first_cell, grain.birth.tick])
  }

  for cell, owner in @magma.rock.owners {
    numbers.extend([Int(owner) + 1, @magma.rock.set_at[cell]])
  }

  for number in numbers { mixed = (mixed * 31 + number) % 1_000_000_007 }
  mixed
}

// These were taken before a student could plant seeds.
test "a slide that's left to chance grows cell for cell as it always has" {
  set_time_limit(2m)
  (preset, expected) = each((mix.Preset.granite, 543972359), (mix.Preset.gabbro, 339232815))
  var world = poured(preset, 1)
  world.advance(10.0, :slow, jet: Jet { place: vec2(120, 250), is_hot: false })
  world.advance(5.0, :hold, jet: Jet { place: vec2(120, 250), is_hot: true })
  world.advance(30.0, :fast)
  expect world.fingerprint() == expected
}

test "the magma waits while a question is open, and only the first answer counts" {
  var world = cooled(:granite, 1, :slow, 40.0)
  world.handle(:ask)
  world.handle(:replay)
  expect world.flashback() is none
  tick = world.magma.rock.tick
  world.advance(5.0, :quench)
  expect world.magma.rock.tick == tick

  answer = open_round(world.quiz).question.answer()
  world.handle(:choose(answer))
  world.handle(:choose(answer))
  expect world.flashback() is not none
  expect (world.quiz.right, world.quiz.counted) == (1, 1)

  world.handle(:close)
  expect world.flashback() is none
  world.advance(1.0, :slow)
  expect 19 <= world.magma.rock.tick - tick <= 21
}

test "after minutes of heating and cooling at random, the quiz still asks about grains that touch" {
  set_time_limit(4m)
  var world = poured(:granite, 1), rng = random.new(each(1, 2))
  anywhere = Heating {
    corner: vec2(0, 0),
    width: slide.width,
    seconds: [5.0],
    pace: :slow,
    torch_chance: 0.6,
  }

  for _ in 0..40 {
    heat_at_random(edit world, anywhere, edit rng)
    world.handle(:ask)
    if world.quiz.round is some(round) {
      for candidate in [round.question.a, round.question.b] {
        expect world.magma.rock.owner(candidate.cell) == candidate.id
      }
    }

    world.handle(:choose(:a))
    world.handle(:close)
  }

  expect world.quiz.counted > 30
}

test "the quiz doesn't repeat a pair while there are others" {
  set_time_limit(120s)
  var world = cooled(:granite, 1, :slow, 40.0), pairs = Set<(Int, Int)>()
  while pairs.size < 12 {
    asked = ask(edit world).question
    pair: (Int, Int) = (min(asked.a.id, asked.b.id), max(asked.a.id, asked.b.id))
    expect not pairs.has(pair)
    pairs.add(pair)
  }
}

test "the quiz asks about grains that were grown near the ring" {
  var world = chilled(:granite, 2, 4.0, at: vec2(116, 357))
  world.handle(:ask)
  expect world.quiz.round is not none
}

test "the lens closes in on an open question, and draws back when that's done" {
  var world = cooled(:granite, 1, :slow, 40.0)
  world.handle(:ask)
  world.move_lens(Lens {}, 3.0)
  goal = open_round(world.quiz).framing.lens
  expect world.lens.zoom > 1.99 and (world.lens.focus - goal.focus).length() < 0.01

  world.handle(:close)
  world.move_lens(Lens {}, 3.0)
  expect world.lens.zoom < 1.01 and (world.lens.focus - slide.center).length() < 0.01
}

test "a replay opens on the older grain's beginning, even if the lens hadn't got there yet" {
  var world = cooled(:granite, 1, :slow, 40.0)
  world.handle(:ask)
  world.move_lens(Lens {}, 3.0)
  world.handle(:ask)
  world.move_lens(Lens {}, 0.1)
  world.handle(:choose(:a))
  expect world.flashback() is not none and world.shows_beginning()
}

fn World.shows_beginning(self) -> Bool {
  older = open_round(@quiz).question.older()
  @lens.spot_of(slide.middle_of_cell(older.birth.first_cell)).length() < eyepiece.field_radius
}

type Step = press(Request) | wait

// `replay_age` is in seconds, and a replay lasts for nine.
data Model {
  is_open: Bool = false,
  choice: Letter? = none,
  is_hinted: Bool = false,
  replay_age: Int = 0,
  answered: Set<Pair> = Set(),
  right: Int = 0,
  counted: Int = 0,
  seconds_cooled: Int = 0,
}

fn Model.follow(edit self, step: Step, older: Letter?, pair: Pair?, pointed_to: Letter?) {
  @replay_age = if step is :wait { @replay_age + 4 } else { 0 }
  match step {
    :wait => if not @is_open { @seconds_cooled += 4 }
    :press(:ask) | :press(:close) => {
      @is_open = step is :press(:ask)
      @choice = none
      @is_hinted = false
    }
    :press(:hint) => if @is_open and @choice is none and pointed_to == older { @is_hinted = true }
    :press(:choose(letter)) => if @is_open and @choice is none {
      @choice = letter
      if pair is some(grains) and not @answered.has(grains) {
        @answered.add(grains)
        if pointed_to == older { @counted += 1 }
        if pointed_to == older and letter == older { @right += 1 }
      }
    }
    :press(:replay) => {}
  }
}

// This goes by the rock's own history, and not by what the question says of it.
fn World.older_grain(self) -> Letter? {
  asked = (try @quiz.round).question
  ticks = [asked.a, asked.b].map(one => @magma.rock.grains[@magma.rock.owners[one.cell]].birth.tick)
  if ticks[0] < ticks[1] { Letter.a } else { Letter.b }
}

test "the quiz's buttons, pressed in any order, agree with a plain model" {
  set_time_limit(4m)
  steps: List<Step> = [
    :wait, :wait, :press(:ask), :press(:choose(:a)), :press(:choose(:b)), :press(:replay),
    :press(:close), :press(:hint),
  ]
  var world = cooled(:granite, 1, :slow, 45.0), model = Model {}, rng = random.new(1)
  first_tick = world.magma.rock.tick
  for _ in 0..250 {
    step = steps[rng.below(steps.size)]
    open = world.quiz.round
    model.follow(step, world.older_grain(), open?.question.pair(), open?.clue?.grain)
    match step {
      :wait => world.advance(4.0, :hold)
      :press(request) => world.handle(request)
    }

    // The student is quick, and has the magnifier on.
    world.move_lens(Lens.magnifying(vec2(0.6, -0.6)), 0.05)
    expect world.flashback() is none or world.shows_beginning()
    expect (world.quiz.round is not none, world.quiz.round?.choice) == (model.is_open, model.choice)
    expect (world.quiz.right, world.quiz.counted) == (model.right, model.counted)
    expect (world.flashback() is not none) == (model.choice is not none and model.replay_age < 9)
    expect world.marks_contact()
      == if model.choice is none { model.is_hinted } else { model.replay_age >= 9 }
    expect (world.magma.rock.tick - first_tick - 20 * model.seconds_cooled).abs() <= 1
  }

  expect 0 < model.right < model.counted and model.seconds_cooled > 0
}

const middle = cell_at(192, 192)

fn World.words(self) -> Text? { caption.of_notice(try @presses.notice) }

// Presses with a seed, and goes on for this long.
fn World.sow(edit self, mineral: Mineral, cell: Cell, seconds: F64, pace: Pace) {
  @press(:seed(Seed { mineral, cell }))
  @advance(seconds, pace)
}

fn World.grain_at(self, cell: Cell) -> Grain {
  @magma.rock.grains[@magma.rock.owner(cell) else panic("a grain has the cell")]
}

test "hornblende that's planted in a granite is on record, and grows like any other" {
  set_time_limit(2m)
  var world = cooled(:granite, 1, :slow, 2.0)
  world.sow(:hornblende, middle, 0.25, :slow)
  expect world.words() == "Planted hornblende at 1,015 °C."
  world.advance(2.625, :slow)
  expect world.words() == "Planted hornblende at 1,015 °C."
  world.advance(0.125, :slow)
  expect world.words() is none
  expect caption.of_cell(world.magma, middle) == "Hornblende, which began after 2.00 s, at 1,015 °C"

  world.advance(135.0, :slow)
  expect world.grain_at(middle).birth.first_cell == middle and world.grain_at(middle).size > 300
  expect Census(world.magma).rock_name() == "granite"
}

test "the torch melts a planted grain" {
  var world = cooled(:granite, 1, :slow, 2.0)
  world.sow(:hornblende, middle, 10.0, :slow)
  expect world.grain_at(middle).birth.first_cell == middle
  world.advance(8.0, :hold, jet: Jet { place: slide.middle_of_cell(middle), is_hot: true })
  expect caption.of_cell(world.magma, middle).starts_with("Melt at ")
}

test "two olivines that are planted side by side meet, and the quiz knows which began first" {
  set_time_limit(2m)
  (left, right) = (cell_at(186, 192), cell_at(200, 192))
  var world = cooled(:gabbro, 1, :slow, 2.0)
  world.sow(:olivine, left, 3.0, :hold)
  world.sow(:olivine, right, 20.0, :hold)
  for cell in [left, right] {
    expect world.grain_at(cell).birth.first_cell == cell and world.grain_at(cell).size > 200
  }

  pair: Pair = (Int(world.magma.rock.owners[left]), Int(world.magma.rock.owners[right]))
  for _ in 0..100 {
    if world.quiz.round?.question.pair() != pair { world.handle(:ask) }
  }

  asked = open_round(world.quiz).question
  expect asked.pair() == pair and asked.older().birth.first_cell == left
}

test "microcline that's planted early starts its bar in the order of growth" {
  set_time_limit(2m)
  var world = cooled(:granite, 1, :slow, 44.0)
  world.sow(:microcline, middle, 1.0, :slow)
  expect world.words() == "Planted microcline at 805 °C."
  world.advance(95.0, :slow)
  bar = timeline.bars_of(world.magma.rock).first_where(one => one.mineral is :microcline)

  // The tick at 44.00 s was already on record, so the seed went in with the next.
  expect bar is some(found) and caption.time_of(found.from) == "44.05 s"
}

test "a seed neither cools nor heats, and two presses within a tick plant one each" {
  cells = [cell_at(132, 192), cell_at(252, 192)]
  var world = cooled(:gabbro, 1, :slow, 2.0)
  for cell in cells { world.press(:seed(Seed { mineral: :olivine, cell })) }
  world.advance(2.0, :hold)
  expect world.words() == "Planted olivine at 1,175 °C."
  expect world.magma.heat.degrees.all(degrees => degrees.round() == 1175)
  for cell in cells {
    expect world.magma.rock.grains.count(grain => grain.birth.first_cell == cell) == 1
  }
}

test "a refusal recalls a planting in its own tick, unless another tool's press came between" {
  var world = cooled(:granite, 1, :slow, 2.0)
  world.press(:seed(Seed { mineral: :hornblende, cell: middle }))
  world.sow(:hornblende, middle, 0.1, :slow)
  expect world.presses.notice == :nothing_more(world.grain_at(middle).birth)
  world.press(:other_tool)
  expect world.presses.notice is none
  world.sow(:hornblende, middle, 0.1, :slow)
  expect world.presses.notice == :tried(:refused(:hornblende, :grain))
}

const nothing_more = "Planted olivine at 1,175 °C. Nothing more was planted."

fn World.count_begun_at(self, cell: Cell) -> Int {
  @magma.rock.grains.count(grain => grain.birth.first_cell == cell)
}

test "a double click, or a second finger on a grain, doesn't say that nothing was planted" {
  (gap, is_free_first) = (each(0.0, 0.15), each(true, false))
  (taken, free) = (cell_at(139, 139), cell_at(252, 192))
  var world = cooled(:gabbro, 1, :slow, 2.0)
  world.sow(:olivine, taken, gap, :hold)
  world.sow(:olivine, taken, 2.0, :hold)
  expect world.words() == nothing_more and world.count_begun_at(taken) == 1
  world.sow(:olivine, taken, 0.1, :hold)
  expect world.words() == "Nothing planted: there was already a grain there."

  for cell in if is_free_first { [free, taken] } else { [taken, free] } {
    world.press(:seed(Seed { mineral: :olivine, cell }))
  }

  world.advance(0.1, :hold)
  expect world.words() == if is_free_first { nothing_more } else { "Planted olivine at 1,175 °C." }
  expect world.count_begun_at(free) == 1 and world.count_begun_at(taken) == 1
}

test "an Ask me that finds no pair doesn't come between two presses" {
  var world = cooled(:gabbro, 1, :slow, 2.0)
  world.sow(:olivine, cell_at(139, 139), 0.25, :hold)
  world.handle(:ask)
  expect world.quiz.round is none
  world.advance(0.25, :hold)
  world.sow(:olivine, cell_at(139, 139), 0.25, :hold)
  expect world.words() == nothing_more
}

test "a planting is recalled for a second after its own press, and a refusal doesn't add to that" {
  var world = cooled(:gabbro, 1, :slow, 2.0)
  world.sow(:olivine, cell_at(139, 139), 0.75, :hold)
  world.sow(:quartz, cell_at(139, 179), 0.75, :hold)
  expect world.words() == nothing_more
  world.sow(:quartz, cell_at(139, 219), 0.25, :hold)
  expect world.words() == "Nothing planted: 1,175 °C was too hot for quartz (710 to 540 °C)."
}

test "a refused seed isn't tried again, and the slide grows as if it had never been pressed" {
  var world = poured(:granite, 1), untouched = poured(:granite, 1)
  for mineral in Mineral.all {
    world.sow(mineral, middle, 0.1, :slow)
    expect world.presses.notice
      is some(:tried(:refused(_, :too_hot(_) | :too_cold(_) | :too_little(_))))
    untouched.advance(0.1, :slow)
  }

  world.advance(30.0, :fast)
  untouched.advance(30.0, :fast)
  expect world.fingerprint() == untouched.fingerprint()
}

test "a question ends the caption, and nothing is planted while it's open or afterward" {
  var world = cooled(:granite, 1, :slow, 44.0)
  world.sow(:microcline, middle, 0.1, :hold)
  expect world.presses.notice is some(:tried(:planted(_)))
  world.handle(:ask)
  expect world.presses.notice is none

  (before, free) = (world.fingerprint(), cell_at(100, 100))
  world.sow(:microcline, free, 0.01, :hold)
  expect world.presses.notice == :question_was_open and world.fingerprint() == before
  world.handle(:close)
  world.advance(0.1, :hold)
  expect world.magma.rock.owner(free) is none
  world.sow(:microcline, free, 0.1, :hold)
  expect world.presses.notice is some(:tried(:planted(_)))
}

test "asking when there's no pair leaves the caption" {
  var world = poured(:granite, 1)
  world.sow(:quartz, middle, 0.1, :hold)
  world.handle(:ask)
  expect world.presses.notice == :tried(:refused(:quartz, :too_hot(1025)))
}

test "among crowded seeds and the torch, each outcome matches the slide, and the quiz goes on" {
  set_time_limit(4m)
  var world = poured(:granite, 1), rng = random.new(1), planted = 0
  var latest: Birth? = none
  for turn in 1..=600 {
    seed = Seed {
      mineral: Mineral.all[rng.below(8)],
      cell: cell_at(150 + rng.below(80), 150 + rng.below(80)),
    }

    (known, place) = (world.magma.rock.grains.size, slide.middle_of_cell(seed.cell))
    world.press(:seed(seed))
    world.advance(
      0.0625,
      :slow,
      jet: if turn % 20 == 0 { Jet { place, is_hot: true } } else { none },
    )
    births = world.magma.rock.grains[known..].map(grain => grain.birth)
    there = births.filter(birth => birth.first_cell == seed.cell)
    match world.presses.notice else panic("a tick has passed") {
      :tried(:planted(birth)) => {
        expect there == [birth] and birth.mineral == seed.mineral
        planted += 1
        latest = birth
      }
      :tried(:refused(_, obstacle)) => expect there.is_empty() or obstacle is :grain
      :nothing_more(birth) => expect birth == latest and there.is_empty()
      :question_was_open => panic("each question was closed")
    }

    if turn % 50 == 0 {
      for request in [Request.ask, :choose(:a), :close] { world.handle(request) }
    }
  }

  expect 10 < planted < 600 and world.quiz.marks.size > 5
}

// What a student has done, in order. A question or another tool's press is a `pause`.
type Deed = sowed(cell: Cell, tick: Int, time: F64) | pause

// A seed goes in with the tick after its press. A grain may begin there by chance at any other.
fn birth_at(cell: Cell, tick: Int, rock: Rock) -> Birth? {
  rock.grains.first_where(
    grain => grain.birth.first_cell == cell and grain.birth.tick == tick + 1
  )?.birth
}

// README.md's rules for the caption, the plain way. It leaves out a refusal's reason.
fn words_after(deeds: [Deed], now: F64, rock: Rock) -> Text? {
  :sowed(cell, tick, time) = try deeds.last() else return none
  if now >= time + 3.0 { return none }
  if birth_at(cell, tick, rock) is some(birth) { return caption.of_notice(:tried(:planted(birth))) }
  for deed in reverse deeds {
    :sowed(earlier, earlier_tick, then) = deed else break
    if time - then <= 1.0 and birth_at(earlier, earlier_tick, rock) is some(birth) {
      return "{caption.of_notice(:tried(:planted(birth)))} Nothing more was planted."
    }
  }

  "Nothing planted"
}

test "however presses, pauses and questions fall, the caption agrees with a plain model" {
  set_time_limit(4m)
  var world = chilled(:gabbro, 761, 5.0), rng = random.new(each(1, 2)), deeds = List<Deed>()
  var endings = Set<Text>()
  for turn in 0..400 {
    // These come in one frame or a few, and each seed has its own cell.
    for press in 0..rng.below(4) {
      cell = cell_at(110 + turn % 20 * 8 + press, 110 + turn / 20 * 8)
      mineral: Mineral = if rng.chance(0.5) { :olivine } else { :quartz }
      is_seed = rng.chance(0.85)
      world.press(if is_seed { :seed(Seed { mineral, cell }) } else { :other_tool })
      deeds.push(if is_seed { :sowed(cell, world.magma.rock.tick, world.time) } else { :pause })
      world.advance(F64(rng.below(2)) / 64.0, :hold)
    }

    world.advance([0.0625, 0.0625, 0.5, 0.96875, 1.0, 2.96875][rng.below(6)], :hold)
    words = world.words().map(all => Text(all.cut(':').0))
    expect words == words_after(deeds, world.time, world.magma.rock)
    endings.add((words else "").cut_last(' ').1 else "")

    if rng.chance(0.1) {
      world.handle(:ask)
      expect world.quiz.round is not none
      deeds.push(:pause)
    }

    if rng.chance(0.6) { world.handle(:close) }
  }

  expect endings == Set.of(["", "°C.", "planted.", "planted"])
}
