import random
import shading { vec2 }
import ../furnace { Jet, Pace }
import ../growth/facets { Facets }
import ../growth/magma { Magma }
import ../growth/mix
import ../helpers {
  Heating, ask, cell_at, chilled, cooled, heat_at_random, poured, slowly_cooled, survey_of,
}
import ../rules/heat { Heat }
import ../rules/ingredients { Amounts }
import ../world { World }
import ./clues { Clue }

test "questions are new, fair between A and B, and pinned on their own grains in view" {
  set_time_limit(120s)
  var world = poured(:granite, 1), rng = random.new(1), asked = List<Round>()
  expect pick(world.magma.rock, world.magma.crystals, asked, Map(), edit rng) is none

  world.advance(90.0, :slow)
  rock = world.magma.rock
  for _ in 0..30 {
    round = pick(rock, world.magma.crystals, asked, Map(), edit rng)
      else panic("a granite has touching grains")
    (one, lens) = (round.question, round.framing.lens)
    expect one.a.birth.mineral != one.b.birth.mineral
    expect round.clue?.kind is some(:inclusion) or one.smaller_size(rock) >= 220
    expect (lens.focus - slide.center).length() + slide.radius / lens.zoom < slide.radius + 0.01
    for index, candidate in [one.a, one.b] {
      pin = round.framing.pins[index]
      expect rock.owner(slide.cell_at(pin)) == candidate.id and lens.spot_of(pin).length() < 0.8
    }

    asked.push(round)
  }

  expect Set.of(asked.map(round => round.question.pair())).size == 30

  // This slide has only ten fair inclusions, of which the largest in full view come first.
  inclusions = asked.filter(round => round.clue?.kind is some(:inclusion))
  ranks = inclusions.map(round => rank_of(round.question, rock))
  expect ranks.size == 10 and ranks == ranks.sorted()
  expect 8 < asked.count(round => round.question.answer() is :a) < 22
}

test "the quiz doesn't repeat a pair while there are others" {
  set_time_limit(120s)
  var world = cooled(:granite, 1, :slow, 40.0), pairs = Set<(Int, Int)>()
  while pairs.size < 12 {
    asked = ask(edit world).question
    pair: (Int, Int) = (min(asked.a.id, asked.b.id), max(asked.a.id, asked.b.id))
    expect not pairs.has(pair)
    pairs.add(pair)
  }
}

test "after minutes of heating and cooling at random, the quiz still asks about grains that touch" {
  set_time_limit(4m)
  var world = poured(:granite, 1), rng = random.new(each(1, 2))
  anywhere = Heating {
    corner: vec2(0, 0),
    width: slide.width,
    seconds: [5.0],
    pace: :slow,
    torch_chance: 0.6,
  }

  for _ in 0..40 {
    heat_at_random(edit world, anywhere, edit rng)
    world.handle(:ask)
    if world.quiz.round is some(round) {
      for candidate in [round.question.a, round.question.b] {
        expect world.magma.rock.owner(candidate.cell) == candidate.id
      }
    }

    world.handle(:choose(:a))
    world.handle(:close)
  }

  expect world.quiz.counted > 30
}

test "the quiz asks about grains that were grown near the ring" {
  var world = chilled(:granite, 2, 4.0, at: vec2(116, 357))
  world.handle(:ask)
  expect world.quiz.round is not none
}

// Every pair that README.md says may be asked about, found the slow way. framing.tests checks the
// picture, so this takes the framing's word for that.
fn fit_pairs(magma: Magma) -> Set<(Int, Int)> {
  rock = magma.rock
  survey = survey_of(magma)
  var pairs = Set<(Int, Int)>()
  for cell in 0..slide.cell_count {
    older = rock.owner(cell) else continue
    for side in Side.all {
      other = slide.neighbor(cell, side) else continue
      younger = rock.owner(other) else continue
      birth = rock.grains[older].birth
      if birth.tick < rock.grains[younger].birth.tick
          and not pairs.has((older, younger))
          and is_in_sight(birth.first_cell)
          and [older, younger].all(id => rock.grains[id].size > 15)
          and rock.owners_at(birth.tick)[birth.first_cell] == older
          and (can_frame(cell, other, survey) or can_frame(other, cell, survey)) {
        pairs.add((older, younger))
      }
    }
  }

  pairs.retain(((older, younger)) => never_trails(older, younger, rock))
  pairs
}

fn can_frame(cell: Cell, other: Cell, survey: Survey) -> Bool {
  is_in_sight(cell) and Side.all.any(side => {
    question.ask(survey.rock, cell, side) is some(one)
      and one.b.cell == other
      and fitness.frame(one, survey) is not none
  })
}

fn is_in_sight(cell: Cell) -> Bool { (slide.middle_of_cell(cell) - slide.center).length() <= 187 }

fn never_trails(older: Int, younger: Int, rock: Rock) -> Bool {
  for tick in rock.grains[younger].birth.tick..=rock.tick {
    shown = rock.owners_at(tick)
    size = shown.count(id => id == older)
    if size >= 16 { break }
    if size < shown.count(id => id == younger) { return false }
  }

  true
}

test "wherever grains are grown, every fit pair is asked about before any is repeated" {
  set_time_limit(4m)
  random_seed = each(0..4)
  place = slide.center + shading.direction(F32(random_seed) * 2) * F32(each(0, 150, 185))
  world = chilled(:granite, random_seed, 4.0, at: place)
  expect_every_fit_pair(world, random_seed)
}

test "a pair that's cropped at one contact is still asked about at another" {
  set_time_limit(4m)
  world = chilled(:gabbro, 8, 15.0, at: vec2(324, 85))
  expect_every_fit_pair(world, 8)
}

fn expect_every_fit_pair(world: World, random_seed: Int) {
  var rng = random.new(random_seed), asked = List<Round>()
  wanted = fit_pairs(world.magma)
  expect not wanted.is_empty()
  for _ in 0..wanted.size {
    asked.push(
      pick(world.magma.rock, world.magma.crystals, asked, Map(), edit rng)
        else panic("a fit pair was missed")
    )
  }

  expect Set.of(asked.map(round => round.question.pair())) == wanted
}

// The counts were taken before a pair had to be drawn meeting, with a place for each letter.
test "a ready-made mix on Slow or Fast loses under one pair in twenty to the picture" {
  set_time_limit(4m)
  (preset, random_seed, pace, before) = each(
    (mix.Preset.granite, 1, Pace.slow, 901),
    (mix.Preset.granite, 1, Pace.fast, 1350),
    (mix.Preset.pegmatite, 1, Pace.slow, 328),
    (mix.Preset.pegmatite, 1, Pace.fast, 368),
    (mix.Preset.diorite, 1, Pace.slow, 792),
    (mix.Preset.diorite, 1, Pace.fast, 1270),
    (mix.Preset.gabbro, 1, Pace.slow, 595),
    (mix.Preset.gabbro, 1, Pace.fast, 1040),
    // This one has many grains that only just show inside the ring.
    (mix.Preset.pegmatite, 66, Pace.slow, 322),
  )
  world = cooled(preset, random_seed, pace, if pace is :slow { 140.0 } else { 35.0 })
  survey = survey_of(world.magma)
  var rng = random.new(1), pairs = Set<Pair>()
  for group in contacts_of(survey.rock, edit rng) {
    if fitness.older_leads(group[0], survey)
        and group.any(one => fitness.frame(one, survey) is not none) {
      pairs.add(group[0].pair())
    }
  }

  expect pairs.size * 20 > before * 19
}

// README.md's rules for the order and the score, the plain way. A pair is (older, younger), and
// its first answer is none if that was a guess.
data Student {
  showings: List<(Int, Int)> = [],
  saw_face: Bool = false,
  first_answers: Map<(Int, Int), Bool?> = Map(),
}

// Each fit pair's clue, with the older grain as A. clues.tests checks the clues themselves.
fn fit_clues(magma: Magma) -> Map<(Int, Int), Clue?> {
  shapes = survey_of(magma).shapes
  var found = Map<(Int, Int), Clue?>()
  for pair in fit_pairs(magma) { found[pair] = clues.between(shapes[pair.0], shapes[pair.1]) }
  found
}

fn Student.may_come_next(self, fit: Map<(Int, Int), Clue?>) -> List<(Int, Int)> {
  var allowed = List<(Int, Int)>()
  for pair, _ in fit {
    if fit.size == 1 or @showings.last() != pair { allowed.push(pair) }
  }

  never_shown = allowed.filter(pair => not @showings.has(pair))
  faces = never_shown.filter(pair => fit.get(pair) is some(some(Clue { kind: :face, grain: :a })))
  inclusions =
    never_shown.filter(pair => fit.get(pair) is some(some(Clue { kind: :inclusion, grain: :a })))
  if not faces.is_empty() and not inclusions.is_empty() {
    return if @saw_face { inclusions } else { faces }
  }

  if faces.size + inclusions.size > 0 { return faces + inclusions }
  if not never_shown.is_empty() { return never_shown }
  unanswered = allowed.filter(pair => not @first_answers.has(pair))
  group = if unanswered.is_empty() { allowed } else { unanswered }
  longest_ago = group.max_by(pair => @showings.reversed().find(pair) else panic("it was shown"))
  if longest_ago is some(pair) { [pair] } else { [] }
}

test "the order and the score follow a plain model, while pairs grow and melt between questions" {
  set_time_limit(4m)
  (preset, random_seed) = each(
    (mix.Preset.pegmatite, 0),
    (mix.Preset.pegmatite, 2),
    (mix.Preset.pegmatite, 3),
    (mix.Preset.pegmatite, 5),
    (mix.Preset.granite, 1),
    (mix.Preset.diorite, 2),
  )
  var world = chilled(preset, random_seed, 5.0)
  var rng = random.new(random_seed)
  var student = Student {}
  var practiced = 0
  for is_hot in [false, false, true, false] {
    world.handle(:close)
    world.advance(1.0, :hold, jet: Jet { place: slide.center, is_hot })
    fit = fit_clues(world.magma)
    for _ in 0..max(30, fit.size) {
      if rng.chance(0.3) { world.handle(:close) }
      world.handle(:ask)
      expect (world.quiz.round is none) == fit.is_empty()
      round = world.quiz.round else continue
      (a, b) = (round.question.a.id, round.question.b.id)
      pair: (Int, Int) = if a < b { (a, b) } else { (b, a) }
      expect student.may_come_next(fit).has(pair)
      expect round.is_practice == student.first_answers.has(pair)
      clue = fit.get(pair) else panic("the pair is fit")
      expect round.clue?.kind == clue?.kind and round.is_fair() == (clue?.grain is some(:a))
      student.showings.push(pair)
      student.saw_face = clue?.kind is some(:face)
      practiced += Int(round.is_practice)

      // The student skips the question, answers it, or tries to answer it twice.
      for _ in 0..rng.below(4) - 1 {
        letter = question.Letter.all[rng.below(2)]
        world.handle(:choose(letter))
        is_right: Bool? = if clue?.grain is some(:a) { (letter is :a) == (a < b) } else { none }
        _ = student.first_answers.get_or_insert(pair, is_right)
      }

      expect world.quiz.counted == student.first_answers.count((_, mark) => mark is not none)
      expect world.quiz.right == student.first_answers.count((_, mark) => mark == true)
    }
  }

  expect practiced > 0 and student.first_answers.size > 1
  expect preset is :pegmatite
    or 0 < world.quiz.right < world.quiz.counted < student.first_answers.size
}

// Two strips of quartz, of 20 cells each. The upper one is older, and has just its first cell when
// the lower begins. That one is two cells thick, or the older would be drawn over it.
fn two_strips(left: Int = 170) -> Rock {
  var rock = Rock(Amounts { silica: 1000 })
  for start in [cell_at(left, 198), cell_at(left, 199)] {
    rock.advance_clock()
    expect rock.start(:quartz, start, Heat(700))
  }

  rock.advance_clock()
  for step in 1..20 {
    expect rock.grow(0, cell_at(left + step, 198), Heat(700))
    expect rock.grow(1, cell_at(left + step % 10, 199 + step / 10), Heat(700))
  }

  rock
}

fn has_question(rock: Rock) -> Bool {
  var rng = random.new(1), crystals = List<Crystal>()
  for grain in rock.grains {
    facets = Facets(:quartz, slide.middle_of_cell(grain.birth.first_cell), edit rng)

    // A grain is drawn only as far as its crystal has reached, so each is grown alone in a melt.
    var alone = Rock(Amounts { silica: 2000 })
    expect alone.start(:quartz, grain.birth.first_cell, Heat(700))
    var crystal = Crystal(0, facets, alone)
    crystal.grow(edit alone, Heat(700), 20.0)
    crystals.push(crystal)
  }

  pick(rock, crystals, [], Map(), edit rng) is not none
}

test "there's no question whose replay would show the wrong grain first" {
  var rock = two_strips()
  expect has_question(rock)

  // All that's left of the older grain is now younger than the other's first cell.
  expect rock.melt(cell_at(170, 198), Heat(800))
  expect not has_question(rock)

  // Growing back doesn't restore the record.
  expect rock.grow(0, cell_at(170, 198), Heat(700))
  expect not has_question(rock)
}

test "there's no question whose replay would keep the older grain too small to see" {
  var rock = two_strips()
  for step in 1..20 { expect rock.melt(cell_at(170 + step, 198), Heat(800)) }
  rock.advance_clock()
  for step in 1..20 { expect rock.grow(0, cell_at(170 + step, 198), Heat(700)) }

  // The record has the younger grain full grown, beside one cell of the older.
  shown = rock.owners_at(rock.tick - 1)
  expect (shown.count(id => id == 0), shown.count(id => id == 1)) == (1, 20)
  expect not has_question(rock)
}

test "there's no question whose older grain began out of sight, behind the ring" {
  expect has_question(two_strips(left: 6))
  expect not has_question(two_strips(left: 0))
}

test "the younger grain may have lost its first cell, but neither may be a speck" {
  var rock = two_strips()
  for step in 0..4 { expect rock.melt(cell_at(170 + step, 199), Heat(800)) }
  expect has_question(rock)
  expect rock.melt(cell_at(174, 199), Heat(800))
  expect not has_question(rock)
}

test "the search for a question visits every cell" {
  visited = List.filled_by(slide.cell_count, turn => turn * stride % slide.cell_count)
  expect Set.of(visited).size == slide.cell_count
}

fn column_and_row(cell: Cell) -> Text { "({cell % 384}, {cell / 384})" }

test "a granite's first three questions are these, with the first one's letters here" {
  set_time_limit(2m)
  var world = slowly_cooled(:granite), rounds = List<Round>()
  for _ in 0..3 { rounds.push(ask(edit world)) }

  births = rounds.flat_map(round => [round.question.a.birth, round.question.b.birth])
  expect births.map(birth => "{birth.mineral.name} at {column_and_row(birth.first_cell)}") == [
    "plagioclase at (72, 134)", "microcline at (109, 127)", "biotite at (294, 303)",
    "microcline at (300, 286)", "quartz at (181, 222)", "biotite at (172, 212)",
  ]
  expect rounds[0].framing.pins.map(pin => column_and_row(slide.cell_at(pin)))
    == ["(88, 130)", "(103, 125)"]
}
