import random
import shading { vec2 }
import ../furnace { Jet, Pace }
import ../growth/magma { Magma }
import ../growth/mix
import ../helpers { ask, chilled, cooled, poured, slowly_cooled, survey_of }
import ../world { World }
import ./clues { Clue }
import ./fitness { fit_pairs }

// In groups, each of which is about one pair.
pub fn every_contact(rock: Rock) -> List<List<Question>> {
  var rng = random.new(1)
  contacts_of(rock, edit rng)
}

test "questions are new, fair between A and B, and pinned on their own grains in view" {
  set_time_limit(120s)
  var world = poured(:granite, 1), rng = random.new(1), asked = List<Round>()
  expect pick(world.magma.rock, world.magma.crystals, asked, Map(), edit rng) is none

  world.advance(90.0, :slow)
  rock = world.magma.rock
  for _ in 0..30 {
    round = pick(rock, world.magma.crystals, asked, Map(), edit rng)
      else panic("a granite has touching grains")
    (one, lens) = (round.question, round.framing.lens)
    expect one.a.birth.mineral != one.b.birth.mineral
    expect round.clue?.kind is some(:inclusion) or one.smaller_size(rock) >= 220
    expect (lens.focus - slide.center).length() + slide.radius / lens.zoom < slide.radius + 0.01
    for index, candidate in [one.a, one.b] {
      pin = round.framing.pins[index]
      expect rock.owner(slide.cell_at(pin)) == candidate.id and lens.spot_of(pin).length() < 0.8
    }

    asked.push(round)
  }

  expect Set.of(asked.map(round => round.question.pair())).size == 30

  // This slide has only ten fair inclusions, of which the largest in full view come first.
  inclusions = asked.filter(round => round.clue?.kind is some(:inclusion))
  ranks = inclusions.map(round => rank_of(round.question, rock))
  expect ranks.size == 10 and ranks == ranks.sorted()
  expect 8 < asked.count(round => round.question.answer() is :a) < 22
}

fn column_and_row(cell: Cell) -> Text { "({cell % 384}, {cell / 384})" }

test "a granite's first three questions are these, with the first one's letters here" {
  set_time_limit(2m)
  var world = slowly_cooled(:granite), rounds = List<Round>()
  for _ in 0..3 { rounds.push(ask(edit world)) }

  births = rounds.flat_map(round => [round.question.a.birth, round.question.b.birth])
  expect births.map(birth => "{birth.mineral.name} at {column_and_row(birth.first_cell)}") == [
    "plagioclase at (72, 134)", "microcline at (109, 127)", "biotite at (294, 303)",
    "microcline at (300, 286)", "quartz at (181, 222)", "biotite at (172, 212)",
  ]
  expect rounds[0].framing.pins.map(pin => column_and_row(slide.cell_at(pin)))
    == ["(88, 130)", "(103, 125)"]
}

test "the quiz doesn't repeat a pair while there are others" {
  set_time_limit(120s)
  var world = cooled(:granite, 1, :slow, 40.0), pairs = Set<(Int, Int)>()
  while pairs.size < 12 {
    asked = ask(edit world).question
    pair: (Int, Int) = (min(asked.a.id, asked.b.id), max(asked.a.id, asked.b.id))
    expect not pairs.has(pair)
    pairs.add(pair)
  }
}

test "wherever grains are grown, every fit pair is asked about before any is repeated" {
  set_time_limit(4m)
  random_seed = each(0..4)
  place = slide.center + shading.direction(F32(random_seed) * 2) * F32(each(0, 150, 185))
  world = chilled(:granite, random_seed, 4.0, at: place)
  expect_every_fit_pair(world, random_seed)
}

test "a pair that's cropped at one contact is still asked about at another" {
  set_time_limit(4m)
  world = chilled(:gabbro, 8, 15.0, at: vec2(324, 85))
  expect_every_fit_pair(world, 8)
}

fn expect_every_fit_pair(world: World, random_seed: Int) {
  var rng = random.new(random_seed), asked = List<Round>()
  wanted = fit_pairs(world.magma)
  expect not wanted.is_empty()
  for _ in 0..wanted.size {
    asked.push(
      pick(world.magma.rock, world.magma.crystals, asked, Map(), edit rng)
        else panic("a fit pair was missed")
    )
  }

  expect Set.of(asked.map(round => round.question.pair())) == wanted
}

// README.md's rules for the order and the score, the plain way. A pair is (older, younger), and
// its first answer is none if that was a guess.
data Student {
  showings: List<(Int, Int)> = [],
  saw_face: Bool = false,
  first_answers: Map<(Int, Int), Bool?> = Map(),
}

// Each fit pair's clue, with the older grain as A. clues.tests checks the clues themselves.
fn fit_clues(magma: Magma) -> Map<(Int, Int), Clue?> {
  shapes = survey_of(magma).shapes
  var found = Map<(Int, Int), Clue?>()
  for pair in fit_pairs(magma) { found[pair] = clues.between(shapes[pair.0], shapes[pair.1]) }
  found
}

fn Student.may_come_next(self, fit: Map<(Int, Int), Clue?>) -> List<(Int, Int)> {
  var allowed = List<(Int, Int)>()
  for pair, _ in fit {
    if fit.size == 1 or @showings.last() != pair { allowed.push(pair) }
  }

  never_shown = allowed.filter(pair => not @showings.has(pair))
  faces = never_shown.filter(pair => fit.get(pair) is some(some(Clue { kind: :face, grain: :a })))
  inclusions =
    never_shown.filter(pair => fit.get(pair) is some(some(Clue { kind: :inclusion, grain: :a })))
  if not faces.is_empty() and not inclusions.is_empty() {
    return if @saw_face { inclusions } else { faces }
  }

  if faces.size + inclusions.size > 0 { return faces + inclusions }
  if not never_shown.is_empty() { return never_shown }
  unanswered = allowed.filter(pair => not @first_answers.has(pair))
  group = if unanswered.is_empty() { allowed } else { unanswered }
  longest_ago = group.max_by(pair => @showings.reversed().find(pair) else panic("it was shown"))
  if longest_ago is some(pair) { [pair] } else { [] }
}

test "the order and the score follow a plain model, while pairs grow and melt between questions" {
  set_time_limit(4m)
  (preset, random_seed) = each(
    (mix.Preset.pegmatite, 0),
    (mix.Preset.pegmatite, 2),
    (mix.Preset.pegmatite, 3),
    (mix.Preset.pegmatite, 5),
    (mix.Preset.granite, 1),
    (mix.Preset.diorite, 2),
  )
  var world = chilled(preset, random_seed, 5.0)
  var rng = random.new(random_seed)
  var student = Student {}
  var practiced = 0
  for is_hot in [false, false, true, false] {
    world.handle(:close)
    world.advance(1.0, :hold, jet: Jet { place: slide.center, is_hot })
    fit = fit_clues(world.magma)
    for _ in 0..max(30, fit.size) {
      if rng.chance(0.3) { world.handle(:close) }
      world.handle(:ask)
      expect (world.quiz.round is none) == fit.is_empty()
      round = world.quiz.round else continue
      (a, b) = (round.question.a.id, round.question.b.id)
      pair: (Int, Int) = if a < b { (a, b) } else { (b, a) }
      expect student.may_come_next(fit).has(pair)
      expect round.is_practice == student.first_answers.has(pair)
      clue = fit.get(pair) else panic("the pair is fit")
      expect round.clue?.kind == clue?.kind and round.is_fair() == (clue?.grain is some(:a))
      student.showings.push(pair)
      student.saw_face = clue?.kind is some(:face)
      practiced += Int(round.is_practice)

      // The student skips the question, answers it, or tries to answer it twice.
      for _ in 0..rng.below(4) - 1 {
        letter = question.Letter.all[rng.below(2)]
        world.handle(:choose(letter))
        is_right: Bool? = if clue?.grain is some(:a) { (letter is :a) == (a < b) } else { none }
        _ = student.first_answers.get_or_insert(pair, is_right)
      }

      expect world.quiz.counted == student.first_answers.count((_, mark) => mark is not none)
      expect world.quiz.right == student.first_answers.count((_, mark) => mark == true)
    }
  }

  expect practiced > 0 and student.first_answers.size > 1
  expect preset is :pegmatite
    or 0 < world.quiz.right < world.quiz.counted < student.first_answers.size
}

test "the search for a question visits every cell" {
  visited = List.filled_by(slide.cell_count, turn => turn * stride % slide.cell_count)
  expect Set.of(visited).size == slide.cell_count
}
