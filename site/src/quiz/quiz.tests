import ../helpers { ask, chilled, cold_jet, open_round, slowly_cooled, survey_of }
import ../world { World }
import ./clues
import ./evidence

fn one_fair_pair() -> World { chilled(:pegmatite, 92, 6.0) }

fn three_fair_pairs() -> World { chilled(:gabbro, 761, 5.0) }

fn answer(edit world: World, rightly: Bool) {
  first = open_round(world.quiz).question.answer()
  world.handle(:choose(if (first is :a) == rightly { :a } else { :b }))
}

fn score(world: World) -> (Int, Int) { (world.quiz.right, world.quiz.counted) }

test "ten right answers about one pair score 1 of 1, and a new melt starts afresh" {
  var world = one_fair_pair(), letters = Set<Letter>()
  for number in 1..=10 {
    round = ask(edit world)
    letters.add(round.question.answer())
    answer(edit world, rightly: true)
    expect round.is_practice == (number > 1) and world.quiz.round?.is_practice == round.is_practice
    expect score(world) == (1, 1)
  }

  expect letters.size == 2
  world = one_fair_pair()
  expect score(world) == (0, 0) and not ask(edit world).is_practice
}

test "a wrong first answer stands, and practice has its verdict and its replay" {
  var world = one_fair_pair()
  _ = ask(edit world)
  answer(edit world, rightly: false)
  round = ask(edit world)
  expect world.flashback() is none
  answer(edit world, rightly: true)
  expect score(world) == (0, 1)
  expect world.quiz.round?.choice == round.question.answer() and world.flashback() is not none
}

test "a pair that was left unanswered hasn't counted yet" {
  var world = one_fair_pair()
  _ = ask(edit world)
  world.handle(:close)
  expect not ask(edit world).is_practice
  answer(edit world, rightly: true)
  expect score(world) == (1, 1)
}

test "three pairs come round in the order that they were first asked, and score 3 of 3" {
  var world = three_fair_pairs(), pairs = List<Pair>()
  for _ in 0..9 {
    pairs.push(ask(edit world).question.pair())
    answer(edit world, rightly: true)
  }

  expect Set.of(pairs).size == 3 and pairs[3..6] == pairs[..3] and pairs[6..] == pairs[..3]
  expect score(world) == (3, 3)
}

test "a skipped pair comes before practice, but never twice running" {
  var world = three_fair_pairs()
  x = ask(edit world).question.pair()
  answer(edit world, rightly: true)
  y = ask(edit world).question.pair()
  _ = ask(edit world)
  answer(edit world, rightly: true)
  for wanted in [(y, false), (x, true), (y, false)] {
    round = ask(edit world)
    expect (round.question.pair(), round.is_practice) == wanted
  }

  expect score(world) == (2, 2)
}

test "a granite's first 20 questions are fair, with faces and inclusions in turn, and free hints" {
  set_time_limit(2m)
  var world = slowly_cooled(:granite), kinds = List<Text>()
  for _ in 0..20 {
    round = ask(edit world)
    expect round.is_fair()
    kinds.push(round.clue?.kind.name else "none")
    expect round.offers_hint() and not round.is_hinted and not world.marks_contact()
    world.handle(:hint)
    expect world.quiz.round?.is_hinted == true and world.marks_contact()
    answer(edit world, rightly: true)
  }

  expect kinds[..6] == ["face", "inclusion", "face", "inclusion", "face", "inclusion"]
  expect score(world) == (20, 20)
}

test "a misleading face makes a guess, which has its replay but no score, and then is practice" {
  var world = chilled(:pegmatite, 0, 6.0)
  round = ask(edit world)
  (older, younger) = (round.question.older(), round.question.younger())
  expect older.birth.mineral is :plagioclase and younger.birth.mineral is :microcline
  shapes = survey_of(world.magma).shapes
  expect shapes[older.id].against(shapes[younger.id])
    is clues.Reading { contact: 45, on_faces: 7, .. }
  expect 39 <= shapes[younger.id].against(shapes[older.id]).on_faces <= 41
  expect round.clue == clues.Clue { kind: :face, grain: round.question.answer().other() }
  expect not round.is_fair() and not round.is_practice and not round.offers_hint()
  world.handle(:hint)
  expect not world.marks_contact()

  answer(edit world, rightly: each(true, false))
  expect world.flashback() is not none and score(world) == (0, 0)
  expect evidence.tallies_of(world.quiz.marks, world.magma.rock).is_empty()
  expect ask(edit world).is_practice
}

test "three guesses come round in turn, as practice once they're answered, and never score" {
  var world = chilled(:pegmatite, 3, 6.0), rounds = List<Round>()
  for _ in 0..9 {
    rounds.push(ask(edit world))
    answer(edit world, rightly: true)
  }

  pairs = rounds.map(round => round.question.pair())
  expect Set.of(pairs).size == 3 and pairs[3..6] == pairs[..3] and pairs[6..] == pairs[..3]
  expect rounds.map(round => round.is_practice) == List.filled_by(9, index => index >= 3)
  expect not rounds.any(round => round.is_fair()) and score(world) == (0, 0)
  expect rounds[..3].count(round => round.clue is none) == 2
}

test "a guess that grows a clue scores if it was skipped, but never if it was answered" {
  was_answered = each(true, false)
  var world = chilled(:pegmatite, 92, 5.0)
  guess = ask(edit world)
  if was_answered { answer(edit world, rightly: true) }
  world.handle(:close)
  world.advance(1.0, :hold, jet: cold_jet)
  again = ask(edit world)
  answer(edit world, rightly: true)
  expect again.question.pair() == guess.question.pair() and guess.clue is none and again.is_fair()
  expect again.is_practice == was_answered and again.offers_hint()
  expect score(world) == if was_answered { (0, 0) } else { (1, 1) }
}

test "a pair that loses its clue keeps its score if it was answered, and otherwise is a guess" {
  was_answered = each(true, false)
  var world = chilled(:pegmatite, 13, 5.0)
  fair = ask(edit world)
  if was_answered { answer(edit world, rightly: true) }
  world.handle(:close)
  world.advance(1.0, :hold, jet: cold_jet)
  again = ask(edit world)
  answer(edit world, rightly: true)
  expect again.question.pair() == fair.question.pair() and fair.is_fair() and again.clue is none
  expect score(world) == if was_answered { (1, 1) } else { (0, 0) }
}
