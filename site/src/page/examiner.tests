import ../growth/magma { Magma }
import ../helpers { ask, cell_at, chilled, grain_begun_at, open_round, slowly_cooled }
import ../quiz/evidence
import ../rules/heat { Heat }
import ../rules/ingredients { Amounts }
import ../rules/minerals { Mineral }
import ../rules/rock { Rock }
import ../world { World }

fn lesson_for(first: Mineral, second: Mineral) -> Text? {
  (cell, warmth) = (cell_at(198, 198), Heat(700))
  var rock = Rock(Amounts { silica: 80, alumina: 10, potash: 10 })
  expect rock.start(first, cell, warmth)
  rock.advance_clock()
  expect rock.start(second, cell + 1, warmth)
  lesson(question.ask(rock, cell + 1, :left) else panic("the two grains touch"))
}

test "the lesson says whether the order was the usual one" {
  expect lesson_for(:microcline, :quartz) == "Microcline can start in a hotter melt than quartz."
  expect lesson_for(:quartz, :microcline)
    == "That's unusual, since microcline can start in a hotter melt."
  expect lesson_for(:quartz, :quartz) is none
}

// Skips questions until this pair comes up, with the older grain under this letter.
fn quiz_on(older: Int, younger: Int, letter: Letter, magma: Magma) -> Quiz {
  for random_seed in 0..10 {
    var asking = Quiz(random_seed)
    while asking.round?.question.pair() != (older, younger) {
      asking.ask(magma.rock, magma.crystals)
    }

    if asking.round?.question.answer() == letter { return asking }
  }

  panic("each letter is as likely")
}

fn remark_on(asking: Quiz) -> Text { remark(open_round(asking)) }

const prompt = "Look for a grain's own flat faces, or for one grain inside the other."

test "a face and an inclusion open with the same prompt" {
  set_time_limit(4m)
  var world = slowly_cooled(:granite)
  for kind in [clues.Kind.face, :inclusion] {
    world.handle(:ask)
    expect world.quiz.round?.clue?.kind == kind and remark_on(world.quiz) == prompt
  }
}

test "a guess has no prompt, until it comes back as practice" {
  var world = chilled(:pegmatite, 0, 6.0)
  guess = ask(edit world)
  expect is_called_a_guess(guess) and remark(guess) == ""

  world.handle(:choose(:a))
  again = ask(edit world)
  expect again.question.pair() == guess.question.pair() and again.is_practice
  expect not is_called_a_guess(again) and remark(again) == prompt
}

test "a granite's face and its inclusion are each explained after the verdict" {
  set_time_limit(4m)
  magma = slowly_cooled(:granite).magma
  var face =
    quiz_on(grain_begun_at(72, 134, magma.rock), grain_begun_at(109, 127, magma.rock), :b, magma)
  face.choose(:a)
  expect (face.right, face.counted) == (0, 1)
  expect remark_on(face)
    == "No, B began first. They meet along B's own flat faces. Plagioclase can start in a hotter melt than microcline."

  // The pair counts as evidence by its true order, and just once.
  line = "Plagioclase before microcline: 1, after: 0"
  expect evidence.tallies_of(face.marks, magma.rock).map(tally => tally.words()) == [line]

  // It would be practice only after all the others, so those are melted away.
  pair = open_round(face).question.pair()
  var bare = copy magma.rock
  hot = Heat(1300)
  for cell, id in magma.rock.owners {
    if id != pair.0 and id != pair.1 { _ = bare.melt(cell, hot) }
  }

  face.ask(bare, magma.crystals)
  face.choose(:b)
  expect face.round?.is_practice == true and face.round?.question.pair() == pair
  expect evidence.tallies_of(face.marks, bare).map(tally => tally.words()) == [line]

  var inclusion =
    quiz_on(grain_begun_at(286, 213, magma.rock), grain_begun_at(268, 207, magma.rock), :b, magma)
  inclusion.choose(:b)
  expect (inclusion.right, inclusion.counted) == (1, 1)
  expect remark_on(inclusion)
    == "Right, B began first. B is mostly enclosed by A. Hornblende can start in a hotter melt than plagioclase."
}

test "a misleading clue is owned up to" {
  (older, younger) = each((Letter.a, "B"), (Letter.b, "A"))
  magma = chilled(:pegmatite, 0, 6.0).magma
  var first = Quiz(0)
  first.ask(magma.rock, magma.crystals)
  (plagioclase, microcline) = open_round(first).question.pair()
  var guess = quiz_on(plagioclase, microcline, older, magma)
  guess.choose(older)
  expect remark_on(guess)
    == "Right, {older.label} began first. The shapes mislead here: they point to {younger}. Plagioclase can start in a hotter melt than microcline."
}

test "with no clue the verdict says so, and speaks of temperatures only for two minerals" {
  var world = chilled(:pegmatite, 3, 6.0)
  for _ in 0..2 { world.handle(:ask) }
  world.handle(:choose(:a))
  expect remark_on(world.quiz).ends_with(
    " began first. The shapes give no clear clue. Microcline can start in a hotter melt than muscovite."
  )

  world = World(Amounts { silica: 1 }, 1)
  world.advance(8.0, :slow)
  round = ask(edit world)
  first = round.question.answer()
  expect remark(Round { ..round, clue: none, choice: first })
    == "Right, {first.label} began first. The shapes give no clear clue."
}
