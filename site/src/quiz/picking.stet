// Chooses the next question, from among the pairs that are fit to ask about.
import random { Rng }
import ../growth/crystal { Crystal }
import ../rules/question { Pair, Question }
import ../rules/rock { Rock }
import ../rules/slide { Cell, Side }
import ./clues { Kind }
import ./fitness { is_worth_asking }
import ./round { Mark, Round }
import ./survey { Survey, clue_on_slide }

// A grain of this many cells is as large as anyone needs.
const ample = 220

// In cells from the middle of the slide. The ring may cut off two grains that touch beyond this.
const central: F32 = slide.radius * 0.8

// Steps of this size visit every cell once, in a scattered order.
const stride = 91_129

// `asked` has every showing, in order, and `marks` has the pairs that have been answered.
pub fn pick(
  rock: Rock,
  crystals: [Crystal],
  asked: [Round],
  marks: Map<Pair, Mark>,
  edit rng: Rng,
) -> Round? {
  claim if result is some(round) { round.clue == clue_on_slide(round.question, rock, crystals) }
  claim if result is some(round) {
    round.is_sound(rock, crystals) and round.choice is none and not round.is_hinted
  }

  survey = Survey(rock, crystals)
  due: Kind = if asked.last()?.clue?.kind is some(:face) { :inclusion } else { :face }
  groups = contacts_of(rock, edit rng)

  // Reading a clue is too slow to do at each comparison.
  places = groups.map(
    group => (
      turn_of(group[0].pair(), asked, marks),
      Int(merit_of(group[0], survey, due)),
      rank(group[0], rock),
    )
  )
  for index in List.filled_by(groups.size, index => index).sorted_by(index => places[index]) {
    group = groups[index]
    if not fitness.older_leads(group[0], survey) { continue }

    // The picture depends on the contact, so a pair that's cropped at one may be asked at another.
    for one in group {
      if fitness.frame(one, survey) is some(framing) {
        return Round { question: one, framing, clue: survey.clue_to(one) }
      }
    }
  }

  none
}

// The questions that are worth asking, in a random order. Those in a group are about one pair and
// rank the same, which leaves far fewer to sort.
fn contacts_of(rock: Rock, edit rng: Rng) -> List<List<Question>> {
  claim every group in result { are_worth_asking(group, rock) }

  var found = Map<(Pair, Bool), List<Question>>()
  var next: Cell = rng.below(slide.cell_count)
  for _ in 0..slide.cell_count {
    invariant every _, group in found { are_worth_asking(group, rock) }

    // Multiplying would give numbers that are slow in JavaScript.
    cell = next
    next = (cell + stride) % slide.cell_count
    if slide.is_interior(cell, rock.owners) or fitness.is_behind_ring(cell) { continue }

    // Each contact is met from both of its sides, so the answer is as often A as B.
    for side in Side.all {
      if slide.neighbor(cell, side) is some(other) and rock.owners[other] == rock.owners[cell] {
        continue
      }

      if question.ask(rock, cell, side) is some(one) and is_worth_asking(one, rock) {
        found.get_or_insert((one.pair(), is_near_ring(one)), []).push(one)
      }
    }
  }

  found.values()
}

spec fn are_worth_asking(group: [Question], rock: Rock) -> Bool {
  every one in group { one.is_about(rock) and is_worth_asking(one, rock) }
}

fn is_near_ring(one: Question) -> Bool { slide.distance_from_center(one.a.cell) > central }

// The lowest comes first: a new pair, then an unanswered one, then practice, each by its latest
// showing. The pair that was shown last waits for all the others.
fn turn_of(pair: Pair, asked: [Round], marks: Map<Pair, Mark>) -> (Bool, Bool, Int) {
  latest =
    asked.find_last_where(earlier => earlier.question.pair() == pair) else return (false, false, -1)
  (latest == asked.size - 1, marks.has(pair), latest)
}

// A fair question comes before a guess, and first of all if it has the kind of clue that's due.
type Merit = due | fair | guess

fn merit_of(one: Question, survey: Survey, due: Kind) -> Merit {
  clue = survey.clue_to(one) else return :guess
  if clue.grain != one.answer() { :guess } else if clue.kind == due { :due } else { :fair }
}

// The lowest is the best: a question in full view, about large grains of two different minerals.
fn rank(one: Question, rock: Rock) -> (Bool, Bool, Int) {
  (
    is_near_ring(one),
    one.a.birth.mineral == one.b.birth.mineral,
    -min(one.smaller_size(rock), ample),
  )
}
