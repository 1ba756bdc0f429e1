// Chooses the next question, from among the pairs that are fit to ask about.
import random { Rng }
import ../growth/crystal { Crystal }
import ../rules/question { Pair, Question }
import ../rules/rock { Rock }
import ../rules/slide { Cell, Side }
import ./clues { Kind }
import ./fitness { is_worth_asking }
import ./round { Mark, Round }
import ./survey { Survey, clue_on_slide }

// A grain of this many cells is as large as anyone needs.
const ample = 220

// In cells from the middle of the slide. The ring may cut off two grains that touch beyond this.
const central: F32 = slide.radius * 0.8

// Steps of this size visit every cell once, in a scattered order.
const stride = 91_129

// `asked` has every showing, in order, and `marks` has the pairs that have been answered.
pub fn pick(
  rock: Rock,
  crystals: [Crystal],
  asked: [Round],
  marks: Map<Pair, Mark>,
  edit rng: Rng,
) -> Round? {
  claim if result is some(round) { round.clue == clue_on_slide(round.question, rock, crystals) }
  claim if result is some(round) {
    round.is_sound(rock, crystals) and round.choice is none and not round.is_hinted
  }

  survey = Survey(rock, crystals)
  due: Kind = if asked.last()?.clue?.kind is some(:face) { :inclusion } else { :face }
  groups = contacts_of(rock, edit rng)

  // Reading a clue is too slow to do at each comparison.
  priorities = groups.map(group => Priority {
    turn: turn_of(group[0].pair(), asked, marks),
    fairness: Int(fairness_of(group[0], survey, due)),
    rank: rank_of(group[0], rock),
  })

  for index in List.filled_by(groups.size, index => index).sorted_by(index => priorities[index]) {
    group = groups[index]
    if not fitness.older_leads(group[0], survey) { continue }

    // The picture depends on the contact, so a pair that's cropped at one may be asked at another.
    for one in group {
      if fitness.frame(one, survey) is some(framing) {
        return Round { question: one, framing, clue: survey.clue_to(one) }
      }
    }
  }

  none
}

// The questions that are worth asking, in a random order. Those in a group are about one pair and
// rank the same, which leaves far fewer to sort.
fn contacts_of(rock: Rock, edit rng: Rng) -> List<List<Question>> {
  claim every group in result { are_worth_asking(group, rock) }

  var found = Map<(Pair, Bool), List<Question>>()
  var next: Cell = rng.below(slide.cell_count)
  for _ in 0..slide.cell_count {
    invariant every _, group in found { are_worth_asking(group, rock) }

    // Multiplying would give numbers that are slow in JavaScript.
    cell = next
    next = (cell + stride) % slide.cell_count
    if slide.is_interior(cell, rock.owners) or fitness.is_behind_ring(cell) { continue }

    // Each contact is met from both of its sides, so the answer is as often A as B.
    for side in Side.all {
      if slide.neighbor(cell, side) is some(other) and rock.owners[other] == rock.owners[cell] {
        continue
      }

      if question.ask(rock, cell, side) is some(one) and is_worth_asking(one, rock) {
        found.get_or_insert((one.pair(), is_near_ring(one)), []).push(one)
      }
    }
  }

  found.values()
}

spec fn are_worth_asking(group: [Question], rock: Rock) -> Bool {
  every one in group { one.is_about(rock) and is_worth_asking(one, rock) }
}

fn is_near_ring(one: Question) -> Bool { slide.distance_from_center(one.a.cell) > central }

// A pair's place in the queue. This and its parts are compared field by field, and the lowest comes
// first, so false is ahead of true. `fairness` is a position among the cases of `Fairness`.
data Priority { turn: Turn, fairness: Int, rank: Rank }
Priority is Ordered

// A new pair comes first, then an unanswered one, then practice, each by its latest showing. The
// pair that was shown last waits for all the others.
data Turn { was_shown_last: Bool, is_answered: Bool, latest_showing: Int }
Turn is Ordered

const never_shown = Turn { was_shown_last: false, is_answered: false, latest_showing: -1 }

fn turn_of(pair: Pair, asked: [Round], marks: Map<Pair, Mark>) -> Turn {
  latest_showing =
    asked.find_last_where(earlier => earlier.question.pair() == pair) else return never_shown
  Turn {
    was_shown_last: latest_showing == asked.size - 1,
    is_answered: marks.has(pair),
    latest_showing,
  }
}

// A fair question comes before a guess, and first of all if it has the kind of clue that's due.
type Fairness = due | fair | guess

fn fairness_of(one: Question, survey: Survey, due: Kind) -> Fairness {
  clue = survey.clue_to(one) else return :guess
  if clue.grain != one.answer() { :guess } else if clue.kind == due { :due } else { :fair }
}

// The best question is in full view, and about large grains of two different minerals.
data Rank { is_near_ring: Bool, is_one_mineral: Bool, cells_short_of_ample: Int }
Rank is Ordered

fn rank_of(one: Question, rock: Rock) -> Rank {
  Rank {
    is_near_ring: is_near_ring(one),
    is_one_mineral: one.a.birth.mineral == one.b.birth.mineral,
    cells_short_of_ample: max(ample - one.smaller_size(rock), 0),
  }
}
