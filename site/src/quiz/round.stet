// One question as it's put to the student, and what they've made of it.
import ../growth/crystal { Crystal }
import ../rules/question { Letter, Question }
import ../rules/rock { Rock }
import ./clues { Clue }
import ./fitness
import ./framing { Framing }
import ./survey { Survey }

// `choice` is the student's answer. It's practice if the pair had been answered before this round
// opened, and `clue` is what the shapes said then.
pub data Round {
  question: Question,
  framing: Framing,
  clue: Clue?,
  is_practice: Bool = false,
  is_hinted: Bool = false,
  choice: Letter? = none,
}

// How the first answer about a pair went. A guess doesn't count, whether it was right or wrong.
pub type Mark = right | wrong | guessed

// Any other question is a guess.
pub fn Round.is_fair(self) -> Bool {
  claim result
    == (@clue is some(clue)
      and @question.candidate(clue.grain).birth.tick
        < @question.candidate(clue.grain.other()).birth.tick)

  @clue?.grain == @question.answer()
}

pub fn Round.offers_hint(self) -> Bool { @is_fair() and @choice is none }

pub spec fn Round.is_sound(self, rock: Rock, crystals: [Crystal]) -> Bool {
  @question.is_about(rock)
    and fitness.is_worth_asking(@question, rock)
    and fitness.is_framed(@question, @framing, Survey(rock, crystals))
}

// A student never sees a replay that contradicts the answer. From the tick at which the older grain
// began, it shows at its first cell, which is in the picture, and the other doesn't show until
// later.
pub proof fn replay_agrees(round: Round, rock: Rock, crystals: [Crystal], tick: Int) {
  require round.is_sound(rock, crystals)

  (older, younger) = (round.question.older(), round.question.younger())
  claim if tick >= older.birth.tick { rock.owners_at(tick)[older.birth.first_cell] == older.id }
  claim if tick <= older.birth.tick { rock.owners_at(tick).all(shown => shown != younger.id) }
}
