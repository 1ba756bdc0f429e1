// The quiz on one slide: the question that's open, and the score so far.
import random { Rng }
import ../rules/question { Letter, Question }
import ../rules/rock { Rock }
import ./framing { Round }
import ./picking

pub type Quiz {
  pub readonly round: Round? = none,
  pub readonly right: Size = 0,
  pub readonly answered: Size = 0,
  asked: List<Question> = [],
  rng: Rng,
}
  // No question is counted twice, or before it's answered.
  claim @right <= @answered
  claim @answered + Int(@round is some(Round { choice: none, .. })) <= @asked.size

pub fn Quiz.new(seed: Int) -> Quiz {
  claim result.round is none and result.answered == 0

  Quiz { rng: random.new(seed) }
}

// This does nothing if no two grains are worth asking about yet.
pub fn Quiz.ask(edit self, rock: Rock) {
  claim @right == old @right and @answered == old @answered
  claim identical(@round, old @round)
    or (@round is some(round) and round.choice is none and picking.is_fair(round, rock))

  picked = picking.pick(rock, @asked, edit @rng) else return
  @asked.push(picked.question)
  @round = picked
}

// Only the first answer to a question counts.
pub fn Quiz.choose(edit self, letter: Letter) {
  spec scores = old @round is some(open) and open.choice is none and every other: Letter {
    open.question.candidate(letter).birth.tick <= open.question.candidate(other).birth.tick
  }

  claim @right == old @right + (if scores { 1 } else { 0 })
  claim if old @round is some(open) and open.choice is none {
    @answered == old @answered + 1 and identical(@round, some(Round { ..open, choice: letter }))
  } else {
    identical(self, old self)
  }

  current = @round else return
  if current.choice is not none { return }
  @round = Round { ..current, choice: letter }
  @answered += 1
  if letter == current.question.answer() { @right += 1 }
}

pub fn Quiz.close(edit self) {
  claim identical(self, Quiz { ..old self, round: none })

  @round = none
}
