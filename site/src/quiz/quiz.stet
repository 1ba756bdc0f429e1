// The quiz on one slide: the question that's open, and the score so far.
import random { Rng }
import ../growth/crystal { Crystal }
import ../rules/question { Letter, Pair }
import ../rules/rock { Rock }
import ./framing { Round }
import ./picking

// `marks` has each pair that has counted, and whether the first answer about it was right.
pub type Quiz {
  pub readonly round: Round? = none,
  pub readonly right: Size = 0,
  pub readonly answered: Size = 0,
  pub readonly marks: Map<Pair, Bool> = Map(),
  asked: List<Round> = [],
  rng: Rng,
}
  // The score counts each pair once.
  claim @answered == @marks.size and @right == @marks.values().count(was_right => was_right)
  claim if @round is some(open) and open.choice is none {
    open.is_practice == @marks.has(open.question.pair())
  }
  // No question is counted twice, or before it's answered.
  claim @right <= @answered
  claim @answered + Int(@round is some(Round { choice: none, .. })) <= @asked.size

pub fn Quiz.new(seed: Int) -> Quiz {
  claim result.round is none and result.answered == 0

  Quiz { rng: random.new(seed) }
}

// This does nothing if no two grains are worth asking about yet.
pub fn Quiz.ask(edit self, rock: Rock, crystals: [Crystal]) {
  claim @right == old @right and @answered == old @answered and identical(@marks, old @marks)
  claim identical(@round, old @round)
    or (@round is some(round) and round.choice is none and picking.is_sound(round, rock))

  picked = picking.pick(rock, crystals, @asked, @marks, edit @rng) else return
  @asked.push(picked)
  @round = Round { ..picked, is_practice: @marks.has(picked.question.pair()) }
}

// Only the first answer about a pair counts.
pub fn Quiz.choose(edit self, letter: Letter) {
  claim if old @round is some(open) and open.choice is none {
    identical(@round, some(Round { ..open, choice: letter }))
  } else {
    identical(self, old self)
  }

  claim if old @round is some(open) and open.choice is none and not open.is_practice {
    scores = every other: Letter {
      open.question.candidate(letter).birth.tick <= open.question.candidate(other).birth.tick
    }

    @answered == old @answered + 1
      and @right == old @right + Int(scores)
      and @marks.get(open.question.pair()) == scores
  } else {
    @answered == old @answered and @right == old @right and identical(@marks, old @marks)
  }

  claim every pair, was_right in old @marks { @marks.get(pair) == was_right }

  current = @round else return
  if current.choice is not none { return }
  @round = Round { ..current, choice: letter }
  if current.is_practice { return }
  is_right = letter == current.question.answer()
  @marks[current.question.pair()] = is_right
  @answered += 1
  if is_right { @right += 1 }
}

pub fn Quiz.close(edit self) {
  claim identical(self, Quiz { ..old self, round: none })

  @round = none
}
