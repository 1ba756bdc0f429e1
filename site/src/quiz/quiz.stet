// The quiz on one slide: the question that's open, and the score so far.
import random { Rng }
import ../growth/crystal { Crystal }
import ../rules/question { Letter, Pair }
import ../rules/rock { Rock }
import ./picking
import ./round { Mark, Round }
import ./survey { clue_on_slide }

// `marks` has each pair that has been answered.
pub type Quiz {
  pub readonly round: Round? = none,
  pub readonly right: Size = 0,
  pub readonly counted: Size = 0,
  pub readonly marks: Map<Pair, Mark> = Map(),
  asked: List<Round> = [],
  rng: Rng,
}
  // The score counts each pair once.
  claim @counted == @marks.values().count(mark => mark is not :guessed)
  claim @right == @marks.values().count(mark => mark is :right)
  claim if @round is some(open) and open.choice is none {
    open.is_practice == @marks.has(open.question.pair())
  }
  // A hint never points the wrong way.
  claim if @round is some(open) and open.is_hinted { open.is_fair() }
  // No question is counted twice, or before it's answered.
  claim @counted + Int(@round is some(Round { choice: none, .. })) <= @asked.size

pub fn Quiz.new(random_seed: Int) -> Quiz {
  claim result.round is none and result.counted == 0 and result.marks.is_empty()

  Quiz { rng: random.new(random_seed) }
}

// This does nothing if no two grains are worth asking about yet.
pub fn Quiz.ask(edit self, rock: Rock, crystals: [Crystal]) {
  claim @right == old @right and @counted == old @counted and identical(@marks, old @marks)
  claim identical(@round, old @round)
    or (@round is some(round)
      and round.choice is none
      and not round.is_hinted
      and round.is_sound(rock, crystals)
      and round.clue == clue_on_slide(round.question, rock, crystals))

  picked = picking.pick(rock, crystals, @asked, @marks, edit @rng) else return
  @asked.push(picked)
  @round = Round { ..picked, is_practice: @marks.has(picked.question.pair()) }
}

// Only the first answer about a pair counts, and only if the question is fair.
pub fn Quiz.choose(edit self, letter: Letter) {
  claim if old @round is some(open) and open.choice is none {
    identical(@round, some(Round { ..open, choice: letter }))
  } else {
    identical(self, old self)
  }

  claim if old @round is some(open) and open.choice is none and not open.is_practice {
    scores = every other: Letter {
      open.question.candidate(letter).birth.tick <= open.question.candidate(other).birth.tick
    }

    mark: Mark = if not open.is_fair() { :guessed } else if scores { :right } else { :wrong }
    @counted == old @counted + Int(open.is_fair())
      and @right == old @right + Int(open.is_fair() and scores)
      and @marks.get(open.question.pair()) == mark
      and @marks.size == old @marks.size + 1
  } else {
    @counted == old @counted and @right == old @right and identical(@marks, old @marks)
  }

  claim every pair, mark in old @marks { @marks.get(pair) == mark }

  current = @round else return
  if current.choice is not none { return }
  @round = Round { ..current, choice: letter }
  if current.is_practice { return }
  if not current.is_fair() {
    @marks[current.question.pair()] = :guessed
    return
  }

  is_right = letter == current.question.answer()
  @marks[current.question.pair()] = if is_right { :right } else { :wrong }
  @counted += 1
  if is_right { @right += 1 }
}

pub fn Quiz.hint(edit self) {
  claim if old @round is some(open) and open.is_fair() and open.choice is none {
    identical(self, Quiz { ..old self, round: Round { ..open, is_hinted: true } })
  } else {
    identical(self, old self)
  }

  if edit @round is some(open) and open.offers_hint() { open.is_hinted = true }
}

pub fn Quiz.close(edit self) {
  claim identical(self, Quiz { ..old self, round: none })

  @round = none
}
