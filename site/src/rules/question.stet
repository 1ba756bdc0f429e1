// A quiz question, which asks which of two touching grains began first.
import ./rock { Birth, Rock }
import ./slide { Cell, Side }

pub table Letter | label: Str {
  a              | "A"
  b              | "B"
}

pub fn Letter.other(self) -> Letter {
  if self is :a { :b } else { :a }
}

// One of the two grains. `cell` is where it touches the other.
pub data Candidate { id: Size, cell: Cell, birth: Birth }

// Two grains, whichever letters they have and wherever they touch. A grain keeps its place in the
// history for good, and the earlier place comes first.
pub type Pair = (Int, Int)

// Only `ask` can make one, so no question is made up, and none is a tie.
pub type Question { pub readonly a: Candidate, pub readonly b: Candidate }
  claim @a.birth.tick != @b.birth.tick
  claim slide.share_a_side(@a.cell, @b.cell)

// Asks about the grains on either side of a cell's edge, if they began at different times.
pub fn ask(rock: Rock, cell: Cell, side: Side) -> Question? {
  claim (result is not none)
    == (slide.neighbor(cell, side) is some(other)
      and rock.owner(cell) is some(one)
      and rock.owner(other) is some(two)
      and rock.grains[one].birth.tick != rock.grains[two].birth.tick)
  claim if result is some(asked) { asked.is_about(rock) }
  claim if result is some(asked) {
    asked.a.cell == cell and slide.neighbor(cell, side) == asked.b.cell
  }

  // A student is never marked wrong for choosing the grain that entered the history first.
  claim if result is some(asked) { (asked.answer() == :a) == (asked.a.id < asked.b.id) }

  a = try candidate_at(rock, cell)
  b = try candidate_at(rock, try slide.neighbor(cell, side))
  if a.birth.tick == b.birth.tick { return none }
  Question { a, b }
}

// Both grains are where the question says in this rock, and began as it says.
pub spec fn Question.is_about(self, rock: Rock) -> Bool {
  is_on_record(@a, rock) and is_on_record(@b, rock)
}

spec fn is_on_record(candidate: Candidate, rock: Rock) -> Bool {
  rock.owners[candidate.cell] == candidate.id and rock.grains[candidate.id].birth == candidate.birth
}

fn candidate_at(rock: Rock, cell: Cell) -> Candidate? {
  id = try rock.owner(cell)
  Candidate { id, cell, birth: rock.grains[id].birth }
}

pub fn Question.candidate(self, letter: Letter) -> Candidate {
  match letter {
    :a => @a
    :b => @b
  }
}

pub fn Question.answer(self) -> Letter {
  claim every other: Letter {
    other == result or @candidate(result).birth.tick < @candidate(other).birth.tick
  }

  if @a.birth.tick < @b.birth.tick { :a } else { :b }
}

pub fn Question.older(self) -> Candidate { @candidate(@answer()) }

pub fn Question.younger(self) -> Candidate {
  if @answer() is :a { @b } else { @a }
}

pub fn Question.pair(self) -> Pair { (min(@a.id, @b.id), max(@a.id, @b.id)) }

// No pair can be scored twice under two names, and no two pairs share one.
pub proof fn pairs_are_their_grains(one: Question, other: Question) {
  claim (one.pair() == other.pair())
    == ((one.a.id == other.a.id and one.b.id == other.b.id)
      or (one.a.id == other.b.id and one.b.id == other.a.id))
}

pub fn Question.smaller_size(self, rock: Rock) -> Int {
  min(rock.grains[@a.id].size, rock.grains[@b.id].size)
}
