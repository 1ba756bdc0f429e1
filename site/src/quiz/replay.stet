// After an answer, the slide is wound back, and the two grains grow again from the rock's records.
import ../rules/question { Question }
import ../rules/rock { Rock }
import ./framing

// The two grains take this long to grow, and then the rest of the rock catches up.
const growing_seconds = 7.0
const catching_up_seconds = 2.0

// These are ticks. By `grown` both grains have all their cells, and by `last` every grain does.
pub type Replay { first: Int, grown: Int, last: Int, seconds: F64 = 0.0 }

pub fn Replay.new(asked: Question, rock: Rock) -> Replay {
  proved require asked.is_about(rock)

  // It opens before either grain began, and by its end every cell has set.
  claim result.first == 0 or result.first < min(asked.a.birth.tick, asked.b.birth.tick)
  claim every cell, owner in rock.owners {
    if owner == asked.a.id or owner == asked.b.id { rock.set_at[cell] <= result.grown }
  }

  claim every tick in rock.set_at { tick <= result.last }

  cells = framing.cells_of(asked.a, rock) + framing.cells_of(asked.b, rock)
  began = asked.older().birth.tick
  grown = cells.map(cell => rock.set_at[cell]).max() else began

  // It opens a little early, so that the first grain is seen to appear.
  first = max(began - 1 - (grown - began) / 10, 0)
  Replay { first, grown, last: rock.set_at.max() else grown }
}

pub fn Replay.advance(edit self, seconds: F64) { @seconds += seconds }

// The tick that's showing, or none once the replay is over.
pub fn Replay.tick(self) -> Int? {
  if @seconds < growing_seconds { return between(@first, @grown, @seconds / growing_seconds) }
  late = @seconds - growing_seconds
  if late < catching_up_seconds { between(@grown, @last, late / catching_up_seconds) } else { none }
}

fn between(from: Int, to: Int, share: F64) -> Int {
  from + (F64(to - from) * share).to_int_clamped()
}
