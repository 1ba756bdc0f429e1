// After an answer, the slide is wound back, and the two grains grow again from the rock's records.
//
// It's planned by going from the record's clock to the replay's own:
//
//     tick      A twentieth of a second on the record's clock.
//     event     A tick at which something happened that the replay can show.
//     moment    A tick that the replay passes through. Every event is one, and so are the ticks
//               between two events, up to a second's worth. That's what shortens a long wait.
//     position  An index into the list of moments. An even pace is even in these, and not in ticks.
//     step      A hundredth of a second on the replay's clock.
//
// `schedule` gives each step a position, and the moment at that position is the tick that shows.
import ../growth/magma { ticks_per_second }
import ../rules/question { Question }
import ../rules/rock { Rock, no_grain }

// The two grains take seven seconds to grow, and then the rest of the rock catches up.
const steps_per_second = 100
const growing_steps = 700
const catching_up_steps = 200

// The least time before the older grain begins, and then before the younger does. Each has room for
// a late frame.
const least_opening = 30
const least_lead = 60

// `ticks` has the tick that shows at each step.
pub type Replay { ticks: List<Int>, seconds: F64 = 0.0 }

pub fn Replay.new(asked: Question, rock: Rock) -> Replay {
  proved require asked.is_about(rock)

  // It lasts nine seconds, opens before either grain began, and never runs backward.
  claim result.ticks.size == 9 * steps_per_second and never_falls(result.ticks)
  claim result.ticks[0] < min(asked.a.birth.tick, asked.b.birth.tick)

  // Whenever the younger grain has begun, the older had begun half a second before.
  claim every step, tick in result.ticks {
    if tick >= asked.younger().birth.tick {
      step >= steps_per_second / 2
        and result.ticks[step - steps_per_second / 2] >= asked.older().birth.tick
    }
  }

  // Both grains are whole after seven seconds, and it ends on the whole rock.
  claim every cell, owner in rock.owners {
    if owner == asked.a.id or owner == asked.b.id {
      rock.set_at[cell] <= result.ticks[7 * steps_per_second]
    }
  }

  claim every cell, owner in rock.owners {
    owner == no_grain or rock.set_at[cell] <= result.ticks[result.ticks.size - 1]
  }

  cells = rock.cells_of(asked.a.id) + rock.cells_of(asked.b.id)
  (began, followed) = (asked.older().birth.tick, asked.younger().birth.tick)
  grown = cells.map(cell => rock.set_at[cell]).max() else followed
  moments = moments_of(events_of(rock, began))
  positions = schedule(
    moments.partition_point(tick => tick < began),
    moments.partition_point(tick => tick < followed),
    moments.partition_point(tick => tick < grown),
    moments.size - 1,
  )
  Replay { ticks: positions.map(position => moments[position]) }
}

// In order, the record's start, the older grain's beginning, and each tick when a present cell set.
fn events_of(rock: Rock, began: Int) -> List<Int> {
  claim never_falls(result) and result.has(began) and result[0] < began
  claim every cell, owner in rock.owners { owner == no_grain or result.has(rock.set_at[cell]) }

  var ticks = Set.of([min(0, began - 1), began])
  for cell, owner in rock.owners {
    invariant every seen in 0..cell {
      rock.owners[seen] == no_grain or ticks.has(rock.set_at[seen])
    }

    if owner != no_grain { ticks.add(rock.set_at[cell]) }
  }

  ticks.keys().sorted()
}

// The ticks that a replay passes through. A wait between two events gets a second's worth at most.
fn moments_of(events: [Int]) -> List<Int> {
  proved require never_falls(events)
  claim never_falls(result) and every tick in events { result.has(tick) }

  var moments = List<Int>()
  for index, tick in events {
    invariant if index < events.size {
      every moment in moments { moment <= events[index] }
    }

    next = events.get(index + 1) else tick
    moments.append(spread(tick, next, (next - tick).clamp(1, ticks_per_second)))
  }

  moments
}

// The position at each step. The parameters are positions too: `began` and `followed` are the two
// grains' beginnings. By `grown` both grains have all their cells, and by `last` every grain does.
// The pace is even until `grown`, unless that would hurry past either beginning.
fn schedule(began: Int, followed: Int, grown: Int, last: Int) -> List<Int> {
  proved require 0 < began < followed <= grown <= last
  claim result.size == growing_steps + catching_up_steps and never_falls(result)
  claim 0 <= result[0] < began
    and result[growing_steps] == grown
    and result[result.size - 1] == last
  claim every step, position in result {
    if position >= followed { step >= least_lead and result[step - least_lead] >= began }
  }

  // It opens a little early, so that the first grain is seen to appear.
  first = max(began - 1 - (grown - began) / 10, 0)
  opening = max(growing_steps * (began - first) / (grown - first), least_opening)
  lead = max((growing_steps - opening) * (followed - began) / (grown - began), least_lead)
  spread(first, began, opening)
    + spread(began, followed, lead)
    + spread(followed, grown, growing_steps - opening - lead)
    + spread(grown, last, catching_up_steps - 1)
    + [last]
}

// This is `is_sorted`, said of every two numbers, which is the form that the proofs here need.
spec fn never_falls(numbers: [Int]) -> Bool {
  every later in 0..numbers.size {
    every earlier in 0..later { numbers[earlier] <= numbers[later] }
  }
}

// This many numbers, evenly spaced from one up to just short of another.
fn spread(from: Int, to: Int, count: Int) -> List<Int> {
  proved require from <= to and count >= 0
  claim result.size == count and never_falls(result)
  claim every number in result { from <= number <= to and (number < to or from == to) }
  claim if count > 0 { result[0] == from }

  List.filled_by(count, index => from + (to - from) * index / count)
}

pub fn Replay.advance(edit self, seconds: F64) { @seconds += seconds }

// The tick that's showing, or none once the replay is over.
pub fn Replay.tick(self) -> Int? {
  @ticks.get((@seconds * F64(steps_per_second)).to_int_clamped())
}
