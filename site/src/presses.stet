// A student's presses on the slide, from when each is made until they've been told what came of it.
// All times are the world's, in seconds.
import ./growth/magma { Magma }
import ./growth/planting { Obstacle, Outcome, Seed }
import ./rules/rock { Birth, Rock }

pub type Press = seed(Seed) | other_tool

// What a student is told of their seed. `nothing_more` stands in for a refusal that came just after
// this planting, as a double click's does.
pub type Notice = tried(Outcome) | nothing_more(Birth) | question_was_open

// A notice is shown until this long after its press.
const notice_seconds = 3.0

// A press that's refused this soon after one that planted is taken as part of the same gesture.
const gesture_seconds = 1.0

pub data TimedPress { press: Press, time: F64 }

data Planting { birth: Birth, pressed_at: F64 }

// Those in `waiting` are for the magma's next tick, since its last one is already on record.
// `notice` is about the latest press, which was at `pressed_at`. `planting` is the latest one since
// there was a question or a press with another tool.
pub type Presses {
  pub readonly waiting: List<TimedPress> = [],
  pub readonly notice: Notice? = none,
  pressed_at: F64 = 0.0,
  planting: Planting? = none,
}

pub fn Presses.new() -> Presses { Presses {} }

// Any planting that the student is told of, or may be reminded of, is in this rock's history.
pub spec fn Presses.are_on_record(self, rock: Rock) -> Bool {
  (if @notice is some(:tried(:planted(birth)) | :nothing_more(birth)) {
    any grain in rock.grains { grain.birth == birth }
  })
    and if @planting is some(latest) {
      any grain in rock.grains { grain.birth == latest.birth }
    }
}

pub fn Presses.add(edit self, press: Press, time: F64) {
  @notice = none
  @pressed_at = time
  @waiting.push(TimedPress { press, time })
}

pub fn Presses.has_seeds_waiting(self) -> Bool { @waiting.any(one => one.press is :seed(_)) }

// This belongs at the end of a tick.
pub fn Presses.plant(edit self, edit magma: Magma) {
  proved require @are_on_record(magma.rock)
  claim @are_on_record(magma.rock) and @waiting.is_empty()
  claim identical(@pressed_at, old @pressed_at)
  claim magma.rock.carries_on(old magma.rock, magma.heat)

  // Each seed gives one grain at most, and if none does the magma is left just as it was.
  claim magma.rock.grains.size
    <= old magma.rock.grains.size + (old @waiting).count(one => one.press is :seed(_))
  claim if magma.rock.grains.size == old magma.rock.grains.size { identical(magma, old magma) }

  // The notice is the last press's, and is true of the slide.
  claim match (old @waiting).last()?.press {
    some(:seed(seed)) => is_true_of(@notice, seed, magma)
    some(:other_tool) => @notice is none
    none => @notice == old @notice
  }

  for TimedPress { press, time } in @waiting {
    :seed(seed) = press else {
      @notice = none
      @planting = none
      continue
    }

    outcome = magma.plant(seed)
    @notice = :tried(outcome)
    if outcome is :planted(birth) {
      @planting = Planting { birth, pressed_at: time }
    } else if @planting is some(latest) and time - latest.pressed_at <= gesture_seconds {
      @notice = :nothing_more(latest.birth)
    }
  }

  @waiting.clear()
}

// Either it says what really came of the seed, or it says no more and the seed was really refused.
spec fn is_true_of(notice: Notice?, seed: Seed, magma: Magma) -> Bool {
  degrees = magma.heat.at(seed.cell)
  (notice is some(:tried(outcome)) and outcome.is_true_of(seed, degrees, magma.rock))
    or (notice is some(:nothing_more(_))
      and any obstacle: Obstacle { obstacle.stops(seed, degrees, magma.rock) })
}

// Nothing is planted while a question is open, or kept until it's closed.
pub fn Presses.turn_away(edit self) {
  if @waiting.last()?.press is some(:seed(_)) { @notice = :question_was_open }
  @waiting.clear()
}

// A new question ends the notice, and a later refusal won't recall a planting from before it.
pub fn Presses.forget(edit self) {
  @notice = none
  @planting = none
}

pub fn Presses.expire_notice(edit self, time: F64) {
  if time >= @pressed_at + notice_seconds { @notice = none }
}
