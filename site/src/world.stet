// The magma, the microscope that it's under, and the quiz about it.
import shading { exp }
import ./furnace { Jet, Pace }
import ./growth/magma { Magma, tick_seconds }
import ./growth/mix
import ./picture/eyepiece { Lens }
import ./presses { Press, Presses, TimedPress }
import ./quiz/quiz { Quiz }
import ./quiz/replay { Replay }
import ./quiz/round { Mark }
import ./quiz/survey { clue_on_slide }
import ./rules/ingredients { Amounts }
import ./rules/question { Letter }
import ./rules/slide

// What a student can ask of the quiz.
pub type Request = ask | hint | choose(Letter) | replay | close

// Times are in seconds. `unspent` is what has passed since the magma's last tick.
pub type World {
  pub readonly magma: Magma,
  pub readonly quiz: Quiz,
  replay: Replay? = none,
  pub readonly lens: Lens = Lens {},
  pub readonly time: F64 = 0.0,
  unspent: F64 = 0.0,
  pub readonly presses: Presses = Presses(),
}
  // An open question is about this rock as it is now, and its replay will agree with its answer.
  claim if @quiz.round is some(round) { round.is_sound(@magma.rock, @magma.crystals) }
  // Its clue is the one that the slide shows.
  claim if @quiz.round is some(round) {
    round.clue == clue_on_slide(round.question, @magma.rock, @magma.crystals)
  }
  // Each answered pair is two of this rock's grains, the older first, as the evidence takes it.
  claim every pair, _ in @quiz.marks {
    0 <= pair.0 < pair.1 < @magma.rock.grains.size
      and @magma.rock.grains[pair.0].birth.tick < @magma.rock.grains[pair.1].birth.tick
  }
  // A student is never told of a planting that isn't on record.
  claim @presses.are_on_record(@magma.rock)
  // A replay would give the answer away, so there's one only for a question that's been answered.
  claim if @replay is not none { @quiz.round is some(round) and round.choice is not none }
  // A replay is seen through its question's lens throughout, so the older grain begins in view.
  claim if @replay is not none {
    @quiz.round is some(round) and identical(@lens, round.framing.lens)
  }

pub fn World.new(parts: Amounts, random_seed: Int) -> World {
  claim result.quiz.round is none and result.quiz.counted == 0 and result.quiz.marks.is_empty()
  claim every parcel in 0..slide.parcel_count {
    if slide.is_poured[parcel] { result.magma.rock.pools[parcel] == mix.pool_of(parts) }
  }

  World { magma: Magma(parts, random_seed), quiz: Quiz(random_seed) }
}

pub fn World.advance(edit self, seconds: F64, pace: Pace, jet: Jet? = none) {
  claim identical(@quiz, old @quiz)
  claim if @quiz.round is not none { identical(@magma, old @magma) }
  claim @magma.rock.keeps_record(old @magma.rock, old @magma.rock.tick + 1)

  // No seed outlasts a tick or a question, to be planted again or later.
  claim if @quiz.round is not none or @magma.rock.tick > old @magma.rock.tick {
    @presses.waiting.is_empty()
  } else {
    identical(@presses.waiting, old @presses.waiting)
  }

  @time += seconds
  if edit @replay is some(playing) { playing.advance(seconds) }

  // The magma waits while a question is open, so that its two grains stay as they were.
  if @quiz.round is not none {
    @presses.turn_away()
  } else {
    @unspent += seconds
    while @unspent >= tick_seconds {
      @unspent -= tick_seconds
      furnace.apply(edit @magma.heat, pace, jet, F32(tick_seconds))
      @magma.tick()
      @presses.plant(edit @magma)
    }
  }

  @presses.expire_notice(@time)
}

pub fn World.press(edit self, press: Press) {
  claim identical(@magma, old @magma) and identical(@quiz, old @quiz) and @presses.notice is none
  claim identical(@presses.waiting, old @presses.waiting + [TimedPress { press, time: @time }])

  @presses.add(press, @time)
}

pub fn World.handle(edit self, request: Request) {
  claim identical(@magma, old @magma)

  // Only the first answer about a pair counts, and only if the clue points to the older grain in
  // the rock. It scores if it's that grain.
  claim if request is :choose(letter)
      and old @quiz.round is some(open)
      and open.choice is none
      and not (old @quiz.marks).has(open.question.pair()) {
    chosen = @magma.rock.owners[open.question.candidate(letter).cell]
    oldest = min(@magma.rock.owners[open.question.a.cell], @magma.rock.owners[open.question.b.cell])
    counts = open.clue is some(clue)
      and @magma.rock.owners[open.question.candidate(clue.grain).cell] == oldest
    mark: Mark = if not counts { :guessed } else if chosen == oldest { :right } else { :wrong }
    @quiz.counted == old @quiz.counted + Int(counts)
      and @quiz.right == old @quiz.right + Int(counts and chosen == oldest)
      and @quiz.marks.get(open.question.pair()) == mark
      and @quiz.marks.size == old @quiz.marks.size + 1
  } else {
    @quiz.counted == old @quiz.counted
      and @quiz.right == old @quiz.right
      and identical(@quiz.marks, old @quiz.marks)
  }

  // A pair's mark is never changed or forgotten, so the pair can't count later.
  claim every pair, mark in old @quiz.marks { @quiz.marks.get(pair) == mark }

  claim if request is :close { @quiz.round is none }

  match request {
    :ask => @quiz.ask(@magma.rock, @magma.crystals)
    :hint => @quiz.hint()
    :choose(letter) => @quiz.choose(letter)
    :close => @quiz.close()
    :replay => {}
  }

  if request is :ask and @quiz.round is not none { @presses.forget() }

  @replay = none
  if @quiz.round is some(round) and round.choice is not none {
    @replay = Replay(round.question, @magma.rock)
    @lens = round.framing.lens
  }
}

// The earlier tick that's being shown, during a replay.
pub fn World.flashback(self) -> Int? {
  claim if result is not none { @quiz.round is some(round) and round.choice is not none }

  (try @replay).tick()
}

// Whether the picture marks where the open question's two grains touch.
pub fn World.marks_contact(self) -> Bool {
  claim if result { @flashback() is none }
  claim if result and @quiz.round is some(round) and round.choice is none { round.is_fair() }

  round = @quiz.round else return false
  if round.choice is none { round.is_hinted } else { @flashback() is none }
}

// The lens glides toward an open question, or else toward what the student wants to see. A replay
// can't wait for that, so it has put the lens in place already.
pub fn World.move_lens(edit self, wanted: Lens, seconds: F64) {
  claim identical(self, World { ..old self, lens: @lens })

  if @replay is not none { return }
  goal = @quiz.round?.framing.lens else wanted
  @lens = @lens.toward(goal, 1 - exp(-5 * F32(seconds)))
}
