// What the quiz's buttons do to the rest of the world: the magma, the lens and the replay.
import random
import shading { vec2 }
import ./helpers { cooled, open_round }
import ./rules/question { Pair }

fn World.shows_beginning(self) -> Bool {
  older = open_round(@quiz).question.older()
  @lens.spot_of(slide.middle_of_cell(older.birth.first_cell)).length() < eyepiece.field_radius
}

test "the magma waits while a question is open, and only the first answer counts" {
  var world = cooled(:granite, 1, :slow, 40.0)
  world.handle(:ask)
  world.handle(:replay)
  expect world.flashback() is none
  tick = world.magma.rock.tick
  world.advance(5.0, :quench)
  expect world.magma.rock.tick == tick

  answer = open_round(world.quiz).question.answer()
  world.handle(:choose(answer))
  world.handle(:choose(answer))
  expect world.flashback() is not none
  expect (world.quiz.right, world.quiz.counted) == (1, 1)

  world.handle(:close)
  expect world.flashback() is none
  world.advance(1.0, :slow)
  expect 19 <= world.magma.rock.tick - tick <= 21
}

test "the lens closes in on an open question, and draws back when that's done" {
  var world = cooled(:granite, 1, :slow, 40.0)
  world.handle(:ask)
  world.move_lens(Lens {}, 3.0)
  goal = open_round(world.quiz).framing.lens
  expect world.lens.zoom > 1.99 and (world.lens.focus - goal.focus).length() < 0.01

  world.handle(:close)
  world.move_lens(Lens {}, 3.0)
  expect world.lens.zoom < 1.01 and (world.lens.focus - slide.center).length() < 0.01
}

test "a replay opens on the older grain's beginning, even if the lens hadn't got there yet" {
  var world = cooled(:granite, 1, :slow, 40.0)
  world.handle(:ask)
  world.move_lens(Lens {}, 3.0)
  world.handle(:ask)
  world.move_lens(Lens {}, 0.1)
  world.handle(:choose(:a))
  expect world.flashback() is not none and world.shows_beginning()
}

type Step = press(Request) | wait

// `replay_age` is in seconds, and a replay lasts for nine.
data Model {
  is_open: Bool = false,
  choice: Letter? = none,
  is_hinted: Bool = false,
  replay_age: Int = 0,
  answered: Set<Pair> = Set(),
  right: Int = 0,
  counted: Int = 0,
  seconds_cooled: Int = 0,
}

fn Model.follow(edit self, step: Step, older: Letter?, pair: Pair?, pointed_to: Letter?) {
  @replay_age = if step is :wait { @replay_age + 4 } else { 0 }
  match step {
    :wait => if not @is_open { @seconds_cooled += 4 }
    :press(:ask) | :press(:close) => {
      @is_open = step is :press(:ask)
      @choice = none
      @is_hinted = false
    }
    :press(:hint) => if @is_open and @choice is none and pointed_to == older { @is_hinted = true }
    :press(:choose(letter)) => if @is_open and @choice is none {
      @choice = letter
      if pair is some(grains) and not @answered.has(grains) {
        @answered.add(grains)
        if pointed_to == older { @counted += 1 }
        if pointed_to == older and letter == older { @right += 1 }
      }
    }
    :press(:replay) => {}
  }
}

// This goes by the rock's own history, and not by what the question says of it.
fn World.older_grain(self) -> Letter? {
  asked = (try @quiz.round).question
  ticks = [asked.a, asked.b].map(one => @magma.rock.grains[@magma.rock.owners[one.cell]].birth.tick)
  if ticks[0] < ticks[1] { Letter.a } else { Letter.b }
}

test "the quiz's buttons, pressed in any order, agree with a plain model" {
  set_time_limit(4m)
  steps: List<Step> = [
    :wait, :wait, :press(:ask), :press(:choose(:a)), :press(:choose(:b)), :press(:replay),
    :press(:close), :press(:hint),
  ]
  var world = cooled(:granite, 1, :slow, 45.0), model = Model {}, rng = random.new(1)
  first_tick = world.magma.rock.tick
  for _ in 0..250 {
    step = steps[rng.below(steps.size)]
    open = world.quiz.round
    model.follow(step, world.older_grain(), open?.question.pair(), open?.clue?.grain)
    match step {
      :wait => world.advance(4.0, :hold)
      :press(request) => world.handle(request)
    }

    // The student is quick, and has the magnifier on.
    world.move_lens(Lens.magnifying(vec2(0.6, -0.6)), 0.05)
    expect world.flashback() is none or world.shows_beginning()
    expect (world.quiz.round is not none, world.quiz.round?.choice) == (model.is_open, model.choice)
    expect (world.quiz.right, world.quiz.counted) == (model.right, model.counted)
    expect (world.flashback() is not none) == (model.choice is not none and model.replay_age < 9)
    expect world.marks_contact()
      == if model.choice is none { model.is_hinted } else { model.replay_age >= 9 }
    expect (world.magma.rock.tick - first_tick - 20 * model.seconds_cooled).abs() <= 1
  }

  expect 0 < model.right < model.counted and model.seconds_cooled > 0
}
