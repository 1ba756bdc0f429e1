import math { pi }
import shading { direction }
import ../furnace { Jet, Pace }
import ../growth/mix { Preset }
import ../picture/eyepiece { field_radius }
import ../rules/slide
import ../world { World }

// A letter is at most 8% of the eyepiece across, and the eyepiece runs from -1 to 1.
const letter_radius: F32 = 0.08

fn expect_legible(round: Round, rock: Rock) {
  spots = round.pins.map(pin => round.lens.spot_of(pin))
  expect (spots[0] - spots[1]).length() > 2 * letter_radius
  expect spots.all(spot => spot.length() < field_radius)

  hidden_cells = pi * (letter_radius * round.lens.cells_per_unit()).powi(2)
  for candidate in [round.question.a, round.question.b] {
    expect hidden_cells < F32(rock.grains[candidate.id].size) * 0.6
  }

  // The lens still shows the contact, and nothing beyond the slide.
  expect round.lens.spot_of(slide.middle_of_cell(round.question.a.cell)).length() < field_radius
  expect (round.lens.focus - slide.center).length() + slide.radius / round.lens.zoom
    < slide.radius + 0.01
}

test "whatever the grains' sizes, the letters are apart, in view, and leave their grains showing" {
  set_time_limit(4m)
  (pace, seconds) = each((Pace.quench, 0.2), (Pace.fast, 1.0), (Pace.slow, 4.0))
  var world = World(mix.parts_of(each(Preset.all)), 2), asked = 0
  for _ in 0..20 {
    world.advance(seconds, pace)
    world.handle(:ask)
    round = world.quiz.round else continue
    expect_legible(round, world.magma.rock)
    asked += 1
    world.handle(:close)
  }

  expect asked >= 5
}

test "the letters are as legible on grains that the ring cuts off" {
  set_time_limit(4m)
  seed = each(0..4)
  var world = World(mix.parts_of(:granite), seed)
  world.advance(5.0, :hold, jet: Jet {
    place: slide.center + direction(F32(seed)) * 190,
    is_hot: false,
  })

  for _ in 0..20 {
    world.handle(:ask)
    expect_legible(world.quiz.round else panic("a question was asked"), world.magma.rock)
  }
}
