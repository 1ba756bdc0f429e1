// Where a question's letters go, and that its grains are seen to meet. fitness.tests has the rule
// that the replay shows the older grain first.
import random
import shading { direction, vec2 }
import ../furnace { Pace }
import ../growth/magma { Magma }
import ../growth/mix { Preset }
import ../helpers {
  ask, at_upper_left, chilled, contact_of, cooled, every_round, grain_begun_at, heat_at_random,
  poured,
}
import ../picture/scene { Scene, drawn_at }
import ../rules/question { Letter }
import ../rules/rock { no_grain }
import ./round { Round }

// On a phone, a letter is 8% of the eyepiece across, and has a dark rim of two pixels.
pub const phone_letter: F32 = 0.095

// A letter is at most 8% of the eyepiece across, and the eyepiece runs from -1 to 1.
const largest_letter: F32 = 0.08

fn expect_legible(round: Round, rock: Rock) {
  spots = round.framing.pins.map(pin => round.framing.lens.spot_of(pin))
  expect (spots[0] - spots[1]).length() > 2 * largest_letter
  expect spots.all(spot => spot.length() < field_radius)

  hidden_cells = pi * (largest_letter * round.framing.lens.cells_per_unit()).powi(2)
  for candidate in [round.question.a, round.question.b] {
    expect hidden_cells < F32(rock.grains[candidate.id].size) * 0.6
  }

  // The lens still shows the contact, and nothing beyond the slide.
  expect round.framing.lens.spot_of(slide.middle_of_cell(round.question.a.cell)).length()
    < field_radius
  expect (round.framing.lens.focus - slide.center).length() + slide.radius / round.framing.lens.zoom
    < slide.radius + 0.01
}

// The eyepiece is 180 pixels across on a small phone that's on its side, and 328 on an upright one.
// The pixel at a letter's middle can be half of one away each way.
fn expect_letters_on_their_grains(round: Round, scene: Scene) {
  for pixels_across in [F32(180), 328, 1400] {
    half_pixel = round.framing.lens.cells_per_unit() / pixels_across
    for letter in Letter.all {
      for at in 0..9 {
        place =
          round.framing.pins[Int(letter)] + vec2(F32(at % 3 - 1), F32(at / 3 - 1)) * half_pixel
        expect drawn_at(scene, place) == round.question.candidate(letter).id
      }
    }
  }
}

// Whether the two grains are drawn side by side, with nothing between them, somewhere inside the
// ring that no letter covers. This scans the rows and columns of a fine grid around their contact.
fn are_seen_to_meet(round: Round, scene: Scene, magma: Magma) -> Bool {
  (a, b) = (round.question.a.id, round.question.b.id)
  focus = slide.middle_of_cell(round.question.a.cell)
  for edge in contact_of(round.question, magma).sorted_by(edge => (edge - focus).length()) {
    for (along, across) in [(vec2(1, 0), vec2(0, 1)), (vec2(0, 1), vec2(1, 0))] {
      for line in -9..=9 {
        var before = i32(no_grain)
        for step in -100..=100 {
          place = edge + across * F32(line) / 8 + along * F32(step) / 50
          (owner, spot) = (drawn_at(scene, place), round.framing.lens.spot_of(place))
          if ((before == a and owner == b) or (before == b and owner == a))
              and spot.length() < field_radius
              and round.framing.pins.all(
                pin => (round.framing.lens.spot_of(pin) - spot).length() > phone_letter
              ) {
            return true
          }

          before = owner
        }
      }
    }
  }

  false
}

test "whatever the grains' sizes, the letters are apart, in view, and leave their grains showing" {
  set_time_limit(4m)
  (pace, seconds) = each((Pace.quench, 0.2), (Pace.fast, 1.0), (Pace.slow, 4.0))
  var world = poured(each(Preset.all), 2), asked = 0
  for _ in 0..20 {
    world.advance(seconds, pace)
    world.handle(:ask)
    round = world.quiz.round else continue
    expect_legible(round, world.magma.rock)
    asked += 1
    world.handle(:close)
  }

  expect asked >= 5
}

test "the letters are as legible on grains that the ring cuts off" {
  set_time_limit(4m)
  random_seed = each(0..4)
  var world =
    chilled(:granite, random_seed, 5.0, at: slide.center + direction(F32(random_seed)) * 190)

  for _ in 0..20 { expect_legible(ask(edit world), world.magma.rock) }
}

test "each letter is on its own grain as that's drawn, where an older grain covers its cells" {
  set_time_limit(4m)
  (preset, random_seed, pace, seconds) = each(
    (Preset.gabbro, 42, Pace.quench, 5.0),
    (Preset.diorite, 34, Pace.fast, 35.0),
    (Preset.pegmatite, 1, Pace.fast, 35.0),
  )
  var world = cooled(preset, random_seed, pace, seconds)
  scene = Scene(world.magma)
  for _ in 0..50 {
    round = ask(edit world)
    expect_letters_on_their_grains(round, scene)
    expect are_seen_to_meet(round, scene, world.magma)
  }
}

test "a quenched granite's questions are about grains that are drawn meeting, with glass around" {
  set_time_limit(2m)
  world = cooled(:granite, 1, :quench, 5.0)
  (scene, rounds) = (Scene(world.magma), every_round(world))
  expect rounds.size >= 20
  for round in rounds { expect are_seen_to_meet(round, scene, world.magma) }

  // These two touch in the rock, but their facets leave a strip of glass between them.
  hornblende = grain_begun_at(240, 80, world.magma.rock)
  biotite = grain_begun_at(232, 71, world.magma.rock)
  expect not rounds.any(round => round.question.pair() == (hornblende, biotite))
  expect drawn_at(scene, vec2(237.2, 76.15)) == no_grain
}

// A quench has the smallest grains, and the jets leave threads and half-melted ones.
test "however a slide was cooled, every question is drawn as it should be, in any window" {
  set_time_limit(4m)
  (preset, random_seed) = (each(Preset.all), each(0..4))
  var world = poured(preset, random_seed), rng = random.new(random_seed)
  for _ in 0..random_seed / 3 * 4 {
    heat_at_random(edit world, at_upper_left(random_seed), edit rng)
  }

  world.advance(5.0, :quench)
  scene = Scene(world.magma)
  for round in every_round(world) {
    expect_letters_on_their_grains(round, scene)
    expect are_seen_to_meet(round, scene, world.magma)
  }
}
