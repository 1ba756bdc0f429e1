import random
import ../furnace { Pace }
import ../growth/mix { Preset }
import ../helpers {
  Heating, ask, cell_at, chilled, cooled, every_round, grain_begun_at, heat_at_random, poured,
  slowly_cooled, survey_of,
}
import ../page/caption
import ../quiz/fitness
import ../quiz/round { Round }
import ../rules/question { Candidate, Letter }

// The grain that the shader gives a place to.
fn Scene.drawn_at(self, place: Vec2) -> i32 {
  outlines.find(place, @owners.items(), @looks.items()).owner
}

// Whether the shader would give any of a grain to a point that's inside the ring, and not under a
// letter of this radius.
fn Scene.shows(self, grain: Candidate, round: Round, letter_radius: F32, magma: Magma) -> Bool {
  magma.rock.cells_of(grain.id).any(cell => {
    @owners.items()[cell] == grain.id and List.filled_by(9, at => at).any(at => {
      place = slide.middle_of_cell(cell) + vec2(F32(at % 3 - 1), F32(at / 3 - 1)) / 2
      spot = round.framing.lens.spot_of(place)
      spot.length() < field_radius
        and round.framing.pins.all(
          pin => (round.framing.lens.spot_of(pin) - spot).length() > letter_radius
        )
        and @drawn_at(place) == grain.id
    })
  })
}

// This looks at each tick at which the younger grain gains a cell, until the older one shows.
fn is_older_drawn_first(round: Round, letter_radius: F32, magma: Magma) -> Bool {
  (older, younger) = (round.question.older(), round.question.younger())
  ticks = magma.rock.cells_of(younger.id).map(cell => magma.rock.set_at[cell]).sorted()
  for tick in Set.of(ticks) {
    scene = Scene.recalled(magma, tick)
    if scene.shows(older, round, letter_radius, magma) { break }
    if scene.shows(younger, round, letter_radius, magma) { return false }
  }

  true
}

// On a phone, a letter is 8% of the eyepiece across, and has a dark rim of two pixels.
const phone_letter: F32 = 0.095

// This names a contact, since the quiz's order might not come to it.
fn is_left_out_or_drawn_rightly(cell: slide.Cell, side: slide.Side, magma: Magma) -> Bool {
  one = question.ask(magma.rock, cell, side) else panic("two grains touch there")
  framing = fitness.frame(one, survey_of(magma)) else return true
  is_older_drawn_first(Round { question: one, framing, clue: none }, phone_letter, magma)
}

test "on a phone, a letter doesn't hide the older grain while the younger one grows" {
  var world = cooled(:granite, 3, :quench, 8.0)
  round = ask(edit world)
  expect is_older_drawn_first(round, phone_letter, world.magma)
  expect is_left_out_or_drawn_rightly(cell_at(292, 239), :above, world.magma)
}

test "with letters of any size, a replay never shows the younger grain while it hides the older" {
  set_time_limit(4m)
  (preset, pace) =
    (each(Preset.granite, Preset.diorite, Preset.gabbro), each(Pace.hold, Pace.quench))
  random_seed = each(0..2)
  var world = poured(preset, random_seed)
  world.advance(7.0, pace, jet: Jet {
    place: vec2(192, F32(192 + 150 * random_seed)),
    is_hot: false,
  })

  for _ in 0..40 {
    round = ask(edit world)
    for radius in [0, phone_letter / 2, phone_letter] {
      expect is_older_drawn_first(round, radius, world.magma)
    }
  }
}

// The ring cuts across this square, which is a little different for each slide.
fn at_upper_left(random_seed: Int) -> Heating {
  Heating {
    corner: vec2(F32(30 + random_seed * 5), 20),
    width: 120,
    seconds: [1.0, 2.0, 3.0, 4.0, 5.0, 6.0],
    fast_chance: 0.15,
    torch_chance: 0.35,
  }
}

test "a grain that began as a thread along an earlier one isn't drawn after the younger" {
  set_time_limit(2m)
  var world = poured(:pegmatite, 13), rng = random.new(13)
  while world.magma.rock.tick < 940 { heat_at_random(edit world, at_upper_left(13), edit rng) }
  expect is_left_out_or_drawn_rightly(cell_at(108, 84), :left, world.magma)
}

test "however the slide was heated, a replay never draws the younger grain without the older" {
  set_time_limit(4m)
  random_seed = each(11..=14)
  var world = poured(Preset.all[random_seed % 4], random_seed)
  var rng = random.new(random_seed)
  var asked = 0
  for _ in 0..16 {
    heat_at_random(edit world, at_upper_left(random_seed), edit rng)
    for _ in 0..8 {
      world.handle(:ask)
      round = world.quiz.round else continue
      asked += 1
      for radius in [0, phone_letter] { expect is_older_drawn_first(round, radius, world.magma) }
    }

    world.handle(:close)
  }

  expect asked > 50
}

// The middle of each cell edge that a question's grains share.
fn contact_of(round: Round, magma: Magma) -> List<Vec2> {
  magma.rock.cells_of(round.question.a.id).flat_map(cell => {
    slide.Side.all
      .filter_map(side => slide.neighbor(cell, side))
      .filter(other => magma.rock.owners[other] == round.question.b.id)
      .map(other => slide.middle_of_cell(cell).mix(slide.middle_of_cell(other), 0.5))
  })
}

test "the mark runs all along a pair's contact, and nowhere else, on a large screen or a small" {
  set_time_limit(4m)
  var world = chilled(each(Preset.granite, Preset.gabbro), 1, 9.0)
  scene = Scene(world.magma)
  pixels_across: F32 = each(330, 1400)
  for _ in 0..12 {
    round = ask(edit world)
    plain = Viewing {
      light: Light { filters: :plain, angle: 0, microns: 30 },
      lens: round.framing.lens,
      time: 0,
      spotlight: Spotlight(round.question, false),
    }

    marked = Viewing { ..plain, spotlight: Spotlight(round.question, true) }
    pixel = round.framing.lens.cells_per_unit() * 2 / pixels_across
    contact = contact_of(round, world.magma)
    for edge in contact {
      expect List
        .filled_by(21 * 21, at => edge + vec2(F32(at % 21 - 10), F32(at / 21 - 10)) / 8)
        .any(place => {
          color = scene.color_at(place, pixel, marked)
          color.r > 0.8 and color.b > 0.7 and color.g < 0.2
        })
    }

    for grain in [round.question.a, round.question.b] {
      for cell in world.magma.rock.cells_of(grain.id) {
        corner = slide.middle_of_cell(cell) + 0.45
        if contact.any(edge => (edge - corner).length() < 1.7) { continue }
        expect scene.color_at(corner, pixel, marked) == scene.color_at(corner, pixel, plain)
      }
    }
  }
}

// The owners of the cells within two of this one each way.
fn Scene.owners_near(self, cell: slide.Cell) -> List<i32> {
  List.filled_by(25, at => {
    place = slide.middle_of_cell(cell) + vec2(F32(at % 5 - 2), F32(at / 5 - 2))
    @owners.items()[slide.cell_at(place)]
  })
}

// The cells that are drawn as glass at their middles, though they have only grains near them.
fn Scene.false_glass(self) -> List<Int> {
  List.filled_by(slide.cell_count, cell => cell).filter(cell => {
    @owners.items()[cell] != no_grain
      and @drawn_at(slide.middle_of_cell(cell)) == no_grain
      and not @owners_near(cell).has(no_grain)
  })
}

test "a rock has no patches of glass where there are only grains, even in a replay" {
  set_time_limit(4m)
  (preset, random_seed, pace, seconds) = each(
    (Preset.diorite, 1, Pace.slow, 140.0),
    (Preset.granite, 1, Pace.slow, 140.0),
    (Preset.diorite, 34, Pace.fast, 35.0),
    (Preset.pegmatite, 1, Pace.fast, 35.0),
  )
  magma = cooled(preset, random_seed, pace, seconds).magma
  expect Scene(magma).false_glass().size == 0
  ticks = magma.rock.set_at.sorted()
  expect Scene.recalled(magma, ticks[slide.cell_count * 99 / 100]).false_glass().size == 0
}

test "a grain is drawn all over the cells where a slow diorite's caption names a plagioclase" {
  set_time_limit(2m)
  magma = slowly_cooled(:diorite).magma
  expect caption.of_cell(magma, cell_at(133, 48))
    == "Plagioclase, which began after 49.65 s, at 777 °C"
  scene = Scene(magma)
  for at in 0..40 * 10 {
    expect scene.drawn_at(vec2(131, 48) + vec2(F32(at % 40), F32(at / 40)) / 10) != no_grain
  }
}

// The eyepiece is 180 pixels across on a small phone that's on its side, and 328 on an upright one.
// The pixel at a letter's middle can be half of one away each way.
fn expect_letters_on_their_grains(round: Round, scene: Scene) {
  for pixels_across in [F32(180), 328, 1400] {
    half_pixel = round.framing.lens.cells_per_unit() / pixels_across
    for letter in Letter.all {
      for at in 0..9 {
        place =
          round.framing.pins[Int(letter)] + vec2(F32(at % 3 - 1), F32(at / 3 - 1)) * half_pixel
        expect scene.drawn_at(place) == round.question.candidate(letter).id
      }
    }
  }
}

test "each letter is on its own grain as that's drawn, where an older grain covers its cells" {
  set_time_limit(4m)
  (preset, random_seed, pace, seconds) = each(
    (Preset.gabbro, 42, Pace.quench, 5.0),
    (Preset.diorite, 34, Pace.fast, 35.0),
    (Preset.pegmatite, 1, Pace.fast, 35.0),
  )
  var world = cooled(preset, random_seed, pace, seconds)
  scene = Scene(world.magma)
  for _ in 0..50 {
    round = ask(edit world)
    expect_letters_on_their_grains(round, scene)
    expect are_seen_to_meet(round, scene, world.magma)
  }
}

// Whether the two grains are drawn side by side, with nothing between them, somewhere inside the
// ring that no letter covers. This scans the rows and columns of a fine grid around their contact.
fn are_seen_to_meet(round: Round, scene: Scene, magma: Magma) -> Bool {
  (a, b) = (round.question.a.id, round.question.b.id)
  focus = slide.middle_of_cell(round.question.a.cell)
  for edge in contact_of(round, magma).sorted_by(edge => (edge - focus).length()) {
    for (along, across) in [(vec2(1, 0), vec2(0, 1)), (vec2(0, 1), vec2(1, 0))] {
      for line in -9..=9 {
        var before = i32(no_grain)
        for step in -100..=100 {
          place = edge + across * F32(line) / 8 + along * F32(step) / 50
          (owner, spot) = (scene.drawn_at(place), round.framing.lens.spot_of(place))
          if ((before == a and owner == b) or (before == b and owner == a))
              and spot.length() < field_radius
              and round.framing.pins.all(
                pin => (round.framing.lens.spot_of(pin) - spot).length() > phone_letter
              ) {
            return true
          }

          before = owner
        }
      }
    }
  }

  false
}

test "a quenched granite's questions are about grains that are drawn meeting, with glass around" {
  set_time_limit(2m)
  world = cooled(:granite, 1, :quench, 5.0)
  (scene, rounds) = (Scene(world.magma), every_round(world))
  expect rounds.size >= 20
  for round in rounds { expect are_seen_to_meet(round, scene, world.magma) }

  // These two touch in the rock, but their facets leave a strip of glass between them.
  hornblende = grain_begun_at(240, 80, world.magma.rock)
  biotite = grain_begun_at(232, 71, world.magma.rock)
  expect not rounds.any(round => round.question.pair() == (hornblende, biotite))
  expect scene.drawn_at(vec2(237.2, 76.15)) == no_grain
}

// A quench has the smallest grains, and the jets leave threads and half-melted ones.
test "however a slide was cooled, every question is drawn as it should be, in any window" {
  set_time_limit(4m)
  (preset, random_seed) = (each(Preset.all), each(0..4))
  var world = poured(preset, random_seed), rng = random.new(random_seed)
  for _ in 0..random_seed / 3 * 4 {
    heat_at_random(edit world, at_upper_left(random_seed), edit rng)
  }

  world.advance(5.0, :quench)
  scene = Scene(world.magma)
  for round in every_round(world) {
    expect_letters_on_their_grains(round, scene)
    expect are_seen_to_meet(round, scene, world.magma)
  }
}
