// Which pairs are asked about, and that the replay of each shows its older grain first.
import random
import shading { vec2 }
import ../furnace { Jet, Pace }
import ../growth/crystal { Crystal }
import ../growth/facets { Facets }
import ../growth/magma { Magma }
import ../growth/mix { Preset }
import ../helpers {
  Heating, ask, at_upper_left, cell_at, chilled, cooled, every_round, heat_at_random, poured,
  survey_of,
}
import ../picture/scene { Scene, drawn_at, owner_of }
import ../rules/heat { Heat }
import ../rules/ingredients { Amounts }
import ../rules/question { Candidate, Pair }
import ./framing { phone_letter }
import ./picking { every_contact, pick }
import ./round { Round }

// Every pair that README.md says may be asked about, found the slow way. Other tests check the
// picture, so this takes `frame`'s word for that.
pub fn fit_pairs(magma: Magma) -> Set<(Int, Int)> {
  rock = magma.rock
  survey = survey_of(magma)
  var pairs = Set<(Int, Int)>()
  for cell in 0..slide.cell_count {
    older = rock.owner(cell) else continue
    for side in Side.all {
      other = slide.neighbor(cell, side) else continue
      younger = rock.owner(other) else continue
      birth = rock.grains[older].birth
      if birth.tick < rock.grains[younger].birth.tick
          and not pairs.has((older, younger))
          and is_in_sight(birth.first_cell)
          and [older, younger].all(id => rock.grains[id].size > 15)
          and rock.owners_at(birth.tick)[birth.first_cell] == older
          and (can_frame(cell, other, survey) or can_frame(other, cell, survey)) {
        pairs.add((older, younger))
      }
    }
  }

  pairs.retain(((older, younger)) => never_trails(older, younger, rock))
  pairs
}

fn can_frame(cell: Cell, other: Cell, survey: Survey) -> Bool {
  is_in_sight(cell) and Side.all.any(side => {
    question.ask(survey.rock, cell, side) is some(one)
      and one.b.cell == other
      and frame(one, survey) is not none
  })
}

fn is_in_sight(cell: Cell) -> Bool { (slide.middle_of_cell(cell) - slide.center).length() <= 187 }

fn never_trails(older: Int, younger: Int, rock: Rock) -> Bool {
  for tick in rock.grains[younger].birth.tick..=rock.tick {
    shown = rock.owners_at(tick)
    size = shown.count(id => id == older)
    if size >= 16 { break }
    if size < shown.count(id => id == younger) { return false }
  }

  true
}

// The counts were taken before a pair had to be drawn meeting, with a place for each letter.
test "a ready-made mix on Slow or Fast loses under one pair in twenty to the picture" {
  set_time_limit(4m)
  (preset, random_seed, pace, before) = each(
    (Preset.granite, 1, Pace.slow, 901),
    (Preset.granite, 1, Pace.fast, 1350),
    (Preset.pegmatite, 1, Pace.slow, 328),
    (Preset.pegmatite, 1, Pace.fast, 368),
    (Preset.diorite, 1, Pace.slow, 792),
    (Preset.diorite, 1, Pace.fast, 1270),
    (Preset.gabbro, 1, Pace.slow, 595),
    (Preset.gabbro, 1, Pace.fast, 1040),
    // This one has many grains that only just show inside the ring.
    (Preset.pegmatite, 66, Pace.slow, 322),
  )
  world = cooled(preset, random_seed, pace, if pace is :slow { 140.0 } else { 35.0 })
  survey = survey_of(world.magma)
  var pairs = Set<Pair>()
  for group in every_contact(survey.rock) {
    if older_leads(group[0], survey) and group.any(one => frame(one, survey) is not none) {
      pairs.add(group[0].pair())
    }
  }

  expect pairs.size * 20 > before * 19
}

test "after minutes of heating and cooling at random, the quiz still asks about grains that touch" {
  set_time_limit(4m)
  var world = poured(:granite, 1), rng = random.new(each(1, 2))
  anywhere = Heating {
    corner: vec2(0, 0),
    width: slide.width,
    seconds: [5.0],
    pace: :slow,
    torch_chance: 0.6,
  }

  for _ in 0..40 {
    heat_at_random(edit world, anywhere, edit rng)
    world.handle(:ask)
    if world.quiz.round is some(round) {
      for candidate in [round.question.a, round.question.b] {
        expect world.magma.rock.owner(candidate.cell) == candidate.id
      }
    }

    world.handle(:choose(:a))
    world.handle(:close)
  }

  expect world.quiz.counted > 30
}

test "the quiz asks about grains that were grown near the ring" {
  var world = chilled(:granite, 2, 4.0, at: vec2(116, 357))
  world.handle(:ask)
  expect world.quiz.round is not none
}

// Two strips of quartz, of 20 cells each. The upper one is older, and has just its first cell when
// the lower begins. That one is two cells thick, or the older would be drawn over it.
fn two_strips(left: Int = 170) -> Rock {
  var rock = Rock(Amounts { silica: 1000 })
  for start in [cell_at(left, 198), cell_at(left, 199)] {
    rock.advance_clock()
    expect rock.start(:quartz, start, Heat(700))
  }

  rock.advance_clock()
  for step in 1..20 {
    expect rock.grow(0, cell_at(left + step, 198), Heat(700))
    expect rock.grow(1, cell_at(left + step % 10, 199 + step / 10), Heat(700))
  }

  rock
}

fn has_question(rock: Rock) -> Bool {
  var rng = random.new(1), crystals = List<Crystal>()
  for grain in rock.grains {
    facets = Facets(:quartz, slide.middle_of_cell(grain.birth.first_cell), edit rng)

    // A grain is drawn only as far as its crystal has reached, so each is grown alone in a melt.
    var alone = Rock(Amounts { silica: 2000 })
    expect alone.start(:quartz, grain.birth.first_cell, Heat(700))
    var crystal = Crystal(0, facets, alone)
    crystal.grow(edit alone, Heat(700), 20.0)
    crystals.push(crystal)
  }

  pick(rock, crystals, [], Map(), edit rng) is not none
}

test "there's no question whose replay would show the wrong grain first" {
  var rock = two_strips()
  expect has_question(rock)

  // All that's left of the older grain is now younger than the other's first cell.
  expect rock.melt(cell_at(170, 198), Heat(800))
  expect not has_question(rock)

  // Growing back doesn't restore the record.
  expect rock.grow(0, cell_at(170, 198), Heat(700))
  expect not has_question(rock)
}

test "there's no question whose replay would keep the older grain too small to see" {
  var rock = two_strips()
  for step in 1..20 { expect rock.melt(cell_at(170 + step, 198), Heat(800)) }
  rock.advance_clock()
  for step in 1..20 { expect rock.grow(0, cell_at(170 + step, 198), Heat(700)) }

  // The record has the younger grain full grown, beside one cell of the older.
  shown = rock.owners_at(rock.tick - 1)
  expect (shown.count(id => id == 0), shown.count(id => id == 1)) == (1, 20)
  expect not has_question(rock)
}

test "there's no question whose older grain began out of sight, behind the ring" {
  expect has_question(two_strips(left: 6))
  expect not has_question(two_strips(left: 0))
}

test "the younger grain may have lost its first cell, but neither may be a speck" {
  var rock = two_strips()
  for step in 0..4 { expect rock.melt(cell_at(170 + step, 199), Heat(800)) }
  expect has_question(rock)
  expect rock.melt(cell_at(174, 199), Heat(800))
  expect not has_question(rock)
}

test "however the slide was heated, a replay never has the younger grain visible before the older" {
  set_time_limit(4m)
  random_seed = each(0..4)
  var world = poured(Preset.all[random_seed], random_seed)
  var rng = random.new(random_seed)
  var asked = 0
  near_middle = Heating {
    corner: slide.center,
    width: 60,
    seconds: [2.0, 3.0, 4.0, 5.0, 6.0],
    torch_chance: 0.35,
  }

  for _ in 0..30 {
    heat_at_random(edit world, near_middle, edit rng)
    for _ in 0..3 {
      world.handle(:ask)
      pair = world.quiz.round?.question else continue
      asked += 1
      rock = world.magma.rock
      older = pair.candidate(pair.answer())
      younger = if pair.answer() is :a { pair.b } else { pair.a }

      // A grain of one cell isn't drawn, one of three barely is, and one of sixteen is plain.
      ticks = rock.cells_of(younger.id).map(cell => rock.set_at[cell]).sorted()
      for size in [3, 16] {
        expect rock.owners_at(ticks[size - 1]).count(shown => shown == older.id) >= size
      }
    }

    world.handle(:close)
  }

  expect asked > 30
}

fn is_in_picture(cell: Cell, lens: Lens) -> Bool {
  lens.spot_of(slide.middle_of_cell(cell)).length() < field_radius
}

// The tick at which the first of a grain's cells sets inside the ring.
fn entrance(grain: Candidate, lens: Lens, rock: Rock) -> Int {
  rock.cells_of(grain.id)
      .filter(cell => is_in_picture(cell, lens))
      .map(cell => rock.set_at[cell])
      .min()
    else panic("the grain is in the picture")
}

fn expect_older_enters_first(round: Round, rock: Rock) {
  (older, younger) = (round.question.older(), round.question.younger())
  expect is_in_picture(older.birth.first_cell, round.framing.lens)
  expect entrance(older, round.framing.lens, rock) < entrance(younger, round.framing.lens, rock)
}

test "a long grain beside a small one is never asked about with its beginning out of the picture" {
  set_time_limit(4m)
  (preset, random_seed, place, seconds, least_pairs) = each(
    (Preset.granite, 5, vec2(33, 132), 15.0, 100),
    (Preset.gabbro, 8, vec2(324, 85), 15.0, 105),
    (Preset.diorite, 0, vec2(192, 192), 6.0, 75),
  )
  world = chilled(preset, random_seed, seconds, at: place)
  rounds = every_round(world)
  expect rounds.size >= least_pairs
  for round in rounds { expect_older_enters_first(round, world.magma.rock) }
}

test "wherever a mix is cooled, each pair's older grain begins in the picture, and enters it first" {
  set_time_limit(4m)
  (preset, distance) = (each(Preset.all), each(0, 120, 185))
  place = slide.center + shading.direction(F32(Int(preset) + distance)) * F32(distance)
  world = chilled(preset, distance, 9.0, at: place)
  rounds = every_round(world)
  expect not rounds.is_empty()
  for round in rounds { expect_older_enters_first(round, world.magma.rock) }
}

// Whether the shader would give any of a grain to a point that's inside the ring, and not under a
// letter of this radius.
fn Scene.shows(self, grain: Candidate, round: Round, letter_radius: F32, magma: Magma) -> Bool {
  magma.rock.cells_of(grain.id).any(cell => {
    owner_of(self, cell) == grain.id and List.filled_by(9, at => at).any(at => {
      place = slide.middle_of_cell(cell) + vec2(F32(at % 3 - 1), F32(at / 3 - 1)) / 2
      spot = round.framing.lens.spot_of(place)
      spot.length() < field_radius
        and round.framing.pins.all(
          pin => (round.framing.lens.spot_of(pin) - spot).length() > letter_radius
        )
        and drawn_at(self, place) == grain.id
    })
  })
}

// This looks at each tick at which the younger grain gains a cell, until the older one shows.
fn is_older_drawn_first(round: Round, letter_radius: F32, magma: Magma) -> Bool {
  (older, younger) = (round.question.older(), round.question.younger())
  ticks = magma.rock.cells_of(younger.id).map(cell => magma.rock.set_at[cell]).sorted()
  for tick in Set.of(ticks) {
    scene = Scene.recalled(magma, tick)
    if scene.shows(older, round, letter_radius, magma) { break }
    if scene.shows(younger, round, letter_radius, magma) { return false }
  }

  true
}

// This names a contact, since the quiz's order might not come to it.
fn is_left_out_or_drawn_rightly(cell: Cell, side: Side, magma: Magma) -> Bool {
  one = question.ask(magma.rock, cell, side) else panic("two grains touch there")
  framing = frame(one, survey_of(magma)) else return true
  is_older_drawn_first(Round { question: one, framing, clue: none }, phone_letter, magma)
}

test "on a phone, a letter doesn't hide the older grain while the younger one grows" {
  var world = cooled(:granite, 3, :quench, 8.0)
  round = ask(edit world)
  expect is_older_drawn_first(round, phone_letter, world.magma)
  expect is_left_out_or_drawn_rightly(cell_at(292, 239), :above, world.magma)
}

test "with letters of any size, a replay never shows the younger grain while it hides the older" {
  set_time_limit(4m)
  (preset, pace) =
    (each(Preset.granite, Preset.diorite, Preset.gabbro), each(Pace.hold, Pace.quench))
  random_seed = each(0..2)
  var world = poured(preset, random_seed)
  world.advance(7.0, pace, jet: Jet {
    place: vec2(192, F32(192 + 150 * random_seed)),
    is_hot: false,
  })

  for _ in 0..40 {
    round = ask(edit world)
    for radius in [0, phone_letter / 2, phone_letter] {
      expect is_older_drawn_first(round, radius, world.magma)
    }
  }
}

test "a grain that began as a thread along an earlier one isn't drawn after the younger" {
  set_time_limit(2m)
  var world = poured(:pegmatite, 13), rng = random.new(13)
  while world.magma.rock.tick < 940 { heat_at_random(edit world, at_upper_left(13), edit rng) }
  expect is_left_out_or_drawn_rightly(cell_at(108, 84), :left, world.magma)
}

test "however the slide was heated, a replay never draws the younger grain without the older" {
  set_time_limit(4m)
  random_seed = each(11..=14)
  var world = poured(Preset.all[random_seed % 4], random_seed)
  var rng = random.new(random_seed)
  var asked = 0
  for _ in 0..16 {
    heat_at_random(edit world, at_upper_left(random_seed), edit rng)
    for _ in 0..8 {
      world.handle(:ask)
      round = world.quiz.round else continue
      asked += 1
      for radius in [0, phone_letter] { expect is_older_drawn_first(round, radius, world.magma) }
    }

    world.handle(:close)
  }

  expect asked > 50
}
