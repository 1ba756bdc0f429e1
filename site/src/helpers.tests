// Slides that several modules' tests look at.
import random { Rng }
import shading { Vec2, vec2 }
import ./furnace { Jet, Pace }
import ./growth/mix { Preset }
import ./growth/magma { Magma }
import ./quiz/quiz { Quiz }
import ./quiz/round { Round }
import ./quiz/survey { Survey }
import ./rules/heat { Heat }
import ./rules/question { Question }
import ./rules/rock { Rock }
import ./rules/slide { Cell }
import ./world { World }

pub fn poured(preset: Preset, random_seed: Int) -> World {
  World(mix.parts_of(preset), random_seed)
}

pub fn cooled(preset: Preset, random_seed: Int, pace: Pace, seconds: F64) -> World {
  var world = poured(preset, random_seed)
  world.advance(seconds, pace)
  world
}

// A ready-made mix with the random seed 1, once it's solid.
pub fn slowly_cooled(preset: Preset) -> World { cooled(preset, 1, :slow, 140.0) }

pub const cold_jet = Jet { place: slide.center, is_hot: false }

// A ready-made mix on Hold, with the cold jet at one place.
pub fn chilled(preset: Preset, random_seed: Int, seconds: F64, at: Vec2 = slide.center) -> World {
  var world = poured(preset, random_seed)
  world.advance(seconds, :hold, jet: Jet { place: at, is_hot: false })
  world
}

// A ready-made mix with the random seed 1, which is at one temperature all over.
pub fn magma_at(degrees: Int, preset: Preset) -> Magma {
  var magma = Magma(mix.parts_of(preset), 1)
  magma.heat = Heat(F32(degrees))
  magma
}

// One go with a jet, at a place in a square that's `width` cells across. It lasts for one of the
// `seconds`, and is the torch by one chance, and on Fast in place of `pace` by another.
pub data Heating {
  corner: Vec2,
  width: Int,
  seconds: List<F64>,
  pace: Pace = :hold,
  fast_chance: F64 = 0.0,
  torch_chance: F64,
}

// Some tests pin what comes of this, so the order of its draws matters. What's certain takes none.
pub fn heat_at_random(edit world: World, how: Heating, edit rng: Rng) {
  place = how.corner + vec2(F32(rng.below(how.width)), F32(rng.below(how.width)))
  seconds = how.seconds[if how.seconds.size > 1 { rng.below(how.seconds.size) } else { 0 }]
  pace: Pace = if happens(how.fast_chance, edit rng) { :fast } else { how.pace }
  world.advance(seconds, pace, jet: Jet { place, is_hot: happens(how.torch_chance, edit rng) })
}

fn happens(chance: F64, edit rng: Rng) -> Bool {
  chance == 1.0 or (chance > 0.0 and rng.chance(chance))
}

pub fn open_round(quiz: Quiz) -> Round { quiz.round else panic("a question is open") }

pub fn ask(edit world: World) -> Round {
  world.handle(:ask)
  open_round(world.quiz)
}

// Asks until a pair comes up again.
pub fn every_round(take world: World) -> List<Round> {
  var rounds = List<Round>()
  loop {
    world.handle(:ask)
    round = world.quiz.round else return rounds
    if rounds.any(earlier => earlier.question.pair() == round.question.pair()) { return rounds }

    rounds.push(round)
  }
}

pub fn survey_of(magma: Magma) -> Survey { Survey(magma.rock, magma.crystals) }

pub fn cell_at(x: Int, y: Int) -> Cell { y * 384 + x }

pub fn grain_begun_at(x: Int, y: Int, rock: Rock) -> Int {
  rock.grains.find_where(grain => grain.birth.first_cell == cell_at(x, y))
    else panic("a grain began there")
}

// Holds the torch on the first cell of quartz, until there's none.
pub fn melt_all_quartz(edit world: World) {
  loop {
    rock = world.magma.rock
    cell =
      rock.owners.find_where(id => id >= 0 and rock.grains[id].birth.mineral is :quartz) else return
    world.advance(1.0, :hold, jet: Jet { place: slide.middle_of_cell(cell), is_hot: true })
  }
}

// This covers every birth, and each cell's owner and time.
pub fn fingerprint(rock: Rock) -> Int {
  var numbers = List<Int>(), mixed = 0
  for grain in rock.grains {
    numbers.extend([Int(grain.birth.mineral), grain.birth.first_cell, grain.birth.tick])
  }

  for cell, owner in rock.owners { numbers.extend([Int(owner) + 1, rock.set_at[cell]]) }

  for number in numbers { mixed = (mixed * 31 + number) % 1_000_000_007 }
  mixed
}

// The ring cuts across this square, which is a little different for each slide.
pub fn at_upper_left(random_seed: Int) -> Heating {
  Heating {
    corner: vec2(F32(30 + random_seed * 5), 20),
    width: 120,
    seconds: [1.0, 2.0, 3.0, 4.0, 5.0, 6.0],
    fast_chance: 0.15,
    torch_chance: 0.35,
  }
}

// The middle of each cell edge that a question's grains share.
pub fn contact_of(asked: Question, magma: Magma) -> List<Vec2> {
  magma.rock.cells_of(asked.a.id).flat_map(cell => {
    slide.Side.all
      .filter_map(side => slide.neighbor(cell, side))
      .filter(other => magma.rock.owners[other] == asked.b.id)
      .map(other => slide.middle_of_cell(cell).mix(slide.middle_of_cell(other), 0.5))
  })
}
