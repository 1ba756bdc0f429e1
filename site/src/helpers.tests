// Slides that several modules' tests look at.
import shading { Vec2 }
import ./furnace { Jet, Pace }
import ./growth/mix { Preset }
import ./growth/magma { Magma }
import ./quiz/round { Round }
import ./quiz/survey { Survey }
import ./rules/heat { Heat }
import ./rules/rock { Rock }
import ./rules/slide
import ./world { World }

pub fn poured(preset: Preset, random_seed: Int) -> World {
  World(mix.parts_of(preset), random_seed)
}

pub fn cooled(preset: Preset, random_seed: Int, pace: Pace, seconds: F64) -> World {
  var world = poured(preset, random_seed)
  world.advance(seconds, pace)
  world
}

// A ready-made mix with the random seed 1, once it's solid.
pub fn slowly_cooled(preset: Preset) -> World { cooled(preset, 1, :slow, 140.0) }

pub const cold_jet = Jet { place: slide.center, is_hot: false }

// A ready-made mix on Hold, with the cold jet at one place.
pub fn chilled(preset: Preset, random_seed: Int, seconds: F64, at: Vec2 = slide.center) -> World {
  var world = poured(preset, random_seed)
  world.advance(seconds, :hold, jet: Jet { place: at, is_hot: false })
  world
}

// A ready-made mix with the random seed 1, which is at one temperature all over.
pub fn magma_at(degrees: Int, preset: Preset) -> Magma {
  var magma = Magma(mix.parts_of(preset), 1)
  magma.heat = Heat(F32(degrees))
  magma
}

// Asks until a pair comes up again.
pub fn every_round(take world: World) -> List<Round> {
  var rounds = List<Round>()
  loop {
    world.handle(:ask)
    round = world.quiz.round else return rounds
    if rounds.any(earlier => earlier.question.pair() == round.question.pair()) { return rounds }

    rounds.push(round)
  }
}

pub fn survey_of(magma: Magma) -> Survey { Survey(magma.rock, magma.crystals) }

pub fn grain_begun_at(x: Int, y: Int, rock: Rock) -> Int {
  rock.grains.find_where(grain => grain.birth.first_cell == y * 384 + x)
    else panic("a grain began there")
}

// Holds the torch on the first cell of quartz, until there's none.
pub fn melt_all_quartz(edit world: World) {
  loop {
    rock = world.magma.rock
    cell =
      rock.owners.find_where(id => id >= 0 and rock.grains[id].birth.mineral is :quartz) else return
    world.advance(1.0, :hold, jet: Jet { place: slide.middle_of_cell(cell), is_hot: true })
  }
}
