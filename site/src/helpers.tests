// Slides that several modules' tests look at.
import ./growth/mix { Preset }
import ./rules/rock { Rock }
import ./world { World }

// A ready-made mix with the seed 1, once it's solid.
pub fn slowly_cooled(preset: Preset) -> World {
  var world = World(mix.parts_of(preset), 1)
  world.advance(140.0, :slow)
  world
}

pub fn grain_begun_at(x: Int, y: Int, made: Rock) -> Int {
  made.grains.find_where(grain => grain.birth.seed == y * 384 + x) else panic("a grain began there")
}
