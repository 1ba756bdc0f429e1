// The magma, and the microscope that it's under.
import ./furnace { Jet, Pace }
import ./growth/magma { Magma, tick_seconds }
import ./picture/eyepiece { Lens }
import ./rules/ingredients { Amounts }

// Times are in seconds. `unspent` is what has passed since the magma's last tick.
pub type World {
  pub readonly magma: Magma,
  pub readonly lens: Lens = Lens {},
  pub readonly time: F64 = 0.0,
  unspent: F64 = 0.0,
}

pub fn World.new(parts: Amounts, seed: Int) -> World { World { magma: Magma(parts, seed) } }

pub fn World.advance(edit self, seconds: F64, pace: Pace, jet: Jet? = none) {
  @time += seconds
  @unspent += seconds
  while @unspent >= tick_seconds {
    @unspent -= tick_seconds
    furnace.apply(edit @magma.heat, pace, jet, F32(tick_seconds))
    @magma.tick()
  }
}
