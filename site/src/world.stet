// The magma, and the microscope that it's under.
import ./growth/magma { Magma, tick_seconds }
import ./picture/eyepiece { Lens }
import ./picture/optics { Light }
import ./picture/scene { Viewing }
import ./rules/ingredients { Amounts }

// `unspent` is the time that has passed since the magma's last tick.
pub type World { pub readonly magma: Magma, time: F64 = 0.0, unspent: F64 = 0.0 }

pub fn World.new(parts: Amounts, seed: Int) -> World { World { magma: Magma(parts, seed) } }

pub fn World.advance(edit self, seconds: F64) {
  @time += seconds
  @unspent += seconds
  while @unspent >= tick_seconds {
    @unspent -= tick_seconds
    @magma.heat.cool_by(5 * F32(tick_seconds))
    @magma.tick()
  }
}

pub fn World.viewing(self) -> Viewing {
  Viewing {
    light: Light { filters: :crossed, angle: F32(@time) * 0.15, microns: 30 },
    lens: Lens {},
    time: F32(@time),
  }
}
