// The markings inside a grain, by which a geologist tells one mineral from another. `at` is a place
// in cells from the grain's first cell, with x along its length. `luck` is the grain's own number
// from 0 to 1.
import shading { Vec2, direction, mix, noise, sin, smoothstep, vec2 }
import ../rules/minerals { Mineral }

// How a spot differs from the rest of its grain. Its lattice is turned by `twist` radians, and its
// delay and its brightness are multiplied by `delay` and `shade`.
pub data Marking { twist: F32 = 0, delay: F32 = 1, shade: F32 = 1 }

// `reach` is how far the crystal had grown when it covered this spot.
pub fn of(mineral: Mineral, at: Vec2, reach: F32, luck: F32) -> Marking {
  // Each grain reads a different part of the noise.
  own = at + luck * 300
  zones = noise(vec2(reach * 0.55, luck * 90)) - 0.5
  match mineral {
    :olivine => Marking {
      delay: 1 - reach * 0.006,
      shade: cracks(own * 0.11) * cracks(own * 0.07 + 9),
    }
    :augite => cleaved_prism(own, 0.76, zones, simple_twin(at, luck) * -1.5)
    :hornblende => cleaved_prism(own, 0.49, zones, simple_twin(at, luck) * -0.6)
    :biotite => mica(own, halos(own))
    :plagioclase => striped(own, zones)
    :microcline => tartan(own)
    :muscovite => mica(own, 1)
    :quartz => strained(own)
  }
}

// Augite and hornblende split along two sets of planes, which lie at `angle` to either side of
// their length.
fn cleaved_prism(at: Vec2, angle: F32, zones: F32, twist: F32) -> Marking {
  shade = cleavage(at.rotate(direction(angle))) * cleavage(at.rotate(direction(-angle)))
  Marking { twist, delay: 1 + zones * 0.11, shade }
}

// About one grain in three is two halves that mirror each other. This is 1 in the second half.
fn simple_twin(at: Vec2, luck: F32) -> F32 {
  if luck < 0.35 { smoothstep(-0.15, 0.15, at.y) } else { 0 }
}

// Mica is a stack of sheets. Grinding dimples them, which gives it a speckled "bird's eye" look.
fn mica(at: Vec2, shade: F32) -> Marking {
  dimples = noise(at.rotate(direction(0.5)) * 1.3) - noise(at.rotate(direction(1.1)) * 2.1)
  sheets = noise(at * vec2(0.04, 0.5)) - 0.5
  Marking {
    twist: dimples * 0.11,
    delay: 1 + sheets * 0.1,
    shade: shade * cleavage(at * vec2(0.4, 1.5)),
  }
}

// A speck of radioactive zircon scorches a dark spot in the biotite around it.
fn halos(at: Vec2) -> F32 { 1 - 0.8 * smoothstep(0.86, 0.97, noise(at * 0.33)) }

// Plagioclase is thin twins that lean opposite ways, and its layers change as it grows.
fn striped(at: Vec2, zones: F32) -> Marking {
  twin = smoothstep(0.44, 0.56, noise(vec2(at.x * 0.006, at.y * 0.62)))
  Marking { twist: mix(-0.33, 0.33, twin) + zones * 0.16, delay: 1 + zones * 0.1, shade: dust(at) }
}

// Microcline has two sets of tapering twins, which cross like the threads of a tartan.
fn tartan(at: Vec2) -> Marking {
  warp = smoothstep(0.3, 0.7, noise(at * vec2(0.09, 0.95)))
  weft = smoothstep(0.3, 0.7, noise(at * vec2(0.95, 0.09)))
  Marking { twist: (warp - weft) * 0.27, delay: 0.93 + warp * weft * 0.14, shade: dust(at) }
}

// Quartz is clear, but its lattice is a little bent, so darkness sweeps across it as the filters
// turn.
fn strained(at: Vec2) -> Marking {
  bubbles = smoothstep(0.6, 0.8, noise(at * 1.7))
  Marking {
    twist: sin(at.x * 0.09 + noise(at * 0.06) * 3) * 0.16,
    shade: mix(1, cracks(at * 0.05), bubbles),
  }
}

// Straight, broken lines that run along x.
fn cleavage(at: Vec2) -> F32 {
  line = smoothstep(0.1, 0.02, (noise(vec2(0, at.y * 0.55)) - 0.5).abs())
  1 - 0.6 * line * smoothstep(0.35, 0.6, noise(at * vec2(0.12, 0.5)))
}

fn cracks(at: Vec2) -> F32 {
  1 - 0.75 * smoothstep(0.035, 0.005, (noise(at) + noise(at * 5) * 0.1 - 0.55).abs())
}

// Feldspars are clouded with patches of clay.
fn dust(at: Vec2) -> F32 {
  1 - 0.45 * smoothstep(0.55, 0.9, noise(at * 1.9)) * smoothstep(0.35, 0.9, noise(at * 0.1))
}
