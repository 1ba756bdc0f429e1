import random
import shading { vec2 }

fn degrees_between(a: Vec2, b: Vec2) -> Int {
  (a.cross(b).atan2(a.dot(b)) * 360 / tau).round().to_int_clamped()
}

test "hornblende's faces always meet at 56 and 124 degrees, and quartz's at 120" (
  random_seed: u16,
) {
  var rng = random.new(random_seed)
  hornblende = Facets(:hornblende, Vec2.zero(), edit rng).faces
  quartz = Facets(:quartz, Vec2.zero(), edit rng).faces
  expect degrees_between(hornblende[1], hornblende[3]) == 56
  expect degrees_between(quartz[1], quartz[3]) == 120
}

test "muscovite is a thin flake along its angle" (random_seed: u16) {
  var rng = random.new(random_seed)
  flake = Facets(:muscovite, vec2(50, 80), edit rng)
  along = direction(flake.angle)
  expect flake.reach_to(flake.center + along * 4)
    < flake.reach_to(flake.center + along.perpendicular())
}
