// The shape that each mineral takes when nothing is in its way.
import math { tau }
import random { Rng }
import shading { Vec2, direction }
import ../rules/minerals { Mineral }

// A mineral's four pairs of parallel faces. Each is the angle in degrees between the way that it
// faces and the crystal's length, and how fast it moves outward. The slowest faces end up the
// largest.
table faces_of(mineral: Mineral) -> [(F32, F32); 4] {
  :olivine     => [(0, 1.9), (49, 1.25), (90, 1), (131, 1.25)]
  :augite      => [(0, 1.2), (44, 1.25), (90, 1), (137, 1.25)]
  :hornblende  => [(0, 1.75), (62, 1), (90, 1.3), (118, 1)]
  :biotite     => [(0, 1.7), (30, 1.68), (90, 0.72), (150, 1.68)]
  :plagioclase => [(4, 1.9), (50, 1.75), (90, 0.8), (130, 1.9)]
  :microcline  => [(26, 1.35), (58, 1.5), (90, 1), (146, 1.4)]
  :muscovite   => [(0, 2.4), (30, 2.3), (90, 0.5), (150, 2.3)]
  :quartz      => [(0, 1.3), (30, 1), (90, 1), (150, 1)]
}

// One crystal's outline. `angle` is the direction of its length, in radians. Each of `faces` points
// out of a face, and is as long as the inverse of that face's speed.
pub data Facets { center: Vec2, angle: F32, faces: [Vec2; 4] }

// Crystals of a mineral differ in their proportions, but never in the angles between their faces.
pub fn Facets.new(mineral: Mineral, center: Vec2, edit rng: Rng) -> Facets {
  angle = F32(rng.float()) * tau
  var faces = [Vec2.zero(); 4]
  for index, (degrees, speed) in faces_of(mineral) {
    faces[index] =
      direction(angle + degrees / 360 * tau) / (speed * (0.92 + 0.16 * F32(rng.float())))
  }

  Facets { center, angle, faces }
}

// How far the crystal has to have grown for its outline to pass through a place.
pub fn Facets.reach_to(self, place: Vec2) -> F32 {
  var reach: F32 = 0
  for face in @faces { reach = max(reach, face.dot(place - @center).abs()) }
  reach
}

// How many cells a place is inside the outline at this reach. It's negative outside.
pub fn Facets.depth_at(self, place: Vec2, reach: F32) -> F32 {
  var depth: F32 = 1000
  for face in @faces {
    depth = min(depth, (reach - face.dot(place - @center).abs()) / face.length())
  }

  depth
}
