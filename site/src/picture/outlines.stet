// Finds the grain under a pixel. Cells are several pixels wide, so this rounds off their corners,
// and trims each grain to its facets, which makes those perfectly straight.
import shading { Vec2, fract }
import ../rules/rock { no_grain }
import ../rules/slide
import ./grains { Grain }

// `edge` is roughly how many cells away the nearest boundary is, up to `far`.
pub data Found { owner: i32, edge: F32 }

const far: F32 = 1

// A grain shows where it has this share of the cells nearby. It's under a quarter, so that there's
// no hole where four grains meet.
const least_share: F32 = 0.22

pub fn find(place: Vec2, owners: [i32], grains: [Grain]) -> Found {
  nearby = owners_around(place, owners)
  (across, down) = (weights(place.x), weights(place.y))
  var owner = i32(no_grain), edge = far

  // Where two grains could show, the older one does, so they're tried from the oldest.
  for _ in 0..4 {
    owner = next_after(owner, nearby)
    grain = grains.get(owner) else break
    var share: F32 = 0
    for index in 0..9 {
      if nearby[index] == owner { share += across[index % 3] * down[index / 3] }
    }

    depth = min((share - least_share) * 1.5, grain.facets.depth_at(place, grain.reach))
    if depth > 0 { return Found { owner, edge: min(edge, depth) } }

    // A share can't fall below nothing, so the distance is stretched as it nears that.
    edge = min(edge, -depth / min(share / least_share + 0.01, 1).sqrt())
  }

  Found { owner: no_grain, edge }
}

fn owners_around(place: Vec2, owners: [i32]) -> [i32; 9] {
  column = place.x.to_int_clamped(1, slide.width - 2)
  row = place.y.to_int_clamped(1, slide.width - 2)
  var nearby = [i32(no_grain); 9]
  for index in 0..9 {
    nearby[index] =
      owners.get((row + index / 3 - 1) * slide.width + column + index % 3 - 1) else no_grain
  }

  nearby
}

// How much three cells in a row count at a position in the middle one. It's a quadratic B-spline.
fn weights(position: F32) -> [F32; 3] {
  t = fract(position)
  [0.5 * (1 - t) * (1 - t), 0.5 + t * (1 - t), 0.5 * t * t]
}

// If there's no later owner, this gives a number that no grain has.
fn next_after(owner: i32, nearby: [i32; 9]) -> i32 {
  var next = i32.max_value()
  for other in nearby {
    if other > owner { next = min(next, other) }
  }

  next
}
