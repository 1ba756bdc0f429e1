// Finds the grain under a pixel. Cells are several pixels wide, so this rounds off their corners,
// and trims each grain to its facets, which makes those perfectly straight.
import shading { Vec2, fract, vec2 }
import ../rules/rock { no_grain }
import ../rules/slide { Cell }
import ./looks { Look }

// `edge` is roughly how many cells away the nearest boundary is, up to `far`.
pub data Found { owner: i32, edge: F32 }

const far: F32 = 1.4

// A pixel looks at a square of this many cells each way.
const span = 5

// A grain shows inside its facets, where it has this share of the cells nearby.
const least_share: F32 = 0.22

// It also fills a gap, unless younger grains and the melt have this much of the share that older
// grains have left. One cell is enough for that, at its middle.
const least_later: F32 = 0.12

pub fn find(place: Vec2, owners: [i32], looks: [Look]) -> Found {
  // Whatever is drawn has a cell nearby, so solid rock is never drawn as glass or melt.
  claim if owners.size == slide.cell_count { is_close_to(place, result.owner, owners) }

  nearby = owners_around(place, owners)
  last = last_of(nearby)
  (across, down) = (weights(place.x), weights(place.y))
  var owner = i32(no_grain), edge = far

  // Where two grains could show, the older one does, so they're tried from the oldest.
  for _ in 0..span * span {
    owner = next_after(owner, nearby) else break
    if owner == last { break }
    look = looks.get(owner) else break
    var own: F32 = 0, later: F32 = 0
    for index in 0..span * span {
      weight = across[index % span] * down[index / span]
      if nearby[index] == owner { own += weight }
      if nearby[index] > owner or nearby[index] == no_grain { later += weight }
    }

    shaped = min(depth_of(own, least_share), look.facets.depth_at(place, look.reach))
    depth = max(shaped, -depth_of(later / (own + later), least_later))
    if depth > 0 { return Found { owner, edge: min(edge, depth) } }
    edge = min(edge, -depth)
  }

  Found { owner: last, edge }
}

// Whether this grain, or the melt, has a cell within two of a place's each way.
spec fn is_close_to(place: Vec2, owner: i32, owners: [i32]) -> Bool {
  here = slide.cell_at(place)
  any cell: Cell {
    owners[cell] == owner
      and (cell % slide.width - here % slide.width).abs() <= 2
      and (cell / slide.width - here / slide.width).abs() <= 2
  }
}

// What fills any gap that the others leave: the melt if there's some, or else the youngest grain.
fn last_of(nearby: [i32; span * span]) -> i32 {
  var last = nearby[0]
  for other in nearby {
    if other == no_grain { return no_grain }
    last = max(last, other)
  }

  last
}

// Roughly how many cells a place is inside the line where a share falls to `least`. A share can't
// fall below nothing, so the distance outside is stretched as it nears that.
fn depth_of(share: F32, least: F32) -> F32 {
  (share - least) * 2.6 / min(share / least + 0.01, 1).sqrt()
}

// How many cells a place is from the middle of the nearest edge that two grains share, up to 2.
pub fn distance_to_contact(place: Vec2, a: i32, b: i32, owners: [i32]) -> F32 {
  nearby = owners_around(place, owners)
  corner = vec2(F32(first_around(place.x)), F32(first_around(place.y)))
  var distance: F32 = 2
  for line in 0..span {
    for step in 1..span {
      edge = vec2(F32(step), F32(line) + 0.5)
      if are_both(nearby[line * span + step - 1], nearby[line * span + step], a, b) {
        distance = min(distance, (corner + edge - place).length())
      }

      if are_both(nearby[(step - 1) * span + line], nearby[step * span + line], a, b) {
        distance = min(distance, (corner + vec2(edge.y, edge.x) - place).length())
      }
    }
  }

  distance
}

fn are_both(one: i32, other: i32, a: i32, b: i32) -> Bool {
  (one == a and other == b) or (one == b and other == a)
}

// The first of the five columns or rows that a pixel looks at.
fn first_around(position: F32) -> Int { position.to_int_clamped(0, slide.width - 1) - 2 }

// Beyond the edge of the slide, its outermost cells are repeated.
fn owners_around(place: Vec2, owners: [i32]) -> [i32; span * span] {
  claim if owners.size == slide.cell_count {
    every owner in result { is_close_to(place, owner, owners) }
  }

  (left, top) = (first_around(place.x), first_around(place.y))
  var nearby = [i32(no_grain); span * span]
  for index in 0..span * span {
    column = (left + index % span).clamp(0, slide.width - 1)
    row = (top + index / span).clamp(0, slide.width - 1)
    nearby[index] = owners.get(row * slide.width + column) else no_grain
  }

  nearby
}

// How much each of five cells in a row counts at a position in the middle one. They add up to 1.
fn weights(position: F32) -> [F32; span] {
  var shares = [F32(0); span], sum: F32 = 0
  for index in 0..span {
    distance = (F32(index) - 1.5 - fract(position)) / 2.5
    shares[index] = (1 - distance * distance).powi(2)
    sum += shares[index]
  }

  for edit share in shares { share /= sum }
  shares
}

// The oldest grain that's younger than this one, if there is one.
fn next_after(owner: i32, nearby: [i32; span * span]) -> i32? {
  var next = i32.max_value()
  for other in nearby {
    if other > owner { next = min(next, other) }
  }

  if next == i32.max_value() { none } else { next }
}
