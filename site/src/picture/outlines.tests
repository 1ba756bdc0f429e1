import random { Rng }
import shading { black }
import ../growth/facets { Facets }
import ../rules/minerals { Mineral }

// A square of cells on a slide that's otherwise melt. Its grains are numbered from the oldest.
data Patch { corner: Vec2, owners: List<i32>, looks: List<Look> = [] }

const patch_width = 14

// Some are at the edge of the slide.
fn Patch.new(edit rng: Rng) -> Patch {
  starts = [0, 100, slide.width - patch_width]
  corner = vec2(F32(starts[rng.below(3)]), F32(starts[rng.below(3)]))
  Patch { corner, owners: List.filled(slide.cell_count, i32(no_grain)) }
}

fn Patch.middles(self) -> List<Vec2> {
  List.filled_by(
    patch_width * patch_width,
    at => @corner + vec2(F32(at % patch_width), F32(at / patch_width)) + 0.5,
  )
}

fn Patch.any_place(self, edit rng: Rng) -> Vec2 {
  @corner + vec2(F32(rng.float()), F32(rng.float())) * (F32(patch_width) - 0.001)
}

fn Patch.owner_at(self, place: Vec2) -> i32 { @owners[slide.cell_at(place)] }

fn Patch.drawn_at(self, place: Vec2) -> Found { find(place, @owners, @looks) }

// Adds a grain, which takes the free cells that are inside its facets.
fn Patch.grow(edit self, center: Vec2, reach: F32, edit rng: Rng) {
  mineral = Mineral.all[rng.below(8)]
  facets = Facets(mineral, center, edit rng)
  for middle in @middles() {
    if @owner_at(middle) == no_grain and facets.reach_to(middle) <= reach {
      @owners[slide.cell_at(middle)] = i32(@looks.size)
    }
  }

  @looks.push(Look {
    mineral,
    luck: 0,
    facets,
    reach,
    birefringence: 0,
    slow_angle: 0,
    along: black,
    across: black,
  })
}

// Fills the rest with grains from one cell to a few dozen, and leaves a few cells of melt.
fn Patch.crowd(edit self, edit rng: Rng) {
  var centers = @middles()
  rng.shuffle(edit centers)
  largest = [0.0, 1.0, 2.0, 4.0][rng.below(4)]
  for center in centers[rng.below(4)..] {
    if @owner_at(center) == no_grain { @grow(center, F32(rng.float() * largest), edit rng) }
  }
}

fn crowded(edit rng: Rng) -> Patch {
  var patch = Patch(edit rng)
  patch.crowd(edit rng)
  patch
}

test "however crowded the grains, whatever is drawn at a place has a cell within two of it" (
  random_seed: u32,
) {
  var rng = random.new(random_seed)
  patch = crowded(edit rng)
  for _ in 0..200 {
    place = patch.any_place(edit rng)
    near = List.filled_by(25, at => patch.owner_at(place + vec2(F32(at % 5 - 2), F32(at / 5 - 2))))
    expect near.has(patch.drawn_at(place).owner)
  }
}

// The shader looks at different cells on either side of a cell's edge, so a step would be there.
test "the picture never jumps at a cell's edge, and a boundary there has its dark line" (
  random_seed: u32,
) {
  var rng = random.new(random_seed)
  patch = crowded(edit rng)
  for middle in patch.middles() {
    along = F32(rng.float()) - 0.5
    for (offset, step) in [(vec2(0.5, along), vec2(0.001, 0)), (vec2(along, 0.5), vec2(0, 0.001))] {
      if max(middle.x, middle.y) > F32(slide.width - 1) { continue }
      before = patch.drawn_at(middle + offset - step)
      after = patch.drawn_at(middle + offset + step)
      expect (before.edge - after.edge).abs() < 0.1
      expect before.owner == after.owner or before.edge + after.edge < 0.1
    }
  }
}

test "a face stays straight, whether there's melt or a crowd of later grains beyond it" (
  random_seed: u32,
  is_crowded: Bool,
) {
  var rng = random.new(random_seed)
  var patch = Patch(edit rng)
  patch.grow(patch.corner + 7.5, 2 + F32(rng.float()), edit rng)
  if is_crowded { patch.crowd(edit rng) }
  first = patch.looks[0]
  for _ in 0..300 {
    place = patch.any_place(edit rng)
    depth = first.facets.depth_at(place, first.reach)
    if depth < 0 { expect patch.drawn_at(place).owner != 0 }
    if depth > 0.5 { expect patch.drawn_at(place).owner == 0 }
  }
}

test "even one cell of melt shows, unless it's inside a grain's facets" (random_seed: u32) {
  var rng = random.new(random_seed)
  patch = crowded(edit rng)
  for middle in patch.middles() {
    if patch.owner_at(middle) == no_grain
        and patch.looks.all(look => look.facets.depth_at(middle, look.reach) < 0) {
      expect patch.drawn_at(middle).owner == no_grain
    }
  }
}
