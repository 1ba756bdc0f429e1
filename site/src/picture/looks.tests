import math { pi }
import shading { vec2 }

// A grain whose length runs along x.
fn lying_flat(mineral: Mineral) -> Look {
  typical = properties(mineral)
  Look {
    mineral,
    luck: 0.5,
    facets: Facets { center: Vec2.zero(), angle: 0, faces: [vec2(1, 0); 4] },
    reach: 20,
    birefringence: typical.birefringence,
    slow_angle: 0,
    along: srgb(typical.along),
    across: srgb(typical.across),
  }
}

fn greens_across(look: Look, filters: optics.Filters, angle: F32) -> List<F32> {
  light = Light { filters, angle, microns: 30 }
  List.filled_by(40, step => look.color_at(vec2(1, F32(step) / 2), 2, light).g)
}

test "one set of plagioclase's twins goes dark while the other is bright" {
  greens = greens_across(lying_flat(:plagioclase), :crossed, 0.33)
  expect greens.count(green => green < 0.1) > 8 and greens.count(green => green > 0.5) > 8
}

test "through one filter, biotite is darkest when it lies along the light's direction" {
  biotite = lying_flat(:biotite)
  expect greens_across(biotite, :plain, 0).all(green => green < 0.1)
  expect greens_across(biotite, :plain, pi / 2).count(green => green > 0.5) > 25
}
