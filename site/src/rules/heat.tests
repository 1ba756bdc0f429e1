import shading { vec2 }
import ../helpers { cell_at }

fn Heat.near(self, x: F32, y: F32) -> Int { @at(slide.cell_at(vec2(x, y))) }

test "an even heat is the same in every cell" (cell: Cell) { expect Heat(900).at(cell) == 900 }

test "on a steady slope, each cell has the temperature of its own middle" {
  // This rises by 1 degree a cell to the right, and by 2 a cell downward.
  slope = Heat {
    degrees: List.filled_by(slide.parcel_count, parcel => {
      middle = slide.middle_of_parcel(parcel)
      500.5 + middle.x + 2 * middle.y
    }),
  }

  for (x, y) in [(6, 6), (17, 18), (100, 251), (251, 100), (377, 377)] {
    expect slope.at(cell_at(x, y)) == 502 + x + 2 * y
  }

  // Beyond the outer parcels' middles, it's level.
  expect slope.at(0) == 519 and slope.at(383) == 891 and slope.at(cell_at(383, 383)) == 1635
}

test "a jet cools where it's aimed, and not across the slide" {
  var heat = Heat(1000)
  heat.blow(vec2(102, 258), 40, 0.5, _ => 600)
  expect 800 <= heat.near(102, 258) < 805
  expect heat.near(258, 102) == 1000
}

test "the temperature has no steps at a parcel's edge" {
  var heat = Heat(1000)
  heat.blow(slide.center, 40, 1, _ => 600)
  for x in 1..slide.width {
    expect (heat.near(F32(x), 190) - heat.near(F32(x - 1), 190)).abs() <= 10
  }
}

test "a cold spot spreads, and the average stays the same" {
  var heat = Heat(1000)
  heat.blow(slide.center, 12, 1, _ => 600)
  before = heat
  for _ in 0..40 { heat.conduct(0.1) }
  expect heat.near(192, 192) > before.near(192, 192)
  expect heat.near(230, 192) < before.near(230, 192)
  expect (heat.average() - before.average()).abs() < 0.1
}

test "the average leaves out the corners, where there's no melt" {
  expect Heat {
    degrees: slide.is_poured.map(has_melt => if has_melt { F32(900) } else { 500 }),
  }.average() == 900
}

test "cooling stops at 500 degrees" {
  var heat = Heat(530)
  heat.cool_by(20)
  expect heat.average() == 510
  heat.cool_by(20)
  expect heat.average() == 500
}
