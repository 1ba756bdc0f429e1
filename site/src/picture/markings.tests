// How much the lattice twists to and fro along a line of twenty cells.
fn twisting(mineral: Mineral, heading: Vec2, luck: F32) -> F32 {
  twists =
    List.filled_by(100, step => of(mineral, heading * (F32(step) * 0.2 - 10) + 1, 5, luck).twist)
  var sum: F32 = 0
  for step in 1..twists.size { sum += (twists[step] - twists[step - 1]).abs() }
  sum
}

test "plagioclase is striped along its length, microcline both ways, and quartz not at all" {
  (along, across) = (vec2(1, 0), vec2(0, 1))
  luck: F32 = each(0.1, 0.5, 0.9)
  expect twisting(:plagioclase, along, luck) < 0.7 and twisting(:plagioclase, across, luck) > 1.3
  expect twisting(:microcline, along, luck) > 1.3 and twisting(:microcline, across, luck) > 1.3
  expect twisting(:quartz, along, luck) < 0.7 and twisting(:quartz, across, luck) < 0.7
}
