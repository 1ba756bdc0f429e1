import ../rules/ingredients { Amounts }

const corner: Cell = 198 * 384 + 198

// A square of quartz, five cells each way. Its range ends at 710 degrees.
fn square() -> Rock {
  var rock = Rock(Amounts { silica: 1000 })
  expect rock.start(:quartz, corner, Heat(700))
  for index in 1..25 {
    expect rock.grow(0, corner + index / 5 * 384 + index % 5, Heat(700))
  }

  rock
}

// The cells that are proposed at any time in five seconds, if none of them is really melted.
fn proposed_at(degrees: F32) -> Set<Cell> {
  var rock = square(), cells = Set<Cell>()
  for _ in 0..100 {
    rock.advance_clock()
    for cell in propose(rock, Heat(degrees)) { cells.add(cell) }
  }

  cells
}

test "a grain lasts at 25 degrees above its range, and wears away beyond that" {
  expect proposed_at(735).is_empty()
  expect not proposed_at(745).is_empty()
}

test "however hot it is, a grain melts only at its edge" {
  cells = proposed_at(1300)
  expect cells.size == 16
  for index in 0..9 {
    expect not cells.has(corner + (1 + index / 3) * 384 + 1 + index % 3)
  }
}
