import ../helpers { cell_at }
import ../rules/ingredients { Amounts }

fn in_square(across: Int, down: Int) -> Cell { cell_at(198 + across, 198 + down) }

// A square of quartz, five cells each way. Its range ends at 710 degrees.
fn square() -> Rock {
  var rock = Rock(Amounts { silica: 1000 })
  expect rock.start(:quartz, in_square(0, 0), Heat(700))
  for index in 1..25 {
    expect rock.grow(0, in_square(index % 5, index / 5), Heat(700))
  }

  rock
}

// The cells that are proposed at any time in five seconds, if none of them is really melted.
fn proposed_at(degrees: F32) -> Set<Cell> {
  var rock = square(), cells = Set<Cell>()
  for _ in 0..100 {
    rock.advance_clock()
    for cell in propose(rock, Heat(degrees)) { cells.add(cell) }
  }

  cells
}

test "a grain lasts at 25 degrees above its range, and wears away beyond that" {
  expect proposed_at(735).is_empty()
  expect not proposed_at(745).is_empty()
}

test "however hot it is, a grain melts only at its edge" {
  cells = proposed_at(1300)
  expect cells.size == 16
  for index in 0..9 {
    expect not cells.has(in_square(1 + index % 3, 1 + index / 3))
  }
}
