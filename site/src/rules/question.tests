import ../helpers { cell_at }
import ./heat { Heat }
import ./ingredients { Amounts }

const middle = cell_at(198, 198)

// Quartz usually comes after microcline, but here it starts first, on the left.
fn quartz_then_microcline(ticks_between: Int) -> Rock {
  var rock = Rock(Amounts { silica: 80, alumina: 10, potash: 10 })
  expect rock.start(:quartz, middle, Heat(700))
  for _ in 0..ticks_between { rock.advance_clock() }
  expect rock.start(:microcline, middle + 1, Heat(800))
  rock
}

test "the answer comes from the history, and not from the usual order or the temperature" {
  rock = quartz_then_microcline(1)
  expect ask(rock, middle, :right)?.answer() == :a
  expect ask(rock, middle + 1, :left)?.answer() == :b
}

test "there's no question about a tie, or about a grain and the melt" {
  expect ask(quartz_then_microcline(0), middle, :right) is none
  expect ask(quartz_then_microcline(1), middle, :left) is none
}
