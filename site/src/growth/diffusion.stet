// Ingredients seep from richer melt toward poorer, so a crystal draws on its neighborhood.
import ../rules/ingredients { Amounts }
import ../rules/rock { Rock }
import ../rules/slide

// The borders take turns, which makes each tick cheaper.
const turns = 3

pub fn step(edit rock: Rock) {
  claim rock.differs_only_in_melt(old rock)

  for index in rock.tick % turns..slide.borders.size by turns {
    (a, b) = slide.borders[index]
    if rock.pools[a] == rock.pools[b] { continue }
    (there, back) = (surplus(rock.pools[a], rock.pools[b]), surplus(rock.pools[b], rock.pools[a]))
    rock.move_melt(a, b, there)
    rock.move_melt(b, a, back)
  }
}

// What `pool` would have to give up for both to have the same proportions, rounded down.
fn surplus(pool: Amounts, other: Amounts) -> Amounts {
  (size, other_size) = (pool.total(), other.total())
  Amounts.by(ingredient => {
    excess = pool.of(ingredient) * other_size - other.of(ingredient) * size
    max(excess, 0) / max(size + other_size, 1)
  })
}

expect surplus(Amounts { silica: 80, iron: 20 }, Amounts { silica: 100 }) == Amounts { iron: 10 }
expect surplus(Amounts { silica: 80, iron: 20 }, Amounts { silica: 8, iron: 2 }) == Amounts {}
expect surplus(Amounts { silica: 80 }, Amounts {}) == Amounts {}
