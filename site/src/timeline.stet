// When each mineral on the slide grew, by the record.
import ./growth/magma { ticks_per_second }
import ./rules/minerals { Mineral }
import ./rules/rock { Rock, no_grain }

// These are ticks: when the earliest of its grains that still has a cell began, and when the latest
// of its cells set.
pub data Bar { mineral: Mineral, from: Int, to: Int }

pub fn bars_of(rock: Rock) -> List<Bar> {
  // Each cell's growth is within its mineral's bar.
  claim every cell, id in rock.owners {
    id == no_grain or any bar in result { bar.spans(cell, rock) }
  }

  // No bar is any longer than that, or is for a mineral that isn't there.
  claim every bar in result { bar.is_tight(rock) }

  // Each mineral has one at most. The earliest is first, and ties go in the range chart's order.
  claim every later in 0..result.size {
    every earlier in 0..later {
      (upper, lower) = (result[earlier], result[later])
      upper.mineral != lower.mineral
        and (upper.from < lower.from
          or (upper.from == lower.from and Int(upper.mineral) < Int(lower.mineral)))
    }
  }

  var bars: List<Bar?> = List.filled(Mineral.all.size, none)
  for cell, id in rock.owners {
    invariant every index, found in bars {
      if found is some(bar) { Int(bar.mineral) == index and bar.is_tight(rock) }
    }

    invariant every seen, owner in rock.owners[..cell] {
      owner == no_grain
        or (bars[Int(rock.grains[owner].birth.mineral)] is some(bar) and bar.spans(seen, rock))
    }

    if id == no_grain { continue }
    birth = rock.grains[id].birth
    if edit bars[Int(birth.mineral)] is some(bar) {
      bar.from = min(bar.from, birth.tick)
      bar.to = max(bar.to, rock.set_at[cell])
    } else {
      bars[Int(birth.mineral)] = Bar {
        mineral: birth.mineral,
        from: birth.tick,
        to: rock.set_at[cell],
      }
    }
  }

  present = bars.filter_map(bar => bar)
  prove every later in 0..present.size {
    every earlier in 0..later { Int(present[earlier].mineral) < Int(present[later].mineral) }
  }

  present.sorted_by(bar => (bar.from, Int(bar.mineral)))
}

spec fn Bar.has(self, cell: Int, rock: Rock) -> Bool {
  rock.owners[cell] != no_grain and rock.grains[rock.owners[cell]].birth.mineral == @mineral
}

spec fn Bar.spans(self, cell: Int, rock: Rock) -> Bool {
  @has(cell, rock)
    and @from <= rock.grains[rock.owners[cell]].birth.tick
    and rock.set_at[cell] <= @to
}

spec fn Bar.is_tight(self, rock: Rock) -> Bool {
  (any cell, id in rock.owners { @has(cell, rock) and rock.grains[id].birth.tick == @from })
    and any cell, tick in rock.set_at { @has(cell, rock) and tick == @to }
}

// So many labels still fit on a phone.
const most_steps = 6

// A scale of whole seconds, which has a label at its start and after each step.
pub data Scale { start: Int, step: Int, steps: Int }

// The finest scale in round numbers that covers the bars.
pub fn Scale.new(bars: [Bar]) -> Scale {
  first = bars.map(bar => bar.from).min() else 0
  last = bars.map(bar => bar.to).max() else 0
  var power = 1
  loop {
    for step in [power, 2 * power, 5 * power] {
      before = first / (step * ticks_per_second)
      steps = max(last.ceil_div(step * ticks_per_second) - before, 1)
      if steps <= most_steps { return Scale { start: before * step, step, steps } }
    }

    power *= 10
  }
}

pub fn Scale.labels(self) -> List<Int> {
  List.filled_by(@steps + 1, index => @start + index * @step)
}

pub fn Scale.percent_across(self, tick: Int) -> F64 {
  F64(tick - @start * ticks_per_second) * 100.0 / F64(@steps * @step * ticks_per_second)
}
