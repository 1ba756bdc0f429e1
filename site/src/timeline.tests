import ./census { Census }
import ./helpers { cell_at, melt_all_quartz, poured, slowly_cooled }
import ./page/caption { time_of }
import ./rules/heat { Heat }
import ./rules/ingredients { Amounts }

fn chart_of(rock: Rock) -> List<Text> {
  bars_of(rock).map(bar => "{bar.mineral.name} {time_of(bar.from)} to {time_of(bar.to)}")
}

test "a granite's bars follow the record, lose quartz to the torch, and go with a new melt" {
  set_time_limit(4m)
  var world = slowly_cooled(:granite)
  expect chart_of(world.magma.rock) == [
    "hornblende 1.00 s to 22.25 s",
    "biotite 13.45 s to 80.90 s",
    "plagioclase 26.30 s to 88.65 s",
    "microcline 45.15 s to 89.90 s",
    "muscovite 49.10 s to 91.50 s",
    "quartz 62.95 s to 97.10 s",
  ]
  expect Scale(bars_of(world.magma.rock)).labels() == [0, 20, 40, 60, 80, 100]

  melt_all_quartz(edit world)
  left = bars_of(world.magma.rock)
  expect not left.is_empty() and not left.any(bar => bar.mineral is :quartz)
  expect bars_of(poured(:granite, 1).magma.rock).is_empty()
}

test "a gabbro's microcline has its bar, although its share is shown as 0%" {
  set_time_limit(2m)
  magma = slowly_cooled(:gabbro).magma
  expect Census(magma).percent([:microcline]) == 0
  expect chart_of(magma.rock) == [
    "olivine 1.00 s to 24.15 s",
    "augite 17.25 s to 77.10 s",
    "plagioclase 57.35 s to 113.45 s",
    "microcline 93.10 s to 124.70 s",
  ]
}

test "a bar starts with its earliest grain that has a cell, and ties go in the range chart's order" {
  (cell, warm, hot) = (cell_at(194, 198), Heat(700), Heat(900))
  var rock = Rock(Amounts { silica: 800, alumina: 100, potash: 100 })
  expect rock.start(:quartz, cell, warm) and rock.start(:microcline, cell + 3, warm)
  rock.advance_clock()
  expect rock.start(:quartz, cell + 6, warm)
  rock.advance_clock()
  expect rock.grow(0, cell + 1, warm)
  expect chart_of(rock) == ["microcline 0.00 s to 0.00 s", "quartz 0.00 s to 0.10 s"]

  // A grain that has lost its first cell still began when it did.
  expect rock.melt(cell, hot) and rock.melt(cell + 3, hot)
  expect chart_of(rock) == ["quartz 0.00 s to 0.10 s"]
  expect rock.melt(cell + 1, hot)
  expect chart_of(rock) == ["quartz 0.05 s to 0.05 s"]
}

test "a scale has a few round labels, and room for any bar" (from: u32, length: u32) {
  bar = Bar { mineral: :quartz, from, to: Int(from) + length }
  scale = Scale([bar])
  expect 0.0 <= scale.percent_across(bar.from) <= scale.percent_across(bar.to) <= 100.0
  expect 2 <= scale.labels().size <= 7 and scale.labels().all(label => label % scale.step == 0)
  expect scale.percent_across(scale.labels()[0] * 20) == 0.0
  expect scale.percent_across(scale.labels()[scale.steps] * 20) == 100.0
}
