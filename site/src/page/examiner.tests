import ../rules/heat { Heat }
import ../rules/ingredients { Amounts }
import ../rules/minerals { Mineral }
import ../rules/rock { Rock }

fn lesson_for(first: Mineral, second: Mineral) -> Text {
  (cell, warmth) = (198 * 384 + 198, Heat(700))
  var pair = Rock(Amounts { silica: 80, alumina: 10, potash: 10 })
  expect pair.start(first, cell, warmth)
  pair.advance_clock()
  expect pair.start(second, cell + 1, warmth)
  lesson(question.ask(pair, cell + 1, :left) else panic("the two grains touch"))
}

test "the lesson says whether the order was the usual one" {
  expect lesson_for(:microcline, :quartz) == "Microcline can start in a hotter melt than quartz."
  expect lesson_for(:quartz, :microcline)
    == "That's unusual, since microcline can start in a hotter melt."
  expect lesson_for(:quartz, :quartz).starts_with("They're the same mineral")
}
