// Any mineral that's left out is at 0%.
fn name_of(figures: [(Mineral, Int)]) -> Text {
  var chart = List.filled(Mineral.all.size, 0)
  for (mineral, percent) in figures { chart[Int(mineral)] = percent }
  rock_name(chart)
}

test "a slide that's under half crystals is glass" {
  expect name_of([]) == "volcanic glass"
  expect name_of([(:augite, 49)]) == "volcanic glass"
  expect name_of([(:quartz, 49)]) == "volcanic glass"
  expect name_of([(:augite, 50)]) == "a rock of augite"
}

test "quartzolite's crystals are at least 90% quartz" {
  expect name_of([(:quartz, 65)]) == "quartzolite"
  expect name_of([(:quartz, 72), (:microcline, 8)]) == "quartzolite"
  expect name_of([(:quartz, 90), (:microcline, 11)]) == "quartz-rich granitoid"
}

test "peridotite's crystals are at least 40% olivine, and under 10% light minerals" {
  expect name_of([(:olivine, 32), (:augite, 48)]) == "peridotite"
  expect name_of([(:olivine, 32), (:augite, 49)]) == "a rock of augite and olivine"
  expect name_of([(:olivine, 73), (:plagioclase, 8)]) == "peridotite"
  expect name_of([(:olivine, 72), (:plagioclase, 8)]) == "gabbro"
  expect name_of([(:olivine, 72), (:microcline, 3), (:quartz, 5)]) == "a rock of olivine and quartz"
}

test "a rock with under 10% feldspar is named for its two commonest minerals" {
  expect name_of([(:muscovite, 73), (:microcline, 8)]) == "a rock of muscovite and microcline"
  expect name_of([(:muscovite, 72), (:microcline, 8)]) == "syenite"
  expect name_of([(:olivine, 27), (:microcline, 1), (:quartz, 56)])
    == "a rock of quartz and olivine"
}

test "minerals that tie are named in the chart's order" {
  expect name_of([(:augite, 30), (:biotite, 30), (:quartz, 30)]) == "a rock of augite and biotite"
  expect name_of([(:hornblende, 20), (:biotite, 20), (:quartz, 30)])
    == "a rock of quartz and hornblende"
}

test "granite's light minerals are from 20% to 60% quartz" {
  expect name_of([(:quartz, 19), (:plagioclase, 52), (:microcline, 29)]) == "monzonite"
  expect name_of([(:quartz, 10), (:microcline, 41), (:biotite, 49)]) == "syenite"
  expect name_of([(:quartz, 10), (:microcline, 40), (:biotite, 50)]) == "granite"
  expect name_of([(:quartz, 60), (:microcline, 40)]) == "granite"
  expect name_of([(:quartz, 61), (:microcline, 39)]) == "quartz-rich granitoid"
  expect name_of([(:quartz, 31), (:microcline, 20), (:biotite, 49)]) == "quartz-rich granitoid"
}

test "with quartz, the name changes where plagioclase is 65% and 90% of the feldspar" {
  expect name_of([(:quartz, 20), (:plagioclase, 51), (:microcline, 29)]) == "granite"
  expect name_of([(:quartz, 20), (:plagioclase, 52), (:microcline, 28)]) == "granodiorite"
  expect name_of([(:quartz, 20), (:plagioclase, 71), (:microcline, 8)]) == "granodiorite"
  expect name_of([(:quartz, 20), (:plagioclase, 72), (:microcline, 8)]) == "tonalite"
}

test "without quartz, the name changes where plagioclase is 35% and 65% of the feldspar" {
  expect name_of([(:plagioclase, 28), (:microcline, 53), (:biotite, 19)]) == "syenite"
  expect name_of([(:plagioclase, 28), (:microcline, 52), (:biotite, 20)]) == "monzonite"
  expect name_of([(:plagioclase, 52), (:microcline, 29), (:biotite, 19)]) == "monzonite"
  expect name_of([(:plagioclase, 52), (:microcline, 28), (:biotite, 20)]) == "diorite"
}

test "gabbro's crystals are at least 30% olivine and augite" {
  expect name_of([(:olivine, 10), (:augite, 14), (:plagioclase, 56)]) == "gabbro"
  expect name_of([(:olivine, 10), (:augite, 14), (:plagioclase, 57)]) == "diorite"
  expect name_of([(:hornblende, 50), (:plagioclase, 50)]) == "diorite"
}
