// What the microscope shows, as it's read back from the GPU.
import test_tabs { TestColor, css, wait }
import ./helpers {
  canvas, caption_of, colors_around, count_changes, develop, difference, is_colorful, open_lab,
  picture_with, solidify, whole_slide,
}

with test_tabs

// Whether a color is the right one, through one filter, for the thing that the caption names.
fn suits(color: TestColor, name: Str) -> Bool {
  match name {
    "Hornblende" => color.g > color.r and color.g > color.b + 15
    "Biotite" | "Glass" => color.r > color.g > color.b and color.r > color.b + 25
    "Microcline" => color.b > 170 and color.r > color.g + 4
    else => color.b > 170 and (color.r - color.g).abs() <= 4
  }
}

fn is_black(color: TestColor) -> Bool { difference(color, TestColor {}) < 60 }

test "each mineral is drawn where the caption says it is" {
  set_time_limit(8m)
  tab = open_lab()
  solidify(tab)
  colors = picture_with(tab, "One filter", 0)
  var seen = List<Text>()
  for index, color in colors {
    tab.point_at(canvas, F64(86 + index % 7 * 38), F64(86 + index / 7 * 38))
    wait(250ms)
    name = caption_of(tab).cut(',').0
    if suits(color, name) { seen.push(name) }
  }

  // The other points fall on the dark lines between grains.
  expect seen.size >= 35
  expect ["Hornblende", "Biotite", "Plagioclase", "Microcline", "Quartz"].all(
    name => seen.has(name)
  )
}

test "a crystal begins with a glint, and a gabbro's first ones are vivid" {
  set_time_limit(8m)
  tab = open_lab()
  tab.click("Gabbro")
  tab.click("Hold")
  develop(tab)
  expect whole_slide(tab).all(color => color.r > color.g > color.b)

  // So many seeds start in a quench that their glints are easy to find, while they're still specks.
  tab.click("Quench")
  wait(3s)
  develop(tab)
  glinting = whole_slide(tab) + colors_around(tab, 200, 200, 29) + colors_around(tab, 200, 200, 17)
  wait(3s)
  develop(tab)
  glassy = whole_slide(tab) + colors_around(tab, 200, 200, 29) + colors_around(tab, 200, 200, 17)
  expect glassy.count(is_black) > 100
  expect List.filled_by(glassy.size, at => glinting[at].b > 70 and is_black(glassy[at])).has(true)

  tab.click("Gabbro")
  tab.click("Fast")
  wait(13s)
  expect tab.texts(css(".share")).map(share => share != "0%")[..3] == [true, true, false]
  expect picture_with(tab, "Crossed", 0).count(color => is_colorful(color) and color.b > color.r)
    > 2
}

test "the magnifier shows the same rock three times as large, around where it's pressed" {
  set_time_limit(8m)
  tab = open_lab()
  solidify(tab)
  _ = picture_with(tab, "Tint plate", 0)
  before = colors_around(tab, 150, 230, 8)
  tab.click("Magnifier")
  tab.point_at(canvas, 150.5, 230.5)
  tab.pointer_down()
  tab.pointer_up()
  wait(2s)
  develop(tab)

  // The lines between grains stay fine, so the points on those do change.
  expect count_changes(before, colors_around(tab, 150, 230, 24)) < 20
  expect count_changes(before, colors_around(tab, 150, 230, 8)) > 35
}
