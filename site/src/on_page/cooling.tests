// The cold jet, the torch and how fast the slide cools.
import test_tabs { css, open_tab, wait }
import ./helpers { canvas, caption_of, colors_around, develop, is_glowing, open_lab, open_unlit }

with test_tabs

test "holding the pointer down sprays cold gas there, and dims the melt" {
  set_time_limit(8m)
  tab = open_lab()
  tab.click("Hold")
  tab.point_at(canvas, 120.0, 260.0)
  tab.pointer_down()
  develop(tab)
  expect colors_around(tab, 120, 260, 7).count(color => color.b > 70 and color.r > 90) > 5

  wait(4s)
  tab.pointer_up()
  develop(tab)
  expect colors_around(tab, 120, 260, 7).count(is_glowing) < 10
  expect colors_around(tab, 260, 120, 12).count(is_glowing) > 25
}

test "the torch melts the crystals under it to a yellow pool" {
  set_time_limit(8m)
  tab = open_lab()
  tab.click("Torch")
  tab.point_at(canvas, 120.0, 260.0)
  tab.pointer_down()
  wait(7s)
  tab.pointer_up()
  develop(tab)
  expect colors_around(tab, 120, 260, 5)
    .all(color => color.r > 200 and color.g > 140 and color.b < color.g)
  expect colors_around(tab, 260, 120, 12).count(color => color.g > 140) < 15
}

test "a quench lasts only until the next melt is poured" {
  set_time_limit(2m)
  tab = open_unlit()
  tab.click("Quench")
  wait(4s)
  expect caption_of(tab).contains("You've made volcanic glass")
  tab.click("Gabbro")
  wait(1s)
  expect tab.attribute("Slow", "aria-pressed") == "true" and tab.is_visible("1,180 °C")
}

test "a frame moves the slide on by a quarter of a second at most" {
  set_time_limit(2m)
  (frames_a_second, shown) = each((4, "985 °C"), (1, "1,135 °C"))
  tab = open_tab("/")
  tab.set_frame_rate(frames_a_second)
  tab.click("Hold")
  tab.click("Gabbro")
  wait(2s)
  tab.click("Fast")
  wait(10s)
  expect tab.texts(css(".degrees")) == [shown]
}
