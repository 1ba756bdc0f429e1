// Turning the filters, and fingers that share the ring and the slide.
import test_tabs { BrowserTab, css, open_blank_tab, wait }
import ./helpers {
  canvas, count_changes, develop, is_colorful, open_lab, open_unlit, picture_with, solidify,
}

with test_tabs

fn average_degrees(tab: BrowserTab) -> Int {
  tab.texts(css(".degrees"))[0].cut(' ').0.replace(",", "").to_int() else panic("it's a number")
}

test "grains flash as the filters turn, and look the same after a quarter turn" {
  set_time_limit(8m)
  tab = open_lab()
  solidify(tab)
  first = picture_with(tab, "Crossed", 10)
  expect count_changes(first, picture_with(tab, "Crossed", 55)) > 30
  expect count_changes(first, picture_with(tab, "Crossed", 100)) == 0

  // Most of a granite is clear through one filter and gray through two, unless it's tinted or
  // thick.
  expect picture_with(tab, "One filter", 10).count(color => color.b > 170) > 24
  expect first.count(color => color.b > 170) < 24 and first.count(is_colorful) < 18
  expect picture_with(tab, "Tint plate", 10).count(is_colorful) > 35
  tab.type("Thickness", "90")
  expect tab.is_visible("90 µm")
  expect picture_with(tab, "Crossed", 10).count(is_colorful) > 24
}

test "dragging the ring turns its arrow and the filters, which then stay put" {
  set_time_limit(8m)
  tab = open_lab()
  wait(1s)
  expect tab.value("Angle") != "0"
  tab.type("Angle", "0")
  tab.point_at(canvas, 392.0, 200.0)
  tab.pointer_down()
  tab.point_at(canvas, 335.0, 335.0)
  tab.pointer_up()
  develop(tab)
  expect tab.is_visible("45°") and not tab.is_checked("Keep turning")
  expect is_colorful(tab.color_at(canvas, 334.0, 334.0))
  expect not is_colorful(tab.color_at(canvas, 334.0, 65.0))
}

test "in a browser that asks for reduced motion, the filters don't turn until they're switched on" {
  set_time_limit(2m)
  tab = open_blank_tab()
  tab.set_reduced_motion(true)
  tab.set_frame_rate(4)
  tab.visit("/")
  wait(2s)
  expect not tab.is_checked("Keep turning") and tab.is_visible("0°")
  tab.click("Keep turning")
  wait(2s)
  expect tab.is_visible("20°")
}

test "a finger on the slide doesn't spin the filters while another rests on the ring" {
  set_time_limit(2m)
  tab = open_unlit()
  tab.resize(800, 480)
  tab.type("Angle", "1")
  tab.finger_down(canvas, 392.0, 200.0, finger: 1)
  tab.finger_down(canvas, 200.0, 250.0, finger: 2)
  wait(500ms)
  expect tab.value("Angle") == "1"
}

// The second finger moves toward the middle, which by itself turns nothing.
test "a finger keeps its hold on the ring or the slide, wherever another comes and goes" {
  set_time_limit(4m)
  (holds_ring, other_on_ring) = (each(true, false), each(true, false))
  tab = open_unlit()
  tab.resize(800, 480)
  tab.click("Hold")
  tab.type("Angle", "1")
  tab.finger_down(canvas, if holds_ring { 392.0 } else { 300.0 }, 200.0, finger: 1)
  tab.finger_down(canvas, 200.0, if other_on_ring { 8.0 } else { 100.0 }, finger: 2)
  tab.finger_move(canvas, 200.0, 150.0, finger: 2)
  wait(500ms)
  tab.finger_up(finger: 2)
  wait(500ms)
  before = average_degrees(tab)
  wait(1s)
  expect (average_degrees(tab) < before - 1) == not holds_ring

  tab.finger_move(canvas, 300.0, 300.0, finger: 1)
  tab.finger_up(finger: 1)
  wait(500ms)
  expect tab.value("Angle") == if holds_ring { "46" } else { "1" }
  released = average_degrees(tab)
  wait(1s)
  expect average_degrees(tab) == released
}
