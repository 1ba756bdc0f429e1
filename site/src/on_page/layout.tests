// The page fits its window, and the keyboard's focus stays in sight.
import test_tabs { BrowserTab, css, wait }
import ./helpers { canvas, open_unlit }

with test_tabs

fn is_focus_showing(tab: BrowserTab) -> Bool {
  not tab.bounding_box(css(":focus")).overlaps(tab.bounding_box(css(".microscope")))
}

test "the page fits a phone" {
  set_time_limit(2m)
  tab = open_unlit()
  tab.resize(360, 740)
  wait(1s)
  expect not tab.overflows_horizontally(css("html")) and tab.bounding_box(canvas).width > 300.0
}

test "in a narrow window, Shift+Tab from the quiz doesn't hide the focus behind the microscope" {
  set_time_limit(2m)
  tab = open_unlit()
  tab.resize(360, 740)
  wait(500ms)
  tab.focus("Ask me")
  for _ in 0..7 { tab.press("shift+tab") }
  expect tab.is_focused("Field guide") and is_focus_showing(tab)
}

test "every control shows when the keyboard reaches it, in either direction and any layout" {
  set_time_limit(4m)
  tab = open_unlit()
  (width, height) = each((320, 640), (640, 360), (800, 480))
  tab.resize(width, height)
  wait(500ms)
  tab.focus("Granite")
  for (key, last) in [("tab", "Ask me"), ("shift+tab", "Granite")] {
    for _ in 1..tab.count(css(".panel button, .panel input")) {
      tab.press(key)
      expect is_focus_showing(tab) and tab.bounding_box(css(":focus")).y < F64(height)
    }

    expect tab.is_focused(last)
  }
}
