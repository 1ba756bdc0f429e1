// A question's letters, outlines, mark and replay, as they're shown on the slide.
import test_tabs { BrowserTab, TestColor, wait }
import ./helpers {
  canvas, caption_of, colors_around, count_changes, develop, difference, middle_of_letter, open_lab,
  open_unlit, picture_with, solidify, whole_slide,
}

with test_tabs

// The colors along a line from a grain's letter to the right.
fn colors_from_pin(tab: BrowserTab, letter: Str) -> List<TestColor> {
  (x, y) = middle_of_letter(tab, letter)
  last = tab.bounding_box(canvas).width - 1.0
  List.filled_by(100, step => tab.color_at(canvas, min(x + F64(step), last), y))
}

fn expect_letters_inside_their_outlines(tab: BrowserTab) {
  yellow = TestColor { r: 255, g: 211, b: 77 }
  blue = TestColor { r: 95, g: 227, b: 255 }
  for (letter, own) in [("A", yellow), ("B", blue)] {
    outline = colors_from_pin(tab, letter)
      .first_where(color => min(difference(color, yellow), difference(color, blue)) < 10)
    expect outline is some(color) and difference(color, own) < 10
  }
}

// A question's lens is centered on a place where its grains touch, unless that's near the ring.
fn is_contact_marked(tab: BrowserTab) -> Bool {
  colors_around(tab, 200, 200, 2)
    .any(color => difference(color, TestColor { r: 255, g: 61, b: 240 }) < 10)
}

test "a question's letters are inside their outlines, the rest is dim, and an answer is replayed" {
  set_time_limit(8m)
  tab = open_lab()
  solidify(tab)
  tab.click("Ask me")
  wait(2s)
  expect 28 < picture_with(tab, "One filter", 0).count(color => color.g < 130) < 48

  expect_letters_inside_their_outlines(tab)
  expect not is_contact_marked(tab)
  tab.click("Hint")
  develop(tab)
  expect is_contact_marked(tab)

  // An answer winds the slide back to melt, and then it sets again.
  solid = whole_slide(tab)
  tab.click("Grain B")
  develop(tab)
  expect not is_contact_marked(tab)
  expect caption_of(tab).contains("Replaying the record: ")
  expect whole_slide(tab).count(color => color.r > color.g + 25 and color.b < 40) > 24
  wait(9s)
  develop(tab)
  expect count_changes(solid, whole_slide(tab)) == 0 and is_contact_marked(tab)

  tab.click("Next pair")
  wait(2s)
  develop(tab)
  expect not is_contact_marked(tab)
}

test "in a phone's window, upright or not, a quench's letters are inside their outlines" {
  set_time_limit(8m)
  tab = open_lab()
  (width, height) = each((360, 740), (640, 360))
  tab.resize(width, height)
  tab.click("Gabbro")
  wait(250ms)
  tab.click("Quench")
  wait(5s)
  for button in ["Ask me", "Next pair", "Next pair"] {
    tab.click(button)
    wait(2s)
    develop(tab)
    expect_letters_inside_their_outlines(tab)
  }
}

test "on a phone, neither letter covers the other, even on a quench's small grains" {
  set_time_limit(4m)
  tab = open_unlit()
  tab.resize(360, 740)
  tab.click("Granite")
  wait(500ms)
  tab.click("Quench")
  wait(4s)
  tab.click("Ask me")
  for _ in 0..4 {
    wait(2s)
    (a, b) = (tab.bounding_box("Grain A"), tab.bounding_box("Grain B"))
    expect (a.x - b.x).hypot(a.y - b.y) > a.width
    tab.click("Next pair")
  }
}
