// The quiz's buttons keep their places, so a second click can't land on the wrong one.
import test_tabs { BoundingBox, BrowserTab, css, wait }
import ./helpers { grow_pegmatite, guess_line, open_unlit, solidify }

with test_tabs

// Where each of the quiz's buttons is, by its first word. "Next pair" counts as "Ask".
fn quiz_buttons(tab: BrowserTab) -> Map<Text, BoundingBox> {
  labels = tab.texts(css(".quiz button"))
  var places = Map<Text, BoundingBox>()
  for index, box in tab.bounding_boxes(css(".quiz button")) {
    places[labels[index].cut(' ').0.replace("Next", "Ask")] = box
  }

  expect places.size == labels.size
  places
}

test "a second click on Ask me doesn't answer the question that the first one opened" {
  set_time_limit(2m)
  tab = open_unlit()
  wait(1s)
  tab.point_at("Ask me", 40.0, 8.0)
  for _ in 0..2 {
    tab.pointer_down()
    tab.pointer_up()
    wait(250ms)
  }

  expect tab.count(css(".pin")) == 2 and tab.count(css(".score")) == 0
}

test "pressing one of the quiz's buttons never puts another in its place" {
  set_time_limit(4m)
  tab = open_unlit()
  tab.resize(each(320, 800, 1280), 1400)
  wait(1s)
  for pressed in ["Ask", "Hint", "Ask", "Done", "Ask", "Hint", "A", "Replay", "Ask", "B", "Done"] {
    place = quiz_buttons(tab).get(pressed) else panic("the button is showing")
    panel = tab.bounding_box(css(".quiz"))
    tab.point_at(css(".quiz"), place.x - panel.x + 20.0, place.y - panel.y + 10.0)
    tab.pointer_down()
    tab.pointer_up()
    wait(500ms)
    for name, box in quiz_buttons(tab) { expect name == pressed or not box.overlaps(place) }
  }

  expect tab.has_text(css(".score"), " of 2")
}

test "a hint names its kind of clue, lasts for one question, and moves no button" {
  set_time_limit(8m)
  hints = [
    "One has its own flat face along the marked line.",
    "One is mostly enclosed by the other.",
  ]
  tab = open_unlit()
  tab.resize(each(320, 1280), 720)
  solidify(tab)
  tab.press_in("Ask me", "enter")
  wait(500ms)
  tab.scroll_by(css(".quiz"), 0.0, 2000.0)
  wait(500ms)
  places = quiz_buttons(tab).values()
  for number in 0..4 {
    expect not hints.any(hint => tab.is_visible(hint)) and quiz_buttons(tab).values() == places
    tab.press_in("Hint", "enter")
    wait(500ms)
    expect tab.texts(css(".quiz p")) == [hints[number % 2]] and tab.is_focused("Hint")
    expect quiz_buttons(tab).values() == places

    tab.press_in(css(".candidate", text: "AOutlined in yellow"), "enter")
    wait(500ms)
    expect tab.has_text(
      css(".quiz p"),
      ["'s own flat faces.", " is mostly enclosed by "][number % 2],
    )
    expect not tab.is_visible("Hint") and quiz_buttons(tab).values() == places
    expect tab.has_text(css(".score"), " of {number + 1}")
    tab.press_in("Next pair", "enter")
    wait(500ms)
  }
}

test "on a phone, a guess's longer verdict moves no button either" {
  set_time_limit(4m)
  tab = open_unlit()
  tab.resize(320, 640)
  var heights = Set<Int>(), misled = 0
  for _ in 0..3 {
    grow_pegmatite(tab)
    tab.click("Ask me")
    for turn in 0..10 {
      wait(500ms)
      heights.add(tab.bounding_box(css("main")).height.to_int_clamped())
      misled += Int(tab.is_visible(guess_line) and tab.has_text(css(".quiz p"), "mislead"))
      tab.click(if turn % 2 == 0 { "Grain A" } else { "Next pair" })
    }
  }

  expect heights.size == 1 and misled > 0
}
