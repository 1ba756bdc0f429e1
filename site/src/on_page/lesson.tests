// README.md's first lesson, step by step.
import test_tabs { css, wait }
import ./helpers { canvas, caption_of, open_unlit }

with test_tabs

test "the first lesson works as it's shown" {
  set_time_limit(4m)
  tab = open_unlit()
  tab.resize(800, 480)
  tab.click("Granite")
  wait(500ms)
  expect tab.texts(css(".share")) == List.filled(8, "0%")

  tab.point_at(canvas, 200.0, 200.0)
  tab.pointer_down()
  wait(3s)
  tab.pointer_up()
  expect tab.count(css(".absent")) < 8
  tab.click("Fast")
  wait(30s)
  expect caption_of(tab).starts_with("You've made granite, with ")

  tab.point_at(canvas, 392.0, 200.0)
  tab.pointer_down()
  angle = tab.value("Angle")
  tab.point_at(canvas, 335.0, 335.0)
  tab.pointer_up()
  expect tab.value("Angle") != angle and not tab.is_checked("Keep turning")

  for label in ["Ask me", "Hint", "Grain A"] {
    tab.click(label)
    wait(1s)
  }

  expect tab.has_text(css(".quiz p"), " began first.") and tab.has_text(css(".score"), " of 1")
  expect caption_of(tab).starts_with("Replaying the record: ")
  wait(9s)
  tab.click("Done")

  tab.click("Order of growth")
  expect tab.texts(css(".bars span")).first() == "Hornblende"
  expect tab.count(css(".evidence li")) == 1
}
