// Mixing and pouring a melt, and the rock that it makes.
import test_tabs { css, wait }
import ./helpers { caption_of, open_unlit }

with test_tabs

test "a new mix is poured only when asked, and starts as all melt" {
  set_time_limit(2m)
  tab = open_unlit()
  tab.click("Hold")
  tab.type("Iron, magnesia", "32")
  wait(1s)
  expect tab.texts(css(".making .slider span")) == ["50%", "11%", "26%", "5%", "4%", "4%"]
  expect tab.is_visible("890 °C")

  tab.click("Pour this mix")
  wait(1s)
  expect tab.is_visible("1,185 °C")
  expect tab.texts(css(".share")) == List.filled(8, "0%")
  expect tab.texts(css(".leftovers li"))
    == ["Si 100%", "Al 100%", "Fe 100%", "Na 100%", "K 100%", "H₂O 100%"]
}

test "each ready-made mix is poured at its own temperature" {
  set_time_limit(2m)
  tab = open_unlit()
  tab.click("Hold")
  for (mix, degrees) in [
    ("Granite", 1025), ("Pegmatite", 905), ("Diorite", 1025), ("Gabbro", 1185),
  ] {
    tab.click(mix)
    wait(500ms)
    expect tab.texts(css(".degrees")) == ["{degrees.with_commas()} °C"]
  }
}

test "pure silica becomes all quartz, which leaves one unit in thirteen" {
  set_time_limit(8m)
  tab = open_unlit()
  for label in ["Alumina", "Iron, magnesia", "Soda, lime", "Potash", "Water"] {
    tab.type(label, "0")
  }

  tab.type("Silica", "72")
  tab.click("Pour this mix")
  wait(45s)
  expect tab.texts(css(".share")) == ["0%", "0%", "0%", "0%", "0%", "0%", "0%", "100%"]
  expect tab.is_visible("Si 7%") and tab.is_visible("500 °C")
  expect caption_of(tab).contains("You've made quartzolite")
}

test "a gabbro without its soda is named for the quartz and olivine in its chart" {
  set_time_limit(8m)
  tab = open_unlit()
  tab.click("Gabbro")
  tab.type("Soda, lime", "0")
  tab.click("Pour this mix")
  wait(135s)
  expect tab.texts(css(".share")) == ["27%", "0%", "0%", "0%", "0%", "1%", "0%", "56%"]
  expect caption_of(tab).contains("You've made a rock of quartz and olivine, with")

  // So long a name takes a third line on a small phone, which mustn't spill over the controls.
  tab.resize(320, 640)
  expect tab.bounding_box(css("figcaption")).height > 3.0 * 18.0
}
