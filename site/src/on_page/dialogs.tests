// The field guide and the order of growth.
import test_tabs { BrowserTab, css, wait }
import ./helpers { open_unlit, solidify }

with test_tabs

// The times of the bars, and the lines of evidence.
fn read_order(tab: BrowserTab) -> (List<Text>, List<Text>) {
  wait(500ms)
  tab.click("Order of growth")
  expect tab.is_visible("Your evidence")
  read = (tab.texts(css(".bars small")), tab.texts(css(".evidence li")))
  tab.click("Close")
  read
}

test "the field guide has the recipes and the clues, and its account adds up" {
  set_time_limit(2m)
  tab = open_unlit()
  wait(1s)
  tab.click("Field guide")
  expect tab.texts(css(".entries td")).chunks(5).map(row => row[..4].join(" | ")) == [
    "Olivine | 4 Si + 8 Fe | 1,180 to 950 °C | 16% Fe",
    "Augite | 6 Si + 3 Fe + 3 Na | 1,100 to 800 °C | 10% Fe",
    "Hornblende | 5 Si + 1 Al + 3 Fe + 2 Na + 1 H₂O | 1,020 to 720 °C | 6% Fe",
    "Biotite | 4 Si + 1 Al + 4 Fe + 1 K + 2 H₂O | 960 to 620 °C | 4% Fe",
    "Plagioclase | 7 Si + 3 Al + 2 Na | 900 to 580 °C | 5% Na",
    "Microcline | 8 Si + 2 Al + 2 K | 810 to 560 °C | 5% K",
    "Muscovite | 4 Si + 4 Al + 1 K + 3 H₂O | 780 to 560 °C | 10% Al",
    "Quartz | 12 Si | 710 to 540 °C | 45% Si",
  ]

  expect tab.texts(css(".clues strong")).map(title => Text(title.trim()))
    == ["A face.", "An inclusion.", "Why shapes can mislead."]

  units = tab.texts(css(".accounts td")).filter_map(text => text.replace(",", "").to_int())
  expect units.size == 18 and units[2] * 14 == units[5] * 63
  for row in units.chunks(3) { expect row[1] > 0 and row[0] + row[1] == row[2] }

  // The dark minerals have taken most of the iron by now, and little of anything else.
  expect units.chunks(3).map(row => row[0] > row[1]) == [true, true, false, true, true, true]

  // The bars for what's left in the melt give the same account.
  bars = tab.texts(css(".leftovers li"))
  for index, row in units.chunks(3).list() {
    expect bars[index].ends_with(" {row[0] * 100 / row[2]}%")
  }

  tab.click("Close")
  expect tab.count(css("dialog")) == 0
}

test "the order of growth draws each mineral's times to its scale, on a phone and by keyboard too" {
  set_time_limit(4m)
  tab = open_unlit()
  tab.resize(each(320, 1280), 720)
  solidify(tab)
  tab.press_in("Order of growth", "enter")
  names = tab.texts(css(".bars span"))
  expect names == ["Hornblende", "Biotite", "Plagioclase", "Microcline", "Muscovite", "Quartz"]
  expect tab.texts(css(".scale span")) == ["0", "10", "20", "30", "40", "50"]
  labels = tab.bounding_boxes(css(".scale span")).map(box => box.x + box.width / 2.0)
  bars = tab.bounding_boxes(css(".bars i"))
  for index, words in tab.texts(css(".bars small")) {
    [from, "to", to, "s"] = words.words().list() else panic("a bar has both times")
    for (time, x) in [(from, bars[index].x), (to, bars[index].x + bars[index].width)] {
      seconds = time.to_float() else panic("it's a number")
      expect (labels[0] + (labels[5] - labels[0]) * seconds / 50.0 - x).abs() < 1.0
    }
  }

  expect not tab.overflows_horizontally(css("dialog"))
  expect tab.bounding_box(css("dialog")).x >= 0.0
  tab.press("escape")
  expect tab.count(css("dialog")) == 0 and tab.is_focused("Order of growth")

  tab.click("Hold")
  tab.click("Granite")
  wait(500ms)
  tab.click("Order of growth")
  expect tab.is_visible("There are no grains on the slide.") and tab.count(css(".bars")) == 0
}

test "the evidence gains a line only with an answer, and the quiz leaves the chart alone" {
  set_time_limit(4m)
  tab = open_unlit()
  solidify(tab)
  (times, lines) = read_order(tab)
  expect times.size == 6 and lines.is_empty()
  tab.click("Ask me")
  expect read_order(tab) == (times, lines)

  // This is read while the replay has the slide wound back.
  tab.click("Grain A")
  (replayed, answered) = read_order(tab)
  first = tab.texts(css(".first span"))[0]
  second = tab.texts(css(".candidate span")).filter(name => name != first)[0]
  expect replayed == times and answered == ["{first} before {second.lower_ascii()}: 1, after: 0"]

  tab.click("Hold")
  tab.click("Pour this mix")
  expect read_order(tab) is ([], [])
}
