import test_tabs { BoundingBox, BrowserTab, TestColor, css, open_blank_tab, open_tab, wait }

with test_tabs

const canvas = css("canvas")

// A GPU that's drawn in software is slow, so these tests draw only when they call `develop`.
fn open_lab() -> BrowserTab {
  tab = open_blank_tab()
  tab.add_gpu()
  tab.resize(800, 480)
  tab.set_frame_rate(4)
  tab.visit("/")
  tab.set_gpu_drawing(false)
  tab
}

fn caption_of(tab: BrowserTab) -> Text {
  [caption] = tab.texts(css("figcaption")) else panic("there's one caption")
  caption
}

fn develop(tab: BrowserTab) {
  tab.set_gpu_drawing(true)
  wait(500ms)
  tab.set_gpu_drawing(false)
}

// The canvas is 400 pixels across. This reads a square of 49 points around one of them.
fn colors_around(tab: BrowserTab, x: Int, y: Int, spacing: Int) -> List<TestColor> {
  List.filled_by(
    49,
    index => tab.color_at(
      canvas,
      F64(x + (index % 7 - 3) * spacing),
      F64(y + (index / 7 - 3) * spacing),
    ),
  )
}

fn whole_slide(tab: BrowserTab) -> List<TestColor> { colors_around(tab, 200, 200, 38) }

fn is_glowing(color: TestColor) -> Bool { color.r > 90 and color.r > color.g + 40 and color.b < 70 }

test "the page opens on crystals in a glowing melt, inside a dark ring" {
  set_time_limit(8m)
  tab = open_lab()
  develop(tab)
  expect tab.bounding_box(canvas).width == 400.0
  expect 30 < whole_slide(tab).count(is_glowing) < 49
  expect tab.color_at(canvas, 200.0, 3.0).r < 70
}

test "holding the pointer down sprays cold gas there, and dims the melt" {
  set_time_limit(8m)
  tab = open_lab()
  tab.click("Hold")
  tab.point_at(canvas, 120.0, 260.0)
  tab.pointer_down()
  develop(tab)
  expect colors_around(tab, 120, 260, 7).count(color => color.b > 70 and color.r > 90) > 5

  wait(4s)
  tab.pointer_up()
  develop(tab)
  expect colors_around(tab, 120, 260, 7).count(is_glowing) < 10
  expect colors_around(tab, 260, 120, 12).count(is_glowing) > 25
}

test "the torch melts the crystals under it to a yellow pool" {
  set_time_limit(8m)
  tab = open_lab()
  tab.click("Torch")
  tab.point_at(canvas, 120.0, 260.0)
  tab.pointer_down()
  wait(7s)
  tab.pointer_up()
  develop(tab)
  expect colors_around(tab, 120, 260, 5)
    .all(color => color.r > 200 and color.g > 140 and color.b < color.g)
  expect colors_around(tab, 260, 120, 12).count(color => color.g > 140) < 15
}

fn solidify(tab: BrowserTab) {
  tab.click("Fast")
  wait(21s)
}

fn picture_with(tab: BrowserTab, filters: Str, degrees: Int) -> List<TestColor> {
  tab.click(filters)
  tab.type("Angle", "{degrees}")
  develop(tab)
  whole_slide(tab)
}

fn difference(a: TestColor, b: TestColor) -> Int {
  (a.r - b.r).abs() + (a.g - b.g).abs() + (a.b - b.b).abs()
}

fn count_changes(before: [TestColor], after: [TestColor]) -> Int {
  List
    .filled_by(before.size, index => difference(before[index], after[index]))
    .count(change => change > 20)
}

fn is_colorful(color: TestColor) -> Bool {
  max(color.r, max(color.g, color.b)) - min(color.r, min(color.g, color.b)) > 50
}

test "grains flash as the filters turn, and look the same after a quarter turn" {
  set_time_limit(8m)
  tab = open_lab()
  solidify(tab)
  first = picture_with(tab, "Crossed", 10)
  expect count_changes(first, picture_with(tab, "Crossed", 55)) > 30
  expect count_changes(first, picture_with(tab, "Crossed", 100)) == 0

  // Most of a granite is clear through one filter and gray through two, unless it's tinted or
  // thick.
  expect picture_with(tab, "One filter", 10).count(color => color.b > 170) > 24
  expect first.count(color => color.b > 170) < 24 and first.count(is_colorful) < 18
  expect picture_with(tab, "Tint plate", 10).count(is_colorful) > 35
  tab.type("Thickness", "90")
  expect tab.is_visible("90 µm")
  expect picture_with(tab, "Crossed", 10).count(is_colorful) > 24
}

// Whether a color is the right one, through one filter, for the thing that the caption names.
fn suits(color: TestColor, name: Str) -> Bool {
  match name {
    "Hornblende" => color.g > color.r and color.g > color.b + 15
    "Biotite" | "Glass" => color.r > color.g > color.b and color.r > color.b + 25
    "Microcline" => color.b > 170 and color.r > color.g + 4
    else => color.b > 170 and (color.r - color.g).abs() <= 4
  }
}

test "each mineral is drawn where the caption says it is" {
  set_time_limit(8m)
  tab = open_lab()
  solidify(tab)
  colors = picture_with(tab, "One filter", 0)
  var seen = List<Text>()
  for index, color in colors {
    tab.point_at(canvas, F64(86 + index % 7 * 38), F64(86 + index / 7 * 38))
    wait(250ms)
    name = caption_of(tab).cut(',').0
    if suits(color, name) { seen.push(name) }
  }

  // The other points fall on the dark lines between grains.
  expect seen.size >= 35
  expect ["Hornblende", "Biotite", "Plagioclase", "Microcline", "Quartz"].all(
    name => seen.has(name)
  )
}

test "a crystal begins with a glint, and a gabbro's first ones are vivid" {
  set_time_limit(8m)
  tab = open_lab()
  tab.click("Gabbro")
  tab.click("Hold")
  develop(tab)
  expect whole_slide(tab).all(color => color.r > color.g > color.b)

  // So many seeds start in a quench that their glints are easy to find, while they're still specks.
  tab.click("Quench")
  wait(3s)
  develop(tab)
  glinting = whole_slide(tab) + colors_around(tab, 200, 200, 29) + colors_around(tab, 200, 200, 17)
  wait(3s)
  develop(tab)
  glassy = whole_slide(tab) + colors_around(tab, 200, 200, 29) + colors_around(tab, 200, 200, 17)
  expect glassy.count(is_black) > 100
  expect List.filled_by(glassy.size, at => glinting[at].b > 70 and is_black(glassy[at])).has(true)

  tab.click("Gabbro")
  tab.click("Fast")
  wait(13s)
  expect tab.texts(css(".share")).map(share => share != "0%")[..3] == [true, true, false]
  expect picture_with(tab, "Crossed", 0).count(color => is_colorful(color) and color.b > color.r)
    > 2
}

fn is_black(color: TestColor) -> Bool { difference(color, TestColor {}) < 60 }

test "the magnifier shows the same rock three times as large, around where it's pressed" {
  set_time_limit(8m)
  tab = open_lab()
  solidify(tab)
  _ = picture_with(tab, "Tint plate", 0)
  before = colors_around(tab, 150, 230, 8)
  tab.click("Magnifier")
  tab.point_at(canvas, 150.5, 230.5)
  tab.pointer_down()
  tab.pointer_up()
  wait(2s)
  develop(tab)

  // The lines between grains stay fine, so the points on those do change.
  expect count_changes(before, colors_around(tab, 150, 230, 24)) < 20
  expect count_changes(before, colors_around(tab, 150, 230, 8)) > 35
}

test "dragging the ring turns its arrow and the filters, which then stay put" {
  set_time_limit(8m)
  tab = open_lab()
  wait(1s)
  expect tab.value("Angle") != "0"
  tab.type("Angle", "0")
  tab.point_at(canvas, 392.0, 200.0)
  tab.pointer_down()
  tab.point_at(canvas, 335.0, 335.0)
  tab.pointer_up()
  develop(tab)
  expect tab.is_visible("45°") and not tab.is_checked("Keep turning")
  expect is_colorful(tab.color_at(canvas, 334.0, 334.0))
  expect not is_colorful(tab.color_at(canvas, 334.0, 65.0))
}

// Where a letter's middle is on the canvas.
fn middle_of_letter(tab: BrowserTab, letter: Str) -> (F64, F64) {
  (pin, frame) = (tab.bounding_box("Grain {letter}"), tab.bounding_box(canvas))
  (pin.x + pin.width / 2.0 - frame.x, pin.y + pin.height / 2.0 - frame.y)
}

// The colors along a line from a grain's letter to the right.
fn colors_from_pin(tab: BrowserTab, letter: Str) -> List<TestColor> {
  (x, y) = middle_of_letter(tab, letter)
  last = tab.bounding_box(canvas).width - 1.0
  List.filled_by(100, step => tab.color_at(canvas, min(x + F64(step), last), y))
}

fn expect_letters_inside_their_outlines(tab: BrowserTab) {
  yellow = TestColor { r: 255, g: 211, b: 77 }
  blue = TestColor { r: 95, g: 227, b: 255 }
  for (letter, own) in [("A", yellow), ("B", blue)] {
    outline = colors_from_pin(tab, letter)
      .first_where(color => min(difference(color, yellow), difference(color, blue)) < 10)
    expect outline is some(color) and difference(color, own) < 10
  }
}

test "in a phone's window, upright or not, a quench's letters are inside their outlines" {
  set_time_limit(8m)
  tab = open_lab()
  (width, height) = each((360, 740), (640, 360))
  tab.resize(width, height)
  tab.click("Gabbro")
  wait(250ms)
  tab.click("Quench")
  wait(5s)
  for button in ["Ask me", "Next pair", "Next pair"] {
    tab.click(button)
    wait(2s)
    develop(tab)
    expect_letters_inside_their_outlines(tab)
  }
}

// A question's lens is centered on a place where its grains touch, unless that's near the ring.
fn is_contact_marked(tab: BrowserTab) -> Bool {
  colors_around(tab, 200, 200, 2)
    .any(color => difference(color, TestColor { r: 255, g: 61, b: 240 }) < 10)
}

test "a question's letters are inside their outlines, the rest is dim, and an answer is replayed" {
  set_time_limit(8m)
  tab = open_lab()
  solidify(tab)
  tab.click("Ask me")
  wait(2s)
  expect 28 < picture_with(tab, "One filter", 0).count(color => color.g < 130) < 48

  expect_letters_inside_their_outlines(tab)
  expect not is_contact_marked(tab)
  tab.click("Hint")
  develop(tab)
  expect is_contact_marked(tab)

  // An answer winds the slide back to melt, and then it sets again.
  solid = whole_slide(tab)
  tab.click("Grain B")
  develop(tab)
  expect not is_contact_marked(tab)
  expect caption_of(tab).contains("Replaying the record: ")
  expect whole_slide(tab).count(color => color.r > color.g + 25 and color.b < 40) > 24
  wait(9s)
  develop(tab)
  expect count_changes(solid, whole_slide(tab)) == 0 and is_contact_marked(tab)

  tab.click("Next pair")
  wait(2s)
  develop(tab)
  expect not is_contact_marked(tab)
}

test "the picture comes back after the GPU is lost" {
  set_time_limit(8m)
  tab = open_lab()
  wait(1s)
  tab.lose_gpu(missing_for: 1s)
  wait(5s)
  develop(tab)
  expect whole_slide(tab).count(is_glowing) > 25
}

// The world runs without a GPU too, which is much quicker for a test that only reads.
fn open_unlit() -> BrowserTab {
  tab = open_tab("/")
  tab.set_frame_rate(4)
  tab
}

test "a finger on the slide doesn't spin the filters while another rests on the ring" {
  set_time_limit(2m)
  tab = open_unlit()
  tab.resize(800, 480)
  tab.type("Angle", "1")
  tab.finger_down(canvas, 392.0, 200.0, finger: 1)
  tab.finger_down(canvas, 200.0, 250.0, finger: 2)
  wait(500ms)
  expect tab.value("Angle") == "1"
}

fn average_degrees(tab: BrowserTab) -> Int {
  tab.texts(css(".degrees"))[0].cut(' ').0.replace(",", "").to_int() else panic("it's a number")
}

// The second finger moves toward the middle, which by itself turns nothing.
test "a finger keeps its hold on the ring or the slide, wherever another comes and goes" {
  set_time_limit(4m)
  (holds_ring, other_on_ring) = (each(true, false), each(true, false))
  tab = open_unlit()
  tab.resize(800, 480)
  tab.click("Hold")
  tab.type("Angle", "1")
  tab.finger_down(canvas, if holds_ring { 392.0 } else { 300.0 }, 200.0, finger: 1)
  tab.finger_down(canvas, 200.0, if other_on_ring { 8.0 } else { 100.0 }, finger: 2)
  tab.finger_move(canvas, 200.0, 150.0, finger: 2)
  wait(500ms)
  tab.finger_up(finger: 2)
  wait(500ms)
  before = average_degrees(tab)
  wait(1s)
  expect (average_degrees(tab) < before - 1) == not holds_ring

  tab.finger_move(canvas, 300.0, 300.0, finger: 1)
  tab.finger_up(finger: 1)
  wait(500ms)
  expect tab.value("Angle") == if holds_ring { "46" } else { "1" }
  released = average_degrees(tab)
  wait(1s)
  expect average_degrees(tab) == released
}

test "a new mix is poured only when asked, and starts as all melt" {
  set_time_limit(2m)
  tab = open_unlit()
  tab.click("Hold")
  tab.type("Iron, magnesia", "32")
  wait(1s)
  expect tab.texts(css(".making .slider span")) == ["50%", "11%", "26%", "5%", "4%", "4%"]
  expect tab.is_visible("890 °C")

  tab.click("Pour this mix")
  wait(1s)
  expect tab.is_visible("1,185 °C")
  expect tab.texts(css(".share")) == List.filled(8, "0%")
  expect tab.texts(css(".leftovers li"))
    == ["Si 100%", "Al 100%", "Fe 100%", "Na 100%", "K 100%", "H₂O 100%"]
}

test "pure silica becomes all quartz, which leaves one unit in thirteen" {
  set_time_limit(8m)
  tab = open_unlit()
  for label in ["Alumina", "Iron, magnesia", "Soda, lime", "Potash", "Water"] {
    tab.type(label, "0")
  }

  tab.type("Silica", "72")
  tab.click("Pour this mix")
  wait(45s)
  expect tab.texts(css(".share")) == ["0%", "0%", "0%", "0%", "0%", "0%", "0%", "100%"]
  expect tab.is_visible("Si 7%") and tab.is_visible("500 °C")
  expect caption_of(tab).contains("You've made quartzolite")
}

test "a gabbro without its soda is named for the quartz and olivine in its chart" {
  set_time_limit(8m)
  tab = open_unlit()
  tab.click("Gabbro")
  tab.type("Soda, lime", "0")
  tab.click("Pour this mix")
  wait(135s)
  expect tab.texts(css(".share")) == ["27%", "0%", "0%", "0%", "0%", "1%", "0%", "56%"]
  expect caption_of(tab).contains("You've made a rock of quartz and olivine, with")

  // So long a name takes a third line on a small phone, which mustn't spill over the controls.
  tab.resize(320, 640)
  expect tab.bounding_box(css("figcaption")).height > 3.0 * 18.0
}

test "the quiz marks each answer by the times that it then shows, and keeps the score" {
  set_time_limit(8m)
  tab = open_unlit()
  solidify(tab)
  tab.click("Ask me")
  var right = 0
  for count in 1..=8 {
    wait(500ms)
    tab.point_at(canvas, tab.bounding_box(canvas).width / 2.0, 50.0)
    wait(250ms)
    expect caption_of(tab) == "Which began first, A or B?"
    expect tab.count(css(".candidate small")) == 0 and tab.count(css(".first")) == 0

    tab.click("Grain A")
    wait(500ms)
    times = tab.texts(css(".candidate small")).filter_map(text => text.cut(' ').0.to_float())
    is_right = times[0] < times[1]
    if is_right { right += 1 }
    expect tab.has_text(
      css(".quiz p"),
      if is_right { "Right, A began first." } else { "No, B began first." },
    )
    expect tab.texts(css(".first b")) == [if is_right { "A" } else { "B" }]
    expect tab.texts(css(".score")) == ["{right} of {count}"]
    tab.click("Next pair")
  }

  expect 0 < right < 8

  tab.click("Gabbro")
  wait(500ms)
  expect tab.count(css(".score")) == 0 and tab.count(css(".pin")) == 0
}

fn grow_pegmatite(tab: BrowserTab) {
  tab.click("Pegmatite")
  tab.click("Hold")
  wait(500ms)
  middle = tab.bounding_box(canvas).width / 2.0
  tab.point_at(canvas, middle, middle)
  tab.pointer_down()
  wait(6s)
  tab.pointer_up()
}

const guess_line = "The shapes can't settle this one, so it doesn't count."

const prompt = "Look for a grain's own flat faces, or for one grain inside the other."

test "a guess and a pair that's been answered each say so, and don't count, until a new melt" {
  set_time_limit(4m)
  practice = "Practice: you've answered this pair already."
  tab = open_unlit()

  grow_pegmatite(tab)
  for button in ["Ask me", "Done", "Ask me"] {
    tab.click(button)
    wait(500ms)
    expect not tab.is_visible(practice) and tab.count(css(".score")) == 0
  }

  // The page doesn't name a pair, but each one's two births tell it from the others here.
  var marks = Map<List<Text>, Bool?>(), practice_verdicts = Set<Bool>()
  for _ in 0..12 {
    (opened_as_practice, is_guess) = (tab.is_visible(practice), tab.is_visible(guess_line))
    expect opened_as_practice or tab.is_visible("Hint") != is_guess
    expect tab.texts(css(".quiz p span")) == [if is_guess { "" } else { prompt }]
    tab.click("Grain A")
    wait(500ms)
    pair = tab.texts(css(".candidate small")).sorted()
    is_right = tab.texts(css(".first b")) == ["A"]
    expect opened_as_practice == marks.has(pair) and tab.is_visible(practice) == marks.has(pair)
    expect tab.is_visible(guess_line) == is_guess and not (is_guess and opened_as_practice)
    if marks.has(pair) {
      practice_verdicts.add(is_right)
    } else {
      marks[pair] = if is_guess { none } else { is_right }
    }

    expect tab.has_text(
      css(".quiz p"),
      if is_right { "Right, A began first." } else { "No, B began first." },
    )
    expect caption_of(tab).contains("Replaying the record: ")
    counted = marks.values().filter_map(mark => mark)
    expect tab.texts(css(".score")).first()
      == if counted.is_empty() { none } else { "{counted.count(mark => mark)} of {counted.size}" }
    tab.click("Next pair")
    wait(500ms)
  }

  expect practice_verdicts.size == 2
  expect 0 < marks.count((_, mark) => mark is none) < marks.size

  grow_pegmatite(tab)
  tab.click("Ask me")
  wait(500ms)
  expect tab.count(css(".pin")) == 2 and tab.count(css(".score")) == 0
  expect not tab.is_visible(practice)
}

// A letter hides the slide under it, so this points just beyond each of its four sides, and gives
// the caption that comes up most.
fn caption_at_pin(tab: BrowserTab, letter: Str) -> Text {
  (x, y) = middle_of_letter(tab, letter)
  gap = tab.bounding_box("Grain {letter}").width / 2.0 + 2.0
  var seen = List<Text>()
  for (across, down) in [(gap, 0.0), (-gap, 0.0), (0.0, gap), (0.0, -gap)] {
    tab.point_at(canvas, x + across, y + down)
    wait(250ms)
    seen.push(caption_of(tab))
  }

  seen.max_by(words => seen.count(other => other == words)) else panic("there's a caption")
}

test "the panel's two buttons choose, and then describe, the grains under their letters" {
  set_time_limit(8m)
  tab = open_unlit()
  solidify(tab)
  tab.click("Ask me")
  for (letter, color) in [("A", "yellow"), ("B", "blue")] {
    wait(500ms)
    tab.click(css(".candidate", text: "{letter}Outlined in {color}"))
    wait(10s)
    first = tab.texts(css(".first b"))[0]
    verdict = if first == letter { "Right" } else { "No" }
    expect tab.has_text(css(".quiz p"), "{verdict}, {first} began first.")

    (names, births) = (tab.texts(css(".candidate span")), tab.texts(css(".candidate small")))
    for index, pinned in ["A", "B"] {
      expect caption_at_pin(tab, pinned)
        == "{names[index]}, which began after {births[index].replace(" s, ", " s, at ")}"
    }

    tab.click("Next pair")
  }
}

fn figures(tab: BrowserTab) -> List<Text> {
  tab.texts(css(".degrees")) + tab.texts(css(".share")) + tab.texts(css(".leftovers li"))
}

test "the slide waits for the quiz, which can be replayed only after an answer" {
  set_time_limit(8m)
  tab = open_unlit()
  wait(18s)
  tab.click("Ask me")
  wait(500ms)
  paused = figures(tab)
  tab.click("Fast")
  wait(2s)
  expect tab.count(css(".pin")) == 2 and not tab.is_visible("Replay")

  tab.click("Grain B")
  wait(10s)
  expect caption_of(tab) == "The slide waits until you're done with the quiz."

  // A second choice changes neither the verdict nor the score.
  marked = tab.texts(css(".quiz"))
  tab.click("Grain A")
  wait(10s)
  expect tab.texts(css(".quiz")) == marked
  tab.click("Replay")
  wait(500ms)
  expect caption_of(tab).contains("Replaying the record: ") and figures(tab) == paused

  tab.click("Done")
  wait(2s)
  expect tab.count(css(".pin")) == 0 and tab.has_text(css(".score"), " of 1")
  expect figures(tab)[0] != paused[0] and not caption_of(tab).contains("Replaying")
}

test "a second click on Ask me doesn't answer the question that the first one opened" {
  set_time_limit(2m)
  tab = open_unlit()
  wait(1s)
  tab.point_at("Ask me", 40.0, 8.0)
  for _ in 0..2 {
    tab.pointer_down()
    tab.pointer_up()
    wait(250ms)
  }

  expect tab.count(css(".pin")) == 2 and tab.count(css(".score")) == 0
}

// Where each of the quiz's buttons is, by its first word. "Next pair" counts as "Ask".
fn quiz_buttons(tab: BrowserTab) -> Map<Text, BoundingBox> {
  labels = tab.texts(css(".quiz button"))
  var places = Map<Text, BoundingBox>()
  for index, box in tab.bounding_boxes(css(".quiz button")) {
    places[labels[index].cut(' ').0.replace("Next", "Ask")] = box
  }

  expect places.size == labels.size
  places
}

test "pressing one of the quiz's buttons never puts another in its place" {
  set_time_limit(4m)
  tab = open_unlit()
  tab.resize(each(320, 800, 1280), 1400)
  wait(1s)
  for pressed in ["Ask", "Hint", "Ask", "Done", "Ask", "Hint", "A", "Replay", "Ask", "B", "Done"] {
    place = quiz_buttons(tab).get(pressed) else panic("the button is showing")
    panel = tab.bounding_box(css(".quiz"))
    tab.point_at(css(".quiz"), place.x - panel.x + 20.0, place.y - panel.y + 10.0)
    tab.pointer_down()
    tab.pointer_up()
    wait(500ms)
    for name, box in quiz_buttons(tab) { expect name == pressed or not box.overlaps(place) }
  }

  expect tab.has_text(css(".score"), " of 2")
}

test "a hint names its kind of clue, lasts for one question, and moves no button" {
  set_time_limit(8m)
  hints = [
    "One has its own flat face along the marked line.",
    "One is mostly enclosed by the other.",
  ]
  tab = open_unlit()
  tab.resize(each(320, 1280), 720)
  solidify(tab)
  tab.press_in("Ask me", "enter")
  wait(500ms)
  tab.scroll_by(css(".quiz"), 0.0, 2000.0)
  wait(500ms)
  places = quiz_buttons(tab).values()
  for number in 0..4 {
    expect not hints.any(hint => tab.is_visible(hint)) and quiz_buttons(tab).values() == places
    tab.press_in("Hint", "enter")
    wait(500ms)
    expect tab.texts(css(".quiz p")) == [hints[number % 2]] and tab.is_focused("Hint")
    expect quiz_buttons(tab).values() == places

    tab.press_in(css(".candidate", text: "AOutlined in yellow"), "enter")
    wait(500ms)
    expect tab.has_text(
      css(".quiz p"),
      ["'s own flat faces.", " is mostly enclosed by "][number % 2],
    )
    expect not tab.is_visible("Hint") and quiz_buttons(tab).values() == places
    expect tab.has_text(css(".score"), " of {number + 1}")
    tab.press_in("Next pair", "enter")
    wait(500ms)
  }
}

test "on a phone, a guess's longer verdict moves no button either" {
  set_time_limit(4m)
  tab = open_unlit()
  tab.resize(320, 640)
  var heights = Set<Int>(), misled = 0
  for _ in 0..3 {
    grow_pegmatite(tab)
    tab.click("Ask me")
    for turn in 0..10 {
      wait(500ms)
      heights.add(tab.bounding_box(css("main")).height.to_int_clamped())
      misled += Int(tab.is_visible(guess_line) and tab.has_text(css(".quiz p"), "mislead"))
      tab.click(if turn % 2 == 0 { "Grain A" } else { "Next pair" })
    }
  }

  expect heights.size == 1 and misled > 0
}

test "the field guide has the recipes and the clues, and its account adds up" {
  set_time_limit(2m)
  tab = open_unlit()
  wait(1s)
  tab.click("Field guide")
  expect tab.texts(css(".entries td")).chunks(5).map(row => row[..4].join(" | ")) == [
    "Olivine | 4 Si + 8 Fe | 1,180 to 950 °C | 16% Fe",
    "Augite | 6 Si + 3 Fe + 3 Na | 1,100 to 800 °C | 10% Fe",
    "Hornblende | 5 Si + 1 Al + 3 Fe + 2 Na + 1 H₂O | 1,020 to 720 °C | 6% Fe",
    "Biotite | 4 Si + 1 Al + 4 Fe + 1 K + 2 H₂O | 960 to 620 °C | 4% Fe",
    "Plagioclase | 7 Si + 3 Al + 2 Na | 900 to 580 °C | 5% Na",
    "Microcline | 8 Si + 2 Al + 2 K | 810 to 560 °C | 5% K",
    "Muscovite | 4 Si + 4 Al + 1 K + 3 H₂O | 780 to 560 °C | 10% Al",
    "Quartz | 12 Si | 710 to 540 °C | 45% Si",
  ]

  expect tab.texts(css(".clues strong")).map(title => Text(title.trim()))
    == ["A face.", "An inclusion.", "Why shapes can mislead."]

  units = tab.texts(css(".accounts td")).filter_map(text => text.replace(",", "").to_int())
  expect units.size == 18 and units[2] * 14 == units[5] * 63
  for row in units.chunks(3) { expect row[1] > 0 and row[0] + row[1] == row[2] }

  // The dark minerals have taken most of the iron by now, and little of anything else.
  expect units.chunks(3).map(row => row[0] > row[1]) == [true, true, false, true, true, true]

  // The bars for what's left in the melt give the same account.
  bars = tab.texts(css(".leftovers li"))
  for index, row in units.chunks(3).list() {
    expect bars[index].ends_with(" {row[0] * 100 / row[2]}%")
  }

  tab.click("Close")
  expect tab.count(css("dialog")) == 0
}

test "the order of growth draws each mineral's times to its scale, on a phone and by keyboard too" {
  set_time_limit(4m)
  tab = open_unlit()
  tab.resize(each(320, 1280), 720)
  solidify(tab)
  tab.press_in("Order of growth", "enter")
  names = tab.texts(css(".bars span"))
  expect names == ["Hornblende", "Biotite", "Plagioclase", "Microcline", "Muscovite", "Quartz"]
  expect tab.texts(css(".scale span")) == ["0", "10", "20", "30", "40", "50"]
  labels = tab.bounding_boxes(css(".scale span")).map(box => box.x + box.width / 2.0)
  bars = tab.bounding_boxes(css(".bars i"))
  for index, words in tab.texts(css(".bars small")) {
    [from, "to", to, "s"] = words.words().list() else panic("a bar has both times")
    for (time, x) in [(from, bars[index].x), (to, bars[index].x + bars[index].width)] {
      seconds = time.to_float() else panic("it's a number")
      expect (labels[0] + (labels[5] - labels[0]) * seconds / 50.0 - x).abs() < 1.0
    }
  }

  expect not tab.overflows_horizontally(css("dialog"))
  expect tab.bounding_box(css("dialog")).x >= 0.0
  tab.press("escape")
  expect tab.count(css("dialog")) == 0 and tab.is_focused("Order of growth")

  tab.click("Hold")
  tab.click("Granite")
  wait(500ms)
  tab.click("Order of growth")
  expect tab.is_visible("There are no grains on the slide.") and tab.count(css(".bars")) == 0
}

// The times of the bars, and the lines of evidence.
fn read_order(tab: BrowserTab) -> (List<Text>, List<Text>) {
  wait(500ms)
  tab.click("Order of growth")
  expect tab.is_visible("Your evidence")
  read = (tab.texts(css(".bars small")), tab.texts(css(".evidence li")))
  tab.click("Close")
  read
}

test "the evidence gains a line only with an answer, and the quiz leaves the chart alone" {
  set_time_limit(4m)
  tab = open_unlit()
  solidify(tab)
  (times, lines) = read_order(tab)
  expect times.size == 6 and lines.is_empty()
  tab.click("Ask me")
  expect read_order(tab) == (times, lines)

  // This is read while the replay has the slide wound back.
  tab.click("Grain A")
  (replayed, answered) = read_order(tab)
  first = tab.texts(css(".first span"))[0]
  second = tab.texts(css(".candidate span")).filter(name => name != first)[0]
  expect replayed == times and answered == ["{first} before {second.lower_ascii()}: 1, after: 0"]

  tab.click("Hold")
  tab.click("Pour this mix")
  expect read_order(tab) is ([], [])
}

test "a quench lasts only until the next melt is poured" {
  set_time_limit(2m)
  tab = open_unlit()
  tab.click("Quench")
  wait(4s)
  expect caption_of(tab).contains("You've made volcanic glass")
  tab.click("Gabbro")
  wait(1s)
  expect tab.attribute("Slow", "aria-pressed") == "true" and tab.is_visible("1,180 °C")
}

test "a fresh melt has nothing to ask about" {
  set_time_limit(2m)
  tab = open_unlit()
  tab.click("Diorite")
  tab.click("Ask me")
  wait(1s)
  expect tab.is_visible(
    "There's no pair to ask about yet. Grow more large grains, or pour a new melt."
  )
}

test "a student whose slide has frozen with nothing to ask about is told to pour another" {
  set_time_limit(2m)
  tab = open_unlit()
  for label in ["Alumina", "Iron, magnesia"] { tab.type(label, "0") }
  for label in ["Soda, lime", "Potash"] { tab.type(label, "40") }
  tab.click("Pour this mix")
  wait(500ms)
  tab.click("Quench")
  wait(4s)
  expect caption_of(tab).contains("volcanic glass, with 0 grains. Try the quiz")
  tab.click("Ask me")
  wait(1s)
  expect tab.has_text(css("body"), "pour a new melt")
}

test "the page fits a phone" {
  set_time_limit(2m)
  tab = open_unlit()
  tab.resize(360, 740)
  wait(1s)
  expect not tab.overflows_horizontally(css("html")) and tab.bounding_box(canvas).width > 300.0
}

test "on a phone, neither letter covers the other, even on a quench's small grains" {
  set_time_limit(4m)
  tab = open_unlit()
  tab.resize(360, 740)
  tab.click("Granite")
  wait(500ms)
  tab.click("Quench")
  wait(4s)
  tab.click("Ask me")
  for _ in 0..4 {
    wait(2s)
    (a, b) = (tab.bounding_box("Grain A"), tab.bounding_box("Grain B"))
    expect (a.x - b.x).hypot(a.y - b.y) > a.width
    tab.click("Next pair")
  }
}

fn is_focus_showing(tab: BrowserTab) -> Bool {
  not tab.bounding_box(css(":focus")).overlaps(tab.bounding_box(css(".microscope")))
}

test "in a narrow window, Shift+Tab from the quiz doesn't hide the focus behind the microscope" {
  set_time_limit(2m)
  tab = open_unlit()
  tab.resize(360, 740)
  wait(500ms)
  tab.focus("Ask me")
  for _ in 0..7 { tab.press("shift+tab") }
  expect tab.is_focused("Field guide") and is_focus_showing(tab)
}

test "every control shows when the keyboard reaches it, in either direction and any layout" {
  set_time_limit(4m)
  tab = open_unlit()
  (width, height) = each((320, 640), (640, 360), (800, 480))
  tab.resize(width, height)
  wait(500ms)
  tab.focus("Granite")
  for (key, last) in [("tab", "Ask me"), ("shift+tab", "Granite")] {
    for _ in 1..tab.count(css(".panel button, .panel input")) {
      tab.press(key)
      expect is_focus_showing(tab) and tab.bounding_box(css(":focus")).y < F64(height)
    }

    expect tab.is_focused(last)
  }
}

// Where a cell's column or row is on the canvas, when the whole slide shows.
fn pixel_of(tab: BrowserTab, position: Int) -> F64 {
  (1.0 + (F64(position) + 0.5 - 192.0) / 192.0 * 0.91) * tab.bounding_box(canvas).width / 2.0
}

fn aim(tab: BrowserTab, x: Int, y: Int) { tab.point_at(canvas, pixel_of(tab, x), pixel_of(tab, y)) }

// The finger is down and up again within one frame.
fn tap_cell(tab: BrowserTab, x: Int, y: Int, finger: Int = 1) {
  tab.finger_down(canvas, pixel_of(tab, x), pixel_of(tab, y), finger: finger)
  tab.finger_up(finger: finger)
}

fn caption_at(tab: BrowserTab, x: Int, y: Int) -> Text {
  aim(tab, x, y)
  wait(250ms)
  caption_of(tab)
}

// Cools a gabbro for two seconds, holds it there, and gets ready to plant olivine.
fn prepare_gabbro(tab: BrowserTab) {
  tab.click("Gabbro")
  wait(2s)
  for label in ["Hold", "Seed", "Olivine"] { tab.click(label) }
}

const seed_hint = "Press on the melt to plant a seed. Drag the ring to turn the filters."

const planted_olivine = "Planted olivine at 1,175 °C."

test "a drag plants one seed where it began, and a tap within one frame plants another" {
  set_time_limit(2m)
  tab = open_unlit()
  prepare_gabbro(tab)
  aim(tab, 132, 192)
  tab.pointer_down()
  for step in 1..=8 {
    wait(250ms)
    aim(tab, 132 + step * 15, 192)
    expect caption_of(tab) == planted_olivine
  }

  tab.pointer_up()
  wait(1s)
  expect caption_at(tab, 132, 192) == "Olivine, which began after 2.05 s, at 1,175 °C"
  for step in 1..=8 {
    expect caption_at(tab, 132 + step * 15, 192) == "Melt at 1,175 °C"
  }

  expect tab.is_visible("1,175 °C")

  tab.pointer_down()
  tab.pointer_up()
  wait(250ms)
  expect caption_of(tab) == planted_olivine
  wait(3s)
  expect caption_of(tab) == "Olivine, which began after 7.30 s, at 1,175 °C"
}

test "each finger's press plants its own seed, of the mineral that was picked as it came down" {
  set_time_limit(2m)
  tab = open_unlit()
  prepare_gabbro(tab)
  tab.finger_down(canvas, pixel_of(tab, 132), pixel_of(tab, 192), finger: 1)
  tap_cell(tab, 252, 192, finger: 2)
  tab.finger_up(finger: 1)
  tab.click("Quartz")
  wait(3s)
  for x in [132, 252] {
    expect caption_at(tab, x, 192) == "Olivine, which began after 2.05 s, at 1,175 °C"
  }
}

test "what came of a press stays for three seconds, or until the next press or pour" {
  set_time_limit(2m)
  tab = open_unlit()
  prepare_gabbro(tab)
  tap_cell(tab, 132, 192)
  wait(2750ms)
  expect caption_of(tab) == planted_olivine
  wait(250ms)
  expect caption_of(tab) == seed_hint

  tap_cell(tab, 132, 192)
  tab.click("Magnifier")
  wait(250ms)
  expect caption_of(tab) == "Nothing planted: there was already a grain there."
  tap_cell(tab, 192, 192)
  wait(250ms)
  expect caption_of(tab).starts_with("Press and drag to look around")

  tab.click("Seed")
  tab.click("Augite")
  tap_cell(tab, 192, 192)
  wait(250ms)
  expect caption_of(tab) == "Nothing planted: 1,175 °C was too hot for augite (1,100 to 800 °C)."

  // A press that's meant for the old melt doesn't reach the new one.
  tap_cell(tab, 192, 192)
  tab.click("Diorite")
  wait(250ms)
  expect caption_of(tab) == seed_hint
}

test "a double click or two fingers say what was planted, for three seconds or until a pour" {
  set_time_limit(2m)
  nothing_more = "{planted_olivine} Nothing more was planted."
  tab = open_unlit()
  tab.resize(360, 740)
  prepare_gabbro(tab)
  tap_cell(tab, 139, 139)
  wait(each(0ms, 250ms))
  tap_cell(tab, 139, 139)
  wait(2750ms)
  expect caption_of(tab) == nothing_more
  wait(250ms)
  expect caption_of(tab) == seed_hint

  tab.finger_down(canvas, pixel_of(tab, 252), pixel_of(tab, 192), finger: 1)
  tap_cell(tab, 139, 139, finger: 2)
  tab.finger_up(finger: 1)
  wait(250ms)
  expect caption_of(tab) == nothing_more
  tab.click("Granite")
  wait(250ms)
  expect caption_of(tab) == seed_hint
  tap_cell(tab, 139, 139)
  wait(250ms)
  expect caption_of(tab).starts_with("Nothing planted: ")
}

test "a seed just before a question is planted, and one during it is refused without a clue" {
  set_time_limit(4m)
  tab = open_unlit()
  prepare_gabbro(tab)
  for x in [186, 200] {
    tap_cell(tab, x, 192)
    wait(8s)
  }

  tap_cell(tab, 132, 192)
  tab.click("Ask me")
  wait(500ms)
  expect caption_of(tab) == "Which began first, A or B?"
  tap_cell(tab, 192, 20)
  wait(250ms)
  expect caption_of(tab) == "Nothing planted: the slide was waiting for the quiz."
  wait(3s)
  expect caption_of(tab) == "Which began first, A or B?"

  tab.click("Done")
  wait(3s)
  expect caption_at(tab, 132, 192) == "Olivine, which began after 18.05 s, at 1,175 °C"
}

fn pressed_in(tab: BrowserTab, group: Str) -> List<Text> {
  tab.texts(css("[aria-label='{group}'] [aria-pressed='true']"))
}

test "on a phone, each tool and mineral can be picked, and the pick outlasts a new melt" {
  set_time_limit(4m)
  tab = open_blank_tab()
  tab.add_touch_screen()
  tab.resize(each(320, 360), 740)
  tab.set_frame_rate(4)
  tab.visit("/")
  wait(500ms)
  tools = tab.texts(css("[aria-label='Pointer'] button"))
  expect tools == ["Cold jet", "Torch", "Magnifier", "Seed"]
  for tool in tools {
    expect tab.count(css(".minerals")) == 0
    tab.tap(tool)
    expect pressed_in(tab, "Pointer") == [tool]
  }

  minerals = tab.texts(css(".minerals button"))
  expect minerals == tab.texts(css(".sequence li > span:first-child")) and minerals.size == 8
  expect pressed_in(tab, "Mineral to plant") == ["Plagioclase"]
  for mineral in minerals {
    tab.tap(mineral)
    expect pressed_in(tab, "Mineral to plant") == [mineral]
    expect not tab.overflows_horizontally(css("html"))
  }

  for label in ["Biotite", "Torch", "Diorite"] { tab.tap(label) }
  wait(500ms)
  tab.tap("Seed")
  expect pressed_in(tab, "Mineral to plant") == ["Biotite"]
}

test "on a phone, the ring plants nothing, and a tap's caption can be read once it's over" {
  set_time_limit(2m)
  tab = open_unlit()
  tab.resize(360, 740)
  prepare_gabbro(tab)
  tab.type("Angle", "1")
  tab.finger_down(canvas, 322.0, 164.0)
  tab.finger_move(canvas, 240.0, 240.0)
  tab.finger_up()
  wait(500ms)
  expect tab.value("Angle") == "46" and caption_of(tab) == seed_hint

  tap_cell(tab, 192, 192)
  wait(1s)
  box = tab.bounding_box(css("figcaption"))
  expect caption_of(tab) == planted_olivine and 0.0 < box.y < 740.0 - box.height
}

test "the keyboard picks Seed, and then each mineral in turn" {
  set_time_limit(2m)
  tab = open_unlit()
  tab.focus("Magnifier")
  tab.press("tab")
  tab.press("enter")
  minerals = tab.texts(css(".minerals button"))
  expect minerals.size == 8
  for mineral in minerals {
    tab.press("tab")
    tab.press("space")
    expect pressed_in(tab, "Mineral to plant") == [mineral]
  }
}

test "a browser with no GPU is told so" {
  set_time_limit(2m)
  expect open_tab("/").is_visible("This page needs WebGPU.")
}

test "a right click plants nothing" {
  set_time_limit(2m)
  tab = open_unlit()
  prepare_gabbro(tab)
  aim(tab, 192, 192)
  tab.right_click(canvas)
  wait(500ms)
  expect caption_of(tab) == "Melt at 1,175 °C"
}

test "in a browser that asks for reduced motion, the filters don't turn until they're switched on" {
  set_time_limit(2m)
  tab = open_blank_tab()
  tab.set_reduced_motion(true)
  tab.set_frame_rate(4)
  tab.visit("/")
  wait(2s)
  expect not tab.is_checked("Keep turning") and tab.is_visible("0°")
  tab.click("Keep turning")
  wait(2s)
  expect tab.is_visible("20°")
}

test "each ready-made mix is poured at its own temperature" {
  set_time_limit(2m)
  tab = open_unlit()
  tab.click("Hold")
  for (mix, degrees) in [
    ("Granite", 1025), ("Pegmatite", 905), ("Diorite", 1025), ("Gabbro", 1185),
  ] {
    tab.click(mix)
    wait(500ms)
    expect tab.texts(css(".degrees")) == ["{degrees.with_commas()} °C"]
  }
}

test "a frame moves the slide on by a quarter of a second at most" {
  set_time_limit(2m)
  (frames_a_second, shown) = each((4, "985 °C"), (1, "1,135 °C"))
  tab = open_tab("/")
  tab.set_frame_rate(frames_a_second)
  tab.click("Hold")
  tab.click("Gabbro")
  wait(2s)
  tab.click("Fast")
  wait(10s)
  expect tab.texts(css(".degrees")) == [shown]
}
