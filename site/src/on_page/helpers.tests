// What the page's tests share: opening it, working it, and reading its words and its picture.
import test_tabs { BrowserTab, TestColor, css, open_blank_tab, open_tab, wait }

pub const canvas = css("canvas")

// A GPU that's drawn in software is slow, so these tests draw only when they call `develop`.
pub fn open_lab() -> BrowserTab {
  tab = open_blank_tab()
  tab.add_gpu()
  tab.resize(800, 480)
  tab.set_frame_rate(4)
  tab.visit("/")
  tab.set_gpu_drawing(false)
  tab
}

// The world runs without a GPU too, which is much quicker for a test that only reads.
pub fn open_unlit() -> BrowserTab {
  tab = open_tab("/")
  tab.set_frame_rate(4)
  tab
}

pub fn caption_of(tab: BrowserTab) -> Text {
  [caption] = tab.texts(css("figcaption")) else panic("there's one caption")
  caption
}

pub fn solidify(tab: BrowserTab) {
  tab.click("Fast")
  wait(21s)
}

pub fn grow_pegmatite(tab: BrowserTab) {
  tab.click("Pegmatite")
  tab.click("Hold")
  wait(500ms)
  middle = tab.bounding_box(canvas).width / 2.0
  tab.point_at(canvas, middle, middle)
  tab.pointer_down()
  wait(6s)
  tab.pointer_up()
}

pub const guess_line = "The shapes can't settle this one, so it doesn't count."

pub fn develop(tab: BrowserTab) {
  tab.set_gpu_drawing(true)
  wait(500ms)
  tab.set_gpu_drawing(false)
}

pub fn picture_with(tab: BrowserTab, filters: Str, degrees: Int) -> List<TestColor> {
  tab.click(filters)
  tab.type("Angle", "{degrees}")
  develop(tab)
  whole_slide(tab)
}

// The canvas is 400 pixels across. This reads a square of 49 points around one of them.
pub fn colors_around(tab: BrowserTab, x: Int, y: Int, spacing: Int) -> List<TestColor> {
  List.filled_by(
    49,
    index => tab.color_at(
      canvas,
      F64(x + (index % 7 - 3) * spacing),
      F64(y + (index / 7 - 3) * spacing),
    ),
  )
}

pub fn whole_slide(tab: BrowserTab) -> List<TestColor> { colors_around(tab, 200, 200, 38) }

pub fn difference(a: TestColor, b: TestColor) -> Int {
  (a.r - b.r).abs() + (a.g - b.g).abs() + (a.b - b.b).abs()
}

pub fn count_changes(before: [TestColor], after: [TestColor]) -> Int {
  List
    .filled_by(before.size, index => difference(before[index], after[index]))
    .count(change => change > 20)
}

pub fn is_colorful(color: TestColor) -> Bool {
  max(color.r, max(color.g, color.b)) - min(color.r, min(color.g, color.b)) > 50
}

pub fn is_glowing(color: TestColor) -> Bool {
  color.r > 90 and color.r > color.g + 40 and color.b < 70
}

// Where a letter's middle is on the canvas.
pub fn middle_of_letter(tab: BrowserTab, letter: Str) -> (F64, F64) {
  (pin, frame) = (tab.bounding_box("Grain {letter}"), tab.bounding_box(canvas))
  (pin.x + pin.width / 2.0 - frame.x, pin.y + pin.height / 2.0 - frame.y)
}
