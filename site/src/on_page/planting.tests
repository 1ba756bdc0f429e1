// The Seed tool, by mouse, finger and keyboard.
import test_tabs { BrowserTab, css, open_blank_tab, wait }
import ./helpers { canvas, caption_of, open_unlit }

with test_tabs

const seed_hint = "Press on the melt to plant a seed. Drag the ring to turn the filters."

const planted_olivine = "Planted olivine at 1,175 °C."

// Where a cell's column or row is on the canvas, when the whole slide shows.
fn pixel_of(tab: BrowserTab, position: Int) -> F64 {
  (1.0 + (F64(position) + 0.5 - 192.0) / 192.0 * 0.91) * tab.bounding_box(canvas).width / 2.0
}

fn aim(tab: BrowserTab, x: Int, y: Int) { tab.point_at(canvas, pixel_of(tab, x), pixel_of(tab, y)) }

// The finger is down and up again within one frame.
fn tap_cell(tab: BrowserTab, x: Int, y: Int, finger: Int = 1) {
  tab.finger_down(canvas, pixel_of(tab, x), pixel_of(tab, y), finger: finger)
  tab.finger_up(finger: finger)
}

fn caption_at(tab: BrowserTab, x: Int, y: Int) -> Text {
  aim(tab, x, y)
  wait(250ms)
  caption_of(tab)
}

// Cools a gabbro for two seconds, holds it there, and gets ready to plant olivine.
fn prepare_gabbro(tab: BrowserTab) {
  tab.click("Gabbro")
  wait(2s)
  for label in ["Hold", "Seed", "Olivine"] { tab.click(label) }
}

fn pressed_in(tab: BrowserTab, group: Str) -> List<Text> {
  tab.texts(css("[aria-label='{group}'] [aria-pressed='true']"))
}

test "a drag plants one seed where it began, and a tap within one frame plants another" {
  set_time_limit(2m)
  tab = open_unlit()
  prepare_gabbro(tab)
  aim(tab, 132, 192)
  tab.pointer_down()
  for step in 1..=8 {
    wait(250ms)
    aim(tab, 132 + step * 15, 192)
    expect caption_of(tab) == planted_olivine
  }

  tab.pointer_up()
  wait(1s)
  expect caption_at(tab, 132, 192) == "Olivine, which began after 2.05 s, at 1,175 °C"
  for step in 1..=8 {
    expect caption_at(tab, 132 + step * 15, 192) == "Melt at 1,175 °C"
  }

  expect tab.is_visible("1,175 °C")

  tab.pointer_down()
  tab.pointer_up()
  wait(250ms)
  expect caption_of(tab) == planted_olivine
  wait(3s)
  expect caption_of(tab) == "Olivine, which began after 7.30 s, at 1,175 °C"
}

test "a right click plants nothing" {
  set_time_limit(2m)
  tab = open_unlit()
  prepare_gabbro(tab)
  aim(tab, 192, 192)
  tab.right_click(canvas)
  wait(500ms)
  expect caption_of(tab) == "Melt at 1,175 °C"
}

test "each finger's press plants its own seed, of the mineral that was picked as it came down" {
  set_time_limit(2m)
  tab = open_unlit()
  prepare_gabbro(tab)
  tab.finger_down(canvas, pixel_of(tab, 132), pixel_of(tab, 192), finger: 1)
  tap_cell(tab, 252, 192, finger: 2)
  tab.finger_up(finger: 1)
  tab.click("Quartz")
  wait(3s)
  for x in [132, 252] {
    expect caption_at(tab, x, 192) == "Olivine, which began after 2.05 s, at 1,175 °C"
  }
}

test "what came of a press stays for three seconds, or until the next press or pour" {
  set_time_limit(2m)
  tab = open_unlit()
  prepare_gabbro(tab)
  tap_cell(tab, 132, 192)
  wait(2750ms)
  expect caption_of(tab) == planted_olivine
  wait(250ms)
  expect caption_of(tab) == seed_hint

  tap_cell(tab, 132, 192)
  tab.click("Magnifier")
  wait(250ms)
  expect caption_of(tab) == "Nothing planted: there was already a grain there."
  tap_cell(tab, 192, 192)
  wait(250ms)
  expect caption_of(tab).starts_with("Press and drag to look around")

  tab.click("Seed")
  tab.click("Augite")
  tap_cell(tab, 192, 192)
  wait(250ms)
  expect caption_of(tab) == "Nothing planted: 1,175 °C was too hot for augite (1,100 to 800 °C)."

  // A press that's meant for the old melt doesn't reach the new one.
  tap_cell(tab, 192, 192)
  tab.click("Diorite")
  wait(250ms)
  expect caption_of(tab) == seed_hint
}

test "a double click or two fingers say what was planted, for three seconds or until a pour" {
  set_time_limit(2m)
  nothing_more = "{planted_olivine} Nothing more was planted."
  tab = open_unlit()
  tab.resize(360, 740)
  prepare_gabbro(tab)
  tap_cell(tab, 139, 139)
  wait(each(0ms, 250ms))
  tap_cell(tab, 139, 139)
  wait(2750ms)
  expect caption_of(tab) == nothing_more
  wait(250ms)
  expect caption_of(tab) == seed_hint

  tab.finger_down(canvas, pixel_of(tab, 252), pixel_of(tab, 192), finger: 1)
  tap_cell(tab, 139, 139, finger: 2)
  tab.finger_up(finger: 1)
  wait(250ms)
  expect caption_of(tab) == nothing_more
  tab.click("Granite")
  wait(250ms)
  expect caption_of(tab) == seed_hint
  tap_cell(tab, 139, 139)
  wait(250ms)
  expect caption_of(tab).starts_with("Nothing planted: ")
}

test "a seed just before a question is planted, and one during it is refused without a clue" {
  set_time_limit(4m)
  tab = open_unlit()
  prepare_gabbro(tab)
  for x in [186, 200] {
    tap_cell(tab, x, 192)
    wait(8s)
  }

  tap_cell(tab, 132, 192)
  tab.click("Ask me")
  wait(500ms)
  expect caption_of(tab) == "Which began first, A or B?"
  tap_cell(tab, 192, 20)
  wait(250ms)
  expect caption_of(tab) == "Nothing planted: the slide was waiting for the quiz."
  wait(3s)
  expect caption_of(tab) == "Which began first, A or B?"

  tab.click("Done")
  wait(3s)
  expect caption_at(tab, 132, 192) == "Olivine, which began after 18.05 s, at 1,175 °C"
}

test "on a phone, each tool and mineral can be picked, and the pick outlasts a new melt" {
  set_time_limit(4m)
  tab = open_blank_tab()
  tab.add_touch_screen()
  tab.resize(each(320, 360), 740)
  tab.set_frame_rate(4)
  tab.visit("/")
  wait(500ms)
  tools = tab.texts(css("[aria-label='Pointer'] button"))
  expect tools == ["Cold jet", "Torch", "Magnifier", "Seed"]
  for tool in tools {
    expect tab.count(css(".minerals")) == 0
    tab.tap(tool)
    expect pressed_in(tab, "Pointer") == [tool]
  }

  minerals = tab.texts(css(".minerals button"))
  expect minerals == tab.texts(css(".sequence li > span:first-child")) and minerals.size == 8
  expect pressed_in(tab, "Mineral to plant") == ["Plagioclase"]
  for mineral in minerals {
    tab.tap(mineral)
    expect pressed_in(tab, "Mineral to plant") == [mineral]
    expect not tab.overflows_horizontally(css("html"))
  }

  for label in ["Biotite", "Torch", "Diorite"] { tab.tap(label) }
  wait(500ms)
  tab.tap("Seed")
  expect pressed_in(tab, "Mineral to plant") == ["Biotite"]
}

test "on a phone, the ring plants nothing, and a tap's caption can be read once it's over" {
  set_time_limit(2m)
  tab = open_unlit()
  tab.resize(360, 740)
  prepare_gabbro(tab)
  tab.type("Angle", "1")
  tab.finger_down(canvas, 322.0, 164.0)
  tab.finger_move(canvas, 240.0, 240.0)
  tab.finger_up()
  wait(500ms)
  expect tab.value("Angle") == "46" and caption_of(tab) == seed_hint

  tap_cell(tab, 192, 192)
  wait(1s)
  box = tab.bounding_box(css("figcaption"))
  expect caption_of(tab) == planted_olivine and 0.0 < box.y < 740.0 - box.height
}

test "the keyboard picks Seed, and then each mineral in turn" {
  set_time_limit(2m)
  tab = open_unlit()
  tab.focus("Magnifier")
  tab.press("tab")
  tab.press("enter")
  minerals = tab.texts(css(".minerals button"))
  expect minerals.size == 8
  for mineral in minerals {
    tab.press("tab")
    tab.press("space")
    expect pressed_in(tab, "Mineral to plant") == [mineral]
  }
}
