import test_tabs { BrowserTab, TestColor, css, open_blank_tab, open_tab, wait }

with test_tabs

const canvas = css("canvas")

// A GPU that's drawn in software is slow, so these tests draw only when they call `develop`.
fn open_lab() -> BrowserTab {
  tab = open_blank_tab()
  tab.add_gpu()
  tab.resize(800, 480)
  tab.set_frame_rate(4)
  tab.visit("/")
  tab.set_gpu_drawing(false)
  tab
}

fn develop(tab: BrowserTab) {
  tab.set_gpu_drawing(true)
  wait(500ms)
  tab.set_gpu_drawing(false)
}

// The canvas is 400 pixels across. This reads a square of 49 points around one of them.
fn colors_around(tab: BrowserTab, x: Int, y: Int, spacing: Int) -> List<TestColor> {
  List.filled_by(
    49,
    index => tab.color_at(
      canvas,
      F64(x + (index % 7 - 3) * spacing),
      F64(y + (index / 7 - 3) * spacing),
    ),
  )
}

fn whole_slide(tab: BrowserTab) -> List<TestColor> { colors_around(tab, 200, 200, 38) }

fn is_glowing(color: TestColor) -> Bool { color.r > 90 and color.r > color.g + 40 and color.b < 70 }

test "the page opens on crystals in a glowing melt, inside a dark ring" {
  set_time_limit(120s)
  tab = open_lab()
  develop(tab)
  expect tab.bounding_box(canvas).width == 400.0
  expect 30 < whole_slide(tab).count(is_glowing) < 49
  expect tab.color_at(canvas, 200.0, 3.0).r < 70
}

test "holding the pointer down sprays cold gas there, and dims the melt" {
  set_time_limit(120s)
  tab = open_lab()
  tab.click("Hold")
  tab.point_at(canvas, 120.0, 260.0)
  tab.pointer_down()
  develop(tab)
  expect colors_around(tab, 120, 260, 7).count(color => color.b > 70 and color.r > 90) > 5

  wait(4s)
  tab.pointer_up()
  develop(tab)
  expect colors_around(tab, 120, 260, 7).count(is_glowing) < 10
  expect colors_around(tab, 260, 120, 12).count(is_glowing) > 25
}

test "the picture comes back after the GPU is lost" {
  set_time_limit(120s)
  tab = open_lab()
  wait(1s)
  tab.lose_gpu(missing_for: 1s)
  wait(5s)
  develop(tab)
  expect whole_slide(tab).count(is_glowing) > 25
}

test "a browser with no GPU is told so" {
  expect open_tab("/").is_visible("This page needs WebGPU.")
}
