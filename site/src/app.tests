import test_tabs { BrowserTab, css, open_blank_tab, open_tab, wait }

with test_tabs

const canvas = css("canvas")

// A GPU that's drawn in software is slow, so these tests draw only when they call `develop`.
fn open_lab() -> BrowserTab {
  tab = open_blank_tab()
  tab.add_gpu()
  tab.resize(500, 500)
  tab.set_frame_rate(4)
  tab.visit("/")
  tab.set_gpu_drawing(false)
  tab
}

fn develop(tab: BrowserTab) {
  tab.set_gpu_drawing(true)
  wait(500ms)
  tab.set_gpu_drawing(false)
}

test "the melt glows inside a dark ring, and then crystals appear in it" {
  set_time_limit(120s)
  tab = open_lab()
  develop(tab)
  row = List.filled_by(30, step => 100.0 + F64(step) * 10.0)
  expect row.map(x => tab.color_at(canvas, x, 250.0)).all(color => color.r > 150 and color.b < 60)
  expect tab.color_at(canvas, 250.0, 5.0).r < 70

  wait(35s)
  develop(tab)
  expect row.map(x => tab.color_at(canvas, x, 250.0)).any(color => color.b > color.r)
}

test "a browser with no GPU is told so" {
  expect open_tab("/").is_visible("This page needs WebGPU.")
}
