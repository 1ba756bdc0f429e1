// How the page opens, with a GPU or without. Its other tests are in on_page/, by subject.
import test_tabs { open_tab, wait }
import ./on_page/helpers { canvas, develop, is_glowing, open_lab, whole_slide }

with test_tabs

test "the page opens on crystals in a glowing melt, inside a dark ring" {
  set_time_limit(8m)
  tab = open_lab()
  develop(tab)
  expect tab.bounding_box(canvas).width == 400.0
  expect 30 < whole_slide(tab).count(is_glowing) < 49
  expect tab.color_at(canvas, 200.0, 3.0).r < 70
}

test "the picture comes back after the GPU is lost" {
  set_time_limit(8m)
  tab = open_lab()
  wait(1s)
  tab.lose_gpu(missing_for: 1s)
  wait(5s)
  develop(tab)
  expect whole_slide(tab).count(is_glowing) > 25
}

test "a browser with no GPU is told so" {
  set_time_limit(2m)
  expect open_tab("/").is_visible("This page needs WebGPU.")
}
