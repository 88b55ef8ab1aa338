import test_tabs { BrowserTab, TestColor, css, open_blank_tab, open_tab, wait }

// The window is half the size of the world, so a place in the world is easy to find in it.
fn open_world() -> BrowserTab {
  tab = open_blank_tab()
  tab.add_gpu()
  tab.resize(860, 510)
  tab.visit("/")
  wait(50ms)
  tab
}

fn color_at(tab: BrowserTab, x: F64, y: F64) -> TestColor {
  tab.color_at(css("canvas"), x / 2.0, y / 2.0)
}

test "the figure stands out from the sky" with test_tabs {
  set_time_limit(120s)
  tab = open_world()
  (sky, top_of_arm) = (color_at(tab, 760, 320), color_at(tab, 760, 388))
  expect sky.b > 10 and top_of_arm.b > sky.b + 40
}

test "a browser without WebGPU is told so" with test_tabs {
  expect open_tab("/").is_visible("This page needs WebGPU.")
}
