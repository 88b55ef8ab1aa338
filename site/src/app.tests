import test_tabs { BrowserTab, TestColor, css, open_blank_tab, open_tab, wait }

// The window is half the size of the world, so a place in the world is easy to find in it.
fn open_world() -> BrowserTab {
  tab = open_blank_tab()
  tab.add_gpu()
  tab.resize(860, 510)
  tab.visit("/")
  wait(50ms)
  tab
}

fn color_at(tab: BrowserTab, x: F64, y: F64) -> TestColor {
  tab.color_at(css("canvas"), x / 2.0, y / 2.0)
}

// A fiber is thinner than a pixel, so this looks a little way up and down.
fn brightest_near(tab: BrowserTab, x: F64, y: F64) -> TestColor {
  colors = List.filled_by(7, k => color_at(tab, x, y + F64(k - 3) * 2.0))
  colors.max_by(color => color.r + color.g + color.b) else TestColor {}
}

test "the figure stands out from the sky" with test_tabs {
  set_time_limit(120s)
  tab = open_world()
  (sky, top_of_arm) = (color_at(tab, 760, 320), color_at(tab, 760, 388))
  expect sky.b > 10 and top_of_arm.b > sky.b + 40
}

test "a browser without WebGPU is told so" with test_tabs {
  expect open_tab("/").is_visible("This page needs WebGPU.")
}

test "each kind of fiber is drawn in its color" with test_tabs {
  set_time_limit(120s)
  tab = open_world()
  ache = brightest_near(tab, 770, 660)
  expect ache.r > ache.g + 40 and ache.r > ache.b + 20
  touch = brightest_near(tab, 780, 706)
  expect touch.b > touch.r + 30 and touch.g > 110
}
