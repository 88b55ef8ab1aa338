// What the page needs of its browser: a GPU, frames and sound.
import test_tabs { css, open_tab, wait }
import ../anatomy { toe }
import ./looking {
  brightest, color_at, is_on, met, open_dry_with_picture, open_rainy_with_picture, pass_time, tap,
}

with test_tabs

test "a browser without WebGPU is told so" {
  expect open_tab("/").is_visible("This page needs WebGPU.")
}

test "the world is drawn again after the GPU is lost" {
  set_time_limit(5m)
  tab = open_dry_with_picture()
  tab.set_frame_rate(2)
  tab.set_gpu_drawing(true)
  tab.lose_gpu(missing_for: 1s)
  wait(3500ms)
  expect brightest(tab, (760, 376), (760, 392)).b > color_at(tab, 760, 320).b + 40
}

test "the race waits while its tab is hidden" {
  set_time_limit(5m)
  tab = open_dry_with_picture()
  tap(tab, toe)
  pass_time(tab, 2s)
  tab.hide()
  pass_time(tab, 1m)
  tab.show()
  pass_time(tab, 100ms)
  expect met(tab) == []
  pass_time(tab, 4s)
  expect met(tab) == ["1"]
}

test "sound is off at first, and the world goes on once it's turned on" {
  set_time_limit(5m)
  tab = open_rainy_with_picture()
  expect tab.attribute("Sound", "aria-pressed") == "false"
  tab.click("Sound")
  pass_time(tab, 7s)
  expect is_on(tab, "Sound") and tab.has_text(css(".lanes"), "Ache 4.9 s")
}
