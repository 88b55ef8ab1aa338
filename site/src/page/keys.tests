// The crosshair, and the tools' keys.
import shading { vec2 }
import test_tabs { BrowserTab, css }
import ./looking {
  met, open_rainy, open_rainy_with_picture, pass_time, point, readout, set_kept_text,
}

with test_tabs

fn press_keys(tab: BrowserTab, key: Str, times: Int) {
  for _ in 0..times { tab.press(key) }
}

// Each stride is 40 units.
fn drag_by_keys(tab: BrowserTab, tool_key: Str, arrow: Str, strides: Int) {
  tab.press(tool_key)
  tab.key_down("space")
  tab.key_repeat("space")
  press_keys(tab, "shift+{arrow}", strides)
  tab.key_up("space")
}

test "the first lesson can be met with the keyboard alone" {
  set_time_limit(5m)
  tab = open_rainy_with_picture()
  tab.press("tab")
  tab.press("space")
  pass_time(tab, 6s)
  expect met(tab) == ["1"]
}

test "the keys can rub an ache away, and stop when the focus moves on" {
  set_time_limit(5m)
  tab = open_rainy_with_picture()
  tab.press("tab")
  tab.press("space")
  tab.key_down("space")
  pass_time(tab, 5s)
  tab.press("tab")
  tab.key_up("space")
  pass_time(tab, 3s)
  expect met(tab) == ["2"]

  tab.press("shift+tab")
  tab.press("space")
  pass_time(tab, 6s)
  expect met(tab) == ["1", "2"]
}

test "holding Space is one press, however often the key repeats" {
  set_time_limit(5m)
  tab = open_rainy()
  tab.set_frame_rate(10)
  tab.press("tab")
  tab.press("space")
  tab.key_down("space")
  for _ in 0..50 {
    pass_time(tab, 100ms)
    tab.key_repeat("space")
  }

  tab.key_up("space")
  pass_time(tab, 7s)
  expect met(tab) == ["2"]
}

test "the keys can stroke the arm, at full speed, in Slow and by stepping" {
  set_time_limit(20m)
  for (button, time) in [("Touch", 50ms), ("Slow", 200ms), ("Pause", 0s)] {
    tab = open_rainy()
    tab.set_frame_rate(20)
    tab.click(button)
    tab.focus("Pointer")
    press_keys(tab, "shift+right", 32)
    press_keys(tab, "shift+up", 12)
    tab.key_down("space")
    for k in 0..34 {
      if k < 21 { tab.press("left") }
      if k < 8 { tab.press("down") }
      if k < 21 and k % 2 == 0 { tab.press("left") }
      if button == "Pause" { tab.press(".") } else { pass_time(tab, time) }
    }

    tab.key_up("space")
    expect (button, met(tab).join("")) == (button, "5")
    set_kept_text(tab, none)
    tab.close()
  }
}

test "the keys can draw, tune, paint, strip, block and cut, and read what's there" {
  set_time_limit(5m)
  tab = open_rainy_with_picture()
  tab.press("tab")
  press_keys(tab, "down", 10)
  drag_by_keys(tab, "f", "right", 5)
  expect readout(tab) == "Fires on 1 pulse in 0.25 s"
  tab.press("u")
  tab.press("space")
  expect readout(tab) == "Fires on 2 pulses in 0.25 s"

  drag_by_keys(tab, "i", "left", 5)
  expect readout(tab) == "0.17 s from end to end"
  drag_by_keys(tab, "s", "right", 2)
  expect readout(tab) == "0.47 s from end to end"
  tab.press("c")
  tab.press("space")
  expect readout(tab) == ""

  drag_by_keys(tab, "b", "right", 2)
  expect tab.is_visible("A blocker has to end on the junction that it holds shut.")
}

test "the brush paints while its key is held down" {
  set_time_limit(5m)
  tab = open_rainy_with_picture()
  tab.key_down("i")
  point(tab, vec2(1422, 690))
  tab.pointer_down()
  tab.key_repeat("i")
  point(tab, vec2(1458, 756))
  tab.pointer_up()
  tab.key_up("i")
  point(tab, vec2(1440, 722))
  expect tab.texts(css(".readout")) == ["2.58 s from end to end"]
}

test "the keys zoom, and the picture follows them" {
  set_time_limit(5m)
  tab = open_rainy_with_picture()
  tab.press("tab")
  press_keys(tab, "+", 3)
  press_keys(tab, "shift+right", 40)
  expect tab.count(css(".guide.over-figure")) == 1
  box = tab.bounding_box(css(".crosshair"))
  expect 430 < box.x < 860 - box.width and 0 < box.y < 510 - box.height

  tab.press("0")
  expect tab.count(css(".guide.over-figure")) == 0
}
