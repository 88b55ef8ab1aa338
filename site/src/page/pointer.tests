// The mouse and fingers. test/buttons.mjs holds down the mouse's other buttons.
import shading { vec2 }
import test_tabs { css }
import ../places { sky_middle }
import ./looking {
  drag, open_dry_with_picture, open_rainy, open_rainy_with_picture, pass_time, point, readout, tap,
}

with test_tabs

test "a pinch zooms without touching the skin, the wheel zooms out, and a finger taps" {
  set_time_limit(5m)
  tab = open_dry_with_picture()
  canvas = css("canvas")
  tab.finger_down(canvas, 538, 311)
  tab.finger_down(canvas, 588, 311, finger: 2)
  tab.finger_move(canvas, 638, 311, finger: 2)
  tab.finger_up()
  tab.finger_up(finger: 2)

  // The gold junction has stayed under the first finger, so the gate is twice as far from it.
  tab.point_at(canvas, 376, 275)
  expect tab.texts(css(".readout")) == ["Fires on 1 pulse in 0.25 s"]
  pass_time(tab, 2s)
  expect tab.texts(css(".sense-touch")) == ["Touch"]

  for _ in 0..8 { tab.scroll_by(canvas, 0, 100) }
  tab.finger_down(canvas, 593, 98)
  tab.finger_up()
  pass_time(tab, 2s)
  expect tab.has_text(css(".lanes"), "Ache 0.8 s")
}

test "a mouse that's nudged while a finger is down doesn't cut what lies between them" {
  set_time_limit(5m)
  tab = open_rainy_with_picture()
  tab.click("Cut")
  point(tab, vec2(1600, 720))
  tab.finger_down(css("canvas"), 600, 380)
  point(tab, vec2(1602, 720))
  tab.finger_up()
  point(tab, vec2(1440, 722))
  expect tab.texts(css(".readout")) == ["2.92 s from end to end"]
}

test "a mouse that leaves the picture doesn't drop the fiber that a finger is drawing" {
  set_time_limit(5m)
  tab = open_rainy_with_picture()
  tab.click("Fiber")
  point(tab, vec2(1600, 720))
  tab.finger_down(css("canvas"), 650, 50)
  tab.finger_move(css("canvas"), 700, 50)
  tab.hover("Cut")
  tab.finger_move(css("canvas"), 750, 50)
  tab.finger_up()
  point(tab, sky_middle)
  expect tab.texts(css(".readout")) == ["0.83 s from end to end"]
}

test "a right click cuts nothing" {
  set_time_limit(5m)
  tab = open_rainy()
  drag(tab, [(700, 510), (880, 510)], using: "Fiber")
  tab.click("Cut")
  point(tab, vec2(860, 510))
  tab.right_click(css("canvas"))
  point(tab, vec2(790, 510))
  expect readout(tab) == "0.75 s from end to end"

  tap(tab, vec2(860, 510))
  point(tab, vec2(790, 510))
  expect readout(tab) == ""
}

test "on an upright phone, a line far below the figure is refused, and leaves nothing" {
  set_time_limit(5m)
  tab = open_rainy()
  tab.resize(390, 800)
  pass_time(tab, 50ms)
  tab.click("Fiber")
  canvas = css("canvas")
  tab.point_at(canvas, 60, 600)
  tab.pointer_down()
  tab.point_at(canvas, 150, 620)
  tab.point_at(canvas, 260, 600)
  tab.pointer_up()

  // The pointer is where the junction would be, and then on the fiber.
  expect readout(tab) == ""
  tab.point_at(canvas, 150, 620)
  expect readout(tab) == ""
  expect tab.is_visible("That would go past the picture's edge. Keep the whole line inside it.")
}
