import shading { vec2 }
import test_tabs { BrowserTab, css, open_tab }
import ./anatomy { calf, knee, toe }
import ./looking {
  brightest, brightness, color_at, drag, is_on, lanes, look, met, open_dry_with_picture, open_rainy,
  open_rainy_with_picture, pass_time, point, readout, set_kept_text, tap,
}
import ./places { gold_junction, nose, sky_junction, sky_line, sky_middle }

with test_tabs

test "a browser without WebGPU is told so" {
  expect open_tab("/").is_visible("This page needs WebGPU.")
}

test "the figure stands out from the sky, and each kind of fiber has its color" {
  set_time_limit(5m)
  tab = open_dry_with_picture()
  look(tab)
  (sky, top_of_arm) = (color_at(tab, 760, 320), brightest(tab, (760, 376), (760, 392)))
  expect sky.b > 10 and top_of_arm.b > sky.b + 40
  ache = brightest(tab, (770, 646), (770, 672))
  expect ache.r > ache.g + 40 and ache.r > ache.b + 20
  touch = brightest(tab, (780, 700), (780, 712))
  expect touch.b > touch.r + 30 and touch.g > 100
}

test "a tap flashes, and then its ache creeps up the leg" {
  set_time_limit(5m)
  tab = open_dry_with_picture()
  tap(tab, toe)
  look(tab)
  expect brightness(color_at(tab, 146, 803)) > 650

  // A bare fiber carries a pulse 240 units in a second.
  pass_time(tab, 1950ms)
  look(tab)
  head = brightest(tab, (590, 714), (630, 710))
  expect head.r > 245 and head.b > 220
  expect brightest(tab, (800, 640), (800, 664)).r < 200
}

test "the world is drawn again after the GPU is lost" {
  set_time_limit(5m)
  tab = open_dry_with_picture()
  tab.set_frame_rate(2)
  tab.set_gpu_drawing(true)
  tab.lose_gpu(missing_for: 1s)
  test_tabs.wait(3500ms)
  expect brightest(tab, (760, 376), (760, 392)).b > color_at(tab, 760, 320).b + 40
}

test "the gate is dark when it's open, and violet while touch holds it shut" {
  set_time_limit(5m)
  tab = open_dry_with_picture()
  look(tab)
  ring = brightest(tab, (898, 586), (906, 586))
  expect ring.r > 120 and ring.r > ring.b + 40
  expect brightness(color_at(tab, 920, 586)) < 200

  point(tab, vec2(440, 770))
  tab.pointer_down()
  pass_time(tab, 1800ms)
  look(tab)
  iris = color_at(tab, 920, 586)
  expect iris.b > 220 and iris.b > iris.g + 20
}

test "the record has a stripe for the bump and a later one for its ache, and says how late" {
  set_time_limit(5m)
  tab = open_dry_with_picture()
  expect lanes(tab) == ["Touch", "Ache", "Chord", "Stroke"]
  tap(tab, nose)
  pass_time(tab, 2s)
  expect lanes(tab) == ["Touch 0.1 s", "Ache 0.8 s", "Chord", "Stroke"]
  tap(tab, toe)
  pass_time(tab, 9s)
  look(tab)
  expect lanes(tab) == ["Touch 1.1 s", "Ache 4.9 s", "Chord", "Stroke"]

  // The record drifts 54 units in a second, from x = 956.
  touch = brightest(tab, (526, 74), (546, 74))
  expect touch.b > 150 and touch.b > touch.r + 60
  ache = brightest(tab, (734, 110), (754, 110))
  expect ache.r > 150 and ache.r > ache.b + 60
  expect brightest(tab, (526, 110), (546, 110)).r < 70
}

test "the record shows the calf's bump and then its ache, unless the spot is rubbed" {
  set_time_limit(5m)
  tab = open_dry_with_picture()
  tap(tab, calf)
  pass_time(tab, 500ms)
  tab.pointer_down()
  pass_time(tab, 4s)
  tab.pointer_up()
  pass_time(tab, 2s)
  expect lanes(tab) == ["Touch 0.8 s", "Ache", "Chord", "Stroke"]
  tap(tab, calf)
  pass_time(tab, 4s)
  expect lanes(tab) == ["Touch 0.8 s", "Ache 3.5 s", "Chord", "Stroke"]
}

test "a touch lights the twigs of its ending, and then its area of the brain" {
  set_time_limit(5m)
  tab = open_dry_with_picture()
  look(tab)
  twigs = brightest(tab, (1344, 646), (1380, 646))
  area = brightest(tab, (1030, 90), (1050, 90))
  tap(tab, vec2(1400, 570))
  pass_time(tab, 250ms)
  look(tab)
  expect brightest(tab, (1344, 646), (1380, 646)).r > twigs.r + 60

  // The light takes half a second to get from the chin to the tips of the brain's branches.
  for _ in 0..6 {
    pass_time(tab, 100ms)
    tap(tab, vec2(1160, 290))
  }

  look(tab)
  expect brightest(tab, (1030, 90), (1050, 90)).b > area.b + 40
}

test "passing pulses throw sparks into the dark between the bundles" {
  set_time_limit(5m)
  tab = open_dry_with_picture()
  look(tab)
  at_rest = greens_between_bundles(tab)
  pass_time(tab, 20ms)
  tap(tab, toe)
  pass_time(tab, 1s)
  look(tab)
  lit = greens_between_bundles(tab)
  greens = List.filled_by(60, k => lit[k] - at_rest[k])
  expect List
    .filled_by(54, k => greens[k + 3] - max(greens[k], greens[k + 6]))
    .any(peak => peak > 40)
}

// The green light in a row of pixels up the back thigh, which one touch fiber crosses.
fn greens_between_bundles(tab: BrowserTab) -> List<Int> {
  List.filled_by(60, k => color_at(tab, 740.0 + F64(k) * 2.0, 692.0 - F64(k) * 0.6).g)
}

test "the page opens with a hailstone falling toward the toe, and Slow slows it" {
  set_time_limit(5m)
  tab = open_rainy_with_picture()
  tab.click("Slow")
  pass_time(tab, 2s)
  look(tab)
  expect is_on(tab, "Slow")
  expect brightness(brightest(tab, (202, 520), (214, 460))) > 700
}

test "the brush thickens a fiber with beads, and the readout shows that it's quicker" {
  set_time_limit(5m)
  tab = open_dry_with_picture()
  point(tab, gold_junction)
  expect tab.texts(css(".readout")) == ["Fires on 3 pulses in 0.25 s"]
  point(tab, vec2(1440, 722))
  expect tab.texts(css(".readout")) == ["2.92 s from end to end"]
  look(tab)
  bare = light_across(tab, 722)

  tab.press("i")
  expect is_on(tab, "Insulate")
  drag(tab, [(1422, 690), (1458, 756)])
  expect tab.texts(css(".readout")) == ["2.58 s from end to end"]
  pass_time(tab, 20ms)
  look(tab)
  expect light_across(tab, 722) > bare + 40
}

// The red light in a short row of pixels across the fiber that runs down the front shin.
fn light_across(tab: BrowserTab, y: F64) -> Int {
  List.filled_by(8, k => color_at(tab, 1432.0 + F64(k) * 2.0, y).r).sum()
}

test "a fiber can be drawn in the sky, where it grows a junction, and cut again" {
  set_time_limit(5m)
  tab = open_dry_with_picture()
  drag(tab, sky_line(), using: "Blocker")
  expect tab.is_visible("A blocker has to end on the junction that it holds shut.")

  drag(tab, sky_line(), using: "Fiber")
  look(tab)
  expect brightest(tab, (1400, 96), (1400, 104)).r > 110
  expect brightest(tab, (1500, 84), (1500, 92)).r > 150

  tap(tab, sky_middle, using: "Cut")
  look(tab)
  expect brightest(tab, (1400, 96), (1400, 104)).r < 50
  expect brightest(tab, (1500, 84), (1500, 92)).r < 50
}

test "an ache that's felt washes red over the outline" {
  set_time_limit(5m)
  tab = open_dry_with_picture()
  tap(tab, toe)
  pass_time(tab, 5600ms)
  look(tab)
  top_of_arm = brightest(tab, (760, 376), (760, 392))
  expect top_of_arm.r > 180 and top_of_arm.r > top_of_arm.b
}

test "a pinch zooms without touching the skin, the wheel zooms out, and a finger taps" {
  set_time_limit(5m)
  tab = open_dry_with_picture()
  canvas = css("canvas")
  tab.finger_down(canvas, 538, 311)
  tab.finger_down(canvas, 588, 311, finger: 2)
  tab.finger_move(canvas, 638, 311, finger: 2)
  tab.finger_up()
  tab.finger_up(finger: 2)

  // The gold junction has stayed under the first finger, so the gate is twice as far from it.
  tab.point_at(canvas, 376, 275)
  expect tab.texts(css(".readout")) == ["Fires on 1 pulse in 0.25 s"]
  pass_time(tab, 2s)
  expect tab.texts(css(".sense-touch")) == ["Touch"]

  for _ in 0..8 { tab.scroll_by(canvas, 0, 100) }
  tab.finger_down(canvas, 593, 98)
  tab.finger_up()
  pass_time(tab, 2s)
  expect tab.has_text(css(".lanes"), "Ache 0.8 s")
}

test "sound is off at first, and the world goes on once it's turned on" {
  set_time_limit(5m)
  tab = open_rainy_with_picture()
  expect tab.attribute("Sound", "aria-pressed") == "false"
  tab.click("Sound")
  pass_time(tab, 7s)
  expect is_on(tab, "Sound") and tab.has_text(css(".lanes"), "Ache 4.9 s")
}

test "a fiber that doubles back, to a junction on the middle of a pixel, leaves the picture whole" {
  set_time_limit(5m)
  tab = open_dry_with_picture()
  drag(tab, [(1301, 101), (1401, 101)], using: "Fiber")
  drag(tab, [(1401, 101), (1426, 101), (1401, 101)])
  look(tab)
  expect color_at(tab, 1401, 101).r > 150 and color_at(tab, 1401, 130).b > 10
}

test "a junction lights one arc for its one recent pulse, clockwise from the top" {
  set_time_limit(5m)
  tab = open_dry_with_picture()
  tap(tab, knee)
  pass_time(tab, 1380ms)
  look(tab)
  (first, third) = (color_at(tab, 1085, 616), color_at(tab, 1066, 616))
  expect first.r > 240 and 100 < third.r < 220
}

test "the brush shows its size, and a fiber shows while it's being drawn" {
  set_time_limit(5m)
  tab = open_dry_with_picture()
  tab.click("Strip")
  point(tab, sky_middle)
  look(tab)
  expect brightest(tab, (1408, 100), (1416, 100)).r > 130 and color_at(tab, 1400, 100).r < 60

  pass_time(tab, 20ms)
  tab.press("f")
  tab.pointer_down()
  point(tab, sky_junction)
  look(tab)
  expect brightest(tab, (1450, 96), (1450, 104)).r > 130
}

test "a fiber glows behind a pulse, and not ahead of it" {
  set_time_limit(5m)
  tab = open_dry_with_picture()
  tap(tab, knee)
  pass_time(tab, 2200ms)
  look(tab)

  // The knee's last pulse is near x = 1245, and is moving to the left.
  (behind, ahead) =
    (brightest(tab, (1290, 660), (1290, 672)), brightest(tab, (1200, 660), (1200, 672)))
  expect behind.r > ahead.r + 30
}

test "a mouse that's nudged while a finger is down doesn't cut what lies between them" {
  set_time_limit(5m)
  tab = open_rainy_with_picture()
  tab.click("Cut")
  point(tab, vec2(1600, 720))
  tab.finger_down(css("canvas"), 600, 380)
  point(tab, vec2(1602, 720))
  tab.finger_up()
  point(tab, vec2(1440, 722))
  expect tab.texts(css(".readout")) == ["2.92 s from end to end"]
}

test "a mouse that leaves the picture doesn't drop the fiber that a finger is drawing" {
  set_time_limit(5m)
  tab = open_rainy_with_picture()
  tab.click("Fiber")
  point(tab, vec2(1600, 720))
  tab.finger_down(css("canvas"), 650, 50)
  tab.finger_move(css("canvas"), 700, 50)
  tab.hover("Cut")
  tab.finger_move(css("canvas"), 750, 50)
  tab.finger_up()
  point(tab, sky_middle)
  expect tab.texts(css(".readout")) == ["0.83 s from end to end"]
}

test "the brush paints while its key is held down" {
  set_time_limit(5m)
  tab = open_rainy_with_picture()
  tab.key_down("i")
  point(tab, vec2(1422, 690))
  tab.pointer_down()
  tab.key_repeat("i")
  point(tab, vec2(1458, 756))
  tab.pointer_up()
  tab.key_up("i")
  point(tab, vec2(1440, 722))
  expect tab.texts(css(".readout")) == ["2.58 s from end to end"]
}

test "one click on Reset loses nothing, until the learner agrees to start over" {
  set_time_limit(5m)
  tab = open_rainy_with_picture()
  drag(tab, sky_line(), using: "Fiber")
  tab.click("Reset")
  tab.press("escape")
  point(tab, sky_middle)
  expect tab.texts(css(".readout")) == ["0.83 s from end to end"]

  tab.click("Reset")
  tab.click("Start over")
  point(tab, sky_middle)
  expect tab.texts(css(".readout")) == []
}

fn press_keys(tab: BrowserTab, key: Str, times: Int) {
  for _ in 0..times { tab.press(key) }
}

// Each stride is 40 units.
fn drag_by_keys(tab: BrowserTab, tool_key: Str, arrow: Str, strides: Int) {
  tab.press(tool_key)
  tab.key_down("space")
  tab.key_repeat("space")
  press_keys(tab, "shift+{arrow}", strides)
  tab.key_up("space")
}

test "the keys can draw, tune, paint, strip, block and cut, and read what's there" {
  set_time_limit(5m)
  tab = open_rainy_with_picture()
  tab.press("tab")
  press_keys(tab, "down", 10)
  drag_by_keys(tab, "f", "right", 5)
  expect readout(tab) == "Fires on 1 pulse in 0.25 s"
  tab.press("u")
  tab.press("space")
  expect readout(tab) == "Fires on 2 pulses in 0.25 s"

  drag_by_keys(tab, "i", "left", 5)
  expect readout(tab) == "0.17 s from end to end"
  drag_by_keys(tab, "s", "right", 2)
  expect readout(tab) == "0.47 s from end to end"
  tab.press("c")
  tab.press("space")
  expect readout(tab) == ""

  drag_by_keys(tab, "b", "right", 2)
  expect tab.is_visible("A blocker has to end on the junction that it holds shut.")
}

test "the keys can rub an ache away, and stop when the focus moves on" {
  set_time_limit(5m)
  tab = open_rainy_with_picture()
  tab.press("tab")
  tab.press("space")
  tab.key_down("space")
  pass_time(tab, 5s)
  tab.press("tab")
  tab.key_up("space")
  pass_time(tab, 3s)
  expect met(tab) == ["2"]

  tab.press("shift+tab")
  tab.press("space")
  pass_time(tab, 6s)
  expect met(tab) == ["1", "2"]
}

test "the keys zoom, and the picture follows them" {
  set_time_limit(5m)
  tab = open_rainy_with_picture()
  tab.press("tab")
  press_keys(tab, "+", 3)
  press_keys(tab, "shift+right", 40)
  expect tab.count(css(".guide.over-figure")) == 1
  box = tab.bounding_box(css(".crosshair"))
  expect 430 < box.x < 860 - box.width and 0 < box.y < 510 - box.height

  tab.press("0")
  expect tab.count(css(".guide.over-figure")) == 0
}

test "on an upright phone, a line far below the figure is refused, and leaves nothing" {
  set_time_limit(5m)
  tab = open_rainy()
  tab.resize(390, 800)
  pass_time(tab, 50ms)
  tab.click("Fiber")
  canvas = css("canvas")
  tab.point_at(canvas, 60, 600)
  tab.pointer_down()
  tab.point_at(canvas, 150, 620)
  tab.point_at(canvas, 260, 600)
  tab.pointer_up()

  // The pointer is where the junction would be, and then on the fiber.
  expect readout(tab) == ""
  tab.point_at(canvas, 150, 620)
  expect readout(tab) == ""
  expect tab.is_visible("That would go past the picture's edge. Keep the whole line inside it.")
}

// The most light within a pixel of a place in the window.
fn light_near(tab: BrowserTab, x: F64, y: F64) -> Int {
  [-1.0, 0.0, 1.0].map(step => brightness(tab.color_at(css("canvas"), x + step, y + step))).max()
    else 0
}

test "the picture's edge shows while Fiber or Blocker is in hand, where there's sky beyond it" {
  set_time_limit(5m)
  tab = open_rainy_with_picture()

  // Each window has places on the two edges that have sky beyond them, and on one that hasn't.
  for (width, height, tool, edges, rim) in [
    (390, 800, "Fiber", [(60.0, 284.5), (60.0, 515.5)], (1.5, 340.5)),
    (800, 340, "Blocker", [(113.5, 260.0), (686.5, 100.0)], (600.5, 1.5)),
  ] {
    pass_time(tab, 20ms)
    tab.resize(width, height)
    tab.click("Tune")
    look(tab)
    expect edges.all(((x, y)) => light_near(tab, x, y) < 100)

    pass_time(tab, 20ms)
    tab.click(tool)
    look(tab)
    expect edges.all(((x, y)) => 150 < light_near(tab, x, y) < 300)
    expect light_near(tab, rim.0, rim.1) < 100
  }
}

test "in a wide window, the picture's edge breaks off at the guide, for as far as that goes" {
  set_time_limit(5m)
  tab = open_rainy_with_picture()
  tab.resize(1500, 700)
  tab.click("6")
  look(tab)

  // The edge is at x = 159.8. These are the canvas's own pixels, without the words over them.
  box = tab.bounding_box(css(".guide"))
  expect box.x < 159 and 161 < box.x + box.width
  expect [0.0, 0.3, 0.6, 1.0].all(part => light_near(tab, 159.5, box.y + box.height * part) < 100)
  expect [box.y - 16, box.y + box.height + 16].all(y => light_near(tab, 159.5, y) > 150)

  pass_time(tab, 20ms)
  tab.click(css("summary"))
  look(tab)
  expect light_near(tab, 159.5, box.y + box.height) > 150
}

test "a right click cuts nothing" {
  set_time_limit(5m)
  tab = open_rainy()
  drag(tab, [(700, 510), (880, 510)], using: "Fiber")
  tab.click("Cut")
  point(tab, vec2(860, 510))
  tab.right_click(css("canvas"))
  point(tab, vec2(790, 510))
  expect readout(tab) == "0.75 s from end to end"

  tap(tab, vec2(860, 510))
  point(tab, vec2(790, 510))
  expect readout(tab) == ""
}

test "holding Space is one press, however often the key repeats" {
  set_time_limit(5m)
  tab = open_rainy()
  tab.set_frame_rate(10)
  tab.press("tab")
  tab.press("space")
  tab.key_down("space")
  for _ in 0..50 {
    pass_time(tab, 100ms)
    tab.key_repeat("space")
  }

  tab.key_up("space")
  pass_time(tab, 7s)
  expect met(tab) == ["2"]
}

test "the race waits while its tab is hidden" {
  set_time_limit(5m)
  tab = open_dry_with_picture()
  tap(tab, toe)
  pass_time(tab, 2s)
  tab.hide()
  pass_time(tab, 1m)
  tab.show()
  pass_time(tab, 100ms)
  expect met(tab) == []
  pass_time(tab, 4s)
  expect met(tab) == ["1"]
}

test "the keys can stroke the arm, at full speed, in Slow and by stepping" {
  set_time_limit(5m)
  for (button, time) in [("Touch", 50ms), ("Slow", 200ms), ("Pause", 0s)] {
    tab = open_rainy()
    tab.set_frame_rate(20)
    tab.click(button)
    tab.focus("Pointer")
    press_keys(tab, "shift+right", 32)
    press_keys(tab, "shift+up", 12)
    tab.key_down("space")
    for k in 0..34 {
      if k < 21 { tab.press("left") }
      if k < 8 { tab.press("down") }
      if k < 21 and k % 2 == 0 { tab.press("left") }
      if button == "Pause" { tab.press(".") } else { pass_time(tab, time) }
    }

    tab.key_up("space")
    expect (button, met(tab).join("")) == (button, "5")
    set_kept_text(tab, none)
    tab.close()
  }
}
