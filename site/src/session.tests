// Watching and pausing, on the page.
import test_tabs { BoundingBox, BrowserTab, css, wait }
import ./anatomy { knee, toe }
import ./looking {
  brightest, brightness, color_at, is_on, lanes, look, met, open_dry, open_dry_with_picture,
  open_rainy, pass_time, reset, tap, verdict,
}
import ./places { gold_junction, red_junction }

with test_tabs

fn watch(tab: BrowserTab, at: Vec2) {
  tab.press("w")
  tap(tab, at)
}

test "the picture marks the watched junction and the fiber to paint, until the panel is closed" {
  set_time_limit(5m)
  tab = open_dry_with_picture()
  tap(tab, knee)
  pass_time(tab, 8s)
  watch(tab, gold_junction)
  expect verdict(tab) == "Too far apart: the closest 3 took 1.63 s."
  look(tab)

  // These cross the ring, the longest of the gold fibers, and the shortest.
  lines = [
    ((1076.0, 644.0), (1076.0, 652.0)), ((1200.0, 660.0), (1200.0, 672.0)),
    ((1200.0, 578.0), (1200.0, 590.0)),
  ]
  expect lines.map(((from, to)) => brightest(tab, from, to).b > 170) == [true, true, false]

  pass_time(tab, 20ms)
  tab.click("Close the panel")
  look(tab)
  expect verdict(tab) == "closed"
  expect lines.all(((from, to)) => brightest(tab, from, to).b < 170)
}

test "a finger watches a junction, and the keys watch another and work the panel" {
  set_time_limit(5m)
  tab = open_dry()
  tab.click("Watch")
  tab.finger_down(css("canvas"), 457, 293)
  tab.finger_up()
  expect verdict(tab) == "Nothing yet."

  // The crosshair starts on the toe, and goes from there to the blue junction in the hip.
  tab.focus("Pointer")
  tab.press("space")
  wait(5s)
  expect verdict(tab) == "Fired 7 times."
  for _ in 0..20 { tab.press("shift+right") }
  for _ in 0..18 { tab.press("up") }
  tab.press("space")
  expect verdict(tab) == "Fired 4 times."

  for key in ["tab", "enter"] { tab.press(key) }
  expect tab.is_focused("Next pulse") and tab.count(css(".waiting")) == 1
  for key in ["tab", "enter"] { tab.press(key) }
  expect verdict(tab) == "closed"
}

test "lessons 3 and 4 mention Watch" {
  set_time_limit(5m)
  tab = open_rainy()
  for lesson in ["3", "4"] {
    tab.click(lesson)
    expect tab.has_text(css(".guide"), "Watch")
  }
}

fn drawn(tab: BrowserTab, part: Str) -> Text { tab.attribute(css("path.{part}"), "d") else "" }

// The tick of each mark in one of the chart's rows, if the chart begins at `first`.
fn marks(tab: BrowserTab, row: Str, first: Int) -> List<Int> {
  drawn(tab, row).split('M').list().filter_map(mark => first + try mark.cut(' ').0.to_int())
}

test "the chart shows each pulse and firing, and the recent pulses against the threshold" {
  set_time_limit(5m)
  tab = open_dry()
  watch(tab, red_junction)
  expect verdict(tab) == "Nothing yet." and tab.count(css(".chart")) == 0
  tap(tab, toe)
  wait(2s)
  expect verdict(tab) == "Too few: 0 of 1."

  wait(10s)
  expect verdict(tab) == "Fired 7 times."
  expect marks(tab, "blocking", 129) == [129, 129, 139, 139, 149, 149, 159, 159]
  expect marks(tab, "exciting", 129) == [370, 390, 400, 410]
  expect marks(tab, "firings", 129) == [370, 380, 390, 400, 410, 420, 430]
  expect drawn(tab, "charge")
    == "M0 2H10V4H20V6H40V4H50V2H60V0H241V-1H261V-2H281V-3H291V-2H301V-1H311V0H661"
  expect drawn(tab, "threshold") == "M0 -1H661"
  expect tab.texts(css(".scale span")) == ["0 s", "1 s", "2 s", "3 s", "4 s", "5 s"]

  // It shows the threshold that the junction had then.
  before = tab.texts(css(".watch"))
  tap(tab, red_junction, using: "Tune")
  wait(1s)
  expect tab.texts(css(".watch")) == before and tab.is_visible("Threshold 1")
  expect drawn(tab, "threshold") == "M0 -1H661"
}

test "a tap waits out a pause, and takes 22 Steps to reach the brain, in Slow too" {
  set_time_limit(5m)
  tab = open_dry()
  tab.set_frame_rate(4)
  for is_slow in [false, true] {
    if is_slow { tab.click("Slow") }
    tab.click("Pause")
    tap(tab, toe)
    wait(1m)
    for _ in 0..20 { tab.press(".") }
    tab.click("Step")
    wait(1s)
    expect is_on(tab, "Pause") and lanes(tab)[..2] == ["Touch", "Ache"]
    tab.press(".")
    expect lanes(tab)[..2] == ["Touch 1.1 s", "Ache"]

    tab.press("p")
    wait(if is_slow { 20s } else { 5s })
    expect lanes(tab)[..2] == ["Touch 1.1 s", "Ache 4.9 s"] and met(tab) == ["1"]
    reset(tab)
  }
}

test "a tap is marked in the picture for as long as it waits" {
  set_time_limit(5m)
  tab = open_dry_with_picture()
  tab.press("p")
  tap(tab, vec2(700, 900))
  pass_time(tab, 3s)
  look(tab)
  expect brightness(color_at(tab, 700, 900)) > 650
}

test "a held P pauses once, a held full stop steps on, and Reset ends the pause and the watch" {
  set_time_limit(5m)
  tab = open_dry()
  watch(tab, gold_junction)
  tab.key_down("p")
  tab.key_repeat("p")
  tab.key_up("p")
  expect is_on(tab, "Pause")

  tap(tab, knee)
  tab.key_down(".")
  for _ in 0..25 { tab.key_repeat(".") }
  tab.key_up(".")
  expect verdict(tab) == "Too few: 1 of 3."
  tab.click("Next pulse")
  expect not is_on(tab, "Pause")
  wait(5s)
  expect is_on(tab, "Pause") and marks(tab, "exciting", 155) == [155, 195]
  expect drawn(tab, "charge") == "M0 -1H30V0H40V-1H41"

  reset(tab)
  expect not is_on(tab, "Pause") and verdict(tab) == "closed"
}

test "the panel covers no junction, and neither the guide nor the toolbar" {
  set_time_limit(5m)
  tab = open_dry()
  tap(tab, knee)
  wait(7s)
  watch(tab, gold_junction)
  expect verdict(tab) == "Too far apart: the closest 3 took 1.63 s."
  for (width, height) in [(1376, 816), (390, 800)] {
    tab.resize(width, height)
    wait(200ms)
    panel = tab.bounding_box(css(".watch"))
    parts = [panel].list() + tab.bounding_boxes(css(".toolbar > div"))
    expect parts.all(box => box.x >= 0 and box.x + box.width <= F64(width))
    expect parts.all(box => box.y >= 0 and box.y + box.height <= F64(height))
    expect not parts[1..].any(box => box.overlaps(panel))

    unzoomed = Camera { window: vec2(F32(width), F32(height)) }
    for site in World().nerves.sites {
      (corner, size) = (unzoomed.to_window(site.at - vec2(24, 24)), F64(48 / unzoomed.pixel()))
      reach = BoundingBox { x: F64(corner.x), y: F64(corner.y), width: size, height: size }
      expect not panel.overlaps(reach)
    }

    for each_lesson in 1..=7 {
      tab.click("{each_lesson}")
      expect not panel.overlaps(tab.bounding_box(css(".guide")))
    }
  }
}
