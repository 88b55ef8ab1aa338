// Watching and pausing, on the page.
import test_tabs { BrowserTab, css, wait }
import ./looking { brightest, brightness, drag, look, open_undrawn, open_world, pass_time, tap }

with test_tabs

fn reset(tab: BrowserTab) {
  tab.click("Reset")
  tab.click("Start over")
}

fn open_dry() -> BrowserTab {
  tab = open_undrawn()
  tab.click("Rain")
  reset(tab)
  tab.set_frame_rate(10)
  tab
}

fn verdict(tab: BrowserTab) -> Text { tab.texts(css(".verdict")).first() else "closed" }

fn watch(tab: BrowserTab, x: F64, y: F64) {
  tab.press("w")
  tap(tab, x, y)
}

test "the picture marks the watched junction and the fiber to paint, until the panel is closed" {
  set_time_limit(5m)
  tab = open_world()
  tap(tab, 1376, 624)
  pass_time(tab, 8s)
  watch(tab, 1076, 622)
  expect verdict(tab) == "Too far apart: the closest 3 took 1.63 s."
  look(tab)

  // These cross the ring, the longest of the gold fibers, and the shortest.
  lines = [
    ((1076.0, 644.0), (1076.0, 652.0)), ((1200.0, 660.0), (1200.0, 672.0)),
    ((1200.0, 578.0), (1200.0, 590.0)),
  ]
  expect lines.map(((from, to)) => brightest(tab, from, to).b > 170) == [true, true, false]

  pass_time(tab, 20ms)
  tab.click("Close the panel")
  look(tab)
  expect verdict(tab) == "closed"
  expect lines.all(((from, to)) => brightest(tab, from, to).b < 170)
}

test "a finger watches a junction, and the keys watch another and close the panel" {
  set_time_limit(5m)
  tab = open_dry()
  tab.click("Watch")
  tab.finger_down(css("canvas"), 457, 293)
  tab.finger_up()
  expect verdict(tab) == "Nothing yet."

  // The crosshair starts on the toe, and goes from there to the blue junction in the hip.
  tab.focus("Pointer")
  tab.press("space")
  wait(5s)
  expect verdict(tab) == "Fired 7 times."
  for _ in 0..20 { tab.press("shift+right") }
  for _ in 0..18 { tab.press("up") }
  tab.press("space")
  expect verdict(tab) == "Fired 4 times."

  tab.press("tab")
  tab.press("enter")
  expect verdict(tab) == "closed"
}

test "lessons 3 and 4 mention Watch" {
  set_time_limit(5m)
  tab = open_undrawn()
  for lesson in ["3", "4"] {
    tab.click(lesson)
    expect tab.has_text(css(".guide"), "Watch")
  }
}
