// Watch and its panel, on the page.
import shading { Vec2 }
import test_tabs { BrowserTab, css, wait }
import ../anatomy { knee, toe }
import ../places { gold_junction, red_junction }
import ./looking { brightest, look, open_dry, open_dry_with_picture, pass_time, tap, verdict }

with test_tabs

pub fn watch(tab: BrowserTab, at: Vec2) {
  tab.press("w")
  tap(tab, at)
}

test "a finger watches a junction, and the keys watch another and work the panel" {
  set_time_limit(5m)
  tab = open_dry()
  tab.click("Watch")
  tab.finger_down(css("canvas"), 457, 293)
  tab.finger_up()
  expect verdict(tab) == "Nothing yet."

  // The crosshair starts on the toe, and goes from there to the blue junction in the hip.
  tab.focus("Pointer")
  tab.press("space")
  wait(5s)
  expect verdict(tab) == "Fired 7 times."
  for _ in 0..20 { tab.press("shift+right") }
  for _ in 0..18 { tab.press("up") }
  tab.press("space")
  expect verdict(tab) == "Fired 4 times."

  for key in ["tab", "enter"] { tab.press(key) }
  expect tab.is_focused("Next pulse") and tab.count(css(".waiting")) == 1
  for key in ["tab", "enter"] { tab.press(key) }
  expect verdict(tab) == "closed"
}

test "the picture marks the watched junction and the fiber to paint, until the panel is closed" {
  set_time_limit(5m)
  tab = open_dry_with_picture()
  tap(tab, knee)
  pass_time(tab, 8s)
  watch(tab, gold_junction)
  expect verdict(tab) == "Too far apart: the closest 3 took 1.63 s."
  look(tab)

  // These cross the ring, the longest of the gold fibers, and the shortest.
  lines = [
    ((1076.0, 644.0), (1076.0, 652.0)), ((1200.0, 660.0), (1200.0, 672.0)),
    ((1200.0, 578.0), (1200.0, 590.0)),
  ]
  expect lines.map(((from, to)) => brightest(tab, from, to).b > 170) == [true, true, false]

  pass_time(tab, 20ms)
  tab.click("Close the panel")
  look(tab)
  expect verdict(tab) == "closed"
  expect lines.all(((from, to)) => brightest(tab, from, to).b < 170)
}

pub fn drawn(tab: BrowserTab, part: Str) -> Text { tab.attribute(css("path.{part}"), "d") else "" }

// The tick of each mark in one of the chart's rows, if the chart begins at `first`.
pub fn marks(tab: BrowserTab, row: Str, first: Int) -> List<Int> {
  drawn(tab, row).split('M').list().filter_map(mark => first + try mark.cut(' ').0.to_int())
}

test "the chart shows each pulse and firing, and the recent pulses against the threshold" {
  set_time_limit(5m)
  tab = open_dry()
  watch(tab, red_junction)
  expect verdict(tab) == "Nothing yet." and tab.count(css(".chart")) == 0
  tap(tab, toe)
  wait(2s)
  expect verdict(tab) == "Too few: 0 of 1."

  wait(10s)
  expect verdict(tab) == "Fired 7 times."
  expect marks(tab, "blocking", 129) == [129, 129, 139, 139, 149, 149, 159, 159]
  expect marks(tab, "exciting", 129) == [370, 390, 400, 410]
  expect marks(tab, "firings", 129) == [370, 380, 390, 400, 410, 420, 430]
  expect drawn(tab, "charge")
    == "M0 2H10V4H20V6H40V4H50V2H60V0H241V-1H261V-2H281V-3H291V-2H301V-1H311V0H661"
  expect drawn(tab, "threshold") == "M0 -1H661"
  expect tab.texts(css(".scale span")) == ["0 s", "1 s", "2 s", "3 s", "4 s", "5 s"]

  // It shows the threshold that the junction had then.
  before = tab.texts(css(".watch"))
  tap(tab, red_junction, using: "Tune")
  wait(1s)
  expect tab.texts(css(".watch")) == before and tab.is_visible("Threshold 1")
  expect drawn(tab, "threshold") == "M0 -1H661"
}
