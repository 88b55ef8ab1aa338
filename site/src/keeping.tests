import test_tabs { BrowserTab, css, wait }
import ./looking { drag, open_undrawn, point, readout, tap }

with test_tabs

fn reload(tab: BrowserTab) {
  tab.reload()
  wait(20ms)
}

fn read_at(tab: BrowserTab, x: F64, y: F64) -> Text {
  point(tab, x, y)
  readout(tab)
}

fn met(tab: BrowserTab) -> List<Text> { tab.texts(css(".met")) }

fn lanes(tab: BrowserTab) -> List<Text> { tab.texts(css(".lanes li")) }

fn messages(tab: BrowserTab) -> List<Text> { tab.texts(css(".toast")) }

fn draw_in_sky(tab: BrowserTab, y: F64) {
  tab.click("Fiber")
  drag(tab, [(1300, y), (1500, y)])
}

// A fiber is drawn, insulated and tuned, the nose's ache is cut, and the first lesson is met.
fn open_and_work() -> BrowserTab {
  tab = open_undrawn()
  tab.set_frame_rate(10)
  draw_in_sky(tab, 100)
  tab.click("Insulate")
  drag(tab, [(1300, 100), (1500, 100)])
  tab.click("Tune")
  tap(tab, 1500, 100)
  tab.click("Cut")
  tap(tab, 1130, 210)
  tab.click("Touch")
  tap(tab, 146, 803)
  wait(6s)
  expect met(tab) == ["1"]
  tab
}

test "a reload keeps what was drawn, painted, tuned and cut, and the lesson that was met" {
  set_time_limit(5m)
  tab = open_and_work()
  tab.click("Rain")
  tab.click("Strip")
  reload(tab)
  expect read_at(tab, 1400, 100) == "0.17 s from end to end"
  expect read_at(tab, 1500, 100) == "Fires on 2 pulses in 0.25 s"
  expect met(tab) == ["1"] and messages(tab) == []
  expect lanes(tab) == ["Touch", "Ache", "Chord", "Stroke"]
  expect ["Rain", "Touch"].all(button => tab.attribute(button, "aria-pressed") == "true")

  // The first hailstone has to land and be felt before the figure is at rest.
  tab.click("Rain")
  wait(8s)
  tap(tab, 1186, 196)
  wait(2s)
  expect lanes(tab) == ["Touch 0.1 s", "Ache 4.9 s", "Chord", "Stroke"]
}
