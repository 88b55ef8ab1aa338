// Undo, on the page.
import shading { vec2 }
import test_tabs { BrowserTab, css, wait }
import ./anatomy { toe }
import ./looking {
  brightest, drag, look, open_dry, open_world, pass_time, point, read_at, reload, reset, tap,
}
import ./work { Work }
import ./world { World }

with test_tabs

fn kept_text(tab: BrowserTab) -> Text { tab.stored(:local, "race-from-the-toe") else "" }

fn kept_fibers(tab: BrowserTab) -> Int? {
  work.parse(kept_text(tab), Work.of(World()).plan)?.plan.fibers.size
}

fn is_on(tab: BrowserTab, button: Str) -> Bool { tab.attribute(button, "aria-pressed") == "true" }

fn lanes(tab: BrowserTab) -> List<Text> { tab.texts(css(".lanes li"))[..2].list() }

fn has_panel(tab: BrowserTab) -> Bool { tab.count(css(".watch")) == 1 }

fn use(tab: BrowserTab, tool: Str, through: [(Int, Int)]) {
  tab.click(tool)
  drag(tab, through)
}

const sky_fiber: List<(Int, Int)> = [(1300, 100), (1500, 100)]

test "Undo brings back the 17 fibers of one slice, and is then disabled again" {
  set_time_limit(5m)
  tab = open_dry()
  tab.press("z")
  expect tab.is_disabled("Undo") and kept_fibers(tab) == 83
  use(tab, "Cut", [(650, 640), (650, 820)])
  expect kept_fibers(tab) == 66 and not tab.is_disabled("Undo")
  tab.click("Undo")
  expect kept_fibers(tab) == 83 and is_on(tab, "Cut") and tab.is_disabled("Undo")

  // The keys still work, though the button that had the focus is disabled.
  tab.press("t")
  tap(tab, toe)
  wait(6s)
  expect lanes(tab) == ["Touch 1.1 s", "Ache 4.9 s"]
}

test "Z with Ctrl or Cmd brings back the nose's ache, and leaves the record" {
  set_time_limit(5m)
  tab = open_dry()
  for keys in ["ctrl+z", "meta+z"] {
    use(tab, "Cut", [(1130, 210)])
    use(tab, "Touch", [(1186, 196)])
    wait(5s)
    tab.press("ctrl+shift+z")
    expect lanes(tab) == ["Touch 0.1 s", "Ache"] and read_at(tab, vec2(1130, 210)) == ""
    tab.press(keys)
    expect lanes(tab) == ["Touch 0.1 s", "Ache"]
    expect read_at(tab, vec2(1130, 210)) == "0.83 s from end to end"
    tap(tab, vec2(1186, 196))
    wait(2s)
    expect lanes(tab) == ["Touch 0.1 s", "Ache 0.8 s"]
    reset(tab)
  }
}

test "only the latest stroke is taken back, and that's kept" {
  set_time_limit(5m)
  tab = open_dry()
  use(tab, "Fiber", sky_fiber)
  use(tab, "Insulate", [(1300, 100), (1390, 100)])
  expect read_at(tab, vec2(1400, 100)) == "0.50 s from end to end"
  drag(tab, sky_fiber)
  expect read_at(tab, vec2(1400, 100)) == "0.17 s from end to end"
  for _ in 0..2 {
    tab.press("z")
    expect read_at(tab, vec2(1400, 100)) == "0.50 s from end to end"
  }

  reload(tab)
  expect read_at(tab, vec2(1400, 100)) == "0.50 s from end to end" and tab.is_disabled("Undo")
}

test "a tuning that went round to one is taken back to five" {
  set_time_limit(5m)
  tab = open_dry()
  for _ in 0..3 { use(tab, "Tune", [(1076, 622)]) }
  expect read_at(tab, vec2(1076, 622)) == "Fires on 1 pulse in 0.25 s"
  tab.click("Undo")
  expect read_at(tab, vec2(1076, 622)) == "Fires on 5 pulses in 0.25 s"
}

test "a junction comes back with its fiber, while the panel stays closed and the world paused" {
  set_time_limit(5m)
  tab = open_dry()
  use(tab, "Fiber", sky_fiber)
  for _ in 0..2 { use(tab, "Tune", [(1500, 100)]) }
  use(tab, "Insulate", sky_fiber)
  use(tab, "Watch", [(1500, 100)])
  tab.click("Pause")
  expect has_panel(tab)
  use(tab, "Cut", [(1400, 100)])
  expect read_at(tab, vec2(1500, 100)) == "" and not has_panel(tab)
  tab.click("Undo")
  expect read_at(tab, vec2(1400, 100)) == "0.17 s from end to end"
  expect read_at(tab, vec2(1500, 100)) == "Fires on 3 pulses in 0.25 s"
  expect not has_panel(tab) and is_on(tab, "Pause")
}

test "a drawn fiber is taken away after presses that changed nothing, and the lesson stays" {
  set_time_limit(5m)
  tab = open_dry()
  use(tab, "Fiber", sky_fiber)
  tap(tab, toe)
  wait(10s)
  drag(tab, [(1600, 100), (1615, 100)])
  expect tab.is_visible("Drag a little further to draw a fiber.")
  use(tab, "Strip", sky_fiber)
  use(tab, "Watch", [(1500, 100)])
  expect has_panel(tab) and kept_fibers(tab) == 84
  tab.click("Undo")
  expect read_at(tab, vec2(1400, 100)) == ""
    and read_at(tab, vec2(1500, 100)) == ""
    and not has_panel(tab)
  expect kept_fibers(tab) == 83 and tab.texts(css(".met")) == ["1"]
}

test "Z does nothing during a stroke, even if it's held past the end, and Reset disables Undo" {
  set_time_limit(5m)
  tab = open_dry()
  use(tab, "Fiber", sky_fiber)
  before = kept_text(tab)
  tab.click("Insulate")
  point(tab, vec2(1300, 100))
  tab.pointer_down()
  point(tab, vec2(1390, 100))
  tab.key_down("z")
  expect read_at(tab, vec2(1390, 100)) == "0.50 s from end to end" and kept_text(tab) == before
  point(tab, vec2(1500, 100))
  tab.pointer_up()
  tab.key_repeat("z")
  tab.key_up("z")
  expect read_at(tab, vec2(1400, 100)) == "0.17 s from end to end"
  tab.click("Undo")
  expect read_at(tab, vec2(1400, 100)) == "0.83 s from end to end"

  drag(tab, sky_fiber)
  expect not tab.is_disabled("Undo")
  reset(tab)
  expect tab.is_disabled("Undo")
}

test "the picture shows a fiber and its junction again, once their cutting is taken back" {
  set_time_limit(5m)
  tab = open_world()
  use(tab, "Fiber", sky_fiber)
  use(tab, "Cut", [(1400, 50), (1400, 150)])
  look(tab)
  expect brightest(tab, (1400, 96), (1400, 104)).r < 50
  expect brightest(tab, (1500, 84), (1500, 92)).r < 50

  pass_time(tab, 20ms)
  tab.click("Undo")
  look(tab)
  expect brightest(tab, (1400, 96), (1400, 104)).r > 110
  expect brightest(tab, (1500, 84), (1500, 92)).r > 150
}
