// Undo, on the page.
import shading { vec2 }
import test_tabs { wait }
import ../anatomy { toe }
import ../places { gold_junction, nose, sky_ending, sky_junction, sky_line, sky_middle }
import ./looking {
  brightest, drag, has_panel, is_on, kept_fibers, kept_text, lanes, look, messages, met, open_dry,
  open_dry_with_picture, pass_time, point, read_at, reload, reset, resize, tap, verdict,
}

with test_tabs

test "Undo brings back the 17 fibers of one slice, and is then disabled again" {
  set_time_limit(5m)
  tab = open_dry()
  tab.press("z")
  expect tab.is_disabled("Undo") and kept_fibers(tab) == 83
  drag(tab, [(650, 640), (650, 820)], using: "Cut")
  expect kept_fibers(tab) == 66 and not tab.is_disabled("Undo")
  tab.click("Undo")
  expect kept_fibers(tab) == 83 and is_on(tab, "Cut") and tab.is_disabled("Undo")

  // The keys still work, though the button that had the focus is disabled.
  tab.press("t")
  tap(tab, toe)
  wait(6s)
  expect lanes(tab)[..2] == ["Touch 1.1 s", "Ache 4.9 s"]
}

test "Z with Ctrl or Cmd brings back the nose's ache, and leaves the record" {
  set_time_limit(5m)
  tab = open_dry()
  for keys in ["ctrl+z", "meta+z"] {
    tap(tab, vec2(1130, 210), using: "Cut")
    tap(tab, nose, using: "Touch")
    wait(5s)
    tab.press("ctrl+shift+z")
    expect lanes(tab)[..2] == ["Touch 0.1 s", "Ache"] and read_at(tab, vec2(1130, 210)) == ""
    tab.press(keys)
    expect lanes(tab)[..2] == ["Touch 0.1 s", "Ache"]
    expect read_at(tab, vec2(1130, 210)) == "0.83 s from end to end"
    tap(tab, nose)
    wait(2s)
    expect lanes(tab)[..2] == ["Touch 0.1 s", "Ache 0.8 s"]
    reset(tab)
  }
}

test "only the latest stroke is taken back, and that's kept" {
  set_time_limit(5m)
  tab = open_dry()
  drag(tab, sky_line(), using: "Fiber")
  drag(tab, [(1300, 100), (1390, 100)], using: "Insulate")
  expect read_at(tab, sky_middle) == "0.50 s from end to end"
  drag(tab, sky_line())
  expect read_at(tab, sky_middle) == "0.17 s from end to end"
  for _ in 0..2 {
    tab.press("z")
    expect read_at(tab, sky_middle) == "0.50 s from end to end"
  }

  reload(tab)
  expect read_at(tab, sky_middle) == "0.50 s from end to end" and tab.is_disabled("Undo")
}

test "a tuning that went round to one is taken back to five" {
  set_time_limit(5m)
  tab = open_dry()
  for _ in 0..3 { tap(tab, gold_junction, using: "Tune") }
  expect read_at(tab, gold_junction) == "Fires on 1 pulse in 0.25 s"
  tab.click("Undo")
  expect read_at(tab, gold_junction) == "Fires on 5 pulses in 0.25 s"
}

test "a junction comes back with its fiber, while the panel stays closed and the world paused" {
  set_time_limit(5m)
  tab = open_dry()
  drag(tab, sky_line(), using: "Fiber")
  for _ in 0..2 { tap(tab, sky_junction, using: "Tune") }
  drag(tab, sky_line(), using: "Insulate")
  tap(tab, sky_junction, using: "Watch")
  tab.click("Pause")
  expect has_panel(tab)
  tap(tab, sky_middle, using: "Cut")
  expect read_at(tab, sky_junction) == "" and not has_panel(tab)
  tab.click("Undo")
  expect read_at(tab, sky_middle) == "0.17 s from end to end"
  expect read_at(tab, sky_junction) == "Fires on 3 pulses in 0.25 s"
  expect not has_panel(tab) and is_on(tab, "Pause")
}

test "a drawn fiber is taken away after presses that changed nothing, and the lesson stays" {
  set_time_limit(5m)
  tab = open_dry()
  drag(tab, sky_line(), using: "Fiber")
  tap(tab, toe)
  wait(10s)
  drag(tab, [(1600, 100), (1615, 100)])
  expect tab.is_visible("Drag a little further to draw a fiber.")
  drag(tab, sky_line(), using: "Strip")
  tap(tab, sky_junction, using: "Watch")
  expect has_panel(tab) and kept_fibers(tab) == 84
  tab.click("Undo")
  expect read_at(tab, sky_middle) == "" and read_at(tab, sky_junction) == "" and not has_panel(tab)
  expect kept_fibers(tab) == 83 and met(tab) == ["1"]
}

test "Z does nothing during a stroke, even if it's held past the end, and Reset disables Undo" {
  set_time_limit(5m)
  tab = open_dry()
  drag(tab, sky_line(), using: "Fiber")
  before = kept_text(tab)
  tab.click("Insulate")
  point(tab, sky_ending)
  tab.pointer_down()
  point(tab, vec2(1390, 100))
  tab.key_down("z")
  expect read_at(tab, vec2(1390, 100)) == "0.50 s from end to end" and kept_text(tab) == before
  point(tab, sky_junction)
  tab.pointer_up()
  tab.key_repeat("z")
  tab.key_up("z")
  expect read_at(tab, sky_middle) == "0.17 s from end to end"
  tab.click("Undo")
  expect read_at(tab, sky_middle) == "0.83 s from end to end"

  drag(tab, sky_line())
  expect not tab.is_disabled("Undo")
  reset(tab)
  expect tab.is_disabled("Undo")
}

test "a blocker that paint had outrun holds its junction shut again, once that's taken back" {
  set_time_limit(5m)
  tab = open_dry()
  resize(tab, 1376, 816)
  drag(tab, sky_line(), using: "Fiber")
  drag(tab, [(1300, 140), (1500, 100)], using: "Blocker")
  tap(tab, sky_junction, using: "Watch")
  between_endings = vec2(1300, 120)
  tap(tab, between_endings)
  wait(5s)
  expect verdict(tab) == "Held shut."

  drag(tab, [(1300, 92), (1330, 92)], using: "Insulate")
  expect read_at(tab, vec2(1350, 100)) == "0.70 s from end to end"
  expect read_at(tab, vec2(1350, 130)) == "0.83 s from end to end"
  tap(tab, between_endings)
  wait(5s)
  expect verdict(tab) == "Fired 1 time."

  tab.click("Undo")
  tap(tab, between_endings)
  wait(5s)
  expect verdict(tab) == "Held shut."
}

test "a line snaps to the junction of an undone fiber that still has a pulse, and that's kept" {
  set_time_limit(5m)
  tab = open_dry()
  resize(tab, 1376, 816)
  drag(tab, sky_line(), using: "Fiber")
  tap(tab, sky_ending)
  wait(300ms)
  for button in ["Pause", "Undo"] { tab.click(button) }
  drag(tab, [(1700, 100), (1515, 110)])
  tab.click("Pause")
  wait(2s)
  for is_reloaded in [false, true] {
    if is_reloaded { reload(tab) }
    expect read_at(tab, sky_middle) == "" and messages(tab) == []
    expect read_at(tab, vec2(1600, 100)) == "0.83 s from end to end"
    expect read_at(tab, vec2(1480, 100)) == "Fires on 1 pulse in 0.25 s"
  }
}

test "a line that's too long, or that a change of tool drops, isn't an edit" {
  set_time_limit(5m)
  tab = open_dry()
  resize(tab, 1376, 816)
  drag(tab, sky_line(), using: "Fiber")
  drag(tab, [(100, 40), (1700, 40), (1700, 900)])
  expect messages(tab) == ["That fiber is too long. Draw it as two, with a junction between them."]

  point(tab, vec2(1300, 200))
  tab.pointer_down()
  point(tab, vec2(1500, 200))
  tab.press("t")
  tab.pointer_up()
  expect read_at(tab, vec2(1400, 40)) == "" and read_at(tab, vec2(1400, 200)) == ""
  expect read_at(tab, sky_middle) == "0.83 s from end to end"
  tab.click("Undo")
  expect read_at(tab, sky_middle) == "" and tab.is_disabled("Undo")
}

test "the picture shows a fiber and its junction again, once their cutting is taken back" {
  set_time_limit(5m)
  tab = open_dry_with_picture()
  drag(tab, sky_line(), using: "Fiber")
  drag(tab, [(1400, 50), (1400, 150)], using: "Cut")
  look(tab)
  expect brightest(tab, (1400, 96), (1400, 104)).r < 50
  expect brightest(tab, (1500, 84), (1500, 92)).r < 50

  pass_time(tab, 20ms)
  tab.click("Undo")
  look(tab)
  expect brightest(tab, (1400, 96), (1400, 104)).r > 110
  expect brightest(tab, (1500, 84), (1500, 92)).r > 150
}
