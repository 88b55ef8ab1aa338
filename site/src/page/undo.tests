// Undo, on the page.
import shading { vec2 }
import test_tabs { wait }
import ../looking { drag, messages, open_dry, point, read_at, reload, resize, tap, verdict }
import ../places { sky_ending, sky_junction, sky_line, sky_middle }

with test_tabs

test "a blocker that paint had outrun holds its junction shut again, once that's taken back" {
  set_time_limit(5m)
  tab = open_dry()
  resize(tab, 1376, 816)
  drag(tab, sky_line(), using: "Fiber")
  drag(tab, [(1300, 140), (1500, 100)], using: "Blocker")
  tap(tab, sky_junction, using: "Watch")
  between_endings = vec2(1300, 120)
  tap(tab, between_endings)
  wait(5s)
  expect verdict(tab) == "Held shut."

  drag(tab, [(1300, 92), (1330, 92)], using: "Insulate")
  expect read_at(tab, vec2(1350, 100)) == "0.70 s from end to end"
  expect read_at(tab, vec2(1350, 130)) == "0.83 s from end to end"
  tap(tab, between_endings)
  wait(5s)
  expect verdict(tab) == "Fired 1 time."

  tab.click("Undo")
  tap(tab, between_endings)
  wait(5s)
  expect verdict(tab) == "Held shut."
}

test "a line snaps to the junction of an undone fiber that still has a pulse, and that's kept" {
  set_time_limit(5m)
  tab = open_dry()
  resize(tab, 1376, 816)
  drag(tab, sky_line(), using: "Fiber")
  tap(tab, sky_ending)
  wait(300ms)
  for button in ["Pause", "Undo"] { tab.click(button) }
  drag(tab, [(1700, 100), (1515, 110)])
  tab.click("Pause")
  wait(2s)
  for is_reloaded in [false, true] {
    if is_reloaded { reload(tab) }
    expect read_at(tab, sky_middle) == "" and messages(tab) == []
    expect read_at(tab, vec2(1600, 100)) == "0.83 s from end to end"
    expect read_at(tab, vec2(1480, 100)) == "Fires on 1 pulse in 0.25 s"
  }
}

test "a line that's too long, or that a change of tool drops, isn't an edit" {
  set_time_limit(5m)
  tab = open_dry()
  resize(tab, 1376, 816)
  drag(tab, sky_line(), using: "Fiber")
  drag(tab, [(100, 40), (1700, 40), (1700, 900)])
  expect messages(tab) == ["That fiber is too long. Draw it as two, with a junction between them."]

  point(tab, vec2(1300, 200))
  tab.pointer_down()
  point(tab, vec2(1500, 200))
  tab.press("t")
  tab.pointer_up()
  expect read_at(tab, vec2(1400, 40)) == "" and read_at(tab, vec2(1400, 200)) == ""
  expect read_at(tab, sky_middle) == "0.83 s from end to end"
  tab.click("Undo")
  expect read_at(tab, sky_middle) == "" and tab.is_disabled("Undo")
}
