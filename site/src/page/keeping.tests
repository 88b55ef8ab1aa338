// What the browser keeps, and when.
import shading { vec2 }
import test_tabs { BrowserTab, becomes_true, css, wait }
import ../anatomy { numb_hand, toe }
import ../places { gold_junction, nose, sky_ending, sky_junction, sky_line, sky_middle }
import ../playing
import ../work { Work }
import ../world { World }
import ./looking {
  brightest, color_at, drag, forget, is_on, kept_fibers, kept_text, lanes, look, messages, met,
  open_rainy, read_at, reload, set_kept_text, tap,
}

with test_tabs

// A fiber is drawn, insulated and tuned, the nose's ache is cut, and the first lesson is met.
fn open_and_work() -> BrowserTab {
  tab = open_rainy()
  tab.set_frame_rate(10)
  drag(tab, sky_line(), using: "Fiber")
  drag(tab, sky_line(), using: "Insulate")
  tap(tab, sky_junction, using: "Tune")
  tap(tab, vec2(1130, 210), using: "Cut")
  tap(tab, toe, using: "Touch")
  wait(6s)
  expect met(tab) == ["1"]
  tab
}

fn has_fiber_at(tab: BrowserTab, y: Int) -> Bool { read_at(tab, vec2(1400, F32(y))) != "" }

fn draw_echo(tab: BrowserTab) {
  drag(tab, [(566, 460), (760, 410), (952, 352)], using: "Fiber")
  drag(tab, [(952, 352), (850, 270), (780, 320), (940, 350)])
}

// ## What's kept

test "a reload keeps what was drawn, painted, tuned and cut, and the lesson that was met" {
  set_time_limit(5m)
  tab = open_and_work()
  tab.click("Rain")
  tab.click("Strip")
  reload(tab)
  expect read_at(tab, sky_middle) == "0.17 s from end to end"
  expect read_at(tab, sky_junction) == "Fires on 2 pulses in 0.25 s"
  expect met(tab) == ["1"] and messages(tab) == []
  expect lanes(tab) == ["Touch", "Ache", "Chord", "Stroke"]
  expect ["Rain", "Touch"].all(button => is_on(tab, button))

  // The first hailstone has to land and be felt before the figure is at rest.
  tab.click("Rain")
  wait(8s)
  tap(tab, nose)
  wait(2s)
  expect lanes(tab) == ["Touch 0.1 s", "Ache 4.9 s", "Chord", "Stroke"]
}

test "a reload silences a loop, and keeps its cutting, a Reset, and the forgetting of lessons" {
  set_time_limit(5m)
  tab = open_rainy()
  tab.set_frame_rate(4)
  draw_echo(tab)
  tap(tab, numb_hand)
  wait(5s)
  expect met(tab) == ["6"]

  // Only the first hailstone is felt, since the rain is turned off as it falls.
  reload(tab)
  tab.set_frame_rate(4)
  expect lanes(tab) == ["Touch", "Ache", "Chord", "Stroke"]
  tab.click("Rain")
  wait(15s)
  expect lanes(tab) == ["Touch 1.1 s", "Ache 4.9 s", "Chord", "Stroke"] and met(tab) == ["6"]
  tap(tab, numb_hand)
  wait(5s)
  expect read_at(tab, vec2(850, 270)) != ""

  tap(tab, vec2(850, 270), using: "Cut")
  reload(tab)
  expect read_at(tab, vec2(850, 270)) == "" and read_at(tab, vec2(760, 410)) != ""

  // A tick that was cancelled isn't there the next time.
  tab.click("Reset")
  tab.click(forget)
  tab.click("Cancel")
  tab.click("Reset")
  expect tab.is_focused("Cancel") and not tab.is_checked(forget)
  tab.click("Start over")
  reload(tab)
  expect read_at(tab, vec2(760, 410)) == "" and met(tab) == ["6"]
  expect kept_text(tab) == Work { ..Work.of(World()), met: [:wake] }.text()

  tab.click("Reset")
  tab.click(forget)
  tab.click("Start over")
  expect met(tab) == []
  reload(tab)
  expect met(tab) == [] and messages(tab) == []
}

test "a tap starts a kept loop echoing again" {
  set_time_limit(5m)
  tab = open_rainy()
  draw_echo(tab)
  reload(tab)
  tab.set_frame_rate(4)
  tap(tab, numb_hand)
  wait(13s)
  expect met(tab) == ["6", "7"]
}

test "the picture shows the figure and what was drawn, after a reload" {
  set_time_limit(5m)
  tab = open_rainy()
  drag(tab, sky_line(), using: "Fiber")
  tab.set_gpu_drawing(true)
  reload(tab)
  look(tab)
  expect brightest(tab, (1400, 96), (1400, 104)).r > 110 and color_at(tab, 1400, 140).r < 50
  expect brightest(tab, (760, 376), (760, 392)).b > color_at(tab, 760, 320).b + 40
}

test "there's room for 131 more fibers, and still no more after a reload" {
  set_time_limit(20m)
  tab = open_rainy()
  tab.click("Fiber")
  no_room = "There's no room for another fiber. Cut one first."
  for k in 0..132 {
    expect messages(tab) == []
    y = 20 + 2 * k
    drag(tab, [(1600, y), (1660, y)])
  }

  expect messages(tab) == [no_room]
  reload(tab)
  expect kept_fibers(tab) == 214
  drag(tab, sky_line(), using: "Fiber")
  expect messages(tab) == [no_room]
}

test "the largest work opens, and is kept again after an edit" {
  set_time_limit(5m)
  var world = World()
  for y in 0..1020 by 10 { playing.drag(edit world, :cut, [(0, y), (1720, y)]) }
  world.tick()
  for k in 0..214 {
    playing.drag(edit world, :fiber, [(20, 10 + k), (1690, 13 + k), (1600, 730 + k)])
  }

  tab = open_rainy()
  set_kept_text(tab, Work.of(world).text())
  reload(tab)
  expect read_at(tab, sky_middle) == "9.88 s from end to end"
  drag(tab, sky_line(), using: "Insulate")
  painted = read_at(tab, sky_middle)
  reload(tab)
  expect painted != "9.88 s from end to end" and read_at(tab, sky_middle) == painted
  expect messages(tab) == []
}

// ## When it's kept

type PressEnd = lift | cancel | pinch | tool_key | lesson_tab | space

// Ends the press of a finger, and then lifts whatever is left on the screen, unheard by the page
// that was pressed.
fn end_and_reload(tab: BrowserTab, end: PressEnd) {
  match end {
    :lift => tab.finger_up()
    :cancel => tab.cancel_touch()
    :pinch => tab.finger_down(css("canvas"), 800, 200, finger: 2)
    :tool_key => tab.press("t")
    :lesson_tab => tab.press_in("1", "right")
    :space => {
      tab.focus("Pointer")
      tab.key_down("space")
    }
  }

  reload(tab)
  if end == :space { tab.key_up("space") }
  if end is not :lift | :cancel { tab.cancel_touch() }
}

// The brush and the knife edit as they go, so what they've done stays however the press ends.
test "an edit is kept as soon as its press ends, whatever ends it" {
  set_time_limit(20m)
  tab = open_rainy()
  for end in PressEnd.all {
    drag(tab, sky_line(), using: "Fiber")
    for (tool, left) in [
      ("Insulate", "0.17 s from end to end"),
      ("Strip", "0.83 s from end to end"),
      ("Cut", ""),
    ] {
      tab.click(tool)
      tab.finger_down(css("canvas"), 650, 50)
      tab.finger_move(css("canvas"), 750, 50)
      end_and_reload(tab, end)
      expect (end, tool, read_at(tab, sky_middle)) == (end, tool, left)
    }
  }
}

type KeyPressEnd = lift | blur | click | lost_gpu

test "an edit by the keys is kept as soon as its press ends, whatever ends it" {
  set_time_limit(5m)
  tab = open_rainy()
  for end in KeyPressEnd.all {
    // The crosshair starts on the toe, and goes down across this fiber.
    drag(tab, [(46, 863), (246, 863)], using: "Fiber")
    reload(tab)
    tab.click("Cut")
    expect read_at(tab, vec2(146, 863)) == "0.83 s from end to end"
    tab.focus("Pointer")
    tab.press("shift+down")
    tab.key_down("space")
    tab.press("shift+down")
    match end {
      :lift => tab.key_up("space")
      :blur => tab.press("tab")
      :click => tab.finger_down(css("canvas"), 800, 200)
      :lost_gpu => {
        tab.lose_gpu(missing_for: 0s)
        wait(20ms)
      }
    }

    reload(tab)
    if end != :lift { tab.key_up("space") }
    if end == :click { tab.cancel_touch() }
    expect (end, read_at(tab, vec2(146, 863))) == (end, "")
  }
}

test "an edit is kept while it's paused, but a watch and a pause are neither kept nor edits" {
  set_time_limit(5m)
  first = open_rainy()
  first.set_frame_rate(4)
  first.click("Pause")
  tap(first, gold_junction, using: "Watch")
  expect first.is_visible("Nothing yet.")
  drag(first, sky_line(), using: "Fiber")
  reload(first)
  expect has_fiber_at(first, 100) and first.count(css(".watch")) == 0
  expect first.attribute("Pause", "aria-pressed") == "false"

  second = open_rainy()
  drag(second, sky_line(y: 200), using: "Fiber")
  text = kept_text(second)
  for button in ["Rain", "Watch"] { first.click(button) }
  tap(first, gold_junction)
  for button in ["Pause", "Step", "Close the panel"] { first.click(button) }
  wait(1s)
  expect kept_text(first) == text
}

test "a lesson that's met by stepping is kept" {
  set_time_limit(5m)
  tab = open_rainy()
  tab.click("Pause")
  tap(tab, toe)
  for _ in 0..99 { tab.press(".") }
  reload(tab)
  expect met(tab) == ["1"]
}

// ## Several tabs

test "of two tabs, the last to make an edit, meet a lesson or reset wins" {
  set_time_limit(5m)
  (first, second) = (open_rainy(), open_rainy())
  for tab in [first, second] { tab.set_frame_rate(4) }
  drag(first, sky_line(), using: "Fiber")
  tap(first, toe)
  drag(second, sky_line(y: 200), using: "Fiber")
  witness = open_rainy()
  expect not has_fiber_at(witness, 100) and has_fiber_at(witness, 200)

  witness.set_frame_rate(4)
  wait(6s)
  reload(witness)
  expect has_fiber_at(witness, 100) and not has_fiber_at(witness, 200) and met(witness) == ["1"]

  // The second tab's figure is as it comes after one Reset, and the next still counts.
  for _ in 0..2 {
    drag(first, sky_line(y: 60), using: "Fiber")
    second.click("Reset")
    second.click("Start over")
    reload(witness)
    expect not has_fiber_at(witness, 60) and met(witness) == []
  }
}

test "a tab overwrites nothing when it's left alone, used without an edit, reloaded or closed" {
  set_time_limit(5m)
  (idle, busy) = (open_rainy(), open_rainy())
  for tab in [idle, busy] { tab.set_frame_rate(4) }

  // The idle tab has a fiber that's cut, and that goes only once its pulse is home.
  drag(idle, sky_line(), using: "Fiber")
  tap(idle, sky_ending)
  wait(250ms)
  tap(idle, sky_middle, using: "Cut")
  drag(busy, sky_line(y: 200), using: "Fiber")
  text = kept_text(busy)
  wait(30s)

  for tool in ["Touch", "Insulate", "Strip", "Blocker", "Tune", "Cut"] {
    drag(idle, sky_line(), using: tool)
  }

  idle.click("Reset")
  idle.click("Cancel")
  idle.hide()
  idle.show()
  reload(idle)
  idle.close()
  expect text != "" and kept_text(busy) == text
}

test "a lesson that's met once the rain is back is kept, but never over another tab's work" {
  set_time_limit(5m)
  for has_rival in [true, false] {
    idle = open_rainy()
    set_kept_text(idle, none)
    reload(idle)
    draw_echo(idle)
    reload(idle)
    idle.set_frame_rate(4)
    tap(idle, numb_hand)

    // Turning the rain on brings it back at once.
    for _ in 0..2 { idle.click("Rain") }
    if has_rival {
      rival = open_rainy()
      drag(rival, sky_line(), using: "Fiber")
      rival.close()
    }

    expect becomes_true(60s, () => met(idle) == ["6", "7"])
    idle.click("Strip")
    reload(idle)
    expect (has_fiber_at(idle, 100), met(idle) == ["6", "7"]) == (has_rival, not has_rival)
    idle.close()
  }
}

// ## When it can't be read or kept

const unreadable = "Your earlier work couldn't be read, so this is the figure as it comes."

const not_kept = "Your work isn't being kept, because this browser won't store it."

test "none of damaged work is used, and the page says so until there's new work" {
  set_time_limit(5m)
  tab = open_and_work()
  text = kept_text(tab)
  for damaged in [
    text.first_bytes(text.size / 2).text(),
    text.replace(`{"excite":10}`, `{"excite":11}`),
  ] {
    set_kept_text(tab, damaged)
    reload(tab)
    expect read_at(tab, sky_middle) == ""
      and read_at(tab, vec2(1130, 210)) == "0.83 s from end to end"
    expect met(tab) == [] and messages(tab) == [unreadable]
  }

  drag(tab, sky_line(y: 200), using: "Fiber")
  reload(tab)
  expect read_at(tab, vec2(1400, 200)) == "0.83 s from end to end" and messages(tab) == []
}

test "when storage is full the tools still work, the page says so once, and it tries again" {
  set_time_limit(5m)
  tab = open_rainy()
  tab.set_frame_rate(4)
  tab.set_storage_full(true)
  for y in [100, 200] { drag(tab, sky_line(y: y), using: "Fiber") }
  expect [100, 200].all(y => read_at(tab, vec2(1400, F32(y))) == "0.83 s from end to end")
  expect messages(tab) == [not_kept]

  wait(11s)
  drag(tab, [(300, 880), (100, 880)])
  expect messages(tab) == []

  tab.set_storage_full(false)
  drag(tab, [(1500, 450), (1700, 450)])
  reload(tab)
  expect [100, 200].all(y => read_at(tab, vec2(1400, F32(y))) == "0.83 s from end to end")
}
