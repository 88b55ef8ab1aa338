// When a lesson is met, on the page. The tests in course/ try each lesson in many more ways.
import shading { vec2 }
import test_tabs { css, wait }
import ../anatomy { knee, numb_hand, toe }
import ./looking { drag, lanes, met, open_dry, point, read_at, reset, resize, tap }

with test_tabs

test "a tap that's 94 from the toe is on it, and one that's 104 from it isn't" {
  set_time_limit(5m)
  tab = open_dry()
  resize(tab, 1376, 816)
  for (x, lessons) in [(240, "1"), (250, "")] {
    tap(tab, vec2(F32(x), 803))
    wait(7s)
    expect lanes(tab)[..2] == ["Touch 1.1 s", "Ache 4.7 s"] and met(tab).join("") == lessons
    reset(tab, forgets_lessons: true)
  }
}

test "only the latest eight taps on the toe are followed, even if the others stir nothing" {
  set_time_limit(5m)
  tab = open_dry()
  resize(tab, 1376, 816)
  for (taps_in_sky, lessons) in [(7, "1"), (8, "")] {
    tab.click("Pause")
    tap(tab, toe)
    for _ in 0..taps_in_sky { tap(tab, vec2(146, 890)) }
    tab.click("Pause")
    wait(7s)
    expect lanes(tab)[..2] == ["Touch 1.1 s", "Ache 4.9 s"] and met(tab).join("") == lessons
    reset(tab, forgets_lessons: true)
  }
}

test "a press of 1.2 seconds is too long to stub the toe, except in Slow" {
  set_time_limit(5m)
  tab = open_dry()
  resize(tab, 1376, 816)
  for (is_slow, time, ache, lessons) in [(false, 7s, "Ache", ""), (true, 22s, "Ache 4.9 s", "1")] {
    if is_slow { tab.click("Slow") }
    point(tab, toe)
    tab.pointer_down()
    wait(1200ms)
    tab.pointer_up()
    wait(time)
    expect lanes(tab)[..2] == ["Touch 1.1 s", ache] and met(tab).join("") == lessons
    reset(tab, forgets_lessons: true)
  }
}

test "a gold fiber that's drawn again helps to make a chord, but not a dead heat" {
  set_time_limit(5m)
  tab = open_dry()
  resize(tab, 1376, 816)
  tab.click("4")
  tap(tab, vec2(1484, 812), using: "Cut")
  drag(tab, [(1388, 630), (1230, 680), (1076, 622)], using: "Fiber")
  drag(tab, [(1300, 625), (1260, 625)], using: "Insulate")
  tap(tab, knee)
  wait(5s)
  expect tab.texts(css(".finish li")) == ["1.29 s", "1.43 s"]
  expect lanes(tab)[2] == "Chord 1.8 s" and met(tab) == []
}

test "a hand that's wired to the red part of the brain is awake, though it only aches" {
  set_time_limit(5m)
  tab = open_dry()
  resize(tab, 1376, 816)
  drag(tab, [(566, 460), (1004, 168)], using: "Fiber")
  expect read_at(tab, vec2(785, 314)) == "2.21 s from end to end"
  tap(tab, numb_hand)
  wait(4s)
  expect lanes(tab)[..2] == ["Touch", "Ache 2.2 s"] and met(tab) == ["6"]
}
