// Pause, Step and "Next pulse", on the page.
import shading { vec2 }
import test_tabs { wait }
import ../anatomy { knee, toe }
import ../places { gold_junction }
import ./looking {
  brightness, color_at, is_on, lanes, look, met, open_dry, open_dry_with_picture, pass_time, reset,
  tap, verdict,
}
import ./watch { drawn, marks, watch }

with test_tabs

test "a tap waits out a pause, and takes 22 Steps to reach the brain, in Slow too" {
  set_time_limit(5m)
  tab = open_dry()
  tab.set_frame_rate(4)
  for is_slow in [false, true] {
    if is_slow { tab.click("Slow") }
    tab.click("Pause")
    tap(tab, toe)
    wait(1m)
    for _ in 0..20 { tab.press(".") }
    tab.click("Step")
    wait(1s)
    expect is_on(tab, "Pause") and lanes(tab)[..2] == ["Touch", "Ache"]
    tab.press(".")
    expect lanes(tab)[..2] == ["Touch 1.1 s", "Ache"]

    tab.press("p")
    wait(if is_slow { 20s } else { 5s })
    expect lanes(tab)[..2] == ["Touch 1.1 s", "Ache 4.9 s"] and met(tab) == ["1"]
    reset(tab)
  }
}

test "a tap is marked in the picture for as long as it waits" {
  set_time_limit(5m)
  tab = open_dry_with_picture()
  tab.press("p")
  tap(tab, vec2(700, 900))
  pass_time(tab, 3s)
  look(tab)
  expect brightness(color_at(tab, 700, 900)) > 650
}

test "a held P pauses once, a held full stop steps on, and Reset ends the pause and the watch" {
  set_time_limit(5m)
  tab = open_dry()
  watch(tab, gold_junction)
  tab.key_down("p")
  tab.key_repeat("p")
  tab.key_up("p")
  expect is_on(tab, "Pause")

  tap(tab, knee)
  tab.key_down(".")
  for _ in 0..25 { tab.key_repeat(".") }
  tab.key_up(".")
  expect verdict(tab) == "Too few: 1 of 3."
  tab.click("Next pulse")
  expect not is_on(tab, "Pause")
  wait(5s)
  expect is_on(tab, "Pause") and marks(tab, "exciting", 155) == [155, 195]
  expect drawn(tab, "charge") == "M0 -1H30V0H40V-1H41"

  reset(tab)
  expect not is_on(tab, "Pause") and verdict(tab) == "closed"
}
