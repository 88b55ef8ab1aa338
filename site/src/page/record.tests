// The record's stripes and its lanes' labels.
import test_tabs { wait }
import ../anatomy { calf, toe }
import ../places { nose }
import ./looking {
  brightest, lanes, look, met, open_dry, open_dry_with_picture, pass_time, resize, rub_it_better,
  tap,
}

with test_tabs

test "the record has a stripe for the bump and a later one for its ache, and says how late" {
  set_time_limit(5m)
  tab = open_dry_with_picture()
  expect lanes(tab) == ["Touch", "Ache", "Chord", "Stroke"]
  tap(tab, nose)
  pass_time(tab, 2s)
  expect lanes(tab) == ["Touch 0.1 s", "Ache 0.8 s", "Chord", "Stroke"]
  tap(tab, toe)
  pass_time(tab, 9s)
  look(tab)
  expect lanes(tab) == ["Touch 1.1 s", "Ache 4.9 s", "Chord", "Stroke"]

  // The record drifts 54 units in a second, from x = 956.
  touch = brightest(tab, (526, 74), (546, 74))
  expect touch.b > 150 and touch.b > touch.r + 60
  ache = brightest(tab, (734, 110), (754, 110))
  expect ache.r > 150 and ache.r > ache.b + 60
  expect brightest(tab, (526, 110), (546, 110)).r < 70
}

test "the record shows the calf's bump and then its ache, unless the spot is rubbed" {
  set_time_limit(5m)
  tab = open_dry_with_picture()
  tap(tab, calf)
  pass_time(tab, 500ms)
  tab.pointer_down()
  pass_time(tab, 4s)
  tab.pointer_up()
  pass_time(tab, 2s)
  expect lanes(tab) == ["Touch 0.8 s", "Ache", "Chord", "Stroke"]
  tap(tab, calf)
  pass_time(tab, 4s)
  expect lanes(tab) == ["Touch 0.8 s", "Ache 3.5 s", "Chord", "Stroke"]
}

test "a lane's time goes with its last mark, so a soothed ache has none" {
  set_time_limit(5m)
  tab = open_dry()
  tab.set_frame_rate(4)
  tap(tab, toe)
  wait(10s)
  expect lanes(tab)[..2] == ["Touch 1.1 s", "Ache 4.9 s"]
  wait(8s)
  expect lanes(tab)[..2] == ["Touch", "Ache 4.9 s"]
  tab.click("Pause")
  wait(1m)
  expect lanes(tab)[..2] == ["Touch", "Ache 4.9 s"]
  tab.click("Pause")
  wait(3s)
  expect lanes(tab)[..2] == ["Touch", "Ache"]

  resize(tab, 1376, 816)
  rub_it_better(tab)
  expect met(tab) == ["1", "2"] and lanes(tab)[..2] == ["Touch 0.9 s", "Ache"]
}
