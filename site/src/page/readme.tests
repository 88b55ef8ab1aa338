// "A first experiment" in README.md, played as it's written.
import test_tabs { wait }
import ../anatomy { toe }
import ./looking { drag, lanes, open_rainy, reset, resize, tap }

with test_tabs

test "insulating the red fibers above the hip hurries the toe's ache from 4.9 s to 3.4 s" {
  set_time_limit(5m)
  tab = open_rainy()
  tab.set_frame_rate(10)
  resize(tab, 1376, 816)
  tab.click("Rain")
  reset(tab)
  tap(tab, toe)
  wait(5s)
  expect lanes(tab)[..2] == ["Touch 1.1 s", "Ache 4.9 s"]

  hip_to_brain = [(914, 586), (950, 530), (982, 440), (1016, 330), (1020, 240), (1004, 168)]
  drag(tab, hip_to_brain, using: "Insulate")
  tap(tab, toe)
  wait(5s)
  expect lanes(tab)[..2] == ["Touch 1.1 s", "Ache 3.4 s"]
}
