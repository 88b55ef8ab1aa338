// Reset's question. keeping.tests checks that a Reset is kept.
import test_tabs { css }
import ../places { sky_line, sky_middle }
import ./looking { drag, open_rainy_with_picture, point }

with test_tabs

test "one click on Reset loses nothing, until the learner agrees to start over" {
  set_time_limit(5m)
  tab = open_rainy_with_picture()
  drag(tab, sky_line(), using: "Fiber")
  tab.click("Reset")
  tab.press("escape")
  point(tab, sky_middle)
  expect tab.texts(css(".readout")) == ["0.83 s from end to end"]

  tab.click("Reset")
  tab.click("Start over")
  point(tab, sky_middle)
  expect tab.texts(css(".readout")) == []
}
