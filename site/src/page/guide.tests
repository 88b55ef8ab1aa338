// What the lessons' cards say, and where their rings point.
import test_tabs { css }
import ../anatomy { knee, toe }
import ./looking {
  brightest, brightness, drag, is_on, look, met, open_dry_with_picture, open_rainy, pass_time, tap,
}

with test_tabs

test "the first lesson marks the toe until it's met, and then explains and leads on" {
  set_time_limit(20m)
  tab = open_dry_with_picture()
  look(tab)
  expect tab.texts(css(".guide h2")) == ["Stub the toe"] and tab.count(css(".next")) == 0
  expect brightness(brightest(tab, (146, 824), (146, 856))) > 300

  tap(tab, toe)
  pass_time(tab, 6s)
  look(tab)
  expect tab.has_text(css(".moral"), "The bump won.") and met(tab) == ["1"]
  expect brightness(brightest(tab, (146, 824), (146, 856))) < 200

  pass_time(tab, 20ms)
  tab.click("Next")
  expect tab.texts(css(".guide h2")) == ["Rub it better"]
}

test "the dead heat shows the three times, and a chord bursts in gold above the head" {
  set_time_limit(5m)
  tab = open_dry_with_picture()
  tab.click("4")
  expect is_on(tab, "Insulate")
  expect tab.texts(css(".finish li")) == ["1.29 s", "1.63 s", "2.92 s"]

  drag(tab, [(1300, 625), (1200, 625)])
  drag(tab, [(1410, 666), (1484, 812), (1464, 818), (1384, 706), (1330, 670), (1290, 668)])
  expect tab.count(css(".finish.tied")) == 1
  tap(tab, knee)
  pass_time(tab, 2300ms)
  look(tab)
  expect tab.has_text(css(".moral"), "Three routes, one moment.")
  above_head = [22.0, 30.0, 38.0].map(y => brightest(tab, (1000, y), (1150, y)))
  expect above_head.any(spark => spark.r > 180 and spark.r > spark.b)

  pass_time(tab, 20ms)
  tab.click("Reset")
  tab.click("Start over")
  expect tab.count(css(".finish.tied")) == 0 and met(tab) == ["4"]
}

test "lessons 3 and 4 mention Watch" {
  set_time_limit(5m)
  tab = open_rainy()
  for lesson in ["3", "4"] {
    tab.click(lesson)
    expect tab.has_text(css(".guide"), "Watch")
  }
}
