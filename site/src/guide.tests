import shading { Vec2 }
import test_tabs { BoundingBox, css }
import ./anatomy { knee, toe }
import ./curve
import ./figure
import ./looking {
  brightest, brightness, drag, is_on, look, met, open_dry, open_dry_with_picture,
  open_rainy_with_picture, pass_time, reload, resize, rub_it_better, set_kept_text, tap,
}
import ./places { gold_junction, red_junction }
import ./work { Work }
import ./world { World }

with test_tabs

test "the first lesson marks the toe until it's met, and then explains and leads on" {
  set_time_limit(5m)
  tab = open_dry_with_picture()
  look(tab)
  expect tab.texts(css(".guide h2")) == ["Stub the toe"] and tab.count(css(".next")) == 0
  expect brightness(brightest(tab, (146, 824), (146, 856))) > 300

  tap(tab, toe)
  pass_time(tab, 6s)
  look(tab)
  expect tab.has_text(css(".moral"), "The bump won.") and met(tab) == ["1"]
  expect brightness(brightest(tab, (146, 824), (146, 856))) < 200

  pass_time(tab, 20ms)
  tab.click("Next")
  expect tab.texts(css(".guide h2")) == ["Rub it better"]
}

test "the dead heat shows the three times, and a chord bursts in gold above the head" {
  set_time_limit(5m)
  tab = open_dry_with_picture()
  tab.click("4")
  expect is_on(tab, "Insulate")
  expect tab.texts(css(".finish li")) == ["1.29 s", "1.63 s", "2.92 s"]

  drag(tab, [(1300, 625), (1200, 625)])
  drag(tab, [(1410, 666), (1484, 812), (1464, 818), (1384, 706), (1330, 670), (1290, 668)])
  expect tab.count(css(".finish.tied")) == 1
  tap(tab, knee)
  pass_time(tab, 2300ms)
  look(tab)
  expect tab.has_text(css(".moral"), "Three routes, one moment.")
  above_head = [22.0, 30.0, 38.0].map(y => brightest(tab, (1000, y), (1150, y)))
  expect above_head.any(spark => spark.r > 180 and spark.r > spark.b)

  pass_time(tab, 20ms)
  tab.click("Reset")
  tab.click("Start over")
  expect tab.count(css(".finish.tied")) == 0 and met(tab) == ["4"]
}

test "on a phone the guide, the record's labels and the toolbar all fit, and keep apart" {
  set_time_limit(5m)
  tab = open_rainy_with_picture()
  tab.resize(390, 800)
  pass_time(tab, 50ms)
  tab.click("4")
  boxes = [".guide", ".sense-touch", ".toolbar"].map(part => tab.bounding_box(css(part)))
  expect boxes.all(box => box.x >= 0 and box.x + box.width <= 390 and box.y + box.height <= 800)
  expect not boxes[0].overlaps(boxes[1]) and not boxes[1].overlaps(boxes[2])

  tab.click(css("summary"))
  expect not tab.is_visible("A dead heat")
}

test "the first lesson can be met with the keyboard alone" {
  set_time_limit(5m)
  tab = open_rainy_with_picture()
  tab.press("tab")
  tab.press("space")
  pass_time(tab, 6s)
  expect met(tab) == ["1"]
}

test "on a small phone held sideways, the shin can be rubbed, and the panel covers no button" {
  set_time_limit(5m)
  for (width, height) in [(667, 375), (640, 360)] {
    tab = open_dry()
    resize(tab, width, height)
    tab.click("2")
    rub_it_better(tab)
    expect met(tab) == ["2"]

    tap(tab, red_junction, using: "Watch")
    buttons = tab.bounding_boxes(css(".toolbar button"))
    covers = [".watch", ".guide"].map(part => tab.bounding_box(css(part)))
    expect buttons.size == 15 and not buttons.any(box => covers.any(cover => cover.overlaps(box)))
    set_kept_text(tab, none)
    tab.close()
  }
}

// The back leg's outline, and the middle of each lesson's ring, wherever that goes.
fn places_to_touch() -> List<Vec2> {
  curve.evenly_spaced(figure.outline(), 5).filter(at => at.x < 1000 and at.y > 600)
    + Lesson.all.map(lesson => lessons.card(lesson).place)
    + List.filled_by(11, k => anatomy.up_the_arm(F32(k) / 10))
}

test "each button shows, clear of the back leg, the rings, the guide and the panel" {
  set_time_limit(5m)

  // A card is at its longest once it's been met.
  tab = open_dry()
  set_kept_text(tab, Work { ..Work.of(World()), met: Lesson.all }.text())
  reload(tab)
  tab.set_frame_rate(10)
  tap(tab, knee, using: "Watch")
  pass_time(tab, 7s)
  tap(tab, gold_junction)
  expect tab.has_text(css(".verdict"), "Too far apart")

  for (width, height) in [(667, 375), (640, 360), (740, 360), (844, 390), (390, 800), (1376, 816)] {
    camera = resize(tab, width, height)
    buttons = tab.bounding_boxes(css(".toolbar button"))
    expect buttons.size == 15 and not tab.overflows_horizontally(css(".toolbar button"))
    expect buttons.all(box => box.x >= 0 and box.x + box.width <= F64(width))
    expect buttons.all(box => box.y >= 0 and box.y + box.height <= F64(height))

    var others = places_to_touch().map(place => {
      at = camera.to_window(place)
      BoundingBox { x: F64(at.x), y: F64(at.y), width: 1, height: 1 }
    })

    others.push(tab.bounding_box(css(".watch")))
    for number in 1..=7 {
      tab.click("{number}")
      others += tab.bounding_boxes(css(".guide, .next"))
    }

    bars = tab.bounding_boxes(css(".toolbar > div"))
    expect (width, others.first_where(box => bars.any(bar => bar.overlaps(box)))) == (width, none)
  }
}
