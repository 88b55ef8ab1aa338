// That the guide, the toolbar and the panel fit, and keep clear of each other and of the figure.
import shading { Vec2, vec2 }
import test_tabs { BoundingBox, css, wait }
import ../anatomy { knee, up_the_arm }
import ../camera { Camera }
import ../course { Lesson }
import ../curve
import ../figure
import ../lessons
import ../places { gold_junction, red_junction }
import ../work { Work }
import ../world { World }
import ./looking {
  met, open_dry, open_rainy_with_picture, pass_time, reload, resize, rub_it_better, set_kept_text,
  tap, verdict,
}
import ./watch { watch }

with test_tabs

test "on a phone the guide, the record's labels and the toolbar all fit, and keep apart" {
  set_time_limit(5m)
  tab = open_rainy_with_picture()
  tab.resize(390, 800)
  pass_time(tab, 50ms)
  tab.click("4")
  boxes = [".guide", ".sense-touch", ".toolbar"].map(part => tab.bounding_box(css(part)))
  expect boxes.all(box => box.x >= 0 and box.x + box.width <= 390 and box.y + box.height <= 800)
  expect not boxes[0].overlaps(boxes[1]) and not boxes[1].overlaps(boxes[2])

  tab.click(css("summary"))
  expect not tab.is_visible("A dead heat")
}

test "on a small phone held sideways, the shin can be rubbed, and the panel covers no button" {
  set_time_limit(5m)
  for (width, height) in [(667, 375), (640, 360)] {
    tab = open_dry()
    resize(tab, width, height)
    tab.click("2")
    rub_it_better(tab)
    expect met(tab) == ["2"]

    tap(tab, red_junction, using: "Watch")
    buttons = tab.bounding_boxes(css(".toolbar button"))
    covers = [".watch", ".guide"].map(part => tab.bounding_box(css(part)))
    expect buttons.size == 15 and not buttons.any(box => covers.any(cover => cover.overlaps(box)))
    set_kept_text(tab, none)
    tab.close()
  }
}

// The back leg's outline, and the middle of each lesson's ring, wherever that goes.
fn places_to_touch() -> List<Vec2> {
  curve.evenly_spaced(figure.outline(), 5).filter(at => at.x < 1000 and at.y > 600)
    + Lesson.all.map(lesson => lessons.card(lesson).place)
    + List.filled_by(11, k => up_the_arm(F32(k) / 10))
}

test "each button shows, clear of the back leg, the rings, the guide and the panel" {
  set_time_limit(5m)

  // A card is at its longest once it's been met.
  tab = open_dry()
  set_kept_text(tab, Work { ..Work.of(World()), met: Lesson.all }.text())
  reload(tab)
  tab.set_frame_rate(10)
  tap(tab, knee, using: "Watch")
  pass_time(tab, 7s)
  tap(tab, gold_junction)
  expect tab.has_text(css(".verdict"), "Too far apart")

  for (width, height) in [(667, 375), (640, 360), (740, 360), (844, 390), (390, 800), (1376, 816)] {
    camera = resize(tab, width, height)
    buttons = tab.bounding_boxes(css(".toolbar button"))
    expect buttons.size == 15 and not tab.overflows_horizontally(css(".toolbar button"))
    expect buttons.all(box => box.x >= 0 and box.x + box.width <= F64(width))
    expect buttons.all(box => box.y >= 0 and box.y + box.height <= F64(height))

    var others = places_to_touch().map(place => {
      at = camera.to_window(place)
      BoundingBox { x: F64(at.x), y: F64(at.y), width: 1, height: 1 }
    })

    others.push(tab.bounding_box(css(".watch")))
    for number in 1..=7 {
      tab.click("{number}")
      others += tab.bounding_boxes(css(".guide, .next"))
    }

    bars = tab.bounding_boxes(css(".toolbar > div"))
    expect (width, others.first_where(box => bars.any(bar => bar.overlaps(box)))) == (width, none)
  }
}

test "the panel covers no junction, and neither the guide nor the toolbar" {
  set_time_limit(5m)
  tab = open_dry()
  tap(tab, knee)
  wait(7s)
  watch(tab, gold_junction)
  expect verdict(tab) == "Too far apart: the closest 3 took 1.63 s."
  for (width, height) in [(1376, 816), (390, 800)] {
    tab.resize(width, height)
    wait(200ms)
    panel = tab.bounding_box(css(".watch"))
    parts = [panel].list() + tab.bounding_boxes(css(".toolbar > div"))
    expect parts.all(box => box.x >= 0 and box.x + box.width <= F64(width))
    expect parts.all(box => box.y >= 0 and box.y + box.height <= F64(height))
    expect not parts[1..].any(box => box.overlaps(panel))

    unzoomed = Camera { window: vec2(F32(width), F32(height)) }
    for site in World().nerves.sites {
      (corner, size) = (unzoomed.to_window(site.at - vec2(24, 24)), F64(48 / unzoomed.pixel()))
      reach = BoundingBox { x: F64(corner.x), y: F64(corner.y), width: size, height: size }
      expect not panel.overlaps(reach)
    }

    for each_lesson in 1..=7 {
      tab.click("{each_lesson}")
      expect not panel.overlaps(tab.bounding_box(css(".guide")))
    }
  }
}
