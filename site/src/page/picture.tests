// What the picture shows, read from its pixels.
import shading { vec2 }
import test_tabs { BrowserTab, css }
import ../anatomy { knee, toe }
import ../places { gold_junction, sky_junction, sky_line, sky_middle }
import ./looking {
  brightest, brightness, color_at, drag, is_on, look, open_dry_with_picture,
  open_rainy_with_picture, pass_time, point, tap,
}

with test_tabs

// ## The figure and its pulses

test "the figure stands out from the sky, and each kind of fiber has its color" {
  set_time_limit(5m)
  tab = open_dry_with_picture()
  look(tab)
  (sky, top_of_arm) = (color_at(tab, 760, 320), brightest(tab, (760, 376), (760, 392)))
  expect sky.b > 10 and top_of_arm.b > sky.b + 40
  ache = brightest(tab, (770, 646), (770, 672))
  expect ache.r > ache.g + 40 and ache.r > ache.b + 20
  touch = brightest(tab, (780, 700), (780, 712))
  expect touch.b > touch.r + 30 and touch.g > 100
}

test "a tap flashes, and then its ache creeps up the leg" {
  set_time_limit(5m)
  tab = open_dry_with_picture()
  tap(tab, toe)
  look(tab)
  expect brightness(color_at(tab, F64(toe.x), F64(toe.y))) > 650

  // A bare fiber carries a pulse 240 units in a second.
  pass_time(tab, 1950ms)
  look(tab)
  head = brightest(tab, (590, 714), (630, 710))
  expect head.r > 245 and head.b > 220
  expect brightest(tab, (800, 640), (800, 664)).r < 200
}

test "a fiber glows behind a pulse, and not ahead of it" {
  set_time_limit(5m)
  tab = open_dry_with_picture()
  tap(tab, knee)
  pass_time(tab, 2200ms)
  look(tab)

  // The knee's last pulse is near x = 1245, and is moving to the left.
  (behind, ahead) =
    (brightest(tab, (1290, 660), (1290, 672)), brightest(tab, (1200, 660), (1200, 672)))
  expect behind.r > ahead.r + 30
}

test "a touch lights the twigs of its ending, and then its area of the brain" {
  set_time_limit(5m)
  tab = open_dry_with_picture()
  look(tab)
  twigs = brightest(tab, (1344, 646), (1380, 646))
  area = brightest(tab, (1030, 90), (1050, 90))
  tap(tab, vec2(1400, 570))
  pass_time(tab, 250ms)
  look(tab)
  expect brightest(tab, (1344, 646), (1380, 646)).r > twigs.r + 60

  // The light takes half a second to get from the chin to the tips of the brain's branches.
  for _ in 0..6 {
    pass_time(tab, 100ms)
    tap(tab, vec2(1160, 290))
  }

  look(tab)
  expect brightest(tab, (1030, 90), (1050, 90)).b > area.b + 40
}

// The green light in a row of pixels up the back thigh, which one touch fiber crosses.
fn greens_between_bundles(tab: BrowserTab) -> List<Int> {
  List.filled_by(60, k => color_at(tab, 740.0 + F64(k) * 2.0, 692.0 - F64(k) * 0.6).g)
}

test "passing pulses throw sparks into the dark between the bundles" {
  set_time_limit(5m)
  tab = open_dry_with_picture()
  look(tab)
  at_rest = greens_between_bundles(tab)
  pass_time(tab, 20ms)
  tap(tab, toe)
  pass_time(tab, 1s)
  look(tab)
  lit = greens_between_bundles(tab)
  greens = List.filled_by(60, k => lit[k] - at_rest[k])
  expect List
    .filled_by(54, k => greens[k + 3] - max(greens[k], greens[k + 6]))
    .any(peak => peak > 40)
}

test "an ache that's felt washes red over the outline" {
  set_time_limit(5m)
  tab = open_dry_with_picture()
  tap(tab, toe)
  pass_time(tab, 5600ms)
  look(tab)
  top_of_arm = brightest(tab, (760, 376), (760, 392))
  expect top_of_arm.r > 180 and top_of_arm.r > top_of_arm.b
}

test "the page opens with a hailstone falling toward the toe, and Slow slows it" {
  set_time_limit(5m)
  tab = open_rainy_with_picture()
  tab.click("Slow")
  pass_time(tab, 2s)
  look(tab)
  expect is_on(tab, "Slow")
  expect brightness(brightest(tab, (202, 520), (214, 460))) > 700
}

// ## Junctions

test "the gate is dark when it's open, and violet while touch holds it shut" {
  set_time_limit(5m)
  tab = open_dry_with_picture()
  look(tab)
  ring = brightest(tab, (898, 586), (906, 586))
  expect ring.r > 120 and ring.r > ring.b + 40
  expect brightness(color_at(tab, 920, 586)) < 200

  point(tab, vec2(440, 770))
  tab.pointer_down()
  pass_time(tab, 1800ms)
  look(tab)
  iris = color_at(tab, 920, 586)
  expect iris.b > 220 and iris.b > iris.g + 20
}

test "a junction lights one arc for its one recent pulse, clockwise from the top" {
  set_time_limit(5m)
  tab = open_dry_with_picture()
  tap(tab, knee)
  pass_time(tab, 1380ms)
  look(tab)
  (first, third) = (color_at(tab, 1085, 616), color_at(tab, 1066, 616))
  expect first.r > 240 and 100 < third.r < 220
}

// ## The tools' work

test "the brush shows its size, and a fiber shows while it's being drawn" {
  set_time_limit(5m)
  tab = open_dry_with_picture()
  tab.click("Strip")
  point(tab, sky_middle)
  look(tab)
  expect brightest(tab, (1408, 100), (1416, 100)).r > 130 and color_at(tab, 1400, 100).r < 60

  pass_time(tab, 20ms)
  tab.press("f")
  tab.pointer_down()
  point(tab, sky_junction)
  look(tab)
  expect brightest(tab, (1450, 96), (1450, 104)).r > 130
}

// The red light in a short row of pixels across the fiber that runs down the front shin.
fn light_across(tab: BrowserTab, y: F64) -> Int {
  List.filled_by(8, k => color_at(tab, 1432.0 + F64(k) * 2.0, y).r).sum()
}

test "the brush thickens a fiber with beads, and the readout shows that it's quicker" {
  set_time_limit(5m)
  tab = open_dry_with_picture()
  point(tab, gold_junction)
  expect tab.texts(css(".readout")) == ["Fires on 3 pulses in 0.25 s"]
  point(tab, vec2(1440, 722))
  expect tab.texts(css(".readout")) == ["2.92 s from end to end"]
  look(tab)
  bare = light_across(tab, 722)

  tab.press("i")
  expect is_on(tab, "Insulate")
  drag(tab, [(1422, 690), (1458, 756)])
  expect tab.texts(css(".readout")) == ["2.58 s from end to end"]
  pass_time(tab, 20ms)
  look(tab)
  expect light_across(tab, 722) > bare + 40
}

test "a fiber can be drawn in the sky, where it grows a junction, and cut again" {
  set_time_limit(5m)
  tab = open_dry_with_picture()
  drag(tab, sky_line(), using: "Blocker")
  expect tab.is_visible("A blocker has to end on the junction that it holds shut.")

  drag(tab, sky_line(), using: "Fiber")
  look(tab)
  expect brightest(tab, (1400, 96), (1400, 104)).r > 110
  expect brightest(tab, (1500, 84), (1500, 92)).r > 150

  tap(tab, sky_middle, using: "Cut")
  look(tab)
  expect brightest(tab, (1400, 96), (1400, 104)).r < 50
  expect brightest(tab, (1500, 84), (1500, 92)).r < 50
}

test "a fiber that doubles back, to a junction on the middle of a pixel, leaves the picture whole" {
  set_time_limit(5m)
  tab = open_dry_with_picture()
  drag(tab, [(1301, 101), (1401, 101)], using: "Fiber")
  drag(tab, [(1401, 101), (1426, 101), (1401, 101)])
  look(tab)
  expect color_at(tab, 1401, 101).r > 150 and color_at(tab, 1401, 130).b > 10
}

// ## The picture's edge

// The most light within a pixel of a place in the window.
fn light_near(tab: BrowserTab, x: F64, y: F64) -> Int {
  [-1.0, 0.0, 1.0].map(step => brightness(tab.color_at(css("canvas"), x + step, y + step))).max()
    else 0
}

test "the picture's edge shows while Fiber or Blocker is in hand, where there's sky beyond it" {
  set_time_limit(5m)
  tab = open_rainy_with_picture()

  // Each window has places on the two edges that have sky beyond them, and on one that hasn't.
  for (width, height, tool, edges, rim) in [
    (390, 800, "Fiber", [(60.0, 284.5), (60.0, 515.5)], (1.5, 340.5)),
    (800, 340, "Blocker", [(113.5, 260.0), (686.5, 100.0)], (600.5, 1.5)),
  ] {
    pass_time(tab, 20ms)
    tab.resize(width, height)
    tab.click("Tune")
    look(tab)
    expect edges.all(((x, y)) => light_near(tab, x, y) < 100)

    pass_time(tab, 20ms)
    tab.click(tool)
    look(tab)
    expect edges.all(((x, y)) => 150 < light_near(tab, x, y) < 300)
    expect light_near(tab, rim.0, rim.1) < 100
  }
}

test "in a wide window, the picture's edge breaks off at the guide, for as far as that goes" {
  set_time_limit(5m)
  tab = open_rainy_with_picture()
  tab.resize(1500, 700)
  tab.click("6")
  look(tab)

  // The edge is at x = 159.8. These are the canvas's own pixels, without the words over them.
  box = tab.bounding_box(css(".guide"))
  expect box.x < 159 and 161 < box.x + box.width
  expect [0.0, 0.3, 0.6, 1.0].all(part => light_near(tab, 159.5, box.y + box.height * part) < 100)
  expect [box.y - 16, box.y + box.height + 16].all(y => light_near(tab, 159.5, y) > 150)

  pass_time(tab, 20ms)
  tab.click(css("summary"))
  look(tab)
  expect light_near(tab, 159.5, box.y + box.height) > 150
}
