// What the figure feels as it comes, wherever it's touched.
import shading { vec2 }
import ./anatomy { lay_along }
import ./curve
import ./figure { world_size }
import ./labels { in_seconds }
import ./playing { finger, run, tap }
import ./record { Record }
import ./rules/network { Sense }
import ./ticks { ticks_per_second }
import ./world { World }

const fresh = World()

// Places all over the picture, on the skin and off it.
fn everywhere() -> List<Vec2> {
  var places = List<Vec2>()
  for x in 0..=world_size.x.to_int_clamped() by 4 {
    for y in 0..=world_size.y.to_int_clamped() by 4 { places.push(vec2(F32(x), F32(y))) }
  }

  places
}

// The nerves can't tell apart two places that stir the same endings, so this keeps one of each
// sort.
fn one_of_each(places: [Vec2]) -> List<Vec2> {
  Map
    .of(places, at => {
      stirs = [true, false].map(is_bump => stirred(fresh.nerves, [Contact { at, is_bump }]))
      (stirs, at)
    })
    .values()
}

fn after_tap(at: Vec2) -> Record {
  var world = fresh
  tap(edit world, at)
  run(edit world, 6 * ticks_per_second)
  world.record
}

// A tap within 76 of one of these places aches, after this many ticks.
const tender_places: List<(F32, F32, Int)> = [
  (128, 798, 631), (146, 787, 621), (168, 775, 611), (200, 768, 591), (256, 738, 566),
  (430, 712, 476), (530, 698, 421), (1545, 247, 431), (1514, 298, 401), (1186, 196, 100),
]

fn expected_ache(at: Vec2) -> Int? {
  tender_places
    .filter_map(((x, y, ticks)) => if (at - vec2(x, y)).length() < 76 { some(ticks) } else { none })
    .min()
}

test "a tap aches just where the figure is tender, and its own bump never holds the ache up" {
  set_time_limit(2m)
  var places_by_ache = Map<Int?, List<Vec2>>()
  for at in everywhere() { places_by_ache.get_or_insert(expected_ache(at), []).push(at) }
  for ache, places in places_by_ache {
    expect one_of_each(places).filter(at => after_tap(at).latest_delay(:ache) != ache) == []
  }
}

test "a bump on the calf, the heel, the wrist or the brow is felt before its ache" {
  (x, y, seconds) =
    each((520, 712, "3.5 s"), (256, 725, "4.7 s"), (1468, 321, "3.3 s"), (1173, 127, "0.8 s"))
  record = after_tap(vec2(F32(x), F32(y)))
  expect record.marks.first()?.sense == :touch
  expect record.latest_delay(:ache).map(ticks => in_seconds(ticks)) == seconds
}

test "whenever a tap aches, its bump has been felt first" {
  set_time_limit(2m)
  unannounced = one_of_each(everywhere()).filter(at => {
    record = after_tap(at)
    ache = record.latest_delay(:ache) else return false
    record.latest_delay(:touch) is not some(touch) or touch >= ache
  })

  expect unannounced == []
}

// Half a second after a tap, a finger rubs for four seconds, and then ten more pass. A finger
// that's dragged onto its place is rubbing at once, but one that's held still could be a tap at
// first.
fn after_rubbed_tap(tapped: Vec2, rubbed: Vec2, is_dragged: Bool) -> Record {
  var world = fresh
  tap(edit world, tapped)
  run(edit world, ticks_per_second / 2)
  world.press(finger, if is_dragged { rubbed + vec2(10, 0) } else { rubbed }, 7)
  world.point(finger, rubbed)
  run(edit world, 4 * ticks_per_second)
  world.release(finger)
  run(edit world, 10 * ticks_per_second)
  world.record
}

// The tap's own pulses set off in the first tick.
fn was_soothed(record: Record) -> Bool {
  record.marks.any(mark => mark.sense == :touch and mark.origin > 1)
    and record.latest_delay(:ache) is none
}

test "rubbing the calf, the heel or the wrist is felt, and keeps its ache from the brain" {
  at = each(vec2(520, 712), vec2(256, 738), vec2(1468, 321))
  expect was_soothed(after_rubbed_tap(at, at, each(true, false)))
}

test "rubbing the front shin leaves the toe's ache as it was" {
  record = after_rubbed_tap(anatomy.toe, vec2(1469, 749), each(true, false))
  expect record.latest_delay(:ache).map(ticks => in_seconds(ticks)) == "4.9 s"
}

test "wherever a tap aches, but for the face, rubbing that spot keeps the ache from the brain" {
  set_time_limit(2m)
  is_dragged = each(true, false)
  off_the_face = everywhere().filter(at => at.x > 1300 or at.y > 300)
  aching = one_of_each(off_the_face).filter(at => after_tap(at).latest_delay(:ache) is not none)
  expect not aching.is_empty()
  expect aching.filter(at => not was_soothed(after_rubbed_tap(at, at, is_dragged))) == []
}

fn is_by_back_leg(at: Vec2) -> Bool { at.x < 850 and at.y > 590 }

fn is_by_front_arm(at: Vec2) -> Bool { at.x > 1130 and at.y < 480 and (at.x > 1300 or at.y > 290) }

test "a rub away from a limb doesn't block that limb's ache, or hold it up" {
  set_time_limit(5m)
  tender = tender_places.map(((x, y, _)) => vec2(x, y))
  (taps, elsewhere) = if each(true, false) {
    (
      tender.filter(is_by_back_leg) + [anatomy.calf],
      everywhere().filter(at => not is_by_back_leg(at)),
    )
  } else {
    (tender.filter(is_by_front_arm), everywhere().filter(at => not is_by_front_arm(at)))
  }

  rubs = one_of_each(elsewhere)
  expect taps.size >= 2
  for tapped in taps {
    expect rubs.filter(
      at => after_rubbed_tap(tapped, at, true).latest_delay(:ache) != expected_ache(tapped)
    ) == []
  }
}

test "a tap on the thigh, the scalp, the upper arm or the front shin is a touch, and nothing else" {
  record = after_tap(each(vec2(704, 652), vec2(1066, 47), vec2(1213, 360), vec2(1469, 749)))
  expect Sense.all.filter(sense => record.latest_delay(sense) is not none) == [:touch]
}

// This is the part of the outline from the armpit, round the hand, to the foot of the neck.
fn is_on_back_arm(at: Vec2) -> Bool {
  if at.x < 700 { at.y < 530 } else { at.x < 912 and at.y < 460 or at.x < 990 and 285 < at.y < 350 }
}

test "a tap anywhere on the outline is felt as a touch, except on the back arm and its shoulder" {
  set_time_limit(2m)
  outline = curve.evenly_spaced(figure.outline(), 0.5)
  rest = one_of_each(outline.filter(at => not is_on_back_arm(at)))
  expect rest.filter(at => after_tap(at).latest_delay(:touch) is none) == []

  // A bump carries some way, so the numbness may begin a little along from each end.
  arm = outline.filter(at => is_on_back_arm(at) and at.x < (if at.y < 350 { 980 } else { 905 }))
  expect arm.filter(at => stirred(fresh.nerves, [Contact { at, is_bump: true }]) != []) == []
}

// Nerves with one ending, which is at (0, 0).
fn lone_ending() -> Nerves {
  var nerves = Nerves()
  lay_along(edit nerves, :skin, :brain(:touch), curve.points([(0, 0), (200, 0)]), :touch)
  nerves
}

test "a light touch carries for 48 units, and a bump for 76" {
  (is_bump, distance) = each((false, 48), (true, 76))
  for (y, count) in [(distance - 1, 1), (distance, 0)] {
    expect stirred(lone_ending(), [Contact { at: vec2(0, F32(y)), is_bump }]).size == count
  }
}

test "under a steady touch an ending sends one pulse in 30 ticks, however it's insulated" {
  var nerves = lone_ending(), launches = List<Int>()
  nerves.paint(0, 0, each(true, false))
  for now in 1..=100 {
    nerves.tick(stirred(nerves, [Contact { at: vec2(0, 0), is_bump: false }]))
    if nerves.network.launched > launches.size { launches.push(now) }
  }

  expect launches == [1, 31, 61, 91]
}
