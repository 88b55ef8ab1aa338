import shading { Vec2, vec2 }
import ../anatomy { numb_hand, shin, toe }
import ../course { Lesson }
import ../curve
import ../figure
import ../places { scalp }
import ../playing { drag, met, rub, run, tap }
import ../ticks { ticks_per_second }
import ../world { World }

const spare = (952, 352)

test "a fiber wakes the numb hand, and a loop makes it echo until it's blocked" {
  var world = World()
  tap(edit world, numb_hand)
  run(edit world, 400)
  expect met(world) == []

  drag(edit world, :fiber, [(566, 460), (760, 410), (952, 352)])
  tap(edit world, numb_hand)
  run(edit world, 400)
  expect met(world) == [:wake]

  drag(edit world, :fiber, [(952, 352), (850, 270), (780, 320), (940, 350)])
  tap(edit world, numb_hand)
  run(edit world, 1500)
  expect met(world) == [:wake, :echo]

  drag(edit world, :blocker, [(964, 660), (952, 352)])
  world.choose(:touch)
  rub(edit world, shin, shin + vec2(60, 0), 1200)
  run(edit world, 500)
  expect world.nerves.network.traveling() == 0

  world.start_over()
  expect met(world) == [:wake, :echo]
}

// ## Lesson 6: Wake the numb hand

test "a raindrop that lands as the numb hand is tapped doesn't pass for its waking" {
  var rainy = World(is_raining: true)
  run(edit rainy, 10 * ticks_per_second)
  for _ in 0..60 {
    rainy.tick()
    var world = copy rainy
    tap(edit world, numb_hand)
    run(edit world, 2 * ticks_per_second)
    expect met(world) == []
  }
}

test "a fiber and a tap in the sky don't wake the hand" {
  var world = World()
  drag(edit world, :fiber, [(566, 620), spare])
  tap(edit world, numb_hand)
  run(edit world, 400)
  expect world.record.marks.is_empty()
  tap(edit world, vec2(566, 550))
  run(edit world, 400)
  expect not world.record.marks.is_empty() and met(world) == []
}

fn after_drawing_and_tap(from: Vec2, tapped: Vec2) -> World {
  var world = World()
  drag(edit world, :fiber, [(from.x.to_int_clamped(), from.y.to_int_clamped()), spare])
  tap(edit world, tapped)
  run(edit world, 400)
  world
}

test "a fiber from anywhere on the hand wakes it, and none does that leaves it numb" {
  set_time_limit(2m)
  outline = figure.outline().filter(at => at.x < 616 and at.y < 560)
  for at in curve.evenly_spaced(outline, 12) {
    expect (at, met(after_drawing_and_tap(at, at))) == (at, [Lesson.wake].list())
  }

  for x in 400..=720 by 20 {
    for y in 300..=620 by 20 {
      from = vec2(F32(x), F32(y))
      if met(after_drawing_and_tap(from, from.mix(numb_hand, 0.4))) == [] { continue }
      felt = [numb_hand, vec2(520, 472)].map(at => after_drawing_and_tap(from, at).record)
      expect (from, felt.any(each => not each.marks.is_empty())) == (from, true)
    }
  }
}

// ## Lesson 7: An echo

const relays: List<(Int, Int)> = [(1600, 100), (100, 200), (700, 60)]

// Bare fibers lead from the numb hand, through a junction at each relay, to the brain.
fn long_way_round() -> World {
  var world = World()
  stops = [(566, 460)].list() + relays + [(1040, 150)]
  for k in 1..stops.size { drag(edit world, :fiber, stops[k - 1..=k]) }
  world
}

test "a touch that only takes a long way round isn't an echo" {
  var world = long_way_round()
  tap(edit world, numb_hand)
  run(edit world, 20 * ticks_per_second)
  expect world.record.latest_delay(:touch) is some(ticks) and ticks > 10 * ticks_per_second
  expect met(world) == [:wake]
}

test "a loop that no pulse has entered doesn't make a long way round an echo" {
  var world = long_way_round()
  drag(edit world, :fiber, [(300, 600), (400, 600)])
  drag(edit world, :fiber, [(400, 600), (460, 660), (340, 680), (400, 600)])
  drag(edit world, :fiber, [(400, 600), (100, 200)])
  tap(edit world, numb_hand)
  run(edit world, 20 * ticks_per_second)
  expect world.record.latest_delay(:touch) is some(ticks) and ticks > 10 * ticks_per_second
  expect met(world) == [:wake]
}

test "the last lesson is met just when the touch keeps reaching the brain" {
  set_time_limit(2m)
  var world = long_way_round()
  (from, to) = (each(relays), each(relays))
  drag(edit world, each(:fiber, :blocker), [from, (from.0, 450), (from.0 + 60, 450), to])
  tap(edit world, numb_hand)

  // Without a loop, the touch has arrived and left the record by now.
  run(edit world, 45 * ticks_per_second)
  expect world.course.met.has(:echo) == (not world.record.marks.is_empty())
}

fn with_echo_drawn() -> World {
  var world = World()
  drag(edit world, :fiber, [(566, 460), (760, 410), spare])
  drag(edit world, :fiber, [spare, (850, 270), (780, 320), (940, 350)])
  world.choose(:touch)
  world
}

test "an echo that the rain starts meets no lesson, until the learner taps the hand" {
  var world = with_echo_drawn()
  world.toggle_rain()
  run(edit world, 60 * ticks_per_second)
  expect world.record.marks.any(mark => mark.delay() > 10 * ticks_per_second) and met(world) == []

  tap(edit world, numb_hand)
  run(edit world, 9 * ticks_per_second)
  expect met(world) == [:wake]
  run(edit world, 2 * ticks_per_second)
  expect met(world) == [:wake, :echo]
}

// The loops are at the junctions of the hand and of the toe, whose way on may pass the hand's.
test "the last lesson is met just when the hand is tapped and its own junction has a loop" {
  set_time_limit(2m)
  (has_hand_loop, has_toe_loop, is_joined) =
    (each(false, true), each(false, true), each(false, true))
  var world = World(is_raining: each(false, true))
  drag(edit world, :fiber, [(566, 460), spare])
  if has_hand_loop {
    drag(edit world, :fiber, [spare, (850, 270), (780, 320), spare])
  }

  if has_toe_loop {
    drag(edit world, :fiber, [(964, 660), (900, 850), (1020, 850), (964, 660)])
  }

  if is_joined { drag(edit world, :fiber, [(964, 660), spare]) }

  // The taps that follow are more than the course can follow at once.
  first = each(numb_hand, toe, scalp)
  for at in [first].list() + List.filled(12, toe) {
    tap(edit world, at)
    run(edit world, 20)
  }

  run(edit world, 40 * ticks_per_second)
  expect world.course.met.has(:echo) == (first == numb_hand and has_hand_loop)
}
