import shading { vec2 }
import ../anatomy { up_the_arm, wrist }
import ../playing { drag, finger, met, rub, run }
import ../ticks { ticks_per_second }
import ../world { World }

// One press, whose finger takes `ticks` to go from each part of the arm to the next.
fn stroke_arm(edit world: World, parts: [F32], ticks: Int) {
  world.press(finger, up_the_arm(parts[0]), 7)
  for leg in 1..parts.size {
    for k in 1..=ticks {
      part = parts[leg - 1] + (parts[leg] - parts[leg - 1]) * F32(k) / F32(ticks)
      world.point(finger, up_the_arm(part))
      world.tick()
    }
  }

  world.release(finger)
}

fn with_green_threshold(threshold: Int) -> World {
  var world = World()
  for _ in 0..(threshold + 2) % 5 { drag(edit world, :tune, [(1108, 350)]) }
  world.choose(:touch)
  world
}

// ## Its way and its pace

test "a stroke up the arm counts at a range of speeds" {
  var world = World()
  rub(edit world, wrist + vec2(30, -14), vec2(1160, 400), each(110, 150, 200))
  run(edit world, 400)
  expect met(world) == [:stroke]
}

// At a threshold of 1 every rub on the arm is felt as a stroke, so only the finger's way counts.
test "a stroke counts just when one of its presses goes up past three green endings" {
  set_time_limit(2m)
  parts: List<F32> = [0, 0.33, 0.66, 1]
  presses = [(each(0..4), each(0..4)), (each(0..4), each(0..4))]
  var world = with_green_threshold(1)
  for (from, to) in presses {
    stroke_arm(edit world, [parts[from], parts[to]], 60)
    run(edit world, 24)
  }

  run(edit world, 300)
  expect world.course.met.has(:stroke) == presses.any(((from, to)) => to - from >= 2)
}

test "a finger that only comes down the arm, and goes back by the sky, hasn't gone up it" {
  var world = with_green_threshold(each(1, 2, 3))
  world.press(finger, vec2(1300, 100), 7)
  for _ in 0..3 {
    for k in reverse 0..=60 {
      world.point(finger, up_the_arm(F32(k) / 60))
      world.tick()
    }

    world.point(finger, vec2(1300, 100))
    run(edit world, 20)
  }

  world.release(finger)
  run(edit world, 400)
  expect met(world) == []
}

test "two strokes down the arm don't meet its lesson, tuned to 2 or in the trickle, and one up does" {
  is_raining = each(false, true)
  var world = if is_raining { World(is_raining: true) } else { with_green_threshold(2) }
  run(edit world, 2700)
  before = copy world
  for _ in 0..2 {
    stroke_arm(edit world, [1, 0], 60)
    run(edit world, 24)
  }

  run(edit world, 600)
  expect world.record.latest_delay(:stroke) is not none and met(world) == []

  if is_raining { world = before }
  stroke_arm(edit world, [0, 1], 132)
  run(edit world, 600)
  expect met(world) == [:stroke]
}

// ## In the rain

test "the rain's trickle up the arm doesn't pass for a stroke, when the learner rubs nearby" {
  var world = World(is_raining: true)
  run(edit world, 21 * ticks_per_second + each(70, 150, 230, 310))
  rub(edit world, vec2(1400, 100), vec2(1450, 100), 120)
  run(edit world, 400)
  expect world.record.latest_delay(:stroke) is not none and met(world) == []
}

// A finger goes from one part of the arm to another, `start` ticks after the trickle begins to
// fall.
fn after_rub_in_trickle(start: Int, from: F32, to: F32) -> World {
  var world = World(is_raining: true)
  run(edit world, 21 * ticks_per_second + start)
  rub(edit world, up_the_arm(from), up_the_arm(to), 130)
  run(edit world, 400)
  world
}

test "a finger that rests on the arm doesn't take the credit for the rain's trickle" {
  world = after_rub_in_trickle(130, 1, 1)
  expect world.record.latest_delay(:stroke) is not none
  expect met(world) == []
}

test "a rub on the arm counts as a stroke in the rain just when it would in the dry" {
  set_time_limit(2m)
  parts: List<F32> = [0, 0.33, 0.66, 1]
  (from, to) = (each(parts), each(parts))
  var dry = World()
  rub(edit dry, up_the_arm(from), up_the_arm(to), 130)
  run(edit dry, 400)
  expect met(after_rub_in_trickle(each(60, 130, 200), from, to)) == met(dry)
}

test "a stroke up the arm counts just when it's in pace, whatever the rain or the last press left" {
  set_time_limit(2m)
  (ticks, is_in_pace) = each((12, false), (110, true), (132, true), (170, true), (400, false))
  var rainy = World(is_raining: true)
  run(edit rainy, 20 * ticks_per_second)
  for moment in 0..60 {
    run(edit rainy, 7)
    var world = copy rainy
    if moment % 3 == 0 { stroke_arm(edit world, [1, 0], 40) }
    stroke_arm(edit world, [0, 1], ticks)
    run(edit world, 300)
    expect (moment, world.course.met.has(:stroke)) == (moment, is_in_pace)
  }
}
