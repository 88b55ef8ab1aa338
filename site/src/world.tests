import shading { Vec2, vec2 }
import ./anatomy { knee, numb_hand, shin, toe, wrist }
import ./curve
import ./places { sky_line }
import ./playing { Strokes, drag, finger, run }
import ./rules/network { Sense }
import ./ticks { ticks_per_second }

// These two put their contacts straight on the skin, with no pointer, so no lesson hears of them.
fn bump_skin(edit world: World, at: Vec2) { world.touch(Contact { at, is_bump: true }) }

fn rub_skin(edit world: World, from: Vec2, to: Vec2, ticks: Int) {
  for k in 0..ticks {
    world.touch(Contact { at: from.mix(to, F32(k) / F32(ticks)), is_bump: false })
    world.tick()
  }
}

// How long the first pulse of a sense took to reach the brain, in seconds.
fn first_felt(world: World, sense: Sense) -> F64? {
  F64((try world.record.marks.first_where(mark => mark.sense == sense)).delay())
    / F64(ticks_per_second)
}

// ## The figure's circuits

test "a bump on the toe is felt some seconds before its ache" {
  var world = World()
  bump_skin(edit world, toe)
  run(edit world, 840)
  expect first_felt(world, :touch) is some(touch) and 1.0 < touch < 1.4
  expect first_felt(world, :ache) is some(ache) and 4.7 < ache < 5.2
  expect world.nerves.network.traveling() == 0
}

test "rubbing the shin blocks the toe's ache, and rubbing the other leg doesn't" {
  for (place, is_blocked) in [(shin, true), (vec2(1420, 810), false)] {
    var world = World()
    bump_skin(edit world, toe)
    run(edit world, 180)
    rub_skin(edit world, place, place + vec2(30, 0), 360)
    run(edit world, 400)
    expect (first_felt(world, :ache) is none) == is_blocked
  }
}

test "a light touch doesn't ache" {
  var world = World()
  rub_skin(edit world, toe, toe, 10)
  run(edit world, 840)
  expect first_felt(world, :touch) is not none and first_felt(world, :ache) is none
}

test "the knee's three pulses are too far apart to make a chord" {
  var world = World()
  bump_skin(edit world, knee)
  world.tick()
  runners = world.nerves.network.links.filter(link => world.nerves.route(link).kind == :chord)
  expect runners.sum(link => link.fiber.pulses.size) == 3
  run(edit world, 600)
  expect first_felt(world, :chord) is none
}

test "a stroke is felt when a finger goes up the arm, but not down it, or in a flick" {
  shoulder = vec2(1170, 390)
  for (from, to, ticks, is_felt) in [
    (wrist, shoulder, 130, true),
    (shoulder, wrist, 130, false),
    (wrist, shoulder, 20, false),
  ] {
    var world = World()
    rub_skin(edit world, from, to, ticks)
    run(edit world, 400)
    expect (first_felt(world, :stroke) is not none) == is_felt
  }
}

test "the back hand is numb" {
  var world = World()
  bump_skin(edit world, numb_hand)
  run(edit world, 5)
  expect world.nerves.network.launched == 0
}

// ## The pointer and the tools

test "a tap is a bump, but a drag or a long press is a light touch" {
  for (slip, ticks, does_ache) in [(3, 10, true), (20, 10, false), (3, 90, false)] {
    var world = World()
    world.press(finger, toe, 7)
    world.point(finger, toe + vec2(F32(slip), 0))
    run(edit world, ticks)
    world.release(finger)
    run(edit world, 840)
    expect first_felt(world, :touch) is not none
    expect (first_felt(world, :ache) is not none) == does_ache
  }
}

test "insulating just enough of the knee's longer fibers makes a chord" {
  var world = World()
  drag(edit world, :insulate, [(1300, 625), (1200, 625)])
  drag(edit world, :insulate, [
    (1410, 666), (1484, 812), (1464, 818), (1384, 706), (1330, 670), (1290, 668),
  ])
  expect world.nerves.network.launched == 0

  drag(edit world, :insulate, [(1376, 624)])
  run(edit world, 400)
  expect first_felt(world, :chord) is not none
}

test "stripping the touch fibers makes a bump late" {
  var world = World()
  drag(edit world, :strip, [(290, 782), (440, 756), (610, 742), (780, 708)])
  bump_skin(edit world, toe)
  run(edit world, 840)
  expect first_felt(world, :touch) is some(touch) and touch > 2.0
}

test "a tuned gate needs more ache than one bump gives" {
  var world = World()
  for _ in 0..4 { drag(edit world, :tune, [(914, 586)]) }
  bump_skin(edit world, toe)
  run(edit world, 840)
  expect first_felt(world, :ache) is none

  drag(edit world, :tune, [(914, 586)])
  bump_skin(edit world, toe)
  run(edit world, 840)
  expect first_felt(world, :ache) is not none
}

test "an ache that's on its way outlives the cutting of its fibers, but no other follows" {
  var world = World()
  bump_skin(edit world, toe)
  run(edit world, 60)
  drag(edit world, :cut, [(700, 650), (700, 706)])
  run(edit world, 780)
  expect first_felt(world, :ache) is not none

  run(edit world, 1800)
  bump_skin(edit world, toe)
  run(edit world, 840)
  expect first_felt(world, :touch) is not none and first_felt(world, :ache) is none
}

test "a cut fiber that has no pulse goes before the next tick, and leaves room for another" {
  var world = World()
  for k in 0..131 {
    drag(edit world, :fiber, [(1600, 20 + 2 * k), (1660, 20 + 2 * k)])
  }

  drag(edit world, :cut, each([(1620, 20)].list(), [(1620, 0), (1620, 15)].list()))
  expect world.nerves.network.links.size == 213
  drag(edit world, :fiber, sky_line())
  expect world.nerves.network.links.size == 214 and world.now() == 0
}

test "whatever the learner does, each pulse is counted and each fiber has its route" (
  strokes: Strokes,
) {
  var world = World()
  for (tool, trail) in strokes {
    drag(edit world, tool, trail.map(((x, y)) => (x * 50, y * 50))) catch _ {}
    bump_skin(edit world, curve.points([(trail[0].0 * 50, trail[0].1 * 50)])[0])
    run(edit world, 25)
  }

  network = world.nerves.network
  expect network.launched == network.arrived + network.traveling()
  expect network.links.all(
    link => world.nerves.route(link).path.size == link.fiber.insulation.size + 1
  )
}

// ## The record and the rain

test "the record keeps a mark for fifteen seconds" {
  var world = World()
  bump_skin(edit world, vec2(1160, 262))
  run(edit world, 1800)
  expect not world.record.marks.is_empty()
  run(edit world, 120)
  expect world.record.marks.is_empty()
}

test "rain alone brings touches, aches and strokes, and nothing piles up" {
  var world = World(is_raining: true), felt = Set<Sense>()
  for _ in 0..6 {
    run(edit world, 10 * ticks_per_second)
    for mark in world.record.marks { felt.add(mark.sense) }
    expect world.nerves.network.traveling() < 200 and world.rain.drops.size < 120
  }

  expect felt.has(:touch) and felt.has(:ache) and felt.has(:stroke)
}

test "the rain holds off after a press, and then comes back" {
  var world = World(is_raining: true)
  world.press(finger, vec2(0, 0), 7)
  world.release(finger)
  run(edit world, 24 * ticks_per_second)
  expect world.nerves.network.launched == 0
  run(edit world, 3 * ticks_per_second)
  expect world.nerves.network.launched > 0
}
