import shading { vec2 }
import ./anatomy { shin, wrist }
import ./curve
import ./figure
import ./places { nose, scalp }
import ./playing { drag, finger, rub, run, tap }
import ./ticks { ticks_per_second }
import ./world { World }

fn met(world: World) -> List<Lesson> { Lesson.all.filter(lesson => world.course.met.has(lesson)) }

test "the rain meets no lesson for the learner" {
  var world = World(is_raining: true)
  run(edit world, 60 * ticks_per_second)
  expect met(world) == []
}

test "a rub that stops too soon doesn't soothe the toe, and one that lasts does" {
  var world = World()
  tap(edit world, toe)
  rub(edit world, shin, shin + vec2(60, 0), 240)
  run(edit world, 600)
  expect met(world) == [:stub]

  tap(edit world, toe)
  run(edit world, 100)
  rub(edit world, shin, shin + vec2(60, 0), 400)
  run(edit world, 200)
  expect met(world) == [:stub, :rub]
}

test "one sweep of the brush up the red fibers hurries the ache" {
  var world = World()
  drag(edit world, :insulate, [
    (160, 788), (290, 764), (440, 724), (610, 706), (770, 660), (900, 598),
  ])
  tap(edit world, toe)
  run(edit world, 400)
  expect met(world) == [:stub, :hurry]
}

test "a chord counts only when it comes from a dead heat" {
  var world = World()
  for _ in 0..3 { drag(edit world, :tune, [(1076, 622)]) }
  world.choose(:touch)
  tap(edit world, knee)
  run(edit world, 500)
  expect world.record.latest_delay(:chord) is not none and met(world) == []

  world.start_over()
  drag(edit world, :insulate, [(1300, 625), (1200, 625)])
  drag(edit world, :insulate, [
    (1410, 666), (1484, 812), (1464, 818), (1384, 706), (1330, 670), (1290, 668),
  ])
  tap(edit world, knee)
  run(edit world, 400)
  expect met(world) == [:chord]
}

test "a stroke up the arm counts at a range of speeds" {
  var world = World()
  rub(edit world, wrist + vec2(30, -14), vec2(1160, 400), each(110, 150, 200))
  run(edit world, 400)
  expect met(world) == [:stroke]
}

test "a fiber wakes the numb hand, and a loop makes it echo until it's blocked" {
  var world = World()
  tap(edit world, numb_hand)
  run(edit world, 400)
  expect met(world) == []

  drag(edit world, :fiber, [(566, 460), (760, 410), (952, 352)])
  tap(edit world, numb_hand)
  run(edit world, 400)
  expect met(world) == [:wake]

  drag(edit world, :fiber, [(952, 352), (850, 270), (780, 320), (940, 350)])
  tap(edit world, numb_hand)
  run(edit world, 1500)
  expect met(world) == [:wake, :echo]

  drag(edit world, :blocker, [(964, 660), (952, 352)])
  world.choose(:touch)
  rub(edit world, shin, shin + vec2(60, 0), 1200)
  run(edit world, 500)
  expect world.nerves.network.traveling() == 0

  world.start_over()
  expect met(world) == [:wake, :echo]
}

test "a bump still counts if the learner taps elsewhere while it's on its way" {
  var world = World()
  tap(edit world, toe)
  run(edit world, 100)
  tap(edit world, knee)
  run(edit world, 600)
  expect met(world) == [:stub]
}

test "a raindrop that lands as the numb hand is tapped doesn't pass for its waking" {
  var rainy = World(is_raining: true)
  run(edit rainy, 10 * ticks_per_second)
  for _ in 0..60 {
    rainy.tick()
    var world = copy rainy
    tap(edit world, numb_hand)
    run(edit world, 2 * ticks_per_second)
    expect met(world) == []
  }
}

test "the rain's trickle up the arm doesn't pass for a stroke, when the learner rubs nearby" {
  var world = World(is_raining: true)
  run(edit world, 21 * ticks_per_second + each(70, 150, 230, 310))
  rub(edit world, vec2(1400, 100), vec2(1450, 100), 120)
  run(edit world, 400)
  expect world.record.latest_delay(:stroke) is not none and met(world) == []
}

// These run along the red fibers, from the toe to the gate and from there to the brain.
const red_nerve: List<(Int, Int)> = [
  (128, 798), (160, 788), (290, 764), (440, 724), (610, 706), (770, 660), (900, 598),
]

const red_tract: List<(Int, Int)> = [(950, 530), (982, 440), (1016, 330), (1020, 240), (1004, 168)]

test "the learner isn't told that the bump won when its ache came first" {
  var world = World()
  drag(edit world, :insulate, red_nerve + red_tract)
  tap(edit world, toe)
  run(edit world, 400)
  expect world.record.marks.first()?.sense == :ache
  expect met(world) == [:hurry]
}

test "the first lesson is met just when the record shows a touch and then an ache" {
  var world = World()
  red = each([(0, 0)].list(), red_nerve, red_tract, red_nerve + red_tract)
  drag(edit world, :insulate, red)
  drag(edit world, each(:touch, :strip, :cut), [(780, 690), (780, 730), (610, 742), (440, 756)])
  world.choose(:touch)
  run(edit world, 1)

  // A second tap can take the first one's place at a junction.
  for _ in 0..each(1, 2) {
    tap(edit world, toe)
    run(edit world, 2)
  }

  run(edit world, 800)
  senses = world.record.marks.map(mark => mark.sense)
  expect world.course.met.has(:stub) == (senses.first() == :touch and senses.has(:ache))
}

// The toe is tapped twice, `gap` ticks apart, and the shin is rubbed from `wait` ticks after that.
fn after_double_tap(gap: Int, wait: Int, rub_ticks: Int) -> World {
  var world = World()
  tap(edit world, toe)
  run(edit world, gap)
  tap(edit world, toe)
  run(edit world, wait)
  rub(edit world, shin, shin + vec2(60, 0), rub_ticks)
  run(edit world, 800)
  world
}

test "the learner isn't told that no ache got through when a double tap's did" {
  world = after_double_tap(25, 30, 260)
  expect world.record.latest_delay(:ache) is not none
  expect met(world) == [:stub]
}

test "a rub after two taps meets its lesson just when the record has no ache" {
  set_time_limit(2m)
  world = after_double_tap(each(1, 10, 25, 60), each(30, 230, 260, 290), each(0..=8) * 30 + 60)
  expect world.course.met.has(:rub) == (world.record.latest_delay(:ache) is none)
}

test "an earlier tap's ache doesn't spoil a rub that keeps the next one out" {
  expect met(after_double_tap(each(360, 480), 100, 400)) == [:stub, :rub]
}

const relays: List<(Int, Int)> = [(1600, 100), (100, 200), (700, 60)]

// Bare fibers lead from the numb hand, through a junction at each relay, to the brain.
fn long_way_round() -> World {
  var world = World()
  stops = [(566, 460)].list() + relays + [(1040, 150)]
  for k in 1..stops.size { drag(edit world, :fiber, stops[k - 1..=k]) }
  world
}

test "a touch that only takes a long way round isn't an echo" {
  var world = long_way_round()
  tap(edit world, numb_hand)
  run(edit world, 20 * ticks_per_second)
  expect world.record.latest_delay(:touch) is some(ticks) and ticks > 10 * ticks_per_second
  expect met(world) == [:wake]
}

test "the last lesson is met just when the touch keeps reaching the brain" {
  set_time_limit(2m)
  var world = long_way_round()
  (from, to) = (each(relays), each(relays))
  drag(edit world, each(:fiber, :blocker), [from, (from.0, 450), (from.0 + 60, 450), to])
  tap(edit world, numb_hand)

  // Without a loop, the touch has arrived and left the record by now.
  run(edit world, 45 * ticks_per_second)
  expect world.course.met.has(:echo) == (not world.record.marks.is_empty())
}

// A finger goes from one part of the arm to another, `start` ticks after the trickle begins to
// fall.
fn after_rub_in_trickle(start: Int, from: F32, to: F32) -> World {
  var world = World(is_raining: true)
  run(edit world, 21 * ticks_per_second + start)
  rub(edit world, anatomy.up_the_arm(from), anatomy.up_the_arm(to), 130)
  run(edit world, 400)
  world
}

test "a finger that rests on the arm doesn't take the credit for the rain's trickle" {
  world = after_rub_in_trickle(130, 1, 1)
  expect world.record.latest_delay(:stroke) is not none
  expect met(world) == []
}

test "a rub on the arm counts as a stroke in the rain just when it would in the dry" {
  set_time_limit(2m)
  parts: List<F32> = [0, 0.33, 0.66, 1]
  (from, to) = (each(parts), each(parts))
  var dry = World()
  rub(edit dry, anatomy.up_the_arm(from), anatomy.up_the_arm(to), 130)
  run(edit dry, 400)
  expect met(after_rub_in_trickle(each(60, 130, 200), from, to)) == met(dry)
}

// Taps are felt in one tick when they've waited out a pause.
test "taps that are felt together meet just the lessons that each would alone" {
  hand = vec2(1545, 247)
  for (places, lessons) in [
    ([toe, nose].list(), [Lesson.stub].list()),
    ([hand, toe].list(), [Lesson.stub].list()),
    ([numb_hand, nose, knee].list(), List<Lesson>()),
    ([toe].list() + List.filled(12, knee), [Lesson.stub].list()),
  ] {
    var world = World()
    for at in places { tap(edit world, at) }
    run(edit world, 900)
    expect (places, met(world)) == (places, lessons)
  }
}

test "the calf's ache doesn't pass for the toe's, though they're felt together and share a gate" {
  var world = World()
  drag(edit world, :insulate, [(950, 530), (982, 440), (1016, 330), (1020, 240)])
  tap(edit world, toe)
  tap(edit world, anatomy.calf)
  run(edit world, 900)
  expect world.record.latest_delay(:ache) is some(ticks) and ticks < 360
  expect met(world) == [:stub]
}

test "the face's bump doesn't win the race for a toe that has only its ache" {
  var world = World()
  drag(edit world, :cut, [(984, 570)])
  drag(edit world, :cut, [(984, 570)])
  world.choose(:touch)
  tap(edit world, toe)
  tap(edit world, vec2(1160, 290))
  run(edit world, 900)
  expect world.record.marks.map(mark => mark.sense).has(:ache) and met(world) == []
}

const blue_tract: List<(Int, Int)> = [(984, 570), (1008, 450), (1038, 330), (1040, 230)]

// What has become of the toe's bump. A `weak` one is too little to fire its junction.
type Bump = whole | cut_off | overtaken | weak

fn with_bump(bump: Bump) -> World {
  var world = World()
  match bump {
    :whole => {}
    :cut_off => for _ in 0..2 { drag(edit world, :cut, [(984, 570)]) }
    :overtaken => {
      drag(edit world, :strip, blue_tract)
      drag(edit world, :insulate, red_nerve + red_tract)
    }
    :weak => for _ in 0..4 { drag(edit world, :tune, [(964, 660)]) }
  }

  world.choose(:touch)
  world
}

test "a tap on the scalp doesn't win the race for a bump that's cut off or overtaken" {
  for (bump, gap, fibers, lessons) in [
    (Bump.whole, 120, 83, [Lesson.stub].list()),
    (Bump.cut_off, 120, 81, List<Lesson>()),
    (Bump.overtaken, 60, 83, [Lesson.hurry].list()),
  ] {
    var world = with_bump(bump)
    tap(edit world, toe)
    run(edit world, gap)
    tap(edit world, scalp)
    run(edit world, 7 * ticks_per_second)
    expect world.nerves.network.links.size == fibers
      and world.record.latest_delay(:ache) is not none
    expect (bump, met(world)) == (bump, lessons)
  }
}

test "the rain neither wins the race for the toe's bump nor loses it, at any second of a spell" {
  set_time_limit(2m)
  bump = each(Bump.whole, Bump.cut_off)
  var rainy = with_bump(bump)
  rainy.toggle_rain()
  for second in 0..26 {
    var world = copy rainy
    tap(edit world, toe)
    run(edit world, 7 * ticks_per_second)
    expect (second, world.course.met.has(:stub)) == (second, bump == :whole)
    run(edit rainy, ticks_per_second)
  }
}

// The shin shares the toe's junction, and the calf its gate too.
test "another touch makes no difference to the toe's lessons, wherever and whenever it is" {
  set_time_limit(2m)
  var alone = with_bump(each(Bump.all))
  var before = copy alone
  tap(edit alone, toe)
  run(edit alone, 800)

  other = each(scalp, nose, vec2(1646, 944), vec2(330, 800), anatomy.calf)
  for lead in [-60, -35, -5, 0, 5, 35, 60] {
    var world = copy before
    tap(edit world, if lead < 0 { other } else { toe })
    run(edit world, lead.abs())
    tap(edit world, if lead < 0 { toe } else { other })
    run(edit world, 800)
    expect (lead, met(world)) == (lead, met(alone))
  }
}

// One press, whose finger takes `ticks` to go from each part of the arm to the next.
fn stroke_arm(edit world: World, parts: [F32], ticks: Int) {
  world.press(finger, anatomy.up_the_arm(parts[0]), 7)
  for leg in 1..parts.size {
    for k in 1..=ticks {
      part = parts[leg - 1] + (parts[leg] - parts[leg - 1]) * F32(k) / F32(ticks)
      world.point(finger, anatomy.up_the_arm(part))
      world.tick()
    }
  }

  world.release(finger)
}

fn with_green_threshold(threshold: Int) -> World {
  var world = World()
  for _ in 0..(threshold + 2) % 5 { drag(edit world, :tune, [(1108, 350)]) }
  world.choose(:touch)
  world
}

test "two strokes down the arm don't meet its lesson, tuned to 2 or in the trickle, and one up does" {
  is_raining = each(false, true)
  var world = if is_raining { World(is_raining: true) } else { with_green_threshold(2) }
  run(edit world, 2700)
  before = copy world
  for _ in 0..2 {
    stroke_arm(edit world, [1, 0], 60)
    run(edit world, 24)
  }

  run(edit world, 600)
  expect world.record.latest_delay(:stroke) is not none and met(world) == []

  if is_raining { world = before }
  stroke_arm(edit world, [0, 1], 132)
  run(edit world, 600)
  expect met(world) == [:stroke]
}

// At a threshold of 1 every rub on the arm is felt as a stroke, so only the finger's way counts.
test "a stroke counts just when one of its presses goes up past three green endings" {
  set_time_limit(2m)
  parts: List<F32> = [0, 0.33, 0.66, 1]
  presses = [(each(0..4), each(0..4)), (each(0..4), each(0..4))]
  var world = with_green_threshold(1)
  for (from, to) in presses {
    stroke_arm(edit world, [parts[from], parts[to]], 60)
    run(edit world, 24)
  }

  run(edit world, 300)
  expect world.course.met.has(:stroke) == presses.any(((from, to)) => to - from >= 2)
}

test "a finger that only comes down the arm, and goes back by the sky, hasn't gone up it" {
  var world = with_green_threshold(each(1, 2, 3))
  world.press(finger, vec2(1300, 100), 7)
  for _ in 0..3 {
    for k in reverse 0..=60 {
      world.point(finger, anatomy.up_the_arm(F32(k) / 60))
      world.tick()
    }

    world.point(finger, vec2(1300, 100))
    run(edit world, 20)
  }

  world.release(finger)
  run(edit world, 400)
  expect met(world) == []
}

test "a stroke up the arm counts just when it's in pace, whatever the rain or the last press left" {
  set_time_limit(2m)
  (ticks, is_in_pace) = each((12, false), (110, true), (132, true), (170, true), (400, false))
  var rainy = World(is_raining: true)
  run(edit rainy, 20 * ticks_per_second)
  for moment in 0..60 {
    run(edit rainy, 7)
    var world = copy rainy
    if moment % 3 == 0 { stroke_arm(edit world, [1, 0], 40) }
    stroke_arm(edit world, [0, 1], ticks)
    run(edit world, 300)
    expect (moment, world.course.met.has(:stroke)) == (moment, is_in_pace)
  }
}

fn rub_sky(edit world: World) { rub(edit world, vec2(1300, 100), vec2(1400, 100), 24) }

test "a rub in the sky doesn't take the credit when the toe's own bump blocks its ache" {
  var world = World()
  drag(edit world, :insulate, red_nerve[..6])
  world.choose(:touch)
  tap(edit world, toe)
  run(edit world, 60)
  rub_sky(edit world)
  run(edit world, 840)
  expect world.record.latest_delay(:ache) is none and met(world) == []
}

// Taps on the leg shut the gate as well as a rub does.
test "a rub meets its lesson just when it would have with no other tap to shut the gate" {
  set_time_limit(2m)
  place = each(shin, toe, vec2(1469, 749), vec2(1300, 100))
  (start, ticks) = each((60, 400), (60, 100), (200, 80), (261, 18), (281, 18), (260, 120))
  outcomes = [false, true].map(has_taps => {
    var world = World()
    tap(edit world, toe)
    while world.now() < 900 {
      if world.now() == start { rub(edit world, place, place + vec2(20, 0), ticks) }
      if has_taps and 280 <= world.now() < 400 and world.now() % 20 == 0 {
        tap(edit world, vec2(670, 790))
      }

      world.tick()
    }

    (world.course.met.has(:rub), world.record.latest_delay(:ache) is none)
  })

  [(is_met, was_soothed), (is_met_with_taps, _)] = outcomes else panic("there are two")
  expect is_met == was_soothed and is_met_with_taps == is_met
}

test "an ache that's rubbed away meets the lesson only if it's the toe's" {
  at = each(toe, anatomy.calf, vec2(1545, 247))
  var world = World()
  tap(edit world, at)
  run(edit world, 30)
  rub(edit world, at, at + vec2(20, 0), 480)
  run(edit world, 400)
  expect world.record.latest_delay(:ache) is none and world.course.met.has(:rub) == (at == toe)
}

test "a rub may be many short presses, as it is when the world is stepped" {
  var world = World()
  tap(edit world, toe)
  for _ in 0..80 { rub(edit world, shin, shin + vec2(60, 0), 6) }
  run(edit world, 200)
  expect met(world) == [:rub]
}

const spare = (952, 352)

test "a fiber and a tap in the sky don't wake the hand" {
  var world = World()
  drag(edit world, :fiber, [(566, 620), spare])
  tap(edit world, numb_hand)
  run(edit world, 400)
  expect world.record.marks.is_empty()
  tap(edit world, vec2(566, 550))
  run(edit world, 400)
  expect not world.record.marks.is_empty() and met(world) == []
}

fn after_drawing_and_tap(from: Vec2, tapped: Vec2) -> World {
  var world = World()
  drag(edit world, :fiber, [(from.x.to_int_clamped(), from.y.to_int_clamped()), spare])
  tap(edit world, tapped)
  run(edit world, 400)
  world
}

test "a fiber from anywhere on the hand wakes it, and none does that leaves it numb" {
  set_time_limit(2m)
  outline = figure.outline().filter(at => at.x < 616 and at.y < 560)
  for at in curve.evenly_spaced(outline, 12) {
    expect (at, met(after_drawing_and_tap(at, at))) == (at, [Lesson.wake].list())
  }

  for x in 400..=720 by 20 {
    for y in 300..=620 by 20 {
      from = vec2(F32(x), F32(y))
      if met(after_drawing_and_tap(from, from.mix(numb_hand, 0.4))) == [] { continue }
      felt = [numb_hand, vec2(520, 472)].map(at => after_drawing_and_tap(from, at).record)
      expect (from, felt.any(each => not each.marks.is_empty())) == (from, true)
    }
  }
}

test "a loop that no pulse has entered doesn't make a long way round an echo" {
  var world = long_way_round()
  drag(edit world, :fiber, [(300, 600), (400, 600)])
  drag(edit world, :fiber, [(400, 600), (460, 660), (340, 680), (400, 600)])
  drag(edit world, :fiber, [(400, 600), (100, 200)])
  tap(edit world, numb_hand)
  run(edit world, 20 * ticks_per_second)
  expect world.record.latest_delay(:touch) is some(ticks) and ticks > 10 * ticks_per_second
  expect met(world) == [:wake]
}

fn with_echo_drawn() -> World {
  var world = World()
  drag(edit world, :fiber, [(566, 460), (760, 410), spare])
  drag(edit world, :fiber, [spare, (850, 270), (780, 320), (940, 350)])
  world.choose(:touch)
  world
}

test "an echo that the rain starts meets no lesson, until the learner taps the hand" {
  var world = with_echo_drawn()
  world.toggle_rain()
  run(edit world, 60 * ticks_per_second)
  expect world.record.marks.any(mark => mark.delay() > 10 * ticks_per_second) and met(world) == []

  tap(edit world, numb_hand)
  run(edit world, 9 * ticks_per_second)
  expect met(world) == [:wake]
  run(edit world, 2 * ticks_per_second)
  expect met(world) == [:wake, :echo]
}

// The loops are at the junctions of the hand and of the toe, whose way on may pass the hand's.
test "the last lesson is met just when the hand is tapped and its own junction has a loop" {
  set_time_limit(2m)
  (has_hand_loop, has_toe_loop, is_joined) =
    (each(false, true), each(false, true), each(false, true))
  var world = World(is_raining: each(false, true))
  drag(edit world, :fiber, [(566, 460), spare])
  if has_hand_loop {
    drag(edit world, :fiber, [spare, (850, 270), (780, 320), spare])
  }

  if has_toe_loop {
    drag(edit world, :fiber, [(964, 660), (900, 850), (1020, 850), (964, 660)])
  }

  if is_joined { drag(edit world, :fiber, [(964, 660), spare]) }

  // The taps that follow are more than the course can follow at once.
  first = each(numb_hand, toe, scalp)
  for at in [first].list() + List.filled(12, toe) {
    tap(edit world, at)
    run(edit world, 20)
  }

  run(edit world, 40 * ticks_per_second)
  expect world.course.met.has(:echo) == (first == numb_hand and has_hand_loop)
}
