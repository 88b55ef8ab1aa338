import shading { vec2 }
import ../anatomy { calf, knee, shin, toe }
import ../course { Lesson }
import ../places { nose, scalp }
import ../playing { drag, met, rub, run, tap }
import ../ticks { ticks_per_second }
import ../world { World }

// These run along the red fibers, from the toe to the gate and from there to the brain.
const red_nerve: List<(Int, Int)> = [
  (128, 798), (160, 788), (290, 764), (440, 724), (610, 706), (770, 660), (900, 598),
]

const red_tract: List<(Int, Int)> = [(950, 530), (982, 440), (1016, 330), (1020, 240), (1004, 168)]

const blue_tract: List<(Int, Int)> = [(984, 570), (1008, 450), (1038, 330), (1040, 230)]

// ## Lesson 1: Stub the toe

test "the first lesson is met just when the record shows a touch and then an ache" {
  var world = World()
  red = each([(0, 0)].list(), red_nerve, red_tract, red_nerve + red_tract)
  drag(edit world, :insulate, red)
  drag(edit world, each(:touch, :strip, :cut), [(780, 690), (780, 730), (610, 742), (440, 756)])
  world.choose(:touch)
  run(edit world, 1)

  // A second tap can take the first one's place at a junction.
  for _ in 0..each(1, 2) {
    tap(edit world, toe)
    run(edit world, 2)
  }

  run(edit world, 800)
  senses = world.record.marks.map(mark => mark.sense)
  expect world.course.met.has(:stub) == (senses.first() == :touch and senses.has(:ache))
}

test "the learner isn't told that the bump won when its ache came first" {
  var world = World()
  drag(edit world, :insulate, red_nerve + red_tract)
  tap(edit world, toe)
  run(edit world, 400)
  expect world.record.marks.first()?.sense == :ache
  expect met(world) == [:hurry]
}

test "a bump still counts if the learner taps elsewhere while it's on its way" {
  var world = World()
  tap(edit world, toe)
  run(edit world, 100)
  tap(edit world, knee)
  run(edit world, 600)
  expect met(world) == [:stub]
}

test "the face's bump doesn't win the race for a toe that has only its ache" {
  var world = World()
  drag(edit world, :cut, [(984, 570)])
  drag(edit world, :cut, [(984, 570)])
  world.choose(:touch)
  tap(edit world, toe)
  tap(edit world, vec2(1160, 290))
  run(edit world, 900)
  expect world.record.marks.map(mark => mark.sense).has(:ache) and met(world) == []
}

// What has become of the toe's bump. A `weak` one is too little to fire its junction.
type Bump = whole | cut_off | overtaken | weak

fn with_bump(bump: Bump) -> World {
  var world = World()
  match bump {
    :whole => {}
    :cut_off => for _ in 0..2 { drag(edit world, :cut, [(984, 570)]) }
    :overtaken => {
      drag(edit world, :strip, blue_tract)
      drag(edit world, :insulate, red_nerve + red_tract)
    }
    :weak => for _ in 0..4 { drag(edit world, :tune, [(964, 660)]) }
  }

  world.choose(:touch)
  world
}

test "a tap on the scalp doesn't win the race for a bump that's cut off or overtaken" {
  for (bump, gap, fibers, lessons) in [
    (Bump.whole, 120, 83, [Lesson.stub].list()),
    (Bump.cut_off, 120, 81, List<Lesson>()),
    (Bump.overtaken, 60, 83, [Lesson.hurry].list()),
  ] {
    var world = with_bump(bump)
    tap(edit world, toe)
    run(edit world, gap)
    tap(edit world, scalp)
    run(edit world, 7 * ticks_per_second)
    expect world.nerves.network.links.size == fibers
      and world.record.latest_delay(:ache) is not none
    expect (bump, met(world)) == (bump, lessons)
  }
}

test "the rain neither wins the race for the toe's bump nor loses it, at any second of a spell" {
  set_time_limit(2m)
  bump = each(Bump.whole, Bump.cut_off)
  var rainy = with_bump(bump)
  rainy.toggle_rain()
  for second in 0..26 {
    var world = copy rainy
    tap(edit world, toe)
    run(edit world, 7 * ticks_per_second)
    expect (second, world.course.met.has(:stub)) == (second, bump == :whole)
    run(edit rainy, ticks_per_second)
  }
}

// ## Lesson 2: Rub it better

test "a rub that stops too soon doesn't soothe the toe, and one that lasts does" {
  var world = World()
  tap(edit world, toe)
  rub(edit world, shin, shin + vec2(60, 0), 240)
  run(edit world, 600)
  expect met(world) == [:stub]

  tap(edit world, toe)
  run(edit world, 100)
  rub(edit world, shin, shin + vec2(60, 0), 400)
  run(edit world, 200)
  expect met(world) == [:stub, :rub]
}

test "a rub may be many short presses, as it is when the world is stepped" {
  var world = World()
  tap(edit world, toe)
  for _ in 0..80 { rub(edit world, shin, shin + vec2(60, 0), 6) }
  run(edit world, 200)
  expect met(world) == [:rub]
}

test "an ache that's rubbed away meets the lesson only if it's the toe's" {
  at = each(toe, calf, vec2(1545, 247))
  var world = World()
  tap(edit world, at)
  run(edit world, 30)
  rub(edit world, at, at + vec2(20, 0), 480)
  run(edit world, 400)
  expect world.record.latest_delay(:ache) is none and world.course.met.has(:rub) == (at == toe)
}

// The toe is tapped twice, `gap` ticks apart, and the shin is rubbed from `wait` ticks after that.
fn after_double_tap(gap: Int, wait: Int, rub_ticks: Int) -> World {
  var world = World()
  tap(edit world, toe)
  run(edit world, gap)
  tap(edit world, toe)
  run(edit world, wait)
  rub(edit world, shin, shin + vec2(60, 0), rub_ticks)
  run(edit world, 800)
  world
}

test "the learner isn't told that no ache got through when a double tap's did" {
  world = after_double_tap(25, 30, 260)
  expect world.record.latest_delay(:ache) is not none
  expect met(world) == [:stub]
}

test "a rub after two taps meets its lesson just when the record has no ache" {
  set_time_limit(2m)
  world = after_double_tap(each(1, 10, 25, 60), each(30, 230, 260, 290), each(0..=8) * 30 + 60)
  expect world.course.met.has(:rub) == (world.record.latest_delay(:ache) is none)
}

test "an earlier tap's ache doesn't spoil a rub that keeps the next one out" {
  expect met(after_double_tap(each(360, 480), 100, 400)) == [:stub, :rub]
}

fn rub_sky(edit world: World) { rub(edit world, vec2(1300, 100), vec2(1400, 100), 24) }

test "a rub in the sky doesn't take the credit when the toe's own bump blocks its ache" {
  var world = World()
  drag(edit world, :insulate, red_nerve[..6])
  world.choose(:touch)
  tap(edit world, toe)
  run(edit world, 60)
  rub_sky(edit world)
  run(edit world, 840)
  expect world.record.latest_delay(:ache) is none and met(world) == []
}

// Taps on the leg shut the gate as well as a rub does.
test "a rub meets its lesson just when it would have with no other tap to shut the gate" {
  set_time_limit(2m)
  place = each(shin, toe, vec2(1469, 749), vec2(1300, 100))
  (start, ticks) = each((60, 400), (60, 100), (200, 80), (261, 18), (281, 18), (260, 120))
  outcomes = [false, true].map(has_taps => {
    var world = World()
    tap(edit world, toe)
    while world.now() < 900 {
      if world.now() == start { rub(edit world, place, place + vec2(20, 0), ticks) }
      if has_taps and 280 <= world.now() < 400 and world.now() % 20 == 0 {
        tap(edit world, vec2(670, 790))
      }

      world.tick()
    }

    (world.course.met.has(:rub), world.record.latest_delay(:ache) is none)
  })

  [(is_met, was_soothed), (is_met_with_taps, _)] = outcomes else panic("there are two")
  expect is_met == was_soothed and is_met_with_taps == is_met
}

// ## Lesson 3: Hurry the ache

test "one sweep of the brush up the red fibers hurries the ache" {
  var world = World()
  drag(edit world, :insulate, [
    (160, 788), (290, 764), (440, 724), (610, 706), (770, 660), (900, 598),
  ])
  tap(edit world, toe)
  run(edit world, 400)
  expect met(world) == [:stub, :hurry]
}

test "the calf's ache doesn't pass for the toe's, though they're felt together and share a gate" {
  var world = World()
  drag(edit world, :insulate, [(950, 530), (982, 440), (1016, 330), (1020, 240)])
  tap(edit world, toe)
  tap(edit world, calf)
  run(edit world, 900)
  expect world.record.latest_delay(:ache) is some(ticks) and ticks < 360
  expect met(world) == [:stub]
}

// ## All three

// The shin shares the toe's junction, and the calf its gate too.
test "another touch makes no difference to the toe's lessons, wherever and whenever it is" {
  set_time_limit(2m)
  var alone = with_bump(each(Bump.all))
  var before = copy alone
  tap(edit alone, toe)
  run(edit alone, 800)

  other = each(scalp, nose, vec2(1646, 944), vec2(330, 800), calf)
  for lead in [-60, -35, -5, 0, 5, 35, 60] {
    var world = copy before
    tap(edit world, if lead < 0 { other } else { toe })
    run(edit world, lead.abs())
    tap(edit world, if lead < 0 { toe } else { other })
    run(edit world, 800)
    expect (lead, met(world)) == (lead, met(alone))
  }
}
