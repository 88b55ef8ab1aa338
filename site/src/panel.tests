// What the panel has to show, played on a world. Times are in ticks from the one in which a touch
// is felt.
import shading { Vec2, vec2 }
import ./anatomy { knee, shin, toe }
import ./course/front_knee { knee_times }
import ./places { gold_junction, red_junction, sky_ending, sky_junction, sky_line }
import ./playing { drag, rub, run, tap }
import ./round { Sample }
import ./tools
import ./work
import ./world { World, pass_ticks, take_step }

fn tune(edit world: World, at: Vec2, taps: Int) {
  world.choose(:tune)
  for _ in 0..taps { tap(edit world, at) }
  world.choose(:touch)
}

fn shown(world: World) -> Round? { world.nerves.rounds[try world.watch.junction] }

fn verdict(world: World) -> Text {
  if world.watch.junction is none { return "closed" }
  verdict_text(shown(world) else return "Nothing yet.")
}

fn times(world: World, felt: Int, count: fn(Sample) -> Int) -> List<Int> {
  samples = shown(world)?.samples else []
  samples.flat_map(sample => List.filled(count(sample), sample.tick - felt))
}

fn exciting(world: World, felt: Int) -> List<Int> { times(world, felt, each => each.exciters.size) }

fn blocking(world: World, felt: Int) -> List<Int> { times(world, felt, each => each.blockers) }

fn firings(world: World, felt: Int) -> List<Int> {
  times(world, felt, each => if each.has_fired { 1 } else { 0 })
}

// How many segments each highlighted fiber has.
fn highlighted(world: World) -> List<Int> {
  world.nerves.network.links
    .filter(link => world.watch.stragglers(world.nerves).has(link.id))
    .map(link => link.fiber.insulation.size)
}

// These fibers lie too close for the brush, so it paints the plan. The world that's resumed is at
// rest.
fn with_bare_ends(world: World, at: Vec2, bare: Int) -> World {
  var painted = work.Work.of(world)
  j = tools.junction_at(world.nerves, at) else panic("there's a junction there")
  for edit fiber in painted.plan.fibers {
    size = fiber.insulation.size
    if fiber.target == :excite(j) {
      fiber.insulation = List.filled_by(size, k => k < size - bare)
    }
  }

  World.resume(painted)
}

test "the knee's pulses were too far apart, and the fiber to paint is highlighted" {
  var world = World()
  first = tap(edit world, knee)
  run(edit world, 2400)
  tap(edit world, gold_junction, using: :watch)
  expect exciting(world, first) == [155, 195, 350] and firings(world, first) == []
  expect verdict(world) == "Too far apart: the closest 3 took 1.63 s."
    and highlighted(world) == [70]

  // The brush keeps to the far side of each end of this fiber, where the others are near.
  before = shown(world)
  drag(edit world, :insulate, [
    (1397, 630), (1422, 690), (1458, 756), (1484, 812), (1464, 818), (1428, 766), (1384, 706),
    (1330, 670), (1230, 667), (1140, 662), (1100, 649), (1078, 637),
  ])
  expect knee_times(world.nerves) == [155, 195, 70]
  run(edit world, 120)
  expect shown(world) == before and highlighted(world) == [70]

  second = tap(edit world, knee)
  run(edit world, 600)
  expect exciting(world, second) == [70, 155, 195]
  expect verdict(world) == "Too far apart: the closest 3 took 1.04 s."
    and highlighted(world) == [39]
}

test "the gate hears the bump's blocking pulses and then the ache, and a rub holds it shut" {
  var world = World()
  tap(edit world, red_junction, using: :watch)
  expect verdict(world) == "Nothing yet."
  felt = tap(edit world, toe)
  run(edit world, 200)
  expect blocking(world, felt) == [129, 129, 139, 139, 149, 149, 159, 159]
  expect verdict(world) == "Too few: 0 of 1."

  run(edit world, 1500)
  expect exciting(world, felt) == [370, 390, 400, 410]
  expect firings(world, felt) == [370, 380, 390, 400, 410, 420, 430]
  expect verdict(world) == "Fired 7 times." and highlighted(world) == []

  tap(edit world, toe)
  run(edit world, 60)
  rub(edit world, shin, shin, 480)
  run(edit world, 1200)
  expect verdict(world) == "Held shut."
}

test "an ache that's timed to meet its own bump is held shut, and one that's a little late fires" {
  for (bare, arrivals, fired, words) in [
    (16, [138, 142, 144, 146], List<Int>(), "Held shut."),
    (18, [146, 150, 152, 154], [179].list(), "Fired 1 time."),
  ] {
    var world = with_bare_ends(World(), red_junction, bare)
    tap(edit world, red_junction, using: :watch)
    felt = tap(edit world, toe)
    run(edit world, 1200)
    expect blocking(world, felt) == [129, 129, 139, 139, 149, 149, 159, 159]
    expect exciting(world, felt) == arrivals and firings(world, felt) == fired
    expect verdict(world) == words
  }
}

test "two taps fire within the window, are too far apart within a round, and then begin another" {
  var world = World()
  drag(edit world, :fiber, sky_line())
  tune(edit world, sky_junction, 1)
  tap(edit world, sky_junction, using: :watch)
  for (gap, words) in [
    (29, "Fired 1 time."),
    (30, "Too far apart: the closest 2 took 0.25 s."),
    (359, "Too far apart: the closest 2 took 2.99 s."),
    (360, "Too few: 1 of 2."),
  ] {
    run(edit world, 600)
    tap(edit world, sky_ending)
    run(edit world, gap)
    tap(edit world, sky_ending)
    run(edit world, 600)
    expect verdict(world) == words
  }

  tune(edit world, sky_junction, 4)
  run(edit world, 60)
  expect world.nerves.network.junctions[10].threshold == 1
  expect verdict(world) == "Too few: 1 of 2." and shown(world)?.threshold == 2
}

test "a watch lasts through changes of tool, until it's moved, closed or reset" {
  var world = World()
  tap(edit world, gold_junction, using: :watch)
  for tool in tools.Tool.all { world.choose(tool) }
  tap(edit world, knee)
  run(edit world, 200)
  expect verdict(world) == "Too few: 2 of 3."
  tap(edit world, red_junction, using: :watch)
  expect verdict(world) == "Nothing yet."
  world.end_watch()
  expect verdict(world) == "closed"

  tap(edit world, gold_junction, using: :watch)
  world.start_over()
  expect verdict(world) == "closed"
  tap(edit world, gold_junction, using: :watch)
  expect verdict(world) == "Nothing yet."
}

test "a watch ends once the last pulse on its junction's last fiber is home" {
  var world = World()
  drag(edit world, :fiber, sky_line())
  tap(edit world, sky_junction, using: :watch)
  tap(edit world, sky_ending)
  world.tick()
  drag(edit world, :cut, [(1400, 50), (1400, 150)])
  run(edit world, 100)
  expect verdict(world) == "Fired 1 time."
  world.tick()
  expect verdict(world) == "closed"
}

test "a press on a junction only watches it, however long it lasts, and a drag from there rubs" {
  // This junction is within a light touch of an ending.
  belly = vec2(1076, 524)
  var watching = World(is_raining: true), alone = World(is_raining: true)
  watching.choose(:watch)
  rub(edit watching, belly, belly, each(0, 200))
  run(edit watching, 900 - watching.now())
  run(edit alone, 900)
  expect watching.watch.junction is not none and watching.nerves == alone.nerves

  var dragged = World()
  dragged.choose(:watch)
  rub(edit dragged, belly, belly + vec2(20, 10), 20)
  expect dragged.watch.junction is none and dragged.nerves.network.launched > 0
}

// Presses "Next pulse", and leaves the world for ten seconds.
fn next_pulse(edit world: World) {
  world.run_until_pulse()
  pass_ticks(edit world, 1200)
}

test "Next pulse stops just after each one, and a tuning between two begins a round" {
  var world = World()
  drag(edit world, :fiber, sky_line())
  tap(edit world, sky_junction, using: :watch)
  world.toggle_pause()
  felt = tap(edit world, sky_ending)
  take_step(edit world)
  tap(edit world, sky_ending)
  next_pulse(edit world)
  expect (world.watch.pace, world.now() - felt, verdict(world)) == (:paused, 100, "Fired 1 time.")

  before = shown(world)
  tune(edit world, sky_junction, 1)
  expect shown(world)?.samples == before?.samples and shown(world)?.threshold == 1
  expect verdict(world) == "Fired 1 time."
  next_pulse(edit world)
  expect (world.watch.pace, world.now() - felt, verdict(world)) == (:paused, 106, "Resting.")
  world.toggle_pause()
  pass_ticks(edit world, 1200)
  expect world.now() - felt == 1306 and verdict(world) == "Resting."

  // The new junction takes the old one's place, before any tick has passed.
  drag(edit world, :cut, [(1400, 100)])
  drag(edit world, :fiber, sky_line())
  expect verdict(world) == "closed"
  tap(edit world, sky_junction, using: :watch)
  expect verdict(world) == "Nothing yet."
}

test "taps that wait out a pause are felt together" {
  var world = World()
  drag(edit world, :fiber, sky_line())
  drag(edit world, :fiber, [(1700, 100), (1500, 100)])
  tune(edit world, sky_junction, 1)
  tap(edit world, sky_junction, using: :watch)
  world.toggle_pause()
  felt = tap(edit world, sky_ending)
  pass_ticks(edit world, 600)
  tap(edit world, vec2(1700, 100))
  expect world.ripples.size == 2 and world.nerves.network.launched == 0
  next_pulse(edit world)
  expect exciting(world, felt) == [100, 100] and verdict(world) == "Fired 1 time."
}

test "Next pulse stops for a blocking pulse, but not for a firing" {
  var world = with_bare_ends(World(), red_junction, 18)
  tap(edit world, red_junction, using: :watch)
  felt = tap(edit world, toe)
  var stops = List<Int>()
  for _ in 0..9 {
    next_pulse(edit world)
    if world.is_paused() { stops.push(world.now() - felt) }
  }

  expect stops == [129, 139, 146, 149, 150, 152, 154, 159] and firings(world, felt) == [179]
}

type Interruption = pause | step | close | move | same_junction

test "Pause, Step, and ending or moving the watch cancel Next pulse" (interruption: Interruption) {
  var world = World()
  tap(edit world, gold_junction, using: :watch)
  tap(edit world, knee)
  tap(edit world, toe)
  world.run_until_pulse()
  match interruption {
    :pause => world.toggle_pause()
    :step => take_step(edit world)
    :close => world.end_watch()
    :move => tap(edit world, red_junction, using: :watch)
    :same_junction => tap(edit world, gold_junction, using: :watch)
  }

  expect world.is_paused() == (interruption is :pause | :step)
  if world.is_paused() { world.toggle_pause() }
  pass_ticks(edit world, 600)
  expect world.is_paused() == (interruption == :same_junction)
}

test "a tap that waits and is stepped brings the same pulses as one that isn't, rain or no rain" (
  is_raining: Bool,
) {
  var plain = World(is_raining: is_raining)
  run(edit plain, 50)
  var stepped = copy plain
  tap(edit plain, toe)
  run(edit plain, 4000)

  stepped.toggle_pause()
  tap(edit stepped, red_junction, using: :watch)
  tap(edit stepped, toe)
  pass_ticks(edit stepped, 7200)
  expect stepped.now() == 50 and stepped.nerves.network.launched == 0
  for _ in 0..22 { take_step(edit stepped) }
  stepped.run_until_pulse()
  pass_ticks(edit stepped, 100)
  stepped.toggle_pause()
  pass_ticks(edit stepped, 650 - stepped.now())
  expect stepped.record.marks.first_where(mark => mark.sense == :ache and mark.origin == 51)?.tick
    == 51 + 591

  tap(edit stepped, gold_junction, using: :watch)
  pass_ticks(edit stepped, 4050 - stepped.now())
  expect stepped.nerves == plain.nerves and stepped.record == plain.record
  expect stepped.course.met == plain.course.met and stepped.course.met.has(:stub)
}
