// Watching a junction, played on a world. Times are in ticks from the one in which a touch is felt.
import shading { Vec2, vec2 }
import ./anatomy { knee, shin, toe }
import ./course/front_knee { knee_times }
import ./panel { verdict_text }
import ./places { gold_junction, red_junction, sky_ending, sky_junction, sky_line }
import ./playing { drag, rub, run, tap }
import ./round { Round, Sample }
import ./tools
import ./work
import ./world { World }

pub fn tune(edit world: World, at: Vec2, taps: Int) {
  world.choose(:tune)
  for _ in 0..taps { tap(edit world, at) }
  world.choose(:touch)
}

pub fn shown(world: World) -> Round? { world.nerves.rounds[try world.watch.junction] }

pub fn verdict(world: World) -> Text {
  if world.watch.junction is none { return "closed" }
  verdict_text(shown(world) else return "Nothing yet.")
}

fn times(world: World, felt: Int, count: fn(Sample) -> Int) -> List<Int> {
  samples = shown(world)?.samples else []
  samples.flat_map(sample => List.filled(count(sample), sample.tick - felt))
}

pub fn exciting(world: World, felt: Int) -> List<Int> {
  times(world, felt, each => each.exciters.size)
}

fn blocking(world: World, felt: Int) -> List<Int> { times(world, felt, each => each.blockers) }

pub fn firings(world: World, felt: Int) -> List<Int> {
  times(world, felt, each => if each.has_fired { 1 } else { 0 })
}

// How many segments each highlighted fiber has.
fn highlighted(world: World) -> List<Int> {
  world.nerves.network.links
    .filter(link => world.watch.stragglers(world.nerves).has(link.id))
    .map(link => link.fiber.insulation.size)
}

// These fibers lie too close for the brush, so it paints the plan. The world that's resumed is at
// rest.
pub fn with_bare_ends(world: World, at: Vec2, bare: Int) -> World {
  var painted = work.Work.of(world)
  j = tools.junction_at(world.nerves, at) else panic("there's a junction there")
  for edit fiber in painted.plan.fibers {
    size = fiber.insulation.size
    if fiber.target == :excite(j) {
      fiber.insulation = List.filled_by(size, k => k < size - bare)
    }
  }

  World.resume(painted)
}

// ## What the panel has to show

test "the knee's pulses were too far apart, and the fiber to paint is highlighted" {
  var world = World()
  first = tap(edit world, knee)
  run(edit world, 2400)
  tap(edit world, gold_junction, using: :watch)
  expect exciting(world, first) == [155, 195, 350] and firings(world, first) == []
  expect verdict(world) == "Too far apart: the closest 3 took 1.63 s."
    and highlighted(world) == [70]

  // The brush keeps to the far side of each end of this fiber, where the others are near.
  before = shown(world)
  drag(edit world, :insulate, [
    (1397, 630), (1422, 690), (1458, 756), (1484, 812), (1464, 818), (1428, 766), (1384, 706),
    (1330, 670), (1230, 667), (1140, 662), (1100, 649), (1078, 637),
  ])
  expect knee_times(world.nerves) == [155, 195, 70]
  run(edit world, 120)
  expect shown(world) == before and highlighted(world) == [70]

  second = tap(edit world, knee)
  run(edit world, 600)
  expect exciting(world, second) == [70, 155, 195]
  expect verdict(world) == "Too far apart: the closest 3 took 1.04 s."
    and highlighted(world) == [39]
}

test "the gate hears the bump's blocking pulses and then the ache, and a rub holds it shut" {
  var world = World()
  tap(edit world, red_junction, using: :watch)
  expect verdict(world) == "Nothing yet."
  felt = tap(edit world, toe)
  run(edit world, 200)
  expect blocking(world, felt) == [129, 129, 139, 139, 149, 149, 159, 159]
  expect verdict(world) == "Too few: 0 of 1."

  run(edit world, 1500)
  expect exciting(world, felt) == [370, 390, 400, 410]
  expect firings(world, felt) == [370, 380, 390, 400, 410, 420, 430]
  expect verdict(world) == "Fired 7 times." and highlighted(world) == []

  tap(edit world, toe)
  run(edit world, 60)
  rub(edit world, shin, shin, 480)
  run(edit world, 1200)
  expect verdict(world) == "Held shut."
}

test "an ache that's timed to meet its own bump is held shut, and one that's a little late fires" {
  for (bare, arrivals, fired, words) in [
    (16, [138, 142, 144, 146], List<Int>(), "Held shut."),
    (18, [146, 150, 152, 154], [179].list(), "Fired 1 time."),
  ] {
    var world = with_bare_ends(World(), red_junction, bare)
    tap(edit world, red_junction, using: :watch)
    felt = tap(edit world, toe)
    run(edit world, 1200)
    expect blocking(world, felt) == [129, 129, 139, 139, 149, 149, 159, 159]
    expect exciting(world, felt) == arrivals and firings(world, felt) == fired
    expect verdict(world) == words
  }
}

test "two taps fire within the window, are too far apart within a round, and then begin another" {
  var world = World()
  drag(edit world, :fiber, sky_line())
  tune(edit world, sky_junction, 1)
  tap(edit world, sky_junction, using: :watch)
  for (gap, words) in [
    (29, "Fired 1 time."),
    (30, "Too far apart: the closest 2 took 0.25 s."),
    (359, "Too far apart: the closest 2 took 2.99 s."),
    (360, "Too few: 1 of 2."),
  ] {
    run(edit world, 600)
    tap(edit world, sky_ending)
    run(edit world, gap)
    tap(edit world, sky_ending)
    run(edit world, 600)
    expect verdict(world) == words
  }

  tune(edit world, sky_junction, 4)
  run(edit world, 60)
  expect world.nerves.network.junctions[10].threshold == 1
  expect verdict(world) == "Too few: 1 of 2." and shown(world)?.threshold == 2
}

// ## When a watch begins and ends

test "a press on a junction only watches it, however long it lasts, and a drag from there rubs" {
  // This junction is within a light touch of an ending.
  belly = vec2(1076, 524)
  var watching = World(is_raining: true), alone = World(is_raining: true)
  watching.choose(:watch)
  rub(edit watching, belly, belly, each(0, 200))
  run(edit watching, 900 - watching.now())
  run(edit alone, 900)
  expect watching.watch.junction is not none and watching.nerves == alone.nerves

  var dragged = World()
  dragged.choose(:watch)
  rub(edit dragged, belly, belly + vec2(20, 10), 20)
  expect dragged.watch.junction is none and dragged.nerves.network.launched > 0
}

test "a watch lasts through changes of tool, until it's moved, closed or reset" {
  var world = World()
  tap(edit world, gold_junction, using: :watch)
  for tool in tools.Tool.all { world.choose(tool) }
  tap(edit world, knee)
  run(edit world, 200)
  expect verdict(world) == "Too few: 2 of 3."
  tap(edit world, red_junction, using: :watch)
  expect verdict(world) == "Nothing yet."
  world.end_watch()
  expect verdict(world) == "closed"

  tap(edit world, gold_junction, using: :watch)
  world.start_over()
  expect verdict(world) == "closed"
  tap(edit world, gold_junction, using: :watch)
  expect verdict(world) == "Nothing yet."
}

test "a watch ends once the last pulse on its junction's last fiber is home" {
  var world = World()
  drag(edit world, :fiber, sky_line())
  tap(edit world, sky_junction, using: :watch)
  tap(edit world, sky_ending)
  world.tick()
  drag(edit world, :cut, [(1400, 50), (1400, 150)])
  run(edit world, 100)
  expect verdict(world) == "Fired 1 time."
  world.tick()
  expect verdict(world) == "closed"
}
