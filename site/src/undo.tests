// Taking an edit back, played on a world.
import shading { Vec2, vec2 }
import ./anatomy { toe }
import ./playing { drag, finger, run, tap }
import ./rules/network { Sense }
import ./tools { Tool }
import ./work { Work }
import ./world { World }

const sky_ending = vec2(1300, 100)
const sky_junction = vec2(1500, 100)

fn with_sky_fiber() -> World {
  var world = World()
  drag(edit world, :fiber, [(1300, 100), (1500, 100)])
  world
}

fn fibers(world: World) -> Int { world.nerves.network.links.size }

fn ticks_at(world: World, x: F32, y: F32) -> Int? {
  world.nerves.network.links[try tools.link_at(world.nerves, vec2(x, y))].fiber.travel_ticks()
}

fn threshold_at(world: World, at: Vec2) -> Int? {
  world.nerves.network.junctions[try tools.junction_at(world.nerves, at)].threshold
}

fn tap_with(edit world: World, tool: Tool, at: Vec2) {
  world.choose(tool)
  tap(edit world, at)
}

// How many ticks a tap takes to be felt as a touch, and as an ache.
fn delays(edit world: World, at: Vec2) -> List<Int?> {
  origin = world.now() + 1
  tap_with(edit world, :touch, at)
  run(edit world, 600)
  [Sense.touch, :ache].map(
    sense => world.record.marks
      .first_where(mark => mark.sense == sense and mark.origin == origin)
      .map(mark => mark.delay())
  )
}

test "a slice across the back leg is taken back, and the toe feels as it did" {
  var world = World()
  expect not world.has_edit_to_undo()
  drag(edit world, :cut, [(650, 640), (650, 700), (650, 820)])
  expect fibers(world) == 66 and world.has_edit_to_undo()
  world.undo()
  expect fibers(world) == 83 and world.tool == :cut and not world.has_edit_to_undo()
  expect Work.of(world) == Work.of(World()) and delays(edit world, toe) == [131, 591]
}

test "a cut is taken back long after, and the record stays" {
  nose = vec2(1186, 196)
  var world = World()
  tap_with(edit world, :cut, vec2(1130, 210))
  expect delays(edit world, nose) is [some(_), none]
  before = copy world.record
  world.undo()
  expect world.record == before and delays(edit world, nose) is [some(_), some(100)]
}

test "a slice that's taken back under its pulses neither loses nor repeats one" {
  var plain = World()
  tap(edit plain, toe)
  run(edit plain, 60)
  var undone = copy plain
  drag(edit undone, :cut, [(650, 640), (650, 820)])
  run(edit undone, 30)
  undone.undo()
  run(edit undone, 700)
  run(edit plain, 730)
  expect undone.record == plain.record and undone.nerves.network == plain.nerves.network
}

test "a fiber that was drawn goes only once its pulse is home, and the watch goes with it" {
  var world = with_sky_fiber()
  tap_with(edit world, :watch, sky_junction)
  tap(edit world, sky_ending)
  run(edit world, 50)
  world.undo()
  expect ticks_at(world, 1400, 100) is none and Work.of(world).plan.fibers.size == 83
  run(edit world, 51)
  expect (fibers(world), world.nerves.network.arrived, world.watch.junction) == (84, 1, 10)
  world.tick()
  expect fibers(world) == 83 and world.watch.junction is none
}

test "a junction that grew in a tuned one's place doesn't take its threshold as it goes" {
  var world = with_sky_fiber()
  tap_with(edit world, :tune, sky_junction)
  drag(edit world, :cut, [(1400, 100)])
  drag(edit world, :fiber, [(1300, 100), (1500, 100)])
  tap(edit world, sky_ending)
  world.tick()
  world.undo()
  expect threshold_at(world, sky_junction) == 1
}

test "a blocker is taken away, and the junction that it held stays" {
  var world = with_sky_fiber()
  before = Work.of(world)
  drag(edit world, :blocker, [(1700, 100), (1500, 100)])
  expect fibers(world) == 85
  world.undo()
  expect fibers(world) == 84 and Work.of(world) == before
}

test "a press that changes nothing leaves the edit before it to be taken back" {
  var world = with_sky_fiber()
  tap(edit world, sky_ending)
  world.tick()
  drag(edit world, :cut, [(1400, 50), (1400, 150)])

  // The last slice crosses only the fiber that's already cut, and still has its pulse.
  for tool in Tool.all {
    drag(edit world, tool, [(1600, 400), (1615, 400)]) catch _ {}
  }

  for tool in Tool.all { tap_with(edit world, tool, vec2(1600, 400)) }
  drag(edit world, :strip, [(1300, 100), (1500, 100)])
  drag(edit world, :cut, [(1400, 50), (1400, 150)])
  world.undo()
  expect ticks_at(world, 1400, 100) == 100
}

test "painting a fiber that's cut is an edit, and taking it back doesn't mend the cut" {
  var world = with_sky_fiber()
  tap(edit world, sky_ending)
  world.tick()
  drag(edit world, :cut, [(1400, 100)])
  drag(edit world, :insulate, [(1300, 100), (1500, 100)])
  world.undo()
  link = world.nerves.network.links[83]
  expect link.is_cut and link.fiber.travel_ticks() == 100
}

test "Undo doesn't hurry away another fiber, whose last pulse is on show" {
  var world = with_sky_fiber()
  tap_with(edit world, :watch, sky_junction)
  tap(edit world, sky_ending)
  world.tick()
  drag(edit world, :cut, [(1400, 100)])
  drag(edit world, :fiber, [(1300, 200), (1500, 200)])
  run(edit world, 100)
  world.undo()
  expect fibers(world) == 84 and world.watch.junction == 10
}

type Ending = lift | leave | pinch | change_of_tool | another_press

test "a stroke is one edit however it ends, and can't be taken back before then" (ending: Ending) {
  var world = with_sky_fiber()
  world.choose(:insulate)
  world.press(finger, sky_ending, 7)
  for (x, ticks) in [(1300, 100), (1390, 60), (1500, 20)] {
    world.point(finger, vec2(F32(x), 100))
    world.tick()
    world.undo()
    expect ticks_at(world, 1400, 100) == ticks
  }

  match ending {
    :lift => world.release(finger)
    :leave => world.leave(finger)
    :pinch => world.let_go()
    :change_of_tool => world.choose(:cut)
    :another_press => {
      world.press(:crosshair, toe, 0)
      world.release(:crosshair)
    }
  }

  world.undo()
  expect ticks_at(world, 1400, 100) == 100
}
