// Taking an edit back, played on a world.
import shading { Vec2, vec2 }
import ./anatomy { toe }
import ./audit
import ./curve
import ./nerves { FiberPlan }
import ./places { nose, sky_ending, sky_junction, sky_line }
import ./plan { JunctionPlan, Plan }
import ./playing { Trail, delays, drag, finger, run, tap }
import ./rules/fiber { Pulse }
import ./skin
import ./tools { Tool }
import ./work { Work }
import ./world { World }

fn fibers(world: World) -> Int { world.nerves.network.links.size }

fn ticks_at(world: World, x: F32, y: F32) -> Int? {
  world.nerves.network.links[try tools.link_at(world.nerves, vec2(x, y))].fiber.travel_ticks()
}

fn threshold_at(world: World, at: Vec2) -> Int? {
  world.nerves.network.junctions[try tools.junction_at(world.nerves, at)].threshold
}

test "a slice across the back leg is taken back, and the toe feels as it did" {
  var world = World()
  expect not world.has_edit_to_undo()
  drag(edit world, :cut, [(650, 640), (650, 700), (650, 820)])
  expect fibers(world) == 66 and world.has_edit_to_undo()
  world.undo()
  expect fibers(world) == 83 and world.tool == :cut and not world.has_edit_to_undo()
  expect Work.of(world) == Work.of(World()) and delays(edit world, toe) == [131, 591]
}

test "a cut is taken back long after, and the record stays" {
  var world = World()
  tap(edit world, vec2(1130, 210), using: :cut)
  expect delays(edit world, nose) is [some(_), none]
  before = copy world.record
  world.undo()
  expect world.record == before and delays(edit world, nose) is [some(_), some(100)]
}

test "a slice that's taken back under its pulses neither loses nor repeats one" {
  var plain = World()
  tap(edit plain, toe)
  run(edit plain, 60)
  var undone = copy plain
  drag(edit undone, :cut, [(650, 640), (650, 820)])
  run(edit undone, 30)
  undone.undo()
  run(edit undone, 700)
  run(edit plain, 730)
  expect undone.record == plain.record and undone.nerves.network == plain.nerves.network
}

test "a fiber that was drawn goes only once its pulse is home, and the watch goes with it" {
  var world = World()
  drag(edit world, :fiber, sky_line())
  tap(edit world, sky_junction, using: :watch)
  tap(edit world, sky_ending)
  run(edit world, 50)
  world.undo()
  expect ticks_at(world, 1400, 100) is none and Work.of(world).plan.fibers.size == 83
  run(edit world, 51)
  expect (fibers(world), world.nerves.network.arrived, world.watch.junction) == (84, 1, 10)
  world.tick()
  expect fibers(world) == 83 and world.watch.junction is none
}

test "a junction that grew in a tuned one's place doesn't take its threshold as it goes" {
  var world = World()
  drag(edit world, :fiber, sky_line())
  tap(edit world, sky_junction, using: :tune)
  drag(edit world, :cut, [(1400, 100)])
  drag(edit world, :fiber, sky_line())
  tap(edit world, sky_ending)
  world.tick()
  world.undo()
  expect threshold_at(world, sky_junction) == 1
}

test "a blocker is taken away, and the junction that it held stays" {
  var world = World()
  drag(edit world, :fiber, sky_line())
  before = Work.of(world)
  drag(edit world, :blocker, [(1700, 100), (1500, 100)])
  expect fibers(world) == 85
  world.undo()
  expect fibers(world) == 84 and Work.of(world) == before
}

test "a press that changes nothing leaves the edit before it to be taken back" {
  var world = World()
  drag(edit world, :fiber, sky_line())
  tap(edit world, sky_ending)
  world.tick()
  drag(edit world, :cut, [(1400, 50), (1400, 150)])

  // The last slice crosses only the fiber that's already cut, and still has its pulse.
  for tool in Tool.all {
    drag(edit world, tool, [(1600, 400), (1615, 400)]) catch _ {}
  }

  for tool in Tool.all { tap(edit world, vec2(1600, 400), using: tool) }
  drag(edit world, :strip, sky_line())
  drag(edit world, :cut, [(1400, 50), (1400, 150)])
  world.undo()
  expect ticks_at(world, 1400, 100) == 100
}

test "painting a fiber that's cut is an edit, and taking it back doesn't mend the cut" {
  var world = World()
  drag(edit world, :fiber, sky_line())
  tap(edit world, sky_ending)
  world.tick()
  drag(edit world, :cut, [(1400, 100)])
  drag(edit world, :insulate, sky_line())
  world.undo()
  link = world.nerves.network.links[83]
  expect link.is_cut and link.fiber.travel_ticks() == 100
}

test "Undo doesn't hurry away another fiber, whose last pulse is on show" {
  var world = World()
  drag(edit world, :fiber, sky_line())
  tap(edit world, sky_junction, using: :watch)
  tap(edit world, sky_ending)
  world.tick()
  drag(edit world, :cut, [(1400, 100)])
  drag(edit world, :fiber, sky_line(y: 200))
  run(edit world, 100)
  world.undo()
  expect fibers(world) == 84 and world.watch.junction == 10
}

type PressEnd = lift | leave | pinch | change_of_tool | another_press

fn end_press(edit world: World, end: PressEnd) {
  match end {
    :lift => world.release(finger) catch _ {}
    :leave => world.leave(finger)
    :pinch => world.let_go()
    :change_of_tool => world.choose(if world.tool == :cut { :tune } else { :cut })
    :another_press => {
      world.press(:crosshair, toe, 0)
      world.leave(:crosshair)
    }
  }
}

test "a stroke is one edit however it ends, and can't be taken back before then" (end: PressEnd) {
  var world = World()
  drag(edit world, :fiber, sky_line())
  world.choose(:insulate)
  world.press(finger, sky_ending, 7)
  for (x, ticks) in [(1300, 100), (1390, 60), (1500, 20)] {
    world.point(finger, vec2(F32(x), 100))
    world.tick()
    world.undo()
    expect ticks_at(world, 1400, 100) == ticks
  }

  end_press(edit world, end)
  world.undo()
  expect ticks_at(world, 1400, 100) == 100
}

// ## A plain model, which looks at the world before and after all that a press does

// The fibers that aren't cut, in their order, and the junctions that they join.
fn wiring(world: World) -> (List<FiberPlan>, List<JunctionPlan?>) {
  plan = Plan.of(world.nerves)
  ends = plan.fibers.flat_map(fiber => [
    if fiber.source is :junction(j) { some(plan.junctions[j]) } else { none },
    if fiber.target is :excite(j) | :block(j) { some(plan.junctions[j]) } else { none },
  ])

  (plan.fibers, ends)
}

// This also has what's on its way out, which can still be painted or tuned.
fn has_changed(before: World, after: World) -> Bool {
  (was, now) = (before.nerves.network, after.nerves.network)
  wiring(before) != wiring(after)
    or was.junctions.map(each => each.threshold) != now.junctions.map(each => each.threshold)
    or was.links.any(
      one => now.links.any(
        other => one.id == other.id and one.fiber.insulation != other.fiber.insulation
      )
    )
}

fn pulses(world: World) -> List<(Int, List<Pulse>)> {
  world.nerves.network.links
    .filter(link => not link.fiber.pulses.is_empty())
    .map(link => (link.id, link.fiber.pulses))
}

// Each turn bumps the skin, makes a press, waits, and may then undo.
data Turn { tool: Tool, trail: Trail, end: PressEnd?, wait: u8, undoes: Bool }
type Turns = List<Turn> where it.size <= 6

// Returns whether the press changed anything. Time passes while it's down.
fn make_press(edit world: World, turn: Turn) -> Bool {
  trail = curve.points(turn.trail.map(((x, y)) => (x * 50, y * 50)))
  world.touch(skin.Contact { at: trail[0], is_bump: true })
  world.choose(turn.tool)
  world.press(finger, trail[0], 7)
  var is_edit = false
  for k in 0..=trail.size {
    run(edit world, 3)
    before = copy world
    if k < trail.size {
      world.point(finger, trail[k])
    } else {
      end_press(edit world, turn.end else :lift)
    }

    if has_changed(before, world) { is_edit = true }
  }

  is_edit
}

test "Undo gives the wiring from before the latest press that changed it, and nothing else" (
  turns: Turns,
) {
  set_time_limit(5m)
  var world = World(), before_edit: World? = none
  for turn in turns {
    before_press = copy world
    if make_press(edit world, turn) { before_edit = before_press }
    run(edit world, turn.wait)
    expect world.has_edit_to_undo() == (before_edit is not none)
    if not turn.undoes { continue }

    before = copy world
    world.undo()
    expect wiring(world) == wiring(before_edit.take() else before)
      and pulses(world) == pulses(before)
    expect world.record == before.record and world.course == before.course
    expect audit.could_be_made(Plan.of(world.nerves), Plan.of(anatomy.grow()))
  }
}
