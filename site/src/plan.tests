import shading { Vec2, vec2 }
import ./anatomy { toe }
import ./playing { Strokes, drag, play, run, tap }
import ./skin { Contact }
import ./world { World }

// For each of some ticks after a touch, where the pulses on each fiber are, and how old.
fn pulses_after(take nerves: Nerves, contact: Contact, ticks: Int) -> List<List<(Int, Int, Int)>> {
  var all = List<List<(Int, Int, Int)>>()
  for tick in 0..ticks {
    nerves.tick(if tick == 0 { skin.stirred(nerves, [contact]) } else { [] })
    var pulses = List<(Int, Int, Int)>()
    for k, link in nerves.network.links {
      for pulse in link.fiber.pulses {
        pulses.push((k, pulse.position, nerves.network.now - pulse.origin))
      }
    }

    all.push(pulses)
  }

  all
}

test "nerves that are built from their plan answer a touch just as they did" (
  strokes: Strokes,
  is_bump: Bool,
) {
  var world = World()
  play(edit world, strokes)
  run(edit world, 60)
  plan = Plan.of(world.nerves)
  expect plan.can_be_built()
  for (_, trail) in strokes {
    contact = Contact { at: vec2(F32(trail[0].0 * 50), F32(trail[0].1 * 50)), is_bump }
    expect pulses_after(plan.build(), contact, 300) == pulses_after(world.nerves, contact, 300)
  }
}

test "an ending that was paired with an ache's feels as far as it did, once that fiber is cut" {
  var world = World()
  drag(edit world, :cut, [(1130, 210)])
  world.tick()

  // This is too far from any ending for touch, but near where the nose's ache began.
  rub = Contact { at: vec2(1240, 180), is_bump: false }
  before = pulses_after(world.nerves, rub, 30)
  expect before[0].size == 1 and pulses_after(Plan.of(world.nerves).build(), rub, 30) == before
}

test "a fiber that's cut leaves the plan at once, and the plan stays the same as it empties" {
  var world = World()
  tap(edit world, toe)
  run(edit world, 60)
  drag(edit world, :cut, [(700, 650), (700, 706)])
  plan = Plan.of(world.nerves)

  // Of the eight that were cut, four have a pulse.
  expect world.nerves.network.links.size == 79 and plan.fibers.size == 75

  run(edit world, 780)
  expect world.nerves.network.links.size == 75 and Plan.of(world.nerves) == plan
}
