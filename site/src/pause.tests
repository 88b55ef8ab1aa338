// Pause, Step and "Next pulse", played on a world.
import shading { vec2 }
import ./anatomy { knee, toe }
import ./places { gold_junction, red_junction, sky_ending, sky_junction, sky_line }
import ./playing { drag, run, tap }
import ./watch { exciting, firings, shown, tune, verdict, with_bare_ends }
import ./world { World, pass_ticks, take_step }

// Presses "Next pulse", and leaves the world for ten seconds.
fn next_pulse(edit world: World) {
  world.run_until_pulse()
  pass_ticks(edit world, 1200)
}

test "taps that wait out a pause are felt together" {
  var world = World()
  drag(edit world, :fiber, sky_line())
  drag(edit world, :fiber, [(1700, 100), (1500, 100)])
  tune(edit world, sky_junction, 1)
  tap(edit world, sky_junction, using: :watch)
  world.toggle_pause()
  felt = tap(edit world, sky_ending)
  pass_ticks(edit world, 600)
  tap(edit world, vec2(1700, 100))
  expect world.ripples.size == 2 and world.nerves.network.launched == 0
  next_pulse(edit world)
  expect exciting(world, felt) == [100, 100] and verdict(world) == "Fired 1 time."
}

test "a tap that waits and is stepped brings the same pulses as one that isn't, rain or no rain" (
  is_raining: Bool,
) {
  var plain = World(is_raining: is_raining)
  run(edit plain, 50)
  var stepped = copy plain
  tap(edit plain, toe)
  run(edit plain, 4000)

  stepped.toggle_pause()
  tap(edit stepped, red_junction, using: :watch)
  tap(edit stepped, toe)
  pass_ticks(edit stepped, 7200)
  expect stepped.now() == 50 and stepped.nerves.network.launched == 0
  for _ in 0..22 { take_step(edit stepped) }
  stepped.run_until_pulse()
  pass_ticks(edit stepped, 100)
  stepped.toggle_pause()
  pass_ticks(edit stepped, 650 - stepped.now())
  expect stepped.record.marks.first_where(mark => mark.sense == :ache and mark.origin == 51)?.tick
    == 51 + 591

  tap(edit stepped, gold_junction, using: :watch)
  pass_ticks(edit stepped, 4050 - stepped.now())
  expect stepped.nerves == plain.nerves and stepped.record == plain.record
  expect stepped.course.met == plain.course.met and stepped.course.met.has(:stub)
}

test "Next pulse stops just after each one, and a tuning between two begins a round" {
  var world = World()
  drag(edit world, :fiber, sky_line())
  tap(edit world, sky_junction, using: :watch)
  world.toggle_pause()
  felt = tap(edit world, sky_ending)
  take_step(edit world)
  tap(edit world, sky_ending)
  next_pulse(edit world)
  expect (world.watch.pace, world.now() - felt, verdict(world)) == (:paused, 100, "Fired 1 time.")

  before = shown(world)
  tune(edit world, sky_junction, 1)
  expect shown(world)?.samples == before?.samples and shown(world)?.threshold == 1
  expect verdict(world) == "Fired 1 time."
  next_pulse(edit world)
  expect (world.watch.pace, world.now() - felt, verdict(world)) == (:paused, 106, "Resting.")
  world.toggle_pause()
  pass_ticks(edit world, 1200)
  expect world.now() - felt == 1306 and verdict(world) == "Resting."

  // The new junction takes the old one's place, before any tick has passed.
  drag(edit world, :cut, [(1400, 100)])
  drag(edit world, :fiber, sky_line())
  expect verdict(world) == "closed"
  tap(edit world, sky_junction, using: :watch)
  expect verdict(world) == "Nothing yet."
}

test "Next pulse stops for a blocking pulse, but not for a firing" {
  var world = with_bare_ends(World(), red_junction, 18)
  tap(edit world, red_junction, using: :watch)
  felt = tap(edit world, toe)
  var stops = List<Int>()
  for _ in 0..9 {
    next_pulse(edit world)
    if world.is_paused() { stops.push(world.now() - felt) }
  }

  expect stops == [129, 139, 146, 149, 150, 152, 154, 159] and firings(world, felt) == [179]
}

type Interruption = pause | step | close | move | same_junction

test "Pause, Step, and ending or moving the watch cancel Next pulse" (interruption: Interruption) {
  var world = World()
  tap(edit world, gold_junction, using: :watch)
  tap(edit world, knee)
  tap(edit world, toe)
  world.run_until_pulse()
  match interruption {
    :pause => world.toggle_pause()
    :step => take_step(edit world)
    :close => world.end_watch()
    :move => tap(edit world, red_junction, using: :watch)
    :same_junction => tap(edit world, gold_junction, using: :watch)
  }

  expect world.is_paused() == (interruption is :pause | :step)
  if world.is_paused() { world.toggle_pause() }
  pass_ticks(edit world, 600)
  expect world.is_paused() == (interruption == :same_junction)
}
