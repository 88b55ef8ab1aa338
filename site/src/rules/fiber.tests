// Launches one pulse on an empty fiber, and counts the ticks until it arrives.
fn time_one_pulse(edit fiber: Fiber) -> Int {
  fiber.tick(0)
  var ticks = 0
  while fiber.delivered is none {
    fiber.tick(none)
    ticks += 1
  }

  ticks
}

test "an insulated fiber is five times as quick as a bare one" {
  var bare = Fiber(10, false), insulated = Fiber(10, true)
  expect time_one_pulse(edit bare) == 50
  expect time_one_pulse(edit insulated) == 10
}

test "a lone pulse takes just as long as the fiber says" (first: Bool, rest: List<Bool>) {
  var fiber = Fiber(rest.size + 1, first)
  for k, is_insulated in rest { fiber.paint(k + 1, is_insulated) }
  expect time_one_pulse(edit fiber) == fiber.travel_ticks()
}

test "painting under a crowd of pulses doesn't merge them" {
  var fiber = Fiber(2, false)
  for origin in 0..3 { fiber.tick(origin) }
  fiber.paint(0, true)
  fiber.tick(none)
  expect fiber.pulses.map(pulse => pulse.position) == [5, 4, 3]
}

type Segment = Int where 0 <= it < 3
type Step = launch | wait | paint(Segment, Bool)

test "pulses come out as they went in, however the fiber is painted" (steps: List<Step>) {
  var fiber = Fiber(3, false), sent = List<Int>(), received = List<Int>()
  for now, step in steps + List.filled(15, Step.wait) {
    if step is :paint(segment, is_insulated) { fiber.paint(segment, is_insulated) }
    if step is :launch { sent.push(now) }
    fiber.tick(if step is :launch { now } else { none })
    if fiber.delivered is some(pulse) { received.push(pulse.origin) }
  }

  expect received == sent
}

test "a pulse leaps insulation as quickly behind another as it does alone" {
  var fiber = Fiber(4, true)
  for origin in 0..3 { fiber.tick(origin) }
  expect fiber.pulses.map(pulse => (pulse.origin, pulse.position)) == [(0, 10), (1, 5), (2, 0)]
}
