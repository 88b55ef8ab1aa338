// The ticks at which a junction fires, when pulses reach it at the ticks that are listed.
fn firings(take junction: Junction, exciting: [Int], blocking: [Int] = []) -> List<Int> {
  var fired = List<Int>()
  for now in 0..200 {
    junction.tick(Volley {
      exciting: exciting.count(tick => tick == now),
      blocking: blocking.count(tick => tick == now),
    })

    if junction.is_firing() { fired.push(now) }
  }

  fired
}

test "pulses count together only if they're within one window" {
  expect firings(Junction(3, window), [10, 20, 39]) == [39]
  expect firings(Junction(3, window), [10, 20, 40]) == []
}

test "each blocking pulse cancels one exciting pulse" {
  expect firings(Junction(1, window), [10], blocking: [10]) == []
  expect firings(Junction(1, window), [10, 12], blocking: [10]) == [12]
}

test "a pulse that outlasts its block still fires the junction" {
  expect firings(Junction(1, window), [20], blocking: [5]) == [35]
}

test "a junction with a short rest makes a burst of one pulse" {
  expect firings(Junction(1, 10), [5]) == [5, 15, 25]
}

type Tick = Int where 0 <= it < 150
type Rest = Int where 0 <= it <= 60

test "it agrees with a count over the whole history" (
  threshold: Threshold,
  rest: Rest,
  exciting: List<Tick>,
  blocking: List<Tick>,
) {
  var expected = List<Int>()
  for now in 0..200 {
    charge = exciting.count(tick => now - 30 < tick <= now)
      - blocking.count(tick => now - 30 < tick <= now)
    if charge >= threshold and expected.all(tick => now - tick >= rest) { expected.push(now) }
  }

  expect firings(Junction(threshold, rest), exciting, blocking: blocking) == expected
}
