import shading { vec2 }
import ./anatomy { lay_along }
import ./curve { points }

// Two level fibers, each of 20 segments, at y = 0 and y = 40.
fn two_fibers() -> Nerves {
  var nerves = Nerves()
  lay_along(edit nerves, :skin, :brain(:touch), points([(0, 0), (200, 0)]), :touch)
  lay_along(edit nerves, :skin, :brain(:ache), points([(0, 40), (200, 40)]), :ache)
  nerves
}

fn travel_times(nerves: Nerves) -> List<Int> {
  nerves.network.links.map(link => link.fiber.travel_ticks())
}

test "the brush paints all that it passes over, however fast it moves, and nothing else" {
  var nerves = two_fibers()
  brush(edit nerves, vec2(60, 2), vec2(140, 2), true)
  expect travel_times(nerves) == [60, 100]
  expect nerves.network.links[0].fiber.insulation.find(true) == 5

  brush(edit nerves, vec2(100, -50), vec2(100, 90), false)
  expect travel_times(nerves) == [68, 100]
}

test "the pointer finds the nearest fiber, if there's one close by" {
  expect link_at(two_fibers(), vec2(90, 32)) == 1
  expect link_at(two_fibers(), vec2(90, 20)) is none
}

test "a slice cuts the fibers that it crosses, and no others" {
  var nerves = two_fibers()
  slice(edit nerves, vec2(95, 20), vec2(95, 60))
  expect nerves.network.links.map(link => link.is_cut) == [false, true]
  expect link_at(nerves, vec2(90, 40)) is none
}

test "tuning goes round from one pulse to five, at just the junction that's tapped" {
  var nerves = Nerves(), seen = List<(Int, Int)>()
  for x in [100, 200] {
    j = nerves.grow_junction(vec2(F32(x), 0))
    lay_along(edit nerves, :skin, :excite(j), points([(0, 0), (x, 0)]), :drawn)
  }

  for _ in 0..5 {
    tune(edit nerves, vec2(210, 0))
    seen.push((nerves.network.junctions[0].threshold, nerves.network.junctions[1].threshold))
  }

  expect seen == [(1, 2), (1, 3), (1, 4), (1, 5), (1, 1)]
}

test "a tap on a junction's ring tunes that junction, and not an older one beside it" {
  var nerves = Nerves()
  for x in [100, 130] {
    j = nerves.grow_junction(vec2(F32(x), 0))
    lay_along(edit nerves, :skin, :excite(j), points([(x, 100), (x, 0)]), :drawn)
  }

  tune(edit nerves, vec2(120, 0))
  expect nerves.network.junctions.map(junction => junction.threshold) == [1, 2]
}
