import ./anatomy { lay_along }
import ./curve { points }

fn add_level_fiber(edit nerves: Nerves, y: Int) {
  lay_along(edit nerves, :skin, :brain(:touch), points([(0, y), (40, y)]), :touch)
}

test "a route goes when its fiber does, and the others keep theirs" {
  var nerves = Nerves()
  for y in [10, 20, 30] { add_level_fiber(edit nerves, y) }
  nerves.cut(1)
  nerves.tick([])
  add_level_fiber(edit nerves, 40)
  expect nerves.network.links.map(link => nerves.route(link).path[0].y) == [10, 30, 40]
  expect nerves.routes.size == 3
}

test "a pulse is placed along its route, which lights up as it passes" {
  var nerves = Nerves()
  add_level_fiber(edit nerves, 0)
  nerves.paint(0, 1, true)
  nerves.tick([nerves.network.links[0].id])
  for _ in 0..8 { nerves.tick([]) }
  link = nerves.network.links[0]
  expect link.fiber.pulses.map(pulse => nerves.route(link).place_at(pulse.position).x) == [24]

  for _ in 0..20 { nerves.tick([]) }
  expect nerves.route(nerves.network.links[0]).lit_at == [1, 6, 7, 12, 17]
}

test "going back to a snapshot restores a route and a threshold" {
  var nerves = Nerves()
  j = nerves.grow_junction(vec2(40, 10))
  lay_along(edit nerves, :skin, :excite(j), points([(0, 10), (40, 10)]), :drawn)
  add_level_fiber(edit nerves, 20)
  earlier = nerves.snapshot()
  nerves.set_threshold(j, 4)
  nerves.cut(0)
  nerves.sweep()
  nerves.rewire_as(earlier)
  expect nerves == earlier
}
