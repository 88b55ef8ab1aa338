import ./anatomy
import ./curve { points }

fn draw(edit nerves: Nerves, trail: [(Int, Int)], is_blocker: Bool = false) -> (Source, Target) {
  draw_fiber(edit nerves, points(trail), is_blocker)
  link = nerves.network.links[nerves.network.links.size - 1]
  (link.source, link.target)
}

test "a fiber's ends find the junctions and the areas of the brain that they're near" {
  var nerves = Nerves()
  expect draw(edit nerves, [(0, 0), (100, 0)]) == (:skin, :excite(0))
  expect draw(edit nerves, [(110, 5), (300, 0)]) == (:junction(0), :excite(1))
  expect draw(edit nerves, [(300, 0), (105, 0)], is_blocker: true) == (:junction(1), :block(0))
  expect draw(edit nerves, [(300, 0), (400, 50), (300, 10)]) == (:junction(1), :excite(1))
  expect draw(edit nerves, [(300, 0), (990, 160)]) == (:junction(1), :brain(:ache))
  expect nerves.route(nerves.network.links[1]).path[0] == nerves.sites[0].at
}

test "a fiber that's refused leaves nothing behind" {
  var nerves = Nerves()
  expect draw(edit nerves, [(0, 0)]) fails Refusal.too_short
  expect draw(edit nerves, [(0, 0), (2401, 0)]) fails Refusal.too_long
  expect draw(edit nerves, [(0, 0), (100, 0)], is_blocker: true) fails Refusal.nothing_to_block
  expect nerves.network.links.is_empty() and nerves.sites.is_empty()

  for _ in 0..214 { _ = draw(edit nerves, [(0, 0), (100, 0)]) }
  expect draw(edit nerves, [(0, 0), (100, 0)]) fails Refusal.too_many
}

test "the figure as it comes has room for 131 more fibers, and no more" {
  var nerves = anatomy.grow()
  for k in 0..131 {
    expect draw(edit nerves, [(100, 10 + k), (150, 10 + k)]) succeeds
  }

  expect draw(edit nerves, [(100, 300), (150, 300)]) fails Refusal.too_many
  expect nerves.network.links.size == 214
}

test "a junction goes with its last fiber, and its place is used again" {
  var nerves = anatomy.grow()
  (_, target) = draw(edit nerves, [(0, 0), (100, 0)])
  nerves.cut(nerves.network.links.size - 1)
  nerves.tick([])
  expect junction_at(nerves, points([(100, 0)])[0]) is none
  expect draw(edit nerves, [(0, 0), (0, 300)]) == (:skin, target)
}

test "a line that's long enough, but that would make a fiber of under four segments, is refused" {
  var nerves = Nerves()
  _ = draw(edit nerves, [(0, 0), (100, 0)])
  before = copy nerves

  // Both ends snap to one junction, an end snaps to the brain, and a scribble is ironed out.
  trail = each(
    [(78, 0), (122, 0)].list(),
    [(1004, 190), (1004, 148)].list(),
    [(0, 300), (12, 300), (0, 300), (12, 300), (0, 300)].list(),
  )
  expect draw(edit nerves, trail) fails Refusal.too_short
  expect nerves == before
}

test "the shortest line that's taken makes 4 segments, and the longest makes 240" {
  var nerves = Nerves()
  expect draw(edit nerves, [(0, 0), (39, 0)]) fails Refusal.too_short
  _ = draw(edit nerves, [(0, 0), (40, 0)])
  _ = draw(edit nerves, [(20, 100), (1700, 100), (1700, 820)])
  expect nerves.network.links.map(link => link.fiber.insulation.size) == [4, 240]
}

test "a fiber or a blocker is refused if any part of it would lie outside the picture" {
  var nerves = Nerves()
  _ = draw(edit nerves, [(1300, 100), (1500, 200)])
  before = copy nerves

  // Each edge is crossed by a middle, and then one by a start. The last line stays inside, but its
  // corner swings wide once it's smoothed.
  trail = each(
    [(1300, 200), (1400, -60), (1500, 200)].list(),
    [(1300, 900), (1400, 1080), (1500, 200)].list(),
    [(100, 200), (-60, 300), (1500, 200)].list(),
    [(1600, 300), (1780, 250), (1500, 200)].list(),
    [(1500, -1), (1500, 200)].list(),
    [(1260, 0), (1500, 0), (1500, 200)].list(),
  )
  expect draw(edit nerves, trail, is_blocker: each(false, true)) fails Refusal.outside
  expect draw(edit nerves, [(1600, 500), (1721, 500)]) fails Refusal.outside
  expect nerves == before
}

test "a line is taken if it comes near the picture's edge, runs along it, or stops on it" {
  var nerves = Nerves()
  expect draw(edit nerves, [(1300, 200), (1400, 20), (1500, 200)]) succeeds
  expect draw(edit nerves, [(0, 1020), (1720, 1020)]) succeeds
  for start in 0..200 {
    nerves = Nerves()
    expect draw(edit nerves, [(1650 - start * 7, 900 - start), (1720, 1020)]) succeeds
    expect draw(edit nerves, [(70 + start * 7, 300 + start), (0, 0)]) succeeds
  }
}
