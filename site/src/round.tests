import shading { vec2 }
import ./anatomy { lay_along }
import ./curve { points }
import ./nerves { Nerves, Site }
import ./rules/network { Target }

// A junction with three exciting fibers, whose ids are 0 to 2, and two blockers. Each takes 4
// ticks.
fn bench(threshold: Threshold, rest: Size) -> Nerves {
  var nerves = Nerves()
  j = nerves.add_junction(Site { at: vec2(40, 0), kind: :drawn }, threshold, rest)
  for k in 0..5 {
    target: Target = if k < 3 { :excite(j) } else { :block(j) }
    lay_along(edit nerves, :skin, target, points([(0, 0), (40, 0)]), :drawn, is_insulated: true)
  }

  nerves
}

fn send(edit nerves: Nerves, fibers: [Int], ticks: Int) {
  for k in 0..ticks {
    nerves.tick(if k == 0 { fibers } else { [] })
  }
}

fn verdict_of(nerves: Nerves) -> Verdict? { (try nerves.rounds[0]).verdict() }

test "of groups that tie, the latest is the closest, with all that delivered in its last tick" {
  var nerves = bench(4, 30)
  for fibers in [[0, 1], [1, 2], [0, 2]] { send(edit nerves, fibers, 50) }
  send(edit nerves, [1], 50)
  expect verdict_of(nerves) == :too_far_apart(Group { first: 55, last: 105, stragglers: [0, 2] })
}

test "a long round keeps six seconds, but is judged from its start" {
  var nerves = bench(1, 30)
  send(edit nerves, [0, 3], 300)
  for _ in 0..10 { send(edit nerves, [3], 300) }
  expect nerves.rounds[0] is some(round) and round.start == 5 and round.samples.size == 720
  expect verdict_of(nerves) == :held_shut
}

test "a firing begins a round, when a tuning lets pulses through that were already there" {
  var nerves = bench(2, 30)
  send(edit nerves, [0], 10)
  nerves.set_threshold(0, 1)
  expect verdict_of(nerves) == :too_few(1)
  nerves.tick([])
  expect verdict_of(nerves) == :fired(1) and nerves.rounds[0]?.start == 11
}

// ## A plain model
// It keeps every tick, and works out README.md's rules for Watch afresh from what the fibers
// delivered.

data Entry {
  exciters: List<Int>,
  blockers: Size,
  has_fired: Bool,
  threshold: Threshold,
  follows_tuning: Bool,
}

fn is_busy(entry: Entry) -> Bool { entry.exciters.size + entry.blockers > 0 or entry.has_fired }

// The first and last ticks of the latest round. The log has an entry for each tick from 0.
fn model_bounds(log: [Entry]) -> (Int, Int)? {
  var bounds: (Int, Int)? = none, is_open = false, quiet = 0
  for tick, entry in log {
    quiet += 1
    if quiet == 360 or entry.follows_tuning { is_open = false }
    if is_open and bounds is some((first, _)) {
      bounds = (first, tick)
    } else if is_busy(entry) {
      (bounds, is_open) = ((tick, tick), true)
    }

    if is_busy(entry) { quiet = 0 }
  }

  bounds
}

fn model_sample(log: [Entry], tick: Int) -> Sample {
  recent = log[max(tick - 29, 0)..=tick]
  Sample {
    tick,
    exciters: log[tick].exciters,
    blockers: log[tick].blockers,
    recent_exciting: recent.sum(entry => entry.exciters.size),
    recent_blocking: recent.sum(entry => entry.blockers),
    has_fired: log[tick].has_fired,
  }
}

fn model_verdict(log: [Entry], all: [Sample], needed: Int) -> Verdict {
  if all.any(each => each.has_fired) { return :fired(all.count(each => each.has_fired)) }
  reached = all.filter(each => each.recent_exciting >= needed)
  if reached.any(each => each.recent_exciting - each.recent_blocking < needed) { return :held_shut }
  if not reached.is_empty() { return :resting }

  ticks = all.flat_map(each => List.filled(each.exciters.size, each.tick))
  groups = List.filled_by(max(ticks.size - needed + 1, 0), k => (ticks[k], ticks[k + needed - 1]))
  (first, last) = groups.min_by(((from, to)) => (to - from, -to)) else return :too_few(ticks.size)

  // Pulses that are blamed for being too far apart could never have been recent together.
  expect last - first >= 30
  :too_far_apart(Group { first, last, stragglers: log[last].exciters })
}

// The gaps lie on each side of the window and of the quiet that ends a round.
table Gap       | ticks: Int {
  instant       | 1
  brief         | 6
  within_window | 29
  whole_window  | 30
  long          | 200
  within_round  | 359
  whole_round   | 360
}

type FiberId = Int where 0 <= it < 5
type Move { fibers: List<FiberId>, gap: Gap, tunes_to: Threshold?, does_tune: Bool }
type Moves = List<Move> where it.size <= 16

test "a round is just what a plain model makes of every tick" (
  threshold: Threshold,
  rests_long: Bool,
  moves: Moves,
) {
  set_time_limit(2m)
  var nerves = bench(threshold, if rests_long { 30 } else { 10 })
  var log: List<Entry> = [
    Entry { exciters: [], blockers: 0, has_fired: false, threshold, follows_tuning: false },
  ]
  for move in moves {
    tuned = if move.does_tune { move.tunes_to } else { none }
    if tuned is some(to) { nerves.set_threshold(0, to) }
    for k in 0..move.gap.ticks {
      nerves.tick(if k == 0 { move.fibers.map(id => Int(id)) } else { [] })
      delivered =
        nerves.network.links.filter(link => link.fiber.delivered is not none).map(link => link.id)
      log.push(Entry {
        exciters: delivered.filter(id => id < 3),
        blockers: delivered.count(id => id >= 3),
        has_fired: nerves.network.junctions[0].last_fired == 0,
        threshold: nerves.network.junctions[0].threshold,
        follows_tuning: k == 0 and tuned is not none,
      })
    }

    expect (nerves.rounds[0] is none) == (model_bounds(log) is none)
    (first, last) = model_bounds(log) else continue
    round = nerves.rounds[0] else continue
    all = List.filled_by(last - first + 1, k => model_sample(log, first + k))
    expect (round.start, round.threshold) == (first, log[first].threshold)
    expect round.samples == all[max(all.size - 720, 0)..]
    expect round.verdict() == model_verdict(log, all, log[first].threshold)
  }
}
