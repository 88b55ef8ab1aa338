// What one junction heard and did in a spell of activity, and why it did or didn't fire. A round
// may go on for ever, so it keeps only its last few seconds, and a summary of the rest.
import ./nerves { ticks_per_second }
import ./rules/junction { Threshold, window }
import ./rules/network { Network }

const quiet_ticks = 3 * ticks_per_second
const charted_ticks = 6 * ticks_per_second

// One tick at a junction. `exciters` has the id of each exciting fiber that delivered in it, and
// `blockers` counts the blocking ones that did.
pub data Sample {
  tick: Int,
  exciters: List<Int> = [],
  blockers: Size = 0,
  recent_exciting: Int = 0,
  recent_blocking: Int = 0,
  has_fired: Bool = false,
}

// What a junction heard and did in the latest tick.
pub fn Sample.of(network: Network, j: Size) -> Sample {
  junction = network.junctions[j]
  volley = junction.recent[window - 1]

  // Most ticks bring most junctions nothing, which spares a search.
  exciters: List<Int> = if volley.exciting == 0 { [] } else { exciters_of(network, j) }
  Sample {
    tick: network.now,
    exciters,
    blockers: volley.blocking,
    recent_exciting: junction.exciting(),
    recent_blocking: junction.blocking(),
    has_fired: junction.is_firing(),
  }
}

fn exciters_of(network: Network, j: Size) -> List<Int> {
  network.links.filter_map(
    link => if link.target == :excite(j) and link.fiber.delivered is not none {
      link.id
    } else {
      none
    }
  )
}

pub fn Sample.charge(self) -> Int { @recent_exciting - @recent_blocking }

pub fn Sample.has_pulse(self) -> Bool { not @exciters.is_empty() or @blockers > 0 }

// As many exciting pulses in a row as the junction needs. `first` and `last` are ticks, and
// `stragglers` are the exciting fibers that delivered in the last.
pub data Group { first: Int, last: Int, stragglers: List<Int> }

pub type Verdict =
  | fired(times: Int)
  | held_shut
  | resting
  | too_far_apart(closest: Group)
  | too_few(pulses: Int)

// `samples` has one for each tick of the last six seconds. `busy_at` is the latest tick with a
// pulse or a firing, and `latest` has the ticks of as many exciting pulses as make a group.
pub type Round {
  pub readonly threshold: Threshold,
  pub readonly start: Int,
  pub readonly samples: List<Sample> = [],
  busy_at: Int,
  was_tuned: Bool = false,
  firings: Int = 0,
  was_held_shut: Bool = false,
  was_reached: Bool = false,
  latest: List<Int> = [],
  closest: Group? = none,
}

pub fn Round.end_by_tuning(edit self) { @was_tuned = true }

// Call this after each tick, with a junction's latest round and the threshold that it has now.
pub fn follow(edit latest: Round?, take sample: Sample, threshold: Threshold) {
  if latest is not some(round) or round.was_tuned or sample.tick - round.busy_at >= quiet_ticks {
    if not sample.has_pulse() and not sample.has_fired { return }
    latest = Round { threshold, start: sample.tick, busy_at: sample.tick }
  }

  if edit latest is some(round) { round.add(sample) }
}

fn Round.add(edit self, take sample: Sample) {
  if sample.has_pulse() or sample.has_fired { @busy_at = sample.tick }
  if sample.has_fired { @firings += 1 }
  if sample.charge() >= @threshold {
    @was_reached = true
  } else if sample.recent_exciting >= @threshold {
    @was_held_shut = true
  }

  for _ in sample.exciters {
    if @latest.size == @threshold { _ = @latest.remove(0) }
    @latest.push(sample.tick)
    is_closest = @closest is not some(best) or sample.tick - @latest[0] <= best.last - best.first
    if @latest.size == @threshold and is_closest {
      @closest = Group { first: @latest[0], last: sample.tick, stragglers: sample.exciters }
    }
  }

  if @samples.size == charted_ticks { _ = @samples.remove(0) }
  @samples.push(sample)
}

pub fn Round.verdict(self) -> Verdict {
  if @firings > 0 { return :fired(@firings) }
  if @was_held_shut { return :held_shut }
  if @was_reached { return :resting }
  if @closest is some(group) { :too_far_apart(group) } else { :too_few(@latest.size) }
}
