// What one junction heard and did in a spell of activity, and why it did or didn't fire. A round
// may go on for ever, so it keeps only its last few seconds, and a summary of the rest.
import ./rules/junction { Threshold, window }
import ./rules/network { Link, Network, Target }
import ./ticks { ticks_per_second }

const quiet_ticks = 3 * ticks_per_second
const charted_ticks = 6 * ticks_per_second

// One tick at a junction. `exciters` has the id of each exciting fiber that delivered in it, and
// `blockers` counts the blocking ones that did.
pub data Sample {
  tick: Int,
  exciters: List<Int> = [],
  blockers: Size = 0,
  recent_exciting: Int = 0,
  recent_blocking: Int = 0,
  has_fired: Bool = false,
}

// Whether it has just what a junction heard and did in the latest tick.
pub spec fn is_sample_of(sample: Sample, network: Network, j: Size) -> Bool {
  junction = network.junctions[j]
  sample.tick == network.now
    and sample.exciters
      == network.links.filter(link => has_delivered(link, :excite(j))).map(link => link.id)
    and sample.blockers == network.links.count(link => has_delivered(link, :block(j)))
    and sample.recent_exciting == junction.recent.sum(volley => volley.exciting)
    and sample.recent_blocking == junction.recent.sum(volley => volley.blocking)
    and sample.has_fired == (junction.last_fired == 0)
}

spec fn has_delivered(link: Link, target: Target) -> Bool {
  link.target == target and link.fiber.delivered is not none
}

// The junction's latest volley is what its fibers delivered, as it is just after a tick.
pub spec fn has_just_heard(network: Network, j: Size) -> Bool {
  volley = network.junctions[j].recent[window - 1]
  volley.exciting == network.links.count(link => has_delivered(link, :excite(j)))
    and volley.blocking == network.links.count(link => has_delivered(link, :block(j)))
}

pub fn Sample.of(network: Network, j: Size) -> Sample {
  claim if has_just_heard(network, j) { is_sample_of(result, network, j) }

  junction = network.junctions[j]
  volley = junction.recent[window - 1]

  // Most ticks bring most junctions nothing, which spares a search.
  exciters: List<Int> = if volley.exciting == 0 { [] } else { exciters_of(network, j) }
  Sample {
    tick: network.now,
    exciters,
    blockers: volley.blocking,
    recent_exciting: junction.exciting(),
    recent_blocking: junction.blocking(),
    has_fired: junction.is_firing(),
  }
}

fn exciters_of(network: Network, j: Size) -> List<Int> {
  network.links
    .filter(link => link.target == :excite(j) and link.fiber.delivered is not none)
    .map(link => link.id)
}

pub fn Sample.charge(self) -> Int { @recent_exciting - @recent_blocking }

pub fn Sample.has_pulse(self) -> Bool { not @exciters.is_empty() or @blockers > 0 }

// As many exciting pulses in a row as the junction needs. `first` and `last` are ticks, and
// `stragglers` are the exciting fibers that delivered in the last.
pub data Group { first: Int, last: Int, stragglers: List<Int> }

pub type Verdict =
  | fired(times: Int)
  | held_shut
  | resting
  | too_far_apart(closest: Group)
  | too_few(pulses: Int)

// `latest` has the ticks of the last few exciting pulses, and at most as many as make a group.
type Race { latest: List<Int> = [], closest: Group? = none }

// `samples` has one for each tick of the last six seconds. `busy_at` is the latest tick with a
// pulse or a firing.
pub type Round {
  pub readonly threshold: Threshold,
  pub readonly start: Int,
  pub readonly samples: List<Sample> = [],
  busy_at: Int,
  pub readonly was_tuned: Bool = false,
  firings: Int = 0,
  was_held_shut: Bool = false,
  was_reached: Bool = false,
  race: Race = Race {},
}

// A tuning ends the round, and changes nothing that it shows.
pub spec fn is_ended(before: Round?, after: Round?) -> Bool {
  match before {
    none => after is none
    some(round) => identical(after, some(Round { ..round, was_tuned: true }))
  }
}

pub fn Round.end_by_tuning(edit self) { @was_tuned = true }

// How a junction's latest round at one tick relates to that at the next. A round goes on until it's
// tuned or has been quiet for 360 ticks. It then stays as it is, until a pulse or a firing.
pub spec fn has_followed(before: Round?, sample: Sample, threshold: Int, after: Round?) -> Bool {
  is_busy = sample.exciters.size > 0 or sample.blockers > 0 or sample.has_fired
  if before is some(was) and not was.was_tuned and sample.tick - was.busy_at < 360 {
    after is some(round)
      and (round.threshold, round.start, round.was_tuned) == (was.threshold, was.start, false)
      and round.busy_at == (if is_busy { sample.tick } else { was.busy_at })
      and has_added(was, sample, round)
  } else if is_busy {
    after is some(round)
      and (round.threshold, round.start, round.was_tuned) == (threshold, sample.tick, false)
      and round.busy_at == sample.tick
      and tells(round, [sample])
  } else {
    identical(after, before)
  }
}

// Call this after each tick, with a junction's latest round and the threshold that it has now.
pub fn follow(edit latest: Round?, sample: Sample, threshold: Threshold) {
  claim has_followed(old latest, sample, threshold, latest)

  if latest is not some(round) or round.was_tuned or sample.tick - round.busy_at >= quiet_ticks {
    if not sample.has_pulse() and not sample.has_fired { return }
    latest = Round { threshold, start: sample.tick, busy_at: sample.tick }
  }

  if edit latest is some(round) { round.add(sample) }
}

fn Round.add(edit self, sample: Sample) {
  claim has_added(old self, sample, self)

  if sample.has_pulse() or sample.has_fired { @busy_at = sample.tick }
  if sample.has_fired { @firings += 1 }
  if sample.charge() >= @threshold {
    @was_reached = true
  } else if sample.recent_exciting >= @threshold {
    @was_held_shut = true
  }

  @race.add_volley(sample, @threshold)
  if @samples.size == charted_ticks { _ = @samples.remove(0) }
  @samples.push(sample)
}

fn Race.add_volley(edit self, sample: Sample, size: Threshold) {
  claim every times: Times {
    if has_timed(old self, times.all, size) {
      has_timed(self, times.all + exciting_ticks(sample), size)
    }
  }

  for k in 0..sample.exciters.size {
    invariant every times: Times {
      if has_timed(old self, times.all, size) {
        has_timed(self, times.all + exciting_ticks(sample)[..k], size)
      }
    }

    @add_pulse(sample, size)
  }
}

fn Race.add_pulse(edit self, sample: Sample, size: Threshold) {
  claim every times: Times {
    if has_timed(old self, times.all, size) { has_timed(self, times.all + [sample.tick], size) }
  }

  if @latest.size == size { _ = @latest.remove(0) }
  @latest.push(sample.tick)
  is_closer = @closest is not some(best) or sample.tick - @latest[0] <= best.last - best.first
  if @latest.size == size and is_closer {
    @closest = Group { first: @latest[0], last: sample.tick, stragglers: sample.exciters }
  }
}

pub fn Round.verdict(self) -> Verdict {
  claim every whole: List<Sample> {
    if tells(self, whole) { is_verdict_on(result, whole, @threshold) }
  }

  if @firings > 0 { return :fired(@firings) }
  if @was_held_shut { return :held_shut }
  if @was_reached { return :resting }
  if @race.closest is some(group) { :too_far_apart(group) } else { :too_few(@race.latest.size) }
}

// ## What a round has to tell
// `whole` has a sample for each tick of the round so far, which the code doesn't keep.

spec fn is_verdict_on(verdict: Verdict, whole: [Sample], threshold: Int) -> Bool {
  times = whole.flat_map(exciting_ticks)
  if whole.any(each => each.has_fired) {
    verdict is :fired(count) and count == whole.count(each => each.has_fired)
  } else if whole.any(each => is_held_shut(each, threshold)) {
    verdict is :held_shut
  } else if whole.any(each => is_reached(each, threshold)) {
    verdict is :resting
  } else if times.size >= threshold {
    verdict is :too_far_apart(group) and is_closest(group, times, threshold)
  } else {
    verdict is :too_few(count) and count == times.size
  }
}

spec fn is_reached(sample: Sample, threshold: Int) -> Bool {
  sample.recent_exciting - sample.recent_blocking >= threshold
}

spec fn is_held_shut(sample: Sample, threshold: Int) -> Bool {
  sample.recent_exciting >= threshold and not is_reached(sample, threshold)
}

spec fn exciting_ticks(sample: Sample) -> List<Int> { sample.exciters.map(_ => sample.tick) }

// It's `size` pulses in a row. None before it took less time, and all after it took more.
spec fn is_closest(group: Group, times: [Int], size: Int) -> Bool {
  any last in size - 1..times.size {
    times[last + 1 - size] == group.first
      and times[last] == group.last
      and every k in size - 1..times.size {
        times[k] - times[k + 1 - size] >= group.last - group.first + (if k > last { 1 } else { 0 })
      }
  }
}

// The tick of each exciting pulse. A round has no limit, so these may be more than a list holds.
spec data Times { all: List<Int> }

spec fn has_timed(race: Race, times: [Int], size: Threshold) -> Bool {
  race.latest == times[max(times.size - size, 0)..] and match race.closest {
    none => times.size < size
    some(group) => is_closest(group, times, size)
  }
}

// The chart has the last 720 ticks, and the summary is of them all.
spec fn tells(round: Round, whole: [Sample]) -> Bool {
  round.samples == whole[max(whole.size - 720, 0)..]
    and round.firings == whole.count(each => each.has_fired)
    and round.was_held_shut == whole.any(each => is_held_shut(each, round.threshold))
    and round.was_reached == whole.any(each => is_reached(each, round.threshold))
    and has_timed(round.race, whole.flat_map(exciting_ticks), round.threshold)
}

spec fn has_added(before: Round, sample: Sample, after: Round) -> Bool {
  every whole: List<Sample> {
    if tells(before, whole) { tells(after, whole + [sample]) }
  }
}
