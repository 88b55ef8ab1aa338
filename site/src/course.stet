// Watches what the learner does, and says which lessons have been met.
import shading { Vec2 }
import ./anatomy { knee, numb_hand, toe }
import ./lineage { Lineage }
import ./nerves { Nerves, ticks_per_second }
import ./record { Mark }
import ./rules/junction { window }
import ./rules/network { Network, Sense }
import ./skin { Contact }
import ./stroke { Stroke }

pub type Lesson = stub | rub | hurry | chord | stroke | wake | echo

// One of the learner's bumps, and what has come of it. `delays` has how long each sense took to
// begin, and `last_seen` is the latest tick at which any of its pulses was traveling. A gate mixes
// the aches of several bumps, so once this one has met a shut gate, every ache counts as its own.
type Trial {
  at: Vec2,
  origin: Int,
  last_seen: Int,
  own: Lineage = Lineage(),
  delays: Map<Sense, Int> = Map(),
  met_shut_gate: Bool = false,
  has_gate_leaked: Bool = false,
}

fn Trial.is_near(self, place: Vec2) -> Bool { (@at - place).length() < 100 }

// A pulse can still fire a junction for a window after it arrives, so this waits for that to pass.
fn Trial.is_over(self, now: Int) -> Bool { now - @last_seen > window + 2 }

// A learner may go on tapping while an earlier bump is on its way, so a few taps and a few rubs are
// followed at once. Taps that are felt together count as one.
const max_touches = 8

// One press that has rubbed. It went down after the tick `since`, and last rubbed in `until`.
type Rub { since: Int, until: Int = 0, stroke: Stroke = Stroke() }

// `trials` and `rubs` have the oldest first.
pub type Course {
  pub readonly met: Set<Lesson> = Set(),
  trials: List<Trial> = [],
  rubs: List<Rub> = [],
}

pub fn Course.new(take met: Set<Lesson> = Set()) -> Course { Course { met } }

pub fn Course.note_bump(edit self, at: Vec2, origin: Int) {
  @trials.push(Trial { at, origin, last_seen: origin })
  if Set.of(@trials.map(trial => trial.origin)).size > max_touches {
    oldest = @trials[0].origin
    @trials.retain(trial => trial.origin != oldest)
  }
}

// Call this before each tick in which a press rubs.
pub fn Course.note_rub(edit self, nerves: Nerves, at: Vec2, since: Int) {
  if @rubs.last()?.since != since { @rubs.push(Rub { since }) }
  if @rubs.size > max_touches { _ = @rubs.remove(0) }
  edit rub = @rubs[@rubs.size - 1]
  rub.until = nerves.network.now + 1
  rub.stroke.move_to(nerves, at)
}

// Call this after each tick, with the pulses that reached the brain in it.
pub fn Course.watch(edit self, nerves: Nerves, arrived: [Mark]) {
  now = nerves.network.now
  for edit trial in @trials { trial.follow(nerves, arrived) }
  for lesson in Lesson.all {
    if not @met.has(lesson) and @is_met(lesson, nerves, arrived) { @met.add(lesson) }
  }

  @trials.retain(trial => not trial.is_over(now))
}

fn Trial.follow(edit self, nerves: Nerves, arrived: [Mark]) {
  network = nerves.network
  @own.follow(network, if network.now == @origin { @stirred(nerves) } else { [] })
  for sense in Sense.all {
    if @own.is_felt(sense, network.now) and not @delays.has(sense) {
      @delays[sense] = network.now - @origin
    }
  }

  if @met_shut_gate and arrived.any(mark => mark.sense == :ache) { @has_gate_leaked = true }
  if @own.is_traveling() or (@met_shut_gate and is_ache_traveling(nerves)) {
    @last_seen = network.now
  }

  for j, _ in @own.exciting() {
    if nerves.sites[j].kind == :ache and network.junctions[j].blocking() > 0 {
      @met_shut_gate = true
    }
  }
}

fn Trial.stirred(self, nerves: Nerves) -> List<Int> {
  skin.stirred(nerves, [Contact { at: @at, is_bump: true }])
}

fn is_ache_traveling(nerves: Nerves) -> Bool {
  nerves.network.links.any(
    link => not link.fiber.pulses.is_empty() and nerves.route(link).kind == :ache
  )
}

fn Trial.has_bump_won(self) -> Bool {
  @delays.get(:touch) is some(bump) and @delays.get(:ache) is some(ache) and bump < ache
}

fn Course.is_met(self, lesson: Lesson, nerves: Nerves, arrived: [Mark]) -> Bool {
  match lesson {
    :stub => @trials.any(trial => trial.is_near(toe) and trial.has_bump_won())
    :rub => @trials.any(trial => @has_soothed(trial, nerves.network.now))
    :hurry => @delay(toe, :ache) is some(ticks) and ticks < 3 * ticks_per_second
    :chord => @delay(knee, :chord) is not none and is_dead_heat(knee_times(nerves))
    :stroke => arrived.any(mark => mark.sense == :stroke and @has_stroked(mark.origin))
    :wake => Sense.all.any(sense => @delay(numb_hand, sense) is not none)
    :echo => has_echoed(nerves.network)
  }
}

// The least time that a bump near this place has taken to be felt in a sense.
fn Course.delay(self, place: Vec2, sense: Sense) -> Int? {
  @trials
    .filter_map(trial => if trial.is_near(place) { trial.delays.get(sense) } else { none })
    .min()
}

fn Course.has_soothed(self, trial: Trial, now: Int) -> Bool {
  was_rubbed = @rubs.any(rub => rub.until > trial.origin)
  has_ached = trial.delays.has(:ache) or trial.has_gate_leaked
  trial.is_over(now) and was_rubbed and trial.met_shut_gate and not has_ached
}

// A raindrop can share its origin with a rub, so the rub has to be a stroke by itself too.
fn Course.has_stroked(self, origin: Int) -> Bool {
  @rubs.any(rub => rub.since < origin <= rub.until and rub.stroke.is_earned())
}

// Whether a touch that's ten seconds old has just reached the brain from a loop.
fn has_echoed(network: Network) -> Bool {
  network.links.any(
    link => link.target is :brain(_)
      and link.fiber.delivered is some(pulse)
      and network.now - pulse.origin >= 10 * ticks_per_second
      and link.source is :junction(j)
      and fed_by_loops(network).has(j)
  )
}

// The junctions that are on a loop or after one. They're what's left when those that no other
// junction excites have been taken away, over and over.
fn fed_by_loops(network: Network) -> Set<Int> {
  var left = Set.of(List.filled_by(network.junctions.size, j => j))
  loop {
    var excited = Set<Int>()
    for link in network.links {
      if link.source is :junction(from) and left.has(from) and link.target is :excite(to) {
        excited.add(to)
      }
    }

    if excited.size == left.size { return left }
    left = excited
  }
}

// How long each fiber takes from the knee to its junction.
pub fn knee_times(nerves: Nerves) -> List<Int> {
  nerves.network.links
    .filter(link => link.source is :skin and not link.is_cut and nerves.route(link).kind == :chord)
    .map(link => link.fiber.travel_ticks())
}

pub fn is_dead_heat(times: [Int]) -> Bool {
  times.size == 3 and times.all(a => times.all(b => a - b < window))
}
