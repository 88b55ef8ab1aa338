// Watches what the learner does, and says which lessons have been met.
import shading { Vec2 }
import ./anatomy { knee, numb_fingers, numb_hand, toe }
import ./lineage { Lineage }
import ./nerves { Nerves, ticks_per_second }
import ./record { Mark }
import ./rules/junction { window }
import ./rules/network { Network, Sense }
import ./skin { Contact }
import ./stroke { Stroke }

pub type Lesson = stub | rub | hurry | chord | stroke | wake | echo

// One of the learner's bumps, `at` or near a lesson's `place`, and what has come of it. `delays`
// has how long each sense took to begin, and `last_seen` is the latest tick at which any of its
// pulses was traveling.
//
// If it's on the toe, `rubs` follows all the rubbing since, and `was_rubbed` is set once its ache
// has met their blocking pulses at a gate. A gate mixes the aches of several bumps, so from then on
// every ache counts as its own.
type Trial {
  place: Vec2,
  at: Vec2,
  origin: Int,
  last_seen: Int,
  own: Lineage = Lineage(),
  delays: Map<Sense, Int> = Map(),
  rubs: Lineage = Lineage(),
  was_rubbed: Bool = false,
  has_rub_failed: Bool = false,
}

// A pulse can still fire a junction for a window after it arrives, so this waits for that to pass.
fn Trial.is_over(self, now: Int) -> Bool { now - @last_seen > window + 2 }

// A learner may go on tapping while an earlier bump is on its way, so this many are followed at
// each place that a lesson asks for.
const max_taps = 8

// `rubbed` has the endings that a rub stirs in the coming tick. `stroke` is the latest press to
// rub, and `stroked` has the first and last ticks of the latest that was a stroke up the arm.
pub type Course {
  pub readonly met: Set<Lesson> = Set(),
  trials: List<Trial> = [],
  rubbed: List<Int> = [],
  stroke: Stroke = Stroke(0),
  stroked: (Int, Int)? = none,
}

pub fn Course.new(take met: Set<Lesson> = Set()) -> Course { Course { met } }

pub fn Course.note_bump(edit self, at: Vec2, origin: Int) {
  place = [toe, knee, numb_hand].first_where(each => (at - each).length() < 100) else return
  @trials.push(Trial { place, at, origin, last_seen: origin })
  if @trials.count(trial => trial.place == place) > max_taps
      and @trials.find_where(trial => trial.place == place) is some(oldest) {
    _ = @trials.remove(oldest)
  }
}

// Call this before each tick in which a press rubs. It's known by the tick `since`, after which it
// went down.
pub fn Course.note_rub(edit self, nerves: Nerves, at: Vec2, since: Int) {
  @rubbed = skin.stirred(nerves, [Contact { at, is_bump: false }])
  if @stroke.since != since { @stroke = Stroke(since) }
  @stroke.move_to(nerves, at)
  if @stroke.is_earned() { @stroked = (since + 1, nerves.network.now + 1) }
}

// Call this after each tick, with the pulses that reached the brain in it.
pub fn Course.watch(edit self, nerves: Nerves, arrived: [Mark]) {
  now = nerves.network.now
  for edit trial in @trials {
    trial.follow(nerves)
    if trial.place == toe { trial.follow_rubs(nerves, @rubbed, arrived) }
  }

  @rubbed.clear()
  for lesson in Lesson.all {
    if not @met.has(lesson) and @is_met(lesson, nerves, arrived) { @met.add(lesson) }
  }

  @trials.retain(trial => not trial.is_over(now))
}

fn Trial.follow(edit self, nerves: Nerves) {
  network = nerves.network
  @own.follow(network, if network.now == @origin { @stirred(nerves) } else { [] })
  for sense in Sense.all {
    if @own.is_felt(sense, network.now) and not @delays.has(sense) {
      @delays[sense] = network.now - @origin
    }
  }

  if @own.is_traveling() or (@was_rubbed and is_ache_traveling(nerves)) { @last_seen = network.now }
}

// Its own bump may help a rub to hold the gate shut, but no other touch may.
fn Trial.follow_rubs(edit self, nerves: Nerves, rubbed: [Int], arrived: [Mark]) {
  @rubs.follow(nerves.network, rubbed)
  if @was_rubbed and arrived.any(mark => mark.sense == :ache) { @has_rub_failed = true }
  for j, aches in @own.exciting() {
    if nerves.sites[j].kind != :ache { continue }
    if not @rubs.blocking(j).is_empty() { @was_rubbed = true }

    // A pulse may belong to both, and counts once.
    blocking = Set.of(@rubs.blocking(j) + @own.blocking(j)).size
    if aches - blocking >= nerves.network.junctions[j].threshold { @has_rub_failed = true }
  }
}

fn Trial.is_soothed(self, now: Int) -> Bool {
  @is_over(now) and @was_rubbed and not @has_rub_failed and not @delays.has(:ache)
}

// A tap by the numb hand counts only at the endings that its palm or its fingers would stir.
fn Trial.stirred(self, nerves: Nerves) -> List<Int> {
  ids = stirred_by_taps(nerves, [@at])
  if @place != numb_hand { return ids }
  stirred_by_taps(nerves, [numb_hand, numb_fingers]).filter(id => ids.has(id))
}

fn stirred_by_taps(nerves: Nerves, places: [Vec2]) -> List<Int> {
  skin.stirred(nerves, places.map(at => Contact { at, is_bump: true }))
}

fn is_ache_traveling(nerves: Nerves) -> Bool {
  nerves.network.links.any(
    link => not link.fiber.pulses.is_empty() and nerves.route(link).kind == :ache
  )
}

fn Trial.has_bump_won(self) -> Bool {
  @delays.get(:touch) is some(bump) and @delays.get(:ache) is some(ache) and bump < ache
}

fn Trial.has_echoed(self, network: Network) -> Bool {
  network.now - @origin >= 10 * ticks_per_second and @own.is_felt_from_loop(network)
}

fn Course.is_met(self, lesson: Lesson, nerves: Nerves, arrived: [Mark]) -> Bool {
  match lesson {
    :stub => @trials.any(trial => trial.place == toe and trial.has_bump_won())
    :rub => @trials.any(trial => trial.is_soothed(nerves.network.now))
    :hurry => @delay(toe, :ache) is some(ticks) and ticks < 3 * ticks_per_second
    :chord => @delay(knee, :chord) is not none and is_dead_heat(knee_times(nerves))
    :stroke => arrived.any(mark => mark.sense == :stroke and @has_stroked(mark.origin))
    :wake => Sense.all.any(sense => @delay(numb_hand, sense) is not none)
    :echo => @trials.any(trial => trial.place == numb_hand and trial.has_echoed(nerves.network))
  }
}

// The least time that a bump near this place has taken to be felt in a sense.
fn Course.delay(self, place: Vec2, sense: Sense) -> Int? {
  @trials
    .filter_map(trial => if trial.place == place { trial.delays.get(sense) } else { none })
    .min()
}

// A raindrop can share its origin with a rub, so the rub has to be a stroke by itself too.
fn Course.has_stroked(self, origin: Int) -> Bool {
  @stroked is some((first, last)) and first <= origin <= last
}

// How long each fiber takes from the knee to its junction.
pub fn knee_times(nerves: Nerves) -> List<Int> {
  nerves.network.links
    .filter(link => link.source is :skin and not link.is_cut and nerves.route(link).kind == :chord)
    .map(link => link.fiber.travel_ticks())
}

pub fn is_dead_heat(times: [Int]) -> Bool {
  times.size == 3 and times.all(a => times.all(b => a - b < window))
}
