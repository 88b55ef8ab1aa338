// The lessons that begin with a tap on the toe.
import ../nerves { Nerves }
import ../record { Mark }
import ../ticks { ticks_per_second }
import ./lineage { Lineage }
import ./taps { Tap }

// ## Lesson 1: Stub the toe

pub fn has_bump_won(tap: Tap) -> Bool {
  tap.delays.get(:touch) is some(bump) and tap.delays.get(:ache) is some(ache) and bump < ache
}

// ## Lesson 2: Rub it better

// A tap, with all the `rubs` since. `was_rubbed` is set once its ache has met their blocking pulses
// at a gate. A gate mixes the aches of several bumps, so from then on every ache counts as its own.
pub type ToeTap {
  pub readonly tap: Tap,
  rubs: Lineage = Lineage(),
  was_rubbed: Bool = false,
  has_rub_failed: Bool = false,
}

pub fn ToeTap.new(take tap: Tap) -> ToeTap { ToeTap { tap } }

pub fn ToeTap.is_soothed(self, now: Int) -> Bool {
  @tap.is_over(now) and @was_rubbed and not @has_rub_failed and not @tap.delays.has(:ache)
}

// Call this after each tick, with the links that a rub stirred in it and what reached the brain.
pub fn ToeTap.follow(edit self, nerves: Nerves, rubbed: [Int], arrived: [Mark]) {
  @tap.follow(nerves.network, @tap.stirred(nerves))
  @rubs.follow(nerves.network, rubbed)
  if @was_rubbed {
    if is_ache_traveling(nerves) { @tap.prolong(nerves.network.now) }
    if arrived.any(mark => mark.sense == :ache) { @has_rub_failed = true }
  }

  @judge_gates(nerves)
}

// Its own bump may help a rub to hold a gate shut, but no other touch may.
fn ToeTap.judge_gates(edit self, nerves: Nerves) {
  for j, aches in @tap.own.exciting() {
    if nerves.sites[j].kind != :ache { continue }
    if not @rubs.blocking(j).is_empty() { @was_rubbed = true }

    // A pulse may belong to both, and counts once.
    blocking = Set.of(@rubs.blocking(j) + @tap.own.blocking(j)).size
    if aches - blocking >= nerves.network.junctions[j].threshold { @has_rub_failed = true }
  }
}

fn is_ache_traveling(nerves: Nerves) -> Bool {
  nerves.network.links.any(
    link => not link.fiber.pulses.is_empty() and nerves.route(link).kind == :ache
  )
}

// ## Lesson 3: Hurry the ache

pub fn was_ache_quick(tap: Tap) -> Bool {
  tap.delays.get(:ache) is some(ticks) and ticks < 3 * ticks_per_second
}
