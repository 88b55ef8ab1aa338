// One of the learner's taps, and what has come of its own pulses.
import shading { Vec2 }
import ../nerves { Nerves }
import ../rules/junction { window }
import ../rules/network { Network, Sense }
import ../skin { Contact }
import ./lineage { Lineage }

// `origin` is the tick in which its bump is felt. `delays` has how long each sense took to begin,
// and `last_seen` is the latest tick at which any of its pulses was traveling.
pub type Tap {
  at: Vec2,
  pub readonly origin: Int,
  pub readonly own: Lineage = Lineage(),
  pub readonly delays: Map<Sense, Int> = Map(),
  last_seen: Int,
}

pub fn Tap.new(at: Vec2, origin: Int) -> Tap { Tap { at, origin, last_seen: origin } }

// The ids of the links whose endings it stirred in the latest tick.
pub fn Tap.stirred(self, nerves: Nerves) -> List<Int> {
  if nerves.network.now == @origin { stirred_by_taps(nerves, [@at]) } else { [] }
}

pub fn stirred_by_taps(nerves: Nerves, places: [Vec2]) -> List<Int> {
  skin.stirred(nerves, places.map(at => Contact { at, is_bump: true }))
}

// Call this after each tick, with those of the links that it stirred whose pulses are to count.
pub fn Tap.follow(edit self, network: Network, stirred: [Int]) {
  @own.follow(network, stirred)
  for sense in Sense.all {
    if @own.is_felt(sense, network.now) and not @delays.has(sense) {
      @delays[sense] = network.now - @origin
    }
  }

  if @own.is_traveling() { @prolong(network.now) }
}

// Call this in a tick in which a pulse that matters to it is traveling.
pub fn Tap.prolong(edit self, now: Int) { @last_seen = now }

// A pulse can still fire a junction for a window after it arrives, so this waits for that to pass.
pub fn Tap.is_over(self, now: Int) -> Bool { now - @last_seen > window + 2 }
