// Follows one touch's own pulses through the network. A pulse's origin can't do that, since touches
// can share a tick, and a junction passes on only the latest.
import ../rules/fiber { Pulse }
import ../rules/junction { window }
import ../rules/network { Link, Network, Sense, Target }

// A pulse that the link with this id delivered.
pub data Arrival { link: Int, target: Target, tick: Int }

// `traveling` has the numbers of the touch's pulses by their link's id, with the leader first.
// `recent` has those that arrived within a window.
//
// A junction is one of the `carriers` from when the touch's own recent pulses, less all blocking
// ones, reach its threshold, until none of them is recent. What it fires meanwhile is the touch's.
// `relays` has the id of each link that has ever brought one of its pulses to a carrier.
pub type Lineage {
  traveling: Map<Int, List<Int>> = Map(),
  recent: List<Arrival> = [],
  carriers: Set<Size> = Set(),
  relays: Set<Int> = Set(),
}

pub fn Lineage.new() -> Lineage { Lineage {} }

// Call this after each tick, with the ids of the links whose endings the touch stirred in it.
pub fn Lineage.follow(edit self, network: Network, stirred: [Int]) {
  @recent.retain(arrival => network.now - arrival.tick < window)
  for link in network.links {
    if link.fiber.delivered is some(pulse) { @deliver(link, pulse, network.now) }
    if link.fiber.pulses.last() is some(pulse) and pulse.position == 0 {
      is_own = match link.source {
        :skin => stirred.has(link.id)
        :junction(j) => @carriers.has(j)
      }

      if is_own { @traveling.get_or_insert(link.id, []).push(pulse.number) }
    }
  }

  var carriers = Set<Size>()
  for j, count in @exciting() {
    heard = network.junctions[j]
    if @carriers.has(j) or count - heard.blocking() >= heard.threshold { carriers.add(j) }
  }

  @carriers = carriers
  for arrival in @recent {
    if arrival.target is :excite(j) and @carriers.has(j) { @relays.add(arrival.link) }
  }
}

fn Lineage.deliver(edit self, link: Link, pulse: Pulse, now: Int) {
  if edit @traveling.get(link.id) is some(numbers) and numbers.first() == pulse.number {
    _ = numbers.remove(0)
    @recent.push(Arrival { link: link.id, target: link.target, tick: now })
    if numbers.is_empty() { @traveling.swap_remove(link.id) }
  }
}

// How many of its exciting pulses are recent at each junction that has any.
pub fn Lineage.exciting(self) -> Map<Size, Int> {
  var counts = Map<Size, Int>()
  for arrival in @recent {
    if arrival.target is :excite(j) { counts.increment(j) }
  }

  counts
}

// Its blocking pulses that are recent at a junction.
pub fn Lineage.blocking(self, j: Size) -> List<Arrival> {
  @recent.filter(arrival => arrival.target == :block(j))
}

// Whether one of its pulses reached this area of the brain in the tick `now`.
pub fn Lineage.is_felt(self, sense: Sense, now: Int) -> Bool {
  @recent.any(arrival => arrival.tick == now and arrival.target == :brain(sense))
}

pub fn Lineage.is_traveling(self) -> Bool { not @traveling.is_empty() }

// Whether one of its pulses has just reached the brain from a loop that the touch has been round.
pub fn Lineage.is_felt_from_loop(self, network: Network) -> Bool {
  network.links.any(
    link => link.target is :brain(_)
      and link.source is :junction(j)
      and @recent.has(Arrival { link: link.id, target: link.target, tick: network.now })
      and @fed_by_loops(network).has(j)
  )
}

// The junctions that are on a loop of its relays or after one. They're what's left when those that
// no other junction excites have been taken away, over and over.
fn Lineage.fed_by_loops(self, network: Network) -> Set<Int> {
  var left = Set.of(List.filled_by(network.junctions.size, j => j))
  loop {
    var excited = Set<Int>()
    for link in network.links {
      if link.source is :junction(from) and left.has(from) and link.target is :excite(to) {
        if @relays.has(link.id) { excited.add(to) }
      }
    }

    if excited.size == left.size { return left }
    left = excited
  }
}
