// The record of what has lately reached the brain.
import ./nerves { ticks_per_second }
import ./rules/network { Network, Sense }

pub const kept_ticks = 15 * ticks_per_second

// One pulse, which arrived at `tick` and was set off by a touch at `origin`.
pub data Mark { sense: Sense, tick: Int, origin: Int }

pub fn Mark.delay(self) -> Int { @tick - @origin }

// `marks` has the oldest first. `latest` has, for each sense, the first mark of the latest touch.
pub type Record { pub readonly marks: List<Mark> = [], latest: Map<Sense, Mark> = Map() }

pub fn Record.new() -> Record { Record {} }

// The pulses that reached the brain in the latest tick.
pub fn arrivals(network: Network) -> List<Mark> {
  network.links.filter_map(link => {
    :brain(sense) = link.target else return none
    Mark { sense, tick: network.now, origin: (try link.fiber.delivered).origin }
  })
}

pub fn Record.add(edit self, arrived: [Mark], now: Int) {
  for mark in arrived {
    if mark.origin > (@latest.get(mark.sense)?.origin else -1) { @latest[mark.sense] = mark }
  }

  @marks.extend(arrived)
  @marks.remove_range(0, @marks.partition_point(mark => mark.tick <= now - kept_ticks))
}

// How long the latest touch to be felt in this sense took to begin arriving.
pub fn Record.latest_delay(self, sense: Sense) -> Int? { (try @latest.get(sense)).delay() }
