// The record of what has lately reached the brain.
import ./nerves { ticks_per_second }
import ./rules/network { Network, Sense }

pub const kept_ticks = 15 * ticks_per_second

// One pulse, which arrived at `tick` and was set off by a touch at `origin`.
pub data Mark { sense: Sense, tick: Int, origin: Int }

pub fn Mark.delay(self) -> Int { @tick - @origin }

// `marks` has the oldest first.
pub type Record { pub readonly marks: List<Mark> = [] }

pub fn Record.new() -> Record { Record {} }

// The pulses that reached the brain in the latest tick.
pub fn arrivals(network: Network) -> List<Mark> {
  network.links.filter_map(link => {
    :brain(sense) = link.target else return none
    Mark { sense, tick: network.now, origin: (try link.fiber.delivered).origin }
  })
}

pub fn Record.add(edit self, arrived: [Mark], now: Int) {
  @marks.extend(arrived)
  @marks.remove_range(0, @marks.partition_point(mark => mark.tick <= now - kept_ticks))
}
