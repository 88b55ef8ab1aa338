// The record of what has lately reached the brain.
import ./rules/network { Network, Sense }
import ./ticks { ticks_per_second }

pub const record_ticks = 15 * ticks_per_second

// One pulse, which arrived at `tick` and was set off by a touch at `origin`.
pub data Mark { sense: Sense, tick: Int, origin: Int }

pub fn Mark.delay(self) -> Int { @tick - @origin }

// `marks` has the oldest first. `latest` has, for each sense, the first mark of the latest touch.
pub type Record { pub readonly marks: List<Mark> = [], latest: Map<Sense, Mark> = Map() }
  claim every later in 0..@marks.size {
    every earlier in 0..later { @marks[earlier].tick <= @marks[later].tick }
  }
  claim every mark in @marks { @latest.has(mark.sense) }

pub fn Record.new() -> Record { Record {} }

// Whether `marks` has just one mark for each pulse that reached the brain in the latest tick, with
// its sense and its origin.
pub spec fn are_arrivals(marks: [Mark], network: Network) -> Bool {
  marks.all(mark => mark.tick == network.now) and every sense: Sense {
    every origin: Int {
      marks.count(mark => mark.sense == sense and mark.origin == origin) == network.links.count(
        link => link.target == :brain(sense) and link.fiber.delivered?.origin == origin
      )
    }
  }
}

// The pulses that reached the brain in the latest tick.
pub fn arrivals(network: Network) -> List<Mark> {
  claim are_arrivals(result, network)

  // Nothing is felt before its touch.
  claim every mark in result { mark.origin < mark.tick }

  network.links.filter_map(link => {
    :brain(sense) = link.target else return none
    Mark { sense, tick: network.now, origin: (try link.fiber.delivered).origin }
  })
}

// A mark stays for fifteen seconds.
pub spec fn is_on_record(mark: Mark, now: Int) -> Bool { now - mark.tick < 15 * ticks_per_second }

pub fn Record.add(edit self, arrived: [Mark], now: Int) {
  proved require @marks.all(mark => mark.tick <= now) and arrived.all(mark => mark.tick == now)

  claim @marks == (old @marks).filter(mark => is_on_record(mark, now)) + arrived

  // A sense's latest mark is from the latest touch to be felt in it, and only a later touch
  // replaces it.
  claim every mark in arrived {
    @latest.get(mark.sense) is some(latest) and latest.origin >= mark.origin
  }

  claim every sense: Sense {
    before = (old @latest).get(sense)
    @latest.get(sense) == before
      or @latest.get(sense) is some(mark)
        and arrived.has(mark)
        and mark.sense == sense
        and (before is not some(earlier) or earlier.origin < mark.origin)
  }

  for mark in arrived {
    if @latest.get(mark.sense) is not some(latest) or mark.origin > latest.origin {
      @latest[mark.sense] = mark
    }
  }

  expired = @marks.partition_point(mark => mark.tick <= now - record_ticks)
  proof filter_none(@marks[..expired], mark => is_on_record(mark, now))
  @marks.remove_range(0, expired)
  @marks.extend(arrived)
}

// How long the latest touch to be felt in this sense took to begin arriving.
pub fn Record.latest_delay(self, sense: Sense) -> Int? {
  // A lane has a time just while it has a mark.
  claim (result is not none) == any mark in @marks { mark.sense == sense }
  claim result is none or result == @latest.get(sense)?.delay()

  if @marks.any(mark => mark.sense == sense) { @latest.get(sense)?.delay() } else { none }
}
