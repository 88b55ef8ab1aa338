// Which junction is watched, and whether the world is paused. This only ever reads the nerves.
import ./nerves { Nerves }

// `until_pulse` runs until one reaches the watched junction, and then pauses.
pub type Pace = running | until_pulse | paused

pub type Watch { pub readonly junction: Size? = none, pub readonly pace: Pace = :running }
  claim @junction is not none or @pace != :until_pulse

pub fn Watch.new() -> Watch { Watch {} }

pub spec fn is_in_sight(watch: Watch, nerves: Nerves) -> Bool {
  watch.junction is not some(j) or j < nerves.sites.size and nerves.is_wired(j)
}

pub spec fn has_pulse_come(watch: Watch, nerves: Nerves) -> Bool {
  watch.pace == :until_pulse
    and watch.junction is some(j)
    and nerves.network.links.any(
      link => link.target is :excite(to) | :block(to)
        and to == j
        and link.fiber.delivered is not none
    )
}

pub fn Watch.move_to(edit self, junction: Size?) {
  if junction != @junction and @pace == :until_pulse { @pace = :running }
  @junction = junction
}

pub fn Watch.toggle_pause(edit self) {
  @pace = if @pace == :paused { :running } else { :paused }
}

pub fn Watch.run_until_pulse(edit self) {
  if @junction is not none { @pace = :until_pulse }
}

// Call this as soon as a fiber has gone, since the next junction to grow may take this one's place.
pub fn Watch.end_if_lost(edit self, nerves: Nerves) {
  if @junction is some(j) and not nerves.is_wired(j) { @move_to(none) }
}

// Call this after each tick.
pub fn Watch.follow(edit self, nerves: Nerves) {
  @end_if_lost(nerves)
  if @pace != :until_pulse { return }
  j = @junction else return
  for link in nerves.network.links {
    if link.fiber.delivered is none { continue }
    if link.target == :excite(j) or link.target == :block(j) { @pace = :paused }
  }
}

// The ids of the fibers to highlight, which came last when the pulses were too far apart.
pub fn Watch.stragglers(self, nerves: Nerves) -> List<Int> {
  latest = nerves.rounds[@junction else return []] else return []
  if latest.verdict() is :too_far_apart(closest) { closest.stragglers } else { [] }
}
