// The weather, which touches the figure while nobody else does. Each spell begins with a hailstone
// on the toe, and goes on to a shower that sweeps across the body, and a trickle up the arm.
import shading { Vec2, mix, random, sin, vec2 }
import ./anatomy { knee, stroke_ticks, toe }
import ./figure { world_size }
import ./nerves { Nerves }
import ./skin { Contact }
import ./ticks { ticks_per_second }

pub const fall_ticks = 110
const spell_ticks = 26 * ticks_per_second
const shower_starts = 4 * ticks_per_second
const shower_ticks = 16 * ticks_per_second
const trickle_starts = 21 * ticks_per_second

// A drop that has no `contact` misses the figure.
pub data Drop { to: Vec2, lands: Int, contact: Contact? }

// `clock` counts the ticks for which it has rained.
pub type Rain { pub readonly drops: List<Drop> = [], clock: Int = 0 }

pub fn Rain.new() -> Rain { Rain {} }

// Returns the contacts of the drops that land now.
pub fn Rain.land(edit self, now: Int) -> List<Contact> {
  landed = @drops.filter(drop => drop.lands <= now).filter_map(drop => drop.contact)
  @drops.retain(drop => drop.lands > now)
  landed
}

pub fn Rain.fall(edit self, nerves: Nerves) {
  lands = nerves.network.now + fall_ticks
  for contact in hits(@clock, nerves) { @drops.push(Drop { to: contact.at, lands, contact }) }
  if random(@clock * 5) < 0.05 + 0.5 * heaviness(@clock) {
    to = vec2(random(@clock * 5 + 1) * 1.3 - 0.15, 0.55 + random(@clock * 5 + 2) * 0.6) * world_size
    @drops.push(Drop { to, lands, contact: none })
  }

  @clock += 1
}

// How far through its shower a spell is, which is from 0 to 1 while the shower lasts.
fn progress(clock: Int) -> F32 { F32(clock % spell_ticks - shower_starts) / shower_ticks }

fn heaviness(clock: Int) -> F32 {
  if 0 < progress(clock) < 1 { sin(progress(clock) * 3.14) } else { 0 }
}

fn hits(clock: Int, nerves: Nerves) -> List<Contact> {
  (spell, tick) = (clock / spell_ticks, clock % spell_ticks)
  var contacts = List<Contact>()
  if tick == 0 { contacts.push(Contact { at: toe, is_bump: true }) }

  // More hail falls in the shower, where the rain nearby may block its ache.
  targets = [vec2(1530, 258), knee, toe, vec2(1186, 196), vec2(430, 708)]
  if tick % 410 == 0 and heaviness(clock) > 0 {
    contacts.push(Contact { at: targets[(clock / 410 + spell) % targets.size], is_bump: true })
  }

  if random(clock * 5 + 3) < 0.11 * heaviness(clock)
      and ending_in_shower(clock, nerves) is some(at) {
    contacts.push(Contact { at, is_bump: false })
  }

  since = tick - trickle_starts
  if 0 <= since <= stroke_ticks and since % 22 == 0 {
    contacts.push(Contact { at: anatomy.up_the_arm(F32(since) / stroke_ticks), is_bump: false })
  }

  contacts
}

// The shower crosses the world, one way in one spell and back in the next.
fn ending_in_shower(clock: Int, nerves: Nerves) -> Vec2? {
  across = if clock / spell_ticks % 2 == 0 { 1 - progress(clock) } else { progress(clock) }
  middle = mix(0, world_size.x, across)
  endings = nerves.network.links
    .filter(link => link.source is :skin)
    .map(link => nerves.route(link).path[0])
    .filter(at => (at.x - middle).abs() < 620)
  try endings.get((random(clock * 5 + 4) * F32(endings.size)).to_int_clamped())
}
