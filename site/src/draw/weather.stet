// Raindrops are fine streaks, and a hailstone is a bright bead with a tail.
import shading { rgb, smoothstep, vec2 }
import ../rain { Rain, fall_ticks }
import ./lights { Glow, spot }

// How far a drop falls in a tick.
const velocity = vec2(-1.3, 6.5)

pub fn add_glows(edit glows: List<Glow>, rain: Rain, now: Int) {
  for drop in rain.drops {
    left = F32(drop.lands - now)
    at = drop.to - velocity * left
    appearing = smoothstep(fall_ticks, fall_ticks * 0.6, left)
    color = match drop.contact {
      none => rgb(0.03, 0.06, 0.16) * (appearing * smoothstep(0, 25, left))
      some(contact) if contact.is_bump => rgb(1, 0.8, 0.7) * appearing
      some(_) => rgb(0.12, 0.26, 0.55) * appearing
    }

    glows.push(Glow { from: at, to: at - velocity * 3, radius: 0.9, color })
    glows.push(Glow { from: at, to: at - velocity * 8, radius: 0.8, color: color * 0.35 })
    if drop.contact?.is_bump == true { glows.push(spot(at, 5, color * 5)) }
  }
}
