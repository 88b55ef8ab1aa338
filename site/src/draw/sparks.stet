// The showers of sparks. They have no state, since the time of a pulse says where its sparks are.
import math { tau }
import shading { Rgb, Vec2, direction, exp, random, sin, smoothstep, vec2, white }
import ../nerves { Nerves, brain_area }
import ../record { Record }
import ./lights { Glow, spot }
import ./palette { color_of, color_of_sense }

const life_ticks = 150
const most_from_brain = 2000

// A passing pulse throws a spark from about one point in three.
pub fn add_from_fibers(edit glows: List<Glow>, nerves: Nerves) {
  for link in nerves.network.links {
    route = nerves.route(link)
    for k, tick in route.lit_at {
      age = nerves.network.now - tick
      if age >= life_ticks { continue }
      seed = (tick * 211 + link.id) * 1009 + k * 3
      if random(seed) < 0.33 {
        glows.push(spark(route.path[k], 46, vec2(-0.08, -0.16), color_of(route.kind), age, seed))
      }
    }
  }
}

// A chord or a stroke is harder to come by than a touch, so it throws many more.
pub fn add_from_brain(edit glows: List<Glow>, record: Record, now: Int) {
  limit = glows.size + most_from_brain
  for mark in reverse record.marks {
    if now - mark.tick >= life_ticks or glows.size > limit { return }
    (count, spread) = if mark.sense is :chord | :stroke { (170, 300) } else { (3, 170) }
    color = color_of_sense(mark.sense) * 1.5
    for k in 0..count {
      seed = mark.tick * 1009 + k * 3
      from = brain_area(mark.sense) - vec2(0, 30)
      glows.push(spark(from, F32(spread), vec2(-0.3, 0), color, now - mark.tick, seed))
    }
  }
}

// It flies out by as much as `spread`, slows, and twinkles as it drifts away.
fn spark(from: Vec2, spread: F32, drift: Vec2, color: Rgb, ticks: Int, seed: Int) -> Glow {
  (age, power) = (F32(ticks), random(seed + 1))
  flight = direction(random(seed + 2) * tau) * (spread * power * (1 - exp(age / -45)))
  twinkle = 1.3 + sin(age * 0.2 + power * 90)
  fade = smoothstep(life_ticks * (0.5 + power * 0.5), 0, age).powi(2)
  spot(from + flight + drift * age, 1.3, color.mix(white, 0.08) * (2.2 * twinkle * fade))
}
