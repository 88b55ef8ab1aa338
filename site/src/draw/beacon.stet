// The rings that show where a lesson begins.
import shading { Vec2, fract, rgb, sin, smoothstep, vec2 }
import ../anatomy
import ../course { Lesson }
import ../lessons
import ./lights { Ring }

const color = rgb(0.9, 0.85, 0.7)

pub fn add_rings(edit rings: List<Ring>, lesson: Lesson, now: Int) {
  if lesson == :stroke {
    // This one sets the pace, which is that of a pulse on a bare fiber.
    ticks = F32(now % 240)
    at = anatomy.up_the_arm((ticks - 40) / anatomy.stroke_ticks)
    rings.push(Ring {
      at,
      radius: 24,
      color: color * (smoothstep(0, 20, ticks) * smoothstep(220, 180, ticks)),
    })

    return
  }

  at = lessons.card(lesson).place
  for k in 0..2 {
    phase = F32((now + k * 110) % 220) / 220
    rings.push(Ring {
      at,
      radius: 52 - phase * 30,
      color: color * (0.6 * sin(phase * 3.14).powi(2)),
    })
  }
}
