// What reaches the brain washes back over the whole figure, as a wave of color from the head.
import shading { Rgb, Vec2, black, exp, fract, vec2 }
import ../record { Record }
import ./palette { color_of_sense }

const head = vec2(1060, 130)

// The wave is worked out for a series of rings round the head, and moves out by one in each tick.
const ring_count = 128
const ring_width: F32 = 10
const fade_ticks = 26

// Touch is so common that it hardly shows, or it would drown the others.
pub fn rings(record: Record, now: Int) -> List<Rgb> {
  var arrivals = List.filled(ring_count + 5 * fade_ticks, black)
  for mark in record.marks {
    strength: F32 = if mark.sense == :touch { 0.03 } else { 0.8 }
    if now - mark.tick < arrivals.size {
      arrivals[now - mark.tick] += color_of_sense(mark.sense) * strength
    }
  }

  // Going from the oldest to the newest, each arrival swells quickly and fades slowly.
  var glow = black, swell = black
  for edit light in reverse arrivals {
    glow = glow * exp(-1 / F32(fade_ticks)) + light
    swell = swell.mix(glow, 0.14)
    light = swell / (1 + (swell.r + swell.g + swell.b) * 0.4)
  }

  arrivals[..=ring_count].list()
}

pub fn color_at(rings: [Rgb], at: Vec2) -> Rgb {
  place = (at - head).length() / ring_width
  ring = place.to_int_clamped(0, ring_count - 1)
  rings[ring].mix(rings[ring + 1], fract(place))
}
