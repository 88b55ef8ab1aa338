// The fibers at rest. A bare segment is a fine thread, and an insulated one is a bead of pearl.
import shading { Quad, Rgb, Rgba, Vec2, abs, saturate, smoothstep }
import ../curve
import ../nerves { Nerves }
import ./palette { color_of, pearl }

const bead_radius: F32 = 2.1
const thread_radius: F32 = 0.6

pub data Segment { from: Vec2, to: Vec2, color: Rgb, is_insulated: Bool }

pub fn segments(nerves: Nerves) -> List<Segment> {
  var all = List<Segment>()
  for link in nerves.network.links {
    route = nerves.route(link)
    color = color_of(route.kind)
    for k, is_insulated in link.fiber.insulation {
      all.push(Segment { from: route.path[k], to: route.path[k + 1], color, is_insulated })
    }
  }

  all
}

pub fn Segment.quad(self, pixel: F32) -> Quad { Quad.stroke(@from, @to, bead_radius + pixel) }

pub fn Segment.color_at(self, at: Vec2, pixel: F32) -> Rgba {
  thread = smoothstep(pixel, -pixel, curve.distance_to_line(at, @from, @to) - thread_radius)
  if not @is_insulated { return (@color * 0.55).with_alpha(thread) }

  // A bead is a little shorter than its segment, which leaves the gap that a pulse leaps to.
  distance = curve.distance_to_line(at, @from.mix(@to, 0.2), @to.mix(@from, 0.2))
  bead = smoothstep(pixel * 0.7, -pixel * 0.7, distance - bead_radius)
  roundness = 1 - saturate(distance / bead_radius).powi(2)
  (@color.mix(pearl, 0.1 + roundness * 0.15) * (0.06 + roundness * 0.36)).with_alpha(
    max(bead, thread * 0.7)
  )
}
