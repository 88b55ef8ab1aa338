// The fibers. A bare segment is a fine thread, and an insulated one is a bead of pearl. Both go on
// glowing for a moment after a pulse has passed.
import shading { Quad, Rgb, Rgba, Vec2, exp, mix, saturate, smoothstep }
import ../curve
import ../nerves { Nerves }
import ../route { segment_length }
import ./palette { color_of, pearl }

const thread_radius: F32 = 0.5

// `ages` are the ticks since a pulse passed `from` and `to`. A bare segment's `bead_radius`
// is 0.
pub data Segment { from: Vec2, to: Vec2, ages: (F32, F32), color: Rgb, bead_radius: F32 }

// `highlighted` has the ids of the fibers that shine white.
pub fn segments(nerves: Nerves, highlighted: [Int]) -> List<Segment> {
  var all = List<Segment>()
  now = nerves.network.now
  for link in nerves.network.links {
    route = nerves.route(link)
    hue = if highlighted.has(link.id) { pearl * 5 } else { color_of(route.kind) }
    color = hue * (if link.is_cut { 0.2 } else { 1 })

    // Touch fibers lie in tight bundles, and need slimmer beads.
    plumpness: F32 = if route.kind == :touch { 2.1 } else { 3.3 }
    for k, is_insulated in link.fiber.insulation {
      ages = (F32(now - route.lit_at[k]), F32(now - route.lit_at[k + 1]))
      bead_radius = if is_insulated { plumpness } else { 0 }
      all.push(Segment { from: route.path[k], to: route.path[k + 1], ages, color, bead_radius })
    }
  }

  all
}

pub fn Segment.quad(self, pixel: F32) -> Quad {
  Quad.stroke(@from, @to, max(@bead_radius, thread_radius) + pixel)
}

pub fn Segment.color_at(self, at: Vec2, pixel: F32) -> Rgba {
  along = saturate((at - @from).length() / max((@to - @from).length(), 0.01))
  light = @color * mix(afterglow(@ages.0), afterglow(@ages.1), along)
  thread = smoothstep(pixel, -pixel, curve.distance_to_line(at, @from, @to) - thread_radius)
  if @bead_radius == 0 { return (@color * 0.4 + light * 2).with_alpha(thread) }

  // A bead is a little shorter than its segment, which leaves the gap that a pulse leaps to.
  inset = @bead_radius / segment_length
  distance = curve.distance_to_line(at, @from.mix(@to, inset), @to.mix(@from, inset))
  bead = smoothstep(pixel * 0.7, -pixel * 0.7, distance - @bead_radius)
  roundness = 1 - saturate(distance / @bead_radius).powi(2)
  sheen = @color * (0.04 + roundness * 0.16) + pearl * (roundness * @bead_radius / 4.2).powi(4)
  (sheen + light * (0.2 + roundness * 0.8)).with_alpha(max(bead, thread * 0.7))
}

// A flash that fades quickly, and a fainter trace that lingers.
fn afterglow(age: F32) -> F32 { 3 * exp(-age / 7) + 0.45 * exp(-age / 50) }
