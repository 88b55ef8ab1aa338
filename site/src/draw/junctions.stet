// A junction is a ring with an arc for each pulse that it needs. Recent pulses light the arcs, and
// blocking ones close a violet iris over it.
import math { tau }
import shading { Quad, Rgb, Rgba, Vec2, abs, exp, fract, rgb, saturate, sin, smoothstep, white }
import ../nerves { Nerves }
import ./lights { Glow, Ring, spot }
import ./palette { color_of }

const radius: F32 = 13

// `charge` is the recent pulses less the blocking ones, and `shut` is the blocking ones alone.
pub data Dial { at: Vec2, color: Rgb, threshold: F32, charge: F32, shut: F32, flash: F32 }

pub fn dials(nerves: Nerves) -> List<Dial> {
  var all = List<Dial>()
  for j, junction in nerves.network.junctions {
    if not nerves.is_wired(j) { continue }
    all.push(Dial {
      at: nerves.sites[j].at,
      color: color_of(nerves.sites[j].kind),
      threshold: F32(junction.threshold),
      charge: F32(junction.exciting() - junction.blocking()),
      shut: F32(junction.blocking()),
      flash: junction.last_fired.map(ago => exp(F32(ago) / -12)) else 0,
    })
  }

  all
}

pub fn Dial.add_lights(self, edit glows: List<Glow>, edit rings: List<Ring>) {
  if @shut > 0 { glows.push(spot(@at, 22, color_of(:blocker) * 0.3)) }
  if @flash < 0.01 { return }
  glows.push(spot(@at, 15, @color * (@flash * 1.2)))
  rings.push(Ring { at: @at, radius: radius + (1 - @flash) * 26, color: @color * @flash })
}

pub fn Dial.quad(self, pixel: F32) -> Quad { Quad.square(@at, radius + 6 + pixel) }

pub fn Dial.color_at(self, at: Vec2, pixel: F32) -> Rgba {
  (offset, soft) = (at - @at, pixel * 0.7)
  distance = offset.length()

  // The arcs run clockwise from the top, and `turn` counts them.
  angle = if distance > 0.001 { offset.x.atan2(-offset.y) } else { 0 }
  turn = fract(angle / tau) * @threshold
  from_gap = (0.5 - abs(fract(turn) - 0.5)) * tau * distance / @threshold
  arc = smoothstep(soft, -soft, abs(distance - radius + 2) - 1.7)
    * (if @threshold > 1 { smoothstep(-soft, soft, from_gap - 1.6) } else { 1 })
  arc_color = @color * (if turn < @charge { 4 } else { 0.4 })
  core = smoothstep(soft, -soft, distance - 3 - @flash * 3)
  core_color = @color * 0.5 + @color.mix(white, 0.3) * (@flash * 8)
  open = rgb(0.002, 0.003, 0.012).mix(arc_color, arc).mix(core_color, core)

  blades = 0.65 + 0.35 * sin(angle * 6 + distance * 0.6)
  iris = smoothstep(soft, -soft, abs(distance - radius - 4) - 1)
    + smoothstep(soft, -soft, distance - radius + 5) * blades
  shut = iris * saturate(@shut)
  open.mix(color_of(:blocker) * 1.8, shut)
    .with_alpha(max(smoothstep(soft, -soft, distance - radius - 1), shut))
}
