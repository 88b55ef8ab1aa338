// What marks the junction that's watched.
import math { tau }
import shading { direction, rgb }
import ../world { World }
import ./lights { Glow, Ring }

const mark_color = rgb(1, 1, 1)

pub fn add_lights(edit glows: List<Glow>, edit rings: List<Ring>, world: World) {
  at = world.nerves.sites[world.watch.junction else return].at
  rings.push(Ring { at, radius: 26, color: mark_color })
  for k in 0..4 {
    way = direction((F32(k) + 0.5) * tau / 4)
    glows.push(Glow { from: at + way * 26, to: at + way * 36, radius: 1.6, color: mark_color })
  }
}
