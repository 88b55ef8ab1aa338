// What shows where the skin is touched.
import shading { exp, rgb, smoothstep }
import ../skin
import ../tools
import ../world { World }
import ./lights { Glow, Ring, spot }
import ./palette { color_of, pearl }

const bump_color = rgb(1, 0.8, 0.7)

pub fn add_lights(edit glows: List<Glow>, edit rings: List<Ring>, world: World) {
  for ripple in world.ripples {
    (at, age) = (ripple.contact.at, F32(world.now() - ripple.tick))
    spread = 1 - exp(-age / 22)
    fade = exp(-age / 18) * smoothstep(70, 30, age)
    if ripple.contact.is_bump {
      glows.push(spot(at, 16, bump_color * (3 * fade * exp(-age / 10))))
      rings.push(Ring {
        at,
        radius: 4 + spread * skin.bump_reach,
        color: bump_color * (fade * 1.6),
      })

      rings.push(Ring { at, radius: 2 + spread * skin.reach, color: bump_color * fade })
    } else {
      rings.push(Ring { at, radius: 2 + spread * 24, color: color_of(:touch) * fade })
    }
  }

  if world.rubbing() is some(at) {
    rings.push(Ring { at, radius: skin.reach, color: color_of(:touch) * 0.5 })
  }

  if world.hand.at is some(at) and world.tool is :insulate | :strip {
    rings.push(Ring { at, radius: tools.brush_radius, color: pearl })
  }
}
