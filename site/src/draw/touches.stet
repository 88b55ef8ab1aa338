// What shows where the skin is touched, and where the pointer is.
import shading { Camera2d, Rgb, Vec2, exp, rgb, smoothstep, vec2 }
import ../figure { world_size }
import ../skin
import ../tools
import ../world { World }
import ./lights { Glow, Ring, spot }
import ./palette { color_of, pearl }

const bump_color = rgb(1, 0.8, 0.7)
const edge_color = rgb(0.025, 0.03, 0.065)

pub fn add_ripples(edit glows: List<Glow>, edit rings: List<Ring>, world: World) {
  for ripple in world.ripples {
    (at, age) = (ripple.contact.at, F32(world.now() - ripple.tick))
    spread = 1 - exp(-age / 22)
    fade = exp(-age / 18) * smoothstep(70, 30, age)
    if ripple.contact.is_bump {
      glows.push(spot(at, 16, bump_color * (3 * fade * exp(-age / 10))))
      rings.push(Ring {
        at,
        radius: 4 + spread * skin.bump_reach,
        color: bump_color * (fade * 1.6),
      })

      rings.push(Ring { at, radius: 2 + spread * skin.reach, color: bump_color * fade })
    } else {
      rings.push(Ring { at, radius: 2 + spread * 24, color: color_of(:touch) * fade })
    }
  }
}

// What the tool in hand is doing, or is about to do.
pub fn add_tool(edit glows: List<Glow>, edit rings: List<Ring>, world: World) {
  at = world.hand.at else return
  match world.tool {
    :touch | :watch => if world.rubbing() is not none {
      rings.push(Ring { at, radius: skin.reach, color: color_of(:touch) * 0.5 })
    } else if world.tool == :watch and tools.junction_at(world.nerves, at) is some(j) {
      rings.push(Ring { at: world.nerves.sites[j].at, radius: 22, color: pearl * 0.5 })
    }
    :insulate | :strip => rings.push(Ring { at, radius: tools.brush_radius, color: pearl })
    :fiber | :blocker | :tune => {
      color = color_of(if world.tool == :blocker { :blocker } else { :drawn })
      if world.tool != :tune and world.hand.press is some(press) {
        add_line(edit glows, press.trail, color)
      }

      if tools.junction_at(world.nerves, at) is some(j) {
        rings.push(Ring { at: world.nerves.sites[j].at, radius: 22, color })
      }
    }
    :cut => if tools.link_at(world.nerves, at) is some(k) {
      add_line(edit glows, world.nerves.route(world.nerves.network.links[k]).path, pearl)
    }
  }
}

// A part of the world that has words over it.
pub data Clearing { top_left: Vec2, bottom_right: Vec2 }

// Where drawing has to stop, on each side that has sky beyond it.
pub fn add_edges(edit glows: List<Glow>, view: Camera2d, clearing: Clearing?, pixel: F32) {
  (before, after) = (-view.top_left, view.top_left + view.size - world_size)
  (top_right, bottom_left) = (vec2(world_size.x, 0), vec2(0, world_size.y))
  for (sky, from, to) in [
    (before.y, Vec2.zero(), top_right),
    (before.x, Vec2.zero(), bottom_left),
    (after.y, bottom_left, world_size),
    (after.x, top_right, world_size),
  ] {
    if sky <= pixel { continue }
    for (start, end) in pieces_outside(clearing, from, to) {
      glows.push(Glow { from: start, to: end, radius: pixel, color: edge_color })
    }
  }
}

// What's left of a line that runs straight down or straight to the right.
fn pieces_outside(clearing: Clearing?, from: Vec2, to: Vec2) -> List<(Vec2, Vec2)> {
  Clearing { top_left, bottom_right } = clearing else return [(from, to)]
  (enters, leaves) = (top_left.max(from).min(to), bottom_right.max(from).min(to))
  if enters != enters.max(top_left).min(bottom_right) { return [(from, to)] }
  [(from, enters), (leaves, to)].filter(((start, end)) => start != end)
}

fn add_line(edit glows: List<Glow>, line: [Vec2], color: Rgb) {
  for k in 1..line.size {
    glows.push(Glow { from: line[k - 1], to: line[k], radius: 1.3, color })
  }
}
