// The changes that the tools make to the nerves, and which of them a drag or a release asks for.
import shading { Vec2 }
import ./nerves { Nerves, can_go_back_to, is_wired_as, keeps_way_back }
import ./sketch
import ./tools { Tool }

// `link` is a place in the network's list of links.
pub type Change =
  | brush(from: Vec2, to: Vec2, is_insulated: Bool)
  | slice(from: Vec2, to: Vec2)
  | draw(trail: List<Vec2>, is_blocker: Bool)
  | tune(at: Vec2)
  | cut(link: Size)

// The brush and the knife work as they're dragged.
pub fn Change.by_drag(tool: Tool, from: Vec2, to: Vec2) -> Change? {
  match tool {
    :insulate | :strip => :brush(from, to, tool == :insulate)
    :cut => :slice(from, to)
    else => none
  }
}

// The other changes wait for the press to be let go. `trail` has one point unless it was a drag.
pub fn Change.by_release(tool: Tool, trail: [Vec2], nerves: Nerves) -> Change? {
  is_drag = trail.size > 1
  match tool {
    :fiber | :blocker if is_drag => :draw(trail.list(), tool == :blocker)
    :tune if not is_drag and tools.junction_at(nerves, trail[0]) is not none => :tune(trail[0])
    :cut if not is_drag => :cut(try tools.link_at(nerves, trail[0]))
    else => none
  }
}

pub fn Change.cuts(self) -> Bool { self is :slice(_, _) | :cut(_) }

// This fails with a sketch.Refusal if it's a fiber that can't be added.
pub fn Change.apply(self, edit nerves: Nerves) {
  claim if fails { identical(nerves, old nerves) }
  claim if self is :draw(_, _) {
    can_go_back_to(old nerves, nerves)
  } else {
    keeps_way_back(old nerves, nerves)
  }

  // Comparing the networks tells whether it made a difference.
  claim (nerves.network == old nerves.network) == is_wired_as(old nerves, nerves)

  // A cut that makes a difference has cut a fiber that was whole, which no sweep can hide.
  claim if @cuts() and nerves.network != old nerves.network {
    any k, link in old nerves.network.links {
      not link.is_cut and nerves.network.links[k].id == link.id and nerves.network.links[k].is_cut
    }
  }

  match self {
    :brush(from, to, is_insulated) => tools.brush(edit nerves, from, to, is_insulated)
    :slice(from, to) => tools.slice(edit nerves, from, to)
    :draw(trail, is_blocker) => sketch.draw_fiber(edit nerves, trail, is_blocker)
    :tune(at) => tools.tune(edit nerves, at)
    :cut(link) => nerves.cut(link)
  }
}
