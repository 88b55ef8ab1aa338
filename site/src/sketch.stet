// Turns a line that the learner has drawn into a fiber.
import shading { Vec2 }
import ./curve
import ./figure { is_in_picture }
import ./nerves { FiberPlan, Nerves, brain_area, can_go_back_to }
import ./route { Kind, segment_length }
import ./rules/network { Sense, Source, Target }
import ./tools { junction_at }

pub const fewest_segments = 4
const shortest = fewest_segments * segment_length

// These put a bound on the work in a frame, however much is drawn.
const longest = 2400
pub const max_fibers = 214

pub const brain_reach = 50

pub table Refusal  | message: Str {
  too_short        | "Drag a little further to draw a fiber."
  too_long         | "That fiber is too long. Draw it as two, with a junction between them."
  too_many         | "There's no room for another fiber. Cut one first."
  nothing_to_block | "A blocker has to end on the junction that it holds shut."
  outside          | "That would go past the picture's edge. Keep the whole line inside it."
}

// A fiber starts at a junction, or else as a new ending. It ends at a junction or an area of the
// brain, or else a new junction grows for it.
pub fn draw_fiber(edit nerves: Nerves, trail: [Vec2], is_blocker: Bool) {
  spec place = old nerves.network.links.size
  claim if fails { identical(nerves, old nerves) }

  // No line is refused for want of room until there are 214 fibers.
  claim if fails Refusal.too_many { place >= 214 }

  // There's one more fiber, of at least four segments, and the others are as they were.
  claim if succeeds {
    links = nerves.network.links
    links.size == place + 1
      and links.size <= 214
      and links[..place] == old nerves.network.links
      and links[place].fiber.insulation.size >= 4
      and (links[place].target is :block(_)) == is_blocker
  }

  claim can_go_back_to(old nerves, nerves)

  length = curve.length(trail)
  if length < shortest { fail Refusal.too_short }
  if length > longest { fail Refusal.too_long }
  if nerves.network.links.size >= max_fibers { fail Refusal.too_many }

  // Taking only a point here and there irons out the shake of a hand.
  var through = curve.evenly_spaced(trail, 24)
  last = through.size - 1
  var source = Source.skin
  if junction_at(nerves, through[0]) is some(j) {
    (source, through[0]) = (:junction(j), nerves.sites[j].at)
  }

  found = find_target(nerves, through[last], is_blocker)
  if found is some(target) { through[last] = nerves.place_of(target) }

  // Smoothing rounds the far end a little, which could take it over an edge that it stops on.
  var path = curve.evenly_spaced(curve.smooth(through, 4), segment_length)
  segments = path.size - 1
  path[segments] = through[last]

  // Ironing a line out, and snapping its ends, can leave little or nothing of it, or swing it wide.
  if segments < fewest_segments { fail Refusal.too_short }
  if not path.all(is_in_picture) { fail Refusal.outside }

  target = found else :excite(nerves.grow_junction(through[last]))
  kind: Kind = if is_blocker { :blocker } else { :drawn }
  nerves.lay_fiber(FiberPlan {
    source,
    target,
    kind,
    path,
    insulation: List.filled(segments, false),
  })
}

// This is none if a new junction has to grow.
fn find_target(nerves: Nerves, at: Vec2, is_blocker: Bool) -> Target? {
  if junction_at(nerves, at) is some(j) {
    return if is_blocker { :block(j) } else { :excite(j) }
  }

  if is_blocker { fail Refusal.nothing_to_block }

  nearest = try Sense.all.min_by(sense => (brain_area(sense) - at).length())
  if (brain_area(nearest) - at).length() < brain_reach { :brain(nearest) } else { none }
}
