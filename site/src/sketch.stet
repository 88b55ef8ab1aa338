// Turns a line that the learner has drawn into a fiber.
import shading { Vec2 }
import ./curve
import ./nerves { Nerves, brain_area }
import ./rules/network { Sense, Source, Target }
import ./tools { junction_at }

const shortest = 40

// These put a bound on the work in a frame, however much is drawn.
const longest = 2400
const max_fibers = 200

const brain_reach = 50

pub table Refusal  | message: Str {
  too_short        | "Drag a little further to draw a fiber."
  too_long         | "That fiber is too long. Draw it as two, with a junction between them."
  too_many         | "There's no room for another fiber. Cut one first."
  nothing_to_block | "A blocker has to end on the junction that it holds shut."
}

// A fiber starts at a junction, or else as a new ending. It ends at a junction or an area of the
// brain, or else a new junction grows for it.
pub fn add_fiber(edit nerves: Nerves, trail: [Vec2], is_blocker: Bool) {
  length = curve.length(trail)
  if length < shortest { fail Refusal.too_short }
  if length > longest { fail Refusal.too_long }
  if nerves.network.links.size >= max_fibers { fail Refusal.too_many }

  // Taking only a point here and there irons out the shake of a hand.
  var through = curve.evenly_spaced(trail, 24)
  last = through.size - 1
  var source = Source.skin
  if junction_at(nerves, through[0]) is some(j) {
    (source, through[0]) = (:junction(j), nerves.sites[j].at)
  }

  target = find_target(edit nerves, through[last], is_blocker)
  through[last] = nerves.place_of(target)
  nerves.add_fiber(
    source,
    target,
    curve.smooth(through, 4),
    if is_blocker { :blocker } else { :drawn },
  )
}

fn find_target(edit nerves: Nerves, at: Vec2, is_blocker: Bool) -> Target {
  if junction_at(nerves, at) is some(j) {
    return if is_blocker { :block(j) } else { :excite(j) }
  }

  if is_blocker { fail Refusal.nothing_to_block }

  nearest = Sense.all.min_by(sense => (brain_area(sense) - at).length())
  if nearest is some(sense) and (brain_area(sense) - at).length() < brain_reach {
    return :brain(sense)
  }

  :excite(nerves.grow_junction(at))
}
