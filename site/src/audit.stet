// Says whether a plan is one that the tools could have made from the figure. If a tool learns to
// make something new, this has to allow it, or a learner who uses it will lose their work.
import ./figure { is_in_picture }
import ./nerves { FiberPlan, brain_area }
import ./plan { JunctionPlan, Plan }
import ./route { segment_length }
import ./rules/junction { window }
import ./rules/network { Sense }
import ./sketch { brain_reach, fewest_segments, max_fibers }
import ./tools { junction_reach }

// The longest line has 240. Smoothing adds under a twentieth, and snapping its ends about ten.
const most_segments = 270

// A route is shared out among a whole number of segments, which stretches a short one's by an
// eighth at most.
const longest_piece = segment_length * 1.2

// `original` is the plan of the figure as it comes.
pub fn could_be_made(plan: Plan, original: Plan) -> Bool {
  claim if result { plan.can_be_built() and plan.fibers.size <= 214 }
  claim never panics

  // The list of junctions grows only while each of them has a fiber, and a fiber has two ends.
  if not (original.junctions.size <= plan.junctions.size <= 2 * max_fibers) { return false }
  if plan.fibers.size > max_fibers or not plan.can_be_built() { return false }

  var wired = List<JunctionPlan>()
  for j, junction in plan.junctions {
    if not is_original(junction, j, original) and not could_grow(junction) { return false }
    if not plan.fibers.any(fiber => joins(fiber, j)) { continue }
    if wired.any(other => (other.site.at - junction.site.at).length() < junction_reach) {
      return false
    }

    wired.push(junction)
  }

  // What's left of the figure's fibers comes first, in its order, and then what was drawn.
  var remaining = 0
  for own in original.fibers {
    if plan.fibers.get(remaining) is some(fiber) and is_repainted(own, fiber) { remaining += 1 }
  }

  for k, fiber in plan.fibers {
    is_possible = if k < remaining {
      has_its_junctions(fiber, plan, original)
    } else {
      could_draw(fiber, plan)
    }

    if not is_possible { return false }
  }

  true
}

fn joins(fiber: FiberPlan, j: Size) -> Bool {
  fiber.source == :junction(j) or fiber.target == :excite(j) or fiber.target == :block(j)
}

// A junction of the figure's can only be tuned.
fn is_original(junction: JunctionPlan, j: Size, original: Plan) -> Bool {
  original.junctions.get(j) is some(own) and junction.site == own.site and junction.rest == own.rest
}

fn could_grow(junction: JunctionPlan) -> Bool {
  junction.site.kind == :drawn
    and junction.rest == window
    and is_in_picture(junction.site.at)
    and Sense.all.all(sense => (brain_area(sense) - junction.site.at).length() >= brain_reach)
}

fn is_repainted(own: FiberPlan, fiber: FiberPlan) -> Bool {
  fiber == FiberPlan { ..own, insulation: fiber.insulation }
}

// A junction of the figure's gives up its place only once all of its fibers have gone.
fn has_its_junctions(fiber: FiberPlan, plan: Plan, original: Plan) -> Bool {
  for j, junction in plan.junctions {
    if joins(fiber, j) and not is_original(junction, j, original) { return false }
  }

  true
}

fn could_draw(fiber: FiberPlan, plan: Plan) -> Bool {
  (path, segments) = (fiber.path, fiber.insulation.size)
  end = match fiber.target {
    :excite(j) | :block(j) => plan.junctions[j].site.at
    :brain(sense) => brain_area(sense)
  }

  for k in 0..segments {
    if (path[k + 1] - path[k]).length() > longest_piece { return false }
  }

  fewest_segments <= segments <= most_segments
    and fiber.kind == (if fiber.target is :block(_) { :blocker } else { :drawn })
    and fiber.tender_spots.is_empty()
    and (fiber.source is not :junction(j) or path[0] == plan.junctions[j].site.at)
    and path[segments] == end
}
