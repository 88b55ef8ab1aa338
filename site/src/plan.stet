// The nerves as the learner has left them, without anything that's moving on them.
import ./figure { is_in_picture }
import ./nerves { FiberPlan, Nerves, Site, is_laid_as }
import ./route { Route }
import ./rules/junction { Threshold, is_fresh }
import ./rules/network { Link, are_within }

pub data JunctionPlan { site: Site, threshold: Threshold, rest: Size }

// Both lists are in the network's order. A junction that has lost its fibers keeps its place, so a
// plan doesn't change when a fiber that was cut empties and goes.
pub data Plan { fibers: List<FiberPlan>, junctions: List<JunctionPlan> }

// The plan has every junction, and every fiber that isn't cut, and nothing else.
pub spec fn is_plan_of(plan: Plan, nerves: Nerves) -> Bool {
  uncut = nerves.network.links.filter(link => not link.is_cut)
  plan.fibers.size == uncut.size
    and plan.junctions.size == nerves.sites.size
    and (every k, link in uncut { is_laid_as(nerves, link, plan.fibers[k]) })
    and every j, junction in plan.junctions {
      identical(junction.site, nerves.sites[j])
        and junction.threshold == nerves.network.junctions[j].threshold
        and junction.rest == nerves.network.junctions[j].rest
    }
}

pub fn Plan.of(nerves: Nerves) -> Plan {
  claim is_plan_of(result, nerves) and result.can_be_built()

  fibers = nerves.network.links.filter(link => not link.is_cut).map(link => {
    Route { path, kind, tender_spots, .. } = nerves.route(link)
    Link { source, target, fiber, .. } = link
    FiberPlan { source, target, kind, path, insulation: fiber.insulation, tender_spots }
  })

  junctions = List.filled_by(nerves.sites.size, j => {
    junction = nerves.network.junctions[j]
    JunctionPlan { site: nerves.sites[j], threshold: junction.threshold, rest: junction.rest }
  })

  Plan { fibers, junctions }
}

// Whether each fiber has a route inside the picture, and joins only junctions that are there.
pub fn Plan.can_be_built(self) -> Bool {
  @fibers.all(
    fiber => fiber.path.size == fiber.insulation.size + 1 >= 2
      and fiber.path.all(is_in_picture)
      and are_within(fiber.source, fiber.target, @junctions.size)
  )
}

pub fn Plan.build(self) -> Nerves {
  proved require @can_be_built()
  claim is_plan_of(self, result)
  claim never panics

  // They're at rest: nothing is cut or traveling, and no junction has heard a pulse.
  claim result.network.now == 0 and result.network.launched == 0
  claim every link in result.network.links { not link.is_cut and link.fiber.pulses.is_empty() }
  claim every junction in result.network.junctions {
    is_fresh(junction, junction.threshold, junction.rest)
  }

  var nerves = Nerves()
  for junction in @junctions {
    _ = nerves.add_junction(junction.site, junction.threshold, junction.rest)
  }

  for fiber in @fibers { nerves.lay_fiber(fiber) }
  nerves
}
