// The network, laid out in the world: where each fiber runs, and where each junction sits.
import shading { Vec2, vec2 }
import ./figure { is_in_picture }
import ./round { Round, Sample, has_followed, is_ended, is_sample_of }
import ./route { Kind, Route }
import ./rules/fiber { has_launched, has_moved_on }
import ./rules/junction { Threshold, is_fresh, window }
import ./rules/network {
  Link, Network, Sense, Source, Target, has_links_of, has_pulses_of, outlasts_sweep,
}

part nerves/going_back

pub data Site { at: Vec2, kind: Kind }

// `routes` has each link's route by its id. `sites` is in the order of the junctions, and so is
// `rounds`, which has the latest of each.
pub type Nerves {
  pub readonly network: Network = Network(),
  routes: Map<Int, Route> = Map(),
  pub readonly sites: List<Site> = [],
  pub readonly rounds: List<Round?> = [],
}
  // Each junction has its site.
  claim @sites.size == @network.junctions.size
  // A round that can still go on has the threshold that its junction has.
  claim @rounds.size == @sites.size and every j, latest in @rounds {
    latest is not some(each) or each.was_tuned or each.threshold == @network.junctions[j].threshold
  }
  // Each fiber has its route, which has a point at each end of each of its segments.
  claim every link in @network.links {
    @routes.get(link.id) is some(route)
      and route.path.size == link.fiber.insulation.size + 1
      and route.lit_at.size == route.path.size
  }
  // Every fiber lies inside the picture, which is all that the camera is sure to reach.
  claim every link in @network.links {
    @routes.get(link.id) is some(route)
      and route.path.all(at => 0 <= at.x <= 1720 and 0 <= at.y <= 1020)
  }
  // Painting, cutting and laying fibers leave every round as it is.
  claim every method except [tick, set_threshold, add_junction, grow_junction, rewire_as] {
    identical(@rounds, old @rounds)
  }
  // Only a tick moves the clock, or launches or counts a pulse.
  claim every method except [tick] {
    @network.now == old @network.now
      and @network.launched == old @network.launched
      and @network.arrived == old @network.arrived
  }

pub fn Nerves.new() -> Nerves { Nerves {} }

// ## Finding things

pub table brain_area(sense: Sense) -> Vec2 {
  :ache   => vec2(1004, 168)
  :touch  => vec2(1040, 150)
  :chord  => vec2(1080, 148)
  :stroke => vec2(1116, 160)
}

pub fn Nerves.route(self, link: Link) -> read Route {
  proved require @network.links.any(each => each.id == link.id)
  claim never panics

  @routes.get(link.id) else panic("every link is given a route")
}

pub fn Nerves.place_of(self, target: Target) -> Vec2 {
  match target {
    :excite(j) | :block(j) => @sites[j].at
    :brain(sense) => brain_area(sense)
  }
}

// A junction that has lost all of its fibers is out of sight, until its place is used again.
pub fn Nerves.is_wired(self, j: Size) -> Bool { @network.is_wired(j) }

// The id of each link of this kind that starts in the skin, and where it starts.
pub fn Nerves.endings(self, kind: Kind) -> List<(Int, Vec2)> {
  @network.links
    .filter(link => link.source is :skin and @route(link).kind == kind)
    .map(link => (link.id, @route(link).path[0]))
}

// ## Adding junctions and fibers

pub fn Nerves.add_junction(edit self, site: Site, threshold: Threshold, rest: Size) -> Size {
  claim @sites.size == result + 1 and identical(@sites, old @sites + [site])
  claim is_fresh(@network.junctions[result], threshold, rest)
  claim @network.links == old @network.links
    and @network.junctions[..result] == old @network.junctions

  @sites.push(site)
  @rounds.push(none)
  @network.add_junction(threshold, rest)
}

// A learner's junction rests for a whole window, so it passes on one pulse as one.
pub fn Nerves.grow_junction(edit self, at: Vec2) -> Size {
  claim identical(@sites[result].at, at) and is_fresh(@network.junctions[result], 1, 30)
  claim @rounds[result] is none
  claim @network.links == old @network.links

  // It never takes the place of a junction that's in use.
  claim every j, before in old @network.junctions {
    if old @is_wired(j) {
      j != result and @network.junctions[j] == before and identical(@sites[j], (old @sites)[j])
    }
  }

  site = Site { at, kind: :drawn }
  for j in 0..@sites.size {
    if @is_wired(j) { continue }
    @sites[j] = site
    @rounds[j] = none
    @network.renew_junction(j, 1, window)
    return j
  }

  @add_junction(site, 1, window)
}

// A fiber as the tools leave it, without its pulses. `path` and `tender_spots` are its route's.
pub data FiberPlan {
  source: Source,
  target: Target,
  kind: Kind,
  path: List<Vec2>,
  insulation: List<Bool>,
  tender_spots: List<Vec2> = [],
}

pub spec fn is_laid_as(nerves: Nerves, link: Link, plan: FiberPlan) -> Bool {
  link.source == plan.source
    and link.target == plan.target
    and link.fiber.insulation == plan.insulation
    and nerves.routes.get(link.id) is some(route)
    and route.kind == plan.kind
    and identical(route.path, plan.path)
    and identical(route.tender_spots, plan.tender_spots)
}

pub fn Nerves.lay_fiber(edit self, plan: FiberPlan) {
  proved require plan.path.size == plan.insulation.size + 1 and plan.path.all(is_in_picture)
  spec place = old @network.links.size
  claim @network.links.size == place + 1 and @network.links[..place] == old @network.links
  claim is_laid_as(self, @network.links[place], plan)
  claim not @network.links[place].is_cut and @network.links[place].fiber.pulses.is_empty()
  claim identical(@sites, old @sites) and @network.junctions == old @network.junctions

  // It takes no other fiber's route.
  claim every link in old @network.links {
    identical(@routes.get(link.id), (old @routes).get(link.id))
  }

  FiberPlan { source, target, kind, path, insulation, tender_spots } = plan
  id = @network.add_link(source, target, insulation.size)
  @routes[id] = Route.unlit(path, kind, tender_spots)
  for segment, is_insulated in insulation {
    @network.paint(@network.links.size - 1, segment, is_insulated)
  }
}

// The ending of the link with this id will feel all that could hurt at the spot.
pub fn Nerves.add_tender_spot(edit self, id: Int, spot: Vec2) {
  if edit @routes.get(id) is some(route) { route.tender_spots.push(spot) }
}

// ## Tuning, painting and cutting

pub fn Nerves.set_threshold(edit self, j: Size, threshold: Threshold) {
  claim is_ended((old @rounds)[j], @rounds[j])
  claim identical(@rounds, (old @rounds).with_item_at(j, @rounds[j]))
  claim keeps_way_back(old self, self)

  @network.set_threshold(j, threshold)
  if edit @rounds[j] is some(latest) { latest.end_by_tuning() }
  proof way_back_is_kept(old self, self)
}

pub spec fn differs_only_in_network(one: Nerves, other: Nerves) -> Bool {
  identical(other, Nerves { ..one, network: other.network })
}

// `link` is a place in the network's list of links, here and in `cut`.
pub fn Nerves.paint(edit self, link: Size, segment: Size, is_insulated: Bool) {
  claim keeps_way_back(old self, self) and differs_only_in_network(old self, self)

  @network.paint(link, segment, is_insulated)
}

pub fn Nerves.cut(edit self, link: Size) {
  claim keeps_way_back(old self, self) and differs_only_in_network(old self, self)

  @network.cut(link)
}

// Drops the fibers that are cut and have emptied, which moves the others up the list.
pub fn Nerves.sweep(edit self) {
  claim @network.links == (old @network.links).filter(outlasts_sweep)
  claim @network.junctions == old @network.junctions
  claim is_wired_as(old self, self) and keeps_way_back(old self, self)

  @network.sweep()
  if @routes.size > @network.links.size {
    ids = Set.of(@network.links.map(link => link.id))
    @routes.retain((id, _) => ids.has(id))
  }

  proof way_back_is_kept(old self, self)
}

// ## Running

// `touched` has the ids of the links whose endings are stirred.
pub fn Nerves.tick(edit self, touched: [Int]) {
  spec staying = (old @network.links).filter(outlasts_sweep)
  claim @network.now == old @network.now + 1 and @network.links.size == staying.size
  claim is_wired_as(old self, self) and keeps_way_back(old self, self)

  // Each fiber that stays moves on by one tick, and an ending sends a pulse just when it's stirred.
  claim every k, link in staying {
    after = @network.links[k]
    origin = if touched.has(link.id) and not link.is_cut { some(@network.now) } else { none }
    after.id == link.id
      and has_moved_on(link.fiber, after.fiber)
      and (link.source is not :skin or has_launched(link.fiber, origin, after.fiber))
  }

  // Each junction's round is given just what it heard and did.
  claim every j, before in old @rounds {
    sample = Sample.of(@network, j)
    is_sample_of(sample, @network, j)
      and has_followed(before, sample, @network.junctions[j].threshold, @rounds[j])
  }

  @sweep()
  @network.tick(touched)
  for link in @network.links {
    invariant has_routes_of(old self, self)

    if link.fiber.pulses.is_empty() and link.fiber.delivered is none { continue }
    if edit @routes.get(link.id) is some(route) { route.light(link.fiber, @network.now) }
  }

  for j in 0..@rounds.size {
    round.follow(edit @rounds[j], Sample.of(@network, j), @network.junctions[j].threshold)
  }

  proof way_back_is_kept(old self, self)
}
