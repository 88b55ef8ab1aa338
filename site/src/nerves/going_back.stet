// What Undo needs of the nerves: a snapshot, a way back to it, and the words for claims about
// those.
part of nerves

// ## Going back

// A copy to go back to. It leaves out the rounds, which are large.
pub fn Nerves.snapshot(self) -> Nerves {
  claim is_snapshot_of(result, self)
  claim can_go_back_to(result, self)

  Nerves {
    network: @network,
    routes: @routes,
    sites: @sites,
    rounds: List.filled(@sites.size, none),
  }
}

pub fn Nerves.rewire_as(edit self, earlier: Nerves) {
  proved require can_go_back_to(earlier, self)
  claim is_wired_as(earlier, self) and has_pulses_of(old @network, @network)

  // A round ends just if its junction's threshold changes, and is otherwise left as it is.
  claim every j, before in old @rounds {
    if @network.junctions[j].threshold == (old @network.junctions)[j].threshold {
      identical(@rounds[j], before)
    } else {
      is_ended(before, @rounds[j])
    }
  }

  for k, was in earlier.network.links {
    invariant identical(self, Nerves { ..old self, routes: @routes })
    invariant every link in @network.links {
      identical(@routes.get(link.id), (old @routes).get(link.id))
    }

    invariant every at in 0..k {
      each = earlier.network.links[at]
      each.is_cut
        or @network.has_link(each.id)
        or identical(@routes.get(each.id), earlier.routes.get(each.id))
    }

    if not was.is_cut and not @network.has_link(was.id) { @routes[was.id] = earlier.route(was) }
  }

  @network.rewire_as(earlier.network)

  // One that was out of sight may have given its place to a new junction.
  spec rewired = self
  prove has_routes_of(earlier, self)
  for j, was in earlier.network.junctions {
    invariant @network.links == rewired.network.links
      and identical(@routes, rewired.routes)
      and identical(@sites, rewired.sites)
    invariant every k, before in old @network.junctions {
      @network.junctions[k].rest == before.rest
        and if k < j
            and earlier.is_wired(k)
            and before.threshold != earlier.network.junctions[k].threshold {
              @network.junctions[k].threshold == earlier.network.junctions[k].threshold
                and is_ended((old @rounds)[k], @rounds[k])
            } else {
              @network.junctions[k].threshold == before.threshold
                and identical(@rounds[k], (old @rounds)[k])
            }
    }

    if earlier.is_wired(j) and @network.junctions[j].threshold != was.threshold {
      @set_threshold(j, was.threshold)
    }
  }
}

// ## Words for the claims

pub spec fn is_snapshot_of(snapshot: Nerves, nerves: Nerves) -> Bool {
  identical(snapshot.network, nerves.network)
    and identical(snapshot.routes, nerves.routes)
    and identical(snapshot.sites, nerves.sites)
}

// The wiring, insulation and thresholds are the same.
pub spec fn is_wired_as(earlier: Nerves, later: Nerves) -> Bool {
  has_links_of(earlier.network, later.network)
    and has_routes_of(earlier, later)
    and has_sites_of(earlier, later)
    and every j, was in earlier.network.junctions {
      not earlier.is_wired(j) or later.network.junctions[j].threshold == was.threshold
    }
}

// `later` has come from `earlier` by changes that `rewire_as` can take back.
pub spec fn can_go_back_to(earlier: Nerves, later: Nerves) -> Bool {
  network.has_come_from(earlier.network, later.network)
    and has_routes_of(earlier, later)
    and has_sites_of(earlier, later)
}

// A fiber that's in both has the same route.
spec fn has_routes_of(earlier: Nerves, later: Nerves) -> Bool {
  every was in earlier.network.links {
    not later.network.has_link(was.id)
      or earlier.routes.get(was.id) is some(one)
        and later.routes.get(was.id) is some(other)
        and identical(other, Route { ..one, lit_at: other.lit_at })
  }
}

// Each junction that was in sight has the same site and rest.
spec fn has_sites_of(earlier: Nerves, later: Nerves) -> Bool {
  earlier.sites.size <= later.sites.size and every j, site in earlier.sites {
    not earlier.is_wired(j)
      or identical(later.sites[j], site)
        and later.network.junctions[j].rest == earlier.network.junctions[j].rest
  }
}

// Whatever `before` could go back to, so can `after`.
pub spec fn keeps_way_back(before: Nerves, after: Nerves) -> Bool {
  every earlier: Nerves {
    not can_go_back_to(earlier, before) or can_go_back_to(earlier, after)
  }
}

// That's so as long as no fiber is added, and none of them or of the junctions is moved.
proof fn way_back_is_kept(before: Nerves, after: Nerves) {
  require network.has_come_from(before.network, after.network) and has_routes_of(before, after)
  require every link in after.network.links { before.network.has_link(link.id) }
  require identical(after.sites, before.sites)
  require every j, was in before.network.junctions { after.network.junctions[j].rest == was.rest }
  claim keeps_way_back(before, after)
}
