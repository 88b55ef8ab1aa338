// Fibers and junctions joined into a nervous system. It knows nothing of where anything is, and
// other modules can change it only through these methods, so its rules hold whatever they do.
import ./fiber { Fiber, has_counted_arrival, has_launched, has_moved_on, is_painted, is_unused }
import ./junction { Junction, Threshold, Volley, follows_rule, is_fresh, is_retuned }

// The areas of the brain.
pub table Sense | label: Str {
  touch         | "Touch"
  ache          | "Ache"
  chord         | "Chord"
  stroke        | "Stroke"
}

// A junction is named by its place in the network's list, which never changes.
pub type Source = skin | junction(Size)
pub type Target = excite(Size) | block(Size) | brain(Sense)

// A fiber that's cut takes no new pulses, but stays until those that it has have arrived.
pub data Link { id: Int, source: Source, target: Target, fiber: Fiber, is_cut: Bool = false }

// `origins` has, for each junction, the origin of the latest pulse to excite it, which the pulses
// that it sends on inherit.
pub type Network {
  pub readonly links: List<Link> = [],
  pub readonly junctions: List<Junction> = [],
  origins: List<Int> = [],
  pub readonly now: Int = 0,
  pub readonly launched: Int = 0,
  pub readonly arrived: Int = 0,
  next_id: Int = 0,
}
  // Every pulse that was ever launched is either traveling or has arrived.
  claim @launched == @arrived + @links.sum(link => link.fiber.pulses.size)
  // No fiber leads from or to a junction that isn't there.
  claim every link in @links { are_within(link.source, link.target, @junctions.size) }
  claim @origins.size == @junctions.size
  // No two links have the same id, and an id is never given out again.
  claim every later in 0..@links.size {
    every earlier in 0..later { @links[earlier].id < @links[later].id }
  }
  claim every link in @links { link.id < @next_id }
  // No pulse comes from a touch that's still to come, so no time in the record is below zero.
  claim every link in @links {
    link.fiber.pulses.all(pulse => pulse.origin <= @now)
      and (link.fiber.delivered is not some(pulse) or pulse.origin < @now)
  }
  claim @now >= 0 and every origin in @origins { origin <= @now }
  // Only a tick moves the clock, or launches or counts a pulse.
  claim every method except [tick] {
    @now == old @now and @launched == old @launched and @arrived == old @arrived
  }

pub fn are_within(source: Source, target: Target, junctions: Size) -> Bool {
  (source is not :junction(from) or from < junctions)
    and (target is not :excite(to) | :block(to) or to < junctions)
}

pub fn Network.new() -> Network {
  claim result.links.is_empty() and result.junctions.is_empty()
  claim result.now == 0 and result.launched == 0

  Network {}
}

pub fn Network.traveling(self) -> Int {
  claim result == @launched - @arrived

  @links.sum(link => link.fiber.pulses.size)
}

// Whether any fiber leads from or to a junction, even one that's cut and hasn't yet gone.
pub fn Network.is_wired(self, j: Size) -> Bool {
  claim result == any link in @links {
    link.source is :junction(from) and from == j
      or link.target is :excite(to) | :block(to) and to == j
  }

  @links.any(
    link => link.source == :junction(j) or link.target == :excite(j) or link.target == :block(j)
  )
}

// ## Building

// Returns the new junction's place.
pub fn Network.add_junction(edit self, threshold: Threshold, rest: Size) -> Size {
  claim result == old @junctions.size and is_fresh(@junctions[result], threshold, rest)
  claim identical(self, Network { ..old self, junctions: @junctions, origins: @origins })
  claim @junctions.size == result + 1
    and @junctions[..result] == old @junctions
    and @origins[..result] == old @origins

  @junctions.push(Junction(threshold, rest))
  @origins.push(0)
  @junctions.size - 1
}

// Puts a fresh junction in the place of one that's no longer wanted. One that still had a fiber
// would forget its recent pulses and its rest, so it can't be renewed.
pub fn Network.renew_junction(edit self, junction: Size, threshold: Threshold, rest: Size) {
  proved require not @is_wired(junction)
  claim is_fresh(@junctions[junction], threshold, rest)
  claim only_junction_differs(old self, self, junction)

  @junctions[junction] = Junction(threshold, rest)
}

// Returns the new link's id. The link goes at the end of `links`, and is bare and empty.
pub fn Network.add_link(edit self, source: Source, target: Target, segments: Size) -> Int {
  require segments > 0 and are_within(source, target, @junctions.size)
  spec place = old @links.size
  claim @links.size == place + 1 and @links[..place] == old @links
  claim @links[place]
    == Link { id: result, source, target, fiber: @links[place].fiber, is_cut: false }
  claim is_unused(@links[place].fiber, segments, false)
  claim result == old @next_id
  claim identical(self, Network { ..old self, links: @links, next_id: result + 1 })

  @links.push(Link { id: @next_id, source, target, fiber: Fiber(segments, false) })
  @next_id += 1
  @next_id - 1
}

// The junction keeps its recent pulses, and goes on resting.
pub fn Network.set_threshold(edit self, junction: Size, threshold: Threshold) {
  claim is_retuned((old @junctions)[junction], @junctions[junction], threshold)
  claim only_junction_differs(old self, self, junction)

  @junctions[junction].set_threshold(threshold)
}

// `link` is a place in `links`, here and in `cut`.
pub fn Network.paint(edit self, link: Size, segment: Size, is_insulated: Bool) {
  spec before = (old @links)[link]
  claim is_painted(before.fiber, @links[link].fiber, segment, is_insulated)
  claim @links[link] == Link { ..before, fiber: @links[link].fiber }
  claim only_link_differs(old self, self, link)

  @links[link].fiber.paint(segment, is_insulated)
}

pub fn Network.cut(edit self, link: Size) {
  claim @links[link] == Link { ..(old @links)[link], is_cut: true }
  claim only_link_differs(old self, self, link)

  @links[link].is_cut = true
}

// A link goes only once it's been cut and has emptied.
pub spec fn outlasts_sweep(link: Link) -> Bool { not link.is_cut or link.fiber.pulses.size > 0 }

// Drops the links that are cut and have emptied, and keeps the rest as they are.
pub fn Network.sweep(edit self) {
  claim @links == (old @links).filter(outlasts_sweep)
  claim identical(self, Network { ..old self, links: @links })

  for k in reverse 0..@links.size {
    invariant @links == (old @links)[..k] + (old @links)[k..].filter(outlasts_sweep)

    if @links[k].is_cut and @links[k].fiber.pulses.is_empty() { _ = @links.remove(k) }
  }
}

pub spec fn only_link_differs(before: Network, after: Network, link: Size) -> Bool {
  identical(after, Network { ..before, links: after.links })
    and after.links == before.links.with_item_at(link, after.links[link])
}

pub spec fn only_junction_differs(before: Network, after: Network, j: Size) -> Bool {
  identical(after, Network { ..before, junctions: after.junctions })
    and after.junctions == before.junctions.with_item_at(j, after.junctions[j])
}

// ## Going back
// `earlier` is a copy that was taken of the same network. Its pulses are out of date, and are never
// used.

pub fn Network.has_link(self, id: Int) -> Bool { @links.any(link => link.id == id) }

// Each link of `later` is either newer than `earlier`, or has the ends and the length that it had.
pub spec fn has_come_from(earlier: Network, later: Network) -> Bool {
  earlier.next_id <= later.next_id
    and earlier.junctions.size <= later.junctions.size
    and every link in later.links {
      link.id >= earlier.next_id or any was in earlier.links { is_same_link(was, link) }
    }
}

spec fn is_same_link(was: Link, link: Link) -> Bool {
  link.id == was.id
    and link.source == was.source
    and link.target == was.target
    and link.fiber.insulation.size == was.fiber.insulation.size
}

// They differ at most in their pulses.
pub spec fn is_alike(was: Link, link: Link) -> Bool {
  is_same_link(was, link)
    and link.is_cut == was.is_cut
    and link.fiber.insulation == was.fiber.insulation
}

// They have the same links, apart from those that are cut and on their way out. Links are in the
// order of their ids, so that's the same too.
pub spec fn has_links_of(earlier: Network, later: Network) -> Bool {
  (every was in earlier.links {
    was.is_cut or any link in later.links { is_alike(was, link) }
  })
    and every link in later.links {
      (link.is_cut and link.id >= earlier.next_id)
        or any was in earlier.links { is_alike(was, link) }
    }
}

pub spec fn has_pulses_of(before: Network, after: Network) -> Bool {
  every was in before.links {
    was.fiber.pulses.is_empty()
      or any link in after.links { link.id == was.id and link.fiber.pulses == was.fiber.pulses }
  }
}

// Puts the links back as they were, and leaves every pulse where it is.
pub fn Network.rewire_as(edit self, earlier: Network) {
  proved require has_come_from(earlier, self)
  claim has_links_of(earlier, self) and has_pulses_of(old self, self)
  claim identical(self, Network { ..old self, links: @links })

  for k in reverse 0..@links.size {
    invariant k <= @links.size and has_come_from(earlier, self) and has_pulses_of(old self, self)
    invariant identical(self, Network { ..old self, links: @links })
    invariant every at in k..@links.size { @links[at].is_cut or @links[at].id < earlier.next_id }

    if @links[k].id >= earlier.next_id { @withdraw(k) }
  }

  for k, was in earlier.links {
    invariant has_come_from(earlier, self) and has_pulses_of(old self, self)
    invariant every link in @links { link.is_cut or link.id < earlier.next_id }
    invariant every at in 0..k { earlier.links[at].is_cut or @has_link(earlier.links[at].id) }
    invariant every at in 0..k {
      every link in @links {
        link.id != earlier.links[at].id or is_alike(earlier.links[at], link)
      }
    }

    @restore(was)
  }
}

// Cuts a link, and drops it if it has no pulse. Unlike a sweep, this hurries no other link away.
fn Network.withdraw(edit self, link: Size) {
  claim has_pulses_of(old self, self)

  if @links[link].fiber.pulses.is_empty() { _ = @links.remove(link) } else { @cut(link) }
}

// A link that has gone comes back empty, to its old place in the order, unless it was already cut.
fn Network.restore(edit self, was: Link) {
  proved require was.id < @next_id and are_within(was.source, was.target, @junctions.size)
  proved require every link in @links { link.id != was.id or is_same_link(was, link) }
  claim was.is_cut or @has_link(was.id)
  claim every link in @links {
    if link.id == was.id { is_alike(was, link) } else { (old @links).has(link) }
  }

  claim every link in old @links {
    any each in @links {
      each.id == link.id and each.fiber.pulses == link.fiber.pulses
    }
  }

  claim identical(self, Network { ..old self, links: @links })

  place = @links.partition_point(link => link.id < was.id)
  if place < @links.size and @links[place].id == was.id {
    @links[place].is_cut = was.is_cut
    @links[place].fiber.repaint(was.fiber.insulation)
  } else if not was.is_cut {
    @links.insert(place, Link { ..was, fiber: was.fiber.emptied() })
  }
}

// ## Running

// A link launches a pulse when its patch of skin is touched, or its junction has just fired. This
// is that pulse's origin in the tick after `before`, or none if there's no pulse.
spec fn origin_due(link: Link, touched: [Int], before: Network) -> Int? {
  if link.is_cut { return none }
  match link.source {
    :skin => if touched.has(link.id) { before.now + 1 } else { none }
    :junction(j) => if before.junctions[j].last_fired == 0 { before.origins[j] } else { none }
  }
}

// A junction takes the origin of a pulse that has just excited it, and otherwise keeps the one it
// had.
spec fn has_inherited(before: Int, links: [Link], j: Size, after: Int) -> Bool {
  if links.any(link => link.target == :excite(j) and link.fiber.delivered is not none) {
    links.any(link => link.target == :excite(j) and link.fiber.delivered?.origin == after)
  } else {
    after == before
  }
}

// Moves on by one tick. `touched` has the ids of the links whose skin is touched.
pub fn Network.tick(edit self, touched: [Int]) {
  claim @now == old @now + 1 and @next_id == old @next_id
  claim @links.size == old @links.size and @junctions.size == old @junctions.size

  // Every link keeps its id, its ends and its insulation, and is cut only if it was before.
  claim every k, link in old @links {
    @links[k] == Link { ..link, fiber: @links[k].fiber }
      and @links[k].fiber.insulation == link.fiber.insulation
  }

  claim every k, link in old @links {
    has_launched(link.fiber, origin_due(link, touched, old self), @links[k].fiber)
  }

  claim every k, link in old @links {
    has_moved_on(link.fiber, @links[k].fiber) and has_counted_arrival(link.fiber, @links[k].fiber)
  }

  // A pulse is counted as arrived only when a fiber delivers it.
  claim @arrived == old @arrived + @links.count(link => link.fiber.delivered is not none)

  // Each junction hears just the pulses that were delivered to it, and follows its rule.
  claim every j, before in old @junctions {
    follows_rule(before, volley_at(@links, j), @junctions[j])
  }

  claim every j, before in old @origins { has_inherited(before, @links, j, @origins[j]) }

  @now += 1
  for edit link in @links {
    origin = match link.source {
      _ if link.is_cut => none
      :skin if touched.has(link.id) => some(@now)
      :junction(j) if @junctions[j].is_firing() => some(@origins[j])
      else => none
    }

    link.fiber.tick(origin)
    if origin is not none { @launched += 1 }
    if link.fiber.delivered is not none { @arrived += 1 }
  }

  for link in @links {
    if link.fiber.delivered is some(pulse) and link.target is :excite(j) {
      @origins[j] = pulse.origin
    }
  }

  tick_junctions(edit @junctions, @links)
}

fn tick_junctions(edit junctions: [Junction], links: [Link]) {
  claim every j, before in old junctions { follows_rule(before, volley_at(links, j), junctions[j]) }

  for j in 0..junctions.size { junctions[j].tick(volley_at(links, j)) }
}

// The pulses that reached a junction in the latest tick.
fn volley_at(links: [Link], j: Size) -> Volley {
  claim result.exciting
    == links.count(link => link.target == :excite(j) and link.fiber.delivered is not none)
  claim result.blocking
    == links.count(link => link.target == :block(j) and link.fiber.delivered is not none)

  var volley = Volley {}
  for link in links {
    if link.fiber.delivered is none { continue }
    if link.target == :excite(j) { volley.exciting += 1 }
    if link.target == :block(j) { volley.blocking += 1 }
  }

  volley
}
