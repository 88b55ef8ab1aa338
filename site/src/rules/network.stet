// Fibers and junctions joined into a nervous system. It knows nothing of where anything is, and
// other modules can change it only through these methods, so its rules hold whatever they do.
import ./fiber { Fiber, has_moved_on }
import ./junction { Junction, Threshold, Volley, follows_rule }

// The areas of the brain.
pub table Sense | label: Str {
  touch         | "Touch"
  ache          | "Ache"
  chord         | "Chord"
  stroke        | "Stroke"
}

// A junction is named by its place in the network's list, which never changes.
pub type Source = skin | junction(Size)
pub type Target = excite(Size) | block(Size) | brain(Sense)

// A fiber that's cut takes no new pulses, but stays until those that it has have arrived.
pub data Link { id: Int, source: Source, target: Target, fiber: Fiber, is_cut: Bool = false }

// `origins` has, for each junction, the origin of the latest pulse to excite it, which the pulses
// that it sends on inherit.
pub type Network {
  pub readonly links: List<Link> = [],
  pub readonly junctions: List<Junction> = [],
  origins: List<Int> = [],
  pub readonly now: Int = 0,
  pub readonly launched: Int = 0,
  pub readonly arrived: Int = 0,
  next_id: Int = 0,
}
  // Every pulse that was ever launched is either traveling or has arrived.
  claim @launched == @arrived + @links.sum(link => link.fiber.pulses.size)
  // No fiber leads from or to a junction that isn't there.
  claim every link in @links { are_within(link.source, link.target, @junctions.size) }
  claim @origins.size == @junctions.size

fn are_within(source: Source, target: Target, junctions: Size) -> Bool {
  (source is not :junction(from) or from < junctions)
    and (target is not :excite(to) | :block(to) or to < junctions)
}

pub fn Network.new() -> Network { Network {} }

pub fn Network.traveling(self) -> Int {
  claim result == @launched - @arrived

  @links.sum(link => link.fiber.pulses.size)
}

// ## Building

pub fn Network.add_junction(edit self, threshold: Threshold, rest: Size) -> Size {
  @junctions.push(Junction(threshold, rest))
  @origins.push(0)
  @junctions.size - 1
}

// Puts a fresh junction in the place of one that's no longer wanted.
pub fn Network.renew_junction(edit self, junction: Size, threshold: Threshold, rest: Size) {
  @junctions[junction] = Junction(threshold, rest)
}

// Returns the new link's id. The link goes at the end of `links`.
pub fn Network.add_link(edit self, source: Source, target: Target, segments: Size) -> Int {
  require segments > 0 and are_within(source, target, @junctions.size)

  @links.push(Link { id: @next_id, source, target, fiber: Fiber(segments, false) })
  @next_id += 1
  @next_id - 1
}

pub fn Network.set_threshold(edit self, junction: Size, threshold: Threshold) {
  @junctions[junction].set_threshold(threshold)
}

// `link` is a place in `links`, here and in `cut`.
pub fn Network.paint(edit self, link: Size, segment: Size, is_insulated: Bool) {
  @links[link].fiber.paint(segment, is_insulated)
}

pub fn Network.cut(edit self, link: Size) { @links[link].is_cut = true }

// Drops the links that are cut and have emptied.
pub fn Network.sweep(edit self) {
  claim @launched == old @launched and @arrived == old @arrived

  for k in reverse 0..@links.size {
    if @links[k].is_cut and @links[k].fiber.pulses.is_empty() { _ = @links.remove(k) }
  }
}

// ## Running

// A link launches a pulse when its patch of skin is touched, or its junction has just fired.
spec fn is_set_off(link: Link, touched: [Int], junctions: [Junction]) -> Bool {
  not link.is_cut and match link.source {
    :skin => touched.has(link.id)
    :junction(j) => junctions[j].last_fired == 0
  }
}

// Moves on by one tick. `touched` has the ids of the links whose skin is touched.
pub fn Network.tick(edit self, touched: [Int]) {
  claim @links.size == old @links.size and @junctions.size == old @junctions.size
  claim every k, link in old @links {
    launches = @links[k].fiber.launched - link.fiber.launched
    launches == if is_set_off(link, touched, old @junctions) { 1 } else { 0 }
  }

  // Every fiber's pulses move on, and it's still joined to the same places.
  claim every k, link in old @links {
    after = @links[k]
    after.source == link.source
      and after.target == link.target
      and has_moved_on(link.fiber, after.fiber)
  }

  // A pulse is counted as arrived only when a fiber delivers it.
  claim @arrived == old @arrived + @links.count(link => link.fiber.delivered is not none)

  // Each junction hears just the pulses that were delivered to it, and follows its rule.
  claim every j, before in old @junctions {
    follows_rule(before, volley_at(@links, j), @junctions[j])
  }

  @now += 1
  for edit link in @links {
    origin = match link.source {
      _ if link.is_cut => none
      :skin if touched.has(link.id) => some(@now)
      :junction(j) if @junctions[j].is_firing() => some(@origins[j])
      else => none
    }

    link.fiber.tick(origin)
    if origin is not none { @launched += 1 }
    if link.fiber.delivered is not none { @arrived += 1 }
  }

  for link in @links {
    if link.fiber.delivered is some(pulse) and link.target is :excite(j) {
      @origins[j] = pulse.origin
    }
  }

  tick_junctions(edit @junctions, @links)
}

fn tick_junctions(edit junctions: [Junction], links: [Link]) {
  claim every j, before in old junctions { follows_rule(before, volley_at(links, j), junctions[j]) }

  for j in 0..junctions.size { junctions[j].tick(volley_at(links, j)) }
}

// The pulses that reached a junction in the latest tick.
fn volley_at(links: [Link], j: Size) -> Volley {
  claim result.exciting
    == links.count(link => link.target == :excite(j) and link.fiber.delivered is not none)
  claim result.blocking
    == links.count(link => link.target == :block(j) and link.fiber.delivered is not none)

  var volley = Volley {}
  for link in links {
    if link.fiber.delivered is none { continue }
    if link.target == :excite(j) { volley.exciting += 1 }
    if link.target == :block(j) { volley.blocking += 1 }
  }

  volley
}
