// What the learner's tools do to the nerves.
import shading { Vec2 }
import ./curve
import ./nerves { Nerves, differs_only_in_network, keeps_way_back }
import ./route { segment_length }
import ./rules/junction { max_threshold }

pub table Tool | label: Str | key: Str | tip: Str {
  touch        | "Touch"    | "t"      | "Tap to bump the skin, or drag to rub it"
  insulate     | "Insulate" | "i"      | "Brush a fiber to make it five times as quick"
  strip        | "Strip"    | "s"      | "Brush the insulation off a fiber"
  fiber        | "Fiber"    | "f"      | "Draw a fiber from the skin or a junction"
  blocker      | "Blocker"  | "b"      | "Draw a fiber whose pulses hold a junction shut"
  tune         | "Tune"     | "u"      | "Tap a junction to change how many pulses it needs"
  cut          | "Cut"      | "c"      | "Tap a fiber, or slice across several, to remove them"
  watch        | "Watch"    | "w"      | "Tap a junction to see why it does or doesn't fire"
}

pub const brush_radius = 13

// Paints every segment whose middle the brush passes over on its way from one place to another.
pub fn brush(edit nerves: Nerves, from: Vec2, to: Vec2, is_insulated: Bool) {
  claim keeps_way_back(old nerves, nerves) and differs_only_in_network(old nerves, nerves)

  for link in 0..nerves.network.links.size {
    path = copy nerves.route(nerves.network.links[link]).path
    for k in 1..path.size {
      if curve.distance_to_line(path[k - 1].mix(path[k], 0.5), from, to) < brush_radius {
        nerves.paint(link, k - 1, is_insulated)
      }
    }
  }
}

// The place in the network's list of the nearest link, if one is under the pointer.
pub fn link_at(nerves: Nerves, at: Vec2) -> Size? {
  claim if result is some(k) {
    k < nerves.network.links.size and not nerves.network.links[k].is_cut
  }

  var nearest: Size? = none, least: F32 = brush_radius
  for k, link in nerves.network.links {
    if link.is_cut { continue }
    distance = curve.distance_to(nerves.route(link).path, at)
    if distance < least { (nearest, least) = (k, distance) }
  }

  nearest
}

pub const junction_reach = 24

// Every tool, and the readout, finds its junction by this.
pub fn junction_at(nerves: Nerves, at: Vec2) -> Size? {
  // It's one that can be seen and is within 24, and no other such junction is nearer.
  claim if result is some(j) {
    j < nerves.sites.size and nerves.is_wired(j) and (nerves.sites[j].at - at).length() < 24
  }

  claim every k, site in nerves.sites {
    distance = (site.at - at).length()
    if nerves.is_wired(k) and distance < 24 {
      result is some(j) and (nerves.sites[j].at - at).length() <= distance
    }
  }

  var nearest: Size? = none, least: F32 = junction_reach
  for j, site in nerves.sites {
    invariant least <= 24 and match nearest {
      none => least == 24
      some(k) => k < j and nerves.is_wired(k) and least == (nerves.sites[k].at - at).length() < 24
    }

    // None of those that it has passed is nearer.
    invariant every k in 0..j {
      not nerves.is_wired(k) or not ((nerves.sites[k].at - at).length() < least)
    }

    distance = (site.at - at).length()
    if distance < least and nerves.is_wired(j) { (nearest, least) = (j, distance) }
  }

  nearest
}

// Each tap asks for one more pulse, until it goes round to one again.
pub fn tune(edit nerves: Nerves, at: Vec2) {
  j = junction_at(nerves, at) else return
  nerves.set_threshold(j, nerves.network.junctions[j].threshold % max_threshold + 1)
}

// Cuts every fiber that a line crosses.
pub fn slice(edit nerves: Nerves, from: Vec2, to: Vec2) {
  claim keeps_way_back(old nerves, nerves) and differs_only_in_network(old nerves, nerves)

  for k in 0..nerves.network.links.size {
    path = nerves.route(nerves.network.links[k]).path
    if path.any(point => curve.distance_to_line(point, from, to) < segment_length * 0.6) {
      nerves.cut(k)
    }
  }
}
