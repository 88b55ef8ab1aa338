// The fine branches of the brain and of the endings in the skin. They carry no pulses of their own,
// but light spreads through them when one arrives or leaves.
import math { tau }
import shading { Vec2, Vec4, direction, exp, random, sqrt, vec2 }
import ../nerves { Nerves, brain_area }
import ../rules/network { Sense }
import ./lights { Glow, spot }
import ./palette { color_of, color_of_sense }
import ./scarf { Scarf }

// `depth` is how far it is from the root, along the branches, and `tree` says which root that is.
pub data Twig { from: Vec2, to: Vec2, depth: F32, tree: Size }

// Joins each bud to the twig that's cheapest to reach, nearest buds first. The cost counts some of
// the way back to the root, which makes the branches fan out as real dendrites do.
fn grow(roots: [Vec2], buds: [Vec2]) -> List<Twig> {
  var twigs = List<Twig>()
  for tree, root in roots { twigs.push(Twig { from: root, to: root, depth: 0, tree }) }
  for bud in buds.sorted_by(bud => roots.map(root => (bud - root).length()).min() else 0) {
    parent = twigs.min_by(twig => (bud - twig.to).length() + twig.depth * 0.45) else continue
    depth = parent.depth + (bud - parent.to).length()
    twigs.push(Twig { from: parent.to, to: bud, depth, tree: parent.tree })
  }

  twigs[roots.size..].list()
}

// Points that are scattered evenly over an ellipse.
fn scatter(count: Size, center: Vec2, radii: Vec2) -> List<Vec2> {
  List.filled_by(
    count,
    k => center + direction(random(2 * k) * tau) * radii * sqrt(random(2 * k + 1)),
  )
}

// A tree for each sense, in their order, which between them fill the skull.
pub fn cortex() -> List<Twig> {
  grow(Sense.all.map(brain_area), scatter(900, vec2(1061, 124), vec2(99, 65)))
}

// The tuft that every ending has a turned copy of.
pub fn tuft() -> List<Twig> { grow([vec2(0, 0)], scatter(44, vec2(0, 0), vec2(40, 40))) }

pub fn add_cortex(edit glows: List<Glow>, cortex: [Twig], cloth: Scarf, rows: [Vec4]) {
  for twig in cortex {
    pulses = cloth.count(rows, twig.tree, twig.depth * 0.5)
      + cloth.count(rows, twig.tree, twig.depth * 0.5 + 5)
    color = color_of_sense(Sense.all[twig.tree]) * (0.1 + 0.6 * pulses / (1 + pulses * 0.4))
    glows.push(Glow { from: twig.from, to: twig.to, radius: 0.4 + exp(twig.depth / -22), color })
  }

  for sense in Sense.all {
    glows.push(spot(brain_area(sense), 5, color_of_sense(sense) * 1.4))
  }
}

pub fn tufts(tuft: [Twig], nerves: Nerves) -> List<Glow> {
  var glows = List<Glow>()
  for link in nerves.network.links {
    if link.source is not :skin { continue }
    route = nerves.route(link)
    (root, turn) = (route.path[0], direction(F32(link.id) * 2.4))
    age = F32(nerves.network.now - route.lit_at[0])
    for twig in tuft {
      light = (0.16 + 3 * exp(age / -22)) * exp(twig.depth / -34)
      (from, to) = (root + twig.from.rotate(turn), root + twig.to.rotate(turn))
      glows.push(Glow { from, to, radius: 0.6, color: color_of(route.kind) * light })
    }
  }

  glows
}
