// Curves, which are lists of points that straight lines join.
import shading { Vec2, saturate, vec2 }

// Points are written as pairs of whole numbers, which are easier to read in a long list.
pub fn points(pairs: [(Int, Int)]) -> List<Vec2> { pairs.map(((x, y)) => vec2(F32(x), F32(y))) }

// A smooth curve through the points, with `pieces` lines from each to the next. It's a Catmull-Rom
// spline.
pub fn smooth(through: [Vec2], pieces: Size) -> List<Vec2> {
  last = through.size - 1
  var curve = [through[0]].list()
  for k in 0..last {
    (a, b, c, d) = (through[max(k - 1, 0)], through[k], through[k + 1], through[min(k + 2, last)])
    for piece in 1..=pieces {
      t = F32(piece) / F32(pieces)
      bend = a * 2 - b * 5 + c * 4 - d + ((b - c) * 3 + d - a) * t
      curve.push(b + (c - a + bend * t) * (t / 2))
    }
  }

  curve
}

// The shortest way from a point to the line between two others.
pub fn distance_to_line(at: Vec2, from: Vec2, to: Vec2) -> F32 {
  along = saturate((at - from).dot(to - from) / max((to - from).length_squared(), 1e-6))
  (at - from.mix(to, along)).length()
}

pub fn distance_to(curve: [Vec2], at: Vec2) -> F32 {
  var least = (at - curve[0]).length()
  for k in 1..curve.size {
    least = min(least, distance_to_line(at, curve[k - 1], curve[k]))
  }

  least
}

pub fn length(curve: [Vec2]) -> F32 {
  var total: F32 = 0
  for k in 1..curve.size { total += (curve[k] - curve[k - 1]).length() }
  total
}

// The same curve, with the same ends, in equal pieces that are each about `spacing` long.
pub fn evenly_spaced(curve: [Vec2], spacing: F32) -> List<Vec2> {
  require curve.size > 0
  claim terminates
  claim never panics

  total = length(curve)
  pieces = max((total / spacing).round().to_int_clamped(), 1)
  var even = [curve[0]].list(), covered: F32 = 0
  for k in 1..curve.size {
    reach = (curve[k] - curve[k - 1]).length()
    while even.size < pieces {
      into = total * F32(even.size) / F32(pieces) - covered
      if into >= reach { break }
      even.push(curve[k - 1].mix(curve[k], into / reach))
    }

    covered += reach
  }

  even.push(curve[curve.size - 1])
  even
}

// The direction that's square to the curve at one of its points, and to the right of its travel.
pub fn sideways(curve: [Vec2], k: Size) -> Vec2 {
  (curve[min(k + 1, curve.size - 1)] - curve[max(k - 1, 0)]).normalize_or_zero().perpendicular()
}
