// Lays fibers side by side, as they lie in a real nerve.
import shading { Vec2, noise, smoothstep, vec2 }
import ./curve

const lane_width: F32 = 4.6

// A fiber meets its trunk this many points beyond the nearest one, so it merges at a slant.
const merge_points = 3

// A path for each of `starts`, which joins the trunk and follows it to its end. Each takes the next
// free lane on its own side, so they should be listed from the far end. `waviness` is how far one
// may stray from its lane.
pub fn gather(starts: [Vec2], trunk: [Vec2], waviness: F32) -> List<List<Vec2>> {
  spine = curve.evenly_spaced(curve.smooth(trunk, 8), 20)
  var paths = List<List<Vec2>>(), leftmost: F32 = 0, rightmost: F32 = 0
  for start in starts {
    nearest = nearest_point(spine, start)
    is_on_right = (start - spine[nearest]).dot(curve.sideways(spine, nearest)) > 0
    if not paths.is_empty() {
      if is_on_right { rightmost += 1 } else { leftmost -= 1 }
    }

    lane = if is_on_right { rightmost } else { leftmost }
    paths.push(follow(start, spine[min(nearest + merge_points, spine.size - 2)..], lane, waviness))
  }

  paths
}

fn nearest_point(spine: [Vec2], at: Vec2) -> Size {
  var nearest = 0
  for k, point in spine {
    if (point - at).length() < (spine[nearest] - at).length() { nearest = k }
  }

  nearest
}

// The lanes draw together at the end, where they all meet one junction.
fn follow(start: Vec2, spine: [Vec2], lane: F32, waviness: F32) -> List<Vec2> {
  var through = [start].list()
  for k, point in spine {
    stray = (noise(vec2((point.x + point.y) / 44, lane * 0.6)) * 2 - 1) * waviness
    offset = (lane * lane_width + stray) * smoothstep(0, 3, F32(spine.size - 1 - k))
    through.push(point + curve.sideways(spine, k) * offset)
  }

  curve.smooth(through, 4)
}
