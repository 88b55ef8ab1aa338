// Where a fiber runs in the picture, and when its pulses passed along it.
import shading { Vec2 }
import ./rules/fiber { Fiber, steps_per_segment }

pub const segment_length = 10
const long_ago = -100_000

// What a fiber or a junction is for. That sets its color, and whether a light touch stirs it.
pub type Kind = touch | ache | chord | stroke | blocker | drawn

// `path` has a point at each end of each of the fiber's segments. `lit_at` has the tick at which a
// pulse last passed each of those points. `tender_spots` are the aches' endings that this fiber's
// ending is paired with.
pub data Route { path: List<Vec2>, lit_at: List<Int>, kind: Kind, tender_spots: List<Vec2> = [] }

pub fn Route.unlit(path: [Vec2], kind: Kind, tender_spots: [Vec2]) -> Route {
  Route { path, lit_at: List.filled(path.size, long_ago), kind, tender_spots }
}

// Where a pulse is, from its position in steps.
pub fn Route.place_at(self, position: Int) -> Vec2 {
  (segment, steps) = (position / steps_per_segment, position % steps_per_segment)
  @path[segment].mix(@path[segment + 1], F32(steps) / steps_per_segment)
}

// Call this after each tick.
pub fn Route.light(edit self, fiber: Fiber, now: Int) {
  for pulse in fiber.pulses {
    if pulse.position % steps_per_segment == 0 { @lit_at[pulse.position / steps_per_segment] = now }
  }

  if fiber.delivered is not none { @lit_at[@lit_at.size - 1] = now }
}
