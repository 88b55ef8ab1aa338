// The learner's pointer, and whether it's tapping, holding or dragging.
import shading { Vec2 }

// A press that lasts this long is no longer a tap.
const hold_ticks = 48

// `slop` is how far the pointer may slip before the press is a drag.
pub data Press { from: Vec2, since: Int, slop: F32, is_drag: Bool = false }

pub fn Press.is_tap(self, now: Int) -> Bool { not @is_drag and now - @since < hold_ticks }

// `at` is none while the pointer is away.
pub data Hand { at: Vec2? = none, press: Press? = none }

pub fn Hand.move(edit self, to: Vec2) {
  @at = to
  if edit @press is some(press) and (to - press.from).length() > press.slop { press.is_drag = true }
}

// Where the skin is being rubbed or held, if it is.
pub fn Hand.rubbing(self, now: Int) -> Vec2? {
  if (try @press).is_tap(now) { none } else { @at }
}
