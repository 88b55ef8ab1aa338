// The learner's pointer, and whether it's tapping, holding or dragging.
import shading { Vec2 }

// A press that lasts this long is no longer a tap.
const hold_ticks = 48

// A device is a mouse, a pen or one finger, by the browser's number for it.
pub type Pointer = device(Int) | crosshair

// `slop` is how far the pointer may slip before the press is a drag. `trail` is where it has been
// since then, and begins where it was pressed. `has_edited` is set by its first change to the
// nerves.
pub data Press {
  pointer: Pointer,
  trail: List<Vec2>,
  since: Int,
  slop: F32,
  has_edited: Bool = false,
}

pub fn Press.is_tap(self, now: Int) -> Bool { @trail.size == 1 and now - @since < hold_ticks }

// `at` is none while the pointer is away.
pub data Hand { at: Vec2? = none, press: Press? = none }

// A press belongs to the pointer that made it.
pub spec fn is_held_by_another(hand: Hand, pointer: Pointer) -> Bool {
  hand.press is some(press) and press.pointer != pointer
}

pub fn Hand.follows(self, pointer: Pointer) -> Bool { (@press?.pointer else pointer) == pointer }

// If this is part of a drag, it returns where the drag had got to before.
pub fn Hand.move(edit self, to: Vec2) -> Vec2? {
  @at = to
  if edit @press is some(press) {
    from = press.trail[press.trail.size - 1]
    if press.trail.size == 1 and (to - from).length() <= press.slop { return none }
    press.trail.push(to)
    return from
  }

  none
}

// Where the pointer is being dragged or held, if it is.
pub fn Hand.held_at(self, now: Int) -> Vec2? {
  if (try @press).is_tap(now) { none } else { @at }
}
