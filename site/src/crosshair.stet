// A pointer for the keyboard. It shows while it has the focus, and Space is its button.
import shading { Vec2, vec2 }
import extra/gestures
import ./session

// A key that's held repeats about 30 times a second, so this keeps pace with a pulse on a bare
// fiber.
const step = 8
const stride = 40

pub view Crosshair() {
  at = session.camera.to_window(session.crosshair)

  <div
    class="crosshair"
    role="application"
    tabindex="0"
    aria-label="Pointer"
    aria-describedby="crosshair-keys"
    style.left="{at.x}px"
    style.top="{at.y}px"
    on.focus={session.move_crosshair(Vec2.zero())}
    on.blur={session.leave_crosshair()}
    on.keydown={press_key(event)}
    on.keyup={if event.key == " " { session.release_crosshair() }}
  ></div>
  <p id="crosshair-keys">
    "Arrows move, and Shift hurries. Space taps, or hold it to drag. + and − zoom."
  </p>
}

fn press_key(event: KeyEvent) {
  if event.ctrl or event.alt or event.meta { return }
  window = session.camera.window
  if event.key == " " {
    if not event.repeat { session.press_crosshair() }
  } else if heading(event.key) is some(way) {
    session.move_crosshair(way * (if event.shift { stride } else { step }))
  } else {
    motion = gestures.key(event, F64(window.x), F64(window.y)) else return
    session.zoom_at_crosshair(F32(motion.scale))
  }

  event.prevent_default()
}

table heading(key: Str) -> Vec2? {
  "ArrowLeft"  => vec2(-1, 0)
  "ArrowRight" => vec2(1, 0)
  "ArrowUp"    => vec2(0, -1)
  "ArrowDown"  => vec2(0, 1)
  else         => none
}
