// The page's state: the world, the camera that shows it, and the clock that moves it.
import browser
import shading { Vec2, vec2 }
import extra/gestures
import widgets/toasts
import ./anatomy
import ./camera { Camera }
import ./chimes
import ./course { Lesson }
import ./figure { world_size }
import ./hand { Pointer }
import ./keeping { Keeper }
import ./lessons
import ./ticks { ticks_per_second }
import ./tools { Tool }
import ./world { World, pass_ticks, take_step }

// A finger slips by a few pixels even in a tap.
const slop_pixels = 7

var keeper = Keeper()
pub var world = World.resume(@keeper.work, is_raining: true)
pub var camera = Camera {}
pub var is_slow = false
pub var has_sound = false
pub var lesson = Lesson.stub
pub var shows_guide = true

// The lesson whose starting place is marked in the picture.
pub live beacon = if @shows_guide and not @world.course.met.has(@lesson) {
  some(@lesson)
} else {
  none
}

// The part of a tick that's left over from the last frame. It starts at a half so that a frame's
// jitter doesn't change how many ticks it gets.
var unspent_ticks = 0.5

// A browser allows sound only after a click, so this is made when sound is first turned on.
var audio: AudioContext? = none

// This stays until it's dismissed, since the page may take a while to appear.
task report_unreadable_work {
  if @keeper.was_unreadable {
    toasts.show(
      "Your earlier work couldn't be read, so this is the figure as it comes.",
      kind: :warning,
      duration: 0s,
    )
  }
}

pub fn resize(width: Int, height: Int) {
  @camera.window = vec2(F32(max(width, 1)), F32(max(height, 1)))
}

// A hidden tab gets no frames, so the time that one frame makes up is limited.
pub fn advance(seconds: F64) {
  @unspent_ticks += min(seconds, 0.25) * F64(ticks_per_second) * (if @is_slow { 0.25 } else { 1.0 })
  since = @world.now()
  ticks = @unspent_ticks.floor()
  @unspent_ticks -= ticks
  pass_ticks(edit @world, ticks.to_int() else panic("a frame's time is a number"))
  follow_ticks(since)
}

pub fn step() {
  since = @world.now()
  take_step(edit @world)
  follow_ticks(since)
}

// Call this once the ticks after `since` have run.
fn follow_ticks(since: Int) {
  keep_new_lessons()
  if @has_sound and @audio is some(context) {
    for note in chimes.notes(@world.record, since) { chimes.play(context, note) }
  }
}

pub fn undo() { handle(:undo) }

pub fn choose(tool: Tool) { handle(:choose(tool)) }

pub fn open_lesson(chosen: Lesson) {
  @lesson = chosen
  choose(lessons.card(chosen).tool)
}

pub fn toggle_guide() { @shows_guide = not @shows_guide }

pub fn toggle_rain() { @world.toggle_rain() }

pub fn toggle_sound() {
  if @audio is none and window.supports("AudioContext") { @audio = AudioContext() }
  @has_sound = not @has_sound
}

pub fn toggle_slow() { @is_slow = not @is_slow }

pub fn toggle_pause() { @world.toggle_pause() }

pub fn run_until_pulse() { @world.run_until_pulse() }

pub fn end_watch() { @world.end_watch() }

// ## When work is kept
// Only these three functions keep it: after an edit, after a lesson is met, and at Reset.

// Whatever may end a press, or take an edit back.
type Input =
  | press(pointer: Pointer, at: Vec2, slop: F32)
  | release(pointer: Pointer)
  | leave(pointer: Pointer)
  | let_go
  | choose(tool: Tool)
  | undo

// Passes an input on to the world, and keeps the work if that has changed.
fn handle(input: Input) {
  match input {
    :press(pointer, at, slop) => @world.press(pointer, at, slop)
    :release(pointer) => @world.release(pointer) catch refusal { toasts.show(refusal.message) }
    :leave(pointer) => @world.leave(pointer)
    :let_go => @world.let_go()
    :choose(tool) => @world.choose(tool)
    :undo => @world.undo()
  }

  // A press goes on through Undo, and through a held key that chooses its tool over and over.
  if input is :choose(_) | :undo and @world.hand.press is not none { return }
  @keeper.keep_changes(@world)
}

fn keep_new_lessons() {
  // Handing the world to the keeper copies it, rounds and all, which is too slow for every frame.
  if @world.course.met.size != @keeper.work.met.size { @keeper.keep_lessons(@world) }
}

pub fn start_over(forgets_lessons: Bool) {
  @world.start_over(forgets_lessons: forgets_lessons)

  // Even if that changed nothing here, it replaces what another tab has kept.
  @keeper.keep(@world)
}

// ## The pointer
// One finger, or the main button, uses the tool. Two fingers, another button or the wheel move the
// camera.

var pointers = gestures.Pointers.new()

fn place_of(event: PointerEvent) -> Vec2 { @camera.to_world(vec2(F32(event.x), F32(event.y))) }

pub fn press(event: PointerEvent) {
  @pointers.press(event)
  if event.button == 0 and @pointers.count() == 1 {
    handle(:press(:device(event.id), place_of(event), slop_pixels * @camera.pixel()))
  } else {
    handle(:let_go)
  }
}

// A pen's tip counts as the main button.
fn has_only_main_button(event: PointerEvent) -> Bool {
  event.touch or browser.event_of(event.handle)?.as<MouseEvent>()?.buttons == 1
}

pub fn move(event: PointerEvent) {
  // A browser reports only the first button to go down and the last to come up. Any other change of
  // the buttons comes as a move, and ends the press as a second finger would.
  if @world.hand.press?.pointer == :device(event.id) and not has_only_main_button(event) {
    handle(:let_go)
  }

  if @pointers.move(event) is some(motion) and @world.hand.press is none {
    move_camera(event, motion)
  } else if @pointers.count() <= 1 {
    @world.point(:device(event.id), place_of(event))
  }
}

pub fn release(event: PointerEvent) {
  @pointers.lift(event)
  handle(:release(:device(event.id)))
}

pub fn leave(event: PointerEvent) {
  @pointers.cancel(event)
  handle(:leave(:device(event.id)))
}

pub fn turn_wheel(event: PointerEvent) {
  move_camera(event, gestures.wheel(event, always_zooms: true))
}

fn move_camera(event: PointerEvent, motion: gestures.Motion) {
  to = vec2(F32(motion.x), F32(motion.y))
  @camera.follow(to - vec2(F32(motion.dx), F32(motion.dy)), to, F32(motion.scale))

  // A camera that's at its limit lets the picture slide under the pointer.
  if @world.hand.press is none and @pointers.count() <= 1 {
    @world.point(:device(event.id), place_of(event))
  }
}

// ## The keyboard

pub var crosshair = anatomy.toe

// The closer the camera is, the finer the step.
pub fn move_crosshair(step: Vec2) {
  @crosshair = (@crosshair + step / @camera.zoom).max(Vec2.zero()).min(world_size)
  @camera.keep_in_view(@crosshair)
  @world.point(:crosshair, @crosshair)
}

pub fn press_crosshair() { handle(:press(:crosshair, @crosshair, 0)) }

pub fn release_crosshair() { handle(:release(:crosshair)) }

pub fn leave_crosshair() { handle(:leave(:crosshair)) }

pub fn zoom_at_crosshair(scale: F32) {
  at = @camera.to_window(@crosshair)
  @camera.follow(at, at, scale)
}
