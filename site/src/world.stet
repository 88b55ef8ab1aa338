// Everything that moves, a tick at a time. None of it needs a GPU or a page.
import shading { Vec2 }
import ./anatomy
import ./change { Change }
import ./course { Course, Lesson }
import ./hand { Hand, Pointer, Press, is_held_by_another }
import ./nerves { Nerves, can_go_back_to, is_snapshot_of, is_wired_as }
import ./plan { is_plan_of }
import ./rain { Rain }
import ./record { Record, are_arrivals, is_on_record }
import ./rules/network { has_pulses_of }
import ./skin { Contact }
import ./ticks { ticks_per_second }
import ./tools { Tool }
import ./watch { Watch, has_pulse_come, is_in_sight }
import ./work { Work }

const ripple_ticks = 120

// The rain holds off for this long after each press, so that it doesn't muddle an experiment.
const dry_ticks = 25 * ticks_per_second

const step_ticks = 6

// The mark that a bump or a raindrop leaves for a moment.
pub data Ripple { contact: Contact, tick: Int }

// `contacts` are waiting for the next tick. `before_edit` has the nerves as they were just before
// the edit that can be taken back.
pub type World {
  pub readonly nerves: Nerves,
  pub readonly record: Record = Record(),
  pub readonly course: Course = Course(),
  pub readonly hand: Hand = Hand {},
  pub readonly tool: Tool = :touch,
  pub readonly ripples: List<Ripple> = [],
  pub readonly rain: Rain = Rain(),
  pub readonly is_raining: Bool,
  pub readonly watch: Watch = Watch(),
  dry_until: Int = 0,
  contacts: List<Contact> = [],
  before_edit: Nerves? = none,
}
  claim every mark in @record.marks { mark.origin < mark.tick <= @nerves.network.now }
  claim is_in_sight(@watch, @nerves)
  claim @before_edit is not some(earlier) or can_go_back_to(earlier, @nerves)
  // Whatever the learner does between ticks, no pulse is launched or lost, and the record stays as
  // it is.
  claim every method except [tick, start_over] {
    (before, after) = (old @nerves.network, @nerves.network)
    after.now == before.now
      and after.launched == before.launched
      and after.arrived == before.arrived
      and @record.marks == old @record.marks
  }
  // Only a stroke or a slice edits while it's down, and it goes on with one edit until it ends.
  claim not is_editing(self) or is_brushing_or_slicing(self)
  claim every method except [press, point, make] {
    @hand.press is none or is_editing(self) == is_editing(old self)
  }
  // Only a tool, Undo and Reset change the wiring, or what Undo would go back to.
  claim every method except [point, release, make, undo, start_over] {
    makes_no_edit(old self, self)
  }

pub fn World.new(is_raining: Bool = false) -> World { World { nerves: anatomy.grow(), is_raining } }

// Takes up a learner's work again, at rest and with an empty record.
pub fn World.resume(work: Work, is_raining: Bool = false) -> World {
  proved require work.plan.can_be_built()
  claim is_plan_of(work.plan, result.nerves)
  claim every lesson: Lesson { result.course.met.has(lesson) == work.met.has(lesson) }
  claim result.now() == 0 and result.nerves.network.launched == 0 and result.record.marks.is_empty()
  claim not result.has_edit_to_undo()
  claim never panics

  World { nerves: work.plan.build(), course: Course(met: Set.of(work.met)), is_raining }
}

// The nerves go back to how they began.
pub fn World.start_over(edit self, forgets_lessons: Bool = false) {
  claim if forgets_lessons { @course.met.is_empty() } else { @course.met == old @course.met }
  claim not @has_edit_to_undo()

  self = World {
    nerves: anatomy.grow(),
    course: if forgets_lessons { Course() } else { Course(met: @course.met) },
    tool: @tool,
    is_raining: @is_raining,
    dry_until: dry_ticks,
  }
}

pub fn World.now(self) -> Int { @nerves.network.now }

pub fn World.touch(edit self, contact: Contact) {
  @contacts.push(contact)
  @ripples.push(Ripple { contact, tick: @now() })
}

pub fn World.tick(edit self) {
  spec staying = (old @record.marks).filter(mark => is_on_record(mark, old @now() + 1))
  claim @now() == old @now() + 1

  // The record keeps its last fifteen seconds, and gains just what has reached the brain.
  claim @record.marks.size >= staying.size and @record.marks[..staying.size] == staying
  claim are_arrivals(@record.marks[staying.size..], @nerves.network)

  // It pauses just when "Next pulse" has been waiting, and a pulse has reached that junction.
  claim @is_paused() == (old @is_paused() or has_pulse_come(old @watch, @nerves))

  @hold_off_rain()
  if @is_left_to_rain() { @rain.fall(@nerves) }

  // A drop that's due with one of the learner's bumps waits a tick. If they landed together, an
  // ending that both stirred would send one pulse for the two, and they'd have the same origin.
  if @contacts.is_empty() {
    @contacts = @rain.land(@now())
    @ripples += @contacts.map(contact => Ripple { contact, tick: @now() })
  }

  if @rubbing() is some(at) and @hand.press is some(press) {
    @contacts.push(Contact { at, is_bump: false })
    @course.note_rub(@nerves, at, press.since)
  }

  @nerves.tick(skin.stirred(@nerves, @contacts))
  @contacts.clear()
  @watch.follow(@nerves)

  (now, arrived) = (@now(), record.arrivals(@nerves.network))
  @record.add(arrived, now)
  @course.follow(@nerves, arrived)
  @ripples.retain(ripple => now - ripple.tick < ripple_ticks)
}

// Watching changes no outcome, so the press that begins it leaves the rain alone.
fn World.hold_off_rain(edit self) {
  if @hand.press is not none and @junction_to_watch() is none { @dry_until = @now() + dry_ticks }
}

pub fn World.is_left_to_rain(self) -> Bool { @is_raining and @now() >= @dry_until }

pub fn World.toggle_rain(edit self) { (@is_raining, @dry_until) = (not @is_raining, 0) }

// ## The pointer
// While one pointer is pressed, another may move, lift or leave without changing anything.

// A press is dropped only by a change of tool, since a key that's held chooses its tool over and
// over.
pub fn World.choose(edit self, tool: Tool) {
  claim @tool == tool
  claim if tool == old @tool { identical(self, old self) } else { @hand.press is none }

  if tool != @tool { (@tool, @hand.press) = (tool, none) }
}

pub fn World.rubbing(self) -> Vec2? {
  if @tool is :touch | :watch and @junction_to_watch() is none {
    @hand.held_at(@now())
  } else {
    none
  }
}

pub fn World.point(edit self, pointer: Pointer, at: Vec2) {
  claim if is_held_by_another(old @hand, pointer) { identical(self, old self) }
  claim keeps_track_of_edit(old self, self)

  if not @hand.follows(pointer) { return }
  from = @hand.move(at) else return
  change = Change.by_drag(@tool, from, at) else return
  @make(change) catch _ { panic("only a drawn line can be refused") }
}

pub fn World.press(edit self, pointer: Pointer, at: Vec2, slop: F32) {
  claim if @junction_to_watch() is not none { identical(self, World { ..old self, hand: @hand }) }
  claim @hand.press is not none and not is_editing(self)

  @hand = Hand { at, press: Press { pointer, trail: [at], since: @now(), slop } }
  @hold_off_rain()
}

// This fails with a sketch.Refusal if the pointer has drawn a fiber that can't be added.
pub fn World.release(edit self, pointer: Pointer) {
  claim if is_held_by_another(old @hand, pointer) { identical(self, old self) }

  claim if old @junction_to_watch() is some(j) and old @hand.follows(pointer) {
    @watch.junction == j and differs_only_in_watch(World { ..old self, hand: @hand }, self)
  }

  claim makes_no_edit(old self, self) or (not is_editing(old self) and begins_edit(old self, self))

  if not @hand.follows(pointer) { return }
  to_watch = @junction_to_watch()
  press = @hand.press.take() else return
  if to_watch is some(j) {
    @watch.move_to(j)
  } else if Change.by_release(@tool, press.trail, @nerves) is some(change) {
    @make(change)
  } else if press.is_tap(@now()) and @tool is not :tune | :cut {
    @bump(press.trail[0])
  }
}

// A tap bumps the skin with most tools in hand, so that it's quick to try what's been made.
fn World.bump(edit self, at: Vec2) {
  @touch(Contact { at, is_bump: true })
  @course.note_bump(at, @now() + 1)
}

// The pointer has gone, and whatever it was doing is dropped.
pub fn World.leave(edit self, pointer: Pointer) {
  claim if is_held_by_another(old @hand, pointer) { identical(self, old self) }

  if @hand.follows(pointer) { @let_go() }
}

// Drops the press, whoever made it, as when it turns out to be the start of a pinch.
pub fn World.let_go(edit self) { @hand = Hand {} }

// ## Editing and undoing
// An edit is all that one press changed.

// Every tool changes the nerves through this. The first change of a press that makes a difference
// begins an edit, so there's nothing to do when the press ends.
fn World.make(edit self, change: Change) {
  proved require @hand.press is none
    or (is_brushing_or_slicing(self) and change is :brush(_, _, _) | :slice(_, _))
  claim if old @hand.press is none {
    makes_no_edit(old self, self) or begins_edit(old self, self)
  } else {
    keeps_track_of_edit(old self, self)
  }

  before = if @hand.press?.has_edited == true { none } else { some(@nerves.snapshot()) }
  change.apply(edit @nerves)
  if before is some(earlier) and earlier.network != @nerves.network {
    @before_edit = earlier
    if edit @hand.press is some(press) { press.has_edited = true }
  }

  if change.cuts() { @sweep() }
}

// A fiber that's cut with no pulse on it doesn't wait for a tick, which may be long in coming.
fn World.sweep(edit self) {
  @nerves.sweep()
  @watch.end_if_lost(@nerves)
}

spec fn is_editing(world: World) -> Bool { world.hand.press is some(press) and press.has_edited }

spec fn is_brushing_or_slicing(world: World) -> Bool {
  world.tool is :insulate | :strip | :cut and world.hand.press?.trail.size != 1
}

spec fn makes_no_edit(before: World, after: World) -> Bool {
  is_wired_as(before.nerves, after.nerves) and identical(after.before_edit, before.before_edit)
}

spec fn begins_edit(before: World, after: World) -> Bool {
  after.before_edit is some(earlier)
    and is_snapshot_of(earlier, before.nerves)
    and not is_wired_as(before.nerves, after.nerves)
}

// Undo would go back to just before the first change of the press, however many more it makes.
spec fn keeps_track_of_edit(before: World, after: World) -> Bool {
  if is_editing(before) {
    is_editing(after) and identical(after.before_edit, before.before_edit)
  } else if is_editing(after) {
    begins_edit(before, after)
  } else {
    makes_no_edit(before, after)
  }
}

pub fn World.has_edit_to_undo(self) -> Bool { @before_edit is not none }

pub fn World.undo(edit self) {
  claim if old @hand.press is none and old @before_edit is some(earlier) {
    is_wired_as(earlier, @nerves) and not @has_edit_to_undo()
  } else {
    identical(self, old self)
  }

  // No pulse is lost or moved, no panel opens, and nothing else changes.
  claim has_pulses_of(old @nerves.network, @nerves.network)
  claim @is_paused() == old @is_paused()
  claim @watch.junction is none or @watch.junction == old @watch.junction
  claim identical(self, World {
    ..old self,
    nerves: @nerves,
    watch: @watch,
    before_edit: @before_edit,
  })

  if @hand.press is not none { return }
  earlier = @before_edit.take() else return
  @nerves.rewire_as(earlier)
  @watch.end_if_lost(@nerves)
}

// ## Watching

spec fn differs_only_in_watch(one: World, other: World) -> Bool {
  identical(other, World { ..one, watch: other.watch })
}

// Only the prover calls this. What a tick does never depends on the watch or the pause.
pub fn ticks_alike(take one: World, take other: World) -> ProofOnly<Bool> {
  proved require differs_only_in_watch(one, other)
  claim result

  one.tick()
  other.tick()
  proof_only(differs_only_in_watch(one, other))
}

// The junction that Watch is pressed on, until the press becomes a drag.
fn World.junction_to_watch(self) -> Size? {
  press = try @hand.press
  if @tool != :watch or press.trail.size != 1 { return none }
  tools.junction_at(@nerves, press.trail[0])
}

pub fn World.end_watch(edit self) {
  claim @watch.junction is none and differs_only_in_watch(old self, self)

  @watch.move_to(none)
}

// ## Pausing

pub fn World.is_paused(self) -> Bool { @watch.pace == :paused }

pub fn World.toggle_pause(edit self) {
  claim @is_paused() != old @is_paused() and differs_only_in_watch(old self, self)

  @watch.toggle_pause()
}

pub fn World.run_until_pulse(edit self) {
  claim differs_only_in_watch(old self, self)

  @watch.run_until_pulse()
}

// ## Letting time pass
// These two aren't methods, since World claims that none of its methods but `tick` and `start_over`
// moves the clock. From outside, they can move it only by calling `tick`.

// Lets some ticks pass, but none once it's paused.
pub fn pass_ticks(edit world: World, ticks: Int) {
  claim if old world.is_paused() { identical(world, old world) }

  for _ in 0..ticks {
    if not world.is_paused() { world.tick() }
  }
}

pub fn take_step(edit world: World) {
  claim world.is_paused() and world.now() == old world.now() + 6

  if not world.is_paused() { world.toggle_pause() }
  for _ in 0..step_ticks { world.tick() }
}
