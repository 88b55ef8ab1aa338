// Follows what the learner does, and says which lessons have been met. Each lesson's rule is in
// course/, in the file for its part of the figure.
import shading { Vec2 }
import ./anatomy { knee, numb_hand, toe }
import ./course/back_hand
import ./course/back_toe { ToeTap }
import ./course/front_arm { Arm }
import ./course/front_knee
import ./course/taps { Tap }
import ./nerves { Nerves }
import ./record { Mark }
import ./skin { Contact }

pub type Lesson = stub | rub | hurry | chord | stroke | wake | echo

// A tap is on the toe, the knee or the back hand if it's nearer to it than this.
const tap_reach = 100

// A learner may go on tapping while an earlier bump is on its way, so this many are followed at
// each of those places.
const max_taps = 8

// The lists have the taps that are still being followed, oldest first. `rubbed` has the endings
// that a rub stirs in the coming tick.
pub type Course {
  pub readonly met: Set<Lesson> = Set(),
  toe_taps: List<ToeTap> = [],
  knee_taps: List<Tap> = [],
  hand_taps: List<Tap> = [],
  rubbed: List<Int> = [],
  arm: Arm = Arm(),
}

pub fn Course.new(take met: Set<Lesson> = Set()) -> Course { Course { met } }

// `origin` is the tick in which the bump will be felt.
pub fn Course.note_bump(edit self, at: Vec2, origin: Int) {
  if is_on(at, toe) { add_latest(edit @toe_taps, ToeTap(Tap(at, origin))) }
  if is_on(at, knee) { add_latest(edit @knee_taps, Tap(at, origin)) }
  if is_on(at, numb_hand) { add_latest(edit @hand_taps, Tap(at, origin)) }
}

fn is_on(at: Vec2, place: Vec2) -> Bool { (at - place).length() < tap_reach }

fn add_latest<T>(edit followed: List<T>, take latest: T) {
  followed.push(latest)
  if followed.size > max_taps { _ = followed.remove(0) }
}

// Call this before each tick in which a press rubs. It's known by the tick `since`, after which it
// went down.
pub fn Course.note_rub(edit self, nerves: Nerves, at: Vec2, since: Int) {
  @rubbed = skin.stirred(nerves, [Contact { at, is_bump: false }])
  @arm.note_rub(nerves, at, since)
}

// Call this after each tick, with the pulses that reached the brain in it.
pub fn Course.follow(edit self, nerves: Nerves, arrived: [Mark]) {
  for edit each in @toe_taps { each.follow(nerves, @rubbed, arrived) }
  for edit each in @knee_taps { each.follow(nerves.network, each.stirred(nerves)) }
  for edit each in @hand_taps { each.follow(nerves.network, back_hand.stirred(each, nerves)) }
  @rubbed.clear()

  for lesson in Lesson.all {
    if not @met.has(lesson) and @is_met(lesson, nerves, arrived) { @met.add(lesson) }
  }

  now = nerves.network.now
  @toe_taps.retain(each => not each.tap.is_over(now))
  @knee_taps.retain(each => not each.is_over(now))
  @hand_taps.retain(each => not each.is_over(now))
}

fn Course.is_met(self, lesson: Lesson, nerves: Nerves, arrived: [Mark]) -> Bool {
  match lesson {
    :stub => @toe_taps.any(each => back_toe.has_bump_won(each.tap))
    :rub => @toe_taps.any(each => each.is_soothed(nerves.network.now))
    :hurry => @toe_taps.any(each => back_toe.was_ache_quick(each.tap))
    :chord => @knee_taps.any(each => front_knee.has_made_chord(each, nerves))
    :stroke => @arm.is_stroke_felt(arrived)
    :wake => @hand_taps.any(back_hand.was_felt)
    :echo => @hand_taps.any(each => back_hand.has_echoed(each, nerves.network))
  }
}
