// Everything that moves, a tick at a time. None of it needs a GPU or a page.
import shading { Vec2 }
import ./anatomy
import ./hand { Hand, Press }
import ./nerves { Nerves }
import ./record { Record }
import ./skin { Contact }

const ripple_ticks = 120

// The mark that a bump leaves for a moment.
pub data Ripple { at: Vec2, tick: Int }

// `contacts` are waiting for the next tick.
pub type World {
  pub readonly nerves: Nerves,
  pub readonly record: Record = Record(),
  pub readonly hand: Hand = Hand {},
  pub readonly ripples: List<Ripple> = [],
  contacts: List<Contact> = [],
}

pub fn World.new() -> World { World { nerves: anatomy.grow() } }

pub fn World.now(self) -> Int { @nerves.network.now }

pub fn World.touch(edit self, contact: Contact) {
  @contacts.push(contact)
  if contact.is_bump { @ripples.push(Ripple { at: contact.at, tick: @now() }) }
}

pub fn World.tick(edit self) {
  if @hand.rubbing(@now()) is some(at) { @touch(Contact { at, is_bump: false }) }
  @nerves.tick(skin.stirred(@nerves, @contacts))
  @contacts.clear()

  now = @now()
  @record.add(record.arrivals(@nerves.network), now)
  @ripples.retain(ripple => now - ripple.tick < ripple_ticks)
}

// ## The pointer

pub fn World.point(edit self, at: Vec2) { @hand.move(at) }

pub fn World.press(edit self, at: Vec2, slop: F32) {
  @hand = Hand { at, press: Press { from: at, since: @now(), slop } }
}

pub fn World.release(edit self) {
  press = @hand.press.take() else return
  if press.is_tap(@now()) { @touch(Contact { at: press.from, is_bump: true }) }
}

// The pointer has gone, and whatever it was doing is dropped.
pub fn World.leave(edit self) { @hand = Hand {} }
