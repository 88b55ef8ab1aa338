// Everything that moves, a tick at a time. None of it needs a GPU or a page.
import ./anatomy
import ./nerves { Nerves }
import ./record { Record }
import ./skin { Contact }

// `contacts` are waiting for the next tick.
pub type World {
  pub readonly nerves: Nerves,
  pub readonly record: Record = Record(),
  contacts: List<Contact> = [],
}

pub fn World.new() -> World { World { nerves: anatomy.grow() } }

pub fn World.now(self) -> Int { @nerves.network.now }

pub fn World.touch(edit self, contact: Contact) { @contacts.push(contact) }

pub fn World.tick(edit self) {
  @nerves.tick(skin.stirred(@nerves, @contacts))
  @contacts.clear()
  @record.add(record.arrivals(@nerves.network), @now())
}
