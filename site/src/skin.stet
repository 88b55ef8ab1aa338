// The skin, which turns contacts into pulses at the endings of the fibers that are near them.
import shading { Vec2 }
import ./nerves { Nerves }
import ./rules/junction { window }

// How far from an ending a contact is felt.
pub const reach = 48

// A bump stirs every ending in reach. A lighter contact doesn't hurt, and under a steady one an
// ending sends only one pulse in each window, so that one fiber alone can't pass for several.
pub data Contact { at: Vec2, is_bump: Bool }

// Returns the ids of the links whose endings are stirred.
pub fn stirred(nerves: Nerves, contacts: [Contact]) -> List<Int> {
  var ids = List<Int>()
  if contacts.is_empty() { return ids }
  for link in nerves.network.links {
    if link.source is not :skin { continue }
    route = nerves.route(link)
    feels_lightly = route.kind != :ache and nerves.network.now + 1 - route.lit_at[0] >= window
    is_stirred = contacts.any(
      contact => (contact.at - route.path[0]).length() < reach and (contact.is_bump or feels_lightly)
    )
    if is_stirred { ids.push(link.id) }
  }

  ids
}
