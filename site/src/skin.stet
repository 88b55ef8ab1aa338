// The skin, which turns contacts into pulses at the endings of the fibers that are near them.
import shading { Vec2 }
import ./nerves { Nerves }
import ./route { Route }
import ./rules/junction { window }

// How far from an ending a light touch is felt, and how far a bump is. An ending that's paired with
// an ache's feels further.
pub const reach = 48
pub const bump_reach = 76

// A bump stirs every ending in reach. A lighter contact doesn't hurt, and under a steady one an
// ending sends only one pulse in each window, so that one fiber alone can't pass for several.
pub data Contact { at: Vec2, is_bump: Bool }

// Returns the ids of the links whose endings are stirred in the coming tick.
pub fn stirred(nerves: Nerves, contacts: [Contact]) -> List<Int> {
  // A bump stirs every ending within 76 of it, and only a bump stirs an ache's.
  claim every link in nerves.network.links {
    ending = nerves.route(link).path[0]
    if link.source is :skin
        and contacts.any(each => each.is_bump and (each.at - ending).length() < 76) {
      result.has(link.id)
    }
  }

  claim every link in nerves.network.links {
    if result.has(link.id) and nerves.route(link).kind == :ache {
      contacts.any(each => each.is_bump and each.reaches(nerves.route(link)))
    }
  }

  // Nothing is stirred without a contact, or anywhere but in the skin.
  claim every link in nerves.network.links {
    if result.has(link.id) { link.source is :skin and not contacts.is_empty() }
  }

  var ids = List<Int>()
  if contacts.is_empty() { return ids }
  tick = nerves.network.now + 1
  for link in nerves.network.links {
    if link.source is :skin and contacts.any(contact => contact.stirs(nerves.route(link), tick)) {
      ids.push(link.id)
    }
  }

  ids
}

fn Contact.stirs(self, route: Route, tick: Int) -> Bool {
  @reaches(route) and (@is_bump or (route.kind != :ache and tick - route.lit_at[0] >= window))
}

// Wherever a bump would hurt, even a light touch reaches the ending that's paired with that ache.
pub fn Contact.reaches(self, route: Route) -> Bool {
  (@at - route.path[0]).length() < (if @is_bump { bump_reach } else { reach })
    or route.tender_spots.any(spot => (@at - spot).length() < bump_reach)
}
