// The lessons that begin with a tap on the back hand, which comes numb.
import ../anatomy { numb_fingers, numb_hand }
import ../nerves { Nerves }
import ../rules/network { Network }
import ../ticks { ticks_per_second }
import ./taps { Tap, stirred_by_taps }

// For both lessons, a tap counts only at the endings that the palm or the fingers would stir.
pub fn stirred(tap: Tap, nerves: Nerves) -> List<Int> {
  ids = tap.stirred(nerves)
  if ids.is_empty() { return ids }
  stirred_by_taps(nerves, [numb_hand, numb_fingers]).filter(id => ids.has(id))
}

// ## Lesson 6: Wake the numb hand

pub fn was_felt(tap: Tap) -> Bool { not tap.delays.is_empty() }

// ## Lesson 7: An echo

pub fn has_echoed(tap: Tap, network: Network) -> Bool {
  network.now - tap.origin >= 10 * ticks_per_second and tap.own.is_felt_from_loop(network)
}
