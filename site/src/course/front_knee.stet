// Lesson 4: A dead heat.
import ../nerves { Nerves }
import ../rules/junction { window }
import ./taps { Tap }

// A tuned junction or a drawn fiber can make a chord too, so the gold fibers have to tie as well.
pub fn has_made_chord(tap: Tap, nerves: Nerves) -> Bool {
  tap.delays.has(:chord) and is_dead_heat(knee_times(nerves))
}

// How long each gold fiber takes from the knee to its junction.
pub fn knee_times(nerves: Nerves) -> List<Int> {
  nerves.network.links
    .filter(link => link.source is :skin and not link.is_cut and nerves.route(link).kind == :chord)
    .map(link => link.fiber.travel_ticks())
}

pub fn is_dead_heat(times: [Int]) -> Bool {
  times.size == 3 and times.all(a => times.all(b => a - b < window))
}
