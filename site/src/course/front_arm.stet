// Lesson 5: Keep pace.
//
// The other lessons go by a touch's own pulses, which a Lineage finds. This one goes by the finger:
// an ending that a raindrop has just stirred has to rest, which can put the finger's pulse out of
// step, so a good stroke's own pulses may not be enough to fire the junction.
import shading { Vec2 }
import ../nerves { Nerves }
import ../record { Mark }
import ../rules/junction { window }
import ../skin { Contact }

// `latest` is the latest press to rub. `earned` has the first and last ticks of the latest press
// that was a stroke up the arm.
pub type Arm { latest: Stroke = Stroke { since: 0 }, earned: (Int, Int)? = none }

pub fn Arm.new() -> Arm { Arm {} }

// Whether a stroke has just reached the brain, with its origin in a press that earned it.
pub fn Arm.is_stroke_felt(self, arrived: [Mark]) -> Bool {
  (first, last) = @earned else return false
  arrived.any(mark => mark.sense == :stroke and first <= mark.origin <= last)
}

// Call this before each tick in which a press rubs. It went down after the tick `since`.
pub fn Arm.note_rub(edit self, nerves: Nerves, at: Vec2, since: Int) {
  if @latest.since != since { @latest = Stroke { since } }
  @latest.follow_way(nerves, at)
  @latest.follow_pace(nerves, Contact { at, is_bump: false })
  if @latest.is_earned() { @earned = (since + 1, nerves.network.now + 1) }
}

// One press. `since` is when it was pressed. `ending` is the id of the latest green ending that the
// finger was at, and `climb` counts those that it passed in a row, up the arm, to get there.
//
// If nothing else touched the arm, `sent` would have when each fiber last sent a pulse, by its id,
// and `due` when the latest pulses reach the green junction.
type Stroke {
  since: Int,
  ending: Int? = none,
  climb: Int = 0,
  has_gone_up: Bool = false,
  sent: Map<Int, Int> = Map(),
  due: List<Int> = [],
  has_kept_pace: Bool = false,
}

// It has gone up past three green endings, and by itself is enough to fire their junction.
fn Stroke.is_earned(self) -> Bool { @has_gone_up and @has_kept_pace }

// The green fibers' ids rise from the wrist to the shoulder.
fn Stroke.follow_way(edit self, nerves: Nerves, at: Vec2) {
  (id, place) = nerves.endings(:stroke).min_by(((_, each)) => (at - each).length()) else return
  if @ending == id or (at - place).length() >= skin.reach { return }
  @climb = if @ending is some(last) and last < id { @climb + 1 } else { 1 }
  @ending = id
  if @climb >= 3 { @has_gone_up = true }
}

fn Stroke.follow_pace(edit self, nerves: Nerves, contact: Contact) {
  now = nerves.network.now
  @due.retain(tick => now - tick < window)
  for link in nerves.network.links {
    (:skin, :excite(j)) = (link.source, link.target) else continue
    if link.is_cut or nerves.sites[j].kind != :stroke or not contact.reaches(nerves.route(link)) {
      continue
    }

    if @sent.get(link.id) is some(last) and now - last < window { continue }

    @sent[link.id] = now
    @due.push(now + link.fiber.travel_ticks())
    threshold = nerves.network.junctions[j].threshold
    if @due.any(first => @due.count(tick => 0 <= tick - first < window) >= threshold) {
      @has_kept_pace = true
    }
  }
}
