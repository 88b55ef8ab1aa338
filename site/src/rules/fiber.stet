// One nerve fiber, and the pulses on it. A fiber is a row of segments, each of which is bare or
// insulated. A pulse creeps over a bare segment a step at a time, and leaps an insulated one whole.

pub const steps_per_segment = 5

// `number` counts the pulses that the fiber had launched before this one, and `position` is in
// steps from the fiber's start. `origin` is the tick of the touch that set the pulse off.
pub data Pulse { number: Int, position: Int, origin: Int }

// `pulses` are the ones that are traveling, with the leader first. `delivered` is the pulse that
// reached the end in the latest tick, if any did.
pub type Fiber {
  pub readonly insulation: List<Bool>,
  pub readonly pulses: List<Pulse> = [],
  pub readonly delivered: Pulse? = none,
  pub readonly launched: Int = 0,
  pub readonly arrived: Int = 0,
}
  claim @insulation.size > 0
  // Every pulse that was launched is either traveling or has arrived.
  claim @launched == @arrived + @pulses.size
  claim every pulse in @pulses { 0 <= pulse.position < @insulation.size * steps_per_segment }
  // The pulses lie along the fiber in the order of their launch, and no two are level.
  claim every k in 0..@pulses.size { @pulses[k].number == @arrived + k }
  claim every k in 1..@pulses.size { @pulses[k].position < @pulses[k - 1].position }

// It has never had a pulse, and its segments are all alike.
pub spec fn is_unused(fiber: Fiber, segments: Size, is_insulated: Bool) -> Bool {
  fiber.pulses.is_empty()
    and fiber.launched == 0
    and fiber.delivered is none
    and fiber.insulation.size == segments
    and fiber.insulation.all(each => each == is_insulated)
}

pub fn Fiber.new(segments: Size, is_insulated: Bool) -> Fiber {
  require segments > 0
  claim is_unused(result, segments, is_insulated)

  Fiber { insulation: List.filled(segments, is_insulated) }
}

// Painting changes the speed of what's to come on one segment, and leaves every pulse where it is.
pub spec fn is_painted(before: Fiber, after: Fiber, segment: Size, is_insulated: Bool) -> Bool {
  after.insulation == before.insulation.with_item_at(segment, is_insulated)
    and identical(after, Fiber { ..before, insulation: after.insulation })
}

pub fn Fiber.paint(edit self, segment: Size, is_insulated: Bool) {
  require segment < @insulation.size
  claim is_painted(old self, self, segment, is_insulated)

  // Insulating a bare segment always saves time, and stripping an insulated one always costs it.
  claim if is_insulated != (old @insulation)[segment] {
    @travel_ticks() == old @travel_ticks() + (if is_insulated { -4 } else { 4 })
  }

  @insulation[segment] = is_insulated
}

// Paints every segment at once.
pub fn Fiber.repaint(edit self, insulation: [Bool]) {
  require insulation.size == @insulation.size
  claim @insulation == insulation and identical(self, Fiber { ..old self, insulation: @insulation })

  @insulation = insulation
}

// The fiber as it is once all of its pulses are home.
pub fn Fiber.emptied(self) -> Fiber {
  claim result.insulation == @insulation and result.pulses.is_empty() and result.delivered is none

  Fiber { insulation: @insulation, launched: @launched, arrived: @launched }
}

// How many ticks a pulse takes from end to end, when there's none in its way.
pub fn Fiber.travel_ticks(self) -> Int {
  claim result == ticks_to_go(@insulation, 0)

  // A bare segment takes five ticks, and an insulated one takes one.
  claim result == 5 * @insulation.count(each => not each) + @insulation.count(each => each)

  proof segments_add_up(@insulation, 0)
  @insulation.sum(is_insulated => if is_insulated { 1 } else { steps_per_segment })
}

// The rule for a pulse that has none in its way: in one tick it takes a step on a bare segment, or
// goes to the end of an insulated one. The claims use this, and the code uses `next_position`, so a
// slip in one can't hide in the other.
pub spec fn unhindered(insulation: [Bool], position: Int) -> Int {
  rest_of_segment = steps_per_segment - position % steps_per_segment
  position + (if insulation[position / steps_per_segment] { rest_of_segment } else { 1 })
}

fn next_position(insulation: [Bool], position: Int) -> Int {
  require 0 <= position < insulation.size * steps_per_segment
  claim result == unhindered(insulation, position)
  claim position < result <= insulation.size * steps_per_segment

  segment = position / steps_per_segment
  if insulation[segment] { (segment + 1) * steps_per_segment } else { position + 1 }
}

// A pulse that's no further back, on a fiber with no less insulation, is still no further back a
// tick later. So painting can't make a lone pulse late.
pub proof fn insulation_never_slows(less: [Bool], more: [Bool], behind: Int, ahead: Int) {
  require less.size == more.size and 0 <= behind <= ahead < less.size * steps_per_segment
  require every k in 0..less.size { more[k] or not less[k] }
  claim unhindered(less, behind) <= unhindered(more, ahead)
}

// How many ticks a pulse that has none in its way takes to get from `position` to the end.
pub spec fn ticks_to_go(insulation: [Bool], position: Int) -> Int {
  decreases max(insulation.size * steps_per_segment - position, 0)
  claim result >= (if 0 <= position < insulation.size * steps_per_segment { 1 } else { 0 })

  if not (0 <= position < insulation.size * steps_per_segment) { return 0 }
  1 + ticks_to_go(insulation, unhindered(insulation, position))
}

proof fn segments_add_up(insulation: [Bool], from: Int) {
  require 0 <= from <= insulation.size
  decreases insulation.size - from
  claim ticks_to_go(insulation, from * steps_per_segment)
    == 5 * insulation[from..].count(each => not each) + insulation[from..].count(each => each)

  if from < insulation.size { segments_add_up(insulation, from + 1) }
}

// How a fiber's pulses at one tick relate to those at the next. Each has either arrived, or has got
// further. It goes just as far as its insulation allows, unless it's right behind the one ahead.
pub spec fn has_moved_on(before: Fiber, after: Fiber) -> Bool {
  every pulse in before.pulses {
    farthest = unhindered(before.insulation, pulse.position)
    end = before.insulation.size * steps_per_segment
    k = pulse.number - after.arrived
    if k < 0 {
      farthest == end and after.delivered == Pulse { ..pulse, position: end }
    } else {
      k < after.pulses.size
        and after.pulses[k].origin == pulse.origin
        and pulse.position < after.pulses[k].position
        and after.pulses[k].position
          == min(farthest, (if k == 0 { end } else { after.pulses[k - 1].position }) - 1)
        and (pulse.number > before.arrived or after.pulses[k].position == farthest)
    }
  }
}

// Pulses arrive one at a time, in the order of their launch, and only by reaching the end.
pub spec fn has_counted_arrival(before: Fiber, after: Fiber) -> Bool {
  match after.delivered {
    none => after.arrived == before.arrived
    some(pulse) => after.arrived == before.arrived + 1
      and before.pulses.size > 0
      and pulse.number == before.arrived
      and pulse.position == before.insulation.size * steps_per_segment
  }
}

// If there's an `origin`, just one pulse has been launched, which has that origin and lies at the
// fiber's start. Otherwise none has.
pub spec fn has_launched(before: Fiber, origin: Int?, after: Fiber) -> Bool {
  match origin {
    none => after.launched == before.launched
    some(tick) => after.launched == before.launched + 1
      and after.pulses.last() == Pulse { number: before.launched, position: 0, origin: tick }
  }
}

// Moves every pulse on, and then launches a new one if there's an `origin` for it.
pub fn Fiber.tick(edit self, origin: Int?) {
  claim has_moved_on(old self, self)
  claim has_counted_arrival(old self, self)
  claim has_launched(old self, origin, self)
  claim @insulation == old @insulation

  // The leader arrives on time: each tick takes one off its time to go, and it's delivered with the
  // last.
  claim if (old @pulses).first() is some(leader) {
    left = ticks_to_go(@insulation, leader.position) - 1
    if left == 0 {
      @delivered is not none
    } else {
      @delivered is none and ticks_to_go(@insulation, @pulses[0].position) == left
    }
  }

  end = @insulation.size * steps_per_segment
  advance(edit @pulses, @insulation)
  @delivered = none
  if @pulses.size > 0 and @pulses[0].position == end {
    @delivered = @pulses.remove(0)
    @arrived += 1
  }

  if origin is some(tick) {
    @pulses.push(Pulse { number: @launched, position: 0, origin: tick })
    @launched += 1
  }
}

// A leap would bring a pulse level with the one ahead if both were on a segment when it was
// painted, so each stops at least a step behind.
fn advance(edit pulses: [Pulse], insulation: [Bool]) {
  proved require every pulse in pulses { 0 <= pulse.position < insulation.size * steps_per_segment }
  proved require every k in 1..pulses.size { pulses[k].position < pulses[k - 1].position }
  claim every k, before in old pulses {
    pulses[k].number == before.number
      and pulses[k].origin == before.origin
      and before.position < pulses[k].position <= unhindered(insulation, before.position)
  }

  claim every k, before in old pulses {
    farthest = unhindered(insulation, before.position)
    pulses[k].position == if k == 0 { farthest } else { min(farthest, pulses[k - 1].position - 1) }
  }

  for k in 0..pulses.size {
    wanted = next_position(insulation, pulses[k].position)
    pulses[k].position = if k == 0 { wanted } else { min(wanted, pulses[k - 1].position - 1) }
  }
}
