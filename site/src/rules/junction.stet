// A junction, which counts the pulses that have lately reached it and fires when there are enough.

// A pulse is recent in the tick of its arrival, and for this many ticks in all.
pub const window = 30

pub const max_threshold = 5
pub type Threshold = Int where 1 <= it <= max_threshold

// The pulses that reach a junction in one tick.
pub data Volley { exciting: Size = 0, blocking: Size = 0 }

// `recent` has a volley for each tick of the window, oldest first. `rest` is the least number of
// ticks from one firing to the next, and `last_fired` is how many ticks ago the latest one was.
pub type Junction {
  pub readonly threshold: Threshold,
  pub readonly rest: Size,
  pub readonly recent: List<Volley>,
  pub readonly last_fired: Size? = none,
}
  claim @recent.size == window

// It has heard nothing, and has never fired.
pub spec fn is_fresh(junction: Junction, threshold: Threshold, rest: Size) -> Bool {
  junction.threshold == threshold
    and junction.rest == rest
    and junction.last_fired is none
    and every volley in junction.recent { volley == Volley {} }
}

pub fn Junction.new(threshold: Threshold, rest: Size) -> Junction {
  claim is_fresh(result, threshold, rest)

  Junction { threshold, rest, recent: List.filled(window, Volley {}) }
}

pub spec fn is_retuned(before: Junction, after: Junction, threshold: Threshold) -> Bool {
  identical(after, Junction { ..before, threshold })
}

pub fn Junction.set_threshold(edit self, threshold: Threshold) {
  claim is_retuned(old self, self, threshold)

  @threshold = threshold
}

pub fn Junction.exciting(self) -> Int { @recent.sum(volley => volley.exciting) }

pub fn Junction.blocking(self) -> Int { @recent.sum(volley => volley.blocking) }

// Whether it fired in the latest tick.
pub fn Junction.is_firing(self) -> Bool { @last_fired == 0 }

// The rule of a junction, as it relates one tick's state to the next. It fires exactly when its
// recent pulses, less the blocking ones, reach its threshold and it has rested.
pub spec fn follows_rule(before: Junction, volley: Volley, after: Junction) -> Bool {
  recent = before.recent[1..] + [volley]
  charge = recent.sum(each => each.exciting) - recent.sum(each => each.blocking)
  has_rested = before.last_fired is not some(ago) or ago + 1 >= before.rest
  has_right_clock = match (after.last_fired, before.last_fired) {
    (some(0), _) | (none, none) => true
    (some(now), some(then)) => now == then + 1
    else => false
  }

  (after.last_fired == 0) == (charge >= before.threshold and has_rested)
    and has_right_clock
    and after.recent == recent
    and after.threshold == before.threshold
    and after.rest == before.rest
}

pub fn Junction.tick(edit self, volley: Volley) {
  claim follows_rule(old self, volley, self)

  // It never fires out of silence, or while it has as many pulses holding it shut as exciting it.
  claim if @is_firing() {
    any each in @recent { each.exciting > each.blocking }
  }

  _ = @recent.remove(0)
  @recent.push(volley)
  if edit @last_fired is some(ago) { ago += 1 }

  has_rested = (@last_fired else @rest) >= @rest
  if has_rested and @exciting() - @blocking() >= @threshold { @last_fired = 0 }
}
