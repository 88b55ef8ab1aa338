// Keeps the learner's work in the browser. Tabs don't follow each other, so each writes only when
// its own work has changed, and then writes all of it.
import widgets/toasts
import ./work { Work }
import ./world { World }

const storage_key = "race-from-the-toe"

// `work` is this tab's, as of the last time that it changed. `text` is what the browser had when
// this tab last read or wrote it.
pub type Keeper {
  pub readonly work: Work,
  pub readonly was_unreadable: Bool,
  text: Text?,
  has_warned: Bool = false,
}
  claim @work.plan.can_be_built()

// It begins with the work that was kept, or else with the figure as it comes.
pub fn Keeper.new() -> Keeper {
  claim Storage.set never called

  fresh = Work.of(World())
  text = Storage.get(:local, storage_key)
  kept = if text is some(found) { work.parse(found, fresh.plan) } else { none }
  Keeper { was_unreadable: text is not none and kept is none, work: kept else fresh, text }
}

pub fn Keeper.keep_changes(edit self, world: World) {
  if Work.of(world) != @work { @keep(world) }
}

// Call this when a lesson has just been met.
pub fn Keeper.keep_lessons(edit self, world: World) {
  // A tap's pulses may take so long to meet a lesson that the tab has been left alone since.
  if world.is_left_to_rain() and Storage.get(:local, storage_key) != @text {
    @work = Work.of(world)
  } else {
    @keep(world)
  }
}

pub fn Keeper.keep(edit self, world: World) {
  @work = Work.of(world)
  text = @work.text()
  if Storage.set(:local, storage_key, text) {
    @text = text
  } else if not @has_warned {
    @has_warned = true
    toasts.show(
      "Your work isn't being kept, because this browser won't store it.",
      kind: :warning,
      duration: 10s,
    )
  }
}
