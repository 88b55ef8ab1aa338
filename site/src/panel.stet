// The panel that says why the watched junction did or didn't fire.
import icons { Icon }
import ./chart { Chart }
import ./labels { in_seconds }
import ./round { Round }
import ./session

pub view WatchPanel() {
  latest = session.world.nerves.rounds[session.world.watch.junction else return]

  <section class="watch" aria-label="The watched junction">
    <p class="verdict" role="status">
      if latest is some(round) { {verdict_text(round)} } else { "Nothing yet." }
    </p>
    <button
      class="next-pulse"
      class.waiting={session.world.watch.pace == :until_pulse}
      on.click={session.run_until_pulse()}
    >
      <Icon name={icons.skip_forward}/>
      "Next pulse"
    </button>
    <button class="close" aria-label="Close the panel" on.click={session.end_watch()}>
      <Icon name={icons.x}/>
    </button>
    if latest is some(round) { <Chart round={round}/> }
  </section>
}

pub fn verdict_text(round: Round) -> Text {
  match round.verdict() {
    :fired(times) => "Fired {times} {if times == 1 { "time" } else { "times" }}."
    :held_shut => "Held shut."
    :resting => "Resting."
    :too_far_apart(closest) => {
      took = in_seconds(closest.last - closest.first, places: 2)
      "Too far apart: the closest {round.threshold} took {took}."
    }
    :too_few(pulses) => "Too few: {pulses} of {round.threshold}."
  }
}
