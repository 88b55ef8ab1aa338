// The chart of a round. In each of its drawings, x is in ticks from the first that's shown.
import ./round { Round, Sample }
import ./ticks { ticks_per_second }

// A mark is about this part of the chart's width.
const marks_across = 48
const fewest_levels = 3

pub view Chart(round: Round) {
  samples = round.samples
  span = max(samples.size, ticks_per_second)
  seconds = whole_seconds((samples.first() else return).tick - round.start, span)
  grid = seconds.map(((_, x)) => "M{x} 0v1").join("")
  charges = samples.map(sample => sample.charge())
  (low, high) = (min(charges.min() else 0, 0), max(charges.max() else 0, round.threshold))

  <div class="chart" role="img" aria-label={summary(round)}>
    <span class="firings">"Fired"</span>
    <Drawing span={span} grid={grid} top={0} height={1}>
      <path class="firings" d={firings_path(samples)}/>
    </Drawing>
    <span class="exciting">"Exciting"</span>
    exciting = stack(samples.map(sample => sample.exciters.size), span, "h0")
    <Drawing span={span} grid={grid} top={-exciting.levels} height={exciting.levels + 1}>
      <path class="exciting" d={exciting.path}/>
    </Drawing>
    <span class="blocking">"Blocking"</span>
    blocking = stack(samples.map(sample => sample.blockers), span, "m0 -.35v.7")
    <Drawing span={span} grid={grid} top={-blocking.levels} height={blocking.levels + 1}>
      <path class="blocking" d={blocking.path}/>
    </Drawing>
    <span class="key">
      <span>"Recent, less blocking"</span>
      <span class="threshold">"Threshold {round.threshold}"</span>
    </span>
    <Drawing span={span} grid={grid} top={-high} height={high - low}>
      <path class="zero" d="M0 0H{span}"/>
      <path class="charge" d={steps_path(charges)}/>
      <path class="threshold" d="M0 {-round.threshold}H{span}"/>
    </Drawing>
    <div class="scale">
      for (second, x) in seconds key second {
        <span style.left="{F64(x) * 100.0 / F64(span)}%">"{second} s"</span>
      }
    </div>
  </div>
}

view Drawing(span: Int, grid: Str, top: Int, height: Int, children: view()) {
  <svg viewBox="0 {top} {span} {height}" preserveAspectRatio="none">
    <path class="grid" d={grid} transform="translate(0 {top}) scale(1 {height})"/>
    children()
  </svg>
}

// Each second of the round that's on a chart which begins `from` ticks into it, and its x.
fn whole_seconds(from: Int, span: Int) -> List<(Int, Int)> {
  first = from.ceil_div(ticks_per_second)
  List.filled_by((from + span) / ticks_per_second - first + 1, k => {
    (first + k, (first + k) * ticks_per_second - from)
  })
}

fn firings_path(samples: [Sample]) -> Text {
  var path = ""
  for x, sample in samples {
    if sample.has_fired { path.add("M{x} 0v1") }
  }

  path
}

data Stack { path: Text, levels: Int }

// Draws `shape` for each pulse, on the lowest level where it hides no other. `counts` has how many
// came in each tick.
fn stack(counts: [Int], span: Int, shape: Str) -> Stack {
  var path = "", free_from = List<Int>()
  for x, count in counts {
    var level = 0
    for _ in 0..count {
      while level < free_from.size and free_from[level] > x { level += 1 }
      if level == free_from.size { free_from.push(x) }
      free_from[level] = x + span.ceil_div(marks_across)
      path.add("M{x} {-1 - level}{shape}")
    }
  }

  Stack { path, levels: max(free_from.size, fewest_levels) }
}

// Each value holds for the whole of its tick.
fn steps_path(values: [Int]) -> Text {
  var path = ""
  for x, value in values {
    if x == 0 {
      path.add("M0 {-value}")
    } else if value != values[x - 1] {
      path.add("H{x}V{-value}")
    }
  }

  path + "H{values.size}"
}

fn summary(round: Round) -> Text {
  samples = round.samples
  exciting = samples.sum(each => each.exciters.size).with_noun("exciting pulse", "exciting pulses")
  blocking = samples.sum(each => each.blockers).with_noun("blocking pulse", "blocking pulses")
  firings = samples.count(each => each.has_fired).with_noun("firing", "firings")
  "A chart of {exciting}, {blocking} and {firings}, against a threshold of {round.threshold}"
}
