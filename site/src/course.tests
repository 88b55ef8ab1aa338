// What holds of all the lessons. Each one's own tests are beside its rule, in course/.
import shading { vec2 }
import ./anatomy { knee, numb_hand, toe }
import ./places { nose }
import ./playing { met, run, tap }
import ./ticks { ticks_per_second }
import ./world { World }

test "the rain meets no lesson for the learner" {
  var world = World(is_raining: true)
  run(edit world, 60 * ticks_per_second)
  expect met(world) == []
}

// Taps are felt in one tick when they've waited out a pause.
test "taps that are felt together meet just the lessons that each would alone" {
  hand = vec2(1545, 247)
  for (places, lessons) in [
    ([toe, nose].list(), [Lesson.stub].list()),
    ([hand, toe].list(), [Lesson.stub].list()),
    ([numb_hand, nose, knee].list(), List<Lesson>()),
    ([toe].list() + List.filled(12, knee), [Lesson.stub].list()),
  ] {
    var world = World()
    for at in places { tap(edit world, at) }
    run(edit world, 900)
    expect (places, met(world)) == (places, lessons)
  }
}
