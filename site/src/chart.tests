test "the scale counts from the round's start, even once that has left the chart" {
  expect whole_seconds(0, 120) == [(0, 0), (1, 120)]
  expect whole_seconds(130, 720) == [(2, 110), (3, 230), (4, 350), (5, 470), (6, 590), (7, 710)]
}

test "pulses that come together, or nearly, are stacked so that each shows" {
  // A mark is 3 ticks wide on this chart.
  expect stack([2, 0, 1, 1, 0, 0, 4], 120, "h0")
    == Stack { path: "M0 -1h0M0 -2h0M2 -3h0M3 -1h0M6 -1h0M6 -2h0M6 -3h0M6 -4h0", levels: 4 }
}

test "the plot steps in the tick of each change, and goes below zero" {
  expect steps_path([1, 1, -2, -2, -2, 0]) == "M0 -1H2V2H5V0H6"
}
