import ./helpers { opening_show }

test "the first changeover adds up as it does by hand" {
  steps = opening_show().steps(1)

  // Two mics come out. The bass box changes instrument, the guitar's changes socket, and a vocal
  // mic crosses the stage. The keys roll on, two mics leave the case, and three wedges turn.
  expect steps.map(seconds_for) == [20, 20, 15, 20, 40, 20, 60, 60, 15, 15, 15]
  expect total_seconds(steps) == 300 + 180
}

test "the morning starts from a bare stage" {
  expect opening_show().seconds(0) == 8 * 60 + 4 * 15 + 180
}
