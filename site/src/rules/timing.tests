import ./helpers { opening_show }
import ./lineup { opening_day }

fn vocal(gear: Gear) -> Plug {
  Plug { gear, socket: 15, source: :vocal, spot: :front_center }
}

test "the first changeover adds up as it does by hand" {
  steps = opening_show().steps(1)

  // Two mics come out. The bass box changes instrument, the guitar's changes socket, and a vocal
  // mic crosses the stage. The keys roll on, two mics leave the case, and three wedges turn.
  expect steps.map(step => step.seconds) == [20, 20, 15, 20, 40, 20, 60, 60, 15, 15, 15]
  expect total_seconds(steps) == 300 + 180
}

test "the morning starts from a bare stage" {
  expect opening_show().seconds(0) == 8 * 60 + 4 * 15 + 180
}

test "gear that comes out and goes back in is set aside in between" {
  cards = [Card.unplug(vocal(:sm58_a)), :unplug(vocal(:sm58_c)), :plug_in(vocal(:sm58_a))]
  places = steps_for(opening_day().plan, 1, cards).map(step => step.place)
  expect places == [some(:set_aside), some(:gear_case), some(:set_aside)]
}

test "gear goes backstage only if it's rigged for the band after this one" {
  cards = [Card.unplug(vocal(:sm58_b))]
  expect steps_for(opening_day().plan, 4, cards)[0].place == :backstage
  expect steps_for(opening_day().plan, 3, cards)[0].place == :gear_case
}
