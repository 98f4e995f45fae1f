import ../helpers { changes, opening_show, tick_the_rest }

test "the late changeover is brought within its gap, by changing that band alone" {
  show = opening_show()
  quicker = save_time(show, 3) else panic("there's time to be saved")
  expect quicker.seconds(3) <= show.day.plan.gap_seconds(3) and quicker.cost().seconds_late == 0
  expect changes(show, quicker).all(choice => show.day.plan.set_of(choice.slot().subject()) == 3)
  expect save_time(quicker, 3) is none
}

test "no time can be saved on work that's done" {
  var show = opening_show()
  expect save_time(show, 1) is not none
  tick_the_rest(edit show)
  expect save_time(show, 1) is none
}
