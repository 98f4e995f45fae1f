import ./helpers { input_at, player_at }
import ./opening { opening_day }

test "each reason names what's in the way" {
  plan = Plan { ..opening_day().plan, dead: [16] }
  (dolores, amp) = (input_at(plan, "Dolores", :vocal), input_at(plan, "Sol", :guitar_amp))
  (keys, congas) = (input_at(plan, "Booker", :keys), input_at(plan, "Zuri", :congas))

  expect clashes_with(plan, :socket(dolores, 6)) == []
  expect clashes_with(plan, :socket(dolores, 10))
    == [:no_power(dolores), :socket_taken(dolores, keys)]
  expect clashes_with(plan, :socket(keys, 8)) == [:no_neighbor(keys)]
  expect clashes_with(plan, :socket(amp, 16)) == [:dead_socket(amp, 16)]
  expect clashes_with(plan, :gear(amp, :sm57_a))
    == [:gear_taken(amp, input_at(plan, "Cleve", :snare))]
  expect clashes_with(plan, :gear(amp, :sm57_c)) == [:gear_backstage(amp, congas)]
  expect clashes_with(plan, :gear(congas, :e609)) == [:gear_on_stage(congas, amp)]
}

test "a mix may be too far away, or have a singer already" {
  plan = opening_day().plan
  (sol, booker) = (player_at(plan, "Sol"), player_at(plan, "Booker"))
  expect clashes_with(plan, :mix(sol, :left)) == [:out_of_earshot(sol)]
  expect clashes_with(plan, :mix(sol, :back_right)) == [:two_singers(sol, booker)]
}
