import json
import ./gear { Source }
import ./helpers { input_at, player_at }
import ./opening { opening_day }
import ./stage { Mix }

fn allows(name: Str, source: Source, change: fn(edit Input)) -> Bool {
  var plan = opening_day().plan
  at = input_at(plan, name, source)
  change(edit plan.inputs[at])
  Day.of(plan) is not none
}

fn allows_mix(name: Str, mix: Mix) -> Bool {
  var plan = opening_day().plan
  at = player_at(plan, name)
  plan.players[at].mix = mix
  Day.of(plan) is not none
}

test "gear has to suit its source, and have power if it needs that" {
  expect not allows("Dolores", :vocal, input => input.gear = :d112)
  expect not allows("Dolores", :vocal, input => input.socket = 16)
  expect allows("Dolores", :vocal, input => input.socket = 6)
}

test "keys need two free sockets side by side in one bank" {
  expect allows("Booker", :keys, input => input.socket = 7)
  expect not allows("Booker", :keys, input => input.socket = 8)
  expect not allows("Booker", :keys, input => input.socket = 11)
  expect not allows("Booker", :keys, input => input.socket = 16)
  expect not allows("Sol", :vocal, input => input.socket = 10)
}

test "gear that's being rigged for the next band is unavailable, and its other gear is free" {
  expect not allows("Sol", :guitar_amp, input => input.gear = :sm57_c)
  expect allows("Sol", :guitar_amp, input => input.gear = :md421)
  expect allows("Mika", :guitar_amp, input => input.gear = :sm57_c)
  expect not allows("Booker", :keys, input => input.is_rigged = true)
}

test "a mix has to reach its player, and can have only one singer" {
  expect not allows_mix("Ines", :right)
  expect allows_mix("Ines", :center)
  expect not allows_mix("Sol", :back_right)
}

test "a dead socket counts only against sets that aren't finished" {
  plan = opening_day().plan
  expect Day.of(Plan { ..plan, dead: [16], finished: 4 }) is none
  expect Day.of(Plan { ..plan, dead: [16], finished: 5 }) is not none
  expect Day.of(Plan { ..plan, dead: [8], finished: 5 }) is none
}

test "a day has one to eight bands in order, and nobody who's in none of them" {
  plan = opening_day().plan
  expect Day.of(Plan { bands: plan.bands[..1] }) is not none
  expect Day.of(Plan { bands: [] }) is none
  expect Day.of(Plan { bands: plan.bands.reversed() }) is none
  expect Day.of(Plan { bands: plan.bands[..1], finished: 2 }) is none
  expect Day.of(Plan { ..plan, bands: plan.bands[..5] }) is none
}

test "a saved day reads back, unless it breaks a rule" {
  day = opening_day()
  saved = json.encode(day)
  expect json.try_decode<Day>(saved) == day
  expect json.try_decode<Day>(saved.replace("sm58_b", "sm58_a")) is none
}
