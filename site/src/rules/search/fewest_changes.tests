import ../helpers { changing, input_at, opening_show, player_at }
import ../lineup { Member }

fn swaps_for(plan: Plan, lineup: Lineup) -> Set<List<Slot>> {
  Set.of((Fitting.of(plan, lineup) else panic("it doesn't fit")).smallest_swaps())
}

test "a new input that has gear and a socket to spare changes nothing" {
  plan = opening_show().day.plan
  expect swaps_for(plan, changing(plan, "Noor", it => it.sources.push(:vocal)))
    == Set.of([List<Slot>()])
}

test "gear that the next band has rigged is freed by one change, unless that's locked" {
  var plan = opening_show().day.plan
  synth = input_at(plan, "Emeka", :synth)
  keys = input_at(plan, "Lark", :keys)
  lineup = changing(plan, "Yara", it => it.sources.push(:keys))

  // Sockets 7 and 8 are free, and both stereo boxes are backstage.
  expect swaps_for(plan, lineup).size == 2
  plan.inputs[keys].is_locked = true
  expect swaps_for(plan, lineup).size == 1 and swaps_for(plan, lineup).has([:rigging(synth)])
  plan.inputs[synth].is_locked = true
  expect Fitting.of(plan, lineup) is none
}

test "a player who moves keeps their mix if it reaches, and otherwise gets one that's free" {
  plan = opening_show().day.plan
  mika = player_at(plan, "Mika")
  moved = Fitting.of(plan, changing(plan, "Mika", it => it.spot = :front_left))
  expect moved?.mixes is some([way]) and way.has(:mix(mika, :left))

  felix = player_at(plan, "Felix")
  var lineup = changing(plan, "Felix", it => it.spot = :front_right)
  lineup.members.pop()
  expect Fitting.of(plan, lineup)?.mixes is some([kept]) and kept.has(:mix(felix, :back_right))
}

test "a new singer can take a mix from one who has another" {
  var plan = opening_show().day.plan
  ansel = player_at(plan, "Ansel")
  var lineup = changing(plan, "Noor", it => it.sources.push(:vocal))
  plan.players[player_at(plan, "Noor")].mix = :left
  lineup.members.push(Member { name: "Bo", spot: :front_left, sources: [:vocal] })
  expect Fitting.of(plan, lineup)?.mixes is some([way]) and way.has(:mix(ansel, :center))

  plan.players[player_at(plan, "Noor")].is_locked = true
  expect Fitting.of(plan, lineup) is none
}
