import ../helpers { changing, input_at, opening_show, player_at }
import ../lineup { Lineup, Member }
import ../requests/lining_up { fitting_for }

fn swaps_for(plan: Plan, lineup: Lineup) -> Set<List<Slot>> {
  Set.of((fitting_for(plan, lineup) else panic("it doesn't fit")).smallest_swaps())
}

test "a new input that has gear and a socket to spare changes nothing" {
  plan = opening_show().day.plan
  expect swaps_for(plan, changing(plan, "Noor", it => it.sources.push(:vocal)))
    == Set.of([List<Slot>()])
}

test "gear that the next band has rigged is freed by one change, unless that's locked" {
  var plan = opening_show().day.plan
  synth = input_at(plan, "Emeka", :synth)
  keys = input_at(plan, "Lark", :keys)
  lineup = changing(plan, "Yara", it => it.sources.push(:keys))

  // Sockets 7 and 8 are free, and both stereo boxes are backstage.
  expect swaps_for(plan, lineup).size == 2
  plan.inputs[keys].is_locked = true
  expect swaps_for(plan, lineup).size == 1 and swaps_for(plan, lineup).has([:rigging(synth)])
  plan.inputs[synth].is_locked = true
  expect fitting_for(plan, lineup) is none
}

test "a player who moves keeps their mix if it reaches, and otherwise gets one that's free" {
  plan = opening_show().day.plan
  moved = fitting_for(plan, changing(plan, "Mika", it => it.spot = :front_left))
  expect moved?.mixes is some([way]) and way.has(Feed { mix: :left, spot: :front_left })

  var lineup = changing(plan, "Felix", it => it.spot = :front_right)
  lineup.members.pop()
  expect fitting_for(plan, lineup)?.mixes is some([kept])
    and kept.has(Feed { mix: :back_right, spot: :front_right })
}

test "a new singer can take a mix from one who has another" {
  var plan = opening_show().day.plan
  var lineup = changing(plan, "Noor", it => it.sources.push(:vocal))
  plan.players[player_at(plan, "Noor")].mix = :left
  lineup.members.push(Member { name: "Bo", spot: :front_left, sources: [:vocal] })
  expect fitting_for(plan, lineup)?.mixes is some([way])
    and way.has(Feed { mix: :center, spot: :front_center })

  plan.players[player_at(plan, "Noor")].is_locked = true
  expect fitting_for(plan, lineup) is none
}
