import ./helpers { changing, input_at, opening_show, player_at, show_playing }

test "each fault names the player" {
  plan = opening_show().day.plan
  expect Lineup.of(plan, 1).fault() is none
  expect changing(plan, "Mika", it => it.name = "").fault() == :bad_name(4)
  expect changing(plan, "Mika", it => it.spot = :guest).fault() == :on_guest_spot(4)
  expect changing(plan, "Mika", it => it.spot = :front_center).fault() == :spot_taken(4, 3)
  expect changing(plan, "Mika", it => it.sources.push(:vocal)).fault() == :input_twice(4, :vocal)
  expect changing(plan, "Mika", it => it.sources.push(:snare)).fault() == :drum_off_riser(4, :snare)
  expect changing(plan, "Pip", it => it.spot = :front_left).fault() == :drum_off_riser(0, :kick)
  expect changing(plan, "Pip", it => it.sources.push(:vocal)).fault() is none
  expect changing(plan, "Pip", it => it.sources += [:vocal, :congas]).fault() == :too_many_inputs(0)
}

test "two players who trade spots take their own choices and left-out inputs with them" {
  opening = opening_show().day.plan
  plan = opening.leaving_out([opening.inputs[input_at(opening, "Mika", :vocal)].part()])
  var lineup = changing(plan, "Mika", it => it.spot = :front_center)
  lineup.members[3].spot = :front_right
  carried = lineup.carried(plan)
  expect carried.left_out == [Part { set: 1, spot: :front_center, source: :vocal }]
  expect carried.players[player_at(carried, "Mika")].sings
  expect carried.inputs[input_at(carried, "Ansel", :vocal)]
    == Input { set: 1, spot: :front_right, source: :vocal, gear: :sm58_b, socket: 15 }

  lineup.members.pop()
  expect lineup.carried(plan).left_out == []
}

test "a proposal is refused unless it has just the lineup that she entered" {
  show = opening_show()
  plan = show.day.plan
  lineup = changing(plan, "Mika", it => it.sources = [:vocal])
  expect show.with_lineup(lineup, lineup.carried(plan)) is not none
  for other in [
    Lineup.of(plan, 1),
    changing(plan, "Mika", it => it.sources = []),
    changing(plan, "Mika", it => it = Member { ..it, name: "Mia", sources: [:vocal] }),
  ] {
    expect show.with_lineup(lineup, other.carried(plan)) is none
  }

  without_sax = changing(plan, "Ines", it => it.sources = []).carried(plan)
  expect show.with_lineup(lineup, lineup.carried(without_sax)) is none
}

test "a lineup can rename a locked player, but not remove a lock or change a finished set" {
  var show = opening_show()
  plan = copy show.day.plan
  show.set_locks([:player(player_at(plan, "Mika")), :input(input_at(plan, "Mika", :vocal))], true)
  for (lineup, is_allowed) in [
    (changing(plan, "Mika", it => it.name = "Mia"), true),
    (changing(plan, "Mika", it => it.sources = [:guitar_amp]), false),
    (changing(plan, "Wren", it => it.name = "Robin"), false),
  ] {
    expect (show.with_lineup(lineup, lineup.carried(show.day.plan)) is not none) == is_allowed
  }
}

test "only its own lineup can change a playing set" {
  show = show_playing(1)
  var proposal = copy show.day.plan
  proposal.inputs[input_at(show.day.plan, "Ansel", :vocal)].socket = 16
  expect show.with_lineup(Lineup.of(proposal, 1), proposal) is not none
  expect show.with_lineup(Lineup.of(proposal, 2), proposal) is none
}
