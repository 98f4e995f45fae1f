import random
import ./drums { are_drums_locked, kit_of, lock_drums }
import ../bands { Band, at }
import ../choice { Choice }
import ../drawn_days { drawn_day, grown }
import ../helpers {
  changes, changing, full_lineup, granted, input_at, opening_show, player_at, tick_next,
}
import ../lineup { Member }
import ../swap_model { expect_smallest_lineup }

test "a new vocal takes the mic that's plugged in already, and nothing else changes" {
  show = opening_show()
  sung = granted(show, :line_up(changing(show.day.plan, "Noor", it => it.sources.push(:vocal))))
  vocal = sung.day.plan.inputs[input_at(sung.day.plan, "Noor", :vocal)]
  expect vocal == Input { set: 1, spot: :back_left, source: :vocal, gear: :kms105, socket: 14 }
  expect changes(show, sung) == [] and [sung.seconds(1), sung.seconds(2)] == [500, 345]
}

test "a player who moves keeps all but a mix that no longer reaches" {
  show = opening_show()
  moved = granted(show, :line_up(changing(show.day.plan, "Mika", it => it.spot = :front_left)))
  expect changes(show, moved) == [:mix(player_at(show.day.plan, "Mika"), :left)]
  expect [moved.seconds(1), moved.seconds(2)] == [410, 445]
}

test "a band that fills the box is patched, and the same band after it needs no cards" {
  first = Band { name: "Owls", starts: at(20, 0), ends: at(21, 0) }
  second = Band { name: "Bats", starts: at(21, 10), ends: at(22, 0) }
  var show = granted(opening_show().new_day(first), :line_up(full_lineup(0)))
  expect show.day.plan.is_full(0)
  show = granted(
    show.with_bands([first, second]) else panic("they're in order"),
    :line_up(full_lineup(1)),
  )
  expect show.cards_left(1) == []
}

test "a lock is named if the lineup removes it or has to change it, and not otherwise" {
  var show = opening_show()
  plan = copy show.day.plan
  show.set_locks(plan.subjects(), true)
  (mika, vocal) = (Subject.player(player_at(plan, "Mika")), input_at(plan, "Mika", :vocal))
  expect answer_lineup(show, changing(plan, "Mika", it => it.name = "Mia")) is :ready(_)
  expect answer_lineup(show, changing(plan, "Mika", it => it.spot = :front_left)) == :locked([mika])
  expect answer_lineup(show, changing(plan, "Mika", it => it.sources = [:guitar_amp]))
    == :locked([:input(vocal)])
}

fn with_owls(show: Show) -> Show {
  owls = Band { name: "Owls", starts: at(20, 0), ends: at(21, 0) }
  show.with_bands(show.day.plan.bands + [owls]) else panic("they come last")
}

test "a new drum copies the last set's, and moves whoever is in its way" {
  var show = with_owls(lock_drums(opening_show(), 3) else panic("the brass band's kit fits"))
  tuba = Member { name: "Lou", spot: :back_left, sources: [:tuba] }
  show = granted(show, :line_up(Lineup { ..Lineup.of(show.day.plan, 6), members: [tuba] }))
  lou = show.day.plan.inputs.size - 1
  for choice in [Choice.gear(lou, :d112), :socket(lou, 1)] {
    show = show.with_choice(choice) else panic("nobody else is in the band")
  }

  var lineup = Lineup.of(show.day.plan, 6)
  lineup.members.push(Member { name: "Bo", spot: :riser, sources: [:kick] })
  drummed = granted(show, :line_up(lineup))
  expect kit_of(drummed.day.plan, 6)
    == [Input { set: 6, spot: :riser, source: :kick, gear: :d112, socket: 1, is_locked: true }]
  expect changes(show, drummed).size == 2

  show.set_locks([:input(lou)], true)
  expect answer_lineup(show, lineup) == :locked([:input(lou)])
}

test "a drummer who replaces a locked one is locked too" {
  show = lock_drums(opening_show(), 3) else panic("the brass band's kit fits")
  lineup = changing(show.day.plan, each("Pip", "Dag"), it => it.was_at = none)
  :locked(named) = answer_lineup(show, lineup) else panic("the old drums are locked")
  replaced = granted(show.unlocked(named), :line_up(lineup)).day.plan
  expect named.size == 3 and are_drums_locked(replaced)
  expect kit_of(replaced, lineup.set) == kit_of(show.day.plan, lineup.set)
}

test "a new drum that no set to come has is locked where it fits" {
  var show = opening_show()
  for set in [1, 2, 3, 4] { show.finish(set) }
  show = granted(show, :line_up(changing(show.day.plan, "Dag", it => it.sources = [:kick])))
  show = lock_drums(show, 5) else panic("it's their own kit")
  drummed =
    granted(show, :line_up(changing(show.day.plan, "Dag", it => it.sources.push(:overhead))))
  expect kit_of(drummed.day.plan, 5).count(drum => drum.is_locked) == 2
}

test "if a locked drum wastes power that a lineup needs, its lock is named" {
  // The brass band's snare is in socket 3.
  show = with_owls(lock_drums(opening_show(), 3) else panic("the brass band's kit fits"))
  lineup = Lineup { ..full_lineup(6), locks_drums: true }
  snare = Subject.input(input_at(show.day.plan, "Dag", :snare))
  expect answer_lineup(show, lineup) == :locked([snare])
  kit = kit_of(granted(show.unlocked([snare]), :line_up(lineup)).day.plan, 6)
  expect kit.map(drum => drum.is_locked) == [true, false, true]
}

test "a band with no players gets any lineup that fits, and disturbs nobody needlessly" (
  seed: u32,
) {
  set_time_limit(300s)
  var rng = random.new(seed)
  full = drawn_day(edit rng, 30)
  set = full.day.plan.sets()[rng.below(8)]

  // The patch that the band had shows that its lineup fits between the others, as they are.
  entered = Lineup.of(full.day.plan, set).members.map(member => Member { ..member, was_at: none })
  var emptied = granted(full, :line_up(Lineup { set, members: [] }))
  if rng.below(2) == 0 { emptied.set_locks(copy emptied.day.plan.subjects(), true) }
  expect changes(emptied, granted(emptied, :line_up(Lineup { set, members: entered }))) == []
}

test "one or two new inputs get the smallest swap, and the quickest of those" (seed: u32) {
  set_time_limit(300s)
  var rng = random.new(seed)
  var show = drawn_day(edit rng, 8 + rng.below(8))
  show.finish(0)
  ticks = min(rng.below(40), show.cards_left(1).size)
  tick_next(edit show, ticks)
  show.set_locks(show.day.plan.subjects().filter(_ => rng.below(8) == 0), true)
  for set in [1, 2, 7] {
    _ = expect_smallest_lineup(show, grown(show.day.plan, set, 1 + rng.below(2), edit rng), 2)
  }
}
