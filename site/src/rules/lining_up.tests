import random
import ./bands { Band, at }
import ./drawn_days { drawn_day, grown }
import ./helpers { changes, changing, full_lineup, input_at, opening_show, player_at }
import ./plan { Subject }
import ./repairs { answer }
import ./swap_model { expect_smallest_lineup }

fn lined_up(show: Show, lineup: Lineup) -> Show {
  :ready(offer) = answer(show, :line_up(lineup)) else panic("the lineup was refused")
  offer
}

test "a new vocal takes the mic that's plugged in already, and nothing else changes" {
  show = opening_show()
  sung = lined_up(show, changing(show.day.plan, "Noor", it => it.sources.push(:vocal)))
  vocal = sung.day.plan.inputs[input_at(sung.day.plan, "Noor", :vocal)]
  expect vocal == Input { set: 1, spot: :back_left, source: :vocal, gear: :kms105, socket: 14 }
  expect changes(show, sung) == [] and [sung.seconds(1), sung.seconds(2)] == [500, 345]
}

test "a player who moves keeps all but a mix that no longer reaches" {
  show = opening_show()
  moved = lined_up(show, changing(show.day.plan, "Mika", it => it.spot = :front_left))
  expect changes(show, moved) == [:mix(player_at(show.day.plan, "Mika"), :left)]
  expect [moved.seconds(1), moved.seconds(2)] == [410, 445]
}

test "a band that fills the box is patched, and the same band after it needs no cards" {
  first = Band { name: "Owls", starts: at(20, 0), ends: at(21, 0) }
  second = Band { name: "Bats", starts: at(21, 10), ends: at(22, 0) }
  var show = lined_up(opening_show().new_day(first), full_lineup(0))
  expect show.day.plan.is_full(0)
  show = lined_up(show.with_bands([first, second]) else panic("they're in order"), full_lineup(1))
  expect show.cards_left(1) == []
}

test "a lock is named if the lineup removes it or has to change it, and not otherwise" {
  var show = opening_show()
  plan = copy show.day.plan
  show.set_locks(plan.subjects(), true)
  (mika, vocal) = (Subject.player(player_at(plan, "Mika")), input_at(plan, "Mika", :vocal))
  expect answer(show, :line_up(changing(plan, "Mika", it => it.name = "Mia"))) is :ready(_)
  expect answer(show, :line_up(changing(plan, "Mika", it => it.spot = :front_left)))
    == :locked([mika])
  expect answer(show, :line_up(changing(plan, "Mika", it => it.sources = [:guitar_amp])))
    == :locked([:input(vocal)])
}

test "one or two new inputs get the smallest swap, and the quickest of those" (seed: u32) {
  set_time_limit(300s)
  var rng = random.new(seed)
  var show = drawn_day(edit rng, 8 + rng.below(8))
  show.finish(0)
  ticks = rng.below(40)
  for card in copy show.cards_left(1) {
    if show.progress.done.size < ticks { show.tick(card) }
  }

  show.set_locks(show.day.plan.subjects().filter(_ => rng.below(8) == 0), true)
  for set in [1, 2, 7] {
    _ = expect_smallest_lineup(show, grown(show.day.plan, set, 1 + rng.below(2), edit rng), 2)
  }
}
