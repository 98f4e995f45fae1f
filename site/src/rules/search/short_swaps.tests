// Every option that a picker offers is compared with swap_model.tests, on several kinds of day.
import ../helpers {
  input_at, opening_show, player_at, show_before, show_playing, slots_of, tick_next,
}
import ../requests/dead_sockets { mark_dead }
import ../requests/drums { lock_drums }
import ../requests/fiddler { add_fiddler }
import ../swap_model { expect_smallest_swap, swaps_within }

fn choices_in(plan: Plan, set: SetIndex) -> List<Choice> {
  slots = slots_of(plan).filter(slot => plan.set_of(slot.subject()) == set)
  slots.flat_map(slot => slot.options(plan))
}

// Returns the sizes of swap that came up.
fn expect_smallest_swaps(show: Show, set: SetIndex) -> Set<Int> {
  Set.of(choices_in(show.day.plan, set).filter_map(choice => expect_smallest_swap(show, choice)))
}

// The last band and a fiddler fill the box, and a third of its power has gone.
fn crowded(take show: Show) -> Show {
  show = add_fiddler(show, 5) else panic("there's room for her")
  for socket in [13, 14] {
    show = mark_dead(show, socket) else panic("there's just enough room")
  }

  show
}

test "every band's swaps are the smallest, as the day opens" {
  set_time_limit(120s)
  set: SetIndex = each(0, 1, 2, 3, 4, 5)
  sizes = expect_smallest_swaps(opening_show(), set)
  expect if set == 0 { sizes == Set.of([0]) } else { sizes.has(2) }
}

test "swaps are the smallest halfway through each changeover, when it's too late to rig" {
  set_time_limit(120s)
  set: SetIndex = each(1, 2, 3, 4, 5)
  var show = show_before(set)
  tick_next(edit show, 3)
  expect expect_smallest_swaps(show, set).has(2)
  expect set == 5 or expect_smallest_swaps(show, set + 1).has(2)
}

test "swaps are the smallest that leave a playing band alone, unless they're for that band" {
  set_time_limit(120s)
  set: SetIndex = each(1, 2, 3, 4)
  show = show_playing(set)
  expect expect_smallest_swaps(show, set).has(2) and expect_smallest_swaps(show, set + 1).has(2)
}

test "swaps are the smallest with dead sockets, up to four changes and no further" {
  set_time_limit(120s)
  show = crowded(show_before(each(1, 5)))
  plan = show.day.plan
  expect expect_smallest_swaps(show, 5) == Set.of([0, 1, 2, 3, 4])
  expect choices_in(plan, 5).any(
    choice => swaps_within(plan, choice, 4).is_empty()
      and not swaps_within(plan, choice, 5).is_empty()
  )
}

test "swaps are the smallest that leave the locks alone" {
  set_time_limit(120s)
  var show = crowded(lock_drums(opening_show(), 1) else panic("the kit fits every band"))
  plan = copy show.day.plan
  inputs = [input_at(plan, "Zuri", :congas), input_at(plan, "Emeka", :synth)]
  players = [player_at(plan, "Booker"), player_at(plan, "Vesper")]
  show.set_locks(inputs.map(at => Subject.input(at)) + players.map(at => Subject.player(at)), true)
  expect expect_smallest_swaps(show, each(2, 3, 5)).has(2)
}
