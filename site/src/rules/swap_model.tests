// A slow, exhaustive search for the smallest swaps, written from the rules in README.md. It shares
// only the tables of gear and wedges with the code that it checks, and knows nothing of clashes.
import ./choice { Choice, Slot }
import ./gear { Gear, suits }
import ./lineup { Lineup }
import ./plan { Input, Part, Plan, Player }
import ./requests/repairs { Repair }
import ./requests/request { answer }
import ./show { Show }
import ./stage { Mix, reaches, sockets }

// Compares the swap that's offered with all the smallest ones, and returns how many other choices
// it changes. That's none if there's no swap.
pub fn expect_smallest_swap(show: Show, choice: Choice) -> Int? {
  offer = answer(show, :repair(:choose(choice)))
  for size in 0..=4 {
    plans = fair_swaps(show, choice, size)
    if plans.is_empty() { continue }

    :ready(swapped) = offer else panic("a swap of {size} was missed")
    expect plans.has(swapped.day.plan)
    news = Repair.choose(choice).news()
    costs = plans.map(
      plan => (show.revised(plan, news: news) else panic("a fair swap was refused")).cost()
    )
    expect swapped.cost() == costs.min()
    return size
  }

  // Locks are blamed just when they're to blame, and lifting those that are named is enough.
  expect offer is not :ready(_)
  var unlocked = copy show
  unlocked.set_locks(
    if offer is :locked(named) { copy named } else { show.day.plan.subjects() },
    false,
  )
  can_be_freed = any size in 0..=4 { not fair_swaps(unlocked, choice, size).is_empty() }
  expect can_be_freed == (offer is :locked(_))

  // So is a band that's playing, if it's all that stands in the way.
  if not can_be_freed and show.playing_set() is some(playing) {
    expect offer == :refused(:playing(playing))
      or swaps_within(unlocked.day.plan, choice, 4).is_empty()
  }

  none
}

fn fair_swaps(show: Show, choice: Choice, most: Int) -> List<Plan> {
  plan = show.day.plan
  swaps = swaps_within(plan, choice, most)
  playing = show.playing_set() else return swaps
  if plan.set_of(choice.slot().subject()) == playing { return swaps }
  swaps.filter(swap => plan.inputs.all(input => input.set != playing or swap.inputs.has(input)))
}

// Takes back each change of a repair by itself, but for those that she asked for. Each time, a rule
// has to break.
pub fn expect_no_needless_change(before: Plan, after: Plan, repair: Repair) {
  if repair is :save_time(_) { return }
  for gone in before.inputs.filter(input => after.left_out.has(input.part())) {
    expect after.inputs.any(other => compete(gone, other)) or not is_heard(gone, after.dead)
  }

  for at, input in after.inputs {
    part = (input.set, input.spot, input.source)
    was = before.inputs.first_where(other => (other.set, other.spot, other.source) == part)
      else continue
    if repair is :lock_drums(_) and input.source is :kick | :snare | :overhead { continue }
    for (slot, undone) in [
      (Slot.gear(at), Input { ..input, gear: was.gear }),
      (Slot.socket(at), Input { ..input, socket: was.socket }),
      (Slot.rigging(at), Input { ..input, is_rigged: was.is_rigged }),
    ] {
      if undone == input or (repair is :choose(choice) and choice.slot() == slot) { continue }
      is_too_late = undone.is_rigged and was.set == before.finished and undone.gear != was.gear
      has_rival = after.inputs.any(other => other != input and compete(undone, other))
      expect is_too_late or has_rival or not is_heard(undone, after.dead)
    }
  }
}

// The plans that make the choice and keep the rules, with at most this many other changes.
pub fn swaps_within(plan: Plan, choice: Choice, most: Int) -> List<Plan> {
  var found = List<Plan>(), trial = copy plan
  match choice.slot().subject() {
    :player(at) => {
      budget = if choice.slot().chosen_in(plan) == choice { most } else { most + 1 }
      try_mixes(edit trial, plan.players[at].set, 0, budget, edit found)
    }
    :input(at) => for (input, changed) in ways_to_patch(plan, at) {
      trial.inputs[at] = input
      others = changed.count(slot => slot != choice.slot())
      if choice.slot().chosen_in(trial) == choice {
        make_room(edit trial, [at], most - others, edit found)
      }
    }
  }

  found.filter(swap => choice.slot().chosen_in(swap) == choice)
}

// Compares the offer for a lineup that only adds with all its smallest patches. Returns how many
// choices of gear, socket and rigging it changes, or none if that's more than `most`.
pub fn expect_smallest_lineup(show: Show, lineup: Lineup, most: Int) -> Int? {
  before = show.day.plan
  offer = answer(show, :line_up(lineup))
  parts = lineup.parts().filter(part => before.inputs.all(input => input.part() != part))
  casts = casts_for(before, lineup)
  for size in 0..=most {
    var plans = List<Plan>()
    for cast in casts {
      var trial = copy cast
      add_inputs(edit trial, parts, [], size, edit plans)
    }

    if show.playing_set() is some(playing) and playing != lineup.set {
      plans.retain(
        plan => before.inputs.all(input => input.set != playing or plan.inputs.has(input))
      )
    }

    if plans.is_empty() { continue }
    :ready(patched) = offer else panic("a swap of {size} was missed")
    expect plans.has(patched.day.plan)
    costs = plans.map(plan => (show.with_lineup(lineup, plan) else panic("it was refused")).cost())
    expect patched.cost() == costs.min()
    return size
  }

  none
}

// The plans that have the lineup's players, with the fewest changes of mix.
fn casts_for(before: Plan, lineup: Lineup) -> List<Plan> {
  var plans: List<Plan> = [before]
  for member in lineup.members {
    (spot, sings) = (member.spot, member.sources.has(:vocal))
    plans = plans.flat_map(plan => {
      var cast = copy plan
      for edit player in cast.players {
        if (player.set, player.spot) == (lineup.set, spot) { player.sings = sings }
      }

      if member.was_at is not none { return [cast] }
      Mix.all.filter(mix => reaches(mix, spot)).map(mix => Plan {
        ..copy cast,
        players: cast.players + [Player { set: lineup.set, spot, name: member.name, mix, sings }],
      })
    })
  }

  var found = List<Plan>()
  for budget in 0..=6 {
    for edit plan in plans { try_mixes(edit plan, lineup.set, 0, budget, edit found) }
    if not found.is_empty() { break }
  }

  found
}

fn add_inputs(edit plan: Plan, parts: [Part], added: [Size], budget: Int, edit found: List<Plan>) {
  Part { set, spot, source } =
    parts.first() else return make_room(edit plan, added, budget, edit found)
  for gear in Gear.all.filter(gear => suits(source, gear.kind)) {
    for socket in sockets {
      input = Input { set, spot, source, gear, socket }
      if not is_heard(input, plan.dead) or added.any(at => compete(input, plan.inputs[at])) {
        continue
      }

      if plan.inputs.count(other => compete(input, other)) > budget { continue }
      plan.inputs.push(input)
      add_inputs(edit plan, parts[1..], added + [plan.inputs.size - 1], budget, edit found)
      plan.inputs.pop()
    }
  }
}

// An input that's in the way of a settled one has to change, so this tries all that it could
// become.
fn make_room(edit plan: Plan, settled: [Size], budget: Int, edit found: List<Plan>) {
  fixed = settled.map(at => plan.inputs[at])
  var in_the_way = List<Size>()
  for at, input in plan.inputs {
    if not settled.has(at) and fixed.any(other => compete(input, other)) { in_the_way.push(at) }
  }

  if in_the_way.size > budget { return }
  next = in_the_way.first() else return found.push(copy plan)
  before = plan.inputs[next]
  for (input, changed) in ways_to_patch(plan, next) {
    if changed.size > budget or fixed.any(other => compete(input, other)) { continue }
    plan.inputs[next] = input
    make_room(edit plan, settled + [next], budget - changed.size, edit found)
  }

  plan.inputs[next] = before
}

// Every way in which an input would work by itself, and the changes that count for each.
fn ways_to_patch(plan: Plan, at: Size) -> List<(Input, List<Slot>)> {
  was = plan.inputs[at]
  if was.is_locked or was.set < plan.finished { return [(was, [])] }

  var ways = List<(Input, List<Slot>)>()
  for gear in Gear.all.filter(gear => suits(was.source, gear.kind)) {
    is_too_late = was.set == plan.finished and gear != was.gear
    for socket in sockets {
      for is_rigged in [false, true] {
        input = Input { ..was, gear, socket, is_rigged }
        if (is_rigged and is_too_late) or not is_heard(input, plan.dead) { continue }

        var changed = List<Slot>()
        if gear != was.gear { changed.push(:gear(at)) }
        if socket != was.socket { changed.push(:socket(at)) }
        if is_rigged != was.is_rigged and not is_too_late { changed.push(:rigging(at)) }
        ways.push((input, changed))
      }
    }
  }

  ways
}

fn last_hole(input: Input) -> Int {
  if input.gear.kind == :stereo_box { input.socket + 1 } else { input.socket }
}

fn is_heard(input: Input, dead: [Int]) -> Bool {
  (first, last) = (input.socket, last_hole(input))
  (first - 1) / 8 == (last - 1) / 8
    and not dead.any(hole => first <= hole <= last)
    and (first is 3 | 4 | 5 | 6 | 13 | 14 or not input.gear.needs_power)
}

fn first_set_needed(input: Input) -> Int {
  if input.is_rigged { input.set - 1 } else { input.set }
}

fn compete(a: Input, b: Input) -> Bool {
  (a.gear == b.gear and first_set_needed(a) <= b.set and first_set_needed(b) <= a.set)
    or (a.set == b.set and a.socket <= last_hole(b) and b.socket <= last_hole(a))
}

// Gives the band's players every combination of mixes, from the player at `from` on.
fn try_mixes(edit plan: Plan, set: Int, from: Size, budget: Int, edit found: List<Plan>) {
  if budget < 0 { return }
  if from == plan.players.size {
    singers = plan.players.filter(player => player.set == set and player.sings)
    if Set.of(singers.map(singer => singer.mix)).size == singers.size { found.push(copy plan) }
    return
  }

  was = copy plan.players[from]
  is_free = was.set == set and set >= plan.finished and not was.is_locked
  for mix in Mix.all.filter(mix => mix == was.mix or (is_free and reaches(mix, was.spot))) {
    plan.players[from].mix = mix
    try_mixes(
      edit plan,
      set,
      from + 1,
      if mix == was.mix { budget } else { budget - 1 },
      edit found,
    )
  }

  plan.players[from].mix = was.mix
}
