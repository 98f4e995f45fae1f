// What has to hold after a deed. These share no code with the rules that they check.
import ./seen { Seen }
import ../bands { SetIndex }
import ../lineup { Lineup }
import ../patch { Card, Plug }
import ../plan { Input, Part, Plan }
import ../requests/repairs { Repair }
import ../show { Show }
import ../stage_model { Stage }

// That includes a set that has only just been finished.
pub fn expect_records_kept(before: Show, after: Show) {
  finished = after.day.plan.finished
  for set in after.day.plan.sets()[..finished] {
    expect after.account_toward(set).names == before.account_toward(set).names
    expect after.steps(set) == before.steps(set)
    expect after.untouched(set) == before.untouched(set)
  }

  if finished == before.day.plan.finished {
    (now, was) = (after.present.names[..], before.present.names[..])
    expect now.starts_with(was) or was.starts_with(now)
  }
}

pub fn expect_gear_in_one_place(plan: Plan) {
  for set in plan.sets() {
    in_use =
      plan.inputs.filter(input => input.set == set or (input.set == set + 1 and input.is_rigged))
    expect Set.of(in_use.map(input => input.gear)).size == in_use.size
  }
}

// Doing all that the cards say leaves every cable, wedge and spare mic where the plan wants it.
// `plan` is the one that the set has, or had as it was finished.
pub fn expect_cards_arrive(show: Show, set: SetIndex, plan: Plan, seen: Seen) {
  (ticked, steps) = (seen.ticked[..], show.steps(set))
  finished = show.day.plan.finished
  expect steps[..ticked.size] == ticked

  untouched =
    seen.start.holes.values().filter(plug => not steps.any(step => touches(step.card, plug)))
  expect Set.of(show.untouched(set)) == Set.of(untouched)

  var stage = seen.stage()
  for step in steps[ticked.size..] {
    if step.card is :plug_in(plug) { expect stage.lying.get(plug.gear) == step.place }

    stage.follow(step)
  }

  for (gear, place) in show.strays(set) {
    expect stage.lying.get(gear) == place
    stage.lying[gear] = :gear_case
  }

  wanted = Stage.during(plan, set)
  expect stage.holes == wanted.holes and stage.wedges == wanted.wedges
  expect set < finished
    or stage.holes.all((hole, _) => not show.day.plan.dead.any(dead => dead == hole))

  // What's to be rigged is carried backstage from wherever it lies, once the set is playing.
  expect stage.lying.all(
    (gear, place) => place == :gear_case or wanted.lying.get(gear) == :backstage
  )
  if set == finished and seen.is_playing() { expect stage.lying == wanted.lying }
}

fn touches(card: Card, plug: Plug) -> Bool {
  card is :unplug(other) | :move(other, _) and other.gear == plug.gear
}

pub fn expect_granted(repair: Repair, after: Plan, playing: SetIndex?) {
  match repair {
    :choose(choice) => expect choice.slot().chosen_in(after) == choice
    :put_back(part) => expect after.inputs.count(input => input.part() == part) == 1
    :add_fiddler(set) => expect fiddles_in(after, set) == 1
    :remove_fiddler(set) => expect fiddles_in(after, set) == 0
    :lock_drums(model) => expect_one_kit(after, model, playing)
    // The watch keeps its own list of dead sockets, which is compared after every deed.
    :mark_dead(_, _) | :mark_working(_) | :save_time(_) => {}
  }
}

fn fiddles_in(plan: Plan, set: SetIndex) -> Int {
  plan.inputs.count(input => input.set == set and input.spot == :guest)
}

fn expect_one_kit(plan: Plan, model: SetIndex, playing: SetIndex?) {
  drums = plan.inputs.filter(input => input.source is :kick | :snare | :overhead)
  to_come = drums.filter(drum => drum.set >= plan.finished)
  expect to_come.all(drum => drum.is_locked)
  for wanted in drums.filter(drum => drum.set == model) {
    for drum in to_come.filter(drum => playing != drum.set and drum.source == wanted.source) {
      expect (drum.gear, drum.socket) == (wanted.gear, wanted.socket)
    }
  }
}

pub fn expect_left_alone(before: Plan, after: Plan, repair: Repair) {
  for input in before.inputs {
    if input.is_locked or input.set < before.finished { expect after.inputs.has(input) }
  }

  kept = band_parts(before).filter(part => not (repair is :mark_dead(_, named) and named.has(part)))
  expect band_parts(after).filter(part => repair != :put_back(part)) == kept

  for player in before.players {
    if player.is_locked or player.set < before.finished { expect after.players.has(player) }
  }
}

fn band_parts(plan: Plan) -> List<Part> {
  plan.inputs.filter(input => input.spot != :guest).map(input => input.part())
}

pub fn expect_playing_band_left_alone(before: Plan, after: Plan, repair: Repair) {
  playing = before.finished
  may_change = match repair {
    :choose(choice) => before.set_of(choice.slot().subject()) == playing
    :put_back(part) => part.set == playing
    :add_fiddler(set) | :remove_fiddler(set) => set == playing
    :mark_dead(socket, _) => Stage.during(before, playing).holes.has(socket)
    else => false
  }

  (was, now) = (Stage.during(before, playing), Stage.during(after, playing))
  expect may_change or (now.holes == was.holes and now.wedges == was.wedges)
}

// `stage` is the stage as it is now.
pub fn expect_cancelled(before: Plan, after: Plan, set: SetIndex, stage: Stage) {
  on_stage = Stage.during(before, set - 1).holes.values().map(plug => plug.gear)
  var inputs = before.inputs.filter(input => input.set != set)
  for edit input in inputs {
    if input.set > set { input.set -= 1 }
    is_too_late = set == before.finished and stage.lying.get(input.gear) != :backstage
    if input.set == set and (on_stage.has(input.gear) or is_too_late) { input.is_rigged = false }
  }

  expect after.inputs == inputs and after.bands == before.bands[..set] + before.bands[set + 1..]
  expect after.players.map(player => copy player.name)
    == before.players.filter(player => player.set != set).map(player => copy player.name)
}

pub fn expect_lined_up(before: Plan, after: Plan, lineup: Lineup, playing: SetIndex?) {
  set = lineup.set
  expect after.bands == before.bands
  for other in before.sets() {
    if other < before.finished or (other != set and playing == other) {
      expect after.inputs.filter(it => it.set == other)
        == before.inputs.filter(it => it.set == other)
    }

    if other != set {
      expect after.players.filter(it => it.set == other)
        == before.players.filter(it => it.set == other)
    }
  }

  var parts = before.parts().filter(part => part.set != set or part.spot == :guest)
  expect after.players.count(it => it.set == set and it.spot != :guest) == lineup.members.size
  for member in lineup.members {
    player = after.players.first_where(it => it.set == set and it.spot == member.spot)
    expect player?.name == member.name and player?.sings == member.sources.has(:vocal)
    for source in member.sources {
      part = Part { set, spot: member.spot, source }
      parts.push(part)
      had = member.was_at.map(spot => Part { ..part, spot })
      now = after.inputs.first_where(input => input.part() == part) else continue
      match before.inputs.first_where(input => input.part() == had) {
        some(was) => expect not was.is_locked or now == Input { ..was, spot: member.spot }
        none => expect not now.is_rigged and (source.is_drum() or not now.is_locked)
      }
    }
  }

  expect Set.of(after.parts()) == Set.of(parts) and after.parts().size == parts.size
}
