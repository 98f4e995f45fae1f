// Random days, in which anything that the engineer can do is followed by checking the brief's rules
// in the plainest way. The checks share no code with the rules.
import json
import ./bands { SetIndex, sets }
import ./choice { Slot }
import ./helpers { opening_show }
import ./patch { Plug }
import ./plan { Plan }
import ./repairs { Request, answer }
import ./show { Show }
import ./stage { Socket }

type Deed =
  | choose(slot: u8, option: u8)
  | lock(subject: u8)
  | mark_dead(Socket)
  | lock_drums(SetIndex)
  | add_fiddler(SetIndex)
  | remove_fiddler(SetIndex)
  | save_time(SetIndex)
  | tick(cards: SetIndex)
  | finish

test "the rules hold whatever happens during the day" (deeds: [Deed; 8]) {
  set_time_limit(120s)
  var show = opening_show()
  for deed in deeds {
    carry_out(edit show, deed)
    expect_gear_in_one_place(show.day.plan)
    for set in sets { expect_cards_arrive(show, set) }
  }

  expect json.try_decode<Show>(json.encode(show)) == show
}

fn carry_out(edit show: Show, deed: Deed) {
  plan = copy show.day.plan
  match deed {
    :choose(slot, option) => {
      options = nth_slot(plan, slot).options(plan)
      ask(edit show, :choose(options[Int(option) % options.size]))
    }
    :lock(subject) => show.set_locks([plan.subjects()[Int(subject) % plan.subjects().size]], true)
    :mark_dead(socket) => ask(edit show, :mark_dead(socket))
    :lock_drums(set) => ask(edit show, :lock_drums(set))
    :add_fiddler(set) => ask(edit show, :add_fiddler(set))
    :remove_fiddler(set) => ask(edit show, :remove_fiddler(set))
    :save_time(set) => ask(edit show, :save_time(set))
    :tick(cards) => for _ in 0..=cards {
      card = copy show.cards_left(show.present_set() else return).first() else return
      show.tick(card)
    }
    :finish => show.finish(show.present_set() else return)
  }
}

// Small numbers are the likeliest, so they stand for the last band, which is the most crowded.
fn nth_slot(plan: Plan, n: Int) -> Slot {
  at = plan.inputs.size - 1 - n / 4 % plan.inputs.size
  match n % 4 {
    0 => :socket(at)
    1 => :gear(at)
    2 if not plan.inputs[at].source.is_drum() => :rigging(at)
    else => :mix(at % plan.players.size)
  }
}

fn ask(edit show: Show, request: Request) {
  match answer(show, request) {
    :ready(repaired) => {
      expect_left_alone(show.day.plan, repaired.day.plan)
      if request is :choose(choice) { expect choice.slot().chosen_in(repaired.day.plan) == choice }
      show = repaired
    }
    :locked(subjects) => {
      // Lifting just the locks that were named has to be enough.
      show.set_locks(subjects, false)
      expect answer(show, request) is :ready(_)
    }
    :no_way => {}
  }
}

fn expect_left_alone(before: Plan, after: Plan) {
  for at, input in before.inputs {
    if input.is_locked or input.set < before.finished { expect after.inputs.has(input) }
    if input.spot != :guest { expect after.inputs[at].source == input.source }
  }

  for player in before.players {
    if player.is_locked or player.set < before.finished { expect after.players.has(player) }
  }
}

fn expect_gear_in_one_place(plan: Plan) {
  for set in sets {
    in_use =
      plan.inputs.filter(input => input.set == set or (input.set == set + 1 and input.is_rigged))
    expect Set.of(in_use.map(input => input.gear)).size == in_use.size
  }
}

// Follows the cards on a stage box of sixteen holes.
fn expect_cards_arrive(show: Show, set: SetIndex) {
  var holes = Map<Int, Plug>(), wanted = Map<Int, Plug>()
  for input in show.day.plan.inputs {
    plug = Plug { gear: input.gear, socket: input.socket, source: input.source, spot: input.spot }
    if input.set == set - 1 { push_in(edit holes, plug) }
    if input.set == set { push_in(edit wanted, plug) }
  }

  for step in show.steps(set) {
    if step.card is :unplug(plug) | :move(plug, _) { pull_out(edit holes, plug) }
    if step.card is :plug_in(plug) | :move(_, plug) { push_in(edit holes, plug) }
  }

  expect holes == wanted
}

fn push_in(edit holes: Map<Int, Plug>, plug: Plug) {
  expect holes.all((_, other) => other.gear != plug.gear)
  width = if plug.gear.kind == :stereo_box { 2 } else { 1 }
  for hole in plug.socket..plug.socket + width {
    expect hole <= 16 and not holes.has(hole)
    holes[hole] = plug
  }
}

fn pull_out(edit holes: Map<Int, Plug>, plug: Plug) {
  expect holes.get(plug.socket) == plug
  holes.retain((_, other) => other != plug)
}
