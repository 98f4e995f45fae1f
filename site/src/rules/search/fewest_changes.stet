// Finds the fewest choices that have to change for a band to fit. What's new has no choices yet,
// and is left open throughout, so making room for one new input never shuts out another.
import ./shortage { Need, shortage }
import ../bands { SetIndex }
import ../choice { Choice, Slot }
import ../gear { Gear, gear_for }
import ../patch { Feed, Plug }
import ../plan { Input, Part, Plan, Player }
import ../stage { Mix, Spot, reaches }

pub data NewPlayer { spot: Spot, name: Text, sings: Bool }

// If it has a `model`, it has to have the same gear and socket.
pub data NewInput { part: Part, is_locked: Bool = false, model: Input? = none }

// A band that's to be fitted in. Wherever its players or its inputs are listed, those that the plan
// has come first, and then the new ones.
pub type Fitting {
  pub readonly set: SetIndex,
  // It has nothing that's new, and the band's choices in it may clash.
  pub readonly plan: Plan,
  // Each way to give the band its mixes that changes the fewest.
  pub readonly mixes: List<List<Feed>>,
  inputs: List<Size>,
  new_inputs: List<NewInput>,
  new_players: List<NewPlayer>,
  rigged_next: List<Size>,
  gear_before: List<Gear>,
}

// This is none unless some patch holds the set with every lock left alone.
pub fn Fitting.of(
  take plan: Plan,
  set: SetIndex,
  new_inputs: [NewInput] = [],
  new_players: [NewPlayer] = [],
) -> Fitting? {
  if plan.is_finished(set) { return none }
  fitting = Fitting {
    set,
    mixes: fewest_mix_changes(listeners(plan, set, new_players)),
    inputs: plan.inputs_where(input => input.set == set),
    new_inputs,
    new_players,
    rigged_next: plan.inputs_where(input => input.set == set + 1 and input.is_rigged),
    gear_before: plan.inputs.filter(input => input.set + 1 == set).map(input => input.gear),
    plan,
  }

  if fitting.mixes.is_empty() or not fitting.fits(fitting.slots()) { none } else { fitting }
}

// Each of the band's inputs, and whether it's rigged.
pub fn Fitting.parts(self) -> List<(Part, Bool)> {
  @inputs.map(at => (@plan.inputs[at].part(), @plan.inputs[at].is_rigged))
    + @new_inputs.map(new => (new.part, false))
}

// The plan in which the band has a plug for each input, and a feed for each player.
pub fn Fitting.plan_with(self, plugs: [Plug], feeds: [Feed]) -> Plan {
  var plan = copy @plan
  for position, at in @inputs {
    Choice.gear(at, plugs[position].gear).apply(edit plan)
    plan.inputs[at].socket = plugs[position].socket
  }

  for position, new in @new_inputs {
    Plug { gear, socket, source, spot } = plugs[@inputs.size + position]
    plan.inputs.push(Input { set: @set, spot, source, gear, socket, is_locked: new.is_locked })
  }

  var mixes = feeds.map(feed => feed.mix)
  for edit player in plan.players {
    if player.set == @set { player.mix = mixes.remove(0) }
  }

  for position, NewPlayer { spot, name, sings } in @new_players {
    plan.players.push(Player { set: @set, spot, name, sings, mix: mixes[position] })
  }

  plan
}

// A new player has no mix yet.
data Listener { spot: Spot, sings: Bool, mix: Mix? = none, is_locked: Bool = false }

fn listeners(plan: Plan, set: SetIndex, new_players: [NewPlayer]) -> List<Listener> {
  plan.players
      .filter(player => player.set == set)
      .map(it => Listener { spot: it.spot, sings: it.sings, mix: it.mix, is_locked: it.is_locked })
    + new_players.map(new => Listener { spot: new.spot, sings: new.sings })
}

// Two wedges reach each spot, so there are few enough ways to try them all.
fn fewest_mix_changes(band: [Listener]) -> List<List<Feed>> {
  var ways: List<(List<Feed>, Int)> = [([], 0)]
  for listener in band {
    options = Mix.all.filter(
      mix => reaches(mix, listener.spot) and (mix == listener.mix or not listener.is_locked)
    )
    ways = ways.flat_map(((feeds, changes)) => {
      free = options.filter(mix => not (listener.sings and is_sung_on(mix, feeds, band)))
      free.map(mix => {
        is_change = listener.mix is some(was) and was != mix
        (feeds + [Feed { mix, spot: listener.spot }], if is_change { changes + 1 } else { changes })
      })
    })
  }

  fewest = ways.map(((_, changes)) => changes).min()
  ways.filter(((_, changes)) => changes == fewest).map(((feeds, _)) => feeds)
}

fn is_sung_on(mix: Mix, feeds: [Feed], band: [Listener]) -> Bool {
  any at, feed in feeds { feed.mix == mix and band[at].sings }
}

// The choices that could make room by changing. Another set is only ever in the way through what's
// rigged, and one change always clears that, if only by setting up in the gap. So a rigging slot
// stands for any such change.
fn Fitting.slots(self) -> List<Slot> {
  own = @inputs.filter(at => not @plan.inputs[at].is_locked)
  rigged = own.filter(at => @is_still_to_be_rigged(at))
    + @rigged_next.filter(at => not @plan.inputs[at].is_locked)
  own.flat_map(at => [Slot.gear(at), :socket(at)]) + rigged.map(at => Slot.rigging(at))
}

fn Fitting.is_still_to_be_rigged(self, at: Size) -> Bool {
  @plan.inputs[at].is_rigged and @set > @plan.finished
}

// What each of the band's inputs can have, if these slots may change and no others.
pub fn Fitting.needs(self, freed: [Slot]) -> List<Need> {
  var needs = @inputs.map(at => @need_of(at, freed)) + @new_inputs.map(new => new.need())
  for at in @rigged_next {
    if freed.has(:rigging(at)) { continue }
    for edit need in needs { need.gear.retain(gear => gear != @plan.inputs[at].gear) }
  }

  needs
}

fn Fitting.need_of(self, at: Size, freed: [Slot]) -> Need {
  input = @plan.inputs[at]
  var gear: List<Gear> = if freed.has(:gear(at)) { gear_for(input.source) } else { [input.gear] }
  if @is_still_to_be_rigged(at) and not freed.has(:rigging(at)) {
    gear.retain(item => not @gear_before.has(item))
  }

  socket = if freed.has(:socket(at)) { none } else { some(input.socket) }
  Need { source: input.source, gear, socket }
}

fn NewInput.need(self) -> Need {
  source = @part.source
  model = @model else return Need.of(source)
  Need { source, gear: [model.gear], socket: model.socket }
}

fn Fitting.fits(self, freed: [Slot]) -> Bool { shortage(@needs(freed), @plan.dead) is none }

// Every smallest set of slots whose changing lets the band fit.
pub fn Fitting.smallest_swaps(self) -> List<List<Slot>> {
  var knots = List<List<Slot>>(), found = List<List<Slot>>(), size = 0
  while found.is_empty() {
    @untie([], [], size, edit knots, edit found)
    size += 1
  }

  found
}

// A knot is some slots of which at least one has to change. Those that are known are remembered, so
// most sets of slots are ruled out without asking whether they fit.
fn Fitting.untie(
  self,
  freed: [Slot],
  kept: [Slot],
  changes_left: Int,
  edit knots: List<List<Slot>>,
  edit found: List<List<Slot>>,
) {
  if knots.all(knot => knot.any(slot => freed.has(slot))) {
    if @fits(freed) { return found.push(freed) }
    knots.push(@knot_beyond(freed))
  }

  if changes_left == 0 { return }
  tied = knots
    .filter(knot => not knot.any(slot => freed.has(slot)))
    .map(knot => knot.filter(slot => not kept.has(slot)))
  tightest = tied.min_by(knot => knot.size) else panic("a knot is still tied")

  // Each try keeps the slots that were tried before it, so no set is found twice.
  for at, slot in tightest {
    @untie(freed + [slot], kept + tightest[..at], changes_left - 1, edit knots, edit found)
  }
}

// Frees all that it can without the band fitting. What's left over is a knot.
fn Fitting.knot_beyond(self, take freed: List<Slot>) -> List<Slot> {
  var knot = List<Slot>()
  for slot in @slots() {
    if freed.has(slot) { continue }
    freed.push(slot)
    if @fits(freed) { knot.push(freed.remove(freed.size - 1)) }
  }

  knot
}
