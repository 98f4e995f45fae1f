// Finds the fewest choices that have to change for a band to fit. What's new has no choices yet,
// and is left open throughout, so making room for one new input never shuts out another.
import ../bands { SetIndex }
import ../choice { Choice, Slot }
import ../gear { Gear, gear_for }
import ../lineup { Lineup }
import ../plan { Input, Part, Plan, Player }
import ./shortage { Need, shortage }
import ../stage { Mix, reaches }

pub type Fitting {
  pub readonly set: SetIndex,
  // It has the new players and inputs, but what it says is chosen for them means nothing.
  pub readonly plan: Plan,
  pub readonly inputs: List<Size>,
  // Each way to give the band its mixes that changes the fewest.
  pub readonly mixes: List<List<Choice>>,
  unchosen: List<Size>,
  rigged_next: List<Size>,
  gear_before: List<Gear>,
}

// This is none unless the lineup fits with every lock left alone.
pub fn Fitting.of(before: Plan, lineup: Lineup) -> Fitting? {
  if lineup.fault() is not none or before.is_finished(lineup.set) { return none }
  if lineup.removes_a_lock(before) { return none }

  // If the locked kit itself is in the way, she can unlock a drum to let the new one go elsewhere.
  unlocked = lineup.model_drums(before).filter(model => not model.is_locked)
  if with_kit(before, lineup, []) is some(fitting) { return fitting }
  if unlocked.is_empty() { none } else { with_kit(before, lineup, unlocked) }
}

// The new drums don't copy the models that are `ignored`.
fn with_kit(before: Plan, lineup: Lineup, ignored: [Input]) -> Fitting? {
  set = lineup.set
  models = lineup.model_drums(before)
  var plan = lineup.carried(before)
  first_player = plan.players.size
  for member in lineup.members.filter(member => member.was_at is none) {
    plan.players.push(Player {
      set,
      spot: member.spot,
      name: member.name,
      mix: :left,
      sings: member.sings(),
    })
  }

  var unchosen = List<Size>()
  for Part { spot, source, .. } in lineup.new_parts(before) {
    model = models.first_where(drum => drum.source == source)
    if model is some(drum) and not ignored.has(drum) {
      plan.inputs.push(Input { ..drum, set, is_rigged: false, is_locked: true })
      continue
    }

    unchosen.push(plan.inputs.size)
    is_locked = lineup.locks_drums and source.is_drum() and model is none
    plan.inputs.push(Input { set, spot, source, gear: gear_for(source)[0], socket: 1, is_locked })
  }

  Fitting.of_set(plan, set, unchosen: unchosen, new_players: plan.players.size - first_player)
}

// Takes a plan in which the set's choices may clash. Its last players are the new ones. This is
// none unless some patch holds the set with every lock left alone.
pub fn Fitting.of_set(
  take plan: Plan,
  set: SetIndex,
  unchosen: [Size] = [],
  new_players: Size = 0,
) -> Fitting? {
  if plan.is_finished(set) { return none }
  inputs = plan.inputs_where(input => input.set == set)
  fitting = Fitting {
    set,
    mixes: fewest_mix_changes(plan, set, plan.players.size - new_players),
    unchosen,
    rigged_next: plan.inputs_where(input => input.set == set + 1 and input.is_rigged),
    gear_before: plan.inputs.filter(input => input.set + 1 == set).map(input => input.gear),
    inputs,
    plan,
  }

  if fitting.mixes.is_empty() or not fitting.fits(fitting.slots()) { none } else { fitting }
}

// Two wedges reach each spot, so there are few enough ways to try them all.
fn fewest_mix_changes(plan: Plan, set: SetIndex, first_new: Size) -> List<List<Choice>> {
  var ways: List<List<(Size, Mix)>> = [[]]
  for at, player in plan.players {
    if player.set != set { continue }
    options = Mix.all.filter(
      mix => reaches(mix, player.spot) and (mix == player.mix or not player.is_locked)
    )
    ways = ways.flat_map(way => {
      sung_on = way.filter(((other, _)) => plan.players[other].sings).map(((_, mix)) => mix)
      options.filter(mix => not (player.sings and sung_on.has(mix))).map(mix => way + [(at, mix)])
    })
  }

  changes =
    ways.map(way => way.count(((at, mix)) => at < first_new and plan.players[at].mix != mix))
  var fewest = List<List<Choice>>()
  for at, way in ways {
    if changes[at] == changes.min() {
      fewest.push(way.map(((player, mix)) => Choice.mix(player, mix)))
    }
  }

  fewest
}

// The choices that could make room by changing. Another set is only ever in the way through what's
// rigged, and one change always clears that, if only by setting up in the gap. So a rigging slot
// stands for any such change.
fn Fitting.slots(self) -> List<Slot> {
  own = @inputs.filter(at => not @unchosen.has(at) and not @plan.inputs[at].is_locked)
  rigged = own.filter(at => @is_still_to_be_rigged(at))
    + @rigged_next.filter(at => not @plan.inputs[at].is_locked)
  own.flat_map(at => [Slot.gear(at), :socket(at)]) + rigged.map(at => Slot.rigging(at))
}

fn Fitting.is_still_to_be_rigged(self, at: Size) -> Bool {
  @plan.inputs[at].is_rigged and @set > @plan.finished
}

// What each of the band's inputs can have, if these slots may change and no others.
pub fn Fitting.needs(self, freed: [Slot]) -> List<Need> {
  backstage =
    @rigged_next.filter(at => not freed.has(:rigging(at))).map(at => @plan.inputs[at].gear)
  @inputs.map(at => {
    input = @plan.inputs[at]
    is_new = @unchosen.has(at)
    var gear: List<Gear> = if is_new or freed.has(:gear(at)) {
      gear_for(input.source)
    } else {
      [input.gear]
    }

    gear.retain(item => not backstage.has(item))
    if @is_still_to_be_rigged(at) and not freed.has(:rigging(at)) {
      gear.retain(item => not @gear_before.has(item))
    }

    socket = if is_new or freed.has(:socket(at)) { none } else { some(input.socket) }
    Need { source: input.source, gear, socket }
  })
}

fn Fitting.fits(self, freed: [Slot]) -> Bool { shortage(@needs(freed), @plan.dead) is none }

// Every smallest set of slots whose changing lets the band fit.
pub fn Fitting.smallest_swaps(self) -> List<List<Slot>> {
  var knots = List<List<Slot>>(), found = List<List<Slot>>(), size = 0
  while found.is_empty() {
    @untie([], [], size, edit knots, edit found)
    size += 1
  }

  found
}

// A knot is some slots of which at least one has to change. Those that are known are remembered, so
// most sets of slots are ruled out without asking whether they fit.
fn Fitting.untie(
  self,
  freed: [Slot],
  kept: [Slot],
  changes_left: Int,
  edit knots: List<List<Slot>>,
  edit found: List<List<Slot>>,
) {
  if knots.all(knot => knot.any(slot => freed.has(slot))) {
    if @fits(freed) { return found.push(freed) }
    knots.push(@knot_beyond(freed))
  }

  if changes_left == 0 { return }
  tied = knots
    .filter(knot => not knot.any(slot => freed.has(slot)))
    .map(knot => knot.filter(slot => not kept.has(slot)))
  tightest = tied.min_by(knot => knot.size) else panic("a knot is still tied")

  // Each try keeps the slots that were tried before it, so no set is found twice.
  for at, slot in tightest {
    @untie(freed + [slot], kept + tightest[..at], changes_left - 1, edit knots, edit found)
  }
}

// Frees all that it can without the band fitting. What's left over is a knot.
fn Fitting.knot_beyond(self, take freed: List<Slot>) -> List<Slot> {
  var knot = List<Slot>()
  for slot in @slots() {
    if freed.has(slot) { continue }
    freed.push(slot)
    if @fits(freed) { knot.push(freed.remove(freed.size - 1)) }
  }

  knot
}
