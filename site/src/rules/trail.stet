// Where gear is while it's off the stage. The plan says where it belongs, but only cards move it.
import json { Json }
import ./gear { Gear }
import ./patch { Card }
import ./plan { Input, Plan, SetCount }
import ./stagehand { goes_on_rightly, has_right_place, is_rigged, lies_at, lists_strays }

pub type Place = gear_case | set_aside | backstage

// `place` is where an unplugged item goes, or where one that's plugged in comes from.
pub data Step { card: Card, place: Place? }
  where (place is not none) == (card is :unplug(_) | :plug_in(_))

// Where gear lay as a changeover began, and the steps since. What `start` leaves out was in the
// case, unless it was on the stage.
pub data Trail { start: Map<Gear, Place>, steps: List<Step> }

pub Trail is Json

pub fn Trail.as_planned(plan: Plan, set: SetCount) -> Trail {
  claim result.is_as_planned(plan, set)

  rigged = plan.inputs.filter(input => input.set == set and input.is_rigged)
  Trail { start: Map.of(rigged, input => (input.gear, Place.backstage)), steps: [] }
}

// Whether nothing has been done yet, and all that's out of the case is what's rigged for this set.
pub spec fn Trail.is_as_planned(self, plan: Plan, set: Int) -> Bool {
  @steps.is_empty() and every gear: Gear {
    @start.get(gear) == if is_rigged(gear, plan, set) { some(Place.backstage) } else { none }
  }
}

pub fn Trail.cards(self) -> List<Card> { @steps.map(step => step.card) }

// Where this gear was last put down.
pub fn Trail.place_of(self, gear: Gear) -> Place {
  claim result == lies_at(@start, @steps, gear)

  var place = @start.get(gear) else :gear_case
  for step in @steps {
    if step.card is :unplug(plug) and plug.gear == gear and step.place is some(put) { place = put }
  }

  place
}

// Adds a card of the changeover to `set`.
pub fn Trail.follow(edit self, plan: Plan, set: SetCount, card: Card) {
  claim identical(@start, old @start)
  claim @steps.last() is some(step)
    and @steps == old @steps + [step]
    and step.card == card
    and has_right_place(step, @start, old @steps, plan, set)

  place: Place? = match card {
    :unplug(plug) => destination(plan, set, plug.gear)
    :plug_in(plug) => @place_of(plug.gear)
    :move(_, _) | :turn(_, _) => none
  }

  @steps.push(Step { card, place })
}

pub fn Trail.after(take self, plan: Plan, set: SetCount, cards: [Card]) -> Trail {
  claim result.cards() == old @cards() + cards
  claim identical(result.start, old @start) and goes_on_rightly(result.steps, old self, plan, set)

  for at, card in cards {
    invariant @cards() == old @cards() + cards[..at]

    @follow(plan, set, card)
  }

  self
}

fn destination(plan: Plan, set: SetCount, gear: Gear) -> Place {
  if plan.inputs.any(input => input.set == set and input.gear == gear) { return :set_aside }
  if plan.rigs(gear, set + 1) { :backstage } else { :gear_case }
}

pub fn Trail.strays(self, plan: Plan, set: SetCount) -> List<(Gear, Place)> {
  claim lists_strays(result, @start, @steps, plan, set)

  Gear.all.filter(gear => @is_stray(gear, plan, set)).map(gear => (gear, @place_of(gear)))
}

fn Trail.is_stray(self, gear: Gear, plan: Plan, set: SetCount) -> Bool {
  @place_of(gear) != :gear_case and destination(plan, set, gear) == :gear_case
}

// Forgets the steps, but not where they've left things. `backstage` has been carried there since.
pub fn Trail.afresh(self, backstage: Set<Gear>) -> Trail {
  claim result.steps.is_empty()
  claim every gear: Gear {
    lies_at(result.start, [], gear)
      == if backstage.has(gear) { some(Place.backstage) } else { lies_at(@start, @steps, gear) }
  }

  var start = copy @start
  for step in @steps {
    if step.card is :unplug(plug) and step.place is some(put) { start[plug.gear] = put }
  }

  for gear in backstage { start[gear] = :backstage }

  Trail { start, steps: [] }
}

// It's too late to rig for the present set, so ticking or unticking an input's rigging is the
// engineer's word on where its gear was as the changeover began.
pub fn Trail.corrected(take self, before: Plan, after: Plan) -> Trail {
  claim result.is_corrected_from(old self, before, after.inputs)

  for input in after.inputs {
    if input.set == before.finished and has_other_rigging(before, input) {
      @start[input.gear] = if input.is_rigged { :backstage } else { :gear_case }
    }
  }

  self
}

// Whether the steps are the same, and all gear began in the same place, but for any that one of
// these inputs has kept in the present set while its rigging changed.
pub spec fn Trail.is_corrected_from(self, earlier: Trail, before: Plan, inputs: [Input]) -> Bool {
  @steps == earlier.steps and every gear: Gear {
    if inputs.any(input => is_word_on(gear, input, before)) {
      any input in inputs {
        is_word_on(gear, input, before)
          and @start.get(gear) == if input.is_rigged { Place.backstage } else { Place.gear_case }
      }
    } else {
      @start.get(gear) == earlier.start.get(gear)
    }
  }
}

spec fn is_word_on(gear: Gear, input: Input, before: Plan) -> Bool {
  input.gear == gear and input.set == before.finished and any was in before.inputs {
    Input { ..was, socket: input.socket, is_locked: input.is_locked, is_rigged: not was.is_rigged }
      == input
  }
}

fn has_other_rigging(plan: Plan, input: Input) -> Bool {
  plan.inputs.any(
    other => other.is_same_part(input)
      and other.gear == input.gear
      and other.is_rigged != input.is_rigged
  )
}
