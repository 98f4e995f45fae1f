// Where gear is while it's off the stage. The plan says where it should be, but only a card moves
// it.
import json { Json }
import ./gear { Gear }
import ./patch { Card }
import ./plan { Input, Plan, SetCount }

pub type Place = gear_case | set_aside | backstage

// `place` is where an unplugged item goes, or where one that's plugged in comes from.
pub data Step { card: Card, place: Place? }
  where (place is not none) == (card is :unplug(_) | :plug_in(_))

// Where gear lay as a changeover began, and the steps since. What `start` leaves out was in the
// case, unless it was on the stage.
pub data Trail { start: Map<Gear, Place>, steps: List<Step> }

pub Trail is Json

pub fn Trail.as_planned(plan: Plan, set: SetCount) -> Trail {
  rigged = plan.inputs.filter(input => input.set == set and input.is_rigged)
  Trail { start: Map.of(rigged, input => (input.gear, Place.backstage)), steps: [] }
}

pub fn Trail.cards(self) -> List<Card> { @steps.map(step => step.card) }

// Where this gear was last put down.
pub fn Trail.place_of(self, gear: Gear) -> Place {
  var place = @start.get(gear) else :gear_case
  for step in @steps {
    if step.card is :unplug(plug) and plug.gear == gear and step.place is some(put) { place = put }
  }

  place
}

// Adds a card of the changeover to `set`.
pub fn Trail.follow(edit self, plan: Plan, set: SetCount, card: Card) {
  place: Place? = match card {
    :unplug(plug) => destination(plan, set, plug.gear)
    :plug_in(plug) => @place_of(plug.gear)
    :move(_, _) | :turn(_, _) => none
  }

  @steps.push(Step { card, place })
}

pub fn Trail.after(take self, plan: Plan, set: SetCount, cards: [Card]) -> Trail {
  claim result.cards() == old @cards() + cards

  for at, card in cards {
    invariant @cards() == old @cards() + cards[..at]

    @follow(plan, set, card)
  }

  self
}

fn destination(plan: Plan, set: SetCount, gear: Gear) -> Place {
  if plan.inputs.any(input => input.set == set and input.gear == gear) { return :set_aside }
  if plan.rigs(gear, set + 1) { :backstage } else { :gear_case }
}

// Forgets the steps, but not where they've left things.
pub fn Trail.afresh(self) -> Trail {
  Trail { start: Map.of(Gear.all, gear => (gear, @place_of(gear))), steps: [] }
}

// It's too late to rig for the present set, so ticking or unticking an input's rigging is the
// engineer's word on where its gear was as the changeover began.
pub fn Trail.corrected(take self, before: Plan, after: Plan) -> Trail {
  for input in after.inputs {
    if input.set == before.finished and has_other_rigging(before, input) {
      @start[input.gear] = if input.is_rigged { :backstage } else { :gear_case }
    }
  }

  self
}

fn has_other_rigging(plan: Plan, input: Input) -> Bool {
  plan.inputs.any(
    other => other.is_same_part(input)
      and other.gear == input.gear
      and other.is_rigged != input.is_rigged
  )
}
