// How long the cards take, for one engineer working at an unhurried pace.
import ./bands { SetIndex }
import ./gear { Gear }
import ./patch { Card, Plug }
import ./plan { Plan }

// Getting one band off, getting the next on, and hearing each line once.
pub const line_check_seconds = 180

const unplug_seconds = 20
const repatch_seconds = 20
const carry_seconds = 40
const adjust_seconds = 15
const turn_seconds = 15

// Where gear is while it isn't plugged in.
pub table Place | plug_in_seconds: Int {
  gear_case     | 60
  set_aside     | 40
  backstage     | 20
}

// `place` is where an unplugged item goes, or where one that's plugged in comes from.
pub data Step { card: Card, place: Place?, seconds: Int }

// Fills in the details of all the cards that lead up to a set.
pub fn steps_for(plan: Plan, set: SetIndex, cards: [Card]) -> List<Step> {
  claim result.map(step => step.card) == cards

  var steps = List<Step>()
  for at, card in cards {
    steps.push(match card {
      :unplug(plug) => {
        place = destination(plan, set, plug.gear, cards[at + 1..])
        Step { card, place, seconds: unplug_seconds }
      }
      :plug_in(plug) => {
        place = origin(plan, set, plug.gear, cards[..at])
        Step { card, place, seconds: place.plug_in_seconds }
      }
      :move(from, to) => Step { card, place: none, seconds: move_seconds(from, to) }
      :turn(_, _) => Step { card, place: none, seconds: turn_seconds }
    })
  }

  steps
}

fn destination(plan: Plan, set: SetIndex, gear: Gear, later: [Card]) -> Place {
  if later.any(card => card is :plug_in(plug) and plug.gear == gear) { return :set_aside }
  if plan.rigs(gear, set + 1) { :backstage } else { :gear_case }
}

fn origin(plan: Plan, set: SetIndex, gear: Gear, earlier: [Card]) -> Place {
  if earlier.any(card => card is :unplug(plug) and plug.gear == gear) { return :set_aside }
  if plan.rigs(gear, set) { :backstage } else { :gear_case }
}

fn move_seconds(from: Plug, to: Plug) -> Int {
  at_box = if from.socket != to.socket { repatch_seconds } else { 0 }
  on_stage = if from.spot != to.spot {
    carry_seconds
  } else if from.source != to.source {
    adjust_seconds
  } else {
    0
  }

  at_box + on_stage
}

pub fn total_seconds(steps: [Step]) -> Int { line_check_seconds + steps.sum(step => step.seconds) }
