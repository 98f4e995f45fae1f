// Ways for tests to name the inputs and players of a plan.
import ./choice { Choice, Slot }
import ./gear { Source }
import ./lineup { opening_day }
import ./plan { Plan }
import ./show { Show }

pub fn opening_show() -> Show { Show(opening_day()) }

pub fn input_at(plan: Plan, name: Str, source: Source) -> Size {
  found =
    plan.inputs.find_where(input => input.source == source and plan.player_of(input).name == name)
  found else panic("no such input")
}

pub fn player_at(plan: Plan, name: Str) -> Size {
  plan.players.find_where(player => player.name == name) else panic("no such player")
}

// The choices that `after` makes differently, for the inputs and players that `before` has.
pub fn changes(before: Show, after: Show) -> List<Choice> {
  var slots = List<Slot>()
  for at in 0..before.day.plan.inputs.size {
    slots.extend([Slot.gear(at), :socket(at), :rigging(at)])
  }

  for at in 0..before.day.plan.players.size { slots.push(:mix(at)) }
  slots.retain(slot => slot.chosen_in(before.day.plan) != slot.chosen_in(after.day.plan))
  slots.map(slot => slot.chosen_in(after.day.plan))
}
