// Ways for tests to name the inputs and players of a plan.
import ./gear { Source }
import ./lineup { opening_day }
import ./plan { Plan }
import ./show { Show }

pub fn opening_show() -> Show { Show(opening_day()) }

pub fn input_at(plan: Plan, name: Str, source: Source) -> Size {
  found =
    plan.inputs.find_where(input => input.source == source and plan.player_of(input).name == name)
  found else panic("no such input")
}

pub fn player_at(plan: Plan, name: Str) -> Size {
  plan.players.find_where(player => player.name == name) else panic("no such player")
}
