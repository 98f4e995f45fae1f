// Gives a band the lineup that she has entered.
import ./answers { Answer, fewest_locks, keeps_input, keeps_player, liftable_locks }
import ../lineup { Lineup }
import ../plan { Input, Plan, Subject }
import ../search/fewest_changes { Fitting, NewInput, NewPlayer }
import ../search/quickest_patch { quickest_patch }
import ../show { Show }

pub fn answer_lineup(show: Show, lineup: Lineup) -> Answer {
  if line_up(show, lineup) is some(offer) { return :ready(offer) }

  plan = show.day.plan
  locks = liftable_locks(plan)
  if locks.is_empty() { return :refused(:no_way) }
  freed = line_up(show.unlocked(locks), lineup) else return :refused(:no_way)
  broken = locks.filter(lock => not is_kept(lock, plan, freed.day.plan, lineup))

  // It's far quicker to tell whether a lineup fits than to patch it.
  :locked(
    fewest_locks(show, broken, unlocked => fitting_for(unlocked.day.plan, lineup) is not none)
  )
}

// Whether a locked choice is as it was, wherever its player now stands.
fn is_kept(lock: Subject, before: Plan, after: Plan, lineup: Lineup) -> Bool {
  match lock {
    :player(at) =>
      lineup.carry_player(before.players[at]) is some(kept) and keeps_player(after, kept)
    :input(at) => {
      input = before.inputs[at]

      // A drum's lock also holds a new drum that copies it.
      is_copied = after.inputs.has(Input { ..input, set: lineup.set, is_rigged: false })
      if lineup.model_drums(before).has(input) and not is_copied { return false }
      lineup.carry_input(input) is some(kept) and keeps_input(after, kept)
    }
  }
}

pub fn line_up(show: Show, lineup: Lineup) -> Show? {
  show.with_lineup(lineup, quickest_patch(show, try fitting_for(show.day.plan, lineup)))
}

// This is none unless the lineup fits with every lock left alone.
pub fn fitting_for(before: Plan, lineup: Lineup) -> Fitting? {
  if lineup.fault() is not none or before.is_finished(lineup.set) { return none }
  if lineup.removes_a_lock(before) { return none }
  if fitting_ignoring([], before, lineup) is some(fitting) { return fitting }

  // If the locked kit itself is in the way, she can unlock a drum to let the new one go elsewhere.
  unlocked = lineup.model_drums(before).filter(model => not model.is_locked)
  if unlocked.is_empty() { none } else { fitting_ignoring(unlocked, before, lineup) }
}

// A new drum copies its model and is locked, unless that's one of the `ignored`. One that has no
// model is locked with the kit wherever it fits.
fn fitting_ignoring(ignored: [Input], before: Plan, lineup: Lineup) -> Fitting? {
  models = lineup.model_drums(before)
  new_inputs = lineup.new_parts(before).map(part => {
    match models.first_where(drum => drum.source == part.source) {
      some(model) if ignored.has(model) => NewInput { part }
      some(model) => NewInput { part, is_locked: true, model }
      none => NewInput { part, is_locked: lineup.locks_drums and part.source.is_drum() }
    }
  })

  new_players = lineup.members
    .filter(member => member.was_at is none)
    .map(member => NewPlayer { spot: member.spot, name: member.name, sings: member.sings() })
  Fitting.of(lineup.carried(before), lineup.set, new_inputs: new_inputs, new_players: new_players)
}
