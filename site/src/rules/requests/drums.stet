// Every drummer plays the house kit, so its mics can stay where they are all day.
import ../bands { SetIndex }
import ../plan { Input, Plan, Subject }
import ../search/band_repair { first_misfit, make_room }
import ../search/ranking { quickest }
import ../show { Show }

// Gives every unfinished set the drum mics and sockets that `model` has, and locks them. A set
// that's playing has its own locked as they are.
pub fn lock_drums(show: Show, model: SetIndex) -> Show? {
  plan = show.day.plan
  var plans: List<Plan> = [plan]
  for set in plan.sets_to_come() {
    drums = plan.inputs_where(input => input.set == set and input.source.is_drum())
    fitted = plans.map(candidate => with_kit(show, copy candidate, set, model))
    plans = make_room(show, fitted, set, drums)
  }

  // If the model lacks a drum, each set keeps its own.
  for edit candidate in plans {
    for drum in drums_to_come(plan) { candidate.set_lock(drum, true) }
  }

  quickest(show, plans)
}

// The first set that has no patch round this kit.
pub fn kit_misfit(show: Show, model: SetIndex) -> SetIndex? {
  first_misfit(show.day.plan, set => with_kit(show, copy show.day.plan, set, model))
}

pub fn kit_of(plan: Plan, set: SetIndex) -> List<Input> {
  plan.inputs.filter(input => input.set == set and input.source.is_drum())
}

fn with_kit(show: Show, take plan: Plan, set: SetIndex, model: SetIndex) -> Plan {
  kit = kit_of(show.day.plan, if show.playing_set() == set { set } else { model })
  for edit input in plan.inputs {
    if input.set == set and kit.first_where(drum => drum.source == input.source) is some(drum) {
      input = Input { ..drum, set, is_locked: true }
    }
  }

  plan
}

pub fn drums_to_come(plan: Plan) -> List<Subject> {
  drums = plan.inputs_where(input => input.source.is_drum() and not plan.is_finished(input.set))
  drums.map(at => Subject.input(at))
}

pub fn are_drums_locked(plan: Plan) -> Bool {
  drums = drums_to_come(plan)
  not drums.is_empty() and drums.all(drum => plan.is_locked(drum))
}
