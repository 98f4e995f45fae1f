// Every drummer plays the house kit, so its mics can stay where they are all day.
import ./bands { SetIndex, sets }
import ./plan { Input, Plan, Subject }
import ./ranking { quickest, shortlist }
import ./search { mend }
import ./show { Show }

// Gives every unfinished set the drum mics and sockets that `model` has, and locks them.
pub fn lock_drums(show: Show, model: SetIndex) -> Show? {
  plan = show.day.plan
  kit = plan.inputs.filter(input => input.set == model and input.source.is_drum())
  var plans: List<Plan> = [plan]
  for set in sets[plan.finished..] {
    for edit candidate in plans { fit_kit(edit candidate, set, kit) }
    for at in plan.inputs_where(input => input.set == set and input.source.is_drum()) {
      plans = shortlist(show, mend(plans, :input(at), []))
    }
  }

  quickest(show, plans)
}

fn fit_kit(edit plan: Plan, set: SetIndex, kit: [Input]) {
  for edit input in plan.inputs {
    if input.set == set and kit.first_where(drum => drum.source == input.source) is some(drum) {
      input = Input { ..drum, set, is_locked: true }
    }
  }
}

pub fn drums_to_come(plan: Plan) -> List<Subject> {
  drums = plan.inputs_where(input => input.source.is_drum() and not plan.is_finished(input.set))
  drums.map(at => Subject.input(at))
}

pub fn are_drums_locked(plan: Plan) -> Bool {
  drums = drums_to_come(plan)
  not drums.is_empty() and drums.all(drum => plan.is_locked(drum))
}
