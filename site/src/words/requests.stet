// The words round a preview.
import ./names { choice_name, subject_name }
import ./reasons { full_reason }
import ../rules/clashes { clashes_with }
import ../rules/plan { Plan }
import ../rules/repairs { Request }
import ../rules/search { most_changes }
import ../rules/choice

pub data Wording {
  title: Text,
  explanation: Text,
  heading: Text,
  accept: Text,
  // What's said if there's no way to do it.
  refusal: Text,
}

pub fn wording(plan: Plan, request: Request) -> Wording {
  match request {
    :choose(choice) => swap_wording(plan, choice)
  }
}

fn swap_wording(plan: Plan, choice: choice.Choice) -> Wording {
  tried = choice.applied_to(plan)
  Wording {
    title: "{choice_name(choice)} for {subject_name(plan, choice.slot().subject())}",
    explanation: clashes_with(plan, choice).map(clash => full_reason(tried, clash)).join(" "),
    heading: "The smallest swap that frees it",
    accept: "Make the swap",
    refusal: "No swap of up to {most_changes} other choices would free it.",
  }
}
