// Turns what the engineer asks for into a show that she can preview.
import ./choice { Choice, Slot }
import ./plan { Plan, Subject }
import ./search { mend }
import ./show { Show }

pub type Request = choose(Choice)

pub type Answer =
  | ready(Show)
  // It could be done if these were unlocked.
  | locked(List<Subject>)
  | no_way

pub fn answer(show: Show, request: Request) -> Answer {
  if attempt(show, request) is some(repaired) { return :ready(repaired) }

  plan = show.day.plan
  locks = plan.subjects().filter(subject => plan.is_locked(subject))
  if locks.is_empty() { return :no_way }

  var unlocked = copy show
  unlocked.set_locks(locks, false)
  repaired = attempt(unlocked, request) else return :no_way
  moved = changed_slots(plan, repaired.day.plan).map(slot => slot.subject())
  :locked(locks.filter(subject => moved.has(subject)))
}

fn attempt(show: Show, request: Request) -> Show? {
  match request {
    :choose(choice) => choose(show, choice)
  }
}

fn choose(show: Show, choice: Choice) -> Show? {
  slot = choice.slot()
  quickest(show, mend([choice.applied_to(show.day.plan)], slot.subject(), [slot]))
}

fn quickest(show: Show, plans: [Plan]) -> Show? {
  plans.filter_map(plan => show.revised(plan)).min_by(revised => revised.cost())
}

// Only covers the inputs and players that both plans have, which must be in the same positions.
pub fn changed_slots(before: Plan, after: Plan) -> List<Slot> {
  var slots = List<Slot>()
  for at in 0..before.inputs.size { slots.extend([Slot.gear(at), :socket(at), :rigging(at)]) }
  for at in 0..before.players.size { slots.push(:mix(at)) }
  slots.filter(slot => slot.chosen_in(before) != slot.chosen_in(after))
}
