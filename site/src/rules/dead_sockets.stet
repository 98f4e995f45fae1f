// Moves every unfinished set off a socket that has died.
import ./bands { SetIndex }
import ./plan { Part, Plan }
import ./ranking { quickest, shortlist }
import ./room { is_short }
import ./search { mend }
import ./show { Show }
import ./stage { Socket }

pub fn mark_dead(show: Show, socket: Socket, left_out: [Part] = []) -> Show? {
  if show.day.plan.dead.has(socket) { return show }
  :moved(plans) = move_off(show, socket, left_out) else return none
  quickest(show, plans, news: :socket_died(socket, left_out))
}

// The set for which no repair is found.
pub fn misfit(show: Show, socket: Socket, left_out: [Part]) -> SetIndex? {
  :stuck(set) = move_off(show, socket, left_out) else return none
  set
}

// An input that she names can make room for one that she named before, which then stays in.
pub fn needed_out(show: Show, socket: Socket, take named: List<Part>) -> List<Part> {
  claim every part in result { (old named).has(part) }

  unlocked = show.unlocked(show.day.plan.subjects())
  while named.first_where(
    part => misfit(unlocked, socket, named.filter(other => other != part)) is none
  ) is some(spared) {
    named.retain(part => part != spared)
  }

  named
}

type Outcome = moved(List<Plan>) | stuck(SetIndex)

fn move_off(show: Show, socket: Socket, left_out: [Part]) -> Outcome {
  plan = show.day.plan.leaving_out(left_out)

  // The search would find this out too, but only after trying every way to shuffle a full box.
  if plan.sets()[plan.finished..].first_where(set => plan.is_full(set)) is some(set) {
    return :stuck(set)
  }

  var plans: List<Plan> = [Plan { ..plan, dead: (plan.dead + [socket]).sorted() }]
  for at in plan.inputs_where(input => input.uses(socket) and not plan.is_finished(input.set)) {
    plans.retain(candidate => not is_short(candidate, plan.inputs[at].set))
    plans = shortlist(show, mend(show, plans, :input(at), []))
    if plans.is_empty() { return :stuck(plan.inputs[at].set) }
  }

  :moved(plans)
}

// Nothing moves back, since the plan works as it is.
pub fn mark_working(show: Show, socket: Socket) -> Show? {
  plan = show.day.plan
  dead = plan.dead.filter(other => other != socket)
  show.revised(Plan { ..plan, dead }, news: :socket_works(socket))
}
