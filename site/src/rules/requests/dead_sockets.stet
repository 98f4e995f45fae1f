// Moves every unfinished set off a socket that has died.
import ../bands { SetIndex }
import ../plan { Part, Plan }
import ../search/band_repair { first_misfit, make_room }
import ../search/ranking { quickest }
import ../show { Show }
import ../stage { Socket }

pub fn mark_dead(show: Show, socket: Socket, left_out: [Part] = []) -> Show? {
  if show.day.plan.dead.has(socket) { return show }
  if socket_misfit(show, socket, left_out) is not none { return none }
  plan = without_socket(show.day.plan.leaving_out(left_out), socket)
  var plans: List<Plan> = [plan]
  for at in plan.inputs_where(input => input.uses(socket) and not plan.is_finished(input.set)) {
    plans = make_room(show, plans, plan.inputs[at].set, [at])
  }

  quickest(show, plans, news: :socket_died(socket, left_out))
}

// A set that no patch would hold. One that needs every socket is named ahead of any other.
pub fn socket_misfit(show: Show, socket: Socket, left_out: [Part]) -> SetIndex? {
  plan = show.day.plan.leaving_out(left_out)
  if plan.sets_to_come().first_where(set => plan.is_full(set)) is some(set) { return set }
  first_misfit(plan, _ => without_socket(plan, socket))
}

fn without_socket(plan: Plan, socket: Socket) -> Plan {
  Plan { ..plan, dead: (plan.dead + [socket]).sorted() }
}

// An input that she names can make room for one that she named before, which then stays in.
pub fn needed_out(show: Show, socket: Socket, take named: List<Part>) -> List<Part> {
  claim every part in result { (old named).has(part) }

  unlocked = show.unlocked(show.day.plan.subjects())
  while named.first_where(
    part => socket_misfit(unlocked, socket, named.filter(other => other != part)) is none
  ) is some(spared) {
    named.retain(part => part != spared)
  }

  named
}

// Nothing moves back, since the plan works as it is.
pub fn mark_working(show: Show, socket: Socket) -> Show? {
  plan = show.day.plan
  dead = plan.dead.filter(other => other != socket)
  show.revised(Plan { ..plan, dead }, news: :socket_works(socket))
}
