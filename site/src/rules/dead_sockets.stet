// Moves every unfinished set off a socket that has died.
import ./bands { sets }
import ./plan { Plan }
import ./ranking { quickest, shortlist }
import ./search { mend }
import ./show { Show }
import ./stage { Socket }

pub fn mark_dead(show: Show, socket: Socket) -> Show? {
  plan = show.day.plan
  if plan.dead.has(socket) { return show }

  // The search would find this out too, but only after trying every way to shuffle a full box.
  if sets[plan.finished..].any(set => plan.is_full(set)) { return none }

  var plans: List<Plan> = [Plan { ..plan, dead: (plan.dead + [socket]).sorted() }]
  for at in plan.inputs_where(input => input.uses(socket)) {
    plans = shortlist(show, mend(show, plans, :input(at), []))
  }

  quickest(show, plans, news: :socket_died(socket))
}

// Nothing moves back, since the plan works as it is.
pub fn mark_working(show: Show, socket: Socket) -> Show? {
  plan = show.day.plan
  dead = plan.dead.filter(other => other != socket)
  show.revised(Plan { ..plan, dead }, news: :socket_works(socket))
}
