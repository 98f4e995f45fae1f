// Moves every unfinished set off a socket that has died.
import ./plan { Plan }
import ./ranking { quickest, shortlist }
import ./search { mend }
import ./show { Show }
import ./stage { Socket }

pub fn mark_dead(show: Show, socket: Socket) -> Show? {
  plan = show.day.plan
  var plans: List<Plan> = [Plan { ..plan, dead: (dead_but(plan, socket) + [socket]).sorted() }]
  for at in plan.inputs_where(input => input.uses(socket)) {
    plans = shortlist(show, mend(plans, :input(at), []))
  }

  quickest(show, plans)
}

// Nothing moves back, since the plan works as it is.
pub fn mark_working(show: Show, socket: Socket) -> Show? {
  show.revised(Plan { ..show.day.plan, dead: dead_but(show.day.plan, socket) })
}

fn dead_but(plan: Plan, socket: Socket) -> List<Socket> { plan.dead.filter(dead => dead != socket) }
