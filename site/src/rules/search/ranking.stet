// Chooses among plans that take equally few changes, by the time that their changeovers take.
import ../day { Day }
import ../news { News }
import ../plan { Plan }
import ../show { Cost, Show }

// A repair that goes set by set carries this many plans along, so that it can settle on a socket
// that stays free all day.
const shortlist_size = 12

pub fn quickest(show: Show, plans: [Plan], news: News = :nothing) -> Show? {
  plans.filter_map(plan => show.revised(plan, news: news)).min_by(revised => revised.cost())
}

pub fn shortlist(show: Show, plans: [Plan]) -> List<Plan> {
  costs = plans.map(plan => cost_so_far(show, plan))
  var order = List.filled_by(plans.size, at => at)
  order.sort_by(at => (costs[at] is none, costs[at] else Cost {}))
  order.truncate(shortlist_size)
  order.map(at => copy plans[at])
}

// Later sets may still be on the socket that has just died, which doesn't stop the plan from being
// timed.
pub fn cost_so_far(show: Show, plan: Plan) -> Cost? {
  show.cost_with(try Day.of(Plan { ..copy plan, dead: copy show.day.plan.dead }))
}
