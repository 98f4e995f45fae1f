// Chooses among plans that take equally few changes, by the time that their changeovers take.
import ./news { News }
import ./plan { Plan }
import ./show { Cost, Show }

// A repair that goes set by set carries this many plans along, so that it can settle on a socket
// that stays free all day.
const shortlist_size = 12

// Returns the show that a plan would make. Once the band before has finished, it's too late to rig
// anything else, so an input that's given other gear has to be set up in the gap.
pub fn outcome_of(show: Show, plan: Plan, news: News = :nothing) -> Show? {
  var honest = copy plan
  for at, before in show.day.plan.inputs {
    if before.set == plan.finished and before.gear != plan.inputs[at].gear {
      honest.inputs[at].is_rigged = false
    }
  }

  show.revised(honest, news: news)
}

pub fn quickest(show: Show, plans: [Plan], news: News = :nothing) -> Show? {
  plans.filter_map(plan => outcome_of(show, plan, news: news)).min_by(revised => revised.cost())
}

pub fn shortlist(show: Show, plans: [Plan]) -> List<Plan> {
  costs = plans.map(plan => cost_so_far(show, plan))
  var order = List.filled_by(plans.size, at => at)
  order.sort_by(at => (costs[at] is none, costs[at] else Cost {}))
  order.truncate(shortlist_size)
  order.map(at => copy plans[at])
}

// Later sets may still be on the socket that has just died, which doesn't stop the plan from being
// timed.
fn cost_so_far(show: Show, plan: Plan) -> Cost? {
  (try outcome_of(show, Plan { ..copy plan, dead: copy show.day.plan.dead })).cost()
}
