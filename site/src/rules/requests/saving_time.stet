// Shortens a changeover by giving the incoming band gear that's plugged in already.
import ../bands { SetIndex }
import ../choice { Choice, Slot }
import ../plan { Plan }
import ../search/ranking { quickest }
import ../search/short_swaps { mend }
import ../show { Show }

// Changes only this set's choices. Returns none if nothing is found that helps both this changeover
// and the day as a whole. It stops at the first plan that it can't better, which may not be the
// best.
pub fn save_time(show: Show, set: SetIndex) -> Show? {
  var best = try one_shortcut(show, set)
  while one_shortcut(best, set) is some(better) { best = better }
  best
}

fn one_shortcut(show: Show, set: SetIndex) -> Show? {
  plan = show.day.plan
  free = plan.inputs_where(input => input.set == set and not input.is_locked)
  (seconds, cost) = (show.seconds(set), show.cost())
  free
    .filter_map(at => quickest(show, reuses(show, at)))
    .filter(revised => revised.seconds(set) < seconds and revised.cost() < cost)
    .min_by(revised => revised.cost())
}

// The plans in which an input takes over something on the stage, in the socket where it is.
fn reuses(show: Show, at: Size) -> List<Plan> {
  set = show.day.plan.inputs[at].set
  elsewhere = show.day.plan.inputs_where(input => input.set != set)
  pinned =
    elsewhere.flat_map(other => [Slot.gear(other), :rigging(other)]) + [:gear(at), :socket(at)]
  show.account_toward(set).progress.stage.plugs.flat_map(plug => {
    var plan = Choice.gear(at, plug.gear).applied_to(show.day.plan)
    plan.inputs[at].socket = plug.socket
    mend(show, [plan], :input(at), pinned, most: 1)
  })
}
