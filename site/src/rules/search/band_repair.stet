// Repairs one band. Short swaps are tried first, since they can be weighed against the whole day.
// If they aren't enough, the band is patched as a lineup is, however many changes that takes. So
// these find no plan only if no patch holds the band, with its locks left alone.
import ./fewest_changes { Fitting, NewInput }
import ./quickest_patch { quickest_patch }
import ./ranking { shortlist }
import ./short_swaps { mend }
import ../bands { SetIndex }
import ../gear { gear_for }
import ../plan { Input, Part, Plan }
import ../show { Show }
import ../stage { sockets }

fn has_room(plan: Plan, set: SetIndex) -> Bool { Fitting.of(plan, set) is not none }

// The first set to come that no patch would hold, in the plan that `as_asked` gives for it.
pub fn first_misfit(plan: Plan, as_asked: fn(SetIndex) -> Plan) -> SetIndex? {
  plan.sets_to_come().first_where(set => not has_room(as_asked(set), set))
}

// Clears the clashes of these inputs of `set`. The plans are a shortlist, and have the same locks.
pub fn make_room(show: Show, plans: [Plan], set: SetIndex, inputs: [Size]) -> List<Plan> {
  fitting = Fitting.of(plans.first() else return [], set) else return []
  var mended: List<Plan> = plans
  for at in inputs { mended = shortlist(show, mend(show, mended, :input(at), [])) }

  if mended.is_empty() { [quickest_patch(show, fitting)] } else { mended }
}

// Adds an input. Its own gear and socket don't count as changes, so the search starts from every
// pair of them.
pub fn fit_in(show: Show, plan: Plan, part: Part) -> List<Plan> {
  Part { set, spot, source } = part
  fitting = Fitting.of(plan, set, new_inputs: [NewInput { part }]) else return []
  starts = gear_for(source).flat_map(gear => sockets.map(socket => Plan {
    ..copy plan,
    inputs: plan.inputs + [Input { set, spot, source, gear, socket }],
  }))

  at = plan.inputs.size
  mended = mend(show, starts, :input(at), [:gear(at), :socket(at)])
  if mended.is_empty() { [quickest_patch(show, fitting)] } else { mended }
}
