import ../helpers { SampleSet, show_before, tick_next }

fn estimated(show: Show, set: SetIndex) -> Cost {
  estimate = Estimate(show, set)
  var sum = estimate.for_wedges(Patch.of(show.day, set).feeds)
  for input in show.day.plan.inputs.filter(input => input.set == set) {
    sum = sum.plus(estimate.for_plug(Plug.of(input), input.is_rigged))
  }

  estimate.cost(sum, sum.total())
}

test "the estimate is what the cards take, unless a cable is set aside" (
  present: SampleSet,
  ticks: SampleSet,
) {
  var show = show_before(present)
  plan = copy show.day.plan
  tick_next(edit show, ticks)
  for set in plan.sets_to_come() {
    nearby = plan.sets()[set..min(set + 2, 6)]
    left = nearby.flat_map(
      other => copy show.steps(other)[show.account_toward(other).progress.done.size..]
    )
    is_set_aside = left.any(step => step.place == :set_aside)
    expect if is_set_aside {
      estimated(show, set) <= show.cost()
    } else {
      estimated(show, set) == show.cost()
    }
  }
}
