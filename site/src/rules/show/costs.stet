// How long the changeovers take.
part of show

pub fn Show.seconds(self, set: SetIndex) -> Int { total_seconds(@steps(set)) }

// The time taken by the changeovers that aren't over yet. Running late counts before all else.
pub data Cost { seconds_late: Int = 0, seconds: Int = 0 }
pub Cost is Ordered

pub fn Show.cost(self) -> Cost { @cost_of(@day.plan.sets_to_come()) }

pub fn Show.cost_of(self, sets: [SetIndex]) -> Cost {
  var cost = Cost {}
  for set in sets {
    seconds = @seconds(set)
    cost.seconds += seconds
    cost.seconds_late += max(0, seconds - @day.plan.gap_seconds(set))
  }

  cost
}

// Times a day that a search is only partway to.
pub fn Show.cost_with(self, day: Day) -> Cost { @with_day_correcting_trail(day).cost() }
