// What one band's choices add to the day, one choice at a time, for a search that has too many
// patches to rehearse them all. It leaves out cables that are set aside, so it's never too high.
import ../bands { SetIndex }
import ../gear { Gear }
import ../patch { Card, Feed, Patch, Plug }
import ../show { Cost, Show }
import ../stage { Mix, Spot }
import ../timing { seconds_for, total_seconds }
import ../trail { Place, Step }

// In the changeover to the band, and in the one after.
pub data Seconds { before: Int = 0, after: Int = 0 }

pub fn Seconds.plus(self, other: Seconds) -> Seconds {
  Seconds { before: @before + other.before, after: @after + other.after }
}

pub fn Seconds.total(self) -> Int { @before + @after }

pub type Estimate {
  stage: Patch,
  next: Patch?,
  // Where each piece of gear is fetched from, if it isn't rigged or on the stage.
  places: List<Place>,
  rigged_next: List<Gear>,
  is_present: Bool,
  gaps: Seconds,
  // For a band with nothing to plug in.
  bare: Seconds,
  other_sets: Cost,
}

pub fn Estimate.new(show: Show, set: SetIndex) -> Estimate {
  plan = show.day.plan
  progress = show.account_toward(set).progress
  is_present = show.present_set() == set
  next = if set + 1 < plan.bands.size { some(Patch.of(show.day, set + 1)) } else { none }
  rigged_next = plan.rigged_for(set + 1)

  var bare = Seconds { before: total_seconds(show.steps(set)[..progress.done.size]) }
  bare.before += progress.stage.plugs.sum(plug => unplugging(plug))
  if next is some(patch) {
    bare.after = total_seconds([]) + patch.plugs.sum(plug => fetching_next(plug, rigged_next))
  }

  Estimate {
    places: Gear.all.map(
      gear => (if is_present { show.place_of(gear) } else { none }) else :gear_case
    ),
    gaps: Seconds {
      before: plan.gap_seconds(set),
      after: if next is none { 0 } else { plan.gap_seconds(set + 1) },
    },
    other_sets: show.cost_of(
      plan.sets_to_come().filter(other => other != set and other != set + 1)
    ),
    stage: progress.stage,
    next,
    rigged_next,
    is_present,
    bare,
  }
}

pub fn Estimate.for_plug(self, plug: Plug, is_rigged: Bool) -> Seconds {
  place = if is_rigged and not @is_present { :backstage } else { @places[Int(plug.gear)] }
  before = match @stage.plug_for(plug.gear) {
    some(was) => seconds(:move(was, plug)) - unplugging(was)
    none => seconds(:plug_in(plug), place: place)
  }

  next = @next else return Seconds { before }
  after = match next.plug_for(plug.gear) {
    some(wanted) => seconds(:move(plug, wanted)) - fetching_next(wanted, @rigged_next)
    none => unplugging(plug)
  }

  Seconds { before, after }
}

pub fn Estimate.for_wedges(self, feeds: [Feed]) -> Seconds {
  Seconds { before: turning(@stage, feeds), after: @next.map(next => turning(next, feeds)) else 0 }
}

// The cost of the day if the band's choices add at least `least` to each changeover, and at least
// `total` to the two together.
pub fn Estimate.cost(self, least: Seconds, total: Int) -> Cost {
  sum = @bare.plus(least)
  late = max(0, sum.before - @gaps.before) + max(0, sum.after - @gaps.after)
  Cost {
    seconds_late: @other_sets.seconds_late + late,
    seconds: @other_sets.seconds + @bare.total() + total,
  }
}

fn seconds(card: Card, place: Place? = none) -> Int { seconds_for(Step { card, place }) }

fn unplugging(plug: Plug) -> Int { seconds(:unplug(plug), place: :gear_case) }

fn fetching_next(plug: Plug, rigged: [Gear]) -> Int {
  seconds(:plug_in(plug), place: if rigged.has(plug.gear) { :backstage } else { :gear_case })
}

fn turning(patch: Patch, feeds: [Feed]) -> Int {
  Mix.all.sum(mix => {
    toward = Spot.all.filter(spot => feeds.has(Feed { mix, spot }))
    if toward == patch.spots_of(mix) { 0 } else { seconds(:turn(mix, toward)) }
  })
}
