// A set that's playing, and the rigging that goes on behind it.
import json { Json }
import ./gear { Gear }
import ./patch { Card, Patch }
import ./plan { Plan }
import ./stagehand { is_rigged }
import ./trail { Step }

pub data Playing {
  // How many cards were done as it began.
  ticks: Size,
  // What has gone backstage since with no card, and is still there.
  backstage: Set<Gear> = Set(),
  // Whether it began when she said so, and not at a card's tick.
  is_announced: Bool = false,
  // For each card since that has brought gear on or taken it off, whether `backstage` had that
  // gear. Older saves don't have these.
  was_carried: List<Bool> = [],
}

pub Playing is Json

// Whether all that's to be rigged for the next band is backstage, unless it's still plugged in.
pub fn Playing.has_rigged(self, plan: Plan, stage: Patch) -> Bool {
  to_be_rigged(plan, stage).all(gear => @backstage.has(gear))
}

pub fn Playing.rigged(take self, plan: Plan, stage: Patch) -> Playing {
  claim result.ticks == old @ticks and result.is_announced == old @is_announced
  claim result.was_carried == old @was_carried and result.has_rigged(plan, stage)
  claim every gear: Gear {
    result.backstage.has(gear)
      == ((old @backstage).has(gear) or to_be_rigged(plan, stage).has(gear))
  }

  for gear in to_be_rigged(plan, stage) { @backstage.add(gear) }

  self
}

fn to_be_rigged(plan: Plan, stage: Patch) -> List<Gear> {
  claim every gear: Gear {
    result.has(gear) == (is_rigged(gear, plan, plan.finished + 1) and stage.plug_for(gear) is none)
  }

  plan.rigged_for(plan.finished + 1).filter(gear => stage.plug_for(gear) is none)
}

pub fn Playing.after(take self, card: Card) -> Playing {
  if card is :unplug(plug) | :plug_in(plug) {
    @was_carried.push(@backstage.has(plug.gear))
    @backstage.swap_remove(plug.gear)
  }

  self
}

// A card that's taken back leaves its gear where it found it.
//
// `was_carried` runs out only for a card that an older version ticked, and then the step tells us.
// An Unplug found its gear on the stage, and a Plug in says where it found it. If that's backstage,
// the gear is back there whether it was carried or began there. Those differ only if she later says
// that it was never rigged. It then stays backstage, as it did in the version that ticked the card.
pub fn Playing.before(take self, step: Step) -> Playing {
  if step.card is :unplug(plug) | :plug_in(plug) {
    was_carried = @was_carried.pop() else (step.card is :plug_in(_) and step.place == :backstage)
    if was_carried { @backstage.add(plug.gear) } else { @backstage.swap_remove(plug.gear) }
  }

  self
}
