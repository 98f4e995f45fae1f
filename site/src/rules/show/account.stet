// One set's changeover: how far it has got, and where it has left the gear.
part of show

pub type Account {
  pub readonly progress: Progress,
  pub readonly trail: Trail,
  // The players' names as each card was ticked.
  pub readonly names: List<Names> = [],
  playing: Playing? = none,
}
  claim @trail.cards() == @progress.done and @names.size == @progress.done.size

// A changeover that hasn't begun, with the stage and the gear as the plan leaves them.
fn Account.as_planned(day: Day, set: SetCount) -> Account {
  Account { progress: Progress(patch_before(day, set)), trail: Trail.as_planned(day.plan, set) }
}

spec fn Account.is_as_planned(self, day: Day, set: SetCount) -> Bool {
  @progress.is_fresh_from(if set > 0 { Patch.of(day, set - 1) } else { Patch.bare() })
    and @trail.is_as_planned(day.plan, set)
    and @playing is none
}

fn Account.cards_left(self, day: Day, set: SetIndex) -> List<Card> {
  cards_between(@progress.stage, Patch.of(day, set))
}

fn Account.carried_backstage(self) -> Set<Gear> { @playing?.backstage else Set() }

// A trail with no steps, which starts from where gear is lying now.
fn Account.lying(self) -> Trail { @trail.afresh(@carried_backstage()) }

// If the set is playing, this carries backstage whatever the plan rigs for the next.
fn Account.rigged(take self, plan: Plan) -> Account {
  @playing = @playing.map(playing => playing.rigged(plan, @progress.stage))
  self
}

fn Account.after(take self, step: Step, names: Names) -> Account {
  proved require @progress.stage.allows(step.card)

  @progress.follow(step.card)
  @trail.steps.push(step)
  @names.push(names)
  @playing = @playing.map(playing => playing.after(step.card))
  self
}

fn Account.before_last_tick(take self) -> Account {
  @progress.take_back()
  step = @trail.steps.pop() else panic("each card that's done has a step")
  @names.pop()
  if @playing is some(playing) and playing.ticks > @progress.done.size { @playing = none }
  @playing = @playing.map(playing => playing.before(step))
  self
}
