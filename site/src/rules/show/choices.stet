// Setting locks, and the checks that a choice, a swap or a repair has to pass.
part of show

pub fn Show.set_locks(edit self, subjects: [Subject], is_locked: Bool) {
  spec before = old @day.plan
  claim @day.plan.has_same_choices(before) and @present == old @present and @past == old @past

  // Just the locks that were named are set, and none in a finished set.
  claim every at, input in before.inputs {
    is_set = subjects.has(:input(at)) and input.set >= before.finished
    @day.plan.inputs[at].is_locked == if is_set { is_locked } else { input.is_locked }
  }

  claim every at, player in before.players {
    is_set = subjects.has(:player(at)) and player.set >= before.finished
    @day.plan.players[at].is_locked == if is_set { is_locked } else { player.is_locked }
  }

  var plan = @day.plan
  for subject in subjects { plan.set_lock(subject, is_locked) }

  @day = Day.of(plan) else panic("a lock breaks no rule")
}

pub fn Show.unlocked(take self, subjects: [Subject]) -> Show {
  @set_locks(subjects, false)
  self
}

// Every choice, swap and repair has to get through here, and every lineup through `with_lineup`, so
// the searches that propose them don't have to be trusted.
pub fn Show.revised(self, proposal: Plan, news: News = :nothing) -> Show? {
  spec before = @day.plan
  claim (result is not none)
    == (is_sound(proposal)
      and respects(proposal, before)
      and news.explains(before, proposal)
      and not @is_disturbed_by(proposal, news))
  claim if result is some(show) {
    show.day.plan == proposal and show.present.progress == @present.progress
  }

  claim if result is some(show) { show.present.playing?.ticks == @present.playing?.ticks }

  // No ticked card is rewritten, and no gear is moved, but for her word on what was rigged, and
  // what she marks for rigging while a set plays.
  claim if result is some(show) {
    show.present.trail.is_corrected_from(@present.trail, before, proposal.inputs)
      and show.present.names == @present.names
      and every gear: Gear { show.is_carried_rightly(self, gear) }
  }

  // A locked choice is left alone, and stays locked.
  claim if result is not none {
    (every input in before.inputs {
      if input.is_locked { proposal.inputs.has(input) }
    })
      and every player in before.players {
        if player.is_locked { proposal.players.has(player) }
      }
  }

  // A finished set stays finished, and nothing in it is changed, added or removed.
  claim if result is not none {
    proposal.finished == before.finished and keeps_finished_sets(before, proposal)
  }

  // Nor is anything that was backstage or in the case while it played.
  claim if result is some(show) { show.has_same_past(self) }

  // A band that's playing keeps each cable and wedge, unless she has chosen for that band, its
  // guest has come or gone, or one of its sockets has died.
  claim if result is some(show) and @playing_set() is some(set) {
    is_same(Patch.of(show.day, set).wiring(), Patch.of(@day, set).wiring()) or match news {
      :chose_for(subject) => before.set_of(subject) == set
      :put_back(part) => part.set == set
      :guest_came(joined) | :guest_left(joined) => joined == set
      :socket_died(socket, _) => any plug in Patch.of(@day, set).plugs { plug.uses(socket) }
      else => false
    }
  }

  // Nobody is dropped or added, and no instrument changes, but for a guest who has come or gone, or
  // an input that she has named.
  claim if result is not none { proposal.bands == before.bands }
  claim if result is not none { news.keeps_everyone(before, proposal) }
  claim if result is not none { news.keeps_left_out(before, proposal) }

  // Once the band before has finished, only the gear that an input had can be called rigged.
  claim if result is not none {
    every input in proposal.inputs {
      if input.is_rigged and input.set == before.finished {
        any was in before.inputs { was.is_same_part(input) and was.gear == input.gear }
      }
    }
  }

  // A socket is dead from when it's said to have died until it's said to work.
  claim if result is not none { news.keeps_dead_sockets(before, proposal) }

  if not respects(proposal, @day.plan) or not news.explains(@day.plan, proposal) { return none }
  if @is_disturbed_by(proposal, news) { return none }
  day = try Day.of(proposal)
  prove every set: SetIndex {
    if has_choices_of(proposal, before, set) and has_choices_of(before, proposal, set) {
      is_same(Patch.of(day, set).wiring(), Patch.of(@day, set).wiring())
    }
  } by {
    same_choices_make_same_patch(day, @day, set)
  }

  @with_day_correcting_trail(day)
}

// This is none unless the choice is available.
pub fn Show.with_choice(self, choice: Choice) -> Show? {
  @revised(choice.applied_to(@day.plan), news: :chose_for(choice.slot().subject()))
}

// Refusing everything would keep those rules too, so a choice with no reason against it is taken.
pub proof fn available_choice_is_taken(show: Show, choice: Choice) {
  spec plan = show.day.plan
  spec subject = choice.slot().subject()

  require match subject {
    :input(at) => at < plan.inputs.size
    :player(at) => at < plan.players.size
  }

  require not plan.is_held(subject) and clashes_with(plan, choice).is_empty()

  spec proposal = choice.applied_to(plan)
  claim if show.with_choice(choice) returns outcome { outcome is not none }

  prove every at, input in plan.inputs { input.is_same_part(proposal.inputs[at]) } by {
    cases choice
  }

  prove every at, player in plan.players { player.is_same_person(proposal.players[at]) } by {
    cases choice
  }

  prove News.chose_for(subject).explains(plan, proposal) by { cases choice }
  prove respects(proposal, plan) by { cases choice }
  prove every at in 0..proposal.inputs.size { is_input_sound(proposal, at) } by { cases choice }
  prove every at in 0..proposal.players.size { is_player_sound(proposal, at) } by { cases choice }
  prove is_sound(proposal) by { cases choice }
}

spec fn keeps_finished_sets(before: Plan, after: Plan) -> Bool {
  (every input: Input {
    if input.set < before.finished { after.inputs.has(input) == before.inputs.has(input) }
  })
    and every player: Player {
      if player.set < before.finished { after.players.has(player) == before.players.has(player) }
    }
}

proof fn same_choices_make_same_patch(a: Day, b: Day, set: SetIndex) {
  claim if has_choices_of(a.plan, b.plan, set) and has_choices_of(b.plan, a.plan, set) {
    is_same(Patch.of(a, set).wiring(), Patch.of(b, set).wiring())
  }
}

fn Show.is_disturbed_by(self, proposal: Plan, news: News) -> Bool {
  set = @playing_set() else return false
  not news.can_disturb(@day.plan, set)
    and not (has_choices_of(proposal, @day.plan, set) and has_choices_of(@day.plan, proposal, set))
}

// Whether `plan` has all that `other` has chosen for this set, locked or not.
fn has_choices_of(plan: Plan, other: Plan, set: SetIndex) -> Bool {
  other.inputs.all(
    input => input.set != set
      or plan.inputs.any(kept => Input { ..kept, is_locked: input.is_locked } == input)
  )
    and other.players.all(
      player => player.set != set
        or plan.players.any(kept => kept.is_same_person(player) and kept.mix == player.mix)
    )
}

fn respects(proposal: Plan, before: Plan) -> Bool {
  proposal.finished == before.finished
    and proposal.bands == before.bands
    and before.inputs.all(
      input => not (input.is_locked or before.is_finished(input.set)) or proposal.inputs.has(input)
    )
    and before.players.all(
      player => not (player.is_locked or before.is_finished(player.set))
        or proposal.players.has(player)
    )
    and proposal.inputs.all(input => not before.is_finished(input.set) or before.inputs.has(input))
    and proposal.players.all(
      player => not before.is_finished(player.set) or before.players.has(player)
    )
    and not proposal.inputs.any(input => is_rigged_too_late(input, before))
}

fn is_rigged_too_late(input: Input, before: Plan) -> Bool {
  input.is_rigged
    and input.set == before.finished
    and not before.inputs.any(was => was.is_same_part(input) and was.gear == input.gear)
}
