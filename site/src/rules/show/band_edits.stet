// Changing the running order, cancelling a band, and giving one a new lineup.
part of show

// Takes a running order that has the same bands, perhaps renamed or retimed, and any new ones.
pub fn Show.with_bands(self, bands: [Band]) -> Show? {
  spec before = @day.plan
  claim (result is not none)
    == (is_running_order(bands)
      and bands.size >= before.bands.size
      and bands[..before.finished] == before.bands[..before.finished])

  // Times and names never change a patch.
  claim if result is some(show) {
    show.day.plan.bands == bands
      and Plan { ..show.day.plan, bands: before.bands } == before
      and show.carries_on_from(self)
  }

  plan = @day.plan
  if bands.size < plan.bands.size { return none }
  if bands[..plan.finished] != plan.bands[..plan.finished] { return none }
  @with_day_keeping_trail(try Day.of(Plan { ..copy plan, bands }))
}

// Why a band can't be cancelled, whatever is unlocked.
pub type Bar = finished | playing | ticked | only_band

pub fn Show.bar_to_cancelling(self, set: SetIndex) -> Bar? {
  if @day.plan.is_finished(set) { return :finished }
  if @playing_set() == set { return :playing }
  if @present_set() == set and not @present.progress.done.is_empty() { return :ticked }
  if @day.plan.bands.size == 1 { :only_band } else { none }
}

pub fn Show.without_band(self, set: SetIndex) -> Show? {
  require set < @day.plan.bands.size

  spec before = @day.plan
  claim (result is not none)
    == (before.bands.size > 1
      and set >= before.finished
      and (set > before.finished
        or (@present.playing is none and @present.progress.done.is_empty()))
      and before.players.all(player => player.set != set or not player.is_locked)
      and before.inputs.all(
        input => not (input.is_locked and (input.set == set or @loses_rigging(input, set)))
      ))

  // The other bands keep their times, players and choices, but for rigging that's now impossible.
  claim if result is some(show) {
    spec after = show.day.plan
    after.bands == before.bands[..set] + before.bands[set + 1..]
      and after.dead == before.dead
      and (every input: Input {
        after.inputs.has(input) == any was in before.inputs {
          was.set != set
            and input == Input {
              ..was,
              set: if was.set < set { was.set } else { was.set - 1 },
              is_rigged: was.is_rigged and not @loses_rigging(was, set),
            }
        }
      })
      and (every player: Player {
        after.players.has(player) == any was in before.players {
          was.set != set
            and player == Player { ..was, set: if was.set < set { was.set } else { was.set - 1 } }
        }
      })
      and every part: Part {
        after.left_out.has(part) == any was in before.left_out {
          was.set != set
            and part == Part { ..was, set: if was.set < set { was.set } else { was.set - 1 } }
        }
      }
  }

  claim if result is some(show) { show.carries_on_from(self) }

  plan = @day.plan
  if @bar_to_cancelling(set) is not none { return none }
  if plan.players.any(player => player.is_locked and player.set == set) { return none }
  if plan.inputs.any(
    input => input.is_locked and (input.set == set or @loses_rigging(input, set))
  ) {
    return none
  }

  inputs = plan.inputs.map(input => Input {
    ..input,
    is_rigged: input.is_rigged and not @loses_rigging(input, set),
  })

  @with_day_keeping_trail(
    Day.of(Plan { ..plan, inputs }.without_band(set)) else panic("no gear is left in two places")
  )
}

// The band after can't rig what its new predecessor uses. If it becomes the present set, it's too
// late to rig anything that isn't backstage already.
pub fn Show.loses_rigging(self, input: Input, cancelled: SetIndex) -> Bool {
  spec is_in_use = patch_before(@day, cancelled).plug_for(input.gear) is not none
  spec is_too_late = cancelled == @present_set() and @place_of(input.gear) != :backstage
  claim result == (input.set == cancelled + 1 and input.is_rigged and (is_in_use or is_too_late))

  if input.set != cancelled + 1 or not input.is_rigged { return false }
  @day.plan.inputs.any(other => other.set + 1 == cancelled and other.gear == input.gear)
    or (@present_set() == cancelled and @place_of(input.gear) != :backstage)
}

// Takes a plan in which a band has this lineup.
pub fn Show.with_lineup(self, lineup: Lineup, proposal: Plan) -> Show? {
  spec before = @day.plan
  claim if result is some(show) { show.day.plan == proposal and show.carries_on_from(self) }
  claim if result is not none {
    lineup.is_well_formed()
      and lineup.set >= before.finished
      and (proposal.bands, proposal.dead) == (before.bands, before.dead)
      and lineup.is_entered(before, proposal)
  }

  // A locked choice stays as it is, and locked, wherever its player now stands.
  claim if result is not none {
    (every input in before.inputs {
      if input.is_locked {
        lineup.carry_input(input) is some(kept) and proposal.inputs.has(kept)
      }
    })
      and every player in before.players {
        if player.is_locked {
          lineup.carry_player(player) is some(kept) and proposal.players.has(kept)
        }
      }
  }

  claim if result is not none { keeps_finished_sets(before, proposal) }

  // Another band that's playing keeps each cable and wedge.
  claim if result is some(show) and @playing_set() is some(set) {
    set == lineup.set or is_same(Patch.of(show.day, set).wiring(), Patch.of(@day, set).wiring())
  }

  plan = @day.plan
  if plan.is_finished(lineup.set) { return none }
  if proposal.dead != plan.dead or not lineup.explains(plan, proposal) { return none }
  if lineup.removes_a_lock(plan) or not respects(proposal, lineup.carried(plan)) { return none }
  if @playing_set() != lineup.set and @is_disturbed_by(proposal, :nothing) { return none }
  @with_day_keeping_trail(try Day.of(proposal))
}

// Whether an edit has left alone the finished sets, the ticked cards with their names, the stage
// and who's playing, and has moved no gear but what's being rigged.
spec fn Show.carries_on_from(self, earlier: Show) -> Bool {
  @day.plan.finished == earlier.day.plan.finished
    and @has_same_past(earlier)
    and @present.progress == earlier.present.progress
    and identical(@present.trail, earlier.present.trail)
    and @present.names == earlier.present.names
    and @present.playing?.ticks == earlier.present.playing?.ticks
    and every gear: Gear { @is_carried_rightly(earlier, gear) }
}
