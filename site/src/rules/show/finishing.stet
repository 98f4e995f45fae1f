// Finishing a set, and reopening it.
part of show

// Any cards that weren't ticked are taken to have been done, since the band has played.
pub fn Show.finish(edit self, set: SetIndex) {
  claim @day.plan == Plan { ..old @day.plan, finished: @day.plan.finished }
  claim if set != old @present_set() { self == old self }

  // The next changeover starts from the patch of the band that has just played.
  claim if set == old @present_set() {
    @day.plan.finished == set + 1
      and @present.is_as_planned(@day, set + 1)
      and @day_during(set) == @day
  }

  // Its cards are made from just what they were made from before.
  claim identical(@account_toward(set), old @account_toward(set))
  claim @cards_left(set) == old @cards_left(set)
  claim if set == old @present_set() {
    @account_of(set) is some(account) and identical(account, old @present)
  }

  claim @has_same_past(old self)

  if set != @present_set() { return }
  day = Day.of(Plan { ..@day.plan, finished: set + 1 }) else panic("finishing breaks no rule")
  finished = FinishedSet { day: Frozen.of(day), account: Frozen.of(@present) }
  self = Show { present: Account.as_planned(day, set + 1), past: @past + [finished], day }
}

// Returns false if the set isn't the last one finished, or used a socket that has died since.
pub fn Show.reopen(edit self, set: SetIndex) -> Bool {
  spec before = old @day.plan
  spec used_dead_socket = any input in before.inputs {
    input.set == set and any socket in before.dead { input.uses(socket) }
  }

  claim result == (set + 1 == before.finished and not used_dead_socket)
  claim if not result { self == old self }

  claim if result { @day.plan == Plan { ..before, finished: set } }
  claim @has_same_past(old self)

  // If it was finished with cards left, and the stage is as that left it, the finish is taken back.
  spec is_taken_back = old @account_of(set) is not none
    and not old @cards_left(set).is_empty()
    and old @present.progress.done.is_empty()
    and is_same(old @present.progress.stage.wiring(), Patch.of(old @day, set).wiring())
  claim if result and is_taken_back and old @account_of(set) is some(account) {
    @present.progress == account.progress
      and identical(@present.trail, account.trail)
      and @present.names == account.names
      and @present.playing?.ticks == account.playing?.ticks
      and every gear: Gear {
        @present.carried_backstage().has(gear)
          == (account.carried_backstage().has(gear) or @is_rigging(gear))
      }
  }

  // Otherwise its cards start from wherever the cables are now, and no gear moves.
  claim if result and not is_taken_back {
    @present.progress.is_fresh_from(old @present.progress.stage)
      and @present.playing is none
      and every gear: Gear { @place_of(gear) == old @place_of(gear) }
  }

  if set + 1 != @day.plan.finished { return false }
  day = Day.of(Plan { ..copy @day.plan, finished: set }) else return false
  self = Show { present: @account_to_resume(set).rigged(day.plan), past: copy @past[..set], day }
  true
}

// Finishing only assumed that the cards which were left had been done. That can be taken back until
// a later card has built on it.
fn Show.account_to_resume(self, set: SetIndex) -> Account {
  is_untouched =
    @present.progress.done.is_empty() and @present.progress.stage.is_same_as(Patch.of(@day, set))
  if is_untouched and @account_of(set) is some(account) and not @cards_left(set).is_empty() {
    return account
  }

  Account { progress: Progress(@present.progress.stage), trail: @present.lying() }
}

// Reopening a set that was finished with cards left gives back the show as it was.
pub fn early_finish_leaves_no_trace(before: Show, set: SetIndex) -> ProofOnly<Bool> {
  require before.present_set() == set and not before.cards_left(set).is_empty()
  claim result

  var show = before
  show.finish(set)
  is_reopened = show.reopen(set)
  proof_only(
    is_reopened
      and (show.day, show.present.progress) == (before.day, before.present.progress)
      and identical(show.present.trail, before.present.trail)
      and show.present.names == before.present.names
      and show.present.playing?.ticks == before.present.playing?.ticks
      and every gear: Gear {
        show.present.carried_backstage().has(gear) == before.present.carried_backstage().has(gear)
      }
  )
}
