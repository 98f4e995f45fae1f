// What a set's cards are, and where they leave the gear.
part of show

// These start from the stage as it really is, so they stay right if the plan changes halfway.
pub fn Show.cards_left(self, set: SetIndex) -> List<Card> {
  claim after_cards(@account_toward(set).progress.stage.wiring(), result) is some(end)
    and is_same(end, Patch.of(@day, set).wiring())

  @account_toward(set).cards_left(@day, set)
}

// A cable that has been pulled out isn't staying, even if a change of plan now wants it back.
pub fn Show.untouched(self, set: SetIndex) -> List<Plug> {
  // It lists just the cables that both patches have, and that no ticked card has picked up.
  claim every plug: Plug {
    result.has(plug)
      == (@account_toward(set).progress.start.plugs.has(plug)
        and Patch.of(@day, set).plugs.has(plug)
        and every card in @account_toward(set).progress.done { not picks_up(card, plug) })
  }

  // Each of them is on the stage now, and no card that's left will touch it.
  claim every plug in result {
    @account_toward(set).progress.stage.plugs.has(plug)
      and every card in @cards_left(set) { not picks_up(card, plug) }
  }

  progress = @account_toward(set).progress
  staying(progress.start, Patch.of(@day, set)).filter(plug => not progress.has_picked_up(plug))
}

// The cards that are done, and then those that are left.
pub fn Show.steps(self, set: SetIndex) -> List<Step> {
  claim result.map(step => step.card) == @account_toward(set).progress.done + @cards_left(set)
  spec ticked = @account_toward(set).trail.steps
  spec lying = @account_toward(set).lying()
  claim result[..ticked.size] == ticked
  claim goes_on_rightly(result[ticked.size..], lying, @day_during(set).plan, set)

  account = @account_toward(set)
  account.trail.steps + @trail_left(account, set).steps
}

// The steps that are left. It's given the set's account, since the searches time many changeovers,
// and shouldn't work each one out twice.
fn Show.trail_left(self, account: Account, set: SetIndex) -> Trail {
  proved require identical(account, @account_toward(set))
  claim result.cards() == @cards_left(set) and identical(result.start, account.lying().start)
  claim goes_on_rightly(result.steps, account.lying(), @day_during(set).plan, set)

  account.lying().after(@day_during(set).plan, set, account.cards_left(@day, set))
}

// The gear that a change of plan has left lying about, with no card to pick it up.
pub fn Show.strays(self, set: SetIndex) -> List<(Gear, Place)> {
  spec left = @trail_left(@account_toward(set), set)
  claim lists_strays(result, left.start, left.steps, @day_during(set).plan, set)

  @trail_left(@account_toward(set), set).strays(@day_during(set).plan, set)
}

// Where this gear is now, unless it's on the stage.
pub fn Show.place_of(self, gear: Gear) -> Place? {
  claim result
    == if any plug in @present.progress.stage.plugs { plug.gear == gear } {
      none
    } else if @present.carried_backstage().has(gear) {
      some(Place.backstage)
    } else {
      lies_at(@present.trail.start, @present.trail.steps, gear)
    }

  // While a set plays, all that's to be rigged is backstage, unless it's still plugged in.
  claim if @is_rigging(gear) { result == :backstage }

  if @present.progress.stage.plug_for(gear) is not none { return none }
  @present.lying().place_of(gear)
}

// Whether gear that the plan rigs during this set has gone backstage for that.
pub fn Show.has_rigged(self, gear: Gear, set: SetIndex) -> Bool {
  @day.plan.is_finished(set) or (@playing_set() == set and @place_of(gear) == :backstage)
}
