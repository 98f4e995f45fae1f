// What a set's cards are, and where they leave the gear.
part of show

// These start from the stage as it really is, so they stay right if the plan changes halfway.
pub fn Show.cards_left(self, set: SetIndex) -> List<Card> {
  claim after_cards(@progress_toward(set).stage.wiring(), result) is some(end)
    and is_same(end, Patch.of(@day, set).wiring())

  cards_between(@progress_toward(set).stage, Patch.of(@day, set))
}

// A cable that has been pulled out isn't staying, even if a change of plan now wants it back.
pub fn Show.untouched(self, set: SetIndex) -> List<Plug> {
  // It lists just the cables that both patches have, and that no ticked card has picked up.
  claim every plug: Plug {
    result.has(plug)
      == (@progress_toward(set).start.plugs.has(plug)
        and Patch.of(@day, set).plugs.has(plug)
        and every card in @progress_toward(set).done { not picks_up(card, plug) })
  }

  // Each of them is on the stage now, and no card that's left will touch it.
  claim every plug in result {
    @progress_toward(set).stage.plugs.has(plug)
      and every card in @cards_left(set) { not picks_up(card, plug) }
  }

  progress = @progress_toward(set)
  staying(progress.start, Patch.of(@day, set)).filter(plug => not progress.has_picked_up(plug))
}

// The cards that are done, and then those that are left.
pub fn Show.steps(self, set: SetIndex) -> List<Step> {
  claim result.map(step => step.card) == @progress_toward(set).done + @cards_left(set)
  spec ticked = @ticked_toward(set)
  claim result[..ticked.size] == ticked
  claim goes_on_rightly(result[ticked.size..], @lying_toward(set), @day_during(set).plan, set)

  @ticked_toward(set) + @trail_left(set).steps
}

fn Show.trail_left(self, set: SetIndex) -> Trail {
  claim result.cards() == @cards_left(set) and identical(result.start, @lying_toward(set).start)
  claim goes_on_rightly(result.steps, @lying_toward(set), @day_during(set).plan, set)

  @lying_toward(set).after(@day_during(set).plan, set, @cards_left(set))
}

// The gear that a change of plan has left lying about, with no card to pick it up.
pub fn Show.strays(self, set: SetIndex) -> List<(Gear, Place)> {
  spec left = @trail_left(set)
  claim lists_strays(result, left.start, left.steps, @day_during(set).plan, set)

  @trail_left(set).strays(@day_during(set).plan, set)
}

// Where this gear is now, unless it's on the stage.
pub fn Show.place_of(self, gear: Gear) -> Place? {
  claim result
    == if any plug in @progress.stage.plugs { plug.gear == gear } {
      none
    } else if @carried_backstage().has(gear) {
      some(Place.backstage)
    } else {
      lies_at(@trail.start, @trail.steps, gear)
    }

  // While a set plays, all that's to be rigged is backstage, unless it's still plugged in.
  claim if @is_rigging(gear) { result == :backstage }

  if @progress.stage.plug_for(gear) is not none { return none }
  @lying().place_of(gear)
}

// Whether gear that the plan rigs during this set has gone backstage for that.
pub fn Show.has_rigged(self, gear: Gear, set: SetIndex) -> Bool {
  @day.plan.is_finished(set) or (@playing_set() == set and @place_of(gear) == :backstage)
}
