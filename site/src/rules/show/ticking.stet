// Ticking the present set's cards, which starts it playing, and taking ticks back.
part of show

// Any of the present set's cards can be ticked, unless a cable that's still there is in its way.
pub fn Show.can_tick(self, card: Card) -> Bool {
  claim result
    == (@present_set() is some(set)
      and @cards_left(set).has(card)
      and after_card(@present.progress.stage.wiring(), card) is not none)

  // She can always work from the top.
  claim if @present_set() is some(set) and @cards_left(set).first() == card { result }

  @present_set() is some(set)
    and @present.cards_left(@day, set).has(card)
    and @present.progress.stage.allows(card)
}

// Does nothing unless the card can be ticked, so a second tap can't tick it again.
pub fn Show.tick(edit self, card: Card) {
  spec before = old self
  spec is_ready = before.can_tick(card)
  claim if not is_ready { self == before }
  claim if is_ready {
    @present.progress.done == before.present.progress.done + [card]
      and after_card(before.present.progress.stage.wiring(), card)
        == some(@present.progress.stage.wiring())
  }

  // The card goes on saying what it said when it was ticked, as do those before it.
  claim if is_ready {
    @present.trail.steps.last() is some(step)
      and @present.trail.steps == before.present.trail.steps + [step]
      and goes_on_rightly([step], before.present.lying(), @day.plan, @day.plan.finished)
      and @present.names == before.present.names + [@day.plan.names_in(@day.plan.finished)]
  }

  // Its place, and so its time, are those that it was listed with, wherever it stood in the list.
  claim if is_ready and before.present_set() is some(present) {
    @present.trail.steps.last() is some(step)
      and before.trail_left(before.present, present).steps.has(step)
  }

  // No tick pulls out a cable that the band wants.
  claim if before.present_set() is some(present) {
    every plug in Patch.of(@day, present).plugs {
      if before.present.progress.stage.plugs.has(plug) { @present.progress.stage.plugs.has(plug) }
    }
  }

  claim if is_ready {
    every gear: Gear { handles(card, gear) or @is_carried_rightly(before, gear) }
  }

  claim if is_ready and before.present.playing is some(was) {
    @present.playing is some(playing)
      and playing.was_carried
        == if card is :unplug(plug) | :plug_in(plug) {
          was.was_carried + [was.backstage.has(plug.gear)]
        } else {
          was.was_carried
        }
  }

  // A set starts playing at the tick that first leaves it no cards.
  claim if is_ready and @present_set() is some(present) {
    @present.playing?.ticks
      == if before.present.playing is none and @cards_left(present).is_empty() {
        some(@present.progress.done.size)
      } else {
        before.present.playing?.ticks
      }
  }

  claim if is_ready and before.present.playing is none { not @is_just_announced() }
  claim @has_same_start(before)

  set = @present_set() else return
  if not @can_tick(card) { return }
  step = @listed_step(set, card)
  @present = @present.after(step, @day.plan.names_in(set)).rigged(@day.plan)
  if @can_announce() {
    @start_playing(Playing { ticks: @present.progress.done.size })
  }
}

// A card that can be done now has the right place for its gear, even without the cards above it,
// since none of those puts that gear down.
fn Show.listed_step(self, set: SetIndex, card: Card) -> Step {
  proved require @present_set() == set and @can_tick(card)
  claim result.card == card and @trail_left(@present, set).steps.has(result)
  claim goes_on_rightly([result], @present.lying(), @day.plan, set)

  left = @trail_left(@present, set)
  at = left.steps.find_where(step => step.card == card) else panic("each card has a step")
  if card is :plug_in(plug) {
    proof lies_still(left.start, left.steps[..at], plug.gear)
  }

  left.steps[at]
}

fn Show.start_playing(edit self, playing: Playing) {
  @present.playing = playing.rigged(@day.plan, @present.progress.stage)
}

// Whether the present set has no card left whose tick could start it playing.
pub fn Show.can_announce(self) -> Bool {
  @present.playing is none and @present_set() is some(set) and @cards_left(set).is_empty()
}

// Takes her word that the band is playing, which acts as the last tick.
pub fn Show.announce(edit self) {
  spec before = old self
  spec is_ready = before.present.playing is none
    and before.present_set() is some(set)
    and before.cards_left(set).is_empty()
  claim if not is_ready { self == before }
  claim if is_ready {
    @playing_set() == before.present_set() and @is_just_announced()
  }

  claim every gear: Gear { not is_ready or @is_carried_rightly(before, gear) }
  claim @has_same_start(before)
    and @present.progress == before.present.progress
    and @present.trail == before.present.trail
  claim @present.names == before.present.names

  if not @can_announce() { return }
  @start_playing(Playing { ticks: @present.progress.done.size, is_announced: true })
}

// Whether her word that the band is playing is the last tick.
pub fn Show.is_just_announced(self) -> Bool {
  @present.playing is some(playing)
    and playing.is_announced
    and playing.ticks == @present.progress.done.size
}

pub fn Show.unannounce(edit self) {
  claim self
    == if old @is_just_announced() {
      Show { ..old self, present: Account { ..old @present, playing: none } }
    } else {
      old self
    }

  if @is_just_announced() { @present.playing = none }
}

// Does nothing unless this card's tick is the last one.
pub fn Show.untick(edit self, card: Card) {
  spec before = old self
  spec is_last = before.present.progress.done.last() == card and not before.is_just_announced()
  claim if not is_last { self == before }
  claim if is_last {
    @present.progress.done + [card] == before.present.progress.done
      and after_card(@present.progress.stage.wiring(), card)
        == some(before.present.progress.stage.wiring())
  }

  claim @present.trail.steps == before.present.trail.steps[..@present.progress.done.size]
  claim @present.names == before.present.names[..@present.progress.done.size]
  claim @has_same_start(before)

  claim if is_last and @present.playing is not none {
    every gear: Gear { handles(card, gear) or @is_carried_rightly(before, gear) }
  }

  // The card's own gear is as its tick found it, unless it's now to be rigged.
  claim if is_last and @present.playing is some(playing) and before.present.playing is some(was) {
    if card is :unplug(plug) | :plug_in(plug) {
      if was.was_carried.last() is some(found) {
        playing.was_carried + [found] == was.was_carried
          and playing.backstage.has(plug.gear) == (found or @is_rigging(plug.gear))
      }
    } else {
      playing.was_carried == was.was_carried
    }
  }

  // It stops only when the tick that started it is taken back.
  claim if is_last {
    @present.playing?.ticks
      == if before.present.playing is some(playing)
          and playing.ticks <= @present.progress.done.size {
            some(playing.ticks)
          } else {
            none
          }
  }

  if @present.progress.done.last() != card or @is_just_announced() { return }
  @present = @present.before_last_tick().rigged(@day.plan)
}

// A card that's ticked and taken back leaves no trace, not even one that would only show later.
// This compares all that `place_of` and `untick` go by.
pub fn tick_leaves_no_trace(before: Show, card: Card) -> ProofOnly<Bool> {
  // Only a save that was edited by hand has a set playing from a tick that's still to come.
  require before.present.playing.map(playing => playing.ticks <= before.present.progress.done.size)
    else true
  require before.can_tick(card)
  claim result

  var show = before
  show.tick(card)

  // All else that's being rigged was backstage already, so neither step carries anything there.
  prove every gear: Gear {
    if before.is_rigging(gear) { before.present.carried_backstage().has(gear) }
  }

  prove every gear: Gear {
    if before.present.playing is not none and not handles(card, gear) and show.is_rigging(gear) {
      before.is_rigging(gear)
    }
  }

  show.untick(card)
  prove show.present.progress == before.present.progress

  proof_only(
    show.present.progress == before.present.progress
      and identical(show.present.trail, before.present.trail)
      and show.present.playing?.ticks == before.present.playing?.ticks
      and show.present.playing?.was_carried == before.present.playing?.was_carried
      and every gear: Gear {
        show.present.carried_backstage().has(gear) == before.present.carried_backstage().has(gear)
      }
  )
}

spec fn Show.has_same_start(self, other: Show) -> Bool {
  @day == other.day
    and @past == other.past
    and @present.progress.start == other.present.progress.start
    and identical(@present.trail.start, other.present.trail.start)
}
