// Ticking the present set's cards, which starts it playing, and taking ticks back.
part of show

// Any of the present set's cards can be ticked, unless a cable that's still there is in its way.
pub fn Show.can_tick(self, card: Card) -> Bool {
  claim result
    == (@present_set() is some(set)
      and @cards_left(set).has(card)
      and after_card(@progress.stage.wiring(), card) is not none)

  // She can always work from the top.
  claim if @present_set() is some(set) and @cards_left(set).first() == card { result }

  @present_set() is some(set) and @cards_left(set).has(card) and @progress.stage.allows(card)
}

// Does nothing unless the card can be ticked, so a second tap can't tick it again.
pub fn Show.tick(edit self, card: Card) {
  spec before = old self
  spec is_ready = before.can_tick(card)
  claim if not is_ready { self == before }
  claim if is_ready {
    @progress.done == before.progress.done + [card]
      and after_card(before.progress.stage.wiring(), card) == some(@progress.stage.wiring())
  }

  // The card goes on saying what it said when it was ticked, as do those before it.
  claim if is_ready {
    @trail.steps.last() is some(step)
      and @trail.steps == before.trail.steps + [step]
      and goes_on_rightly([step], before.lying(), @day.plan, @day.plan.finished)
      and @present_names() == before.present_names() + [@day.plan.names_in(@day.plan.finished)]
  }

  // Its place, and so its time, are those that it was listed with, wherever it stood in the list.
  claim if is_ready and before.present_set() is some(present) {
    @trail.steps.last() is some(step) and before.trail_left(present).steps.has(step)
  }

  // No tick pulls out a cable that the band wants.
  claim if before.present_set() is some(present) {
    every plug in Patch.of(@day, present).plugs {
      if before.progress.stage.plugs.has(plug) { @progress.stage.plugs.has(plug) }
    }
  }

  claim if is_ready {
    every gear: Gear { handles(card, gear) or @is_carried_rightly(before, gear) }
  }

  claim if is_ready and before.playing is some(was) {
    @playing is some(playing)
      and playing.was_carried
        == if card is :unplug(plug) | :plug_in(plug) {
          was.was_carried + [was.backstage.has(plug.gear)]
        } else {
          was.was_carried
        }
  }

  // A set starts playing at the tick that first leaves it no cards.
  claim if is_ready and @present_set() is some(present) {
    @playing?.ticks
      == if before.playing is none and @cards_left(present).is_empty() {
        some(@progress.done.size)
      } else {
        before.playing?.ticks
      }
  }

  claim if is_ready and before.playing is none { not @is_just_announced() }
  claim @has_same_start(before)

  set = @present_set() else return
  if not @can_tick(card) { return }
  step = @listed_step(set, card)
  @names = @ticked_names(set) + [@day.plan.names_in(set)]
  @progress.follow(card)
  @trail.steps.push(step)
  @playing = @playing.map(playing => playing.after(card).rigged(@day.plan, @progress.stage))
  @play_if_ready()
}

// A card that can be done now has the right place for its gear, even without the cards above it,
// since none of those puts that gear down.
fn Show.listed_step(self, set: SetIndex, card: Card) -> Step {
  proved require @present_set() == set and @can_tick(card)
  claim result.card == card and @trail_left(set).steps.has(result)
  claim goes_on_rightly([result], @lying(), @day.plan, set)

  left = @trail_left(set)
  at = left.steps.find_where(step => step.card == card) else panic("each card has a step")
  if card is :plug_in(plug) {
    proof lies_still(left.start, left.steps[..at], plug.gear)
  }

  left.steps[at]
}

fn Show.play_if_ready(edit self) {
  set = @present_set() else return
  if @playing is none and @cards_left(set).is_empty() {
    @playing = Playing { ticks: @progress.done.size }.rigged(@day.plan, @progress.stage)
  }
}

// Whether the present set has no card left whose tick could start it playing.
pub fn Show.can_announce(self) -> Bool {
  @playing is none and @present_set() is some(set) and @cards_left(set).is_empty()
}

// Takes her word that the band is playing, which acts as the last tick.
pub fn Show.announce(edit self) {
  spec before = old self
  spec is_ready = before.playing is none
    and before.present_set() is some(set)
    and before.cards_left(set).is_empty()
  claim if not is_ready { self == before }
  claim if is_ready {
    @playing_set() == before.present_set() and @is_just_announced()
  }

  claim every gear: Gear { not is_ready or @is_carried_rightly(before, gear) }
  claim @has_same_start(before) and @progress == before.progress and @trail == before.trail
  claim @names == before.names

  if not @can_announce() { return }
  playing = Playing { ticks: @progress.done.size, is_announced: true }
  @playing = playing.rigged(@day.plan, @progress.stage)
}

// Whether her word that the band is playing is the last tick.
pub fn Show.is_just_announced(self) -> Bool {
  @playing is some(playing) and playing.is_announced and playing.ticks == @progress.done.size
}

pub fn Show.unannounce(edit self) {
  claim self == if old @is_just_announced() { Show { ..old self, playing: none } } else { old self }

  if @is_just_announced() { @playing = none }
}

// Does nothing unless this card's tick is the last one.
pub fn Show.untick(edit self, card: Card) {
  spec before = old self
  spec is_last = before.progress.done.last() == card and not before.is_just_announced()
  claim if not is_last { self == before }
  claim if is_last {
    @progress.done + [card] == before.progress.done
      and after_card(@progress.stage.wiring(), card) == some(before.progress.stage.wiring())
  }

  claim @trail.steps == before.trail.steps[..@progress.done.size]
  claim @present_names() == before.present_names()[..@progress.done.size]
  claim @has_same_start(before)

  claim if is_last and @playing is not none {
    every gear: Gear { handles(card, gear) or @is_carried_rightly(before, gear) }
  }

  // The card's own gear is as its tick found it, unless it's now to be rigged.
  claim if is_last and @playing is some(playing) and before.playing is some(was) {
    if card is :unplug(plug) | :plug_in(plug) {
      if was.was_carried.last() is some(found) {
        playing.was_carried + [found] == was.was_carried
          and playing.backstage.has(plug.gear) == (found or @is_rigging(plug.gear))
      }
    } else {
      playing.was_carried == was.was_carried
    }
  }

  // It stops only when the tick that started it is taken back.
  claim if is_last {
    @playing?.ticks
      == if before.playing is some(playing) and playing.ticks <= @progress.done.size {
        some(playing.ticks)
      } else {
        none
      }
  }

  if @progress.done.last() != card or @is_just_announced() { return }
  @progress.take_back()
  @names.truncate(@progress.done.size)
  step = @trail.steps.pop() else panic("each card that's done has a step")
  if @playing is some(playing) and playing.ticks > @progress.done.size { @playing = none }
  @playing = @playing.map(playing => playing.before(step).rigged(@day.plan, @progress.stage))
}

// A card that's ticked and taken back leaves no trace, not even one that would only show later.
// This compares all that `place_of` and `untick` go by.
pub fn tick_leaves_no_trace(before: Show, card: Card) -> ProofOnly<Bool> {
  // Only a save that was edited by hand has a set playing from a tick that's still to come.
  require before.playing.map(playing => playing.ticks <= before.progress.done.size) else true
  require before.can_tick(card)
  claim result

  var show = before
  show.tick(card)

  // All else that's being rigged was backstage already, so neither step carries anything there.
  prove every gear: Gear {
    if before.is_rigging(gear) { before.carried_backstage().has(gear) }
  }

  prove every gear: Gear {
    if before.playing is not none and not handles(card, gear) and show.is_rigging(gear) {
      before.is_rigging(gear)
    }
  }

  show.untick(card)
  prove show.progress == before.progress

  proof_only(
    show.progress == before.progress
      and identical(show.trail, before.trail)
      and show.playing?.ticks == before.playing?.ticks
      and show.playing?.was_carried == before.playing?.was_carried
      and every gear: Gear {
        show.carried_backstage().has(gear) == before.carried_backstage().has(gear)
      }
  )
}

spec fn Show.has_same_start(self, other: Show) -> Bool {
  @day == other.day
    and @past == other.past
    and @accounts == other.accounts
    and @progress.start == other.progress.start
    and identical(@trail.start, other.trail.start)
}
