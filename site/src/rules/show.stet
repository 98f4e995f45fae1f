// The whole state of the festival: the day's plan, and how far the present changeover has got.
import json { Json }
import ./bands { Band, SetIndex, is_running_order }
import ./changeover { cards_between, staying }
import ./choice { Choice }
import ./clashes { clashes_with }
import ./day { Day, is_input_sound, is_player_sound, is_sound }
import ./gear { Gear }
import ./lineup { Lineup }
import ./news { News }
import ./patch { Card, Patch, Plug }
import ./plan { Input, Names, Part, Plan, Player, SetCount, Subject }
import ./playing { Playing }
import ./progress { Progress }
import ./stagehand {
  after_card, after_cards, goes_on_rightly, handles, is_rigged, is_same, lies_at, lies_still,
  lists_strays, picks_up,
}
import ./timing { total_seconds }
import ./trail { Place, Step, Trail }

// Other files can't write these fields, so `revised` is the only way to change a choice.
pub type Show {
  pub readonly day: Day,
  pub readonly progress: Progress,
  pub readonly trail: Trail,
  playing: Playing? = none,
  // The players' names as each card was ticked. Older saves don't have these.
  names: List<Names> = [],
  // The day as it stood when each set was finished. Older saves don't have these.
  past: List<Frozen<Day>> = [],
  // A set has none if it was finished before the page opened, or by an older version.
  accounts: Map<SetIndex, Frozen<Account>> = Map(),
}
  claim @trail.cards() == @progress.done
  claim if @playing is some(playing) { playing.has_rigged(@day.plan, @progress.stage) }

// How far a set's changeover had got when the set was finished.
type Account { progress: Progress, trail: Trail, playing: Playing?, names: List<Names> }
  claim @trail.cards() == @progress.done

pub Account is Json {
  version = 2

  // The first version knew only what had been carried backstage. If anything had, the set was
  // playing, and is taken to have begun at its last tick.
  fn upgrade(take old: AccountV1) -> Account {
    claim never panics

    ticks = old.progress.done.size
    playing = if old.backstage.is_empty() {
      none
    } else {
      some(Playing { ticks, backstage: old.backstage, is_announced: ticks == 0 })
    }

    Account { progress: old.progress, trail: old.trail, playing, names: old.names }
  }
}

type AccountV1 { progress: Progress, trail: Trail, backstage: Set<Gear>, names: List<Names> = [] }
  claim @trail.cards() == @progress.done

pub AccountV1 is Json

fn Account.carried_backstage(self) -> Set<Gear> { @playing?.backstage else Set() }

pub Show is Json {
  is_saved = true
  version = 3

  fn upgrade(take old: ShowV2) -> Show {
    claim never panics

    var show = Show { day: old.day, progress: old.progress, trail: old.trail, past: old.past }
    if not show.progress.done.is_empty() { show.play_if_ready() }
    show
  }
}

type ShowV2 { day: Day, progress: Progress, trail: Trail, past: List<Frozen<Day>> = [] }
  claim @trail.cards() == @progress.done

pub ShowV2 is Json {
  version = 2

  // The first version had no trail, so its ticked cards go on saying what they last said.
  fn upgrade(take old: ShowV1) -> ShowV2 {
    claim never panics

    set = old.day.plan.finished
    trail = Trail.as_planned(old.day.plan, set).after(old.day.plan, set, old.progress.done)
    ShowV2 { day: old.day, progress: old.progress, trail, past: [] }
  }
}

data ShowV1 { day: Day, progress: Progress }
pub ShowV1 is Json

pub fn Show.new(day: Day) -> Show {
  set = day.plan.finished
  Show {
    progress: Progress(patch_before(day, set)),
    trail: Trail.as_planned(day.plan, set),
    past: List.filled(set, Frozen.of(day)),
    day,
  }
}

// A day with one band, which has no players yet. Only the dead sockets are carried over.
pub fn Show.new_day(self, band: Band) -> Show {
  require band.starts < band.ends
  claim result.day.plan == Plan { bands: [band], dead: @day.plan.dead }
  claim result.progress.is_fresh_from(Patch.bare()) and result.playing is none
  claim every gear: Gear { result.place_of(gear) == :gear_case }

  Show(
    Day.of(Plan { bands: [band], dead: copy @day.plan.dead }) else panic("nobody can break a rule")
  )
}

pub fn patch_before(day: Day, set: SetCount) -> Patch {
  if set == 0 { Patch.bare() } else { Patch.of(day, set - 1) }
}

// The set that's being put on the stage or is playing. It's none when the day is over.
pub fn Show.present_set(self) -> SetIndex? {
  if @day.plan.finished < @day.plan.bands.size { @day.plan.finished } else { none }
}

pub fn Show.playing_set(self) -> SetIndex? {
  if @playing is none { none } else { @present_set() }
}

// What's backstage during a set is rigged for the next, whose choices can still change once this
// one is finished. So where its gear was has to be read from the day as it stood then.
pub fn Show.day_during(self, set: SetIndex) -> read Day {
  claim if set >= @day.plan.finished { result == @day }

  if set < min(@day.plan.finished, @past.size) { @past[set].value } else { @day }
}

fn Show.days_before(self, set: SetCount) -> List<Frozen<Day>> {
  List.filled_by(set, earlier => copy @past.get(earlier) else Frozen.of(@day))
}

// Whether each set that both shows have finished is remembered in the same way.
spec fn Show.has_same_past(self, other: Show) -> Bool {
  every set: SetIndex {
    if set < @day.plan.finished and set < other.day.plan.finished {
      @day_during(set) == other.day_during(set)
        and identical(@account_of(set), other.account_of(set))
    }
  }
}

fn Show.account_of(self, set: SetIndex) -> read Account? {
  if set >= @day.plan.finished { return none }
  (try @accounts.get(set)).value
}

// A changeover that's still to come is taken from its start.
pub fn Show.progress_toward(self, set: SetIndex) -> Progress {
  claim if set == @day.plan.finished {
    result == @progress
  } else if @account_of(set) is some(account) {
    result == account.progress
  } else {
    result.is_fresh_from(if set > 0 { Patch.of(@day, set - 1) } else { Patch.bare() })
  }

  if set == @day.plan.finished { return @progress }
  @account_of(set)?.progress else Progress(patch_before(@day, set))
}

fn Show.ticked_toward(self, set: SetIndex) -> List<Step> {
  claim result.map(step => step.card) == @progress_toward(set).done

  if set == @day.plan.finished { return @trail.steps }
  @account_of(set)?.trail.steps else []
}

// The names that each ticked card was worded with. If an older version finished the set there are
// none, but nor can its players have changed.
pub fn Show.ticked_names(self, set: SetCount) -> List<Names> {
  if set < @day.plan.finished { return @account_of(set)?.names else [] }
  if set > @day.plan.finished { return [] }
  List.filled_by(@progress.done.size, at => copy @names.get(at) else @day.plan.names_in(set))
}

spec fn Show.present_names(self) -> [Names] { @ticked_names(@day.plan.finished) }

fn Show.carried_backstage(self) -> Set<Gear> { @playing?.backstage else Set() }

spec fn Show.is_rigging(self, gear: Gear) -> Bool {
  @playing is not none
    and is_rigged(gear, @day.plan, @day.plan.finished + 1)
    and every plug in @progress.stage.plugs { plug.gear != gear }
}

// Whether this gear has been carried backstage since `earlier` just if it's being rigged.
spec fn Show.is_carried_rightly(self, earlier: Show, gear: Gear) -> Bool {
  @carried_backstage().has(gear) == (earlier.carried_backstage().has(gear) or @is_rigging(gear))
}

// A trail with no steps, which starts from where gear is lying now.
fn Show.lying(self) -> Trail { @trail.afresh(@carried_backstage()) }

// Where gear is lying when the cards that are left begin.
fn Show.lying_toward(self, set: SetIndex) -> Trail {
  claim result.steps.is_empty()
  claim if set == @day.plan.finished {
    identical(result, @lying())
  } else if @account_of(set) is some(account) {
    identical(result, account.trail.afresh(account.carried_backstage()))
  } else {
    result.is_as_planned(@day.plan, set)
  }

  if set == @day.plan.finished { return @lying() }
  account = @account_of(set) else return Trail.as_planned(@day.plan, set)
  account.trail.afresh(account.carried_backstage())
}

// Where this gear is now, unless it's on the stage.
pub fn Show.place_of(self, gear: Gear) -> Place? {
  claim result
    == if any plug in @progress.stage.plugs { plug.gear == gear } {
      none
    } else if @carried_backstage().has(gear) {
      some(Place.backstage)
    } else {
      lies_at(@trail.start, @trail.steps, gear)
    }

  // While a set plays, all that's to be rigged is backstage, unless it's still plugged in.
  claim if @is_rigging(gear) { result == :backstage }

  if @progress.stage.plug_for(gear) is not none { return none }
  @lying().place_of(gear)
}

// Whether gear that the plan rigs during this set has gone backstage for that.
pub fn Show.has_rigged(self, gear: Gear, set: SetIndex) -> Bool {
  @day.plan.is_finished(set) or (@playing_set() == set and @place_of(gear) == :backstage)
}

// These start from the stage as it really is, so they stay right if the plan changes halfway.
pub fn Show.cards_left(self, set: SetIndex) -> List<Card> {
  claim after_cards(@progress_toward(set).stage.wiring(), result) is some(end)
    and is_same(end, Patch.of(@day, set).wiring())

  cards_between(@progress_toward(set).stage, Patch.of(@day, set))
}

// A cable that has been pulled out isn't staying, even if a change of plan now wants it back.
pub fn Show.untouched(self, set: SetIndex) -> List<Plug> {
  // It lists just the cables that both patches have, and that no ticked card has picked up.
  claim every plug: Plug {
    result.has(plug)
      == (@progress_toward(set).start.plugs.has(plug)
        and Patch.of(@day, set).plugs.has(plug)
        and every card in @progress_toward(set).done { not picks_up(card, plug) })
  }

  // Each of them is on the stage now, and no card that's left will touch it.
  claim every plug in result {
    @progress_toward(set).stage.plugs.has(plug)
      and every card in @cards_left(set) { not picks_up(card, plug) }
  }

  progress = @progress_toward(set)
  staying(progress.start, Patch.of(@day, set)).filter(plug => not progress.has_picked_up(plug))
}

// The cards that are done, and then those that are left.
pub fn Show.steps(self, set: SetIndex) -> List<Step> {
  claim result.map(step => step.card) == @progress_toward(set).done + @cards_left(set)
  spec ticked = @ticked_toward(set)
  claim result[..ticked.size] == ticked
  claim goes_on_rightly(result[ticked.size..], @lying_toward(set), @day_during(set).plan, set)

  @ticked_toward(set) + @trail_left(set).steps
}

fn Show.trail_left(self, set: SetIndex) -> Trail {
  claim result.cards() == @cards_left(set) and identical(result.start, @lying_toward(set).start)
  claim goes_on_rightly(result.steps, @lying_toward(set), @day_during(set).plan, set)

  @lying_toward(set).after(@day_during(set).plan, set, @cards_left(set))
}

// The gear that a change of plan has left lying about, with no card to pick it up.
pub fn Show.strays(self, set: SetIndex) -> List<(Gear, Place)> {
  spec left = @trail_left(set)
  claim lists_strays(result, left.start, left.steps, @day_during(set).plan, set)

  @trail_left(set).strays(@day_during(set).plan, set)
}

pub fn Show.seconds(self, set: SetIndex) -> Int { total_seconds(@steps(set)) }

// The time taken by the changeovers that aren't over yet. Running late counts before all else.
pub data Cost { seconds_late: Int = 0, seconds: Int = 0 }
pub Cost is Ordered

pub fn Show.cost(self) -> Cost { @cost_of(@day.plan.sets()[@day.plan.finished..]) }

pub fn Show.cost_of(self, sets: [SetIndex]) -> Cost {
  var cost = Cost {}
  for set in sets {
    seconds = @seconds(set)
    cost.seconds += seconds
    cost.seconds_late += max(0, seconds - @day.plan.gap_seconds(set))
  }

  cost
}

// Any of the present set's cards can be ticked, unless a cable that's still there is in its way.
pub fn Show.can_tick(self, card: Card) -> Bool {
  claim result
    == (@present_set() is some(set)
      and @cards_left(set).has(card)
      and after_card(@progress.stage.wiring(), card) is not none)

  // She can always work from the top.
  claim if @present_set() is some(set) and @cards_left(set).first() == card { result }

  @present_set() is some(set) and @cards_left(set).has(card) and @progress.stage.allows(card)
}

// Does nothing unless the card can be ticked, so a second tap can't tick it again.
pub fn Show.tick(edit self, card: Card) {
  spec before = old self
  spec is_ready = before.can_tick(card)
  claim if not is_ready { self == before }
  claim if is_ready {
    @progress.done == before.progress.done + [card]
      and after_card(before.progress.stage.wiring(), card) == some(@progress.stage.wiring())
  }

  // The card goes on saying what it said when it was ticked, as do those before it.
  claim if is_ready {
    @trail.steps.last() is some(step)
      and @trail.steps == before.trail.steps + [step]
      and goes_on_rightly([step], before.lying(), @day.plan, @day.plan.finished)
      and @present_names() == before.present_names() + [@day.plan.names_in(@day.plan.finished)]
  }

  // Its place, and so its time, are those that it was listed with, wherever it stood in the list.
  claim if is_ready and before.present_set() is some(present) {
    @trail.steps.last() is some(step) and before.trail_left(present).steps.has(step)
  }

  // No tick pulls out a cable that the band wants.
  claim if before.present_set() is some(present) {
    every plug in Patch.of(@day, present).plugs {
      if before.progress.stage.plugs.has(plug) { @progress.stage.plugs.has(plug) }
    }
  }

  claim if is_ready {
    every gear: Gear { handles(card, gear) or @is_carried_rightly(before, gear) }
  }

  claim if is_ready and before.playing is some(was) {
    @playing is some(playing)
      and playing.was_carried
        == if card is :unplug(plug) | :plug_in(plug) {
          was.was_carried + [was.backstage.has(plug.gear)]
        } else {
          was.was_carried
        }
  }

  // A set starts playing at the tick that first leaves it no cards.
  claim if is_ready and @present_set() is some(present) {
    @playing?.ticks
      == if before.playing is none and @cards_left(present).is_empty() {
        some(@progress.done.size)
      } else {
        before.playing?.ticks
      }
  }

  claim if is_ready and before.playing is none { not @is_just_announced() }
  claim @has_same_start(before)

  set = @present_set() else return
  if not @can_tick(card) { return }
  step = @listed_step(set, card)
  @names = @ticked_names(set) + [@day.plan.names_in(set)]
  @progress.follow(card)
  @trail.steps.push(step)
  @playing = @playing.map(playing => playing.after(card).rigged(@day.plan, @progress.stage))
  @play_if_ready()
}

// A card that can be done now has the right place for its gear, even without the cards above it,
// since none of those puts that gear down.
fn Show.listed_step(self, set: SetIndex, card: Card) -> Step {
  proved require @present_set() == set and @can_tick(card)
  claim result.card == card and @trail_left(set).steps.has(result)
  claim goes_on_rightly([result], @lying(), @day.plan, set)

  left = @trail_left(set)
  at = left.steps.find_where(step => step.card == card) else panic("each card has a step")
  if card is :plug_in(plug) {
    proof lies_still(left.start, left.steps[..at], plug.gear)
  }

  left.steps[at]
}

fn Show.play_if_ready(edit self) {
  set = @present_set() else return
  if @playing is none and @cards_left(set).is_empty() {
    @playing = Playing { ticks: @progress.done.size }.rigged(@day.plan, @progress.stage)
  }
}

// Whether the present set has no card left whose tick could start it playing.
pub fn Show.can_announce(self) -> Bool {
  @playing is none and @present_set() is some(set) and @cards_left(set).is_empty()
}

// Takes her word that the band is playing, which acts as the last tick.
pub fn Show.announce(edit self) {
  spec before = old self
  spec is_ready = before.playing is none
    and before.present_set() is some(set)
    and before.cards_left(set).is_empty()
  claim if not is_ready { self == before }
  claim if is_ready {
    @playing_set() == before.present_set() and @is_just_announced()
  }

  claim every gear: Gear { not is_ready or @is_carried_rightly(before, gear) }
  claim @has_same_start(before) and @progress == before.progress and @trail == before.trail
  claim @names == before.names

  if not @can_announce() { return }
  playing = Playing { ticks: @progress.done.size, is_announced: true }
  @playing = playing.rigged(@day.plan, @progress.stage)
}

// Whether her word that the band is playing is the last tick.
pub fn Show.is_just_announced(self) -> Bool {
  @playing is some(playing) and playing.is_announced and playing.ticks == @progress.done.size
}

pub fn Show.unannounce(edit self) {
  claim self == if old @is_just_announced() { Show { ..old self, playing: none } } else { old self }

  if @is_just_announced() { @playing = none }
}

// Does nothing unless this card's tick is the last one.
pub fn Show.untick(edit self, card: Card) {
  spec before = old self
  spec is_last = before.progress.done.last() == card and not before.is_just_announced()
  claim if not is_last { self == before }
  claim if is_last {
    @progress.done + [card] == before.progress.done
      and after_card(@progress.stage.wiring(), card) == some(before.progress.stage.wiring())
  }

  claim @trail.steps == before.trail.steps[..@progress.done.size]
  claim @present_names() == before.present_names()[..@progress.done.size]
  claim @has_same_start(before)

  claim if is_last and @playing is not none {
    every gear: Gear { handles(card, gear) or @is_carried_rightly(before, gear) }
  }

  // The card's own gear is as its tick found it, unless it's now to be rigged.
  claim if is_last and @playing is some(playing) and before.playing is some(was) {
    if card is :unplug(plug) | :plug_in(plug) {
      if was.was_carried.last() is some(found) {
        playing.was_carried + [found] == was.was_carried
          and playing.backstage.has(plug.gear) == (found or @is_rigging(plug.gear))
      }
    } else {
      playing.was_carried == was.was_carried
    }
  }

  // It stops only when the tick that started it is taken back.
  claim if is_last {
    @playing?.ticks
      == if before.playing is some(playing) and playing.ticks <= @progress.done.size {
        some(playing.ticks)
      } else {
        none
      }
  }

  if @progress.done.last() != card or @is_just_announced() { return }
  @progress.take_back()
  @names.truncate(@progress.done.size)
  step = @trail.steps.pop() else panic("each card that's done has a step")
  if @playing is some(playing) and playing.ticks > @progress.done.size { @playing = none }
  @playing = @playing.map(playing => playing.before(step).rigged(@day.plan, @progress.stage))
}

// A card that's ticked and taken back leaves no trace, not even one that would only show later.
// This compares all that `place_of` and `untick` go by.
pub fn tick_leaves_no_trace(before: Show, card: Card) -> ProofOnly<Bool> {
  // Only a save that was edited by hand has a set playing from a tick that's still to come.
  require before.playing.map(playing => playing.ticks <= before.progress.done.size) else true
  require before.can_tick(card)
  claim result

  var show = before
  show.tick(card)

  // All else that's being rigged was backstage already, so neither step carries anything there.
  prove every gear: Gear {
    if before.is_rigging(gear) { before.carried_backstage().has(gear) }
  }

  prove every gear: Gear {
    if before.playing is not none and not handles(card, gear) and show.is_rigging(gear) {
      before.is_rigging(gear)
    }
  }

  show.untick(card)
  prove show.progress == before.progress

  proof_only(
    show.progress == before.progress
      and identical(show.trail, before.trail)
      and show.playing?.ticks == before.playing?.ticks
      and show.playing?.was_carried == before.playing?.was_carried
      and every gear: Gear {
        show.carried_backstage().has(gear) == before.carried_backstage().has(gear)
      }
  )
}

spec fn Show.has_same_start(self, other: Show) -> Bool {
  @day == other.day
    and @past == other.past
    and @accounts == other.accounts
    and @progress.start == other.progress.start
    and identical(@trail.start, other.trail.start)
}

// Any cards that weren't ticked are taken to have been done, since the band has played.
pub fn Show.finish(edit self, set: SetIndex) {
  claim @day.plan == Plan { ..old @day.plan, finished: @day.plan.finished }
  claim if set != old @present_set() { self == old self }

  // The next changeover starts from the patch of the band that has just played.
  claim if set == old @present_set() {
    @day.plan.finished == set + 1
      and @progress.is_fresh_from(Patch.of(@day, set))
      and @trail.is_as_planned(@day.plan, set + 1)
      and @day_during(set) == @day
      and @playing is none
  }

  // Its cards are made from just what they were made from before.
  claim @progress_toward(set) == old @progress_toward(set)
  claim @cards_left(set) == old @cards_left(set)
  claim @ticked_names(set) == old @ticked_names(set)
  claim if set == old @present_set() {
    @ticked_toward(set) == old @trail.steps and identical(@lying_toward(set), old @lying())
  }

  claim if set == old @present_set() {
    @account_of(set) is some(account)
      and identical((account.trail, account.playing), (old @trail, old @playing))
  }

  claim @has_same_past(old self)

  if set != @present_set() { return }
  day = Day.of(Plan { ..@day.plan, finished: set + 1 }) else panic("finishing breaks no rule")
  @accounts[set] = Frozen.of(Account {
    progress: @progress,
    trail: @trail,
    playing: @playing,
    names: @ticked_names(set),
  })

  self = Show { ..Show(day), past: @days_before(set) + [Frozen.of(day)], accounts: @accounts }
}

// Returns false if the set isn't the last one finished, or used a socket that has died since.
pub fn Show.reopen(edit self, set: SetIndex) -> Bool {
  spec before = old @day.plan
  spec used_dead_socket = any input in before.inputs {
    input.set == set and any socket in before.dead { input.uses(socket) }
  }

  claim result == (set + 1 == before.finished and not used_dead_socket)
  claim if not result { self == old self }

  claim if result { @day.plan == Plan { ..before, finished: set } }
  claim @has_same_past(old self)

  // If it was finished with cards left, and the stage is as that left it, the finish is taken back.
  spec is_taken_back = old @account_of(set) is not none
    and not old @cards_left(set).is_empty()
    and old @progress.done.is_empty()
    and is_same(old @progress.stage.wiring(), Patch.of(old @day, set).wiring())
  claim if result and is_taken_back and old @account_of(set) is some(account) {
    @progress == account.progress
      and identical(@trail, account.trail)
      and @names == account.names
      and @playing?.ticks == account.playing?.ticks
      and every gear: Gear {
        @carried_backstage().has(gear)
          == (account.carried_backstage().has(gear) or @is_rigging(gear))
      }
  }

  // Otherwise its cards start from wherever the cables are now, and no gear moves.
  claim if result and not is_taken_back {
    @progress.is_fresh_from(old @progress.stage)
      and @playing is none
      and every gear: Gear { @place_of(gear) == old @place_of(gear) }
  }

  if set + 1 != @day.plan.finished { return false }
  day = Day.of(Plan { ..copy @day.plan, finished: set }) else return false
  Account { progress, trail, playing, names } = take @account_to_resume(set)
  @past = @days_before(set)
  @accounts.swap_remove(set)
  @playing = playing.map(it => it.rigged(day.plan, progress.stage))
  @day = day
  @progress = progress
  @trail = trail
  @names = names
  true
}

// Finishing only assumed that the cards which were left had been done. That can be taken back until
// a later card has built on it.
fn Show.account_to_resume(self, set: SetIndex) -> Account {
  is_untouched = @progress.done.is_empty() and @progress.stage.is_same_as(Patch.of(@day, set))
  if is_untouched and @account_of(set) is some(account) and not @cards_left(set).is_empty() {
    return account
  }

  Account { progress: Progress(@progress.stage), trail: @lying(), playing: none, names: [] }
}

// Reopening a set that was finished with cards left gives back the show as it was.
pub fn early_finish_leaves_no_trace(before: Show, set: SetIndex) -> ProofOnly<Bool> {
  require before.present_set() == set and not before.cards_left(set).is_empty()
  claim result

  var show = before
  show.finish(set)
  is_reopened = show.reopen(set)
  proof_only(
    is_reopened
      and (show.day, show.progress) == (before.day, before.progress)
      and identical(show.trail, before.trail)
      and show.present_names() == before.present_names()
      and show.playing?.ticks == before.playing?.ticks
      and every gear: Gear {
        show.carried_backstage().has(gear) == before.carried_backstage().has(gear)
      }
  )
}

pub fn Show.set_locks(edit self, subjects: [Subject], is_locked: Bool) {
  spec before = old @day.plan
  claim @day.plan.has_same_choices(before) and @progress == old @progress and @trail == old @trail
  claim @past == old @past and @accounts == old @accounts and @playing == old @playing
  claim @names == old @names

  // Just the locks that were named are set, and none in a finished set.
  claim every at, input in before.inputs {
    is_set = subjects.has(:input(at)) and input.set >= before.finished
    @day.plan.inputs[at].is_locked == if is_set { is_locked } else { input.is_locked }
  }

  claim every at, player in before.players {
    is_set = subjects.has(:player(at)) and player.set >= before.finished
    @day.plan.players[at].is_locked == if is_set { is_locked } else { player.is_locked }
  }

  var plan = @day.plan
  for subject in subjects { plan.set_lock(subject, is_locked) }

  @day = Day.of(plan) else panic("a lock breaks no rule")
}

pub fn Show.unlocked(take self, subjects: [Subject]) -> Show {
  @set_locks(subjects, false)
  self
}

// Every choice, swap and repair has to get through here, and every lineup through `with_lineup`, so
// the searches that propose them don't have to be trusted.
pub fn Show.revised(self, proposal: Plan, news: News = :nothing) -> Show? {
  spec before = @day.plan
  claim (result is not none)
    == (is_sound(proposal)
      and respects(proposal, before)
      and news.explains(before, proposal)
      and not @is_disturbed_by(proposal, news))
  claim if result is some(show) { show.day.plan == proposal and show.progress == @progress }
  claim if result is some(show) { show.playing?.ticks == @playing?.ticks }

  // No ticked card is rewritten, and no gear is moved, but for her word on what was rigged, and
  // what she marks for rigging while a set plays.
  claim if result is some(show) {
    show.trail.is_corrected_from(@trail, before, proposal.inputs)
      and show.present_names() == @present_names()
      and every gear: Gear { show.is_carried_rightly(self, gear) }
  }

  // A locked choice is left alone, and stays locked.
  claim if result is not none {
    (every input in before.inputs {
      if input.is_locked { proposal.inputs.has(input) }
    })
      and every player in before.players {
        if player.is_locked { proposal.players.has(player) }
      }
  }

  // A finished set stays finished, and nothing in it is changed, added or removed.
  claim if result is not none {
    proposal.finished == before.finished
      and (every input: Input {
        if input.set < before.finished { proposal.inputs.has(input) == before.inputs.has(input) }
      })
      and every player: Player {
        if player.set < before.finished {
          proposal.players.has(player) == before.players.has(player)
        }
      }
  }

  // Nor is anything that was backstage or in the case while it played.
  claim if result is some(show) { show.has_same_past(self) }

  // A band that's playing keeps each cable and wedge, unless she has chosen for that band, its
  // guest has come or gone, or one of its sockets has died.
  claim if result is some(show) and @playing_set() is some(set) {
    is_same(Patch.of(show.day, set).wiring(), Patch.of(@day, set).wiring()) or match news {
      :chose_for(subject) => before.set_of(subject) == set
      :put_back(part) => part.set == set
      :guest_came(joined) | :guest_left(joined) => joined == set
      :socket_died(socket, _) => any plug in Patch.of(@day, set).plugs { plug.uses(socket) }
      else => false
    }
  }

  // Nobody is dropped or added, and no instrument changes, but for a guest who has come or gone, or
  // an input that she has named.
  claim if result is not none { proposal.bands == before.bands }
  claim if result is not none { news.keeps_everyone(before, proposal) }
  claim if result is not none { news.keeps_left_out(before, proposal) }

  // Once the band before has finished, only the gear that an input had can be called rigged.
  claim if result is not none {
    every input in proposal.inputs {
      if input.is_rigged and input.set == before.finished {
        any was in before.inputs { was.is_same_part(input) and was.gear == input.gear }
      }
    }
  }

  // A socket is dead from when it's said to have died until it's said to work.
  claim if result is not none { news.keeps_dead_sockets(before, proposal) }

  if not respects(proposal, @day.plan) or not news.explains(@day.plan, proposal) { return none }
  if @is_disturbed_by(proposal, news) { return none }
  day = try Day.of(proposal)
  prove every set: SetIndex {
    if has_choices_of(proposal, before, set) and has_choices_of(before, proposal, set) {
      is_same(Patch.of(day, set).wiring(), Patch.of(@day, set).wiring())
    }
  } by {
    same_choices_make_same_patch(day, @day, set)
  }

  @with_day(day)
}

// This is none unless the choice is available.
pub fn Show.with_choice(self, choice: Choice) -> Show? {
  @revised(choice.applied_to(@day.plan), news: :chose_for(choice.slot().subject()))
}

// Times a day that a search is only partway to.
pub fn Show.cost_with(self, day: Day) -> Cost { @with_day(day).cost() }

// Takes a running order that has the same bands, perhaps renamed or retimed, and any new ones.
pub fn Show.with_bands(self, bands: [Band]) -> Show? {
  spec before = @day.plan
  claim (result is not none)
    == (is_running_order(bands)
      and bands.size >= before.bands.size
      and bands[..before.finished] == before.bands[..before.finished])

  // Times and names never change a patch.
  claim if result is some(show) {
    show.day.plan.bands == bands
      and Plan { ..show.day.plan, bands: before.bands } == before
      and show.carries_on_from(self)
  }

  plan = @day.plan
  if bands.size < plan.bands.size { return none }
  if bands[..plan.finished] != plan.bands[..plan.finished] { return none }
  @edited(try Day.of(Plan { ..copy plan, bands }))
}

// Why a band can't be cancelled, whatever is unlocked.
pub type Bar = finished | playing | ticked | only_band

pub fn Show.bar_to_cancelling(self, set: SetIndex) -> Bar? {
  if @day.plan.is_finished(set) { return :finished }
  if @playing_set() == set { return :playing }
  if @present_set() == set and not @progress.done.is_empty() { return :ticked }
  if @day.plan.bands.size == 1 { :only_band } else { none }
}

pub fn Show.without_band(self, set: SetIndex) -> Show? {
  require set < @day.plan.bands.size

  spec before = @day.plan
  claim (result is not none)
    == (before.bands.size > 1
      and set >= before.finished
      and (set > before.finished or (@playing is none and @progress.done.is_empty()))
      and before.players.all(player => player.set != set or not player.is_locked)
      and before.inputs.all(
        input => not (input.is_locked and (input.set == set or @loses_rigging(input, set)))
      ))

  // The other bands keep their times, players and choices, but for rigging that's now impossible.
  claim if result is some(show) {
    spec after = show.day.plan
    after.bands == before.bands[..set] + before.bands[set + 1..]
      and after.dead == before.dead
      and (every input: Input {
        after.inputs.has(input) == any was in before.inputs {
          was.set != set
            and input == Input {
              ..was,
              set: if was.set < set { was.set } else { was.set - 1 },
              is_rigged: was.is_rigged and not @loses_rigging(was, set),
            }
        }
      })
      and (every player: Player {
        after.players.has(player) == any was in before.players {
          was.set != set
            and player == Player { ..was, set: if was.set < set { was.set } else { was.set - 1 } }
        }
      })
      and every part: Part {
        after.left_out.has(part) == any was in before.left_out {
          was.set != set
            and part == Part { ..was, set: if was.set < set { was.set } else { was.set - 1 } }
        }
      }
  }

  claim if result is some(show) { show.carries_on_from(self) }

  plan = @day.plan
  if @bar_to_cancelling(set) is not none { return none }
  if plan.players.any(player => player.is_locked and player.set == set) { return none }
  if plan.inputs.any(
    input => input.is_locked and (input.set == set or @loses_rigging(input, set))
  ) {
    return none
  }

  inputs = plan.inputs.map(input => Input {
    ..input,
    is_rigged: input.is_rigged and not @loses_rigging(input, set),
  })

  @edited(
    Day.of(Plan { ..plan, inputs }.without_band(set)) else panic("no gear is left in two places")
  )
}

// The band after can't rig what its new predecessor uses. If it becomes the present set, it's too
// late to rig anything that isn't backstage already.
fn Show.loses_rigging(self, input: Input, cancelled: SetIndex) -> Bool {
  spec is_in_use = patch_before(@day, cancelled).plug_for(input.gear) is not none
  spec is_too_late = cancelled == @present_set() and @place_of(input.gear) != :backstage
  claim result == (input.set == cancelled + 1 and input.is_rigged and (is_in_use or is_too_late))

  if input.set != cancelled + 1 or not input.is_rigged { return false }
  @day.plan.inputs.any(other => other.set + 1 == cancelled and other.gear == input.gear)
    or (@present_set() == cancelled and @place_of(input.gear) != :backstage)
}

// Takes a plan in which a band has this lineup.
pub fn Show.with_lineup(self, lineup: Lineup, proposal: Plan) -> Show? {
  spec before = @day.plan
  claim if result is some(show) { show.day.plan == proposal and show.carries_on_from(self) }
  claim if result is not none {
    lineup.is_well_formed()
      and lineup.set >= before.finished
      and (proposal.bands, proposal.dead) == (before.bands, before.dead)
      and lineup.is_entered(before, proposal)
  }

  // A locked choice stays as it is, and locked, wherever its player now stands.
  claim if result is not none {
    (every input in before.inputs {
      if input.is_locked {
        lineup.carry_input(input) is some(kept) and proposal.inputs.has(kept)
      }
    })
      and every player in before.players {
        if player.is_locked {
          lineup.carry_player(player) is some(kept) and proposal.players.has(kept)
        }
      }
  }

  claim if result is not none { keeps_finished_sets(before, proposal) }

  // Another band that's playing keeps each cable and wedge.
  claim if result is some(show) and @playing_set() is some(set) {
    set == lineup.set or is_same(Patch.of(show.day, set).wiring(), Patch.of(@day, set).wiring())
  }

  plan = @day.plan
  if plan.is_finished(lineup.set) { return none }
  if proposal.dead != plan.dead or not lineup.explains(plan, proposal) { return none }
  if lineup.removes_a_lock(plan) or not respects(proposal, lineup.carried(plan)) { return none }
  if @playing_set() != lineup.set and @is_disturbed_by(proposal, :nothing) { return none }
  @edited(try Day.of(proposal))
}

spec fn keeps_finished_sets(before: Plan, after: Plan) -> Bool {
  (every input: Input {
    if input.set < before.finished { after.inputs.has(input) == before.inputs.has(input) }
  })
    and every player: Player {
      if player.set < before.finished { after.players.has(player) == before.players.has(player) }
    }
}

// Whether an edit has left alone the finished sets, the ticked cards with their names, the stage
// and who's playing, and has moved no gear but what's being rigged.
spec fn Show.carries_on_from(self, earlier: Show) -> Bool {
  @day.plan.finished == earlier.day.plan.finished
    and @has_same_past(earlier)
    and @progress == earlier.progress
    and identical(@trail, earlier.trail)
    and @present_names() == earlier.present_names()
    and @playing?.ticks == earlier.playing?.ticks
    and every gear: Gear { @is_carried_rightly(earlier, gear) }
}

fn Show.with_day(self, day: Day) -> Show {
  var show = @edited(day)
  show.trail = (take show.trail).corrected(@day.plan, day.plan)
  show
}

// Unlike a choice of rigging, an edit is never her word on where gear was.
fn Show.edited(self, day: Day) -> Show {
  proposal = day.plan
  Show {
    ..copy self,
    day,
    playing: @playing.map(playing => playing.rigged(proposal, @progress.stage)),
    names: @ticked_names(@day.plan.finished),
    past: @days_before(proposal.finished),
  }
}

// Refusing everything would keep those rules too, so a choice with no reason against it is taken.
pub proof fn available_choice_is_taken(show: Show, choice: Choice) {
  spec plan = show.day.plan
  spec subject = choice.slot().subject()

  require match subject {
    :input(at) => at < plan.inputs.size
    :player(at) => at < plan.players.size
  }

  require not plan.is_held(subject) and clashes_with(plan, choice).is_empty()

  spec proposal = choice.applied_to(plan)
  claim if show.with_choice(choice) returns outcome { outcome is not none }

  prove every at, input in plan.inputs { input.is_same_part(proposal.inputs[at]) } by {
    cases choice
  }

  prove every at, player in plan.players { player.is_same_person(proposal.players[at]) } by {
    cases choice
  }

  prove News.chose_for(subject).explains(plan, proposal) by { cases choice }
  prove respects(proposal, plan) by { cases choice }
  prove every at in 0..proposal.inputs.size { is_input_sound(proposal, at) } by { cases choice }
  prove every at in 0..proposal.players.size { is_player_sound(proposal, at) } by { cases choice }
  prove is_sound(proposal) by { cases choice }
}

proof fn same_choices_make_same_patch(a: Day, b: Day, set: SetIndex) {
  claim if has_choices_of(a.plan, b.plan, set) and has_choices_of(b.plan, a.plan, set) {
    is_same(Patch.of(a, set).wiring(), Patch.of(b, set).wiring())
  }
}

fn Show.is_disturbed_by(self, proposal: Plan, news: News) -> Bool {
  set = @playing_set() else return false
  not news.can_disturb(@day.plan, set)
    and not (has_choices_of(proposal, @day.plan, set) and has_choices_of(@day.plan, proposal, set))
}

// Whether `plan` has all that `other` has chosen for this set, locked or not.
fn has_choices_of(plan: Plan, other: Plan, set: SetIndex) -> Bool {
  other.inputs.all(
    input => input.set != set
      or plan.inputs.any(kept => Input { ..kept, is_locked: input.is_locked } == input)
  )
    and other.players.all(
      player => player.set != set
        or plan.players.any(kept => kept.is_same_person(player) and kept.mix == player.mix)
    )
}

fn respects(proposal: Plan, before: Plan) -> Bool {
  proposal.finished == before.finished
    and proposal.bands == before.bands
    and before.inputs.all(
      input => not (input.is_locked or before.is_finished(input.set)) or proposal.inputs.has(input)
    )
    and before.players.all(
      player => not (player.is_locked or before.is_finished(player.set))
        or proposal.players.has(player)
    )
    and proposal.inputs.all(input => not before.is_finished(input.set) or before.inputs.has(input))
    and proposal.players.all(
      player => not before.is_finished(player.set) or before.players.has(player)
    )
    and not proposal.inputs.any(input => is_rigged_too_late(input, before))
}

fn is_rigged_too_late(input: Input, before: Plan) -> Bool {
  input.is_rigged
    and input.set == before.finished
    and not before.inputs.any(was => was.is_same_part(input) and was.gear == input.gear)
}
