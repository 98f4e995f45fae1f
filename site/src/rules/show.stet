// The whole state of the festival: the day's plan, and how far the present changeover has got.
import json { Json }
import ./bands { Band, SetIndex, is_running_order }
import ./changeover { cards_between, staying }
import ./choice { Choice }
import ./clashes { clashes_with }
import ./day { Day, is_input_sound, is_player_sound, is_sound }
import ./gear { Gear }
import ./lineup { Lineup }
import ./news { News }
import ./patch { Card, Patch, Plug }
import ./plan { Input, Names, Part, Plan, Player, SetCount, Subject }
import ./playing { Playing }
import ./progress { Progress }
import ./stagehand {
  after_card, after_cards, goes_on_rightly, handles, is_rigged, is_same, lies_at, lies_still,
  lists_strays, picks_up,
}
import ./timing { total_seconds }
import ./trail { Place, Step, Trail }

part show/band_edits, show/cards, show/choices, show/costs, show/finishing, show/saves, show/ticking

// Other files can't write these fields, so `revised` is the only way to change a choice.
pub type Show {
  pub readonly day: Day,
  pub readonly progress: Progress,
  pub readonly trail: Trail,
  playing: Playing? = none,
  // The players' names as each card was ticked. Older saves don't have these.
  names: List<Names> = [],
  // The day as it stood when each set was finished. Older saves don't have these.
  past: List<Frozen<Day>> = [],
  // A set has none if it was finished before the page opened, or by an older version.
  accounts: Map<SetIndex, Frozen<Account>> = Map(),
}
  claim @trail.cards() == @progress.done
  claim if @playing is some(playing) { playing.has_rigged(@day.plan, @progress.stage) }

// How far a set's changeover had got when the set was finished.
type Account { progress: Progress, trail: Trail, playing: Playing?, names: List<Names> }
  claim @trail.cards() == @progress.done

fn Account.carried_backstage(self) -> Set<Gear> { @playing?.backstage else Set() }

pub fn Show.new(day: Day) -> Show {
  set = day.plan.finished
  Show {
    progress: Progress(patch_before(day, set)),
    trail: Trail.as_planned(day.plan, set),
    past: List.filled(set, Frozen.of(day)),
    day,
  }
}

// A day with one band, which has no players yet. Only the dead sockets are carried over.
pub fn Show.new_day(self, band: Band) -> Show {
  require band.starts < band.ends
  claim result.day.plan == Plan { bands: [band], dead: @day.plan.dead }
  claim result.progress.is_fresh_from(Patch.bare()) and result.playing is none
  claim every gear: Gear { result.place_of(gear) == :gear_case }

  Show(
    Day.of(Plan { bands: [band], dead: copy @day.plan.dead }) else panic("nobody can break a rule")
  )
}

pub fn patch_before(day: Day, set: SetCount) -> Patch {
  if set == 0 { Patch.bare() } else { Patch.of(day, set - 1) }
}

// The set that's being put on the stage or is playing. It's none when the day is over.
pub fn Show.present_set(self) -> SetIndex? {
  if @day.plan.finished < @day.plan.bands.size { @day.plan.finished } else { none }
}

pub fn Show.playing_set(self) -> SetIndex? {
  if @playing is none { none } else { @present_set() }
}

// What's backstage during a set is rigged for the next, whose choices can still change once this
// one is finished. So where its gear was has to be read from the day as it stood then.
pub fn Show.day_during(self, set: SetIndex) -> read Day {
  claim if set >= @day.plan.finished { result == @day }

  if set < min(@day.plan.finished, @past.size) { @past[set].value } else { @day }
}

fn Show.days_before(self, set: SetCount) -> List<Frozen<Day>> {
  List.filled_by(set, earlier => copy @past.get(earlier) else Frozen.of(@day))
}

// Whether each set that both shows have finished is remembered in the same way.
spec fn Show.has_same_past(self, other: Show) -> Bool {
  every set: SetIndex {
    if set < @day.plan.finished and set < other.day.plan.finished {
      @day_during(set) == other.day_during(set)
        and identical(@account_of(set), other.account_of(set))
    }
  }
}

fn Show.account_of(self, set: SetIndex) -> read Account? {
  if set >= @day.plan.finished { return none }
  (try @accounts.get(set)).value
}

// A changeover that's still to come is taken from its start.
pub fn Show.progress_toward(self, set: SetIndex) -> Progress {
  claim if set == @day.plan.finished {
    result == @progress
  } else if @account_of(set) is some(account) {
    result == account.progress
  } else {
    result.is_fresh_from(if set > 0 { Patch.of(@day, set - 1) } else { Patch.bare() })
  }

  if set == @day.plan.finished { return @progress }
  @account_of(set)?.progress else Progress(patch_before(@day, set))
}

fn Show.ticked_toward(self, set: SetIndex) -> List<Step> {
  claim result.map(step => step.card) == @progress_toward(set).done

  if set == @day.plan.finished { return @trail.steps }
  @account_of(set)?.trail.steps else []
}

// The names that each ticked card was worded with. If an older version finished the set there are
// none, but nor can its players have changed.
pub fn Show.ticked_names(self, set: SetCount) -> List<Names> {
  if set < @day.plan.finished { return @account_of(set)?.names else [] }
  if set > @day.plan.finished { return [] }
  List.filled_by(@progress.done.size, at => copy @names.get(at) else @day.plan.names_in(set))
}

spec fn Show.present_names(self) -> [Names] { @ticked_names(@day.plan.finished) }

fn Show.carried_backstage(self) -> Set<Gear> { @playing?.backstage else Set() }

spec fn Show.is_rigging(self, gear: Gear) -> Bool {
  @playing is not none
    and is_rigged(gear, @day.plan, @day.plan.finished + 1)
    and every plug in @progress.stage.plugs { plug.gear != gear }
}

// Whether this gear has been carried backstage since `earlier` just if it's being rigged.
spec fn Show.is_carried_rightly(self, earlier: Show, gear: Gear) -> Bool {
  @carried_backstage().has(gear) == (earlier.carried_backstage().has(gear) or @is_rigging(gear))
}

// A trail with no steps, which starts from where gear is lying now.
fn Show.lying(self) -> Trail { @trail.afresh(@carried_backstage()) }

// Where gear is lying when the cards that are left begin.
fn Show.lying_toward(self, set: SetIndex) -> Trail {
  claim result.steps.is_empty()
  claim if set == @day.plan.finished {
    identical(result, @lying())
  } else if @account_of(set) is some(account) {
    identical(result, account.trail.afresh(account.carried_backstage()))
  } else {
    result.is_as_planned(@day.plan, set)
  }

  if set == @day.plan.finished { return @lying() }
  account = @account_of(set) else return Trail.as_planned(@day.plan, set)
  account.trail.afresh(account.carried_backstage())
}

fn Show.with_day(self, day: Day) -> Show {
  var show = @edited(day)
  show.trail = (take show.trail).corrected(@day.plan, day.plan)
  show
}

// Unlike a choice of rigging, an edit is never her word on where gear was.
fn Show.edited(self, day: Day) -> Show {
  proposal = day.plan
  Show {
    ..copy self,
    day,
    playing: @playing.map(playing => playing.rigged(proposal, @progress.stage)),
    names: @ticked_names(@day.plan.finished),
    past: @days_before(proposal.finished),
  }
}
