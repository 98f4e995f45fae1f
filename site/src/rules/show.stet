// The whole state of the festival: the day's plan, and how far the present changeover has got.
import json { Json }
import ./bands { Band, SetIndex, is_running_order }
import ./changeover { cards_between, staying }
import ./choice { Choice }
import ./clashes { clashes_with }
import ./day { Day, is_input_sound, is_player_sound, is_sound }
import ./gear { Gear }
import ./lineup { Lineup }
import ./news { News }
import ./patch { Card, Patch, Plug }
import ./plan { Input, Names, Part, Plan, Player, SetCount, Subject }
import ./playing { Playing }
import ./progress { Progress }
import ./stagehand {
  after_card, after_cards, goes_on_rightly, handles, is_rigged, is_same, lies_at, lies_still,
  lists_strays, picks_up,
}
import ./timing { total_seconds }
import ./trail { Place, Step, Trail }

part show/account
part show/band_edits
part show/cards
part show/choices
part show/costs
part show/finishing
part show/saves
part show/ticking

// Other files can't write these fields, so a choice changes only through `revised`, `with_lineup`
// or `without_band`. Each of those leaves locks and finished sets alone.
pub type Show { pub readonly day: Day, pub readonly present: Account, past: List<FinishedSet> }
  claim @past.size == @day.plan.finished
  claim if @present.playing is some(playing) {
    playing.has_rigged(@day.plan, @present.progress.stage)
  }

// The day and the set's changeover, as they stood when it was finished. It has no account if that
// was before the page opened, or in an older version.
type FinishedSet { day: Frozen<Day>, account: Frozen<Account>? = none }

pub fn Show.new(day: Day) -> Show {
  set = day.plan.finished
  Show {
    present: Account.as_planned(day, set),
    past: List.filled(set, FinishedSet { day: Frozen.of(day) }),
    day,
  }
}

// A day with one band, which has no players yet. Only the dead sockets are carried over.
pub fn Show.new_day(self, band: Band) -> Show {
  require band.starts < band.ends
  claim result.day.plan == Plan { bands: [band], dead: @day.plan.dead }
  claim result.present.progress.is_fresh_from(Patch.bare()) and result.present.playing is none
  claim every gear: Gear { result.place_of(gear) == :gear_case }

  Show(
    Day.of(Plan { bands: [band], dead: copy @day.plan.dead }) else panic("nobody can break a rule")
  )
}

pub fn patch_before(day: Day, set: SetCount) -> Patch {
  if set == 0 { Patch.bare() } else { Patch.of(day, set - 1) }
}

// The set that's being put on the stage or is playing. It's none when the day is over.
pub fn Show.present_set(self) -> SetIndex? {
  if @day.plan.finished < @day.plan.bands.size { @day.plan.finished } else { none }
}

pub fn Show.playing_set(self) -> SetIndex? {
  if @present.playing is none { none } else { @present_set() }
}

// What's backstage during a set is rigged for the next, whose choices can still change once this
// one is finished. So where its gear was has to be read from the day as it stood then.
pub fn Show.day_during(self, set: SetIndex) -> read Day {
  claim if set >= @day.plan.finished { result == @day }

  if set < @day.plan.finished { @past[set].day.value } else { @day }
}

// Whether each set that both shows have finished is remembered in the same way.
spec fn Show.has_same_past(self, other: Show) -> Bool {
  every set: SetIndex {
    if set < @day.plan.finished and set < other.day.plan.finished {
      @day_during(set) == other.day_during(set)
        and identical(@account_of(set), other.account_of(set))
    }
  }
}

fn Show.account_of(self, set: SetCount) -> read Account? {
  if set >= @day.plan.finished { return none }
  (try @past[set].account).value
}

// The changeover to any set. One that's still to come, or that wasn't kept, is taken from its
// start.
pub fn Show.account_toward(self, set: SetCount) -> Account {
  claim if set == @day.plan.finished {
    identical(result, @present)
  } else if @account_of(set) is some(account) {
    identical(result, account)
  } else {
    result.is_as_planned(@day, set)
  }

  if set == @day.plan.finished { return @present }
  @account_of(set) else Account.as_planned(@day, set)
}

spec fn Show.is_rigging(self, gear: Gear) -> Bool {
  @present.playing is not none
    and is_rigged(gear, @day.plan, @day.plan.finished + 1)
    and every plug in @present.progress.stage.plugs { plug.gear != gear }
}

// Whether this gear has been carried backstage since `earlier` just if it's being rigged.
spec fn Show.is_carried_rightly(self, earlier: Show, gear: Gear) -> Bool {
  @present.carried_backstage().has(gear)
    == (earlier.present.carried_backstage().has(gear) or @is_rigging(gear))
}

// For an edit of the bands, which never says anything about where gear was.
fn Show.with_day_keeping_trail(self, day: Day) -> Show {
  require day.plan.finished == @day.plan.finished

  Show { present: (copy @present).rigged(day.plan), past: copy @past, day }
}

// For her choices, since ticking or unticking the present set's rigging is her word on where that
// gear was.
fn Show.with_day_correcting_trail(self, day: Day) -> Show {
  var show = @with_day_keeping_trail(day)
  show.present.trail = (take show.present.trail).corrected(@day.plan, day.plan)
  show
}
