// How a show is saved, and how those of older versions are read. Whatever an older save lacks is
// filled in here, so no other part has to allow for it.
part of show

pub Show is StandIn {
  fn stand_in(self) -> SavedShow {
    var accounts = Map<SetIndex, Frozen<SavedAccount>>()
    for set, finished in @past {
      if finished.account is some(account) { accounts[set] = Frozen.of(account.saved()) }
    }

    SavedAccount { progress, trail, playing, names } = take @present.saved()
    past = @past.map(finished => finished.day)
    SavedShow { day: @day, progress, trail, playing, names, past, accounts }
  }

  // A finished set whose day wasn't kept is remembered as the day stands now.
  fn from_stand_in(take saved: SavedShow) -> Show? {
    claim never panics
    claim result is not none

    SavedShow { day, progress, trail, playing, names, past, accounts } = take saved
    Show {
      present: SavedAccount { progress, trail, playing, names }.restored(
        day.plan, day.plan.finished,
      ),
      past: List.filled_by(day.plan.finished, set => FinishedSet {
        day: copy past.get(set) else Frozen.of(day),
        account: accounts.get(set).map(account => Frozen.of(account.restored(day.plan, set))),
      }),
      day,
    }
  }
}

fn Account.saved(self) -> SavedAccount {
  SavedAccount { progress: @progress, trail: @trail, playing: @playing, names: @names }
}

// A card whose names weren't kept was worded with those that the set has now.
fn SavedAccount.restored(self, plan: Plan, set: SetCount) -> Account {
  names = List.filled_by(@progress.done.size, at => copy @names.get(at) else plan.names_in(set))
  Account { progress: @progress, trail: @trail, names, playing: @playing }
}

// The fields with defaults came later than the version did.
type SavedShow {
  day: Day,
  progress: Progress,
  trail: Trail,
  playing: Playing? = none,
  names: List<Names> = [],
  past: List<Frozen<Day>> = [],
  accounts: Map<SetIndex, Frozen<SavedAccount>> = Map(),
}
  claim @trail.cards() == @progress.done
  claim if @playing is some(playing) { playing.has_rigged(@day.plan, @progress.stage) }

pub SavedShow is Json {
  is_saved = true
  version = 3

  // The second version didn't know of playing, so a set with every card ticked is taken to be.
  fn upgrade(take old: ShowV2) -> SavedShow {
    claim never panics

    ShowV2 { day, progress, trail, past } = take old
    set = day.plan.finished
    is_playing = set < day.plan.bands.size
      and not progress.done.is_empty()
      and cards_between(progress.stage, Patch.of(day, set)).is_empty()
    playing = if is_playing {
      some(Playing { ticks: progress.done.size }.rigged(day.plan, progress.stage))
    } else {
      none
    }

    SavedShow { day, progress, trail, playing, past }
  }
}

type SavedAccount { progress: Progress, trail: Trail, playing: Playing?, names: List<Names> }
  claim @trail.cards() == @progress.done

pub SavedAccount is Json {
  version = 2

  // The first version knew only what had been carried backstage. If anything had, the set was
  // playing, and is taken to have begun at its last tick.
  fn upgrade(take old: AccountV1) -> SavedAccount {
    claim never panics

    ticks = old.progress.done.size
    playing = if old.backstage.is_empty() {
      none
    } else {
      some(Playing { ticks, backstage: old.backstage, is_announced: ticks == 0 })
    }

    SavedAccount { progress: old.progress, trail: old.trail, playing, names: old.names }
  }
}

type ShowV2 { day: Day, progress: Progress, trail: Trail, past: List<Frozen<Day>> = [] }
  claim @trail.cards() == @progress.done

pub ShowV2 is Json {
  version = 2

  // The first version had no trail, so its ticked cards go on saying what they last said.
  fn upgrade(take old: ShowV1) -> ShowV2 {
    claim never panics

    set = old.day.plan.finished
    trail = Trail.as_planned(old.day.plan, set).after(old.day.plan, set, old.progress.done)
    ShowV2 { day: old.day, progress: old.progress, trail, past: [] }
  }
}

data ShowV1 { day: Day, progress: Progress }
pub ShowV1 is Json

type AccountV1 { progress: Progress, trail: Trail, backstage: Set<Gear>, names: List<Names> = [] }
  claim @trail.cards() == @progress.done

pub AccountV1 is Json
