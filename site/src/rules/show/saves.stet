// How a show is saved, and how those of older versions are read.
part of show

pub Show is Json {
  is_saved = true
  version = 3

  fn upgrade(take old: ShowV2) -> Show {
    claim never panics

    var show = Show { day: old.day, progress: old.progress, trail: old.trail, past: old.past }
    if not show.progress.done.is_empty() { show.play_if_ready() }
    show
  }
}

type ShowV2 { day: Day, progress: Progress, trail: Trail, past: List<Frozen<Day>> = [] }
  claim @trail.cards() == @progress.done

pub ShowV2 is Json {
  version = 2

  // The first version had no trail, so its ticked cards go on saying what they last said.
  fn upgrade(take old: ShowV1) -> ShowV2 {
    claim never panics

    set = old.day.plan.finished
    trail = Trail.as_planned(old.day.plan, set).after(old.day.plan, set, old.progress.done)
    ShowV2 { day: old.day, progress: old.progress, trail, past: [] }
  }
}

data ShowV1 { day: Day, progress: Progress }
pub ShowV1 is Json

pub Account is Json {
  version = 2

  // The first version knew only what had been carried backstage. If anything had, the set was
  // playing, and is taken to have begun at its last tick.
  fn upgrade(take old: AccountV1) -> Account {
    claim never panics

    ticks = old.progress.done.size
    playing = if old.backstage.is_empty() {
      none
    } else {
      some(Playing { ticks, backstage: old.backstage, is_announced: ticks == 0 })
    }

    Account { progress: old.progress, trail: old.trail, playing, names: old.names }
  }
}

type AccountV1 { progress: Progress, trail: Trail, backstage: Set<Gear>, names: List<Names> = [] }
  claim @trail.cards() == @progress.done

pub AccountV1 is Json
