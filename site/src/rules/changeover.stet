// Works out the cards that turn one patch into another, by rehearsing the changeover.
import ./patch { Card, Feed, Patch, Plug }
import ./progress { Progress }
import ./stage { Mix }
import ./stagehand { after_cards, first_can_be_done, is_same, picks_up }

pub fn cards_between(from: Patch, to: Patch) -> List<Card> {
  // Each card can be done when its turn comes, and together they make exactly the next patch.
  claim after_cards(from.wiring(), result) is some(end) and is_same(end, to.wiring())
  claim if result.first() is some(first) { from.allows(first) }

  // Nobody is ever sent to pull out a cable that's already right.
  claim spares(result, to)

  // Nor to pull out one that another card has to plug in first.
  claim picks_only_from(result, from)
  claim terminates

  var rehearsal = Progress(from)
  strike(edit rehearsal, to)
  place_gear(edit rehearsal, to)
  turn_wedges(edit rehearsal, to)
  proof first_can_be_done(from.wiring(), rehearsal.done)
  rehearsal.done
}

pub fn staying(from: Patch, to: Patch) -> List<Plug> {
  claim every plug: Plug {
    result.has(plug) == (from.plugs.has(plug) and to.plugs.has(plug))
  }

  from.plugs.filter(plug => to.plugs.has(plug)).sorted_by(plug => plug.socket)
}

spec fn spares(cards: [Card], patch: Patch) -> Bool {
  every card in cards {
    every plug in patch.plugs { not picks_up(card, plug) }
  }
}

spec fn picks_only_from(cards: [Card], patch: Patch) -> Bool {
  every card in cards {
    if card is :unplug(plug) | :move(plug, _) { patch.plugs.has(plug) }
  }
}

// So far, only cables that were there at the start have been picked up, and each that has been put
// down is right.
spec fn is_direct(rehearsal: Progress, to: Patch) -> Bool {
  spares(rehearsal.done, to)
    and picks_only_from(rehearsal.done, rehearsal.start)
    and every plug in rehearsal.stage.plugs {
      rehearsal.start.plugs.has(plug) or to.plugs.has(plug)
    }
}

spec fn is_all_wanted(stage: Patch, to: Patch) -> Bool {
  every plug in stage.plugs { to.plug_for(plug.gear) is not none }
}

// Unplugs the gear that the next band has no use for.
fn strike(edit rehearsal: Progress, to: Patch) {
  proved require is_direct(rehearsal, to)
  claim rehearsal.start == old rehearsal.start and is_direct(rehearsal, to)
  claim is_all_wanted(rehearsal.stage, to)

  while next_to_strike(rehearsal.stage, to) is some(unwanted) {
    decreases rehearsal.stage.plugs.size
    invariant rehearsal.start == old rehearsal.start and is_direct(rehearsal, to)

    rehearsal.follow(:unplug(unwanted))
  }
}

fn next_to_strike(stage: Patch, to: Patch) -> Plug? {
  stage.plugs.filter(plug => to.plug_for(plug.gear) is none).min_by(plug => plug.socket)
}

fn place_gear(edit rehearsal: Progress, to: Patch) {
  proved require is_direct(rehearsal, to) and is_all_wanted(rehearsal.stage, to)
  claim rehearsal.start == old rehearsal.start and is_direct(rehearsal, to)
  claim every plug: Plug { rehearsal.stage.plugs.has(plug) == to.plugs.has(plug) }

  while next_to_place(rehearsal.stage, to) is some(wanted) {
    decreases (missing_count(rehearsal.stage, to.plugs), rehearsal.stage.plugs.size)

    // Each cable that's put down is right, so it's never in the way of a later one.
    invariant rehearsal.start == old rehearsal.start and is_direct(rehearsal, to)
    invariant is_all_wanted(rehearsal.stage, to)

    spec before = rehearsal.stage
    rehearsal.follow(card_toward(rehearsal.stage, wanted))
    proof fewer_missing(before, rehearsal.stage, to.plugs, wanted)
  }
}

spec fn missing_count(stage: Patch, plugs: [Plug]) -> Int {
  plugs.count(plug => not stage.plugs.has(plug))
}

proof fn fewer_missing(before: Patch, after: Patch, plugs: [Plug], placed: Plug) {
  require every plug in plugs {
    if before.plugs.has(plug) { after.plugs.has(plug) }
  }

  claim missing_count(after, plugs) <= missing_count(before, plugs)
  claim if plugs.has(placed) and after.plugs.has(placed) and not before.plugs.has(placed) {
    missing_count(after, plugs) < missing_count(before, plugs)
  }

  if plugs.size > 0 {
    fewer_missing(before, after, plugs[..plugs.size - 1], placed)
  }
}

// Gear that's on the stage already is placed first, starting with any whose new socket is free.
// That way a cable is only set aside when several are waiting for each other's sockets.
fn next_to_place(stage: Patch, to: Patch) -> Plug? {
  missing = to.plugs.filter(plug => not stage.plugs.has(plug))
  missing.min_by(
    plug => (stage.plug_for(plug.gear) is none, in_the_way(stage, plug) is not none, plug.socket)
  )
}

fn card_toward(stage: Patch, wanted: Plug) -> Card {
  claim stage.allows(result)

  if in_the_way(stage, wanted) is some(other) { return :unplug(other) }
  present = stage.plug_for(wanted.gear) else return :plug_in(wanted)
  :move(present, wanted)
}

fn in_the_way(stage: Patch, wanted: Plug) -> Plug? {
  stage.plugs.first_where(plug => plug.gear != wanted.gear and not plug.fits_beside(wanted))
}

fn turn_wedges(edit rehearsal: Progress, to: Patch) {
  proved require is_direct(rehearsal, to)
  claim rehearsal.start == old rehearsal.start and is_direct(rehearsal, to)
  claim rehearsal.stage.plugs == old rehearsal.stage.plugs
  claim every feed: Feed { rehearsal.stage.feeds.has(feed) == to.feeds.has(feed) }

  for at, mix in Mix.all {
    invariant every feed: Feed {
      if Mix.all[..at].has(feed.mix) { rehearsal.stage.feeds.has(feed) == to.feeds.has(feed) }
    }

    toward = to.spots_of(mix)
    if rehearsal.stage.spots_of(mix) != toward { rehearsal.follow(:turn(mix, toward)) }
  }
}
