// How far a changeover has got.
import ./patch { Card, Patch, Plug }
import ./stagehand { after_cards, picks_up, stays_unless_picked_up }

// The stage is always just what the cards that are done have made of it.
pub type Progress {
  pub readonly start: Patch,
  pub readonly done: List<Card>,
  pub readonly stage: Patch,
}
  claim after_cards(@start.wiring(), @done) == some(@stage.wiring())

pub fn Progress.new(start: Patch) -> Progress {
  Progress { start: copy start, done: [], stage: copy start }
}

// Whether the stage has this patch, and no card has been ticked yet.
pub spec fn Progress.is_fresh_from(self, patch: Patch) -> Bool {
  @start == patch and @stage == patch and @done.is_empty()
}

pub fn Progress.has_picked_up(self, plug: Plug) -> Bool {
  claim result == any card in @done { picks_up(card, plug) }
  claim if @start.plugs.has(plug) and not result { @stage.plugs.has(plug) }

  proof stays_unless_picked_up(@start.wiring(), @done, plug)
  @done.any(card => card is :unplug(picked) | :move(picked, _) and picked == plug)
}

pub fn Progress.follow(edit self, card: Card) {
  proved require @stage.allows(card)

  @stage.follow(card)
  @done.push(card)
}

pub fn Progress.take_back(edit self) {
  claim @start == old @start
  claim @done == (old @done)[..max(0, old @done.size - 1)]

  if @done.is_empty() { return }
  self = replay(@start, @done[..@done.size - 1]) else panic("these cards were followed before")
}

fn replay(start: Patch, cards: [Card]) -> Progress? {
  claim if result is some(replayed) { replayed.start == start and replayed.done == cards }

  var progress = Progress(start)
  for card in cards {
    if not progress.stage.allows(card) { return none }
    progress.follow(card)
  }

  progress
}

// The stage isn't saved, since loading follows the cards again.
pub data SavedProgress { start: Patch, done: List<Card> }

pub Progress is StandIn {
  fn stand_in(self) -> SavedProgress { SavedProgress { start: @start, done: @done } }
  fn from_stand_in(take saved: SavedProgress) -> Progress? { replay(saved.start, saved.done) }
}
