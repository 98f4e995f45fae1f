// How far a changeover has got.
import ./patch { Card, Patch }
import ./stagehand { after_cards }

// The stage is always just what the cards that are done have made of it.
pub type Progress {
  pub readonly start: Patch,
  pub readonly done: List<Card>,
  pub readonly stage: Patch,
}
  claim after_cards(@start.wiring(), @done) == some(@stage.wiring())

pub fn Progress.new(start: Patch) -> Progress { Progress { start, done: [], stage: start } }

pub fn Progress.follow(edit self, card: Card) {
  proved require @stage.allows(card)

  @stage.follow(card)
  @done.push(card)
}
