// A plain model of one changeover, as someone watching would know it.
import ../gear { Gear }
import ../plan { Plan }
import ../stage_model { Stage }
import ../trail { Step }

pub data Seen {
  // The stage as the changeover began, and what each card said as it was ticked.
  start: Stage,
  ticked: List<Step> = [],
  struck_up: StruckUp? = none,
  // What has been carried backstage since, and how many cards were ticked at the time.
  carried: List<(Gear, Int)> = [],
}

// How many cards had been ticked when the band began, and whether that was on her word.
pub data StruckUp { ticks: Int, is_announced: Bool = false }

pub fn Seen.stage(self) -> Stage {
  var stage = copy @start
  for done in 0..=@ticked.size {
    if done > 0 { stage.follow(@ticked[done - 1]) }
    for (gear, ticks) in @carried {
      if ticks == done { stage.lying[gear] = :backstage }
    }
  }

  stage
}

pub fn Seen.is_playing(self) -> Bool { @struck_up is not none }

pub fn Seen.is_just_announced(self) -> Bool {
  @struck_up == StruckUp { ticks: @ticked.size, is_announced: true }
}

// The band begins if it hasn't yet, and the changeover has no more cards than are ticked.
pub fn Seen.strike_up_if_ready(edit self, cards: Int, is_announced: Bool) {
  if @struck_up is none and cards == @ticked.size {
    @struck_up = StruckUp { ticks: cards, is_announced }
  }
}

pub fn Seen.rig(edit self, plan: Plan, set: Int) {
  if not @is_playing() { return @carried.clear() }
  lying = @stage().lying
  for input in plan.inputs {
    if input.set == set + 1 and input.is_rigged and lying.has(input.gear) {
      @carried.push((input.gear, @ticked.size))
    }
  }
}

pub fn Seen.untick(edit self) {
  if @struck_up?.ticks == @ticked.size { @struck_up = none }
  step = @ticked.pop() else panic("no card is ticked")

  // The card's own gear goes back to where the card found it, and the rest stays where it is.
  if step.card is :unplug(plug) | :plug_in(plug) {
    @carried.retain(((gear, ticks)) => gear != plug.gear or ticks <= @ticked.size)
  }

  @carried = @carried.map(((gear, ticks)) => (gear, min(ticks, @ticked.size)))
}
