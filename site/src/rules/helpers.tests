// What the rules' tests share: the sample day at each of its stages, ways to tick cards and have a
// request granted, to name inputs and players, to make lineups, and to compare two shows.
import ./bands { SetIndex }
import ./choice { Choice, Slot }
import ./gear { Source }
import ./lineup { Lineup, Member }
import ./opening { opening_day }
import ./plan { Plan }
import ./requests/request { Request, answer }
import ./show { Show }

// The sets of the sample day.
pub type SampleSet = Int where 0 <= it < 6

pub const sets: List<SetIndex> = [0, 1, 2, 3, 4, 5]

pub fn opening_show() -> Show { Show(opening_day()) }

// The opening plan, as the changeover to this set begins.
pub fn show_before(set: SetIndex) -> Show {
  var show = opening_show()
  for played in 1..set { show.finish(played) }

  show
}

pub fn show_playing(set: SetIndex) -> Show {
  var show = show_before(set)
  tick_the_rest(edit show)
  show
}

pub fn tick_next(edit show: Show, cards: Int) {
  for card in copy show.cards_left(show.day.plan.finished)[..cards] { show.tick(card) }
}

pub fn tick_the_rest(edit show: Show) {
  cards = show.cards_left(show.day.plan.finished).size
  tick_next(edit show, cards)
}

pub fn granted(show: Show, request: Request) -> Show {
  :ready(offer) = answer(show, request) else panic("the request was refused")
  offer
}

pub fn input_at(plan: Plan, name: Str, source: Source) -> Size {
  found =
    plan.inputs.find_where(input => input.source == source and plan.player_of(input).name == name)
  found else panic("no such input")
}

pub fn player_at(plan: Plan, name: Str) -> Size {
  plan.players.find_where(player => player.name == name) else panic("no such player")
}

// A band's lineup, with a change to one of its players.
pub fn changing(plan: Plan, name: Str, change: fn(edit Member)) -> Lineup {
  var lineup = Lineup.of(plan, plan.players[player_at(plan, name)].set)
  for edit member in lineup.members {
    if member.name == name { change(edit member) }
  }

  lineup
}

// Six players, who need every socket and all the power.
pub fn full_lineup(set: SetIndex) -> Lineup {
  members = [
    Member { name: "Ada", spot: :riser, sources: [:kick, :snare, :overhead, :vocal] },
    Member { name: "Bo", spot: :back_left, sources: [:upright, :vocal] },
    Member { name: "Cy", spot: :back_right, sources: [:keys, :synth] },
    Member { name: "Di", spot: :front_left, sources: [:fiddle, :banjo] },
    Member { name: "Ed", spot: :front_center, sources: [:acoustic, :vocal] },
    Member { name: "Flo", spot: :front_right, sources: [:accordion, :vocal] },
  ]
  Lineup { set, members }
}

pub fn slots_of(plan: Plan) -> List<Slot> {
  var slots = List<Slot>()
  for at in 0..plan.inputs.size { slots.extend([Slot.gear(at), :socket(at), :rigging(at)]) }
  for at in 0..plan.players.size { slots.push(:mix(at)) }

  slots
}

// The choices that `after` makes differently, for the inputs and players that `before` has.
pub fn changes(before: Show, after: Show) -> List<Choice> {
  var slots = slots_of(before.day.plan)
  slots.retain(slot => slot.chosen_in(before.day.plan) != slot.chosen_in(after.day.plan))
  slots.map(slot => slot.chosen_in(after.day.plan))
}
