// What it means to follow the cards. None of this runs. The claims about cards are stated in its
// terms, so it's kept apart from the code that they check.
import ./gear { Gear }
import ./patch { Card, Feed, Plug }
import ./plan { Plan }
import ./trail { Place, Step, Trail }

pub spec data Wiring { plugs: [Plug], feeds: [Feed] }

spec fn sockets_of(plug: Plug) -> [Int] {
  if plug.source is :keys | :synth { [plug.socket, plug.socket + 1] } else { [plug.socket] }
}

spec fn collide(a: Plug, b: Plug) -> Bool {
  a.gear == b.gear or sockets_of(a).any(socket => sockets_of(b).has(socket))
}

spec fn unplugged(stage: Wiring, plug: Plug) -> Wiring? {
  if not stage.plugs.has(plug) { return none }
  Wiring { ..stage, plugs: stage.plugs.filter(other => other != plug) }
}

spec fn plugged_in(stage: Wiring, plug: Plug) -> Wiring? {
  if stage.plugs.any(other => collide(other, plug)) { return none }
  Wiring { ..stage, plugs: stage.plugs + [plug] }
}

// This is none if the card asks for something that isn't there, or that's already in use.
pub spec fn after_card(stage: Wiring, card: Card) -> Wiring? {
  match card {
    :unplug(plug) => unplugged(stage, plug)
    :move(from, to) => if from.gear == to.gear {
      plugged_in(try unplugged(stage, from), to)
    } else {
      none
    }
    :plug_in(plug) => plugged_in(stage, plug)
    :turn(mix, toward) => Wiring {
      ..stage,
      feeds: stage.feeds.filter(feed => feed.mix != mix) + toward.map(spot => Feed { mix, spot }),
    }
  }
}

pub spec fn after_cards(stage: Wiring, cards: [Card]) -> Wiring? {
  last = cards.last() else return stage
  after_card(try after_cards(stage, cards[..cards.size - 1]), last)
}

pub proof fn first_can_be_done(stage: Wiring, cards: [Card]) {
  require after_cards(stage, cards) is not none
  claim if cards.first() is some(first) { after_card(stage, first) is not none }

  if cards.size > 1 { first_can_be_done(stage, cards[..cards.size - 1]) }
}

pub spec fn is_same(a: Wiring, b: Wiring) -> Bool {
  (every plug: Plug { a.plugs.has(plug) == b.plugs.has(plug) })
    and every feed: Feed { a.feeds.has(feed) == b.feeds.has(feed) }
}

pub spec fn picks_up(card: Card, plug: Plug) -> Bool {
  match card {
    :unplug(picked) | :move(picked, _) => picked == plug
    :plug_in(_) | :turn(_, _) => false
  }
}

// Whether a card takes this gear off the stage, or brings it on.
pub spec fn handles(card: Card, gear: Gear) -> Bool {
  card is :unplug(plug) | :plug_in(plug) and plug.gear == gear
}

pub proof fn stays_unless_picked_up(stage: Wiring, cards: [Card], plug: Plug) {
  claim if stage.plugs.has(plug) and after_cards(stage, cards) is some(end) {
    end.plugs.has(plug) or any card in cards { picks_up(card, plug) }
  }

  if cards.size > 0 { stays_unless_picked_up(stage, cards[..cards.size - 1], plug) }
}

// Where gear that's off the stage is lying, once someone has done as these steps say.
pub spec fn lies_at(start: Map<Gear, Place>, steps: [Step], gear: Gear) -> Place? {
  last = steps.last() else return start.get(gear) else :gear_case
  if last.card is :unplug(plug) and plug.gear == gear { return last.place }
  lies_at(start, steps[..steps.size - 1], gear)
}

pub proof fn lies_still(start: Map<Gear, Place>, steps: [Step], gear: Gear) {
  claim lies_at(start, steps, gear) == lies_at(start, [], gear)
    or any step in steps { step.card is :unplug(plug) and plug.gear == gear }

  if steps.size > 0 { lies_still(start, steps[..steps.size - 1], gear) }
}

spec fn is_needed(gear: Gear, plan: Plan, set: Int) -> Bool {
  any input in plan.inputs { input.gear == gear and input.set == set }
}

pub spec fn is_rigged(gear: Gear, plan: Plan, set: Int) -> Bool {
  any input in plan.inputs { input.gear == gear and input.set == set and input.is_rigged }
}

// A step fetches gear from where it's lying. It keeps at hand just what this band needs, and sends
// backstage just what's to be rigged for the next.
pub spec fn has_right_place(
  step: Step,
  start: Map<Gear, Place>,
  earlier: [Step],
  plan: Plan,
  set: Int,
) -> Bool {
  match step.card {
    :plug_in(plug) => step.place == lies_at(start, earlier, plug.gear)
    :unplug(plug) if is_needed(plug.gear, plan, set) => step.place == :set_aside
    :unplug(plug) if is_rigged(plug.gear, plan, set + 1) => step.place == :backstage
    :unplug(_) => step.place == :gear_case
    :move(_, _) | :turn(_, _) => step.place is none
  }
}

// Whether `steps` begins with the trail's, just as they were, and all the rest have the right
// place.
pub spec fn goes_on_rightly(steps: [Step], trail: Trail, plan: Plan, set: Int) -> Bool {
  ticked = trail.steps.size
  ticked <= steps.size and steps[..ticked] == trail.steps and every at in ticked..steps.size {
    has_right_place(steps[at], trail.start, steps[..at], plan, set)
  }
}

// Once the strays are put away, all that the band isn't using is in the case or wanted backstage.
pub spec fn lists_strays(
  strays: [(Gear, Place)],
  start: Map<Gear, Place>,
  steps: [Step],
  plan: Plan,
  set: Int,
) -> Bool {
  every gear: Gear {
    every place: Place {
      strays.has((gear, place))
        == (lies_at(start, steps, gear) == place
          and not is_needed(gear, plan, set)
          and not is_rigged(gear, plan, set + 1)
          and place != :gear_case)
    }
  }
}
