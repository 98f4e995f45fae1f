import ./opening { opening_day }
import ./patch { Plug }

fn vocal(gear: Gear) -> Plug {
  Plug { gear, socket: 15, source: :vocal, spot: :front_center }
}

fn places_for(set: SetCount, cards: [Card]) -> List<Place?> {
  plan = opening_day().plan
  Trail.as_planned(plan, set).after(plan, set, cards).steps.map(step => step.place)
}

test "gear that comes out and goes back in is set aside in between" {
  cards = [Card.unplug(vocal(:sm58_a)), :unplug(vocal(:sm58_c)), :plug_in(vocal(:sm58_a))]
  expect places_for(1, cards) == [some(:set_aside), some(:gear_case), some(:set_aside)]
}

test "gear goes backstage only if it's rigged for the band after this one" {
  cards = [Card.unplug(vocal(:sm58_b))]
  expect places_for(4, cards)[0] == :backstage
  expect places_for(3, cards)[0] == :gear_case
}
