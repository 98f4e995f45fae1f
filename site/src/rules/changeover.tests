import ./helpers { SampleSet }
import ./gear { Gear }
import ./opening { opening_day }
import ./stage { Socket }

fn vocal(gear: Gear, socket: Socket) -> Plug {
  Plug { gear, socket, source: :vocal, spot: :front_center }
}

// Leaves out any plug that doesn't fit beside the earlier ones.
fn patch_of(plugs: [Plug]) -> Patch {
  var patch = Patch.bare()
  for plug in plugs {
    if patch.allows(:plug_in(plug)) { patch.follow(:plug_in(plug)) }
  }

  patch
}

test "a patch needs no cards to become itself" (set: SampleSet) {
  patch = Patch.of(opening_day(), set)
  expect cards_between(patch, patch) == []
  expect staying(patch, patch).size == patch.plugs.size
}

test "a cable that's in the way is moved first, and only once" {
  from = patch_of([vocal(:sm58_a, 1), vocal(:sm58_b, 2)])
  to = patch_of([vocal(:sm58_a, 2), vocal(:sm58_b, 3)])
  expect cards_between(from, to)
    == [:move(vocal(:sm58_b, 2), vocal(:sm58_b, 3)), :move(vocal(:sm58_a, 1), vocal(:sm58_a, 2))]
}

test "when two cables trade sockets, one is set aside" {
  from = patch_of([vocal(:sm58_a, 1), vocal(:sm58_b, 2)])
  to = patch_of([vocal(:sm58_a, 2), vocal(:sm58_b, 1)])
  expect cards_between(from, to) == [
    :unplug(vocal(:sm58_a, 1)),
    :move(vocal(:sm58_b, 2), vocal(:sm58_b, 1)),
    :plug_in(vocal(:sm58_a, 2)),
  ]
}

// With so few sockets and so little gear, generated patches are often in each other's way.
type Few = Int where 1 <= it <= 6

fn crowded_patch(picks: [(Few, Few, Bool)]) -> Patch {
  patch_of(picks.map(((gear, socket, is_stereo)) => Plug {
    gear: Gear.all[gear],
    socket,
    source: if is_stereo { :keys } else { :vocal },
    spot: :riser,
  }))
}

test "doing the first card and asking again always arrives" (
  before: List<(Few, Few, Bool)>,
  after: List<(Few, Few, Bool)>,
) {
  (from, to) = (crowded_patch(before), crowded_patch(after))
  var progress = Progress(from)
  while cards_between(progress.stage, to) is [card, ..] {
    progress.follow(card)
    expect progress.done.size <= from.plugs.size + to.plugs.size
  }

  expect Set.of(progress.stage.plugs) == Set.of(to.plugs)
}

test "a card that can't be done yet waits only for cables that earlier cards pick up" (
  before: List<(Few, Few, Bool)>,
  after: List<(Few, Few, Bool)>,
) {
  from = crowded_patch(before)
  cards = cards_between(from, crowded_patch(after))
  for at, card in cards {
    expect from.in_the_way_of(card).is_empty() == from.allows(card)
    for plug in from.in_the_way_of(card) {
      expect cards[..at].any(earlier => earlier is :unplug(it) | :move(it, _) and it == plug)
    }
  }
}

test "doing any card that can be done and asking again always arrives" (
  before: List<(Few, Few, Bool)>,
  after: List<(Few, Few, Bool)>,
  picks: [u8; 12],
) {
  (from, to) = (crowded_patch(before), crowded_patch(after))
  var progress = Progress(from)
  for pick in picks[..from.plugs.size + to.plugs.size] {
    ready = cards_between(progress.stage, to).filter(card => progress.stage.allows(card))
    if not ready.is_empty() { progress.follow(ready[pick % ready.size]) }
  }

  expect Set.of(progress.stage.plugs) == Set.of(to.plugs)
}
