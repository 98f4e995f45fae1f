import ./dead_sockets { mark_dead }
import ../helpers { opening_show, sets }
import ../plan { Part }

test "once the drums are locked, no later changeover touches them" {
  // The brass band's kit differs from all the others.
  for model in [1, 3] {
    show = lock_drums(opening_show(), model) else panic("either kit fits every band")
    expect are_drums_locked(show.day.plan) and not are_drums_locked(opening_show().day.plan)
    expect show.day.plan.input_on(5, 1)?.gear == if model == 1 { :beta52 } else { :d112 }
    for card in sets[2..].flat_map(set => show.cards_left(set)) {
      if card is :unplug(plug) | :move(plug, _) | :plug_in(plug) {
        expect not plug.source.is_drum()
      }
    }
  }
}

test "a drum that's left out stays out, and if it's the model's, the others keep their own" {
  overhead = Part { set: 5, spot: :riser, source: :overhead }
  show = mark_dead(opening_show(), 16, left_out: [overhead]) else panic("there's room to spare")
  locked = lock_drums(show, each(1, 5)) else panic("the kit fits every band")
  expect are_drums_locked(locked.day.plan) and locked.day.plan.left_out == [overhead]
  expect locked.day.plan.inputs.count(input => input.source == :overhead and input.is_locked) == 4
}
