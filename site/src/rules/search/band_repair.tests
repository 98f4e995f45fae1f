import ../gear { Source }
import ../helpers { input_at, opening_show }

fn has_room_for_two_singers(take plan: Plan, set: SetIndex) -> Bool {
  for _ in 0..2 {
    plan.inputs.push(Input { set, spot: :riser, source: :vocal, gear: :sm58_a, socket: 1 })
  }

  has_room(plan, set)
}

test "a set has no room if its locks leave none" {
  var plan = Plan { ..opening_show().day.plan, dead: [15] }
  expect has_room(plan, 1) and has_room_for_two_singers(copy plan, 1)
  expect not has_room_for_two_singers(copy plan, 2)
  ansel = input_at(plan, "Ansel", :vocal)
  plan.inputs[ansel].is_locked = true
  expect not has_room(plan, 1)
}

test "a set has no room if it needs gear that the next band has rigged and locked" {
  var plan = opening_show().day.plan
  plan.inputs.push(Input { set: 4, spot: :riser, source: :keys, gear: :stereo_di_a, socket: 7 })
  for (name, source) in [("Lark", Source.keys), ("Emeka", Source.synth)] {
    expect has_room(plan, 4)
    at = input_at(plan, name, source)
    plan.inputs[at].is_locked = true
  }

  expect not has_room(plan, 4)
}
