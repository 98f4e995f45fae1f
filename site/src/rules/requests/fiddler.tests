import ./dead_sockets { mark_dead }
import ../helpers { changes, input_at, opening_show, sets }

test "the fiddler fits any band to come without moving anyone, and leaves no trace" {
  show = opening_show()
  expect add_fiddler(show, 0) is none
  for set in sets[1..] {
    added = add_fiddler(show, set) else panic("there's room")
    expect has_fiddler(added.day.plan, set) and changes(show, added) == []
    expect add_fiddler(added, set) is none and remove_fiddler(added, set) == show
  }
}

test "there's no room for her once a band fills the working sockets" {
  var show = opening_show()
  for socket in [5, 12, 16] {
    show = mark_dead(show, socket) else panic("the last band still fits")
  }

  expect add_fiddler(show, 5) is none
}

test "someone moves if that's the only way to get her power" {
  // The last band has the one box that needs no power, and only unpowered sockets are left.
  var plan = copy opening_show().day.plan
  at = input_at(plan, "Suki", :bass)
  plan.inputs[at].gear = :passive_di
  passive = opening_show().revised(plan) else panic("the passive box is free")
  show = mark_dead(passive, 5) else panic("there are sockets to spare")
  added = add_fiddler(show, 5) else panic("a powered socket can be freed")
  expect changes(show, added).size == 1
}
