import ../helpers { changes, input_at, opening_show }
import ../stage { sockets }

test "any one socket can die, and only what has to move does" {
  set_time_limit(120s)
  show = opening_show()
  for socket in sockets {
    repaired = mark_dead(show, socket) else panic("there are sockets to spare")
    users = show.day.plan.inputs.count(input => input.set >= 1 and input.uses(socket))

    // The last band has no two free sockets side by side, so a keyboard may displace a neighbor.
    extra = changes(show, repaired).size - users
    expect extra == if socket is 7..=10 { 1 } else { 0 }
    expect repaired.day.plan.dead == [socket]
  }
}

test "with no powered socket left, a repair changes to gear that needs none" {
  var show = opening_show()
  for socket in [5, 6, 13] {
    show = mark_dead(show, socket) else panic("there's just enough room")
  }

  last = show.day.plan.inputs.filter(input => input.set == 5)
  expect last.count(input => input.gear.needs_power) == 3
  expect show.day.plan.inputs[input_at(show.day.plan, "Josie", :banjo)].socket == 6

  // The last band needs all thirteen of the sockets that are left.
  expect mark_dead(show, 1) is none
}
