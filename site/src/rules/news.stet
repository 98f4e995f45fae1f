// Who's playing and which sockets work are facts and not choices, so only news can change them.
// It also takes news to change a set that's playing.
import ./bands { SetIndex }
import ./plan { Part, Plan, Player, Subject }
import ./stage { Socket, sockets }

pub type News =
  | nothing
  // The engineer has made a choice of her own.
  | chose_for(Subject)
  | socket_died(socket: Socket, left_out: List<Part>)
  | socket_works(Socket)
  | put_back(Part)
  | guest_came(SetIndex)
  | guest_left(SetIndex)

// Whether this accounts for all that two plans say differently about those facts.
pub fn News.explains(self, before: Plan, after: Plan) -> Bool {
  claim if result { @keeps_everyone(before, after) }
  claim if result { @keeps_left_out(before, after) }
  claim if result { @keeps_dead_sockets(before, after) }

  sockets.all(socket => after.dead.has(socket) == @leaves_dead(before, socket)) and match self {
    :guest_came(set) =>
      has_same_lineup(before, after.without_guest(set)) and after.left_out == before.left_out
    :guest_left(set) => has_same_lineup(before.without_guest(set), after)
    :socket_died(_, parts) => has_same_lineup(before.leaving_out(parts), after)
    :put_back(part) => before.left_out.has(part)
      and after.inputs.last() is some(input)
      and input.part() == part
      and has_same_lineup(before.putting_back(input), after)
    else => has_same_lineup(before, after)
  }
}

// Whether this may change a set's choices while it's playing.
pub fn News.can_disturb(self, plan: Plan, set: SetIndex) -> Bool {
  match self {
    :chose_for(subject) => plan.set_of(subject) == set
    :put_back(part) => part.set == set
    :guest_came(joined) | :guest_left(joined) => joined == set
    :socket_died(socket, _) => plan.input_on(set, socket) is not none
    :nothing | :socket_works(_) => false
  }
}

fn News.leaves_dead(self, before: Plan, socket: Socket) -> Bool {
  (self is :socket_died(died, _) and died == socket)
    or (before.dead.has(socket) and self != :socket_works(socket))
}

fn has_same_lineup(before: Plan, after: Plan) -> Bool {
  claim result == pair_off(before, after)
  claim if result {
    has_everyone(after, before, none, []) and has_everyone(before, after, none, [])
  }

  (before.inputs.size, before.players.size) == (after.inputs.size, after.players.size)
    and before.left_out == after.left_out
    and (every at, input in before.inputs { input.is_same_part(after.inputs[at]) })
    and every at, player in before.players { player.is_same_person(after.players[at]) }
}

// Choices name inputs and players by position, so their order matters too.
spec fn pair_off(before: Plan, after: Plan) -> Bool {
  before.inputs.size == after.inputs.size
    and before.players.size == after.players.size
    and before.left_out == after.left_out
    and (every at in 0..after.inputs.size { before.inputs[at].is_same_part(after.inputs[at]) })
    and every at in 0..after.players.size { before.players[at].is_same_person(after.players[at]) }
}

pub spec fn News.keeps_everyone(self, before: Plan, after: Plan) -> Bool {
  has_everyone(after, before, if self is :guest_left(set) { set } else { none }, @named())
    and has_everyone(
      before,
      after,
      if self is :guest_came(set) { set } else { none },
      if self is :put_back(part) { [part] } else { [] },
    )
}

// The inputs that she has said to leave out.
spec fn News.named(self) -> [Part] {
  if self is :socket_died(_, parts) { parts } else { [] }
}

// An input is listed as left out from when she names it, until she puts it back or its player
// leaves.
pub spec fn News.keeps_left_out(self, before: Plan, after: Plan) -> Bool {
  every part: Part {
    after.left_out.has(part)
      == if before.left_out.has(part) {
        self != :put_back(part) and not (part.spot == :guest and self == :guest_left(part.set))
      } else {
        @named().has(part) and any input in before.inputs { input.part() == part }
      }
  }
}

// Whether `plan` has every player and instrument that `other` has, but for one set's guest and
// these parts.
spec fn has_everyone(plan: Plan, other: Plan, guest_set: SetIndex?, parts: [Part]) -> Bool {
  (every input in other.inputs {
    (input.spot == :guest and guest_set == input.set)
      or parts.has(input.part())
      or any kept in plan.inputs {
        (kept.set, kept.spot, kept.source) == (input.set, input.spot, input.source)
      }
  })
    and every player in other.players {
      (player.spot == :guest and guest_set == player.set) or any kept in plan.players {
        Player { ..kept, mix: player.mix, is_locked: player.is_locked } == player
      }
    }
}

pub spec fn News.keeps_dead_sockets(self, before: Plan, after: Plan) -> Bool {
  every socket: Socket {
    if before.dead.has(socket) {
      after.dead.has(socket) == (self != :socket_works(socket))
    } else {
      after.dead.has(socket) == (self is :socket_died(died, _) and died == socket)
    }
  }
}
