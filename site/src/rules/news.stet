// Who's playing and which sockets work are facts and not choices, so only news can change them.
import ./bands { SetIndex }
import ./plan { Plan }
import ./stage { Socket, sockets }

pub type News =
  | nothing
  | socket_died(Socket)
  | socket_works(Socket)
  | guest_came(SetIndex)
  | guest_left(SetIndex)

// Whether this accounts for all that two plans say differently about those facts.
pub fn News.explains(self, before: Plan, after: Plan) -> Bool {
  sockets.all(socket => after.dead.has(socket) == @leaves_dead(before, socket)) and match self {
    :guest_came(set) => has_same_lineup(before, after.without_guest(set))
    :guest_left(set) => has_same_lineup(before.without_guest(set), after)
    else => has_same_lineup(before, after)
  }
}

fn News.leaves_dead(self, before: Plan, socket: Socket) -> Bool {
  self == :socket_died(socket) or (before.dead.has(socket) and self != :socket_works(socket))
}

fn has_same_lineup(before: Plan, after: Plan) -> Bool {
  (before.inputs.size, before.players.size) == (after.inputs.size, after.players.size)
    and (every at, input in before.inputs { input.is_same_part(after.inputs[at]) })
    and every at, player in before.players { player.is_same_person(after.players[at]) }
}
