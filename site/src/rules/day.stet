// The rules that every plan has to keep, and the Day, which is a plan that's known to keep them.
import ./bands { is_running_order }
import ./gear { suits }
import ./plan { Input, Plan, Player }
import ./stage { ends_bank, has_power, reaches }

// Other files can read the plan but can't write it, so no handler can break a rule.
pub type Day { pub readonly plan: Plan }
  claim is_sound(@plan)

pub fn Day.of(take plan: Plan) -> Day? {
  claim (result is not none) == is_sound(plan)
  claim if result is some(day) { day.plan == plan }

  if is_sound(plan) { Day { plan } } else { none }
}

// A day is saved as its plan, and one that breaks a rule isn't loaded.
pub Day is StandIn {
  fn stand_in(self) -> Plan { @plan }
  fn from_stand_in(take plan: Plan) -> Day? { Day.of(plan) }
}

pub fn is_sound(plan: Plan) -> Bool {
  is_running_order(plan.bands)
    and plan.finished <= plan.bands.size
    and plan.players.all(player => player.set < plan.bands.size)
    and (every at in 0..plan.inputs.size { is_input_sound(plan, at) })
    and (every at in 0..plan.players.size { is_player_sound(plan, at) })
    and plan.inputs.all(input => plan.players.any(player => player.plays(input)))
    and plan.left_out.all(
      part => plan.players.any(player => player.set == part.set and player.spot == part.spot)
    )
}

pub fn is_input_sound(plan: Plan, at: Size) -> Bool {
  require at < plan.inputs.size

  input = plan.inputs[at]
  works(input)
    and (plan.is_finished(input.set) or plan.dead.all(socket => not input.uses(socket)))
    and every other in 0..plan.inputs.size { other == at or can_coexist(input, plan.inputs[other]) }
}

pub fn is_player_sound(plan: Plan, at: Size) -> Bool {
  require at < plan.players.size

  player = plan.players[at]
  reaches(player.mix, player.spot) and every other in 0..plan.players.size {
    other == at or can_both_hear(player, plan.players[other])
  }
}

fn works(input: Input) -> Bool {
  suits(input.source, input.gear.kind)
    and (has_power(input.socket) or not input.gear.needs_power)
    and not (input.source.is_stereo() and ends_bank(input.socket))
}

pub fn can_coexist(a: Input, b: Input) -> Bool {
  if a.set == b.set {
    return a.gear != b.gear and not a.uses(b.socket) and not b.uses(a.socket)
  }

  if b.set == a.set + 1 and b.is_rigged { return a.gear != b.gear }
  if a.set == b.set + 1 and a.is_rigged { return a.gear != b.gear }
  true
}

// Players can share a wedge, but each singer needs a mix with their own voice on top.
pub fn can_both_hear(a: Player, b: Player) -> Bool {
  not (a.set == b.set and a.mix == b.mix and a.sings and b.sings)
}

// Whether an input has hold of its gear while this set is playing, on stage or behind it.
spec fn holds_gear_during(input: Input, set: Int) -> Bool {
  input.set == set or (input.is_rigged and input.set == set + 1)
}

// The rules are stated above in terms of pairs. These claims say what they're for.
pub proof fn gear_is_never_in_two_places(day: Day, set: Int, first: Size, second: Size) {
  require first < day.plan.inputs.size and second < day.plan.inputs.size and first != second

  spec a = day.plan.inputs[first]
  spec b = day.plan.inputs[second]
  claim if holds_gear_during(a, set) and holds_gear_during(b, set) { a.gear != b.gear }
}

pub proof fn no_socket_has_two_cables(day: Day, socket: Int, first: Size, second: Size) {
  require first < day.plan.inputs.size and second < day.plan.inputs.size and first != second

  spec a = day.plan.inputs[first]
  spec b = day.plan.inputs[second]
  claim if a.uses(socket) and b.uses(socket) { a.set != b.set }
}

pub proof fn nobody_goes_unheard(day: Day) {
  claim every input in day.plan.inputs {
    if input.gear.needs_power { input.socket is 3 | 4 | 5 | 6 | 13 | 14 }
  }

  claim every input in day.plan.inputs {
    if input.source.is_stereo() { input.socket != 8 and input.socket != 16 }
  }

  claim every input in day.plan.inputs {
    every socket in day.plan.dead {
      if input.uses(socket) { input.set < day.plan.finished }
    }
  }
}
