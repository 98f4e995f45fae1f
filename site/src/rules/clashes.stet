// Why a choice is unavailable. day.stet says whether a plan keeps the rules, and this says why not.
import ./choice { Choice, Slot }
import ./day { can_both_hear, can_coexist, is_input_sound, is_player_sound }
import ./gear { suits }
import ./plan { Plan, Subject }
import ./stage { Socket, ends_bank, has_power, reaches }

// In each case, `at` is the input or the player that was asked about.
pub type Clash =
  | unsuitable(at: Size)
  | no_neighbor(at: Size)
  | no_power(at: Size)
  | dead_socket(at: Size, socket: Socket)
  | socket_taken(at: Size, other: Size)
  | gear_taken(at: Size, other: Size)
  | gear_backstage(at: Size, rigged: Size)
  | gear_on_stage(at: Size, playing: Size)
  | out_of_earshot(at: Size)
  | two_singers(at: Size, other: Size)

// A choice is available if this is empty.
pub fn clashes_with(plan: Plan, choice: Choice) -> List<Clash> {
  clashes_of(choice.applied_to(plan), choice.slot().subject())
}

pub fn clashes_of(plan: Plan, subject: Subject) -> List<Clash> {
  match subject {
    :input(at) => input_clashes(plan, at)
    :player(at) => player_clashes(plan, at)
  }
}

fn input_clashes(plan: Plan, at: Size) -> List<Clash> {
  require at < plan.inputs.size

  // There's a reason for whatever breaks a rule, and none for anything else.
  claim result.is_empty() == is_input_sound(plan, at)

  input = plan.inputs[at]
  var found = List<Clash>()
  for other_at, other in plan.inputs {
    invariant found.is_empty()
      == every seen in 0..other_at { seen == at or can_coexist(input, plan.inputs[seen]) }

    if other_at == at { continue }
    if other.set == input.set and (input.uses(other.socket) or other.uses(input.socket)) {
      found.push(:socket_taken(at, other_at))
    }

    if other.gear != input.gear { continue }
    if other.set == input.set { found.push(:gear_taken(at, other_at)) }
    if other.set == input.set + 1 and other.is_rigged { found.push(:gear_backstage(at, other_at)) }
    if other.set + 1 == input.set and input.is_rigged { found.push(:gear_on_stage(at, other_at)) }
  }

  own_clashes(plan, at) + found
}

// The clashes that no other input has a part in.
fn own_clashes(plan: Plan, at: Size) -> List<Clash> {
  input = plan.inputs[at]
  var found = List<Clash>()
  if not plan.is_finished(input.set)
      and plan.dead.first_where(dead => input.uses(dead)) is some(socket) {
    found.push(:dead_socket(at, socket))
  }

  if not suits(input.source, input.gear.kind) { found.push(:unsuitable(at)) }
  if input.source.is_stereo() and ends_bank(input.socket) { found.push(:no_neighbor(at)) }
  if input.gear.needs_power and not has_power(input.socket) { found.push(:no_power(at)) }
  found
}

fn player_clashes(plan: Plan, at: Size) -> List<Clash> {
  require at < plan.players.size
  claim result.is_empty() == is_player_sound(plan, at)

  player = plan.players[at]
  if not reaches(player.mix, player.spot) { return [:out_of_earshot(at)] }

  var found = List<Clash>()
  for other_at, other in plan.players {
    invariant found.is_empty()
      == every seen in 0..other_at { seen == at or can_both_hear(player, plan.players[seen]) }

    shares_mix = other_at != at and other.set == player.set and other.mix == player.mix
    if shares_mix and player.sings and other.sings { found.push(:two_singers(at, other_at)) }
  }

  found
}

// At least one of these has to change for the clash to go away.
pub fn Clash.slots(self) -> List<Slot> {
  match self {
    :unsuitable(at) => [:gear(at)]
    :no_neighbor(at) | :dead_socket(at, _) => [:socket(at)]
    :no_power(at) => [:socket(at), :gear(at)]
    :socket_taken(at, other) => [:socket(other), :socket(at)]
    :gear_taken(at, other) => [:gear(other), :gear(at)]
    :gear_backstage(at, rigged) => [:gear(rigged), :gear(at), :rigging(rigged)]
    :gear_on_stage(at, playing) => [:gear(playing), :gear(at), :rigging(at)]
    :out_of_earshot(at) => [:mix(at)]
    :two_singers(at, other) => [:mix(other), :mix(at)]
  }
}
