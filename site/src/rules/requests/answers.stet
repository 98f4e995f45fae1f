// What she may be told when she asks for something, and which locks to blame.
import ../bands { SetIndex }
import ../plan { Input, Part, Plan, Player, Subject }
import ../show { Show }
import ../stage { Socket }

pub type Answer =
  | ready(Show)
  // These have to be unlocked first.
  | locked(List<Subject>)
  // Without this socket, the set has to do without one more input than those that she has named.
  | leave_out(set: SetIndex, socket: Socket, named: List<Part>)
  | refused(Refusal)

pub type Refusal =
  // It would change this set, which is playing.
  | playing(SetIndex)
  // No patch holds this set round the kit that she asked to lock.
  | kit_misfit(SetIndex)
  | no_way

pub fn liftable_locks(plan: Plan) -> List<Subject> {
  plan.subjects()
    .filter(subject => plan.is_locked(subject) and not plan.is_finished(plan.set_of(subject)))
}

// Takes the locks that the best answer would break. A longer or slower one may get round some, so
// this drops each lock for which `is_possible` says that lifting the others is enough.
pub fn fewest_locks(
  show: Show,
  take broken: List<Subject>,
  is_possible: fn(Show) -> Bool,
) -> List<Subject> {
  claim every lock in result { (old broken).has(lock) }

  while broken.first_where(
    lock => is_possible((copy show).unlocked(broken.filter(other => other != lock)))
  ) is some(spared) {
    broken.retain(lock => lock != spared)
  }

  broken
}

// Whether a plan that was made with the locks lifted still has this locked input's choices.
pub fn keeps_input(plan: Plan, locked: Input) -> Bool {
  plan.inputs.any(input => Input { ..input, is_locked: true } == locked)
}

pub fn keeps_player(plan: Plan, locked: Player) -> Bool {
  plan.players.any(player => Player { ..player, is_locked: true } == locked)
}
