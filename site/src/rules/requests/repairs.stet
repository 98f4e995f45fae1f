// The requests that leave the bands and their lineups as they are, and are met by changing choices.
import ./answers { Answer, fewest_locks, keeps_input, keeps_player, liftable_locks }
import ./dead_sockets { mark_dead, mark_working, socket_misfit }
import ./drums { kit_misfit, kit_of, lock_drums }
import ./fiddler { add_fiddler, remove_fiddler }
import ./putting_back { put_back }
import ./saving_time { save_time }
import ../bands { SetIndex }
import ../choice { Choice, Slot }
import ../news { News }
import ../plan { Part, Plan, Subject }
import ../search/ranking { quickest }
import ../search/short_swaps { mend }
import ../show { Show }
import ../stage { Socket }

pub type Repair =
  | choose(Choice)
  | mark_dead(socket: Socket, left_out: List<Part>)
  | mark_working(Socket)
  | put_back(Part)
  | lock_drums(SetIndex)
  | add_fiddler(SetIndex)
  | remove_fiddler(SetIndex)
  | save_time(SetIndex)

pub fn Repair.news(self) -> News {
  match self {
    :mark_dead(socket, left_out) => :socket_died(socket, left_out)
    :mark_working(socket) => :socket_works(socket)
    :put_back(part) => :put_back(part)
    :add_fiddler(set) => :guest_came(set)
    :remove_fiddler(set) => :guest_left(set)
    :choose(choice) => :chose_for(choice.slot().subject())
    :lock_drums(_) | :save_time(_) => :nothing
  }
}

pub fn Repair.granted(self, show: Show, proposal: Plan) -> Show? {
  show.revised(proposal, news: @news())
}

// Whether what's chosen for this slot is the request itself, and not a way of making room for it.
fn Repair.asks_for(self, plan: Plan, slot: Slot) -> Bool {
  match self {
    :choose(choice) => slot == choice.slot()
    :lock_drums(model) => slot.subject() is :input(at)
      and kit_of(plan, model).any(drum => drum.source == plan.inputs[at].source)
    :save_time(_) => true
    :mark_dead(_, _) | :mark_working(_) | :put_back(_) | :add_fiddler(_) | :remove_fiddler(_) =>
      false
  }
}

pub fn answer_repair(show: Show, repair: Repair) -> Answer {
  if attempt(show, repair) is some(repaired) { return :ready(trimmed(show, repaired, repair)) }

  plan = show.day.plan
  locks = liftable_locks(plan)
  if locks.is_empty() { return dead_end(show, locks, repair) }
  freed = attempt(show.unlocked(locks), repair) else return dead_end(show, locks, repair)
  broken = locks.filter(lock => match lock {
    :input(at) => not keeps_input(freed.day.plan, plan.inputs[at])
    :player(at) => not keeps_player(freed.day.plan, plan.players[at])
  })

  :locked(fewest_locks(show, broken, unlocked => attempt(unlocked, repair) is not none))
}

// What to say when lifting every lock isn't enough.
fn dead_end(show: Show, locks: [Subject], repair: Repair) -> Answer {
  plan = show.day.plan
  if repair is :mark_dead(socket, named) {
    held = locks.filter(lock => lock is :input(at) and named.has(plan.inputs[at].part()))
    if not held.is_empty() { return :locked(held) }
    if socket_misfit(show.unlocked(locks), socket, named) is some(set) {
      return :leave_out(set, socket, named)
    }
  }

  if repair is :lock_drums(model) and kit_misfit(show.unlocked(locks), model) is some(set) {
    return :refused(:kit_misfit(set))
  }

  if show.playing_set() is some(set) and is_in_the_way(set, plan, repair) {
    return :refused(:playing(set))
  }

  :refused(:no_way)
}

// A playing band can only be in the way of another's if she asks to rig its gear. Any other clash
// between them is cleared as easily by setting up in the gap.
fn is_in_the_way(playing: SetIndex, plan: Plan, repair: Repair) -> Bool {
  match repair {
    :choose(:rigging(at, true)) => plan.inputs[at].set == playing + 1
      and plan.inputs.any(input => input.set == playing and input.gear == plan.inputs[at].gear)
    :save_time(set) => set == playing
    else => false
  }
}

// A search may take several steps, but she accepts them as one.
fn attempt(show: Show, repair: Repair) -> Show? {
  found = try search_for(show, repair)
  repair.granted(show, found.day.plan)
}

// A later step of a search can do away with the need for an earlier one.
fn trimmed(show: Show, take repaired: Show, repair: Repair) -> Show {
  proved require repair.granted(show, repaired.day.plan) == repaired
  claim repair.granted(show, result.day.plan) == result

  while with_one_change_fewer(show, repaired.day.plan, repair) is some(smaller) {
    repaired = smaller
  }

  repaired
}

// Mixes are left out, since they change only in a smallest swap.
fn with_one_change_fewer(show: Show, plan: Plan, repair: Repair) -> Show? {
  claim if result is some(offer) { repair.granted(show, offer.day.plan) == offer }

  for at, input in plan.inputs {
    was = show.day.plan.counterpart(input) else continue
    for way_back in [
      Choice.gear(at, was.gear),
      :socket(at, was.socket),
      :rigging(at, was.is_rigged),
    ] {
      slot = way_back.slot()
      if slot.chosen_in(plan) == way_back or repair.asks_for(plan, slot) { continue }
      smaller = repair.granted(show, way_back.applied_to(copy plan))
      if smaller is not none { return smaller }
    }
  }

  none
}

fn search_for(show: Show, repair: Repair) -> Show? {
  match repair {
    :choose(choice) => choose(show, choice)
    :mark_dead(socket, left_out) => mark_dead(show, socket, left_out: left_out)
    :mark_working(socket) => mark_working(show, socket)
    :put_back(part) => put_back(show, part)
    :lock_drums(model) => lock_drums(show, model)
    :add_fiddler(set) => add_fiddler(show, set)
    :remove_fiddler(set) => remove_fiddler(show, set)
    :save_time(set) => save_time(show, set)
  }
}

fn choose(show: Show, choice: Choice) -> Show? {
  plan = show.day.plan
  var pinned: List<Slot> = [choice.slot()]

  // It's too late to offer other gear to rig, once the band before has finished.
  if choice is :rigging(at, _) and plan.inputs[at].set == plan.finished { pinned.push(:gear(at)) }
  subject = choice.slot().subject()
  quickest(show, mend(show, [choice.applied_to(plan)], subject, pinned), news: :chose_for(subject))
}
