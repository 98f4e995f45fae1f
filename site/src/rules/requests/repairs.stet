// Turns what the engineer asks for into a show that she can preview.
import ../bands { SetIndex }
import ../choice { Choice, Slot }
import ./dead_sockets { mark_dead, mark_working, socket_misfit }
import ./drums { kit_misfit, kit_of, lock_drums }
import ./fiddler { add_fiddler, remove_fiddler }
import ../lineup { Lineup }
import ./lining_up { fitting_for, line_up }
import ../news { News }
import ../plan { Input, Part, Plan, Player, Subject }
import ./putting_back { put_back }
import ../search/ranking { quickest }
import ./saving_time { save_time }
import ../search/short_swaps { mend }
import ../show { Show }
import ../stage { Socket }

pub type Request =
  | choose(Choice)
  | mark_dead(socket: Socket, left_out: List<Part>)
  | mark_working(Socket)
  | put_back(Part)
  | lock_drums(SetIndex)
  | add_fiddler(SetIndex)
  | remove_fiddler(SetIndex)
  | save_time(SetIndex)
  | cancel(SetIndex)
  | line_up(Lineup)

pub fn Request.news(self) -> News {
  match self {
    :mark_dead(socket, left_out) => :socket_died(socket, left_out)
    :mark_working(socket) => :socket_works(socket)
    :put_back(part) => :put_back(part)
    :add_fiddler(set) => :guest_came(set)
    :remove_fiddler(set) => :guest_left(set)
    :choose(choice) => :chose_for(choice.slot().subject())
    :lock_drums(_) | :save_time(_) | :cancel(_) | :line_up(_) => :nothing
  }
}

// Whether this may change a set's choices while it's playing.
pub fn Request.can_disturb(self, plan: Plan, set: SetIndex) -> Bool {
  if self is :line_up(lineup) { lineup.set == set } else { @news().can_disturb(plan, set) }
}

// What she gets by accepting this plan. It's none if that would break a rule.
pub fn Request.granted(self, show: Show, proposal: Plan) -> Show? {
  match self {
    :cancel(set) => show.without_band(set)
    :line_up(lineup) => show.with_lineup(lineup, proposal)
    else => show.revised(proposal, news: @news())
  }
}

// Whether what's chosen for this slot is the request itself, and not a way of making room for it.
fn Request.asks_for(self, plan: Plan, slot: Slot) -> Bool {
  match self {
    :choose(choice) => slot == choice.slot()
    :lock_drums(model) => slot.subject() is :input(at)
      and kit_of(plan, model).any(drum => drum.source == plan.inputs[at].source)
    :save_time(_) => true
    :mark_dead(_, _) | :mark_working(_) | :put_back(_) | :add_fiddler(_) | :remove_fiddler(_) =>
      false
    // These change no more than they have to in the first place.
    :cancel(_) | :line_up(_) => true
  }
}

pub type Answer =
  | ready(Show)
  // These have to be unlocked first.
  | locked(List<Subject>)
  // It would change this set, which is playing.
  | playing(SetIndex)
  // No patch holds this set. If a socket has died, it has to do without one more of its inputs.
  | misfit(SetIndex)
  | no_way

pub fn answer(show: Show, request: Request) -> Answer {
  // What's previewed is just what she gets by accepting it.
  claim if result is :ready(offer) { request.granted(show, offer.day.plan) == offer }

  // She's only asked to lift locks that she can lift.
  claim if result is :locked(named) {
    every subject in named {
      show.day.plan.is_locked(subject) and show.day.plan.set_of(subject) >= show.day.plan.finished
    }
  }

  if attempt(show, request) is some(repaired) { return :ready(trimmed(show, repaired, request)) }

  plan = show.day.plan
  locks = plan.subjects()
    .filter(subject => plan.is_locked(subject) and not plan.is_finished(plan.set_of(subject)))
  if locks.is_empty() { return refusal(show, locks, request) }

  repaired = attempt(show.unlocked(locks), request) else return refusal(show, locks, request)
  var named = locks.filter(lock => not is_kept(lock, plan, repaired.day.plan, request))

  // That was the best repair, and a longer or slower one may get round some of its locks.
  while named.first_where(lock => can_keep(lock, named, show, request)) is some(spared) {
    invariant every lock in named { locks.has(lock) }

    named.retain(lock => lock != spared)
  }

  :locked(named)
}

// What to say when lifting every lock isn't enough.
fn refusal(show: Show, locks: [Subject], request: Request) -> Answer {
  if request is :mark_dead(socket, left_out) {
    named =
      locks.filter(lock => lock is :input(at) and left_out.has(show.day.plan.inputs[at].part()))
    if not named.is_empty() { return :locked(named) }
    if socket_misfit(show.unlocked(locks), socket, left_out) is some(set) { return :misfit(set) }
  }

  if request is :lock_drums(model) and kit_misfit(show.unlocked(locks), model) is some(set) {
    return :misfit(set)
  }

  playing = show.playing_set() else return :no_way
  if is_in_the_way(playing, show.day.plan, request) { :playing(playing) } else { :no_way }
}

// A playing band can only be in the way of another's if she asks to rig its gear. Any other clash
// between them is cleared as easily by setting up in the gap.
fn is_in_the_way(playing: SetIndex, plan: Plan, request: Request) -> Bool {
  match request {
    :choose(:rigging(at, true)) => plan.inputs[at].set == playing + 1
      and plan.inputs.any(input => input.set == playing and input.gear == plan.inputs[at].gear)
    :save_time(set) => set == playing
    else => false
  }
}

fn can_keep(lock: Subject, among: [Subject], show: Show, request: Request) -> Bool {
  unlocked = show.unlocked(among.filter(other => other != lock))

  // It's far quicker to tell whether a lineup fits than to patch it.
  if request is :line_up(lineup) { return fitting_for(unlocked.day.plan, lineup) is not none }
  attempt(unlocked, request) is not none
}

// Whether a repair that was free to change this locked choice left it as it was.
fn is_kept(subject: Subject, before: Plan, after: Plan, request: Request) -> Bool {
  // A drum's lock also holds a new drum that copies it.
  if request is :line_up(lineup) and subject is :input(at) {
    drum = before.inputs[at]
    is_copied = after.inputs.has(Input { ..drum, set: lineup.set, is_rigged: false })
    if lineup.model_drums(before).has(drum) and not is_copied { return false }
  }

  alone = match subject {
    :input(at) => Plan { bands: before.bands, inputs: [before.inputs[at]] }
    :player(at) => Plan { bands: before.bands, players: [before.players[at]] }
  }

  match request.carried(alone) {
    Plan { inputs: [was], .. } =>
      after.inputs.any(input => Input { ..input, is_locked: true } == was)
    Plan { players: [was], .. } =>
      after.players.any(player => Player { ..player, is_locked: true } == was)
    else => false
  }
}

// The choices that outlast this request, as they were, but where their players are afterwards.
pub fn Request.carried(self, plan: Plan) -> Plan {
  match self {
    :cancel(set) => plan.without_band(set)
    :line_up(lineup) => lineup.carried(plan)
    else => plan
  }
}

// A search may take several steps, but she accepts them as one.
fn attempt(show: Show, request: Request) -> Show? {
  found = try search_for(show, request)
  request.granted(show, found.day.plan)
}

// A later step of a search can do away with the need for an earlier one.
fn trimmed(show: Show, take repaired: Show, request: Request) -> Show {
  proved require request.granted(show, repaired.day.plan) == repaired
  claim request.granted(show, result.day.plan) == result

  while with_one_change_fewer(show, repaired.day.plan, request) is some(smaller) {
    repaired = smaller
  }

  repaired
}

// Mixes are left out, since they change only in a smallest swap.
fn with_one_change_fewer(show: Show, plan: Plan, request: Request) -> Show? {
  claim if result is some(offer) { request.granted(show, offer.day.plan) == offer }

  for at, input in plan.inputs {
    was = show.day.plan.counterpart(input) else continue
    for way_back in [
      Choice.gear(at, was.gear),
      :socket(at, was.socket),
      :rigging(at, was.is_rigged),
    ] {
      slot = way_back.slot()
      if slot.chosen_in(plan) == way_back or request.asks_for(plan, slot) { continue }
      smaller = request.granted(show, way_back.applied_to(copy plan))
      if smaller is not none { return smaller }
    }
  }

  none
}

fn search_for(show: Show, request: Request) -> Show? {
  match request {
    :choose(choice) => choose(show, choice)
    :mark_dead(socket, left_out) => mark_dead(show, socket, left_out: left_out)
    :mark_working(socket) => mark_working(show, socket)
    :put_back(part) => put_back(show, part)
    :lock_drums(model) => lock_drums(show, model)
    :add_fiddler(set) => add_fiddler(show, set)
    :remove_fiddler(set) => remove_fiddler(show, set)
    :save_time(set) => save_time(show, set)
    :cancel(set) => show.without_band(set)
    :line_up(lineup) => line_up(show, lineup)
  }
}

fn choose(show: Show, choice: Choice) -> Show? {
  plan = show.day.plan
  var pinned: List<Slot> = [choice.slot()]

  // It's too late to offer other gear to rig, once the band before has finished.
  if choice is :rigging(at, _) and plan.inputs[at].set == plan.finished { pinned.push(:gear(at)) }
  subject = choice.slot().subject()
  quickest(show, mend(show, [choice.applied_to(plan)], subject, pinned), news: :chose_for(subject))
}
