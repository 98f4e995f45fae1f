// Whether any patch holds a band, however many changes it takes, written from the rules in
// README.md. It shares only the table of gear with the code that it checks.
import ./gear { Gear, Source, suits }
import ./plan { Input, Plan }
import ./requests/answers { Answer }
import ./requests/repairs { Repair }
import ./requests/request { answer }
import ./show { Show }
import ./swap_model { expect_no_needless_change }

// Expects a request for room to be refused just when there's none, and locks to be blamed just when
// they're to blame.
pub fn expect_honest_answer(show: Show, repair: Repair) -> Answer {
  offer = answer(show, :repair(repair))
  plan = show.day.plan
  as_locked = crowded_out(show, repair) else return offer
  expect (offer is :ready(_)) == as_locked.is_empty()
  match offer {
    :ready(repaired) => expect_no_needless_change(plan, repaired.day.plan, repair)
    :locked(named) => expect crowded_out(show.unlocked(named), repair) is some([])
    else => {
      sets = crowded_out(show.unlocked(plan.subjects()), repair) else panic("it's about room")
      expect not sets.is_empty()
      if repair is :mark_dead(socket, named) {
        expect sets.any(set => offer == :leave_out(set, socket, named))
      }

      if repair is :lock_drums(_) { expect offer == :refused(:kit_misfit(sets[0])) }
    }
  }

  offer
}

// The sets that no patch would hold. It's none if something other than room decides the answer.
fn crowded_out(show: Show, repair: Repair) -> List<Int>? {
  var plan = copy show.day.plan, added: (Int, Source)? = none, sets = List<Int>()
  match repair {
    :mark_dead(socket, named) => {
      if plan.inputs.any(input => input.is_locked and named.has(input.part())) { return none }
      plan.inputs.retain(input => not named.has(input.part()))
      plan.dead.push(socket)
    }
    :add_fiddler(set) if not plan.players.any(it => it.set == set and it.spot == :guest) =>
      added = (set, :fiddle)
    :lock_drums(model) => for edit input in plan.inputs {
      if input.source is not :kick | :snare | :overhead { continue }
      if input.set < plan.finished or show.playing_set() == input.set { continue }
      drum = show.day.plan.inputs.first_where(it => it.set == model and it.source == input.source)
        else continue
      wanted = Input { ..input, gear: drum.gear, socket: drum.socket, is_locked: true }
      if input.is_locked and input != wanted { sets.push(input.set) }
      input = wanted
    }
    :put_back(part) => added = (part.set, part.source)
    else => return none
  }

  if added is some((set, _)) and set < plan.finished { return none }
  for set in plan.finished..plan.bands.size {
    extra: List<Source> = if added is some((joined, source)) and joined == set {
      [source]
    } else {
      []
    }

    if not has_patch(plan, set, extra) { sets.push(set) }
  }

  sets
}

// Any rigging that isn't locked can be given up, so only locks reach from one set to another.
fn has_patch(plan: Plan, set: Int, extra: [Source]) -> Bool {
  own = plan.inputs.filter(input => input.set == set)
  var used = plan.inputs
    .filter(input => input.set == set + 1 and input.is_rigged and input.is_locked)
    .map(input => input.gear)
  var free = List.filled_by(16, at => at + 1).filter(hole => plan.dead.all(dead => dead != hole))
  for input in own.filter(input => input.is_locked) {
    holes = holes_of(input)
    if used.has(input.gear) or not holes.all(hole => free.has(hole)) { return false }
    used.push(input.gear)
    free.retain(hole => not holes.has(hole))
  }

  can_place(own.filter(input => not input.is_locked).map(input => input.source) + extra, used, free)
}

fn holes_of(input: Input) -> List<Int> {
  if input.gear.kind == :stereo_box { [input.socket, input.socket + 1] } else { [input.socket] }
}

// Tries each sort of gear for each source, and each pair of holes for a stereo one. The rest take
// one hole each, so they only have to be counted.
fn can_place(
  sources: [Source],
  used: [Gear],
  free: [Int],
  mono: Int = 0,
  powered: Int = 0,
) -> Bool {
  if mono + sources.size > free.size { return false }
  if powered > free.count(hole => hole is 3 | 4 | 5 | 6 | 13 | 14) { return false }
  source = sources.first() else return true
  spare = Gear.all.filter(gear => suits(source, gear.kind) and not used.has(gear))
  for at, gear in spare {
    if spare[..at].any(it => (it.kind, it.needs_power) == (gear.kind, gear.needs_power)) {
      continue
    }

    (rest, taken) = (sources[1..], used + [gear])
    if gear.kind != :stereo_box {
      wanted = if gear.needs_power { powered + 1 } else { powered }
      if can_place(rest, taken, free, mono: mono + 1, powered: wanted) { return true }
      continue
    }

    for first in free.filter(hole => hole != 8 and free.has(hole + 1)) {
      left = free.filter(hole => hole != first and hole != first + 1)
      if can_place(rest, taken, left, mono: mono, powered: powered) { return true }
    }
  }

  false
}
