// Finds the fewest changes that clear a clash. It takes one clash at a time and tries each way out
// of it, which may cause others, and it only allows one more change once fewer have all failed.
import ../bands { SetIndex }
import ../choice { Choice, Slot }
import ../clashes { Clash, clashes_of }
import ../plan { Plan, Subject }
import ../show { Show }

// A longer chain of swaps would be too much to take in between two sets, just to free a choice.
pub const most_changes = 4

// Returns the plans in which `subject` has no clash, and which take the fewest changes from any of
// `starts`. Pinned slots, locked choices and finished sets are left alone, and so is a set that's
// playing, unless `subject` is in it.
pub fn mend(
  show: Show,
  starts: [Plan],
  subject: Subject,
  pinned: [Slot],
  most: Int = most_changes,
) -> List<Plan> {
  for changes in 0..=most {
    var found = List<Plan>()
    for plan in starts {
      spared = if show.playing_set() == plan.set_of(subject) { none } else { show.playing_set() }
      var search = SwapSearch { plan, watched: [subject], settled: pinned, spared }
      search.explore(changes, edit found)
    }

    if not found.is_empty() { return found }
  }

  []
}

// `watched` has whatever may have a clash, and `settled` the slots that mustn't change again.
type SwapSearch { plan: Plan, watched: List<Subject>, settled: List<Slot>, spared: SetIndex? }

fn SwapSearch.explore(edit self, changes_left: Int, edit found: List<Plan>) {
  clashes = @watched.flat_map(subject => clashes_of(@plan, subject))
  if clashes.is_empty() { return found.push(copy @plan) }
  if changes_left == 0 { return }

  // Every clash has to be cleared, so starting with the tightest finds a dead end soonest.
  tightest = clashes.min_by(clash => @ways_out(clash).size) else return
  for choice in @ways_out(tightest) {
    slot = choice.slot()
    way_back = slot.way_back_to(@plan)
    choice.apply(edit @plan)
    @watched.push(slot.subject())
    @settled.push(slot)

    @explore(changes_left - 1, edit found)

    @settled.pop()
    @watched.pop()
    for previous in way_back { previous.apply(edit @plan) }
  }
}

fn SwapSearch.ways_out(self, clash: Clash) -> List<Choice> {
  free = clash.slots().filter(slot => not @settled.has(slot) and @may_change(slot.subject()))
  free.flat_map(slot => slot.options(@plan).filter(option => option != slot.chosen_in(@plan)))
}

fn SwapSearch.may_change(self, subject: Subject) -> Bool {
  not @plan.is_held(subject) and @spared != @plan.set_of(subject)
}
