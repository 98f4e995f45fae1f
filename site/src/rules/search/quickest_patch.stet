// Patches a whole band. Of the patches that change the fewest choices, it looks for the one that
// runs least late, and then for the quickest.
import ./estimate { Estimate, Seconds }
import ./fewest_changes { Fitting }
import ./ranking { cost_so_far }
import ./short_swaps { mend }
import ./shortage { Need, shortage }
import ../choice { Choice, Slot }
import ../gear { gear_for }
import ../patch { Plug }
import ../plan { Part, Plan }
import ../show { Cost, Show }
import ../stage { ends_bank, has_power, sockets }

// A large lineup has too many patches to compare in a second, so once the search has one, it stops
// after this many steps. It tries the likeliest first.
const most_steps = 1200
const steps_to_time_a_day = 10

pub fn quickest_patch(show: Show, fitting: Fitting) -> Plan {
  var search = PatchSearch(show, fitting)
  picks = fitting.parts().map(((part, is_rigged)) => picks_for(part, is_rigged, search.estimate))
  var drafts = fitting.smallest_swaps().map(freed => Draft(fitting, freed, picks))
  drafts.sort_by(draft => search.least_cost(draft))
  for at, draft in drafts {
    // The first swap mustn't use up all the steps.
    search.last_step = search.steps + (most_steps - search.steps) / min(4, drafts.size - at)
    search.explore(draft)
  }

  (plan, _) = search.best else panic("the band fits")
  plan
}

data Pick { plug: Plug, seconds: Seconds }

// Every way to patch an input, the quickest first.
fn picks_for(part: Part, is_rigged: Bool, estimate: Estimate) -> List<Pick> {
  var picks = List<Pick>()
  for gear in gear_for(part.source) {
    for socket in sockets {
      if gear.needs_power and not has_power(socket) { continue }
      if part.source.is_stereo() and ends_bank(socket) { continue }
      plug = Plug { gear, socket, source: part.source, spot: part.spot }
      picks.push(Pick { plug, seconds: estimate.for_plug(plug, is_rigged) })
    }
  }

  picks.sorted_by(pick => pick.seconds.total())
}

// A patch that's partly chosen. `open` has the picks that are left for each need that has none yet.
type Draft {
  needs: List<Need>,
  plugs: List<Plug?>,
  open: List<(Size, List<Pick>)>,
  seconds: Seconds = Seconds {},
  // The inputs whose rigging is in the way.
  rigged: List<Size>,
}

fn Draft.new(fitting: Fitting, freed: [Slot], picks: [List<Pick>]) -> Draft {
  needs = fitting.needs(freed)
  open = List.filled_by(
    needs.size,
    at => (
      Size(at),
      picks[at].filter(pick => {
        needs[at].gear.has(pick.plug.gear)
          and (needs[at].socket is none or needs[at].socket == pick.plug.socket)
          and not fitting.plan.dead.any(socket => pick.plug.uses(socket))
      }),
    ),
  )
  rigged = freed.filter_map(slot => if slot is :rigging(at) { some(at) } else { none })

  var draft = Draft { plugs: List<Plug?>.filled(needs.size, none), needs, open, rigged }
  while draft.open.first_where(entry => entry.1.size == 1) is some((at, only)) {
    draft = draft.with_pick(at, only[0])
  }

  draft
}

fn Draft.with_pick(self, at: Size, pick: Pick) -> Draft {
  var needs = copy @needs, plugs = copy @plugs
  plugs[at] = pick.plug
  needs[at] = Need { source: pick.plug.source, gear: [pick.plug.gear], socket: pick.plug.socket }
  var open = List<(Size, List<Pick>)>()
  for (other, picks) in @open {
    if other != at {
      open.push((other, picks.filter(rival => rival.plug.fits_beside(pick.plug))))
    }
  }

  Draft { needs, plugs, open, seconds: @seconds.plus(pick.seconds), rigged: copy @rigged }
}

type PatchSearch {
  show: read Show,
  fitting: read Fitting,
  estimate: Estimate,
  // What each of the fitting's ways to give out the mixes adds.
  wedges: List<Seconds>,
  best: (Plan, Cost)? = none,
  steps: Int = 0,
  last_step: Int = 0,
}

fn PatchSearch.new(show: Show, fitting: Fitting) -> PatchSearch {
  estimate = Estimate(show, fitting.set)
  wedges = fitting.mixes.map(feeds => estimate.for_wedges(feeds))
  PatchSearch { show, fitting, estimate, wedges }
}

// No patch that's made from this draft costs less, unless it changes another set.
fn PatchSearch.least_cost(self, draft: Draft) -> Cost {
  var least = draft.seconds, total = draft.seconds.total()
  for options in draft.open.map(entry => entry.1.map(pick => pick.seconds)) + [copy @wedges] {
    before = options.map(seconds => seconds.before).min() else 0
    after = options.map(seconds => seconds.after).min() else 0
    least = least.plus(Seconds { before, after })
    total += options.map(seconds => seconds.total()).min() else 0
  }

  @estimate.cost(least, total)
}

fn PatchSearch.is_spent(self) -> Bool { @best is not none and @steps >= @last_step }

fn PatchSearch.explore(edit self, draft: Draft) {
  if @is_spent() { return }
  @steps += 1
  if draft.rigged.is_empty() and @best is some((_, cost)) and @least_cost(draft) >= cost { return }

  // Since this is exact, the first patch is found without ever going back more than a step.
  if shortage(draft.needs, @fitting.plan.dead) is not none { return }

  // Whoever can save the most goes first, so that nobody else takes their gear or socket.
  (at, picks) = draft.open.min_by(entry => entry.1[0].seconds.total()) else return @weigh(draft)
  for pick in picks {
    if @is_spent() { return }
    @explore(draft.with_pick(at, pick))
  }
}

fn PatchSearch.weigh(edit self, draft: Draft) {
  costs = @wedges.map(wedges => {
    sum = draft.seconds.plus(wedges)
    @estimate.cost(sum, sum.total())
  })

  way = costs.find(costs.min() else panic("the mixes fit")) else panic("that's one of them")
  plugs = draft.plugs.map(plug => plug else panic("every need has been met"))
  var plan = @fitting.plan_with(plugs, @fitting.mixes[way])

  // Setting up in the gap clears any rigging that's in the way, but other gear may be quicker.
  for at in draft.rigged { plan.inputs[at].is_rigged = false }
  own = plan.inputs_where(input => input.set == @fitting.set)
  pinned = own.flat_map(at => [Slot.gear(at), :socket(at)])
  var cost = @time(plan)
  for at in draft.rigged {
    rigged = Choice.rigging(at, true).applied_to(copy plan)
    for other in mend(@show, [rigged], :input(at), pinned, most: 1) {
      other_cost = @time(other)
      if other_cost <= cost { (plan, cost) = (copy other, other_cost) }
    }
  }

  if @best is some((_, least)) and least <= cost { return }
  @best = (plan, cost)
}

fn PatchSearch.time(edit self, plan: Plan) -> Cost {
  @steps += steps_to_time_a_day
  cost_so_far(@show, plan) else panic("every clash has been cleared")
}
