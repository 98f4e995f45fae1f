// Makes the change that she has chosen or previewed, and leaves the focus where she'll want it.
import ./ids
import ../dialogs
import ../rules/choice { Choice }
import ../rules/plan { Plan, Subject }
import ../rules/requests/request { Request }
import ../state

// An available choice is made at once, and any other opens a preview of its swap.
pub fn choose(choice: Choice) {
  request = Request.repair(:choose(choice))
  if state.show.with_choice(choice) is some(outcome) {
    accept(request, outcome.day.plan)
  } else {
    dialogs.preview(request)
  }
}

pub fn accept(request: Request, proposal: Plan, lifted: [Subject] = []) {
  if focus_after(request, proposal) is some(id) { Window.focus(id) }
  dialogs.close_all()
  state.accept(request, proposal, lifted)
}

// The browser gives the focus back to the button that opened a dialog, but not when two dialogs
// close together, or when that button has gone.
fn focus_after(request: Request, proposal: Plan) -> HtmlName? {
  match request {
    :repair(:choose(:rigging(_, _))) => none
    :repair(:choose(choice)) => ids.slot_button(choice.slot())
    :repair(:mark_dead(_, _) | :mark_working(_)) => ids.socket_check
    // An input that's put back comes last in the plan.
    :repair(:put_back(_)) => ids.slot_button(:gear(proposal.inputs.size - 1))
    :repair(:lock_drums(_) | :add_fiddler(_) | :remove_fiddler(_) | :save_time(_)) => none
    :cancel(set) => ids.band_row(min(set, proposal.bands.size - 1))
    :line_up(lineup) => ids.lineup_button(lineup.set)
  }
}
