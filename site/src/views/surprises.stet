// The buttons for things that happen during the day.
import icons { Icon }
import ./ids
import ../dialogs
import ../rules/requests/drums { are_drums_locked, drums_to_come }
import ../rules/requests/fiddler { has_fiddler }
import ../state

pub view Surprises() {
  live set = state.viewed_set
  live is_finished = state.plan.is_finished(@set)
  live is_fiddling = has_fiddler(state.plan, @set)
  live has_locked_drums = are_drums_locked(state.plan)

  fn toggle_drums() {
    if @has_locked_drums {
      state.set_locks(drums_to_come(state.plan), false)
    } else {
      dialogs.preview(:repair(:lock_drums(@set)))
    }
  }

  <div class="row surprises">
    <button disabled={@is_finished} on.click={dialogs.preview(:repair(:save_time(@set)))}>
      <Icon name={icons.timer}/>"Save time"
    </button>
    // One button does both, so that it keeps the focus.
    <button
      disabled={(@is_finished and not @has_locked_drums) or drums_to_come(state.plan).is_empty()}
      on.click={toggle_drums()}
    >
      <Icon name={if @has_locked_drums { icons.lock } else { icons.drum }}/>
      if @has_locked_drums { "Unlock drums" } else { "Lock drums" }
    </button>
    <button
      disabled={@is_finished}
      on.click={dialogs.preview(
        :repair(if @is_fiddling { :remove_fiddler(@set) } else { :add_fiddler(@set) })
      )}
    >
      <Icon name={if @is_fiddling { icons.user_minus } else { icons.user_plus }}/>
      if @is_fiddling { "Remove fiddler" } else { "Add fiddler" }
    </button>
    <button id={ids.socket_check} on.click={dialogs.open(:socket_check)}>
      <Icon name={icons.zap_off}/>
      if state.plan.dead.is_empty() {
        "Dead socket"
      } else {
        "Dead: {state.plan.dead.map(socket => "{socket}").join(", ")}"
      }
    </button>
  </div>
}
