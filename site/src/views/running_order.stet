// The sets in a row, each with the changeover that leads up to it.
import icons { Icon }
import ./ids
import ../rules/bands { SetIndex }
import ../state
import ../words/names { clock }

pub view RunningOrder() {
  <nav aria-label="Running order" class.long={state.bands.size > 6}>
    for set in state.plan.sets() { <SetButton set={set}/> }
  </nav>
}

view SetButton(set: SetIndex) {
  live seconds = state.show.seconds(set)
  live is_late = @seconds > state.plan.gap_seconds(set)
  live is_finished = state.plan.is_finished(set)

  <button
    id={ids.set_button(set)}
    class="plain set"
    class.finished={@is_finished}
    aria-pressed={state.viewed_set == set}
    on.click={state.view_set(set)}
  >
    <span class="when">
      {clock(state.bands[set].starts)}
      if state.show.present_set() == set {
        <b class="now">
          if state.show.playing_set() == set { "Playing" } else { "Now" }
        </b>
      }
    </span>
    <strong>{state.bands[set].name}</strong>
    <span class="fit" class.late={@is_late and not @is_finished}>
      if @is_finished {
        <Icon name={icons.check}/>
        "Finished"
      } else {
        <Icon name={if @is_late { icons.triangle_alert } else { icons.timer }}/>
        "{@seconds.ceil_div(60)} of {state.plan.gap_seconds(set) / 60} min"
      }
    </span>
  </button>
}
