// Asks which input to do without, when a dead socket leaves a band with no repair.
import icons { Icon }
import ./power_badge { PowerBadge }
import ../rules/bands { SetIndex }
import ../rules/plan { Part }
import ../state
import ../words/names { input_name, part_names, socket_name }

// `named` has the inputs that she has picked so far.
pub view LeaveOut(set: SetIndex, named: [Part], on.pick: Part) {
  live inputs = state.plan.leaving_out(named).inputs.filter(input => input.set == set)

  <div class="misfit">
    if not named.is_empty() {
      <p>"Leaving out {part_names(state.plan, named)} isn’t enough."</p>
    }
    <h3>"{state.bands[set].name} don’t fit. Which input will you leave out?"</h3>
  </div>
  <div class="tiles">
    for input in @inputs key input.part() {
      <button
        class="plain tile"
        class.unavailable={input.is_locked}
        on.click={on.pick(input.part())}
      >
        <strong>{input_name(state.plan, input)}</strong>
        <small>
          "{input.gear.label}, {socket_name(input)} "
          if input.gear.needs_power { <PowerBadge/> }
        </small>
        if input.is_locked {
          <span class="reason"><Icon name={icons.lock}/>" Locked"</span>
        }
      </button>
    }
  </div>
}
