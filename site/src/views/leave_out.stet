// Asks which input to do without, when a dead socket leaves a band with no repair.
import icons { Icon }
import ../rules/bands { SetIndex, bands }
import ../rules/plan { Part }
import ../rules/stage { Socket }
import ../state
import ../words/names { input_name, listed, part_name, socket_name }

// `named` has the inputs that she has picked so far.
pub view LeaveOut(set: SetIndex, socket: Socket, named: [Part]) {
  live inputs = state.plan.leaving_out(named).inputs.filter(input => input.set == set)

  fn pick(part: Part) {
    state.preview(:mark_dead(socket, named + [part]))
    Window.focus("preview-title")
  }

  <div class="misfit">
    if not named.is_empty() {
      <p>"Leaving out {listed(named.map(part => part_name(state.plan, part)))} isn’t enough."</p>
    }
    <h3>"{bands[set].name} don’t fit. Which input will you leave out?"</h3>
  </div>
  <div class="tiles">
    for input in @inputs key input.part() {
      <button class="plain tile" class.unavailable={input.is_locked} on.click={pick(input.part())}>
        <strong>{input_name(state.plan, input)}</strong>
        <small>
          "{input.gear.label}, {socket_name(input)} "
          if input.gear.needs_power { <span class="volts">"48V"</span> }
        </small>
        if input.is_locked {
          <span class="reason"><Icon name={icons.lock}/>" Locked"</span>
        }
      </button>
    }
  </div>
}
