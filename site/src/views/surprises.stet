// The buttons for things that happen during the day.
import icons { Icon }
import ../state

pub view Surprises() {
  <div class="row surprises">
    <button id="socket-check" on.click={state.open_socket_check()}>
      <Icon name={icons.zap_off}/>
      if state.plan.dead.is_empty() {
        "Dead socket"
      } else {
        "Dead: {state.plan.dead.map(socket => "{socket}").join(", ")}"
      }
    </button>
  </div>
}
