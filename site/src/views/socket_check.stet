// A dialog in which to mark a socket as dead, or as working again.
import widgets/dialog
import ./power_badge { PowerBadge }
import ../dialogs
import ../rules/stage { Socket, has_power, sockets }
import ../state

pub view SocketCheck() {
  <dialog.Dialog class="roomy" aria-label="Dead sockets" on.close={dialogs.close()}>
    <h2>"Which socket has died?"</h2>
    <p>"You’ll see the repair before anything changes."</p>
    <div class="tiles banks">
      for socket in sockets { <SocketTile socket={socket}/> }
    </div>
    <footer><button on.click={dialogs.close()}>"Close"</button></footer>
  </dialog.Dialog>
}

view SocketTile(socket: Socket) {
  live is_dead = state.plan.dead.has(socket)
  live users =
    state.plan.inputs.count(input => input.uses(socket) and not state.plan.is_finished(input.set))

  <button
    class="plain tile"
    class.unavailable={@is_dead}
    on.click={dialogs.preview(
      :repair(if @is_dead { :mark_working(socket) } else { :mark_dead(socket, []) })
    )}
  >
    <span>
      <strong>{socket}</strong> if has_power(socket) { <PowerBadge/> }
    </span>
    if @is_dead {
      <span class="reason">"Dead. Tap if it works again."</span>
    } else {
      <small>
        if @users == 0 { "Spare" } else { "In {@users.with_noun("set", "sets")}" }
      </small>
    }
  </button>
}
