// The page's name, and the buttons that take changes back.
import icons { Icon }
import ./ids
import ../dialogs
import ../state

pub view TopBar() {
  <header id={ids.top} class="top-bar">
    <h1><Icon name={icons.cable}/>"Changeover " <small>"Orchard Stage"</small></h1>
    <div class="row">
      <button
        class="icon"
        aria-label="Undo"
        data-tip="Undo"
        disabled={not state.can_undo}
        on.click={state.undo_change()}
      >
        <Icon name={icons.undo_2}/>
      </button>
      <button
        class="icon"
        aria-label="Redo"
        data-tip="Redo"
        disabled={not state.can_redo}
        on.click={state.redo_change()}
      >
        <Icon name={icons.redo_2}/>
      </button>
      <button class="icon" aria-label="Start over" data-tip="Start over" on.click={start_over()}>
        <Icon name={icons.eraser}/>
      </button>
    </div>
  </header>
}

action start_over() {
  skip if running

  detail = "Every band, choice, lock and tick goes back to the sample day that the page first had."
  if await dialogs.confirm("Start over?", detail, "Erase my changes", is_destructive: true) {
    state.start_over()
  }
}
