// Plans the microphones, sockets and monitor mixes for a day of bands on one small stage.
import icons { Icon }
import widgets/dialog
import widgets/tabs
import widgets/toasts
import widgets/tooltips
import ./rules/bands { SetIndex }
import ./state
import ./views/changeover { Changeover }
import ./views/overview { Overview }
import ./views/patch { PlayerCards }
import ./views/picker { Picker }
import ./views/preview { Preview }
import ./views/running_order { RunningOrder }
import ./views/sheet { Sheet }
import ./views/socket_check { SocketCheck }
import ./views/surprises { Surprises }
import ./words/sheets { gear_cells, gear_rows, socket_cells, socket_rows }

table Screen | label: Str {
  cards      | "Cards"
  patch      | "Patch"
  sockets    | "Sockets"
  gear       | "Gear"
}

var screen = Screen.cards

// The page is always light, since it's read in the sun.
view Page() {
  <div class="light">
    <TopBar/>
    <main>
      <RunningOrder/>
      <div class="toolbar">
        <tabs.Tabs
          id="screens"
          aria-label="Screens"
          items={Screen.all}
          selected={@screen}
          on.select={@screen = value}
        >
          view label(item) { {item.label} }
        </tabs.Tabs>
        <Surprises/>
      </div>
      <tabs.Panel id="screens"><OpenScreen set={state.viewed_set}/></tabs.Panel>
    </main>
    if state.picking is some(slot) { <Picker slot={slot}/> }
    if state.is_checking_sockets { <SocketCheck/> }
    if state.previewing is some(request) { <Preview request={request}/> }
    <dialog.ConfirmDialog/>
    <toasts.ToastList/>
    <tooltips.Tooltips/>
  </div>
}

view OpenScreen(set: SetIndex) {
  match @screen {
    :cards => <div class="two-up">
      <Overview set={set} follows_cards={state.show.present_set() == set}/>
      <Changeover set={set}/>
    </div>
    :patch => <div class="two-up">
      <Overview set={set} follows_cards={false}/>
      <PlayerCards set={set}/>
    </div>
    :sockets => <Sheet
      title="What each socket carries"
      row_label="Socket"
      rows={socket_rows()}
      cells={socket_cells(state.show.day)}
    />
    :gear => <Sheet
      title="Where everything is"
      row_label="Gear"
      rows={gear_rows()}
      cells={gear_cells(state.show.day)}
    />
  }
}

view TopBar() {
  <header id="top" class="top-bar">
    <h1><Icon name={icons.cable}/>"Changeover " <small>"Orchard Stage"</small></h1>
    <div class="row">
      <button
        class="icon"
        aria-label="Undo"
        data-tip="Undo"
        disabled={not state.can_undo}
        on.click={state.undo_change()}
      >
        <Icon name={icons.undo_2}/>
      </button>
      <button
        class="icon"
        aria-label="Redo"
        data-tip="Redo"
        disabled={not state.can_redo}
        on.click={state.redo_change()}
      >
        <Icon name={icons.redo_2}/>
      </button>
      <button class="icon" aria-label="Start over" data-tip="Start over" on.click={start_over()}>
        <Icon name={icons.eraser}/>
      </button>
    </div>
  </header>
}

action start_over() {
  skip if running

  detail = "Every choice, lock and tick goes back to how it was when you first opened the page."
  if await dialog.confirm(
    "Start over?",
    detail: detail,
    accept: "Erase my changes",
    is_destructive: true,
  ) {
    state.start_over()
  }
}
