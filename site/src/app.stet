// Plans the microphones, sockets and monitor mixes for a day of bands on one small stage.
import widgets/dialog
import widgets/shortcuts
import widgets/tabs
import widgets/toasts
import widgets/tooltips
import ./dialogs
import ./rules/bands { SetIndex }
import ./state
import ./views/band_form { EditBand, NewBand, NewDay }
import ./views/band_list { BandList }
import ./views/changeover { Changeover }
import ./views/lineup_form { LineupForm }
import ./views/overview { Overview }
import ./views/patch { PlayerCards }
import ./views/picker { Picker }
import ./views/preview { Preview }
import ./views/running_order { RunningOrder }
import ./views/sheet { Sheet }
import ./views/socket_check { SocketCheck }
import ./views/surprises { Surprises }
import ./views/top_bar { TopBar }
import ./words/sheets { gear_cells, gear_rows, socket_cells, socket_rows }

// A question that was asked any other way would stay open when another tab changed the day.
claim never uses dialog.confirm except [dialogs.confirm]

table Screen | label: Str {
  cards      | "Cards"
  patch      | "Patch"
  sockets    | "Sockets"
  gear       | "Gear"
  bands      | "Bands"
}

type Command = undo | redo

const commands = [
  shortcuts.Command { id: Command.undo, label: "Undo", keys: "mod+z" },
  shortcuts.Command { id: Command.redo, label: "Redo", keys: "mod+shift+z" },
]

var screen = Screen.cards
var listener = shortcuts.Listener()

fn press(event: KeyEvent) {
  command = @listener.press(event, commands) else return
  match command {
    :undo => state.undo_change()
    :redo => state.redo_change()
  }
}

// The page is always light, since it's read in the sun.
view Page() {
  <div class="light" on.keydown={press(event)}>
    <TopBar/>
    <main>
      <Notices/>
      <RunningOrder/>
      <div class="toolbar">
        <tabs.Tabs
          id="screens"
          aria-label="Screens"
          items={Screen.all}
          selected={@screen}
          on.select={@screen = value}
        >
          view label(item) { {item.label} }
        </tabs.Tabs>
        <Surprises/>
      </div>
      <tabs.Panel id="screens"><OpenScreen set={state.viewed_set}/></tabs.Panel>
    </main>
    match dialogs.shown {
      some(:picker(slot)) => <Picker slot={slot}/>
      some(:socket_check) => <SocketCheck/>
      some(:band(set)) => <EditBand set={set}/>
      some(:lineup(set)) => <LineupForm set={set}/>
      some(:new_band) => <NewBand/>
      some(:new_day) => <NewDay/>
      // ConfirmDialog draws a question.
      some(:question) | none => {}
    }
    if dialogs.previewing is some(request) { <Preview request={request}/> }
    <dialog.ConfirmDialog/>
    <toasts.ToastList/>
    <tooltips.Tooltips/>
  </div>
}

view OpenScreen(set: SetIndex) {
  match @screen {
    :cards => <div class="two-up">
      <Overview set={set} follows_cards={state.show.present_set() == set}/>
      <Changeover set={set}/>
    </div>
    :patch => <div class="two-up">
      <Overview set={set} follows_cards={false}/>
      <PlayerCards set={set}/>
    </div>
    :sockets => <Sheet
      title="What each socket carries"
      row_label="Socket"
      rows={socket_rows()}
      cells={socket_cells(state.show.day)}
    />
    :gear => <Sheet
      title="Where everything is"
      row_label="Gear"
      rows={gear_rows()}
      cells={gear_cells(state.show)}
    />
    :bands => <BandList/>
  }
}

view Notices() {
  if state.is_save_unreadable {
    <p class="notice" role="alert">
      "The day that was saved here couldn’t be read, so this is a fresh one."
    </p>
  }
  if state.show.present_set() is none {
    <p class="notice" role="status">
      <b>"That’s the day. "</b>"Every band has played, and the cables can be coiled."
    </p>
  }
}
