// The screen where she enters her day.
import icons { Icon }
import ./ids
import ./lineup_form { LineupButton }
import ../dialogs
import ../rules/bands { SetIndex, most_bands }
import ../state
import ../words/faults { timetable_fault }
import ../words/names { clock, listed }

pub view BandList() {
  live is_full = state.bands.size == most_bands

  <section class="pile" aria-label="Bands">
    <ol class="pile">
      for set in state.plan.sets() { <BandRow set={set}/> }
    </ol>
    <div class="row">
      <button class="primary" disabled={@is_full} on.click={dialogs.open(:new_band)}>
        <Icon name={icons.plus}/>"Add a band"
      </button>
      if @is_full { <p>{timetable_fault(state.bands, :day_is_full)}</p> }
      <button class="outlined end" on.click={dialogs.open(:new_day)}>
        <Icon name={icons.sunrise}/>"New day"
      </button>
    </div>
  </section>
}

view BandRow(set: SetIndex) {
  live band = state.bands[set]
  live players = state.plan.names_in(set).map(entry => copy entry.1)
  live is_finished = state.plan.is_finished(set)

  <li id={ids.band_row(set)} class="band" class.finished={@is_finished} tabindex="-1">
    <div class="hours">
      <b>"{clock(@band.starts)} to {clock(@band.ends)}"</b>
      " "
      <small>
        if @is_finished { "Finished" } else { "{state.plan.gap_seconds(set) / 60} min gap before" }
      </small>
    </div>
    <div class="who">
      <h3>{@band.name}</h3>
      <p>
        if @players.is_empty() { "No players yet" } else { {listed(@players)} }
      </p>
    </div>
    <div class="row">
      <LineupButton set={set}/>
      <button
        class="outlined"
        aria-label="Name and times of {@band.name}"
        disabled={@is_finished}
        on.click={dialogs.open(:band(set))}
      >
        <Icon name={icons.clock}/>"Name and times"
      </button>
      <button
        class="outlined"
        aria-label="Cancel {@band.name}"
        disabled={@is_finished}
        on.click={dialogs.preview(:cancel(set))}
      >
        <Icon name={icons.calendar_x}/>"Cancel"
      </button>
    </div>
  </li>
}
