// The dialogs that take a band's name and times.
import widgets/dialog
import ./ids
import ../dialogs
import ../rules/bands { Band, SetIndex }
import ../rules/timetable { read_band, with_band_added, with_band_changed }
import ../state
import ../words/faults { timetable_fault }
import ../words/names { clock }

data Entry { name: Text = "", starts: Text = "", ends: Text = "" }

fn Entry.of(band: Band) -> Entry {
  Entry { name: band.name, starts: clock(band.starts), ends: clock(band.ends) }
}

fn Entry.band(self) -> Band { read_band(@name, @starts, @ends) }

pub view EditBand(set: SetIndex) {
  var entry = Entry.of(state.bands[set])
  var moves_later = false
  var fault: Text? = none

  fn save() {
    bands = {
      band = Band { ..@entry.band(), style: state.bands[set].style }
      with_band_changed(state.bands, set, band, @moves_later)
    } catch e {
      @fault = timetable_fault(state.bands, e)
      return
    }

    dialogs.close()
    state.set_bands(bands)
  }

  <BandForm
    title="Name and times"
    entry={edit @entry}
    fault={@fault}
    accept="Save"
    on.save={save()}
  >
    if set + 1 < state.bands.size {
      <label>
        <input type="checkbox" checked={edit @moves_later}/>
        "Move every later set by as much as the end moves"
      </label>
    }
  </BandForm>
}

pub view NewBand() {
  var entry = Entry {}
  var fault: Text? = none

  live last = state.bands[state.bands.size - 1]

  fn save() {
    bands = with_band_added(state.bands, @entry.band()) catch e {
      @fault = timetable_fault(state.bands, e)
      return
    }

    dialogs.close()
    state.set_bands(bands)

    // The button that opened this may now be disabled.
    Window.focus(ids.band_row(bands.size - 1))
  }

  <BandForm
    title="Add a band"
    entry={edit @entry}
    fault={@fault}
    accept="Add them"
    on.save={save()}
  >
    <p>"They follow {@last.name}, who end at {clock(@last.ends)}."</p>
  </BandForm>
}

pub view NewDay() {
  var entry = Entry {}
  var fault: Text? = none

  fn save() {
    band = @entry.band() catch e {
      @fault = timetable_fault(state.bands, e)
      return
    }

    dialogs.close()
    state.start_new_day(band)
  }

  <BandForm
    title="Start a new day?"
    entry={edit @entry}
    fault={@fault}
    accept="Replace this day"
    on.save={save()}
  >
    <p>
      "Every band, lock and tick goes, and this band is first, on a bare stage. Dead sockets stay dead."
    </p>
  </BandForm>
}

// A stray tap outside doesn't close it, so it can't lose what she has typed.
view BandForm(title: Str, edit entry: Entry, fault: Text?, accept: Str, children: view(), on.save) {
  <dialog.AlertDialog class="entry-form" aria-label={title} on.close={dialogs.close()}>
    <form novalidate on.submit={on.save()}>
      <h2>{title}</h2>
      <label>"Band’s name" <input autocomplete="off" value={edit @entry.name}/></label>
      <div class="times">
        <label>"Starts" <input type="time" value={edit @entry.starts}/></label>
        <label>"Ends" <input type="time" value={edit @entry.ends}/></label>
      </div>
      children()
      <footer>
        if fault is some(sentence) { <p class="fault" role="alert">{sentence}</p> }
        <button type="button" on.click={dialogs.close()}>"Leave it as it is"</button>
        <button class="primary">{accept}</button>
      </footer>
    </form>
  </dialog.AlertDialog>
}
