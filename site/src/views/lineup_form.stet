// The form in which she enters a band's players and their inputs.
import icons { Icon }
import unicode
import widgets/combobox
import widgets/dialog
import ./ids
import ../dialogs
import ../rules/bands { SetIndex }
import ../rules/gear { Source }
import ../rules/lineup { Lineup, Member }
import ../rules/plan { Part }
import ../rules/requests/fiddler { has_fiddler }
import ../rules/stage { Spot }
import ../state
import ../words/faults { lineup_fault }

const spots = Spot.all.filter(spot => spot != :guest)

pub view LineupButton(set: SetIndex) {
  <button
    id={ids.lineup_button(set)}
    class="outlined"
    aria-label="Lineup of {state.bands[set].name}"
    disabled={state.plan.is_finished(set)}
    on.click={dialogs.open(:lineup(set))}
  >
    <Icon name={icons.users}/>"Lineup"
  </button>
}

// It stays open behind its preview, so a refusal loses nothing that she has entered.
pub view LineupForm(set: SetIndex) {
  var draft = Lineup.of(state.plan, set)
  var has_asked = false

  live title = "Lineup of {state.bands[set].name}"
  live lineup = Lineup {
    ..@draft,
    members: @draft.members.map(member => Member { ..member, name: unicode.trim(member.name) }),
  }

  fn add_player() {
    spot = spots.first_where(spot => @draft.members.all(member => member.spot != spot)) else return
    @draft.members.push(Member { name: "", spot })
    @has_asked = false
    Window.focus("player-{@draft.members.size - 1}")
  }

  fn remove_player(at: Size) {
    @draft.members.remove(at)
    Window.focus("add-player")
  }

  fn ask() {
    @has_asked = true
    if @lineup.fault() is none { dialogs.preview(:line_up(@lineup)) }
  }

  <dialog.AlertDialog class="entry-form roomy-form" aria-label={@title} on.close={dialogs.close()}>
    <form novalidate on.submit={ask()}>
      <h2 tabindex="-1" autofocus>{@title}</h2>
      if @draft.members.is_empty() { <p>"This band has no players yet."</p> }
      for at, _ in @draft.members key at {
        <MemberFields
          set={set}
          at={at}
          member={edit @draft.members[at]}
          on.remove={remove_player(at)}
        />
      }
      if has_fiddler(state.plan, set) { <p>"The fiddler stays on the guest spot."</p> }
      <footer>
        if @has_asked and @lineup.fault() is some(fault) {
          <p class="fault" role="alert">{lineup_fault(@lineup, fault)}</p>
        }
        <button
          id="add-player"
          type="button"
          disabled={@draft.members.size == spots.size}
          on.click={add_player()}
        >
          <Icon name={icons.user_plus}/>"Add a player"
        </button>
        <button type="button" on.click={dialogs.close()}>"Leave it as it is"</button>
        <button class="primary">"Preview"</button>
      </footer>
    </form>
  </dialog.AlertDialog>
}

view MemberFields(set: SetIndex, at: Size, edit member: Member, on.remove) {
  var typed = ""

  live who = "player {at + 1}"
  live offered =
    Source.all.filter(source => source.label.lower_ascii().contains(@typed.lower_ascii()))

  fn option_for(source: Source) -> combobox.Option {
    is_left_out =
      @member.was_at is some(spot) and state.plan.left_out.has(Part { set, spot, source })
    combobox.Option {
      value: source.name,
      label: if is_left_out { "{source.label} (left out)" } else { source.label },
    }
  }

  <div class="member" role="group" aria-label="Player {at + 1}">
    <input
      id="player-{at}"
      aria-label="Name of {@who}"
      placeholder="Name of {@who}"
      autocomplete="off"
      value={edit @member.name}
    />
    <select aria-label="Spot of {@who}" value={edit @member.spot}>
      for spot in spots { <option value={spot.name}>{spot.label}</option> }
    </select>
    <button type="button" class="icon" aria-label="Remove {@who}" on.click={on.remove()}>
      <Icon name={icons.user_minus}/>
    </button>
    <div class="inputs">
      // The list is short enough to tap, so a tablet's keyboard would only cover it.
      <combobox.MultiSelect
        aria-label="Inputs of {@who}"
        placeholder="Add an input"
        inputmode="none"
        chosen={@member.sources.map(source => option_for(source))}
        options={@offered.map(source => option_for(source))}
        on.search={@typed = value}
        on.change={@member.sources = value.filter_map(option => Source.from_name(option.value))}
      />
    </div>
  </div>
}
