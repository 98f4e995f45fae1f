// A dialog with every option for one slot. Those that are unavailable say why.
import widgets/dialog
import ./accepting { choose }
import ./power_badge { PowerBadge }
import ../dialogs
import ../rules/choice { Choice, Slot }
import ../rules/clashes { clashes_with }
import ../rules/stage { has_power }
import ../state
import ../words/names { duration, subject_name }
import ../words/reasons { brief_reason }

pub view Picker(slot: Slot) {
  live title = "{slot_noun(slot)} for {subject_name(state.plan, slot.subject())}"
  live seconds = state.show.cost().seconds

  <dialog.Dialog class="roomy" aria-label={@title} on.close={dialogs.close()}>
    <h2>{@title}</h2>
    <p>"Striped choices are unavailable. Tap one to see what would free it."</p>
    <div class="tiles" class.banks={slot is :socket(_)}>
      for at, option in slot.options(state.plan) key at {
        <Tile option={option} seconds_now={@seconds}/>
      }
    </div>
    <footer><button on.click={dialogs.close()}>"Close"</button></footer>
  </dialog.Dialog>
}

table slot_noun(slot: Slot) -> Str {
  :gear(_)    => "Mic or direct box"
  :socket(_)  => "Socket"
  :rigging(_) => "Rigging"
  :mix(_)     => "Mix"
}

view Tile(option: Choice, seconds_now: Int) {
  live is_chosen = option.slot().chosen_in(state.plan) == option
  live tried = option.applied_to(state.plan)
  live clashes = clashes_with(state.plan, option)

  <button
    class="plain tile"
    class.unavailable={not @clashes.is_empty()}
    aria-pressed={@is_chosen}
    autofocus={@is_chosen}
    on.click={choose(option)}
  >
    <TileTitle option={option}/>
    for at, clash in @clashes key at {
      <span class="reason">{brief_reason(state.show, @tried, clash)}</span>
    }
    if @is_chosen {
      <span class="effect">"Chosen"</span>
    } else if state.show.with_choice(option) is some(revised) {
      extra = revised.cost().seconds - seconds_now
      <span class="effect" class.saves={extra < 0}>{effect(extra)}</span>
    }
  </button>
}

view TileTitle(option: Choice) {
  match option {
    :gear(_, gear) => {
      <span>
        <strong>{gear.label}</strong> if gear.needs_power { <PowerBadge/> }
      </span>
      <small>{gear.kind.label}</small>
    }
    :socket(_, socket) => <span>
      <strong>{socket}</strong> if has_power(socket) { <PowerBadge/> }
    </span>
    :rigging(_, is_rigged) => <strong>
      if is_rigged { "Backstage" } else { "In the gap" }
    </strong>
    :mix(_, mix) => {
      <strong>{mix.label}</strong>
      <small>{mix.wedge}</small>
    }
  }
}

// What an option would do to the rest of the day's changeovers, taken together.
fn effect(extra_seconds: Int) -> Text {
  if extra_seconds == 0 { return "Same time" }
  if extra_seconds > 0 {
    "Adds {duration(extra_seconds)}"
  } else {
    "Saves {duration(-extra_seconds)}"
  }
}
