// The main screen: how to get from the band before to this one.
import icons { Icon }
import widgets/toasts
import ./ids
import ./cards { LeftOutCard, Standing, StayingCard, StepCard, Strays }
import ./rigging { Rigging }
import ../dialogs
import ../rules/bands { SetIndex }
import ../rules/timing { line_check_seconds }
import ../state
import ../words/names { clock, duration }

pub view Changeover(set: SetIndex) {
  live account = state.show.account_toward(set)
  live done = @account.progress.done.size
  live steps = state.show.steps(set)
  live all_cards = @steps.map(step => step.card)

  fn standing(at: Size) -> Standing {
    if state.plan.is_finished(set) { return :done }
    if state.show.present_set() != set { return :later }
    if at > @done {
      return if state.show.can_tick(@all_cards[at]) { :ready } else { :waiting }
    }

    if at == @done { return :next }
    if at + 1 == @done and not state.show.is_just_announced() { :just_done } else { :done }
  }

  <section class="pile" aria-label="Cards">
    <StayingCard plugs={state.show.untouched(set)}/>
    <LeftOutCard set={set}/>
    <ol class="pile">
      for at, step in @steps key at {
        <StepCard
          set={set}
          step={step}
          names={copy @account.names.get(at) else state.plan.names_in(set)}
          start={@account.progress.start}
          earlier={@all_cards[..at]}
          standing={standing(at)}
        />
      }
    </ol>
    <LastCard set={set} cards_left={@steps.size - @done}/>
  </section>
}

view LastCard(set: SetIndex, cards_left: Int) {
  live band = state.bands[set]

  <section
    class="panel"
    id={if cards_left == 0 { ids.next_card } else { "last-card" }}
    tabindex="-1"
  >
    if state.plan.is_finished(set) {
      <h3>"{@band.name} have played"</h3>
      <p>"Their patch is history now, and no repair will touch it."</p>
      if set + 1 == state.plan.finished {
        <button on.click={reopen(set)}>"Reopen this set"</button>
      }
    } else {
      <h3>"Line check, then music"</h3>
      <Strays set={set}/>
      <Rigging set={set} gone="Going backstage now, to be rigged"/>
      <p>
        "Allow {duration(line_check_seconds)}. {@band.name} play from {clock(@band.starts)} to {clock(@band.ends)}."
      </p>
      if state.show.present_set() == set {
        <p>"When they come off, finish the set to get the next cards."</p>
        <div class="row">
          if state.show.can_announce() {
            <button class="primary" on.click={announce()}>
              <Icon name={icons.music}/>"They’re playing"
            </button>
          }
          if state.show.is_just_announced() {
            <button on.click={unannounce()}>"Not playing yet"</button>
          }
          <button
            class.primary={cards_left == 0 and not state.show.can_announce()}
            on.click={finish(set, cards_left)}
          >
            <Icon name={icons.flag}/>"Finish this set"
          </button>
        </div>
      } else {
        <p>"These cards can be ticked once the sets before are finished."</p>
      }
    }
  </section>
}

// These buttons go away when they're pressed, as a card's do.
fn announce() {
  state.announce()
  Window.focus(ids.next_card)
}

fn unannounce() {
  state.unannounce()
  Window.focus(ids.next_card)
}

action finish(set: SetIndex, cards_left: Int) {
  skip if running

  if cards_left > 0 {
    question = "Finish with {cards_left.with_noun("card", "cards")} not ticked?"
    detail = "The next changeover will start from this band’s whole patch."
    if not await dialogs.confirm(question, detail, "Finish anyway") { return }
  }

  state.finish(set)
  Window.scroll_to(ids.top)
  Window.focus(ids.set_button(state.viewed_set))
}

fn reopen(set: SetIndex) {
  if state.reopen(set) {
    Window.focus(ids.next_card)
  } else {
    toasts.show("This set used a socket that’s dead now. Mark it as working first.", kind: :warning)
  }
}
