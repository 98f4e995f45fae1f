// The cards of a changeover.
import icons { Icon }
import ./ids
import ../rules/bands { SetIndex }
import ../rules/patch { Card, Patch, Plug }
import ../rules/plan { Names }
import ../rules/timing { seconds_for }
import ../rules/trail { Step }
import ../state
import ../words/cards { card_detail, card_title, stray_detail, waiting_detail }
import ../words/names { duration, part_names, socket_numbers }

// The next card can be ticked, and so can one that's ready, but one that's waiting has a cable in
// its way. Only the card that was just done can be taken back. `later` is for a set that's to come.
pub type Standing = done | just_done | next | ready | waiting | later

pub view StayingCard(plugs: [Plug]) {
  <section class="staying" aria-label="Stays plugged in">
    <h3><Icon name={icons.hand}/>"Stays as it is"</h3>
    if plugs.is_empty() { <p>"Nothing stays this time."</p> }
    <ul>
      for plug in plugs key plug.socket {
        <li>
          <SocketBadge plug={plug}/>
          <span><strong>{plug.gear.label}</strong> " " <small>{plug.source.label}</small></span>
        </li>
      }
    </ul>
  </section>
}

pub view LeftOutCard(set: SetIndex) {
  live parts = state.plan.left_out.filter(part => part.set == set)

  if not @parts.is_empty() {
    <section class="left-out" aria-label="Left out">
      <h3><Icon name={icons.mic_off}/>"Left out"</h3>
      <p>{part_names(state.plan, @parts)}</p>
    </section>
  }
}

pub view StepCard(
  set: SetIndex,
  step: Step,
  names: Names,
  start: Patch,
  earlier: [Card],
  standing: Standing,
) {
  live title = card_title(step.card, start, earlier)

  <li
    class="step {tone(step.card)} {standing.name}"
    aria-current={if standing == :next { "step" } else { "false" }}
  >
    <div class="where"><Badges card={step.card}/></div>
    <div class="what">
      <h3>{@title}</h3>
      <p>{card_detail(step, names, set > state.plan.finished)}</p>
      if standing == :waiting {
        <b class="wait">
          {waiting_detail(state.show.present.progress.stage.in_the_way_of(step.card))}
        </b>
      }
    </div>
    <div class="act">
      <span class="time">{duration(seconds_for(step))}</span>
      match standing {
        :next => <button id={ids.next_card} class="primary" on.click={tick(step.card)}>
          "Done"
        </button>
        // With the key, a card that slides into this place gets a new button, which ignores the
        // second half of a double tap.
        :ready => <button key={step.card} aria-label="Done: {@title}" on.click={tick(step.card)}>
          "Done"
        </button>
        :just_done => <button on.click={untick(step.card)}>"Not done"</button>
        :done => <Icon name={icons.check}/>
        :waiting | :later => {}
      }
    </div>
  </li>
}

pub view Strays(set: SetIndex) {
  for (gear, place) in state.show.strays(set) key gear {
    <p class="stray"><b>{stray_detail(gear, place)}</b></p>
  }
}

// The button that was pressed goes away, so the focus is passed to the one that's wanted next.
fn tick(card: Card) {
  state.tick(card)
  Window.focus(ids.next_card)
}

fn untick(card: Card) {
  state.untick(card)
  Window.focus(ids.next_card)
}

pub table tone(card: Card) -> Literal {
  :unplug(_)  => "comes-out"
  :move(_, _) => "moves"
  :plug_in(_) => "goes-in"
  :turn(_, _) => "monitor"
}

view Badges(card: Card) {
  match card {
    :unplug(plug) | :plug_in(plug) => <SocketBadge plug={plug}/>
    :move(from, to) => {
      if from.socket != to.socket {
        <SocketBadge plug={from} is_vacated={true}/>
        <span class="arrow">"→"</span>
      }
      <SocketBadge plug={to}/>
    }
    :turn(mix, _) => <b class="wedge">{mix.label}</b>
  }
}

view SocketBadge(plug: Plug, is_vacated: Bool = false) {
  live numbers = socket_numbers(plug.source, plug.socket)

  <b class="jack" class.vacated={is_vacated} role="img" aria-label="Socket {@numbers}">
    {@numbers}
  </b>
}
