// The screen where each player's gear, socket and mix are chosen.
import icons { Icon }
import ./accepting { choose }
import ./ids
import ./lineup_form { LineupButton }
import ./power_badge { PowerBadge }
import ../dialogs
import ../rules/bands { SetIndex }
import ../rules/plan { Input, Part, Player, Subject }
import ../state
import ../words/names { input_name, part_name, socket_numbers }

pub view PlayerCards(set: SetIndex) {
  <section class="pile" aria-label="Players">
    <div class="intro">
      <h2>"{state.bands[set].name} " <small>{state.bands[set].style}</small></h2>
      <LineupButton set={set}/>
      if state.plan.is_finished(set) {
        <p>"This set is finished, so its choices can’t change."</p>
      } else if state.plan.names_in(set).is_empty() {
        <p>"This band has no players yet. Tap Lineup to enter them."</p>
      } else {
        <p>
          "Tap a mic, a socket or a mix to change it. Gear that’s rigged backstage goes on sooner, but the band before can’t use it."
        </p>
      }
    </div>
    for at, player in state.plan.players key (player.set, player.spot) {
      if player.set == set { <PlayerCard at={at} player={player}/> }
    }
  </section>
}

view PlayerCard(at: Size, player: Player) {
  // One that's put back goes at the end of the plan, but keeps its place on the card.
  live inputs = state.plan
    .inputs_where(input => player.plays(input))
    .sorted_by(input_at => Int(state.plan.inputs[input_at].source))

  <fieldset class="player" aria-label={player.name} disabled={state.plan.is_finished(player.set)}>
    <div class="line">
      <h3>"{player.name} " <small>{player.spot.label}</small></h3>
      <button
        id={ids.slot_button(:mix(at))}
        class="mix"
        aria-label="{player.name}’s monitor: {player.mix.label}"
        disabled={player.is_locked}
        on.click={dialogs.open(:picker(:mix(at)))}
      >
        <Icon name={icons.speaker}/>{player.mix.label}
      </button>
      <LockButton
        subject={:player(at)}
        name="{player.name}’s monitor"
        is_locked={player.is_locked}
      />
    </div>
    for input_at in @inputs key state.plan.inputs[input_at].source {
      <InputRow at={input_at} input={state.plan.inputs[input_at]}/>
    }
    for part in state.plan.left_out key part {
      if part.set == player.set and part.spot == player.spot { <LeftOutRow part={part}/> }
    }
  </fieldset>
}

view LeftOutRow(part: Part) {
  <div class="line left-out">
    <div class="source"><span>{part.source.label}</span> <b>"Left out"</b></div>
    <button
      aria-label="Put back {part_name(state.plan, part)}"
      on.click={dialogs.preview(:repair(:put_back(part)))}
    >
      "Put back"
    </button>
  </div>
}

view InputRow(at: Size, input: Input) {
  live name = input_name(state.plan, input)
  live numbers = socket_numbers(input.source, input.socket)

  <div class="line">
    <div class="source">
      <span>{input.source.label}</span>
      // The house kit never leaves the stage, so its mics can't be rigged behind it.
      if not input.source.is_drum() {
        <button
          class="rig"
          aria-label="Rig backstage: {@name}"
          aria-pressed={input.is_rigged}
          disabled={input.is_locked}
          on.click={choose(:rigging(at, not input.is_rigged))}
        >
          <Icon name={if input.is_rigged { icons.square_check } else { icons.square }}/>
          "Rig backstage"
        </button>
      }
    </div>
    <button
      id={ids.slot_button(:gear(at))}
      class="gear"
      aria-label="{@name}: {input.gear.label}"
      disabled={input.is_locked}
      on.click={dialogs.open(:picker(:gear(at)))}
    >
      {input.gear.label}
      if input.gear.needs_power { <PowerBadge/> }
    </button>
    <button
      id={ids.slot_button(:socket(at))}
      class="sockets"
      aria-label="{@name}: socket {@numbers}"
      disabled={input.is_locked}
      on.click={dialogs.open(:picker(:socket(at)))}
    >
      {@numbers}
    </button>
    <LockButton subject={:input(at)} name={@name} is_locked={input.is_locked}/>
  </div>
}

view LockButton(subject: Subject, name: Str, is_locked: Bool) {
  <button
    class="icon lock"
    aria-label="Lock {name}"
    aria-pressed={is_locked}
    data-tip="No swap or repair changes what’s locked"
    on.click={state.set_locks([subject], not is_locked)}
  >
    <Icon name={if is_locked { icons.lock } else { icons.lock_open }}/>
  </button>
}
