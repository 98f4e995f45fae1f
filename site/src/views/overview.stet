// The left half of a set's screens: its changeover's time, and the stage.
import ./rigging { Rigging }
import ./stage_drawing { StageDrawing }
import ./time_meter { TimeMeter }
import ../rules/bands { SetIndex }
import ../rules/cables { Fate, cables_at_end, cables_under_way }
import ../rules/patch { Patch }
import ../state
import ../words/names { clock }

// With `follows_cards`, the stage is drawn as it is now. Otherwise it's drawn as it's planned.
pub view Overview(set: SetIndex, follows_cards: Bool) {
  live progress = state.show.account_toward(set).progress
  live patch = Patch.of(state.show.day, set)
  live steps = state.show.steps(set)
  live cables = if follows_cards {
    cables_under_way(@progress.stage, @patch, @steps.get(@progress.done.size)?.card)
  } else {
    cables_at_end(@progress.start, @patch)
  }

  live feeds = if follows_cards { @progress.stage.feeds } else { @patch.feeds }

  <section class="overview">
    <hgroup>
      <h2>
        "{if set == 0 { "Bare stage" } else { state.bands[set - 1].name }} → {state.bands[set].name}"
      </h2>
      <p>"{clock(state.plan.gap_starts(set))} to {clock(state.bands[set].starts)}"</p>
    </hgroup>
    <TimeMeter set={set} steps={@steps} done={@progress.done.size}/>
    <StageDrawing plan={state.show.day_during(set).plan} set={set} cables={@cables} feeds={@feeds}>
      <p class="legend">
        <b>
          if follows_cards { "The stage now" } else { "As planned" }
        </b>
        for fate in Fate.all { <span class={fate.tone}>{fate.label}</span> }
      </p>
      <Rigging set={set} gone="Backstage during the set,"/>
    </StageDrawing>
  </section>
}
