// A changeover's estimate against its gap, as a bar with a piece for each card.
import ./cards { tone }
import ../rules/bands { SetIndex }
import ../rules/timing { line_check_seconds, seconds_for, total_seconds }
import ../rules/trail { Step }
import ../state
import ../words/names { duration }

pub view TimeMeter(set: SetIndex, steps: [Step], done: Size) {
  live total = total_seconds(steps)
  live gap = state.plan.gap_seconds(set)
  live percent_per_second = 100.0 / F64(max(@total, @gap))

  <div class="meter">
    <p>
      <span class="estimate">
        <strong>{duration(@total)}</strong> " of the {duration(@gap)} gap"
      </span>
      <b class="verdict" class.late={@total > @gap}>{verdict(@gap - @total)}</b>
    </p>
    <div class="bar" aria-hidden="true">
      for at, step in steps key at {
        <i
          class={tone(step.card)}
          class.spent={at < done}
          style.width="{F64(seconds_for(step)) * @percent_per_second}%"
        ></i>
      }
      <i class="line-check" style.width="{F64(line_check_seconds) * @percent_per_second}%">
        // In a long gap, its piece is too short for the words.
        if @total <= @gap <= 20 * 60 { "line check" }
      </i>
      if @total > @gap {
        <span class="overrun" style.width="{F64(@total - @gap) * @percent_per_second}%"></span>
      }
    </div>
  </div>
}

fn verdict(spare: Int) -> Text {
  if spare == 0 { return "Nothing to spare" }
  if spare > 0 { "{duration(spare)} to spare" } else { "{duration(-spare)} over" }
}
