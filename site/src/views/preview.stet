// Shows what a swap or a repair would change, before it changes anything.
import icons { Icon }
import widgets/dialog
import ./accepting { accept }
import ./leave_out { LeaveOut }
import ../dialogs
import ../rules/bands { SetIndex }
import ../rules/plan { Part, Subject }
import ../rules/requests/dead_sockets { needed_out }
import ../rules/requests/request { Request, answer }
import ../rules/show { Show }
import ../rules/stage { Socket }
import ../state
import ../words/differences { Difference, differences }
import ../words/names { duration, listed, part_names, subject_name }
import ../words/requests { refusal_text, wording }

pub view Preview(request: Request) {
  // These stay locked until she accepts.
  var lifted: List<Subject> = []

  // She named these to be left out, and they turned out to fit.
  var spared: List<Part> = []

  live words = wording(state.show, request)
  live outcome = answer(state.show.unlocked(@lifted), request)

  fn look_again_without(locks: [Subject]) {
    @lifted += locks
    Window.focus("preview-title")
  }

  fn leave_out(socket: Socket, named: [Part]) {
    needed = needed_out(state.show, socket, named)
    @spared = named.filter(part => not needed.has(part))
    @lifted.retain(lock => lock is :input(at) and needed.has(state.plan.inputs[at].part()))
    dialogs.preview(:repair(:mark_dead(socket, needed)))
    Window.focus("preview-title")
  }

  <dialog.Dialog class="preview" aria-label={@words.title} on.close={dialogs.close_preview()}>
    <h2 id="preview-title" tabindex="-1" autofocus>{@words.title}</h2>
    <p class="explanation">{@words.explanation}</p>
    if state.show.playing_set() is some(set) and request.can_disturb(state.plan, set) {
      <p class="warning">
        <Icon name={icons.triangle_alert}/>
        "{state.bands[set].name} are playing, and this would change their patch."
      </p>
    }
    match @outcome {
      :ready(repaired) => {
        if not @lifted.is_empty() {
          <p class="lifted">
            <Icon name={icons.lock_open}/>"This would unlock {lock_names(@lifted)}."
          </p>
        }
        <h3>{@words.heading}</h3>
        if not @spared.is_empty() {
          <p>"There’s room for {part_names(state.plan, @spared)} after all."</p>
        }
        <Changes request={request} repaired={repaired}/>
      }
      :locked(subjects) => <LocksInTheWay
        subjects={subjects}
        on.unlock={look_again_without(subjects)}
      />
      :leave_out(set, socket, named) => <LeaveOut
        set={set}
        named={named}
        on.pick={leave_out(socket, named + [value])}
      />
      :refused(refusal) => <p class="refusal">{refusal_text(state.show, request, refusal)}</p>
    }
    <footer>
      <button on.click={dialogs.close_preview()}>{@words.decline}</button>
      if @outcome is :ready(repaired) {
        <button class="primary" on.click={accept(request, repaired.day.plan, lifted: @lifted)}>
          {@words.accept}
        </button>
      }
    </footer>
  </dialog.Dialog>
}

fn lock_names(subjects: [Subject]) -> Text {
  listed(subjects.map(subject => subject_name(state.plan, subject)))
}

view LocksInTheWay(subjects: [Subject], on.unlock) {
  <div class="refusal">
    <p>"That would change what you’ve locked: {lock_names(subjects)}."</p>
    <button on.click={on.unlock()}>
      <Icon name={icons.lock_open}/>"Unlock and look again"
    </button>
  </div>
}

view Changes(request: Request, repaired: Show) {
  live plan = repaired.day.plan
  live changes = @plan.sets().map(set => differences(request, state.plan, @plan, set))

  if @changes.all(found => found.is_empty()) { <p>"Nothing has to move."</p> }
  for set in @plan.sets() {
    was_at = if request is :cancel(cancelled) and set >= cancelled { set + 1 } else { set }
    <SetChanges set={set} was_at={was_at} repaired={repaired} changes={@changes[set]}/>
  }
}

// `was_at` is the set's place in the running order until she accepts.
view SetChanges(set: SetIndex, was_at: SetIndex, repaired: Show, changes: [Difference]) {
  live seconds_before = state.show.seconds(was_at)
  live seconds_after = repaired.seconds(set)
  live gap = repaired.day.plan.gap_seconds(set)

  if not changes.is_empty()
      or @seconds_before != @seconds_after
      or @gap != state.plan.gap_seconds(was_at) {
    <section class="set-changes">
      <header>
        <h4>{state.bands[was_at].name}</h4>
        <span class="timing" class.late={@seconds_after > @gap}>
          {timing(@seconds_before, @seconds_after, @gap)}
        </span>
      </header>
      <ul>
        for at, change in changes key at {
          <li><span>"{change.who}: "</span><span>"{change.from} → " <b>{change.to}</b></span></li>
        }
      </ul>
    </section>
  }
}

fn timing(before: Int, after: Int, gap: Int) -> Text {
  change = if before == after {
    "Still {duration(after)}"
  } else {
    "{duration(before)} → {duration(after)}"
  }

  "{change}, {if after > gap { "over" } else { "within" }} the {duration(gap)} gap"
}
