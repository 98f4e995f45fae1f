// What the page knows. The show is saved in the browser, and changes only through this file.
import storage
import extra/undo
import widgets/toasts
import ./dialogs
import ./rules/bands { Band, SetIndex }
import ./rules/opening { opening_day }
import ./rules/patch { Card }
import ./rules/plan { Plan, Subject }
import ./rules/requests/request { Request }
import ./rules/show { Show }

// Only this area outlasts a browser that's killed.
live store =
  storage.slot("show", Show(opening_day()), area: :unsent, on.outside_change: follow_other_tab())

// Earlier versions of the page saved here. Their day is used until this one has saved its own.
live old_store = storage.slot("show", Show(opening_day()), on.outside_change: follow_other_tab())
live has_saved = @store.found is not none or @store.is_unreadable

var history = undo.History<Show>.new(max_steps: 200)

// Until the engineer picks a set to look at, the page follows the present one.
var picked_set: SetIndex? = none

pub live show = if @has_saved { @store.value } else { @old_store.value }
pub live plan = @show.day.plan
pub live bands = @plan.bands

// The set that she picked may have gone since.
pub live viewed_set: SetIndex = if @picked_set is some(set) and set < @bands.size {
  set
} else {
  @show.present_set() else (@bands.size - 1)
}

pub live is_save_unreadable = if @has_saved {
  @store.is_unreadable
} else {
  @old_store.is_unreadable
}

pub live can_undo = @history.can_undo()
pub live can_redo = @history.can_redo()

fn change(make_change: fn(edit Show)) {
  save(next => @history.change(edit next, it => make_change(edit it)))
}

// A tab that's asleep doesn't hear what another saves. What she then asks is about a day that's out
// of date, so it isn't done.
fn save(make_change: fn(edit Show)) {
  var next = copy @show
  @store.read_again()
  if @show != next {
    toasts.show(
      "Another tab had changed the day, so that wasn’t done. This is the latest.",
      kind: :warning,
    )
    return
  }

  make_change(edit next)
  if next != @show { @store.set(next) }
}

// Undo would erase the other tab's work, and an open dialog may be about an input that has gone.
fn follow_other_tab() {
  @history.clear()
  dialogs.close_all()
}

pub fn undo_change() { save(it => _ = @history.undo(edit it)) }

pub fn redo_change() { save(it => _ = @history.redo(edit it)) }

pub fn view_set(set: SetIndex) { @picked_set = set }

pub fn tick(card: Card) { change(it => it.tick(card)) }

pub fn untick(card: Card) { change(it => it.untick(card)) }

pub fn announce() { change(it => it.announce()) }

pub fn unannounce() { change(it => it.unannounce()) }

pub fn finish(set: SetIndex) {
  change(it => it.finish(set))
  @picked_set = none
}

// Returns false if a dead socket prevents it.
pub fn reopen(set: SetIndex) -> Bool {
  var is_allowed = true
  change(it => is_allowed = it.reopen(set))
  is_allowed
}

pub fn set_locks(subjects: [Subject], is_locked: Bool) {
  change(it => it.set_locks(subjects, is_locked))
}

pub fn accept(request: Request, proposal: Plan, lifted: [Subject]) {
  // The bands after a cancelled one move up.
  if request is :cancel(set) and @picked_set is some(picked) and picked > set {
    @picked_set = picked - 1
  }

  change(
    it => it =
      request.granted(it.unlocked(lifted), proposal) else panic("only allowed plans are offered")
  )
}

pub fn set_bands(bands: [Band]) {
  change(it => it = it.with_bands(bands) else panic("only a sound running order is entered"))
}

pub fn start_new_day(band: Band) {
  change(it => it = it.new_day(band))
  @picked_set = none
}

pub fn start_over() {
  change(it => it = Show(opening_day()))
  @picked_set = none
}
