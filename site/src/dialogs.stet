// What's open over the page: at most one dialog, and a preview, which may be over that.
import widgets/dialog
import ./rules/bands { SetIndex }
import ./rules/choice { Slot }
import ./rules/requests/request { Request }

pub type Dialog =
  | picker(Slot)
  | socket_check
  | band(SetIndex)
  | lineup(SetIndex)
  | new_band
  | new_day
  // Only `confirm` opens this.
  | question

pub var shown: Dialog? = none
pub var previewing: Request? = none

pub fn open(wanted: Dialog) { @shown = wanted }

pub fn close() { @shown = none }

pub fn preview(request: Request) { @previewing = request }

pub fn close_preview() { @previewing = none }

pub fn close_all() { (@shown, @previewing) = (none, none) }

// A question is about the day as it was when it was asked, so it closes with the other dialogs,
// which counts as a no.
pub fn confirm(question: Str, detail: Str, accept: Str, is_destructive: Bool = false) -> Bool {
  @shown = :question
  is_agreed = await race(
    () => await dialog.confirm(
      question,
      detail: detail,
      accept: accept,
      is_destructive: is_destructive,
    ),
    () => {
      await until @shown != :question
      false
    },
  )

  if @shown == :question { @shown = none }
  is_agreed
}
