// The ids by which one view moves the focus to another's element.
import ../rules/bands { SetIndex }
import ../rules/choice { Slot }

pub const top: HtmlName = "top"
pub const next_card: HtmlName = "next-card"
pub const socket_check: HtmlName = "socket-check"

pub fn set_button(set: SetIndex) -> HtmlName { "set-{set}" }

pub fn band_row(set: SetIndex) -> HtmlName { "band-{set}" }

pub fn lineup_button(set: SetIndex) -> HtmlName { "lineup-{set}" }

pub fn slot_button(slot: Slot) -> HtmlName {
  match slot {
    :gear(at) => "gear-{at}"
    :socket(at) => "socket-{at}"
    :rigging(at) => "rigging-{at}"
    :mix(at) => "mix-{at}"
  }
}
