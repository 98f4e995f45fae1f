// Locking the drums, and what a repair does about locks.
import test_tabs { BrowserTab, css, open_tab }
import ./helpers {
  add_band, add_fiddler, click_all, finish_anyway, lock_drums, mark_dead, pick_band, pick_option,
  pick_tile, start_new_day, tap_socket, view_band,
}

with test_tabs

// Each band's locked drum sockets, from Kite Hospital on.
fn locked_sockets(tab: BrowserTab) -> List<Text> {
  List.filled_by(5, at => {
    tab.click(css("#set-{at + 1}"))
    tab.texts(css(".sockets:disabled")).join(" ")
  })
}

test "locking the drums moves whoever is in their way" {
  tab = open_tab("/")
  tab.click("Lock drums")
  expect tab.texts(css(".set-changes li")) == [
    "Remy’s kick: D112 → Beta 52",
    "Remy’s snare: socket 3 → socket 2",
    "Remy’s overhead: socket 4 → socket 3",
    "Big Lou’s tuba: Beta 52 → D112",
    "Big Lou’s tuba: socket 2 → socket 4",
  ]
  expect tab.texts(css(".timing"))[0] == "11 min 40 s → 10 min, within the 10 min gap"
  tab.click("Lock them")
  expect tab.count(css(".fit.late")) == 0
  tab.click("Patch")
  expect tab.is_disabled("Pip’s kick: Beta 52")
  tab.click("Unlock drums")
  expect not tab.is_disabled("Pip’s kick: Beta 52")
}

test "the drums are locked on a kit that fits, though the repair is a long one" {
  tab = open_tab("/")
  for socket in [14, 2, 15] { mark_dead(tab, socket) }
  view_band(tab, "Dolores Tide")
  pick_option(tab, "Cleve’s kick: socket 1", "10")
  tab.click("Make the swap")
  tab.click("Lock drums")
  expect tab.texts(css(".refusal")) == []
  tab.click("Lock them")
  expect locked_sockets(tab) == List.filled(5, "10 7 3")
  for set in 1..6 {
    tab.click(css("#set-{set}"))
    expect tab.count(css(".left-out")) == 0
  }
}

test "a kit that leaves a band no patch is refused, naming the band" {
  tab = open_tab("/")
  for socket in [5, 6, 13] { mark_dead(tab, socket) }
  view_band(tab, "Night Bus Cumbia")
  add_fiddler(tab)
  view_band(tab, "Dolores Tide")
  pick_option(tab, "Cleve’s kick: socket 1", "4")
  tab.click("Make the swap")
  pick_option(tab, "Cleve’s snare: socket 2", "14")
  tab.click("Make the swap")
  tab.click("Lock drums")
  expect tab.texts(css(".refusal")) == ["Night Bus Cumbia don’t fit round this kit."]
  expect not tab.is_visible("Lock them")
}

test "a band with no drums locks the others' as they are, and a day with none has none to lock" {
  tab = open_tab("/")
  add_band(tab, "Owls", "20:00", "21:00")
  click_all(tab, [css("#set-6"), "Lock drums"])
  expect tab.has_text(css(".explanation"), "Owls have no drums")
    and tab.is_visible("Nothing has to move.")
  tab.click("Lock them")
  expect tab.is_visible("Unlock drums")
  start_new_day(tab, "Owls", "20:00", "21:00")
  expect tab.is_disabled("Lock drums")
}

test "a drum that's put back isn't locked with the rest of the kit" {
  tab = open_tab("/")
  lock_drums(tab)
  for socket in [12, 16, 11] { mark_dead(tab, socket) }
  tap_socket(tab, 5)
  pick_tile(tab, "Dag’s overhead")
  click_all(tab, ["Unlock and look again", "Mark it dead"])
  expect tab.is_visible("Unlock drums")

  tap_socket(tab, 5)
  tab.click("Mark it working")
  view_band(tab, "Velvet Antenna")
  click_all(tab, ["Patch", "Put back Dag’s overhead", "Put it back"])
  expect tab.is_visible("Dag’s overhead: KM 184 A") and tab.is_visible("Dag’s overhead: socket 5")
  expect ["kick", "snare", "overhead"].map(
    drum => tab.attribute("Lock Dag’s {drum}", "aria-pressed")
  ) == [some("true"), some("true"), some("false")]
  expect tab.is_visible("Lock drums")
}

test "a dead socket doesn't move a locked drum until it's unlocked" {
  tab = open_tab("/")
  lock_drums(tab)
  tap_socket(tab, 1)
  expect tab.is_visible(
    "That would change what you’ve locked: Pip’s kick, Cleve’s kick, Remy’s kick, Chela’s kick and Dag’s kick."
  )
  expect not tab.is_visible("Mark it dead")
  tab.click("Unlock and look again")
  tab.click("Mark it dead")
  tab.click("Patch")
  expect tab.is_disabled("Pip’s snare: socket 2") and not tab.is_disabled("Pip’s kick: Beta 52")
}

test "locks are lifted only when the repair is accepted, and come back with one Undo" {
  tab = open_tab("/")
  lock_drums(tab)
  tab.click("Patch")
  saved = tab.stored(:unsent, "show")
  tap_socket(tab, 1)
  tab.click("Unlock and look again")
  expect tab.texts(css(".lifted"))
    == ["This would unlock Pip’s kick, Cleve’s kick, Remy’s kick, Chela’s kick and Dag’s kick."]
  click_all(tab, ["Leave it as it is", "Close"])
  expect locked_sockets(tab) == List.filled(5, "1 2 3") and tab.stored(:unsent, "show") == saved

  tap_socket(tab, 1)
  click_all(tab, ["Unlock and look again", "Mark it dead"])
  expect locked_sockets(tab) == List.filled(5, "2 3") and tab.is_visible("Dead: 1")
  expect not tab.texts(css(".sockets")).has("1")
  tab.click("Undo")
  expect locked_sockets(tab) == List.filled(5, "1 2 3") and tab.is_visible("Dead socket")
}

test "a finished set's locks are never said to be in the way" {
  tab = open_tab("/")
  lock_drums(tab)
  finish_anyway(tab)

  tap_socket(tab, 1)
  expect tab.texts(css(".refusal p")) == [
    "That would change what you’ve locked: Cleve’s kick, Remy’s kick, Chela’s kick and Dag’s kick.",
  ]
}

test "a lock that a repair can work round is neither named nor lifted" {
  tab = open_tab("/")
  pick_band(tab, "Velvet Antenna")
  tab.click("Patch")
  tab.click("Lock Emeka’s synth")
  tab.click("Lock Emeka’s vocal")

  // The synth has to move. Taking the vocal's socket would be quickest, but there are others.
  tap_socket(tab, 7)
  expect tab.texts(css(".refusal p")) == ["That would change what you’ve locked: Emeka’s synth."]
  tab.click("Unlock and look again")
  tab.click("Mark it dead")
  expect tab.is_disabled("Emeka’s vocal: socket 15")
}
