// The steps that page tests share, and the ways in which they read the page back.
import test_tabs { BrowserTab, css, open_tab, role }
import ../rules/bands { SetIndex }
import ../rules/gear { Gear }

pub fn click_all(tab: BrowserTab, buttons: [Text]) {
  for button in buttons { tab.click(button) }
}

// Picks a set from the running order, and stays on the same screen.
pub fn pick_band(tab: BrowserTab, band: Str) { tab.click(css(".set strong", text: band)) }

pub fn view_band(tab: BrowserTab, band: Str) {
  pick_band(tab, band)
  tab.click("Cards")
}

// The band's changeover, as in "8 min of the 10 min gap".
pub fn estimate(tab: BrowserTab, band: Str) -> Text {
  view_band(tab, band)
  tab.texts(css(".estimate")).join("")
}

pub fn card_titles(tab: BrowserTab) -> List<Text> { tab.texts(css(".step h3")) }

pub fn tick_card(tab: BrowserTab, title: Str) {
  tab.click(if tab.texts(css(".next h3")) == [title] { "Done" } else { "Done: {title}" })
}

pub fn tick_next(tab: BrowserTab, cards: Int) {
  for _ in 0..cards { tab.click("Done") }
}

// Ticks the eleven cards that the page opens with, which starts the band playing.
pub fn tick_kite_hospital(tab: BrowserTab) { tick_next(tab, 11) }

pub fn tick_the_rest(tab: BrowserTab) {
  while tab.is_visible("Done") { tab.click("Done") }
}

// Finishes a set that has cards left.
pub fn finish_anyway(tab: BrowserTab) { click_all(tab, ["Finish this set", "Finish anyway"]) }

pub fn reopen_set(tab: BrowserTab, band: Str) {
  view_band(tab, band)
  tab.click("Reopen this set")
}

// Taps an option, a socket or an input, in whichever dialog offers it.
pub fn pick_tile(tab: BrowserTab, title: Str) { tab.click(css(".tile strong", text: title)) }

// `slot` is the label of a button in Patch. If the option is striped, its preview is left open.
pub fn pick_option(tab: BrowserTab, slot: Str, option: Str) {
  click_all(tab, ["Patch", slot])
  pick_tile(tab, option)
}

// Picks an option that's free, and goes back to the cards.
pub fn give(tab: BrowserTab, slot: Str, option: Str) {
  pick_option(tab, slot, option)
  tab.click("Cards")
}

// Opens the preview of this socket's dying, or of its working again.
pub fn tap_socket(tab: BrowserTab, socket: Int) {
  tab.click(css("#socket-check"))
  pick_tile(tab, "{socket}")
}

pub fn mark_dead(tab: BrowserTab, socket: Int, leaving_out: [Text] = []) {
  tap_socket(tab, socket)
  for input in leaving_out { pick_tile(tab, input) }
  tab.click("Mark it dead")
}

pub fn lock_drums(tab: BrowserTab) { click_all(tab, ["Lock drums", "Lock them"]) }

pub fn add_fiddler(tab: BrowserTab) { click_all(tab, ["Add fiddler", "Add her"]) }

// The sheet that's showing, with a row for each socket or piece of gear, and an entry for each set.
pub fn sheet_rows(tab: BrowserTab) -> List<List<Text>> {
  tab.texts(css(".entry")).chunks(tab.count(css(".set"))).map(row => copy row)
}

// What Gear says of each thing in this set. It goes back to the cards.
pub fn gear_column(tab: BrowserTab, set: SetIndex) -> List<Text> {
  tab.click("Gear")
  column = sheet_rows(tab).map(row => copy row[set])
  tab.click("Cards")
  column
}

pub fn gear_entry(tab: BrowserTab, gear: Gear, set: SetIndex) -> Text {
  copy gear_column(tab, set)[Int(gear)]
}

pub fn fill_in_band(tab: BrowserTab, name: Str, starts: Str, ends: Str) {
  for (field, text) in [("Band’s name", name), ("Starts", starts), ("Ends", ends)] {
    tab.type(field, text)
  }
}

pub fn add_band(tab: BrowserTab, name: Str, starts: Str, ends: Str) {
  click_all(tab, ["Bands", "Add a band"])
  fill_in_band(tab, name, starts, ends)
  tab.click("Add them")
}

pub fn start_new_day(tab: BrowserTab, name: Str, starts: Str, ends: Str) {
  click_all(tab, ["Bands", "New day"])
  fill_in_band(tab, name, starts, ends)
  tab.click("Replace this day")
}

pub fn open_lineup(tab: BrowserTab, band: Str) { click_all(tab, ["Bands", "Lineup of {band}"]) }

// Players are numbered from 1, as the form has them.
pub fn give_input(tab: BrowserTab, player: Int, input: Str) {
  tab.type("Inputs of player {player}", input)
  tab.click(role(:option, input))
}

// Each is a name, a spot and some inputs.
pub fn add_players(tab: BrowserTab, players: [(Text, Text, List<Text>)]) {
  for (name, spot, inputs) in players {
    tab.click("Add a player")
    number = tab.count(css(".member"))
    tab.type("Name of player {number}", name)
    tab.type("Spot of player {number}", spot)
    for input in inputs { give_input(tab, number, input) }
  }
}

pub fn use_lineup(tab: BrowserTab) { click_all(tab, ["Preview", "Use this lineup"]) }

// Six players, who need every socket.
pub const full_band: List<(Text, Text, List<Text>)> = [
  ("Ada", "drum riser", ["Kick", "Snare", "Overhead", "Vocal"]),
  ("Bo", "back left", ["Upright bass", "Vocal"]),
  ("Cy", "back right", ["Keys", "Synth"]),
  ("Di", "front left", ["Fiddle", "Banjo"]),
  ("Ed", "front center", ["Acoustic guitar", "Vocal"]),
  ("Flo", "front right", ["Accordion", "Vocal"]),
]

// What Kite Hospital's first two cards say as the page opens.
pub const first_two_cards: List<Text> = [
  "From the banjo, front left. Put it in the case.",
  "From the vocal, front center. Put it in the case.",
]

pub const kite_cards: List<Text> = [
  "Unplug KM 184 B", "Unplug KMS 105", "Hand over Active DI A", "Repatch Active DI B",
  "Carry SM58 A",
  "Plug in Stereo DI A", "Plug in e609", "Plug in SM58 B",
  "Mute the left wedge", "Unmute and turn the right wedge", "Turn the back right wedge",
]

// Kite Hospital's cards, once these have been ticked.
pub fn headed_by(ticked: List<Text>) -> List<Text> {
  ticked + kite_cards.filter(title => not ticked.has(title))
}

// The last band is left with no socket to spare.
pub fn open_full_box() -> BrowserTab {
  tab = open_tab("/")
  for socket in [5, 12, 16] { mark_dead(tab, socket) }
  pick_band(tab, "Velvet Antenna")
  tab
}
