// Ways for page tests to enter a day.
import test_tabs { BrowserTab, css, role }

pub fn view_band(tab: BrowserTab, band: Str) {
  tab.click(css(".set strong", text: band))
  tab.click("Cards")
}

// The band's changeover, as in "8 min of the 10 min gap".
pub fn estimate(tab: BrowserTab, band: Str) -> Text {
  view_band(tab, band)
  tab.texts(css(".estimate")).join("")
}

pub fn fill_in_band(tab: BrowserTab, name: Str, starts: Str, ends: Str) {
  for (field, text) in [("Band’s name", name), ("Starts", starts), ("Ends", ends)] {
    tab.type(field, text)
  }
}

pub fn add_band(tab: BrowserTab, name: Str, starts: Str, ends: Str) {
  for button in ["Bands", "Add a band"] { tab.click(button) }
  fill_in_band(tab, name, starts, ends)
  tab.click("Add them")
}

pub fn start_new_day(tab: BrowserTab, name: Str, starts: Str, ends: Str) {
  for button in ["Bands", "New day"] { tab.click(button) }
  fill_in_band(tab, name, starts, ends)
  tab.click("Replace this day")
}

pub fn mark_dead(tab: BrowserTab, socket: Int) {
  for button in [css("#socket-check"), css(".tile:nth-child({socket})"), "Mark it dead"] {
    tab.click(button)
  }
}

pub fn open_lineup(tab: BrowserTab, band: Str) {
  for button in ["Bands", "Lineup of {band}"] { tab.click(button) }
}

// Players are numbered from 1, as the form has them.
pub fn give_input(tab: BrowserTab, player: Int, input: Str) {
  tab.type("Inputs of player {player}", input)
  tab.click(role(:option, input))
}

// Each is a name, a spot and some inputs.
pub fn add_players(tab: BrowserTab, players: [(Text, Text, List<Text>)]) {
  for (name, spot, inputs) in players {
    tab.click("Add a player")
    number = tab.count(css(".member"))
    tab.type("Name of player {number}", name)
    tab.type("Spot of player {number}", spot)
    for input in inputs { give_input(tab, number, input) }
  }
}

pub fn use_lineup(tab: BrowserTab) {
  for button in ["Preview", "Use this lineup"] { tab.click(button) }
}

// Six players, who need every socket.
pub const full_band: List<(Text, Text, List<Text>)> = [
  ("Ada", "drum riser", ["Kick", "Snare", "Overhead", "Vocal"]),
  ("Bo", "back left", ["Upright bass", "Vocal"]),
  ("Cy", "back right", ["Keys", "Synth"]),
  ("Di", "front left", ["Fiddle", "Banjo"]),
  ("Ed", "front center", ["Acoustic guitar", "Vocal"]),
  ("Flo", "front right", ["Accordion", "Vocal"]),
]
