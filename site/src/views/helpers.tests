// Ways for page tests to enter a day.
import test_tabs { BrowserTab, css }

pub fn view_band(tab: BrowserTab, band: Str) {
  tab.click(css(".set strong", text: band))
  tab.click("Cards")
}

// The band's changeover, as in "8 min of the 10 min gap".
pub fn estimate(tab: BrowserTab, band: Str) -> Text {
  view_band(tab, band)
  tab.texts(css(".estimate")).join("")
}

pub fn fill_in_band(tab: BrowserTab, name: Str, starts: Str, ends: Str) {
  for (field, text) in [("Band’s name", name), ("Starts", starts), ("Ends", ends)] {
    tab.type(field, text)
  }
}

pub fn add_band(tab: BrowserTab, name: Str, starts: Str, ends: Str) {
  for button in ["Bands", "Add a band"] { tab.click(button) }
  fill_in_band(tab, name, starts, ends)
  tab.click("Add them")
}

pub fn start_new_day(tab: BrowserTab, name: Str, starts: Str, ends: Str) {
  for button in ["Bands", "New day"] { tab.click(button) }
  fill_in_band(tab, name, starts, ends)
  tab.click("Replace this day")
}

pub fn mark_dead(tab: BrowserTab, socket: Int) {
  for button in [css("#socket-check"), css(".tile:nth-child({socket})"), "Mark it dead"] {
    tab.click(button)
  }
}
