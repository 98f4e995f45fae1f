// Cancelling a band.
import test_tabs { BrowserTab, css, open_tab }
import ./helpers {
  click_all, estimate, finish_anyway, lock_drums, start_new_day, tick_kite_hospital, tick_next,
  view_band,
}

with test_tabs

fn ask_to_cancel(tab: BrowserTab, band: Str) { click_all(tab, ["Bands", "Cancel {band}"]) }

test "the band after a cancelled one can't rig what its new predecessor uses" {
  tab = open_tab("/")
  ask_to_cancel(tab, "Tin Roof Parade")
  expect tab.texts(css(".set-changes h4")) == ["Night Bus Cumbia"]
  expect tab.texts(css(".set-changes li"))
    == ["Beto’s accordion: rigged backstage → set up in the gap"]
  expect tab.texts(css(".timing"))[0].ends_with("within the 70 min gap")
  tab.click("Cancel the band")
  view_band(tab, "Night Bus Cumbia")
  expect tab.texts(css("hgroup")) == ["Dolores Tide → Night Bus Cumbia 15:00 to 16:10"]
  tab.click("Patch")
  expect tab.is_visible("Beto’s accordion: Clip-on A")
  expect tab.attribute("Rig backstage: Beto’s accordion", "aria-pressed") == "false"
  tab.click("Undo")
  expect estimate(tab, "Tin Roof Parade") == "11 min 40 s of the 10 min gap"
  expect tab.is_disabled("Undo")
}

test "locks on what a cancellation changes or removes are named, and lifted only with it" {
  tab = open_tab("/")
  view_band(tab, "Night Bus Cumbia")
  click_all(tab, ["Patch", "Lock Beto’s accordion", "Lock Nico’s bass", "Lock Beto’s monitor"])

  click_all(tab, [css("#set-3"), "Lock Otis’s monitor"])
  saved = tab.stored(:unsent, "show")
  ask_to_cancel(tab, "Tin Roof Parade")
  expect tab.texts(css(".refusal p"))
    == ["That would change what you’ve locked: Beto’s accordion and Otis’s monitor."]
  click_all(tab, ["Unlock and look again", "Cancel the band", "Patch"])
  expect tab.is_disabled("Nico’s bass: socket 4") and tab.is_disabled("Beto’s monitor: Mix 1")
  expect not tab.is_disabled("Beto’s accordion: socket 5")
  tab.click("Undo")
  expect tab.stored(:unsent, "show") == saved
}

test "when the present band is cancelled, gear stays where it is" {
  tab = open_tab("/")
  ask_to_cancel(tab, "Kite Hospital")
  tab.click("Cancel the band")
  tab.reload()
  expect estimate(tab, "Dolores Tide") == "8 min 40 s of the 65 min gap" and tab.is_visible("Done")
  cards = tab.texts(css(".step"))
  for words in [
    "Plug in Clip-on A For Ines’s sax, front left. It’s in the case. Wait until Active DI B is out of 5. 1 min",
    "Plug in Stereo DI A For Booker’s keys, back right. It’s rigged and waiting backstage. 20 s Done",
  ] {
    expect cards.any(card => card.ends_with(words))
  }

  tab.click("Patch")
  expect tab.attribute("Rig backstage: Ines’s sax", "aria-pressed") == "false"
  view_band(tab, "Marsh Marigolds")
  expect tab.texts(css(".backstage"))
    == ["Backstage during the set, for Kite Hospital: Stereo DI A"]
}

test "when the band after a playing one is cancelled, the next one's gear is rigged instead" {
  tab = open_tab("/")
  tick_kite_hospital(tab)
  ask_to_cancel(tab, "Dolores Tide")
  click_all(tab, ["Cancel the band", "Cards"])
  expect tab.texts(css(".panel p"))[..2] == [
    "Clip-on A is backstage, and isn’t needed now. Put it in the case.",
    "Going backstage now, to be rigged for Tin Roof Parade: SM57 C and Clip-on B",
  ]
}

fn expect_refusal(tab: BrowserTab, band: Str, reason: Str) {
  ask_to_cancel(tab, band)
  expect tab.texts(css(".refusal")) == ["{band} can’t be cancelled, as {reason}."]
  expect not tab.is_visible("Cancel the band")
  click_all(tab, ["Leave it as it is", "Cards"])
}

test "a band that has a ticked card, is playing or is the only one can't be cancelled" {
  tab = open_tab("/")
  lock_drums(tab)
  tab.click("Done")
  expect_refusal(tab, "Kite Hospital", "one of their cards is ticked")
  tick_next(tab, 10)
  expect_refusal(tab, "Kite Hospital", "they’re playing")
  start_new_day(tab, "Owls", "20:00", "21:00")
  expect_refusal(tab, "Owls", "they’re the only band")
}

test "cancelling the last band that's left ends the day" {
  tab = open_tab("/")
  for _ in 0..4 { finish_anyway(tab) }
  tab.click(css("#set-5"))
  ask_to_cancel(tab, "Velvet Antenna")
  click_all(tab, ["Cancel the band", "Gear", "Cards"])
  expect tab.is_visible("That’s the day.") and tab.is_visible("Night Bus Cumbia have played")
}

test "every screen stays on the band that she was looking at, as the running order changes" {
  tab = open_tab("/")
  view_band(tab, "Night Bus Cumbia")
  ask_to_cancel(tab, "Dolores Tide")
  tab.click("Cancel the band")
  expect tab.texts(css(".set[aria-pressed=true] strong")) == ["Night Bus Cumbia"]

  // The last set goes from under each screen.
  for (screen, entries) in [("Cards", 0), ("Patch", 0), ("Sockets", 16 * 5), ("Gear", 20 * 5)] {
    click_all(tab, [screen, "Undo", css("#set-5"), "Redo"])
    expect tab.count(css(".entry")) == entries and tab.count(css(".set")) == 5
    expect entries > 0 or tab.texts(css("h2"))[0] == "Marsh Marigolds → Kite Hospital"
  }
}
