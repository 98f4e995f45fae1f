// When a set starts and stops playing, and what may change it while it plays.
import test_tabs { BrowserTab, css, open_tab }
import ./helpers {
  card_titles, click_all, finish_anyway, give, lock_drums, pick_band, pick_option, pick_tile,
  reopen_set, tap_socket, tick_card, tick_kite_hospital, tick_next,
}

with test_tabs

test "a set plays from the tick that first leaves it no cards, until that's taken back" {
  tab = open_tab("/")
  tick_next(tab, 10)
  expect tab.texts(css(".now")) == ["Now"]
  tab.click("Done")
  give(tab, "Ansel’s vocal: SM58 B", "SM58 C")
  for button in ["Done", "Done", "Not done", "Not done", "Not done"] {
    expect tab.texts(css(".now")) == ["Playing"]
    tab.click(button)
  }

  expect tab.texts(css(".now")) == ["Now"]
  tab.click("Undo")
  tick_next(tab, 2)
  tab.click("Finish this set")
  expect tab.texts(css(".now")) == ["Now"]
}

test "a set that's ticked from the bottom plays from the tick of its top card" {
  tab = open_tab("/")
  finish_anyway(tab)
  backwards = card_titles(tab).reversed()
  expect backwards.size == 7 and backwards.last() == "Unplug Active DI B"
  for title in backwards {
    expect tab.texts(css(".now")) == ["Now"]
    tick_card(tab, title)
  }

  expect card_titles(tab) == backwards and tab.texts(css(".now")) == ["Playing"]
  tab.click("Not done")
  expect tab.texts(css(".now")) == ["Now"]
  expect tab.texts(css(":is(.done, .just_done) h3")) == backwards[..6]
}

fn reopen_with_no_cards(tab: BrowserTab) {
  tick_kite_hospital(tab)
  tab.click("Finish this set")
  reopen_set(tab, "Kite Hospital")
}

test "a set that no tick left without cards plays when she says so, until she takes that back" {
  tab = open_tab("/")
  expect not tab.is_visible("They’re playing")
  reopen_with_no_cards(tab)

  expect tab.count(css(".step")) == 0 and tab.texts(css(".now")) == ["Now"]
  tab.click("They’re playing")
  tab.reload()
  expect tab.texts(css(".now")) == ["Playing"] and not tab.is_visible("They’re playing")
  expect tab.has_text(
    css(".panel"),
    "Going backstage now, to be rigged for Dolores Tide: Clip-on A",
  )

  // Later ticks have to be taken back first.
  give(tab, "Ansel’s vocal: SM58 B", "SM58 C")
  tab.click("Done")
  expect not tab.is_visible("Not playing yet")
  tab.click("Not done")
  expect tab.texts(css(".now")) == ["Playing"]
  tab.click("Not playing yet")
  expect tab.texts(css(".now")) == ["Now"] and not tab.is_visible("They’re playing")
  tab.click("Undo")
  expect tab.texts(css(".now")) == ["Playing"]
}

test "her word that they're playing has to be taken back before the last card is" {
  tab = open_tab("/")
  reopen_with_no_cards(tab)

  // The mic's two cards are done, and then the wedges turn out to be right as they are.
  give(tab, "Ansel’s vocal: SM58 B", "SM58 C")
  give(tab, "Pip’s monitor: Mix 5", "Mix 4")
  tick_next(tab, 2)
  give(tab, "Pip’s monitor: Mix 4", "Mix 5")
  expect tab.is_visible("Not done")
  tab.click("They’re playing")
  expect not tab.is_visible("Not done")
  tab.click("Not playing yet")
  expect tab.is_visible("Not done") and tab.is_visible("They’re playing")
}

fn swap_for_sm57_a(tab: BrowserTab) -> List<Text> {
  pick_band(tab, "Dolores Tide")
  pick_option(tab, "Ines’s sax: Clip-on A", "SM57 A")
  expect tab.count(css(".warning")) == 0
  tab.texts(css(".set-changes li"))
}

test "a swap for the next band works round the one that's playing" {
  tab = open_tab("/")
  tick_kite_hospital(tab)
  expect swap_for_sm57_a(tab) == [
    "Cleve’s snare: SM57 A → SM57 B",
    "Ines’s sax: Clip-on A → SM57 A",
    "Ines’s sax: rigged backstage → set up in the gap",
  ]
  click_all(tab, ["Leave it as it is", "Close", "Cards"])
  tab.click(css(".now"))
  tab.click("Not done")
  expect swap_for_sm57_a(tab) == [
    "Pip’s snare: SM57 A → SM57 B",
    "Cleve’s snare: SM57 A → SM57 B",
    "Ines’s sax: Clip-on A → SM57 A",
  ]
}

test "her own swap for the playing band warns her, and Save time is refused" {
  tab = open_tab("/")
  tick_kite_hospital(tab)
  tab.click("Patch")
  tab.click("Ansel’s vocal: SM58 B")
  expect tab.texts(css(".reason"))[0] == "On Mika’s vocal"
  pick_tile(tab, "KMS 105")
  expect tab.texts(css(".warning"))
    == ["Kite Hospital are playing, and this would change their patch."]
  tab.click("Make the swap")
  expect tab.is_visible("Ansel’s vocal: KMS 105")

  // Going back to the mic that's plugged in would be quicker.
  tab.click("Save time")
  expect tab.texts(css(".refusal"))
    == ["Kite Hospital are playing, and no way was found that leaves their patch alone."]
}

const playing_warning = "Kite Hospital are playing, and this would change their patch."

test "a socket that dies once it's plugged gets a card to move the cable" {
  tab = open_tab("/")
  tick_kite_hospital(tab)
  tap_socket(tab, 6)
  expect tab.texts(css(".warning")) == [playing_warning]
  expect tab.texts(css(".set-changes li"))[0] == "Ansel’s acoustic guitar: socket 6 → socket 5"
  tab.click("Mark it dead")
  for _ in 0..2 {
    expect tab.texts(css(".next h3")) == ["Repatch Active DI B"]
    expect tab.texts(css(".next .jack")) == ["6", "5"] and tab.count(css(".step")) == 12
    expect tab.texts(css(".now")) == ["Playing"]
    tab.reload()
  }
}

test "the playing band's fiddler brings a warning, and a socket that it doesn't use brings none" {
  tab = open_tab("/")
  tick_kite_hospital(tab)
  for (ask, accept) in [("Add fiddler", "Add her"), ("Remove fiddler", "Remove her")] {
    tab.click(ask)
    expect tab.texts(css(".warning")) == [playing_warning]
    tab.click(accept)
  }

  tap_socket(tab, 5)
  expect tab.is_visible("Mark it dead") and tab.count(css(".warning")) == 0
}

test "a playing band's drums are locked as they are" {
  tab = open_tab("/")
  tick_kite_hospital(tab)
  pick_band(tab, "Tin Roof Parade")
  lock_drums(tab)
  tab.click("Patch")
  kit = css(".gear:disabled, .sockets:disabled")
  for band in ["Dolores Tide", "Tin Roof Parade", "Night Bus Cumbia", "Velvet Antenna"] {
    pick_band(tab, band)
    expect tab.texts(kit) == ["D112", "1", "SM57 A", "3", "KM 184 A 48V", "4"]
  }

  tab.click(css(".now"))
  expect tab.texts(kit) == ["Beta 52", "1", "SM57 A", "2", "KM 184 A 48V", "3"]
  expect tab.is_visible("Noor’s bass: socket 4")
  tab.click("Cards")
  expect tab.count(css(".step")) == 11
}
