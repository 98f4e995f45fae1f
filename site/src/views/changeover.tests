// What a changeover's screen shows, before anything is ticked and as the day goes on.
import test_tabs { BrowserTab, css, open_tab }
import ./helpers { card_titles, kite_cards, pick_band, tick_the_rest }

with test_tabs

test "the first screen has the cards from the opening band to the second" {
  tab = open_tab("/")
  expect tab.texts(css("h2")) == ["Marsh Marigolds → Kite Hospital"]
  expect tab.texts(css(".staying .jack")) == ["1", "2", "3"]
  expect tab.texts(css(".staying strong")) == ["Beta 52", "SM57 A", "KM 184 A"]
  expect card_titles(tab) == kite_cards
  expect tab.texts(css(".step .where b"))
    == ["6", "14", "4", "5", "6", "13", "9+10", "12", "15", "Mix 1", "Mix 3", "Mix 5"]
  expect tab.texts(css(".step p")) == [
    "From the banjo, front left. Put it in the case.",
    "From the vocal, front center. Put it in the case.",
    "Don’t unplug it. It stays at back left, for Noor’s bass.",
    "It stays at front center, for Ansel’s acoustic guitar.",
    "Don’t unplug it. Take it from front left to front right, for Mika’s vocal.",
    "For Felix’s keys, back right. It’s rigged and waiting backstage.",
    "For Mika’s guitar amp, front right. It’s in the case.",
    "For Ansel’s vocal, front center. It’s in the case.",
    "Nobody in this band is on it.",
    "Toward Mika (front right).",
    "Toward Pip (drum riser) and Felix (back right).",
  ]
  expect tab.texts(css(".step .time")).join(", ")
    == "20 s, 20 s, 15 s, 20 s, 40 s, 20 s, 1 min, 1 min, 15 s, 15 s, 15 s"
}

test "a wedge that was muted for one band is unmuted for the next" {
  tab = open_tab("/")
  expect tab.is_visible("Mute the left wedge")
  pick_band(tab, "Dolores Tide")
  expect tab.texts(css(".monitor .what")).first()
    == "Unmute and turn the left wedge Toward Ines (front left)."
}

test "each estimate is shown against its gap" {
  tab = open_tab("/")
  expect tab.texts(css(".fit"))
    == ["Finished", "8 of 10 min", "7 of 10 min", "12 of 10 min", "9 of 12 min", "7 of 12 min"]
  expect tab.texts(css(".fit.late")) == ["12 of 10 min"]
  expect tab.texts(css(".estimate, .verdict")) == ["8 min of the 10 min gap", "2 min to spare"]
  pick_band(tab, "Tin Roof Parade")
  expect tab.texts(css(".estimate, .verdict"))
    == ["11 min 40 s of the 10 min gap", "1 min 40 s over"]
  expect not tab.is_visible("Done") and not tab.is_visible("Finish this set")
}

test "a whole day can be worked through, and started over" {
  tab = open_tab("/")
  for _ in 0..5 {
    tick_the_rest(tab)
    tab.click("Finish this set")
  }

  expect tab.count(css(".set.finished")) == 6 and tab.is_visible("Velvet Antenna have played")
  expect tab.is_visible("That’s the day.")
  tab.click("Start over")
  tab.click("Erase my changes")
  expect tab.count(css(".set.finished")) == 1 and tab.texts(css(".next h3")) == ["Unplug KM 184 B"]
}

test "the bar is drawn to scale, and fades as cards are done" {
  tab = open_tab("/")
  tab.click("Done")
  expect tab.count(css(".bar .spent")) == 1 and tab.count(css(".overrun")) == 0

  // The line check is 3 minutes of 10, and the brass band's overrun is 100 seconds of 700.
  expect percent_of_bar(tab, ".line-check") == 30.0
  pick_band(tab, "Tin Roof Parade")
  expect percent_of_bar(tab, ".overrun") == 14.0
}

fn percent_of_bar(tab: BrowserTab, piece: Str) -> F64 {
  (100.0 * tab.bounding_box(css(piece)).width / tab.bounding_box(css(".bar")).width).round()
}
