// The proofs follow a card's data, but the engineer follows its words, and so does this.
import random
import test_tabs { BrowserTab, css, open_tab }
import ./helpers { finish_anyway, gear_column, pick_band, pick_tile }
import ../rules/bands { SetIndex, sample_bands }
import ../rules/gear { Gear }
import ../rules/stage { Mix }

with test_tabs

fn do_as_cards_say(tab: BrowserTab, edit muted: Set<Text>) {
  while tab.texts(css(".step.next h3")).first() is some(title) {
    for mix in Mix.all.filter(mix => title.ends_with(" the {mix.wedge.lower_ascii()}")) {
      expect title.starts_with("Unmute") == muted.has(mix.label)
      muted.swap_remove(mix.label)
      if title.starts_with("Mute") { muted.add(mix.label) }
    }

    tab.click("Done")
  }
}

fn pick_a_mix(tab: BrowserTab, edit rng: random.Rng) {
  nth_player = 1 + rng.below(tab.count(css(".player")))
  tab.click(css(".player:nth-of-type({nth_player}) .mix"))
  free = tab.texts(css(".tile:not(.unavailable) strong"))
  pick_tile(tab, free[rng.below(free.size)])
}

test "doing as the cards say leaves just the wedges that nobody is on muted" {
  set_time_limit(120s)

  // A day takes seconds to play, so only a few are drawn.
  var rng = random.new(each(1, 2, 3))
  tab = open_tab("/")
  var muted = Set.of(tab.texts(css(".silent")))
  while tab.is_visible("Finish this set") {
    for _ in 0..3 {
      do_as_cards_say(tab, edit muted)
      tab.click("Patch")
      heard = tab.texts(css(".mix"))
      expect Mix.all.all(other => muted.has(other.label) != heard.has(other.label))
      pick_a_mix(tab, edit rng)
      tab.click("Cards")
    }

    do_as_cards_say(tab, edit muted)
    tab.click("Finish this set")
  }
}

// Where the gear sheet's column for the present set says that each thing is now.
fn sheet_places(tab: BrowserTab, set: SetIndex) -> List<Text> {
  gear_column(tab, set).map(entry => {
    (planned, now) = entry.cut_text(" Now ")
    said = (now else planned).lower_ascii()
    "{["in the case", "backstage", "set aside"].first_where(place => said.starts_with(place)) else "on stage"}"
  })
}

fn expect_named_are(place: Str, words: [Text], places: [Text]) {
  for text in words {
    for gear in Gear.all.filter(gear => text.contains(gear.label)) {
      expect "{gear.label} is {places[Int(gear)]}" == "{gear.label} is {place}"
    }
  }
}

fn expect_agreement(tab: BrowserTab, set: Int) {
  places = sheet_places(tab, set)
  var said = List<Text>()
  for viewed in [set + 1, set] {
    pick_band(tab, sample_bands[viewed].name)
    said += tab.texts(css(".step:not(.done, .just_done), .panel p, .backstage"))
  }

  // What a card is waiting for is about other gear than its own.
  said = said.flat_map(text => text.split_text("Wait until").map(part => "{part}"))
  expect tab.count(css(".instrument:not(.awaited)")) == places.count(place => place == "on stage")
  tab.click("Patch")
  tab.click(css(".player:first-of-type .line:nth-child(3) .gear"))
  said += tab.texts(css(".tile"))
  tab.click("Close")
  for (place, phrase) in [
    ("in the case", "It’s in the case"), ("set aside", " is set aside"),
    ("backstage", "It’s rigged"), ("backstage", " is backstage"), ("backstage", "Backstage"),
    ("backstage", "backstage now"), ("on stage", " On "), ("on stage", " is out of "),
  ] {
    expect_named_are(place, said.filter(text => text.contains(phrase)), places)
  }
}

// Changes the gear or the rigging of somebody in this band.
fn think_again(tab: BrowserTab, set: Int, edit rng: random.Rng) {
  pick_band(tab, sample_bands[set].name)
  tab.click("Patch")
  line = ".player:nth-of-type({2 + rng.below(4)}) .line:nth-child(2)"
  if rng.below(2) == 0 {
    tab.click(css("{line} .rig"))
  } else {
    tab.click(css("{line} .gear"))
    tab.click(css(".tile:nth-child({1 + rng.below(tab.count(css(".tile")))})"))
  }

  for button in ["Make the swap", "Leave it as it is", "Close"] {
    if tab.is_visible(button) { tab.click(button) }
  }
}

test "every screen agrees on where gear is now, through a changeover of second thoughts" {
  set_time_limit(240s)
  set = each(1, 2, 3, 4)
  var rng = random.new(set)
  tab = open_tab("/")
  for _ in 1..set { finish_anyway(tab) }
  for (button, times) in [("Done", 0), ("Done", 3), ("Done", 30), ("Done", 1), ("Not done", 3)] {
    tab.click("Cards")
    for _ in 0..times {
      if tab.is_visible(button) { tab.click(button) }
    }

    for changed in [set + 1, set] {
      think_again(tab, changed, edit rng)
      expect_agreement(tab, set)
    }
  }
}
