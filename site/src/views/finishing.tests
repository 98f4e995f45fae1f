// Finishing a set, what it keeps afterwards, and reopening it.
import test_tabs { BrowserTab, css, open_tab }
import ./helpers {
  add_fiddler, card_titles, click_all, finish_anyway, first_two_cards, gear_column, gear_entry,
  give, headed_by, kite_cards, mark_dead, pick_band, reopen_set, tick_card, tick_kite_hospital,
  tick_next, tick_the_rest, view_band,
}
import ../rules/bands { SetIndex, sample_bands }

with test_tabs

test "finishing early asks first, and a finished set can be reopened" {
  tab = open_tab("/")
  tab.click("Finish this set")
  expect tab.is_visible("Finish with 11 cards not ticked?")
  tab.click("Cancel")
  expect tab.count(css(".set.finished")) == 1
  finish_anyway(tab)
  expect tab.texts(css("h2")) == ["Kite Hospital → Dolores Tide"]
  reopen_set(tab, "Kite Hospital")
  expect tab.count(css(".set.finished")) == 1
}

test "a finished set's cards are all shown as done" {
  tab = open_tab("/")
  pick_band(tab, "Marsh Marigolds")
  expect tab.count(css(".step")) == 12 and tab.count(css(".step.done")) == 12
}

fn done_buttons(tab: BrowserTab) -> Int { tab.count(css(".step button", text: "Done")) }

test "a finished set keeps her order, and only the present set has Done" {
  tab = open_tab("/")
  tick_card(tab, "Carry SM58 A")
  finish_anyway(tab)
  expect card_titles(tab).size == 7 and done_buttons(tab) == 7
  expect tab.texts(css(".estimate strong")) == ["6 min 5 s"]
  view_band(tab, "Kite Hospital")
  expect card_titles(tab) == headed_by(["Carry SM58 A"]) and tab.count(css(".step button")) == 0
  view_band(tab, "Tin Roof Parade")
  expect not card_titles(tab).is_empty() and tab.count(css(".step button")) == 0
}

// A set's cards and what was backstage, and then its column of the gear sheet.
fn record_of(tab: BrowserTab, set: SetIndex) -> List<Text> {
  pick_band(tab, sample_bands[set].name)
  said = tab.texts(css(".step, .backstage")) + gear_column(tab, set)
  tab.click(css(".now"))
  said
}

test "a later change of plan doesn't alter where gear was during a finished set" {
  tab = open_tab("/")
  for _ in 0..3 { finish_anyway(tab) }
  account = record_of(tab, 3)
  expect account.has("Backstage for Beto’s accordion")
  give(tab, "Beto’s accordion: Clip-on A", "Passive DI")
  expect tab.is_visible("Clip-on A is backstage, and isn’t needed now. Put it in the case.")
  tab.reload()
  expect record_of(tab, 3) == account
}

test "a finished set's card goes on saying what it said when it was ticked" {
  tab = open_tab("/")
  tick_kite_hospital(tab)
  pick_band(tab, "Dolores Tide")
  click_all(tab, ["Patch", "Rig backstage: Dolores’s vocal", "Cards"])
  tab.click(css(".now"))
  tab.click("Finish this set")
  for _ in 0..2 {
    expect tab.is_visible("For Dolores’s vocal, front center. It’s rigged and waiting backstage.")
    pick_band(tab, "Kite Hospital")
    expect tab.texts(css(".step p"))[..2] == first_two_cards
    tab.reload()
  }
}

test "a ticked card goes on naming a player who has left, even once the set is finished" {
  tab = open_tab("/")
  add_fiddler(tab)
  tick_the_rest(tab)
  said = tab.texts(css(".step p"))
  expect said.has("Toward Bridie (guest spot) and Mika (front right).")
  click_all(tab, ["Remove fiddler", "Remove her", "Done", "Not done"])
  expect tab.texts(css(".step p"))[..said.size] == said
  finish_anyway(tab)
  tab.reload()
  tab.click(css("#set-1"))
  expect tab.texts(css(".step p"))[..said.size] == said
}

test "reopening a set that was finished by mistake brings every card back, even after a reload" {
  tab = open_tab("/")
  began = tab.texts(css(".step, .staying, .estimate, .panel"))
  finish_anyway(tab)
  tab.reload()
  reopen_set(tab, "Kite Hospital")
  expect card_titles(tab) == kite_cards
  expect tab.texts(css(".step, .staying, .estimate, .panel")) == began
}

test "the cards that were ticked come back ticked, in her order" {
  tab = open_tab("/")
  ticked: List<Text> = ["Plug in e609", "Unplug KMS 105"]
  for title in ticked { tick_card(tab, title) }
  finish_anyway(tab)
  tab.reload()
  reopen_set(tab, "Kite Hospital")
  expect card_titles(tab) == headed_by(ticked)
  expect tab.texts(css(".step.done h3")) == ["Plug in e609"]
  expect tab.texts(css(".just_done :is(h3, button)")) == ["Unplug KMS 105", "Not done"]
  expect tab.texts(css(".next h3")) == ["Unplug KM 184 B"]
  expect tab.texts(css(".staying strong")) == ["Beta 52", "SM57 A", "KM 184 A"]
  expect tab.texts(css(".estimate strong")) == ["8 min"]
  expect gear_entry(tab, :sm58_b, 1) == "Ansel’s vocal socket 15 Now in the case"
}

test "once a later card has changed the stage, a reopened set starts from there" {
  tab = open_tab("/")
  finish_anyway(tab)
  tick_card(tab, "Unplug Active DI B")
  reopen_set(tab, "Kite Hospital")
  expect card_titles(tab) == ["Plug in Active DI B"] and tab.count(css(".staying li")) == 8
  expect tab.texts(css(".estimate strong")) == ["4 min"]
}

test "Reopen doesn't ask before it drops the next set's ticks, and their gear stays in the case" {
  tab = open_tab("/")
  tick_next(tab, 2)
  reopen_set(tab, "Marsh Marigolds")
  expect tab.count(css("dialog")) == 0
  expect tab.texts(css(".step .what")) == [
    "Plug in KM 184 B For Josie’s banjo, front left. It’s in the case.",
    "Plug in KMS 105 For Wren’s vocal, front center. It’s in the case.",
  ]
  expect tab.count(css(".staying li")) == 6
  expect tab.texts(css(".estimate")) == ["5 min of the 20 min gap"]
}

test "a finished set keeps its dead socket, and so can't be reopened" {
  tab = open_tab("/")
  mark_dead(tab, 6)
  reopen_set(tab, "Marsh Marigolds")
  expect tab.is_visible("This set used a socket that’s dead now. Mark it as working first.")
  tab.click("Patch")
  expect tab.is_disabled("Josie’s banjo: socket 6")
}
