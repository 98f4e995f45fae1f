import test_tabs { BrowserTab, css, open_tab }
import ./helpers {
  add_fiddler, card_titles, click_all, finish_anyway, gear_column, gear_entry, give, pick_band,
  pick_option, reopen_set, tick_kite_hospital, tick_next, tick_the_rest, view_band,
}
import ../rules/bands { sample_bands }

with test_tabs

test "the first screen has the cards from the opening band to the second" {
  tab = open_tab("/")
  expect tab.texts(css("h2")) == ["Marsh Marigolds → Kite Hospital"]
  expect tab.texts(css(".staying .jack")) == ["1", "2", "3"]
  expect tab.texts(css(".staying strong")) == ["Beta 52", "SM57 A", "KM 184 A"]
  expect card_titles(tab) == [
    "Unplug KM 184 B", "Unplug KMS 105", "Hand over Active DI A", "Repatch Active DI B",
    "Carry SM58 A",
    "Plug in Stereo DI A", "Plug in e609", "Plug in SM58 B",
    "Mute the left wedge", "Unmute and turn the right wedge", "Turn the back right wedge",
  ]
  expect tab.texts(css(".step .where b"))
    == ["6", "14", "4", "5", "6", "13", "9+10", "12", "15", "Mix 1", "Mix 3", "Mix 5"]
  expect tab.texts(css(".step p")) == [
    "From the banjo, front left. Put it in the case.",
    "From the vocal, front center. Put it in the case.",
    "Don’t unplug it. It stays at back left, for Noor’s bass.",
    "It stays at front center, for Ansel’s acoustic guitar.",
    "Don’t unplug it. Take it from front left to front right, for Mika’s vocal.",
    "For Felix’s keys, back right. It’s rigged and waiting backstage.",
    "For Mika’s guitar amp, front right. It’s in the case.",
    "For Ansel’s vocal, front center. It’s in the case.",
    "Nobody in this band is on it.",
    "Toward Mika (front right).",
    "Toward Pip (drum riser) and Felix (back right).",
  ]
  expect tab.texts(css(".step .time")).join(", ")
    == "20 s, 20 s, 15 s, 20 s, 40 s, 20 s, 1 min, 1 min, 15 s, 15 s, 15 s"
}

test "a wedge that was muted for one band is unmuted for the next" {
  tab = open_tab("/")
  expect tab.is_visible("Mute the left wedge")
  pick_band(tab, "Dolores Tide")
  expect tab.texts(css(".monitor .what")).first()
    == "Unmute and turn the left wedge Toward Ines (front left)."
}

test "each estimate is shown against its gap" {
  tab = open_tab("/")
  expect tab.texts(css(".fit"))
    == ["Finished", "8 of 10 min", "7 of 10 min", "12 of 10 min", "9 of 12 min", "7 of 12 min"]
  expect tab.texts(css(".fit.late")) == ["12 of 10 min"]
  expect tab.texts(css(".estimate, .verdict")) == ["8 min of the 10 min gap", "2 min to spare"]
  pick_band(tab, "Tin Roof Parade")
  expect tab.texts(css(".estimate, .verdict"))
    == ["11 min 40 s of the 10 min gap", "1 min 40 s over"]
  expect not tab.is_visible("Done") and not tab.is_visible("Finish this set")
}

test "cards are ticked in order, can be taken back, and outlast a reload" {
  tab = open_tab("/")
  tick_next(tab, 3)
  expect tab.is_focused("Done")
  tab.reload()
  expect tab.texts(css(".next h3")) == ["Repatch Active DI B"]
  tab.click("Not done")
  expect tab.texts(css(".next h3")) == ["Hand over Active DI A"]
  tab.click("Undo")
  expect tab.texts(css(".next h3")) == ["Repatch Active DI B"] and tab.is_disabled("Undo")
  tab.click("Redo")
  expect tab.texts(css(".next h3")) == ["Hand over Active DI A"]
}

test "a whole day can be worked through, and started over" {
  tab = open_tab("/")
  for _ in 0..5 {
    tick_the_rest(tab)
    tab.click("Finish this set")
  }

  expect tab.count(css(".set.finished")) == 6 and tab.is_visible("Velvet Antenna have played")
  expect tab.is_visible("That’s the day.")
  tab.click("Start over")
  tab.click("Erase my changes")
  expect tab.count(css(".set.finished")) == 1 and tab.texts(css(".next h3")) == ["Unplug KM 184 B"]
}

test "finishing early asks first, and a finished set can be reopened" {
  tab = open_tab("/")
  tab.click("Finish this set")
  expect tab.is_visible("Finish with 11 cards not ticked?")
  tab.click("Cancel")
  expect tab.count(css(".set.finished")) == 1
  finish_anyway(tab)
  expect tab.texts(css("h2")) == ["Kite Hospital → Dolores Tide"]
  reopen_set(tab, "Kite Hospital")
  expect tab.count(css(".set.finished")) == 1
}

test "a second tab follows the first, and can't undo its work" {
  (first, second) = (open_tab("/"), open_tab("/"))
  second.click("Done")
  first.click("Done")
  expect second.texts(css(".next h3")) == ["Hand over Active DI A"] and second.is_disabled("Undo")
}

test "Finish anyway can't finish a band that it didn't ask about" {
  (first, second) = (open_tab("/"), open_tab("/"))
  first.click("Finish this set")
  click_all(second, ["Bands", "Cancel Kite Hospital", "Cancel the band"])
  expect not first.is_visible("Finish anyway")
  expect first.texts(css(".set:has(.now) strong")) == ["Dolores Tide"]
  expect first.texts(css(".set.finished strong")) == ["Marsh Marigolds"]

  // She can be asked again.
  finish_anyway(first)
  expect first.texts(css(".set.finished strong")) == ["Marsh Marigolds", "Dolores Tide"]
}

test "the keys can't change the day behind the question about finishing" {
  tab = open_tab("/")
  click_all(tab, ["Bands", "Cancel Kite Hospital", "Cancel the band", "Cards", "Finish this set"])

  tab.press("ctrl+z")
  tab.click("Finish anyway")
  expect tab.texts(css(".set.finished strong")) == ["Marsh Marigolds", "Dolores Tide"]
}

test "a mic that's wanted back after it was unplugged gets a card, and isn't said to stay" {
  tab = open_tab("/")
  tick_next(tab, 2)
  pick_option(tab, "Ansel’s vocal: SM58 B", "KMS 105")
  tab.click("Make the swap")
  expect tab.is_visible("Ansel’s vocal: socket 14")
  tab.click("Cards")
  expect tab.texts(css(".staying .jack")) == ["1", "2", "3"]
  expect tab.is_visible("For Ansel’s vocal, front center. It’s in the case.")

  // It ends up just where it began, but it didn't stay there.
  tick_the_rest(tab)
  expect tab.texts(css(".staying .jack")) == ["1", "2", "3"]
}

const first_two_cards: List<Text> = [
  "From the banjo, front left. Put it in the case.",
  "From the vocal, front center. Put it in the case.",
]

// The time on the card that has these words.
fn time_of(tab: BrowserTab, detail: Str) -> Text? {
  tab.texts(css(".step .time")).get(try tab.texts(css(".step p")).find(detail))
}

test "a mic that a ticked card put in the case is fetched from there, even after a reload" {
  tab = open_tab("/")
  tick_next(tab, 2)
  give(tab, "Ansel’s acoustic guitar: Active DI B", "KM 184 B")
  for _ in 0..2 {
    expect tab.texts(css(".step p"))[..2] == first_two_cards
    expect time_of(tab, "For Ansel’s acoustic guitar, front center. It’s in the case.") == "1 min"
    tab.reload()
  }
}

test "rigging a mic for the next band changes its card only if that isn't ticked" {
  tab = open_tab("/")
  tick_next(tab, 2)
  toggle_rigging(tab, "Dolores Tide", "Dolores’s vocal")
  expect tab.texts(css(".step p"))[..2] == first_two_cards
  tab.click("Not done")
  expect tab.texts(css(".next p"))
    == ["From the vocal, front center. Send it backstage to be rigged."]
}

test "gear that was rigged is still backstage after its input has been given something else" {
  tab = open_tab("/")
  give(tab, "Felix’s keys: Stereo DI A", "Stereo DI B")
  expect tab.texts(css(".stray"))
    == ["Stereo DI A is backstage, and isn’t needed now. Put it in the case."]
  give(tab, "Felix’s keys: Stereo DI B", "Stereo DI A")
  expect tab.count(css(".stray")) == 0
  expect time_of(tab, "For Felix’s keys, back right. It’s rigged and waiting backstage.") == "20 s"
}

test "a mic that was set aside and is no longer wanted is put away before the line check" {
  tab = open_tab("/")

  // Two direct boxes trade sockets, so one of them has to come out for a moment.
  give(tab, "Noor’s bass: socket 4", "5")
  give(tab, "Ansel’s acoustic guitar: socket 6", "4")
  tick_next(tab, 4)
  expect tab.count(css(".stray")) == 0

  give(tab, "Noor’s bass: Active DI A", "D112")
  expect tab.texts(css(".just_done p"))
    == ["From the upright bass, back left. Set it aside, as it goes back in soon."]
  expect tab.texts(css(".stray"))
    == ["Active DI A is set aside, and isn’t needed now. Put it in the case."]
}

test "her word is taken on what was rigged for the present band" {
  tab = open_tab("/")
  tab.click("Patch")
  tab.click("Rig backstage: Felix’s keys")
  tab.click("Rig backstage: Mika’s guitar amp")
  tab.click("Cards")
  expect tab.is_visible("For Felix’s keys, back right. It’s in the case.")
  expect tab.is_visible("For Mika’s guitar amp, front right. It’s rigged and waiting backstage.")
}

test "a double tap ticks one card" {
  tab = open_tab("/")
  tab.resize(1180, 820)

  // Asking for a position moves the test to a real browser, where the second tap finds a button.
  _ = tab.bounding_box("Done")
  tab.double_click("Done")
  expect tab.texts(css(".next h3")) == ["Unplug KMS 105"]
}

test "the bar is drawn to scale, and fades as cards are done" {
  tab = open_tab("/")
  tab.click("Done")
  expect tab.count(css(".bar .spent")) == 1 and tab.count(css(".overrun")) == 0

  // The line check is 3 minutes of 10, and the brass band's overrun is 100 seconds of 700.
  expect percent_of_bar(tab, ".line-check") == 30.0
  pick_band(tab, "Tin Roof Parade")
  expect percent_of_bar(tab, ".overrun") == 14.0
}

fn percent_of_bar(tab: BrowserTab, piece: Str) -> F64 {
  (100.0 * tab.bounding_box(css(piece)).width / tab.bounding_box(css(".bar")).width).round()
}

test "an unplugged mic is sent backstage when it's wanted there" {
  tab = open_tab("/")
  pick_band(tab, "Tin Roof Parade")
  expect tab.is_visible("From the sax, front left. Send it backstage to be rigged.")
}

test "a finished set's cards are all shown as done" {
  tab = open_tab("/")
  pick_band(tab, "Marsh Marigolds")
  expect tab.count(css(".step")) == 12 and tab.count(css(".step.done")) == 12
}

// A set's cards and what was backstage, and then its column of the gear sheet.
fn account_of(tab: BrowserTab, set: SetIndex) -> List<Text> {
  pick_band(tab, sample_bands[set].name)
  said = tab.texts(css(".step, .backstage")) + gear_column(tab, set)
  tab.click(css(".now"))
  said
}

test "a later change of plan doesn't alter where gear was during a finished set" {
  tab = open_tab("/")
  for _ in 0..3 { finish_anyway(tab) }
  account = account_of(tab, 3)
  expect account.has("Backstage for Beto’s accordion")
  give(tab, "Beto’s accordion: Clip-on A", "Passive DI")
  expect tab.is_visible("Clip-on A is backstage, and isn’t needed now. Put it in the case.")
  tab.reload()
  expect account_of(tab, 3) == account
}

test "a finished set's card goes on saying what it said when it was ticked" {
  tab = open_tab("/")
  tick_kite_hospital(tab)
  pick_band(tab, "Dolores Tide")
  click_all(tab, ["Patch", "Rig backstage: Dolores’s vocal", "Cards"])
  tab.click(css(".now"))
  tab.click("Finish this set")
  for _ in 0..2 {
    expect tab.is_visible("For Dolores’s vocal, front center. It’s rigged and waiting backstage.")
    pick_band(tab, "Kite Hospital")
    expect tab.texts(css(".step p"))[..2] == first_two_cards
    tab.reload()
  }
}

test "a set plays from the tick that first leaves it no cards, until that's taken back" {
  tab = open_tab("/")
  tick_next(tab, 10)
  expect tab.texts(css(".now")) == ["Now"]
  tab.click("Done")
  give(tab, "Ansel’s vocal: SM58 B", "SM58 C")
  for button in ["Done", "Done", "Not done", "Not done", "Not done"] {
    expect tab.texts(css(".now")) == ["Playing"]
    tab.click(button)
  }

  expect tab.texts(css(".now")) == ["Now"]
  tab.click("Undo")
  tick_next(tab, 2)
  tab.click("Finish this set")
  expect tab.texts(css(".now")) == ["Now"]
}

test "the next band's mic is fetched from backstage once the set is playing" {
  tab = open_tab("/")
  finish_anyway(tab)
  tick_next(tab, 7)
  last_card = tab.texts(css(".panel p"))
  pick_option(tab, "Sol’s guitar amp: e609", "SM57 C")
  expect tab.has_text(css(".explanation"), "SM57 C is backstage")
  click_all(tab, ["Make the swap", "Cards"])
  expect time_of(tab, "For Sol’s guitar amp, front right. It’s rigged and waiting backstage.")
    == "20 s"
  expect tab.texts(css(".estimate strong")) == ["6 min 45 s"]
  expect last_card.has(
    "Going backstage now, to be rigged for Tin Roof Parade: SM57 C and Clip-on B"
  )
}

test "until the set is playing, the next band's mic is in the case" {
  tab = open_tab("/")
  finish_anyway(tab)
  pick_option(tab, "Sol’s guitar amp: e609", "SM57 C")
  expect tab.texts(css(".explanation"))
    == ["SM57 C will be rigged during this set, for Zuri’s congas in Tin Roof Parade."]
  click_all(tab, ["Make the swap", "Cards"])
  expect time_of(tab, "For Sol’s guitar amp, front right. It’s in the case.") == "1 min"
}

test "gear that's marked while a set plays goes backstage, until the tick is taken back" {
  tab = open_tab("/")
  tick_kite_hospital(tab)
  for said in [
    "Going backstage now, to be rigged for Dolores Tide: Clip-on A and KMS 105",
    "KMS 105 is backstage, and isn’t needed now. Put it in the case.",
  ] {
    pick_band(tab, "Dolores Tide")
    click_all(tab, ["Patch", "Rig backstage: Dolores’s vocal", "Cards"])
    tab.reload()
    expect tab.texts(css(".panel p"))[0] == said
    expect tab.texts(css(".estimate strong")) == ["8 min"]
  }

  tab.click("Not done")
  expect tab.texts(css(".panel p"))[0]
    == "Will be rigged during the set, for Dolores Tide: Clip-on A"
}

fn reopen_with_no_cards(tab: BrowserTab) {
  tick_kite_hospital(tab)
  tab.click("Finish this set")
  reopen_set(tab, "Kite Hospital")
}

test "a set that no tick left without cards plays when she says so, until she takes that back" {
  tab = open_tab("/")
  expect not tab.is_visible("They’re playing")
  reopen_with_no_cards(tab)

  expect tab.count(css(".step")) == 0 and tab.texts(css(".now")) == ["Now"]
  tab.click("They’re playing")
  tab.reload()
  expect tab.texts(css(".now")) == ["Playing"] and not tab.is_visible("They’re playing")
  expect tab.has_text(
    css(".panel"),
    "Going backstage now, to be rigged for Dolores Tide: Clip-on A",
  )

  // Later ticks have to be taken back first.
  give(tab, "Ansel’s vocal: SM58 B", "SM58 C")
  tab.click("Done")
  expect not tab.is_visible("Not playing yet")
  tab.click("Not done")
  expect tab.texts(css(".now")) == ["Playing"]
  tab.click("Not playing yet")
  expect tab.texts(css(".now")) == ["Now"] and not tab.is_visible("They’re playing")
  tab.click("Undo")
  expect tab.texts(css(".now")) == ["Playing"]
}

test "her word that they're playing has to be taken back before the last card is" {
  tab = open_tab("/")
  reopen_with_no_cards(tab)

  // The mic's two cards are done, and then the wedges turn out to be right as they are.
  give(tab, "Ansel’s vocal: SM58 B", "SM58 C")
  give(tab, "Pip’s monitor: Mix 5", "Mix 4")
  tick_next(tab, 2)
  give(tab, "Pip’s monitor: Mix 4", "Mix 5")
  expect tab.is_visible("Not done")
  tab.click("They’re playing")
  expect not tab.is_visible("Not done")
  tab.click("Not playing yet")
  expect tab.is_visible("Not done") and tab.is_visible("They’re playing")
}

test "a ticked card goes on naming a player who has left, even once the set is finished" {
  tab = open_tab("/")
  add_fiddler(tab)
  tick_the_rest(tab)
  said = tab.texts(css(".step p"))
  expect said.has("Toward Bridie (guest spot) and Mika (front right).")
  click_all(tab, ["Remove fiddler", "Remove her", "Done", "Not done"])
  expect tab.texts(css(".step p"))[..said.size] == said
  finish_anyway(tab)
  tab.reload()
  tab.click(css("#set-1"))
  expect tab.texts(css(".step p"))[..said.size] == said
}

fn toggle_rigging(tab: BrowserTab, band: Str, input: Str) {
  view_band(tab, band)
  click_all(tab, ["Patch", "Rig backstage: {input}"])
  view_band(tab, "Kite Hospital")
}

test "a mic isn't backstage once the card that sent it there is taken back" {
  tab = open_tab("/")
  tick_kite_hospital(tab)
  give(tab, "Ansel’s vocal: SM58 B", "SM58 C")
  tick_next(tab, 2)
  give(tab, "Ansel’s vocal: SM58 C", "SM58 B")
  view_band(tab, "Dolores Tide")
  give(tab, "Booker’s vocal: SM58 B", "SM58 C")
  toggle_rigging(tab, "Dolores Tide", "Booker’s vocal")
  expect tab.texts(css(".next h3")) == ["Unplug SM58 C"]
  if each(false, true) { click_all(tab, ["Done", "Not done"]) }

  toggle_rigging(tab, "Dolores Tide", "Booker’s vocal")
  expect tab.texts(css(".just_done h3")) == ["Plug in SM58 C"]
  tab.click("Not done")
  expect gear_entry(tab, :sm58_c, 1) == "In the case"
  expect not tab.has_text(css(".panel"), "SM58 C")
}

test "her word that gear was never rigged stands when the card that fetched it is taken back" {
  tab = open_tab("/")
  give(tab, "Felix’s keys: Stereo DI A", "Stereo DI B")
  tick_kite_hospital(tab)
  give(tab, "Felix’s keys: Stereo DI B", "Stereo DI A")
  toggle_rigging(tab, "Kite Hospital", "Felix’s keys")
  tick_next(tab, 2)
  expect tab.texts(css(".just_done p"))
    == ["For Felix’s keys, back right. It’s rigged and waiting backstage."]

  is_taken_back_first = each(false, true)
  if is_taken_back_first { tab.click("Not done") }
  toggle_rigging(tab, "Kite Hospital", "Felix’s keys")
  tab.reload()
  if not is_taken_back_first { tab.click("Not done") }
  expect tab.texts(css(".next p")) == ["For Felix’s keys, back right. It’s in the case."]
}

test "stray gear lies where it was until the set is finished, and is then in the case" {
  tab = open_tab("/")
  give(tab, "Felix’s keys: Stereo DI A", "Stereo DI B")
  tick_kite_hospital(tab)
  expect tab.texts(css(".stray"))
    == ["Stereo DI A is backstage, and isn’t needed now. Put it in the case."]
  expect gear_entry(tab, :stereo_di_a, 1) == "Goes in the case Now backstage"
  tab.click("Finish this set")
  expect tab.texts(css(".waiting :is(h3, p, .wait, .time)")) == [
    "Plug in Stereo DI A",
    "For Booker’s keys, back right. It’s in the case.",
    "Wait until Stereo DI B is out of 9+10.",
    "1 min",
  ]
}
