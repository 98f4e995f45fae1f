// Where gear is said to be, as cards are ticked and the plan changes.
import test_tabs { BrowserTab, css, open_tab }
import ./helpers {
  click_all, finish_anyway, first_two_cards, gear_entry, give, pick_band, pick_option,
  tick_kite_hospital, tick_next, tick_the_rest, view_band,
}

with test_tabs

// The time on the card that has these words.
fn time_of(tab: BrowserTab, detail: Str) -> Text? {
  tab.texts(css(".step .time")).get(try tab.texts(css(".step p")).find(detail))
}

fn toggle_rigging(tab: BrowserTab, band: Str, input: Str) {
  view_band(tab, band)
  click_all(tab, ["Patch", "Rig backstage: {input}"])
  view_band(tab, "Kite Hospital")
}

test "a mic that's wanted back after it was unplugged gets a card, and isn't said to stay" {
  tab = open_tab("/")
  tick_next(tab, 2)
  pick_option(tab, "Ansel’s vocal: SM58 B", "KMS 105")
  tab.click("Make the swap")
  expect tab.is_visible("Ansel’s vocal: socket 14")
  tab.click("Cards")
  expect tab.texts(css(".staying .jack")) == ["1", "2", "3"]
  expect tab.is_visible("For Ansel’s vocal, front center. It’s in the case.")

  // It ends up just where it began, but it didn't stay there.
  tick_the_rest(tab)
  expect tab.texts(css(".staying .jack")) == ["1", "2", "3"]
}

test "a mic that a ticked card put in the case is fetched from there, even after a reload" {
  tab = open_tab("/")
  tick_next(tab, 2)
  give(tab, "Ansel’s acoustic guitar: Active DI B", "KM 184 B")
  for _ in 0..2 {
    expect tab.texts(css(".step p"))[..2] == first_two_cards
    expect time_of(tab, "For Ansel’s acoustic guitar, front center. It’s in the case.") == "1 min"
    tab.reload()
  }
}

test "rigging a mic for the next band changes its card only if that isn't ticked" {
  tab = open_tab("/")
  tick_next(tab, 2)
  toggle_rigging(tab, "Dolores Tide", "Dolores’s vocal")
  expect tab.texts(css(".step p"))[..2] == first_two_cards
  tab.click("Not done")
  expect tab.texts(css(".next p"))
    == ["From the vocal, front center. Send it backstage to be rigged."]
}

test "gear that was rigged is still backstage after its input has been given something else" {
  tab = open_tab("/")
  give(tab, "Felix’s keys: Stereo DI A", "Stereo DI B")
  expect tab.texts(css(".stray"))
    == ["Stereo DI A is backstage, and isn’t needed now. Put it in the case."]
  give(tab, "Felix’s keys: Stereo DI B", "Stereo DI A")
  expect tab.count(css(".stray")) == 0
  expect time_of(tab, "For Felix’s keys, back right. It’s rigged and waiting backstage.") == "20 s"
}

test "a mic that was set aside and is no longer wanted is put away before the line check" {
  tab = open_tab("/")

  // Two direct boxes trade sockets, so one of them has to come out for a moment.
  give(tab, "Noor’s bass: socket 4", "5")
  give(tab, "Ansel’s acoustic guitar: socket 6", "4")
  tick_next(tab, 4)
  expect tab.count(css(".stray")) == 0

  give(tab, "Noor’s bass: Active DI A", "D112")
  expect tab.texts(css(".just_done p"))
    == ["From the upright bass, back left. Set it aside, as it goes back in soon."]
  expect tab.texts(css(".stray"))
    == ["Active DI A is set aside, and isn’t needed now. Put it in the case."]
}

test "stray gear lies where it was until the set is finished, and is then in the case" {
  tab = open_tab("/")
  give(tab, "Felix’s keys: Stereo DI A", "Stereo DI B")
  tick_kite_hospital(tab)
  expect tab.texts(css(".stray"))
    == ["Stereo DI A is backstage, and isn’t needed now. Put it in the case."]
  expect gear_entry(tab, :stereo_di_a, 1) == "Goes in the case Now backstage"
  tab.click("Finish this set")
  expect tab.texts(css(".waiting :is(h3, p, .wait, .time)")) == [
    "Plug in Stereo DI A",
    "For Booker’s keys, back right. It’s in the case.",
    "Wait until Stereo DI B is out of 9+10.",
    "1 min",
  ]
}

test "her word is taken on what was rigged for the present band" {
  tab = open_tab("/")
  tab.click("Patch")
  tab.click("Rig backstage: Felix’s keys")
  tab.click("Rig backstage: Mika’s guitar amp")
  tab.click("Cards")
  expect tab.is_visible("For Felix’s keys, back right. It’s in the case.")
  expect tab.is_visible("For Mika’s guitar amp, front right. It’s rigged and waiting backstage.")
}

test "an unplugged mic is sent backstage when it's wanted there" {
  tab = open_tab("/")
  pick_band(tab, "Tin Roof Parade")
  expect tab.is_visible("From the sax, front left. Send it backstage to be rigged.")
}

test "the next band's mic is fetched from backstage once the set is playing" {
  tab = open_tab("/")
  finish_anyway(tab)
  tick_next(tab, 7)
  last_card = tab.texts(css(".panel p"))
  pick_option(tab, "Sol’s guitar amp: e609", "SM57 C")
  expect tab.has_text(css(".explanation"), "SM57 C is backstage")
  click_all(tab, ["Make the swap", "Cards"])
  expect time_of(tab, "For Sol’s guitar amp, front right. It’s rigged and waiting backstage.")
    == "20 s"
  expect tab.texts(css(".estimate strong")) == ["6 min 45 s"]
  expect last_card.has(
    "Going backstage now, to be rigged for Tin Roof Parade: SM57 C and Clip-on B"
  )
}

test "until the set is playing, the next band's mic is in the case" {
  tab = open_tab("/")
  finish_anyway(tab)
  pick_option(tab, "Sol’s guitar amp: e609", "SM57 C")
  expect tab.texts(css(".explanation"))
    == ["SM57 C will be rigged during this set, for Zuri’s congas in Tin Roof Parade."]
  click_all(tab, ["Make the swap", "Cards"])
  expect time_of(tab, "For Sol’s guitar amp, front right. It’s in the case.") == "1 min"
}

test "gear that's marked while a set plays goes backstage, until the tick is taken back" {
  tab = open_tab("/")
  tick_kite_hospital(tab)
  for said in [
    "Going backstage now, to be rigged for Dolores Tide: Clip-on A and KMS 105",
    "KMS 105 is backstage, and isn’t needed now. Put it in the case.",
  ] {
    pick_band(tab, "Dolores Tide")
    click_all(tab, ["Patch", "Rig backstage: Dolores’s vocal", "Cards"])
    tab.reload()
    expect tab.texts(css(".panel p"))[0] == said
    expect tab.texts(css(".estimate strong")) == ["8 min"]
  }

  tab.click("Not done")
  expect tab.texts(css(".panel p"))[0]
    == "Will be rigged during the set, for Dolores Tide: Clip-on A"
}

test "a mic isn't backstage once the card that sent it there is taken back" {
  tab = open_tab("/")
  tick_kite_hospital(tab)
  give(tab, "Ansel’s vocal: SM58 B", "SM58 C")
  tick_next(tab, 2)
  give(tab, "Ansel’s vocal: SM58 C", "SM58 B")
  view_band(tab, "Dolores Tide")
  give(tab, "Booker’s vocal: SM58 B", "SM58 C")
  toggle_rigging(tab, "Dolores Tide", "Booker’s vocal")
  expect tab.texts(css(".next h3")) == ["Unplug SM58 C"]
  if each(false, true) { click_all(tab, ["Done", "Not done"]) }

  toggle_rigging(tab, "Dolores Tide", "Booker’s vocal")
  expect tab.texts(css(".just_done h3")) == ["Plug in SM58 C"]
  tab.click("Not done")
  expect gear_entry(tab, :sm58_c, 1) == "In the case"
  expect not tab.has_text(css(".panel"), "SM58 C")
}

test "her word that gear was never rigged stands when the card that fetched it is taken back" {
  tab = open_tab("/")
  give(tab, "Felix’s keys: Stereo DI A", "Stereo DI B")
  tick_kite_hospital(tab)
  give(tab, "Felix’s keys: Stereo DI B", "Stereo DI A")
  toggle_rigging(tab, "Kite Hospital", "Felix’s keys")
  tick_next(tab, 2)
  expect tab.texts(css(".just_done p"))
    == ["For Felix’s keys, back right. It’s rigged and waiting backstage."]

  is_taken_back_first = each(false, true)
  if is_taken_back_first { tab.click("Not done") }
  toggle_rigging(tab, "Kite Hospital", "Felix’s keys")
  tab.reload()
  if not is_taken_back_first { tab.click("Not done") }
  expect tab.texts(css(".next p")) == ["For Felix’s keys, back right. It’s in the case."]
}
