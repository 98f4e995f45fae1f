import test_tabs { BrowserTab, css, open_tab }
import ./helpers {
  add_band, add_players, card_titles, click_all, estimate, finish_anyway, full_band, give_input,
  lock_drums, mark_dead, open_lineup, start_new_day, tick_kite_hospital, use_lineup, view_band,
}

with test_tabs

fn changes(tab: BrowserTab) -> List<Text> { tab.texts(css(".set-changes li")) }

test "a new vocal is patched, and five are refused with the form kept" {
  tab = open_tab("/")
  open_lineup(tab, "Kite Hospital")
  give_input(tab, 2, "Vocal")
  tab.click("Preview")
  expect changes(tab) == ["Noor’s vocal: nothing → KMS 105 in socket 14, on Mix 4"]
  tab.click("Use this lineup")
  expect estimate(tab, "Kite Hospital") == "8 min 20 s of the 10 min gap"
  expect estimate(tab, "Dolores Tide") == "5 min 45 s of the 10 min gap"

  saved = tab.stored(:unsent, "show")
  open_lineup(tab, "Dolores Tide")
  for player in [2, 4] { give_input(tab, player, "Vocal") }
  tab.click("Preview")
  expect tab.texts(css(".refusal"))
    == ["Dolores Tide would need five vocal mics, and there are four."]
  expect not tab.is_visible("Use this lineup")
  tab.click("Back to the form")
  expect tab.texts(css(".chip")).count(chip => chip.starts_with("Vocal")) == 5
  expect tab.stored(:unsent, "show") == saved
  click_all(tab, ["Leave it as it is", "Undo"])
  expect tab.is_disabled("Undo")
}

test "a player who moves keeps her gear and sockets" {
  tab = open_tab("/")
  open_lineup(tab, "Kite Hospital")
  tab.type("Spot of player 5", "front left")
  tab.click("Preview")
  expect changes(tab) == ["Mika: front right → front left", "Mika’s monitor: Mix 3 → Mix 1"]
  tab.click("Use this lineup")
  expect estimate(tab, "Dolores Tide") == "7 min 25 s of the 10 min gap"
  expect estimate(tab, "Kite Hospital") == "6 min 50 s of the 10 min gap"
  expect tab.texts(css(".staying strong")).has("SM58 A")
}

fn expect_fault(tab: BrowserTab, sentence: Str) {
  tab.click("Preview")
  expect tab.texts(css(".fault")) == [sentence] and tab.count(css(".preview")) == 0
  tab.click("Leave it as it is")
  open_lineup(tab, "Kite Hospital")
}

test "each bad entry gets its sentence" {
  tab = open_tab("/")
  open_lineup(tab, "Kite Hospital")
  tab.type("Spot of player 5", "front center")
  expect_fault(tab, "Ansel and Mika are both at front center, and each needs a spot of their own.")
  give_input(tab, 5, "Snare")
  expect_fault(tab, "Mika’s snare belongs on the drum riser, not at front right.")
  for input in ["Vocal", "Congas"] { give_input(tab, 1, input) }
  expect_fault(tab, "Pip can have at most four inputs.")
  tab.type("Name of player 2", " ")
  expect_fault(tab, "Give player 2 a name of 1 to 30 characters.")
  tab.click("Add a player")
  expect tab.is_disabled("Add a player") and not tab.texts(css("option")).has("guest spot")
}

test "a player leaves a band that's playing, and the ticked cards still name her" {
  tab = open_tab("/")
  tick_kite_hospital(tab)
  said = tab.texts(css(".step .what"))
  open_lineup(tab, "Kite Hospital")
  click_all(tab, ["Remove player 5", "Preview"])
  expect tab.texts(css(".warning"))
    == ["Kite Hospital are playing, and this would change their patch."]
  expect changes(tab) == [
    "Mika: front right, on Mix 3 → gone",
    "Mika’s guitar amp: e609 in socket 12 → nothing",
    "Mika’s vocal: SM58 A in socket 13 → nothing",
  ]
  tab.click("Use this lineup")
  for _ in 0..2 {
    view_band(tab, "Kite Hospital")
    expect tab.texts(css(".step .what"))[..11] == said and tab.texts(css(".now")) == ["Playing"]
    expect card_titles(tab)[11..] == ["Unplug e609", "Unplug SM58 A", "Mute the right wedge"]
    click_all(tab, ["Bands", "Cancel Kite Hospital"])
    expect tab.is_visible("Kite Hospital can’t be cancelled, as they’re playing.")
    tab.reload()
  }
}

test "one form renames, replaces and trims players, and names the locks on what goes" {
  tab = open_tab("/")
  click_all(tab, ["Add fiddler", "Add her", "Patch", "Lock Noor’s bass", "Lock Ansel’s vocal"])

  saved = tab.stored(:unsent, "show")
  tab.click("Lineup of Kite Hospital")
  tab.type("Name of player 4", "Anselm ")
  click_all(tab, ["Remove: Guitar amp", "Remove player 2"])
  add_players(tab, [("Ngozi", "back left", [])])
  tab.click("Preview")
  expect tab.texts(css(".refusal p")) == ["That would change what you’ve locked: Noor’s bass."]
  tab.click("Unlock and look again")
  expect changes(tab) == [
    "Noor: back left, on Mix 4 → gone",
    "Name: Ansel → Anselm",
    "Ngozi: new → back left, on Mix 4",
    "Noor’s bass: Active DI A in socket 4 → nothing",
    "Mika’s guitar amp: e609 in socket 12 → nothing",
  ]
  tab.click("Use this lineup")
  expect tab.texts(css("g.name")) == ["Pip", "Felix", "Anselm", "Mika", "Bridie", "Ngozi"]
  expect tab.is_disabled("Anselm’s vocal: socket 15")
  tab.click("Undo")
  expect tab.stored(:unsent, "show") == saved
}

test "a left-out vocal stays out, even with room for it, and needs no mic" {
  tab = open_tab("/")
  for socket in [5, 12, 16] { mark_dead(tab, socket) }
  mark_dead(tab, 11, leaving_out: ["Cass’s vocal"])
  open_lineup(tab, "Velvet Antenna")
  expect tab.texts(css(".chip")).any(chip => chip.starts_with("Vocal (left out)"))
  click_all(tab, ["Remove: Kick", "Remove: Snare"])
  tab.type("Name of player 6", "Cassie")
  use_lineup(tab)
  view_band(tab, "Velvet Antenna")
  expect tab.texts(css(".left-out p")) == ["Cassie’s vocal"]

  open_lineup(tab, "Velvet Antenna")
  for player in [1, 2, 3] { give_input(tab, player, "Vocal") }
  tab.click("Remove: Synth")
  tab.click("Preview")
  expect tab.texts(css(".refusal"))
    == ["Velvet Antenna would need five vocal mics, and there are four."]
}

test "a new band's drums are locked with the others" {
  tab = open_tab("/")
  lock_drums(tab)
  add_band(tab, "Late Shift", "23:30", "00:15")
  open_lineup(tab, "Late Shift")
  add_players(tab, [("Bo", "drum riser", ["Kick", "Snare", "Overhead"])])
  tab.click("Preview")
  expect changes(tab)[1] == "Bo’s kick: nothing → Beta 52 in socket 1, on Mix 4, locked"
  click_all(tab, ["Use this lineup", css("#set-6"), "Patch"])
  expect tab.texts(css(".gear:disabled, .sockets:disabled"))
    == ["Beta 52", "1", "SM57 A", "2", "KM 184 A 48V", "3"]
  expect tab.is_visible("Unlock drums")
}

test "a band that needs every socket is refused if one is dead" {
  tab = open_tab("/")
  mark_dead(tab, 3)
  start_new_day(tab, "Owls", "20:00", "21:00")
  open_lineup(tab, "Owls")
  add_players(tab, full_band)
  tab.click("Preview")
  expect tab.texts(css(".refusal"))
    == ["Owls would need 16 sockets, and the stage box has 15 working."]
}

test "a second band with the same full lineup has no cards, and plays when she says so" {
  set_time_limit(120s)
  tab = open_tab("/")
  start_new_day(tab, "Owls", "20:00", "21:00")
  add_band(tab, "Bats", "21:10", "22:00")
  for band in ["Owls", "Bats"] {
    open_lineup(tab, band)
    add_players(tab, full_band)
    use_lineup(tab)
  }

  tab.click("Sockets")
  expect tab.count(css(".entry")) == 32 and not tab.texts(css(".entry")).has("Free")
  click_all(tab, ["Cards"])
  finish_anyway(tab)
  expect estimate(tab, "Bats") == "3 min of the 10 min gap" and tab.count(css(".step")) == 0
  expect tab.texts(css(".now")) == ["Now"]
  tab.click("They’re playing")
  expect tab.texts(css(".now")) == ["Playing"]
}

test "with one powered socket left, a second input gets the passive box, and a third is refused" {
  tab = open_tab("/")
  start_new_day(tab, "Owls", "20:00", "21:00")
  for socket in [3, 4, 5, 6, 13] { mark_dead(tab, socket) }
  open_lineup(tab, "Owls")
  add_players(tab, [("Ada", "drum riser", ["Overhead"]), ("Bo", "front left", ["Fiddle", "Banjo"])])
  tab.click("Preview")
  expect tab.texts(css(".refusal"))
    == ["Owls would need 2 sockets with 48V, and the stage box has 1 working."]

  click_all(tab, ["Back to the form", "Remove: Banjo"])
  use_lineup(tab)
  tab.click("Patch")
  expect tab.texts(css(".source span, .gear, .sockets"))
    == ["Overhead", "KM 184 A 48V", "14", "Fiddle", "Passive DI", "1"]
  tab.click("Add fiddler")
  expect tab.texts(css(".refusal"))
    == ["No repair was found that gives every input its gear, its sockets and its power."]
}
