import test_tabs { BrowserTab, css, open_tab }
import ./helpers {
  add_band, click_all, estimate, fill_in_band, finish_anyway, lock_drums, mark_dead, start_new_day,
  view_band,
}

with test_tabs

fn end_kite_hospital(tab: BrowserTab, time: Str, moves_later: Bool = false) {
  click_all(tab, ["Bands", "Name and times of Kite Hospital"])
  tab.type("Ends", time)
  if moves_later {
    tab.click("Move every later set by as much as the end moves")
  }

  tab.click("Save")
}

test "a band that overruns eats the next gap, or moves every later set" {
  tab = open_tab("/")
  end_kite_hospital(tab, "14:10")
  expect estimate(tab, "Dolores Tide") == "6 min 5 s of the 5 min gap"
  expect tab.texts(css(".verdict")) == ["1 min 5 s over"]
  tab.click("Undo")
  expect tab.is_disabled("Undo")

  end_kite_hospital(tab, "14:10", moves_later: true)
  tab.reload()
  tab.click("Bands")
  expect tab.texts(css(".hours")) == [
    "12:30 to 13:10 Finished",
    "13:20 to 14:10 10 min gap before",
    "14:20 to 15:05 10 min gap before",
    "15:15 to 16:03 10 min gap before",
    "16:15 to 17:08 12 min gap before",
    "17:20 to 18:35 12 min gap before",
  ]

  saved = tab.stored(:unsent, "show")
  end_kite_hospital(tab, "14:21")
  expect tab.texts(css(".fault"))
    == ["The set can’t end after Dolores Tide start, at 14:20, unless the later sets move."]
  expect tab.value("Ends") == "14:21" and tab.stored(:unsent, "show") == saved
  tab.click("Leave it as it is")
  expect tab.is_disabled("Name and times of Marsh Marigolds")
    and tab.is_disabled("Cancel Marsh Marigolds")
}

test "a band is renamed everywhere" {
  tab = open_tab("/")
  click_all(tab, ["Bands", "Name and times of Dolores Tide"])
  tab.type("Band’s name", " Low Tide ")
  tab.click("Save")
  view_band(tab, "Low Tide")
  expect tab.texts(css("h2")) == ["Kite Hospital → Low Tide"]
  tab.click(css(".now"))
  for screen in ["Cards", "Gear", "Bands"] {
    tab.click(screen)
    expect tab.screen().contains("Low Tide") and not tab.screen().contains("Dolores Tide")
  }
}

test "each bad entry gets its sentence" {
  tab = open_tab("/")
  click_all(tab, ["Bands", "Add a band"])
  for (name, starts, ends, sentence) in [
    (" ", "19:00", "20:00", "Give the band a name of 1 to 30 characters."),
    ("Owls", "", "20:00", "Give the time that the set starts."),
    ("Owls", "19:00", "", "Give the time that the set ends."),
    (
      "Owls",
      "05:00",
      "06:00",
      "A set has to end after it starts, and the day runs from 06:00 to 05:59.",
    ),
    ("Owls", "18:29", "20:00", "The set can’t start before Velvet Antenna end, at 18:30."),
  ] {
    fill_in_band(tab, name, starts, ends)
    tab.click("Add them")
    expect tab.texts(css(".fault")) == [sentence] and tab.count(css(".set")) == 6
  }
}

test "bands are added past midnight, up to eight" {
  tab = open_tab("/")
  add_band(tab, "Late Shift", "23:30", "00:15")
  add_band(tab, "Last Orders", "00:30", "01:15")
  expect tab.is_disabled("Add a band") and tab.is_visible("A day has at most eight bands.")
  expect tab.texts(css(".who p")).last() == "No players yet"
  expect estimate(tab, "Last Orders") == "3 min of the 15 min gap"
  expect tab.texts(css("hgroup p")) == ["00:15 to 00:30"]

  // The band that she's looking at goes, and the page goes back to the present one.
  tab.click("Undo")
  expect tab.texts(css("h2")) == ["Marsh Marigolds → Kite Hospital"] and tab.count(css(".set")) == 7
}

test "a band that's added once the day is over follows on from the last" {
  tab = open_tab("/")
  for _ in 0..5 { finish_anyway(tab) }
  add_band(tab, "Encore", "18:30", "19:00")
  expect not tab.is_visible("That’s the day.")

  // Eleven inputs come out, and five wedges are muted.
  expect estimate(tab, "Encore") == "7 min 55 s of the 0 s gap" and tab.is_visible("Done")
}

test "a new day has one band, a bare stage and the same dead sockets, and is one Undo" {
  tab = open_tab("/")
  mark_dead(tab, 16)
  lock_drums(tab)
  tab.click("Done")
  saved = tab.stored(:unsent, "show")
  start_new_day(tab, "Dawn Chorus", "06:00", "06:00")
  expect tab.count(css(".fault")) == 1
  tab.click("Leave it as it is")
  expect tab.stored(:unsent, "show") == saved

  start_new_day(tab, "Dawn Chorus", "06:00", "06:30")
  tab.click("Undo")
  expect tab.stored(:unsent, "show") == saved
  tab.click("Redo")
  tab.reload()
  expect tab.texts(css("hgroup")) == ["Bare stage → Dawn Chorus 05:40 to 06:00"]
  expect tab.texts(css(".fit")) == ["3 of 20 min"] and tab.is_visible("Dead: 16")
  tab.click("Gear")
  expect tab.texts(css(".entry")) == List.filled(20, "In the case")

  click_all(tab, ["Start over", "Erase my changes"])
  expect tab.count(css(".set")) == 6 and tab.is_visible("Dead socket")
}

test "a changeover that just fills its gap isn't late" {
  tab = open_tab("/")
  click_all(tab, ["Bands", "Name and times of Kite Hospital"])
  tab.type("Starts", "13:18")
  tab.click("Save")
  expect estimate(tab, "Kite Hospital") == "8 min of the 8 min gap"
  expect tab.texts(css(".verdict")) == ["Nothing to spare"]
  expect tab.count(css(".verdict.late, #set-1 .late")) == 0 and tab.count(css("#set-3 .late")) == 1
}

test "later sets can move until the last ends at 05:59" {
  tab = open_tab("/")
  click_all(tab, ["Bands", "Name and times of Dolores Tide"])
  tab.type("Ends", "02:30")
  click_all(tab, ["Move every later set by as much as the end moves", "Save"])
  expect tab.texts(css(".fault"))
    == ["That would have Velvet Antenna end after 05:59, when the day is over."]
  tab.type("Ends", "02:29")
  tab.click("Save")
  expect tab.texts(css(".hours b")).last() == "04:44 to 05:59"
}

test "two bands may have the same name, and a sample band keeps its style" {
  tab = open_tab("/")
  click_all(tab, ["Bands", "Name and times of Dolores Tide"])
  tab.type("Band’s name", "Kite Hospital")
  click_all(tab, ["Save", css("#set-2"), "Patch"])
  expect tab.texts(css("h2")) == ["Kite Hospital → Kite Hospital", "Kite Hospital Slow soul"]
}
