// What one tab does when another changes the day.
import test_tabs { css, open_tab }
import ./views/helpers { add_fiddler, click_all, finish_anyway, pick_band }

with test_tabs

test "a second tab follows the first, and can't undo its work" {
  (first, second) = (open_tab("/"), open_tab("/"))
  second.click("Done")
  first.click("Done")
  expect second.texts(css(".next h3")) == ["Hand over Active DI A"] and second.is_disabled("Undo")
}

test "a tab that slept through another's work doesn't erase it" {
  (tab, other) = (open_tab("/"), open_tab("/", browser: "other"))
  add_fiddler(other)
  tab.store(:unsent, "show", other.stored(:unsent, "show"), is_heard: false)
  tab.click("Done")
  tab.reload()
  expect tab.is_visible("Remove fiddler")
}

test "whatever is asked of a day that's out of date, the page catches up and changes nothing" {
  set_time_limit(120s)
  buttons: List<Text> = each(
    ["Done"],
    ["Not done"],
    ["Undo"],
    ["Redo"],
    ["Finish this set", "Finish anyway"],
    [css(".set.finished"), "Reopen this set"],
    ["Lock drums", "Lock them"],
    ["Patch", "Lock Noor’s bass"],
    ["Patch", "Rig backstage: Felix’s keys"],
    ["Start over", "Erase my changes"],
  )
  tab = open_tab("/")
  click_all(tab, ["Done", "Add fiddler", "Add her"])
  newer = tab.stored(:unsent, "show")
  tab.click("Undo")
  tab.store(:unsent, "show", newer, is_heard: false)

  click_all(tab, buttons)
  expect tab.stored(:unsent, "show") == newer
  expect tab.is_visible("Another tab had changed the day, so that wasn’t done. This is the latest.")
  expect not tab.screen().contains("dead now")
  expect tab.is_disabled("Undo") and tab.is_disabled("Redo")
  click_all(tab, [css(".now"), "Remove fiddler", "Remove her"])
  expect tab.is_visible("Add fiddler")
}

test "whatever is open closes when another tab changes the day, and nothing comes of it" {
  set_time_limit(120s)
  buttons: List<Text> = each(
    ["Finish this set"],
    ["Start over"],
    ["Lock drums"],
    ["Dead socket", css(".tile:nth-child(5)")],
    ["Patch", "Noor’s bass: socket 4"],
    ["Bands", "Lineup of Kite Hospital"],
    ["Bands", "Name and times of Kite Hospital"],
    ["Bands", "Add a band"],
    ["Bands", "New day"],
  )
  (first, second) = (open_tab("/"), open_tab("/"))
  click_all(first, buttons)
  expect first.count(css("dialog")) > 0
  second.click("Done")
  expect first.count(css("dialog")) == 0
  expect first.texts(css(".set.finished strong")) == ["Marsh Marigolds"]
  expect second.texts(css(".just_done h3")) == ["Unplug KM 184 B"]
}

test "a dialog closes if another tab changes the plan under it" {
  tab = open_tab("/")
  pick_band(tab, "Kite Hospital")
  click_all(tab, ["Patch", "Ansel’s vocal: SM58 B"])
  expect tab.count(css("dialog")) == 1
  open_tab("/").click("Done")
  expect tab.count(css("dialog")) == 0
}

test "Finish anyway can't finish a band that it didn't ask about" {
  (first, second) = (open_tab("/"), open_tab("/"))
  first.click("Finish this set")
  click_all(second, ["Bands", "Cancel Kite Hospital", "Cancel the band"])
  expect not first.is_visible("Finish anyway")
  expect first.texts(css(".set:has(.now) strong")) == ["Dolores Tide"]
  expect first.texts(css(".set.finished strong")) == ["Marsh Marigolds"]

  // She can be asked again.
  finish_anyway(first)
  expect first.texts(css(".set.finished strong")) == ["Marsh Marigolds", "Dolores Tide"]
}
