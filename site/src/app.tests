// What holds on every screen: Undo, the keyboard, and fitting the window.
import test_tabs { BrowserTab, css, open_tab }
import ./views/helpers { add_fiddler, click_all, pick_band, tick_kite_hospital }

with test_tabs

test "the keys undo and redo, but not behind a dialog" {
  tab = open_tab("/")
  add_fiddler(tab)
  tab.press("ctrl+z")
  expect tab.is_visible("Add fiddler")
  tab.press("ctrl+shift+z")
  tab.click("Patch")
  tab.click("Bridie’s fiddle: socket 14")
  tab.press("ctrl+z")
  expect tab.is_visible("Socket for Bridie’s fiddle")
}

test "every screen fits a phone, and a tablet either way up" {
  set_time_limit(120s)
  tab = open_tab("/")
  for width in [390, 768, 1024] {
    tab.resize(width, 900)
    for screen in Screen.all {
      tab.click(screen.label)
      expect not tab.overflows_horizontally(css("html"))
    }
  }
}

fn is_focus_in_view(tab: BrowserTab, width: Int, height: Int) -> Bool {
  if tab.count(css(":focus")) == 0 { return false }
  box = tab.bounding_box(css(":focus"))
  0.0 <= box.x + box.width / 2.0 <= F64(width) and 0.0 <= box.y + box.height / 2.0 <= F64(height)
}

test "the focus is in view after a set is finished" {
  tab = open_tab("/")
  tab.resize(1180, 820)
  tick_kite_hospital(tab)
  tab.press_in("Finish this set", "enter")
  expect is_focus_in_view(tab, 1180, 820)
}

// Each of these buttons goes away or moves when it's pressed, or opens or closes a dialog.
fn keyboard_tour() -> List<Text> {
  [
    "Done", "Not done", "Lock drums", "Lock them",
    "Dead socket", css(".tile:nth-child(1)"), "Unlock and look again", "Mark it dead",
    "Lock drums", "Lock them", "Unlock drums",
    "Add fiddler", "Add her", "Remove fiddler", "Remove her", "Save time", "Use this patch",
    "Finish this set", "Finish anyway", css(".set:nth-child(2)"), "Reopen this set",
    "Start over", "Erase my changes",
    "Patch", "Ansel’s vocal: SM58 B", css(".tile:nth-child(4)"), "Make the swap",
    css("#socket-check"), css(".tile:nth-child(5)"), "Mark it dead",
    css("#socket-check"), css(".tile:nth-child(12)"), "Mark it dead",
    css("#socket-check"), css(".tile:nth-child(16)"), "Mark it dead",
    css("#socket-check"), css(".tile:nth-child(11)"), css(".preview .tile:last-child"),
    "Mark it dead",
    css("#socket-check"), css(".tile:nth-child(5)"), "Mark it working",
    css("#set-5"), "Put back Cass’s vocal", "Put it back",
    "Bands", "Add a band", "Leave it as it is", "Name and times of Kite Hospital", "Save",
    "Lineup of Kite Hospital", "Remove player 5", "Preview", "Back to the form", "Preview",
    "Use this lineup", "Cancel Velvet Antenna", "Cancel the band",
  ]
}

test "no button leaves the keyboard without a place, on a tablet or a phone" {
  set_time_limit(180s)
  (width, height) = each((1180, 820), (390, 700))
  tab = open_tab("/")
  tab.resize(width, height)
  var lost_after = List<Text>()
  for button in keyboard_tour() {
    tab.press_in(button, "enter")
    if not is_focus_in_view(tab, width, height) { lost_after.push(button) }
  }

  expect lost_after == []
}

test "random taps never break the page" {
  set_time_limit(120s)
  open_tab("/").run_random_steps(150)
}

test "Undo goes back 200 changes, and no further" {
  set_time_limit(240s)
  tab = open_tab("/")
  for taps in 0..205 {
    tab.click(if taps % 2 == 0 { "Done" } else { "Not done" })
  }

  for _ in 0..200 {
    expect not tab.is_disabled("Undo")
    tab.click("Undo")
  }

  expect tab.is_disabled("Undo") and tab.texts(css(".just_done h3")) == ["Unplug KM 184 B"]
}

test "the keys can't change the day behind the question about finishing" {
  tab = open_tab("/")
  click_all(tab, ["Bands", "Cancel Kite Hospital", "Cancel the band", "Cards", "Finish this set"])

  tab.press("ctrl+z")
  tab.click("Finish anyway")
  expect tab.texts(css(".set.finished strong")) == ["Marsh Marigolds", "Dolores Tide"]
}

test "the example in README.md runs as it's shown" {
  tab = open_tab("/")
  expect tab.texts(css("h2, .estimate"))
    == ["Marsh Marigolds → Kite Hospital", "8 min of the 10 min gap"]
  expect tab.texts(css(".staying strong")) == ["Beta 52", "SM57 A", "KM 184 A"]
  expect tab.texts(css(".next h3")) == ["Unplug KM 184 B"]
  tick_kite_hospital(tab)
  expect tab.texts(css("#set-1 .now")) == ["Playing"]
  tab.click("Finish this set")
  expect tab.texts(css("h2")) == ["Kite Hospital → Dolores Tide"]

  pick_band(tab, "Tin Roof Parade")
  expect tab.texts(css(".estimate, .verdict"))
    == ["11 min 40 s of the 10 min gap", "1 min 40 s over"]
  tab.click("Save time")
  expect tab.texts(css(".timing"))[0] == "11 min 40 s → 8 min, within the 10 min gap"
  tab.click("Use this patch")
  expect tab.texts(css(".estimate, .verdict")) == ["8 min of the 10 min gap", "2 min to spare"]
  expect tab.count(css(".late")) == 0
}
