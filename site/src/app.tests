import test_tabs { BrowserTab, css, open_tab }
import ./views/helpers { add_fiddler, card_titles, click_all, tick_kite_hospital, tick_next }

with test_tabs

test "the keys undo and redo, but not behind a dialog" {
  tab = open_tab("/")
  add_fiddler(tab)
  tab.press("ctrl+z")
  expect tab.is_visible("Add fiddler")
  tab.press("ctrl+shift+z")
  tab.click("Patch")
  tab.click("Bridie’s fiddle: socket 14")
  tab.press("ctrl+z")
  expect tab.is_visible("Socket for Bridie’s fiddle")
}

test "a save that can't be read is reported" {
  tab = open_tab("/")
  tab.store(each(:unsent, :local), "show", "[1, 2")
  tab.reload()
  tab.press("ctrl+z")
  expect tab.is_visible("The day that was saved here couldn’t be read, so this is a fresh one.")
  tab.click("Done")
  expect tab.count(css(".notice")) == 0
}

// One singer follows another, and the first one's mic has been unplugged.
const first_version_save = [
  `{"day":{"inputs":[{"set":1,"spot":"guest","source":"vocal","gear":"sm58_b","socket":2,`,
  `"is_rigged":true}],"players":[{"set":1,"spot":"guest","name":"Bo","mix":"right"}],"finished":1},`,
  `"progress":{"start":{"plugs":[{"gear":"sm58_a","socket":1,"source":"vocal","spot":"guest"}],`,
  `"feeds":[]},"done":[{"unplug":{"gear":"sm58_a","socket":1,"source":"vocal","spot":"guest"}}]}}`,
].join("")

test "a day that the first version saved is picked up where it was left" {
  tab = open_tab("/")
  tab.store(:local, "show", first_version_save)
  tab.reload()
  expect tab.texts(css(".just_done p, .next p")) == [
    "From the vocal, guest spot. Put it in the case.",
    "For Bo’s vocal, guest spot. It’s rigged and waiting backstage.",
  ]

  tab.click("Done")
  tab.reload()
  expect tab.texts(css(".just_done h3")) == ["Plug in SM58 B"]
  expect tab.stored(:local, "show") == first_version_save
}

// The second version wrote this, after the rest of those cards were ticked.
const second_version_save = [
  `{"stet_version":2,"day":{"inputs":[{"set":1,"spot":"guest","source":"vocal","gear":"sm58_b",`,
  `"socket":2,"is_rigged":true,"is_locked":false}],"players":[{"set":1,"spot":"guest","name":"Bo",`,
  `"mix":"right","sings":false,"is_locked":false}],"dead":[],"finished":1},"progress":{"start":`,
  `{"plugs":[{"gear":"sm58_a","socket":1,"source":"vocal","spot":"guest"}],"feeds":[]},"done":`,
  `[{"unplug":{"gear":"sm58_a","socket":1,"source":"vocal","spot":"guest"}},{"plug_in":{"gear":`,
  `"sm58_b","socket":2,"source":"vocal","spot":"guest"}},{"turn":["right",["guest"]]}]},"trail":`,
  `{"start":[["sm58_b","backstage"]],"steps":[{"card":{"unplug":{"gear":"sm58_a","socket":1,`,
  `"source":"vocal","spot":"guest"}},"place":"gear_case"},{"card":{"plug_in":{"gear":"sm58_b",`,
  `"socket":2,"source":"vocal","spot":"guest"}},"place":"backstage"},{"card":{"turn":["right",`,
  `["guest"]]}}]},"past":[]}`,
].join("")

test "in an older save, a set is playing if every card is ticked" {
  tab = open_tab("/")
  for (save, badge) in [(first_version_save, "Now"), (second_version_save, "Playing")] {
    tab.store(:unsent, "show", save)
    tab.reload()
    expect tab.texts(css(".now")) == [badge] and tab.count(css(".step")) == 3
  }

  tab.click("Not done")
  expect tab.texts(css(".now")) == ["Now"]
}

// The third version wrote this, from the same day.
const third_version_save = second_version_save
  .replace(`"stet_version":2`, `"stet_version":3`)
  .replace(`"dead":[]`, `"left_out":[],"dead":[]`)
  .replace(`"past":[]`, `"playing":{"ticks":3,"backstage":[]},"past":[],"accounts":[]`)

test "an older save has the sample bands, and its ticked cards keep their names" {
  tab = open_tab("/")
  tab.store(:unsent, "show", each(second_version_save, third_version_save))
  tab.reload()
  expect tab.texts(css("h2")) == ["Marsh Marigolds → Kite Hospital"] and tab.count(css(".set")) == 6
  said = tab.texts(css(".step p"))
  click_all(tab, ["Remove fiddler", "Remove her"])
  expect tab.texts(css(".step p"))[..3] == said and said[2] == "Toward Bo (guest spot)."
}

// A later build of the third version wrote this. While the first set played, Bo's socket was
// changed and the next mic's rigging was unticked. The set was then finished with that card left.
const cut_short_save = [
  `{"stet_version":3,"day":{"bands":[{"name":"Marsh Marigolds","style":"Porch folk","starts":750,`,
  `"ends":790},{"name":"Kite Hospital","style":"Jangle pop","starts":800,"ends":845}],"inputs":`,
  `[{"set":0,"spot":"guest","source":"vocal","gear":"sm58_a","socket":2,"is_rigged":false,`,
  `"is_locked":false},{"set":1,"spot":"guest","source":"vocal","gear":"sm58_b","socket":1,`,
  `"is_rigged":false,"is_locked":false}],"players":[{"set":0,"spot":"guest","name":"Bo","mix":`,
  `"right","sings":false,"is_locked":false},{"set":1,"spot":"guest","name":"Bo","mix":"right",`,
  `"sings":false,"is_locked":false}],"left_out":[],"dead":[],"finished":1},"progress":{"start":`,
  `{"plugs":[{"gear":"sm58_a","socket":2,"source":"vocal","spot":"guest"}],"feeds":[{"mix":`,
  `"right","spot":"guest"}]},"done":[]},"trail":{"start":[],"steps":[]},"names":[],"past":[],`,
  `"accounts":[[0,{"progress":{"start":{"plugs":[],"feeds":[]},"done":[{"plug_in":{"gear":`,
  `"sm58_a","socket":1,"source":"vocal","spot":"guest"}},{"turn":["right",["guest"]]}]},"trail":`,
  `{"start":[],"steps":[{"card":{"plug_in":{"gear":"sm58_a","socket":1,"source":"vocal","spot":`,
  `"guest"}},"place":"gear_case"},{"card":{"turn":["right",["guest"]]}}]},"backstage":["sm58_b"],`,
  `"names":[[["guest","Bo"]],[["guest","Bo"]]]}]]}`,
].join("")

test "a finish that an older version saved can be taken back, and the set plays on" {
  tab = open_tab("/")
  tab.store(:unsent, "show", cut_short_save)
  tab.reload()
  click_all(tab, [css("#set-0"), "Reopen this set"])
  expect card_titles(tab) == ["Plug in SM58 A", "Unmute and turn the right wedge", "Repatch SM58 A"]
  expect tab.texts(css(".now, .stray"))
    == ["Playing", "SM58 B is backstage, and isn’t needed now. Put it in the case."]
  tab.click("Not done")
  expect tab.texts(css(".now, .stray")) == ["Now"]
}

// A test can't kill the browser, so this relies on what Stet promises of that area.
test "the day is saved where it outlasts a killed browser" {
  tab = open_tab("/")
  tab.click("Done")
  expect tab.stored(:unsent, "show") is not none
}

test "a tab that slept through another's work doesn't erase it" {
  (tab, other) = (open_tab("/"), open_tab("/", browser: "other"))
  add_fiddler(other)
  tab.store(:unsent, "show", other.stored(:unsent, "show"), is_heard: false)
  tab.click("Done")
  tab.reload()
  expect tab.is_visible("Remove fiddler")
}

test "whatever is asked of a day that's out of date, the page catches up and changes nothing" {
  set_time_limit(120s)
  buttons: List<Text> = each(
    ["Done"],
    ["Not done"],
    ["Undo"],
    ["Redo"],
    ["Finish this set", "Finish anyway"],
    [css(".set.finished"), "Reopen this set"],
    ["Lock drums", "Lock them"],
    ["Patch", "Lock Noor’s bass"],
    ["Patch", "Rig backstage: Felix’s keys"],
    ["Start over", "Erase my changes"],
  )
  tab = open_tab("/")
  click_all(tab, ["Done", "Add fiddler", "Add her"])
  newer = tab.stored(:unsent, "show")
  tab.click("Undo")
  tab.store(:unsent, "show", newer, is_heard: false)

  click_all(tab, buttons)
  expect tab.stored(:unsent, "show") == newer
  expect tab.is_visible("Another tab had changed the day, so that wasn’t done. This is the latest.")
  expect not tab.screen().contains("dead now")
  expect tab.is_disabled("Undo") and tab.is_disabled("Redo")
  click_all(tab, [css(".now"), "Remove fiddler", "Remove her"])
  expect tab.is_visible("Add fiddler")
}

test "whatever is open closes when another tab changes the day, and nothing comes of it" {
  set_time_limit(120s)
  buttons: List<Text> = each(
    ["Finish this set"],
    ["Start over"],
    ["Lock drums"],
    ["Dead socket", css(".tile:nth-child(5)")],
    ["Patch", "Noor’s bass: socket 4"],
    ["Bands", "Lineup of Kite Hospital"],
    ["Bands", "Name and times of Kite Hospital"],
    ["Bands", "Add a band"],
    ["Bands", "New day"],
  )
  (first, second) = (open_tab("/"), open_tab("/"))
  click_all(first, buttons)
  expect first.count(css("dialog")) > 0
  second.click("Done")
  expect first.count(css("dialog")) == 0
  expect first.texts(css(".set.finished strong")) == ["Marsh Marigolds"]
  expect second.texts(css(".just_done h3")) == ["Unplug KM 184 B"]
}

test "with no room to save, the page says so and carries on" {
  tab = open_tab("/")
  tab.click("Done")
  tab.set_storage_full(true)
  tick_next(tab, 2)
  expect tab.screen().contains("Your changes couldn't be saved on this device.")
  tab.set_storage_full(false)
  tab.click("Done")
  tab.reload()
  expect tab.texts(css(".next h3")) == ["Carry SM58 A"]
}

test "every screen fits a phone, and a tablet either way up" {
  set_time_limit(120s)
  tab = open_tab("/")
  for width in [390, 768, 1024] {
    tab.resize(width, 900)
    for screen in Screen.all {
      tab.click(screen.label)
      expect not tab.overflows_horizontally(css("html"))
    }
  }
}

fn is_focus_in_view(tab: BrowserTab, width: Int, height: Int) -> Bool {
  if tab.count(css(":focus")) == 0 { return false }
  box = tab.bounding_box(css(":focus"))
  0.0 <= box.x + box.width / 2.0 <= F64(width) and 0.0 <= box.y + box.height / 2.0 <= F64(height)
}

test "the focus is in view after a set is finished" {
  tab = open_tab("/")
  tab.resize(1180, 820)
  tick_kite_hospital(tab)
  tab.press_in("Finish this set", "enter")
  expect is_focus_in_view(tab, 1180, 820)
}

// Each of these buttons goes away or moves when it's pressed, or opens or closes a dialog.
fn keyboard_tour() -> List<Text> {
  [
    "Done", "Not done", "Lock drums", "Lock them",
    "Dead socket", css(".tile:nth-child(1)"), "Unlock and look again", "Mark it dead",
    "Lock drums", "Lock them", "Unlock drums",
    "Add fiddler", "Add her", "Remove fiddler", "Remove her", "Save time", "Use this patch",
    "Finish this set", "Finish anyway", css(".set:nth-child(2)"), "Reopen this set",
    "Start over", "Erase my changes",
    "Patch", "Ansel’s vocal: SM58 B", css(".tile:nth-child(4)"), "Make the swap",
    css("#socket-check"), css(".tile:nth-child(5)"), "Mark it dead",
    css("#socket-check"), css(".tile:nth-child(12)"), "Mark it dead",
    css("#socket-check"), css(".tile:nth-child(16)"), "Mark it dead",
    css("#socket-check"), css(".tile:nth-child(11)"), css(".preview .tile:last-child"),
    "Mark it dead",
    css("#socket-check"), css(".tile:nth-child(5)"), "Mark it working",
    css("#set-5"), "Put back Cass’s vocal", "Put it back",
    "Bands", "Add a band", "Leave it as it is", "Name and times of Kite Hospital", "Save",
    "Lineup of Kite Hospital", "Remove player 5", "Preview", "Back to the form", "Preview",
    "Use this lineup", "Cancel Velvet Antenna", "Cancel the band",
  ]
}

test "no button leaves the keyboard without a place, on a tablet or a phone" {
  set_time_limit(180s)
  (width, height) = each((1180, 820), (390, 700))
  tab = open_tab("/")
  tab.resize(width, height)
  var lost_after = List<Text>()
  for button in keyboard_tour() {
    tab.press_in(button, "enter")
    if not is_focus_in_view(tab, width, height) { lost_after.push(button) }
  }

  expect lost_after == []
}

test "random taps never break the page" {
  set_time_limit(120s)
  open_tab("/").run_random_steps(150)
}

test "Undo goes back 200 changes, and no further" {
  set_time_limit(240s)
  tab = open_tab("/")
  for taps in 0..205 {
    tab.click(if taps % 2 == 0 { "Done" } else { "Not done" })
  }

  for _ in 0..200 {
    expect not tab.is_disabled("Undo")
    tab.click("Undo")
  }

  expect tab.is_disabled("Undo") and tab.texts(css(".just_done h3")) == ["Unplug KM 184 B"]
}
