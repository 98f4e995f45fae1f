// Saving the day in the browser, and opening what older versions saved.
import test_tabs { css, open_tab }
import ./views/helpers { card_titles, click_all, tick_next }

with test_tabs

// A test can't kill the browser, so this relies on what Stet promises of that area.
test "the day is saved where it outlasts a killed browser" {
  tab = open_tab("/")
  tab.click("Done")
  expect tab.stored(:unsent, "show") is not none
}

test "with no room to save, the page says so and carries on" {
  tab = open_tab("/")
  tab.click("Done")
  tab.set_storage_full(true)
  tick_next(tab, 2)
  expect tab.screen().contains("Your changes couldn't be saved on this device.")
  tab.set_storage_full(false)
  tab.click("Done")
  tab.reload()
  expect tab.texts(css(".next h3")) == ["Carry SM58 A"]
}

test "a save that can't be read is reported" {
  tab = open_tab("/")
  tab.store(each(:unsent, :local), "show", "[1, 2")
  tab.reload()
  tab.press("ctrl+z")
  expect tab.is_visible("The day that was saved here couldn’t be read, so this is a fresh one.")
  tab.click("Done")
  expect tab.count(css(".notice")) == 0
}

// One singer follows another, and the first one's mic has been unplugged.
const first_version_save = [
  `{"day":{"inputs":[{"set":1,"spot":"guest","source":"vocal","gear":"sm58_b","socket":2,`,
  `"is_rigged":true}],"players":[{"set":1,"spot":"guest","name":"Bo","mix":"right"}],"finished":1},`,
  `"progress":{"start":{"plugs":[{"gear":"sm58_a","socket":1,"source":"vocal","spot":"guest"}],`,
  `"feeds":[]},"done":[{"unplug":{"gear":"sm58_a","socket":1,"source":"vocal","spot":"guest"}}]}}`,
].join("")

test "a day that the first version saved is picked up where it was left" {
  tab = open_tab("/")
  tab.store(:local, "show", first_version_save)
  tab.reload()
  expect tab.texts(css(".just_done p, .next p")) == [
    "From the vocal, guest spot. Put it in the case.",
    "For Bo’s vocal, guest spot. It’s rigged and waiting backstage.",
  ]

  tab.click("Done")
  tab.reload()
  expect tab.texts(css(".just_done h3")) == ["Plug in SM58 B"]
  expect tab.stored(:local, "show") == first_version_save
}

// The second version wrote this, after the rest of those cards were ticked.
const second_version_save = [
  `{"stet_version":2,"day":{"inputs":[{"set":1,"spot":"guest","source":"vocal","gear":"sm58_b",`,
  `"socket":2,"is_rigged":true,"is_locked":false}],"players":[{"set":1,"spot":"guest","name":"Bo",`,
  `"mix":"right","sings":false,"is_locked":false}],"dead":[],"finished":1},"progress":{"start":`,
  `{"plugs":[{"gear":"sm58_a","socket":1,"source":"vocal","spot":"guest"}],"feeds":[]},"done":`,
  `[{"unplug":{"gear":"sm58_a","socket":1,"source":"vocal","spot":"guest"}},{"plug_in":{"gear":`,
  `"sm58_b","socket":2,"source":"vocal","spot":"guest"}},{"turn":["right",["guest"]]}]},"trail":`,
  `{"start":[["sm58_b","backstage"]],"steps":[{"card":{"unplug":{"gear":"sm58_a","socket":1,`,
  `"source":"vocal","spot":"guest"}},"place":"gear_case"},{"card":{"plug_in":{"gear":"sm58_b",`,
  `"socket":2,"source":"vocal","spot":"guest"}},"place":"backstage"},{"card":{"turn":["right",`,
  `["guest"]]}}]},"past":[]}`,
].join("")

test "in an older save, a set is playing if every card is ticked" {
  tab = open_tab("/")
  for (save, badge) in [(first_version_save, "Now"), (second_version_save, "Playing")] {
    tab.store(:unsent, "show", save)
    tab.reload()
    expect tab.texts(css(".now")) == [badge] and tab.count(css(".step")) == 3
  }

  tab.click("Not done")
  expect tab.texts(css(".now")) == ["Now"]
}

// The third version wrote this, from the same day.
const third_version_save = second_version_save
  .replace(`"stet_version":2`, `"stet_version":3`)
  .replace(`"dead":[]`, `"left_out":[],"dead":[]`)
  .replace(`"past":[]`, `"playing":{"ticks":3,"backstage":[]},"past":[],"accounts":[]`)

test "an older save has the sample bands, and its ticked cards keep their names" {
  tab = open_tab("/")
  tab.store(:unsent, "show", each(second_version_save, third_version_save))
  tab.reload()
  expect tab.texts(css("h2")) == ["Marsh Marigolds → Kite Hospital"] and tab.count(css(".set")) == 6
  said = tab.texts(css(".step p"))
  click_all(tab, ["Remove fiddler", "Remove her"])
  expect tab.texts(css(".step p"))[..3] == said and said[2] == "Toward Bo (guest spot)."
}

// A later build of the third version wrote this. While the first set played, Bo's socket was
// changed and the next mic's rigging was unticked. The set was then finished with that card left.
const cut_short_save = [
  `{"stet_version":3,"day":{"bands":[{"name":"Marsh Marigolds","style":"Porch folk","starts":750,`,
  `"ends":790},{"name":"Kite Hospital","style":"Jangle pop","starts":800,"ends":845}],"inputs":`,
  `[{"set":0,"spot":"guest","source":"vocal","gear":"sm58_a","socket":2,"is_rigged":false,`,
  `"is_locked":false},{"set":1,"spot":"guest","source":"vocal","gear":"sm58_b","socket":1,`,
  `"is_rigged":false,"is_locked":false}],"players":[{"set":0,"spot":"guest","name":"Bo","mix":`,
  `"right","sings":false,"is_locked":false},{"set":1,"spot":"guest","name":"Bo","mix":"right",`,
  `"sings":false,"is_locked":false}],"left_out":[],"dead":[],"finished":1},"progress":{"start":`,
  `{"plugs":[{"gear":"sm58_a","socket":2,"source":"vocal","spot":"guest"}],"feeds":[{"mix":`,
  `"right","spot":"guest"}]},"done":[]},"trail":{"start":[],"steps":[]},"names":[],"past":[],`,
  `"accounts":[[0,{"progress":{"start":{"plugs":[],"feeds":[]},"done":[{"plug_in":{"gear":`,
  `"sm58_a","socket":1,"source":"vocal","spot":"guest"}},{"turn":["right",["guest"]]}]},"trail":`,
  `{"start":[],"steps":[{"card":{"plug_in":{"gear":"sm58_a","socket":1,"source":"vocal","spot":`,
  `"guest"}},"place":"gear_case"},{"card":{"turn":["right",["guest"]]}}]},"backstage":["sm58_b"],`,
  `"names":[[["guest","Bo"]],[["guest","Bo"]]]}]]}`,
].join("")

test "a finish that an older version saved can be taken back, and the set plays on" {
  tab = open_tab("/")
  tab.store(:unsent, "show", cut_short_save)
  tab.reload()
  click_all(tab, [css("#set-0"), "Reopen this set"])
  expect card_titles(tab) == ["Plug in SM58 A", "Unmute and turn the right wedge", "Repatch SM58 A"]
  expect tab.texts(css(".now, .stray"))
    == ["Playing", "SM58 B is backstage, and isn’t needed now. Put it in the case."]
  tab.click("Not done")
  expect tab.texts(css(".now, .stray")) == ["Now"]
}

// The same day as today's page writes it, once the finished set's day has been filled in.
fn written_save() -> Text {
  (_, from_day) = cut_short_save.cut_text(`"day":`)
  (day, _) = (from_day else panic("it has a day")).cut_text(`,"progress":`)
  cut_short_save
    .replace(`"past":[]`, `"past":[` + day + "]")
    .replace(`[[0,{`, `[[0,{"stet_version":2,`)
    .replace(
      `"backstage":["sm58_b"]`,
      `"playing":{"ticks":2,"backstage":["sm58_b"],"is_announced":false,"was_carried":[]}`,
    )
}

test "a day is written with the third version's fields, and reads back the same" {
  tab = open_tab("/")
  tab.store(:unsent, "show", each(cut_short_save, written_save()))
  tab.reload()
  click_all(tab, ["Done", "Not done"])
  expect tab.stored(:unsent, "show") == written_save()
}
