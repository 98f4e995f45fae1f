// Ticking the cards in the order in which she does them.
import test_tabs { BrowserTab, css, open_tab, wait }
import ./helpers {
  card_titles, gear_entry, give, headed_by, kite_cards, tick_card, tick_next, view_band,
}

with test_tabs

// The drawing's cables, as their classes and shapes.
fn cables(tab: BrowserTab) -> List<Text?> {
  List
    .filled_by(tab.count(css(".lead")), at => "svg > :nth-child({at + 1} of .lead)")
    .flat_map(lead => [tab.attribute(css(lead), "class"), tab.attribute(css("{lead} path"), "d")])
}

// How many players each wedge faces.
fn listeners(tab: BrowserTab) -> List<Int> {
  List.filled_by(5, at => tab.count(css("svg > :nth-child({at + 1} of .wedge) .sound")))
}

test "the last card is ticked first, and only its wedge changes" {
  tab = open_tab("/")
  before = cables(tab)
  expect listeners(tab) == [1, 1, 0, 1, 1]
  tick_card(tab, "Turn the back right wedge")
  expect card_titles(tab) == headed_by(["Turn the back right wedge"])
  expect tab.texts(css(".just_done :is(h3, button)")) == ["Turn the back right wedge", "Not done"]
  expect tab.texts(css(".next h3")) == ["Unplug KM 184 B"]
  expect listeners(tab) == [1, 1, 0, 1, 2] and cables(tab) == before
  expect tab.texts(css(".estimate strong")) == ["8 min"] and tab.texts(css(".now")) == ["Now"]
  expect tab.count(css(".bar .spent")) == 1 and tab.count(css(".bar .spent.monitor")) == 1
}

test "ticked cards head the list in her order, outlast a reload, and are taken back last first" {
  tab = open_tab("/")
  began = tab.texts(css(".step"))
  expect gear_entry(tab, :sm58_b, 1) == "Ansel’s vocal socket 15 Now in the case"
  for title in ["Plug in SM58 B", "Unplug KMS 105"] { tick_card(tab, title) }
  for _ in 0..2 {
    expect card_titles(tab) == headed_by(["Plug in SM58 B", "Unplug KMS 105"])
    expect tab.texts(css(".just_done h3")) == ["Unplug KMS 105"] and tab.count("Not done") == 1
    expect gear_entry(tab, :sm58_b, 1) == "Ansel’s vocal socket 15"
    tab.reload()
  }

  for _ in 0..2 { tab.click("Not done") }
  expect tab.texts(css(".step")) == began
}

test "a tick from the middle is undone and redone" {
  tab = open_tab("/")
  tick_card(tab, "Plug in e609")
  tab.click("Undo")
  expect card_titles(tab) == kite_cards and tab.is_disabled("Undo")
  tab.click("Redo")
  expect card_titles(tab) == headed_by(["Plug in e609"])
}

test "rigged gear that's plugged in first is still said to come from backstage" {
  tab = open_tab("/")
  tick_card(tab, "Plug in Stereo DI A")
  for _ in 0..10 {
    expect tab.texts(css(".step:first-child :is(p, .time)"))
      == ["For Felix’s keys, back right. It’s rigged and waiting backstage.", "20 s"]
    expect tab.texts(css(".now")) == ["Now"]
    tab.click("Done")
  }

  expect card_titles(tab) == headed_by(["Plug in Stereo DI A"])
    and tab.texts(css(".now")) == ["Playing"]
  expect tab.texts(css(".panel .backstage"))
    == ["Going backstage now, to be rigged for Dolores Tide: Clip-on A"]
}

test "a card that was ticked early keeps its socket when the plan changes" {
  tab = open_tab("/")
  tick_card(tab, "Plug in e609")
  give(tab, "Mika’s guitar amp: socket 12", "16")
  expect tab.texts(css(".just_done :is(.jack, h3)")) == ["12", "Plug in e609"]
  expect tab.texts(css(".estimate strong")) == ["8 min 20 s"]
  tick_card(tab, "Repatch e609")
  expect tab.texts(css(".just_done :is(.jack, h3)")) == ["12", "16", "Repatch e609"]
}

test "every card keeps its words through a day that's ticked from the bottom" {
  set_time_limit(120s)
  tab = open_tab("/")
  for _ in 0..5 {
    while tab.texts(css(".step:is(.next, .ready) h3")).last() is some(title) {
      said = tab.texts(css(".step:is(.next, .ready) :is(.where, .what, .time)"))
      tick_card(tab, title)
      expect tab.texts(css(".just_done :is(.where, .what, .time)")) == said[said.size - 3..]
    }

    expect tab.texts(css(".now")) == ["Playing"]
    tab.click("Finish this set")
  }
}

test "a wedge that was muted early is unmuted if it's wanted after all" {
  tab = open_tab("/")
  tick_card(tab, "Mute the left wedge")
  give(tab, "Ansel’s monitor: Mix 2", "Mix 1")
  tick_card(tab, "Unmute and turn the left wedge")
  expect card_titles(tab)[..2] == ["Mute the left wedge", "Unmute and turn the left wedge"]
}

test "a card has no Done while its socket is taken, and says what it waits for" {
  tab = open_tab("/")
  expect tab.texts(css(".step:not(:has(button)) h3")) == ["Repatch Active DI B"]
  expect tab.texts(css(".wait")) == ["Wait until KM 184 B is out of 6."]
  tick_card(tab, "Unplug KM 184 B")
  expect tab.count(css(".wait")) == 0
  tick_card(tab, "Repatch Active DI B")
  expect card_titles(tab) == headed_by(["Unplug KM 184 B", "Repatch Active DI B"])

  // The brass band's cables are in each other's way too, but their turn hasn't come.
  view_band(tab, "Tin Roof Parade")
  expect tab.count(css(".wait")) == 0
}

test "when two cables trade sockets, the one that's set aside can't go back in until it's out" {
  tab = open_tab("/")
  give(tab, "Noor’s bass: socket 4", "5")
  give(tab, "Ansel’s acoustic guitar: socket 6", "4")
  expect tab.texts(css(".waiting :is(h3, .wait)")) == [
    "Repatch Active DI B",
    "Wait until Active DI A is out of 4.",
    "Plug in Active DI A",
    "Wait until Active DI A is out of 4 and Active DI B is out of 5.",
  ]
  tick_card(tab, "Unplug Active DI A")
  expect tab.texts(css(".wait")) == ["Wait until Active DI B is out of 5."]
  for title in ["Repatch Active DI B", "Plug in Active DI A"] { tick_card(tab, title) }
  expect tab.texts(css(".just_done :is(p, .time)"))
    == ["For Noor’s bass, back left. You unplugged it earlier.", "40 s"]
}

test "a double tap on a card in the middle ticks just that card" {
  tab = open_tab("/")

  // The window is too tall to scroll, so the card above slides under her finger.
  tab.resize(1180, 2400)
  _ = tab.bounding_box("Done")
  tab.double_click("Done: Plug in e609")
  expect tab.texts(css(":is(.done, .just_done) h3")) == ["Plug in e609"]
}

test "a double tap ticks one card when the page scrolls under her finger" {
  set_time_limit(120s)
  (width, height) = each((1024, 768), (768, 1024))
  tab = open_tab("/")
  tab.resize(width, height)
  _ = tab.bounding_box("Done")
  for ticks in 1..=11 {
    tab.double_click(if ticks is 2 | 4 | 6 { css(".step:last-child button") } else { "Done" })
    expect tab.count(css(".step:is(.done, .just_done)")) == ticks
    wait(1s)
  }
}

// On an upright tablet, the cards scroll under the drawing. A page scrolls by whole pixels.
fn is_in_view(tab: BrowserTab, target: Str, height: Int) -> Bool {
  (box, drawing) = (tab.bounding_box(target), tab.bounding_box(css(".overview")))
  top = if box.x < drawing.x + drawing.width { drawing.y + drawing.height } else { 0.0 }
  top <= box.y and (box.y + box.height).round() <= F64(height)
}

test "the keyboard reaches each Done in view, and goes back to the top after a tick" {
  set_time_limit(120s)
  (width, height) = each((1024, 768), (768, 1024), (820, 1180))
  tab = open_tab("/")
  tab.resize(width, height)
  tab.press_in("Done", "enter")
  for (key, times) in [("tab", 9), ("shift+tab", 10), ("tab", 10), ("enter", 10)] {
    for _ in 0..times {
      tab.press(key)
      expect is_in_view(tab, css(":focus"), height)
      expect key != "enter" or is_in_view(tab, "Not done", height)
    }
  }

  expect card_titles(tab) == headed_by(["Unplug KM 184 B", "Turn the back right wedge"])
  expect tab.texts(css(".now")) == ["Playing"]
}

test "cards are ticked in order, can be taken back, and outlast a reload" {
  tab = open_tab("/")
  tick_next(tab, 3)
  expect tab.is_focused("Done")
  tab.reload()
  expect tab.texts(css(".next h3")) == ["Repatch Active DI B"]
  tab.click("Not done")
  expect tab.texts(css(".next h3")) == ["Hand over Active DI A"]
  tab.click("Undo")
  expect tab.texts(css(".next h3")) == ["Repatch Active DI B"] and tab.is_disabled("Undo")
  tab.click("Redo")
  expect tab.texts(css(".next h3")) == ["Hand over Active DI A"]
}

test "a double tap ticks one card" {
  tab = open_tab("/")
  tab.resize(1180, 820)

  // Asking for a position moves the test to a real browser, where the second tap finds a button.
  _ = tab.bounding_box("Done")
  tab.double_click("Done")
  expect tab.texts(css(".next h3")) == ["Unplug KMS 105"]
}
