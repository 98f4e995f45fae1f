// The fiddler, and Save time.
import test_tabs { css, open_tab }
import ./helpers { add_fiddler, click_all, mark_dead, open_full_box, pick_band, start_new_day }

with test_tabs

test "a fiddler gets a mic, a socket, a mix and cards, and can leave again" {
  tab = open_tab("/")
  tab.click("Add fiddler")

  // The banjo's mic is carried over in place of being unplugged, but the guitar needs its socket.
  expect tab.texts(css(".set-changes li"))
    == ["Bridie’s fiddle: nothing → KM 184 B in socket 14, on Mix 3"]
  tab.click("Add her")
  expect tab.texts(css("g.name")).last() == "Bridie"
  expect tab.is_visible("Toward Bridie (guest spot) and Mika (front right).")
  tab.click("Remove fiddler")
  expect tab.texts(css(".set-changes li"))
    == ["Bridie’s fiddle: KM 184 B in socket 14, on Mix 3 → nothing"]
  tab.click("Remove her")
  expect tab.texts(css(".estimate strong")) == ["8 min"] and tab.count(css("g.name")) == 5
}

test "a fiddler who has been left out can still leave" {
  tab = open_tab("/")
  pick_band(tab, "Velvet Antenna")
  add_fiddler(tab)
  for socket in [12, 16] { mark_dead(tab, socket) }
  mark_dead(tab, 11, leaving_out: ["Bridie’s fiddle"])
  tab.click("Remove fiddler")
  expect tab.texts(css(".set-changes li")) == ["Bridie’s fiddle: left out → nothing"]
  tab.click("Remove her")
  expect tab.count(css(".left-out")) == 0
}

test "a band with no socket to spare is named" {
  tab = open_full_box()
  tab.click("Add fiddler")
  expect tab.is_visible("There’s no room. Velvet Antenna already need all 13 working sockets.")
  expect not tab.is_visible("Add her")
}

test "saving time reuses what's plugged in, and says when there's no more to save" {
  tab = open_tab("/")
  tab.click("Save time")
  expect tab.texts(css(".set-changes li")) == [
    "Ansel’s acoustic guitar: socket 6 → socket 5",
    "Ansel’s vocal: SM58 B → KMS 105",
    "Ansel’s vocal: socket 15 → socket 14",
  ]
  tab.click("Use this patch")
  expect tab.texts(css(".estimate strong")) == ["6 min 20 s"]
  tab.click("Save time")
  expect tab.is_visible("Nothing quicker was found for this changeover.")
}

test "a band with no players can have a fiddler, and has no time to save" {
  tab = open_tab("/")
  start_new_day(tab, "Owls", "20:00", "21:00")
  tab.click("Save time")
  expect tab.is_visible("Nothing quicker was found for this changeover.")
  click_all(tab, ["Leave it as it is", "Add fiddler", "Add her", "Cards"])
  expect tab.texts(css(".estimate")) == ["4 min 15 s of the 20 min gap"]
}
