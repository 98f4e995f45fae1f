import test_tabs { BrowserTab, css, open_tab }
import ./helpers { finish_anyway, pick_band, pick_option, pick_tile }

with test_tabs

fn open_patch(band: Str) -> BrowserTab {
  tab = open_tab("/")
  pick_band(tab, band)
  tab.click("Patch")
  tab
}

test "a band's choices are listed, and a finished band's can't be changed" {
  tab = open_patch("Kite Hospital")
  expect tab.texts(css(".sockets")).join(" ") == "1 2 3 4 9+10 6 15 12 13"
  expect tab.texts(css(".mix")) == ["Mix 5", "Mix 4", "Mix 5", "Mix 2", "Mix 3"]
  pick_band(tab, "Marsh Marigolds")
  expect tab.is_disabled("Wren’s vocal: KMS 105") and tab.is_disabled("Lock Wren’s vocal")
}

test "a free socket says what it saves, and choosing it saves that" {
  tab = open_patch("Kite Hospital")
  tab.click("Ansel’s acoustic guitar: socket 6")
  expect tab.texts(css(".tile:not(.unavailable) strong")) == ["5", "6", "14"]
  expect tab.texts(css(".effect")) == ["Saves 20 s", "Chosen", "Same time"]
  pick_tile(tab, "5")
  expect tab.count(css("dialog")) == 0 and tab.texts(css(".estimate strong")) == ["7 min 40 s"]
  tab.click("Cards")
  expect tab.texts(css(".staying .jack")) == ["1", "2", "3", "5"]
}

test "an unavailable mic explains itself, and changes nothing until its swap is accepted" {
  tab = open_patch("Kite Hospital")
  tab.click("Ansel’s vocal: SM58 B")
  expect tab.texts(css(".reason")) == ["Will be on Mika’s vocal", "No 48V on 15"]
  pick_tile(tab, "KMS 105")
  expect tab.is_visible("KMS 105 needs 48V power, which socket 15 doesn’t supply.")
  expect tab.texts(css(".set-changes li"))
    == ["Ansel’s vocal: SM58 B → KMS 105", "Ansel’s vocal: socket 15 → socket 14"]

  // One mic stays in place of an unplug and a fetch. Then the next band fetches one, and needn't
  // fetch or carry the others.
  expect tab.texts(css(".timing")) == [
    "8 min → 6 min 40 s, within the 10 min gap",
    "6 min 5 s → 5 min 25 s, within the 10 min gap",
  ]

  tab.press("escape")
  expect tab.texts(css(".tile[aria-pressed=true] strong")) == ["SM58 B"]
  pick_tile(tab, "KMS 105")
  tab.click("Make the swap")
  expect tab.is_visible("Ansel’s vocal: KMS 105") and tab.is_visible("Ansel’s vocal: socket 14")
  tab.click("Undo")
  expect tab.is_visible("Ansel’s vocal: SM58 B") and tab.is_visible("Ansel’s vocal: socket 15")
}

test "rigging a mic backstage saves time, and takes it from the band before" {
  tab = open_patch("Tin Roof Parade")
  tab.click("Rig backstage: Otis’s trombone")
  expect tab.texts(css(".estimate strong")) == ["11 min"]
  pick_band(tab, "Dolores Tide")
  tab.click("Sol’s guitar amp: e609")
  pick_tile(tab, "MD 421")
  expect tab.is_visible(
    "MD 421 will be rigged during this set, for Otis’s trombone in Tin Roof Parade."
  )
}

test "gear that's on stage can only be rigged after a swap" {
  tab = open_patch("Dolores Tide")
  tab.click("Rig backstage: Booker’s keys")
  expect tab.is_visible(
    "Stereo DI A can’t be rigged backstage while it’s on Felix’s keys in Kite Hospital."
  )
  tab.click("Leave it as it is")
  expect tab.attribute("Rig backstage: Booker’s keys", "aria-pressed") == "false"
}

test "a swap waits for a lock to be lifted, and some choices can't be freed" {
  tab = open_patch("Dolores Tide")
  tab.click("Lock Booker’s monitor")
  expect tab.is_disabled("Booker’s monitor: Mix 5")
  tab.click("Sol’s monitor: Mix 3")
  pick_tile(tab, "Mix 1")
  expect tab.is_visible("No swap of up to 4 other choices would free it.")
  tab.click("Leave it as it is")
  pick_tile(tab, "Mix 5")
  expect tab.is_visible("That would change what you’ve locked: Booker’s monitor.")
  expect not tab.is_visible("Make the swap")
  tab.click("Unlock and look again")
  expect tab.texts(css(".set-changes li"))
    == ["Booker’s monitor: Mix 5 → Mix 3", "Sol’s monitor: Mix 3 → Mix 5"]
  tab.click("Make the swap")
  expect tab.is_visible("Booker’s monitor: Mix 3")
}

test "gear that's chosen too late to be rigged is fetched from the case" {
  tab = open_patch("Kite Hospital")
  tab.click("Felix’s keys: Stereo DI A")
  pick_tile(tab, "Stereo DI B")
  expect tab.texts(css(".estimate strong")) == ["8 min 40 s"]
  tab.click("Cards")
  expect tab.is_visible("For Felix’s keys, back right. It’s in the case.")

  // There's still time to rig something else for the band after.
  pick_band(tab, "Dolores Tide")
  pick_option(tab, "Ines’s sax: Clip-on A", "SM57 B")
  expect tab.attribute("Rig backstage: Ines’s sax", "aria-pressed") == "true"
}

test "the finished band's gear isn't striped for an input that would lose its rigging" {
  tab = open_tab("/")
  finish_anyway(tab)
  tab.click("Patch")
  tab.click("Rig backstage: Dolores’s vocal")
  tab.click("Sol’s vocal: SM58 A")
  pick_tile(tab, "SM58 C")
  tab.click("Dolores’s vocal: KMS 105")
  expect tab.texts(css(".tile:not(.unavailable) strong")) == ["SM58 A", "KMS 105"]
}

test "a swap lists a change of rigging, and spares gear that has been rigged already" {
  tab = open_patch("Dolores Tide")
  tab.click("Rig backstage: Booker’s keys")
  expect tab.texts(css(".set-changes li")) == [
    "Booker’s keys: Stereo DI A → Stereo DI B",
    "Booker’s keys: set up in the gap → rigged backstage",
  ]
}

test "keys can't start on the last socket of a bank, and the reason says so" {
  tab = open_patch("Dolores Tide")
  tab.click("Booker’s keys: socket 9+10")
  pick_tile(tab, "8")
  expect tab.texts(css(".explanation"))
    == ["Stereo needs two sockets side by side, and 8 is the last of its bank."]
}

test "a mix that's too far away or has a singer says so, briefly and then in full" {
  tab = open_patch("Dolores Tide")
  tab.click("Sol’s monitor: Mix 3")
  expect tab.texts(css(".unavailable :is(strong, .reason)")) == [
    "Mix 1", "Too far away", "Mix 2", "Too far away", "Mix 4", "Too far away",
    "Mix 5", "Booker sings on it",
  ]
  for (mix, reason) in [
    ("Mix 1", "The left wedge can’t be heard from the front right."),
    ("Mix 5", "Booker sings on Mix 5, and two singers can’t share a mix."),
  ] {
    pick_tile(tab, mix)
    expect tab.texts(css(".explanation")) == [reason]
    tab.click("Leave it as it is")
  }
}
