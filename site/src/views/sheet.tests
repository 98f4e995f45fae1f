import test_tabs { css, open_tab }
import ./helpers { gear_entry, mark_dead, sheet_rows, tick_kite_hospital }
import ../rules/gear { Gear }

with test_tabs

test "the socket sheet says what each socket carries in each set" {
  tab = open_tab("/")
  tab.click("Sockets")
  expect tab.count(css(".entry")) == 16 * 6
  expect sheet_rows(tab)[10 - 1] == [
    "Free",
    "Felix’s keys Stereo DI A",
    "Booker’s keys Stereo DI A",
    "Free",
    "Free",
    "Lark’s keys Stereo DI A",
  ]
  expect tab.texts(css(".entry.stays")).has("Booker’s keys Stereo DI A")
  expect tab.texts(css(".entry.goes-in")).has("Lark’s keys Stereo DI A")

  mark_dead(tab, 6)
  expect sheet_rows(tab)[6 - 1]
    == ["Josie’s banjo KM 184 B", "Dead", "Dead", "Dead", "Dead", "Dead"]
}

test "the gear sheet gives each thing one place in each set" {
  tab = open_tab("/")
  tab.click("Gear")
  expect tab.count(css(".entry")) == 20 * 6

  expect sheet_rows(tab)[Int(Gear.clip_a)] == [
    "In the case",
    "Will be rigged for Ines’s sax Now in the case",
    "Ines’s sax socket 5",
    "Will be rigged for Beto’s accordion",
    "Beto’s accordion socket 5",
    "In the case",
  ]

  // The present set's column also says where things are until the cards are done.
  expect [Gear.beta52, :kms105, :stereo_di_a].map(gear => gear_entry(tab, gear, 1)) == [
    "Pip’s kick socket 1",
    "Goes in the case Now at front center, in 14",
    "Felix’s keys sockets 9+10 Now backstage",
  ]
  tick_kite_hospital(tab)
  expect [Gear.kms105, :clip_a, :stereo_di_a].map(gear => gear_entry(tab, gear, 1))
    == ["In the case", "Backstage for Ines’s sax", "Felix’s keys sockets 9+10"]
}
