import test_tabs { BrowserTab, css, open_tab }

with test_tabs

fn row(tab: BrowserTab, number: Int) -> List<Text> {
  copy tab.texts(css(".entry"))[(number - 1) * 6..number * 6]
}

test "the socket sheet says what each socket carries in each set" {
  tab = open_tab("/")
  tab.click("Sockets")
  expect tab.count(css(".entry")) == 16 * 6
  expect row(tab, 10) == [
    "Free",
    "Felix’s keys Stereo DI A",
    "Booker’s keys Stereo DI A",
    "Free",
    "Free",
    "Lark’s keys Stereo DI A",
  ]
  expect tab.texts(css(".entry.stays")).has("Booker’s keys Stereo DI A")
  expect tab.texts(css(".entry.goes-in")).has("Lark’s keys Stereo DI A")

  tab.click("Dead socket")
  tab.click(css(".tile strong", text: "6"))
  tab.click("Mark it dead")
  expect row(tab, 6) == ["Josie’s banjo KM 184 B", "Dead", "Dead", "Dead", "Dead", "Dead"]
}

test "the gear sheet gives each thing one place in each set" {
  tab = open_tab("/")
  tab.click("Gear")
  expect tab.count(css(".entry")) == 20 * 6

  // This is Clip-on A.
  expect row(tab, 14) == [
    "In the case",
    "Will be rigged for Ines’s sax Now in the case",
    "Ines’s sax socket 5",
    "Will be rigged for Beto’s accordion",
    "Beto’s accordion socket 5",
    "In the case",
  ]

  // The present set's column also says where things are until the cards are done.
  expect [1, 11, 19].map(number => row(tab, number)[1]) == [
    "Pip’s kick socket 1",
    "Goes in the case Now at front center, in 14",
    "Felix’s keys sockets 9+10 Now backstage",
  ]
  tab.click("Cards")
  for _ in 0..11 { tab.click("Done") }
  tab.click("Gear")
  expect [11, 14, 19].map(number => row(tab, number)[1])
    == ["In the case", "Backstage for Ines’s sax", "Felix’s keys sockets 9+10"]
}
