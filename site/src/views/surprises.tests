import test_tabs { BrowserTab, css, open_tab }

with test_tabs

fn tap_socket(tab: BrowserTab, socket: Int) {
  tab.click(css("#socket-check"))
  tab.click(css(".tile strong", text: "{socket}"))
}

test "a dead socket is previewed, repaired, kept clear, and brought back" {
  tab = open_tab("/")
  tap_socket(tab, 6)
  expect tab.texts(css(".set-changes h4")) == ["Kite Hospital", "Tin Roof Parade", "Velvet Antenna"]
  expect tab.texts(css(".set-changes li")) == [
    "Ansel’s acoustic guitar: socket 6 → socket 5",
    "Hattie’s trumpet: socket 6 → socket 5",
    "Vesper’s acoustic guitar: socket 6 → socket 5",
  ]
  tab.click("Leave it as it is")
  expect tab.texts(css(".tile small"))[4..7]
    == ["Needed for 2 sets", "Needed for 3 sets", "Needed for 2 sets"]
  tab.click("Close")
  expect tab.is_disabled("Undo") and tab.count(css(".socket.dead")) == 0

  tap_socket(tab, 6)
  tab.click("Mark it dead")
  expect tab.is_visible("Dead: 6") and tab.texts(css(".socket.dead .digits")) == ["6"]
  tab.click("Patch")
  tab.click("Ansel’s acoustic guitar: socket 5")
  expect tab.is_visible("6 is dead")
  tab.click("Close")

  tap_socket(tab, 6)
  tab.click("Mark it working")
  expect tab.is_visible("Dead socket") and tab.is_visible("Ansel’s acoustic guitar: socket 5")
}

test "a socket that dies once it's plugged gets a card to move the cable" {
  tab = open_tab("/")
  for _ in 0..11 { tab.click("Done") }
  tap_socket(tab, 6)
  tab.click("Mark it dead")
  expect tab.texts(css(".next h3")) == ["Repatch Active DI B"]
  expect tab.texts(css(".next .jack")) == ["6", "5"] and tab.count(css(".step")) == 12
}

test "a finished set keeps its dead socket, and so can't be reopened" {
  tab = open_tab("/")
  tap_socket(tab, 6)
  tab.click("Mark it dead")
  tab.click(css(".set strong", text: "Marsh Marigolds"))
  tab.click("Reopen this set")
  expect tab.is_visible("This set used a socket that’s dead now. Mark it as working first.")
  tab.click("Patch")
  expect tab.is_disabled("Josie’s banjo: socket 6")
}
