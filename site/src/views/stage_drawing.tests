import test_tabs { css, open_tab }
import ./helpers { pick_band, tick_next }

with test_tabs

test "the drawing follows the cards from one band's patch to the next" {
  tab = open_tab("/")
  expect tab.texts(css(".socket.stays .digits")) == ["1", "2", "3"]
  expect tab.texts(css(".socket.comes-out .digits")) == ["6", "14"]
  expect tab.texts(css(".socket.moves .digits")) == ["4", "5", "13"]
  expect tab.texts(css(".instrument.next")) == ["🪕"]
  expect tab.texts(css(".silent")) == ["Mix 3"]

  tick_next(tab, 4)

  // The vocal mic in socket 13 is about to go from front left to front right.
  expect tab.attribute(css(".lead.next:not(.awaited) path"), "d")
    == "M 494 40 C 494 211 85 151 85 322"
  expect tab.attribute(css(".lead.awaited path"), "d") == "M 494 40 C 494 211 560 151 560 322"

  tick_next(tab, 7)
  expect tab.texts(css(".socket.stays .digits")).join(" ") == "1 2 3 4 6 9 10 12 13 15"
  expect tab.count(css(".socket.vacant")) == 6 and tab.count(css(".lead path")) == 10
  expect tab.texts(css(".silent")) == ["Mix 1"] and tab.count(css(".sound")) == 5
}

test "a later changeover is drawn as it will end, with what will be rigged then" {
  tab = open_tab("/")
  pick_band(tab, "Dolores Tide")
  expect tab.texts(css(".socket.goes-in .digits")) == ["5", "14"]
  expect tab.texts(css(".socket.moves .digits")) == ["15"]
  expect tab.texts(css("g.name")) == ["Cleve", "Ruth", "Booker", "Ines", "Dolores", "Sol"]
  expect tab.texts(css("figcaption .backstage"))
    == ["Will be rigged during the set, for Tin Roof Parade: SM57 C and Clip-on B"]
}
