// Marking a socket dead, leaving inputs out, and putting them back.
import test_tabs { css, open_tab }
import ./helpers {
  add_fiddler, click_all, finish_anyway, give_input, mark_dead, open_full_box, open_lineup,
  pick_band, pick_tile, sheet_rows, tap_socket, tick_the_rest, use_lineup, view_band,
}

with test_tabs

test "a dead socket is previewed, repaired, kept clear, and brought back" {
  tab = open_tab("/")
  tap_socket(tab, 6)
  expect tab.texts(css(".set-changes h4")) == ["Kite Hospital", "Tin Roof Parade", "Velvet Antenna"]
  expect tab.texts(css(".set-changes li")) == [
    "Ansel’s acoustic guitar: socket 6 → socket 5",
    "Hattie’s trumpet: socket 6 → socket 5",
    "Vesper’s acoustic guitar: socket 6 → socket 5",
  ]
  expect tab.texts(css(".timing.late")) == ["Still 11 min 40 s, over the 10 min gap"]
  tab.click("Leave it as it is")
  expect tab.texts(css(".tile small"))[4..7] == ["In 2 sets", "In 3 sets", "In 2 sets"]
  tab.click("Close")
  expect tab.is_disabled("Undo") and tab.count(css(".socket.dead")) == 0

  mark_dead(tab, 6)
  expect tab.is_visible("Dead: 6") and tab.texts(css(".socket.dead .digits")) == ["6"]
  tab.click("Patch")
  tab.click("Ansel’s acoustic guitar: socket 5")
  expect tab.is_visible("6 is dead")
  tab.click("Close")

  tap_socket(tab, 6)
  tab.click("Mark it working")
  expect tab.is_visible("Dead socket") and tab.is_visible("Ansel’s acoustic guitar: socket 5")
}

test "nobody is left out of a band that fits, though the repair is a long one" {
  tab = open_tab("/")
  open_lineup(tab, "Night Bus Cumbia")
  for input in ["Tuba", "Fiddle", "Vocal"] { give_input(tab, 4, input) }
  use_lineup(tab)
  view_band(tab, "Night Bus Cumbia")
  add_fiddler(tab)
  for socket in [13, 7] { mark_dead(tab, socket) }
  saved = tab.stored(:unsent, "show")

  tap_socket(tab, 5)
  expect tab.texts(css(".misfit")) == []
  expect tab.texts(css(".set-changes li")) == [
    "Ines’s sax: socket 5 → socket 6",
    "Marcel’s sax: socket 5 → socket 8",
    "Beto’s accordion: socket 5 → socket 14",
    "Beto’s vocal: KMS 105 → SM58 B",
    "Beto’s vocal: socket 14 → socket 15",
    "Emeka’s vocal: socket 5 → socket 8",
    "Emeka’s vocal: rigged backstage → set up in the gap",
  ]
  click_all(tab, ["Mark it dead", "Patch"])
  expect tab.is_visible("Dead: 5, 7, 13") and tab.count(css(".left-out")) == 0
  expect tab.count(css(".sockets")) == 13
  tab.click("Undo")
  expect tab.stored(:unsent, "show") == saved
}

test "a band that needs thirteen sockets and would have twelve doesn't fit" {
  tab = open_tab("/")
  for socket in [12, 16, 11] { mark_dead(tab, socket) }
  tap_socket(tab, 5)
  expect tab.texts(css(".misfit")) == ["Velvet Antenna don’t fit. Which input will you leave out?"]
}

test "a fourth dead socket is recorded, once she has said what to leave out" {
  tab = open_full_box()
  saved = tab.stored(:unsent, "show")
  tap_socket(tab, 11)
  expect tab.texts(css(".misfit")) == ["Velvet Antenna don’t fit. Which input will you leave out?"]
  expect tab.count(css(".preview .tile")) == 11 and not tab.is_visible("Mark it dead")
  pick_tile(tab, "Dag’s overhead")
  expect tab.texts(css(".set-changes li")).filter(change => change.ends_with("left out"))
    == ["Dag’s overhead: KM 184 A in socket 3 → left out"]
  expect tab.stored(:unsent, "show") == saved
  tab.click("Mark it dead")
  tab.click("Undo")
  expect tab.stored(:unsent, "show") == saved
  tab.click("Redo")
  tab.reload()

  expect tab.is_visible("Dead: 5, 11, 12, 16") and tab.count(css(".left-out")) == 0
  pick_band(tab, "Velvet Antenna")
  expect tab.texts(css(".left-out")) == ["Left out Dag’s overhead"]
  tab.click("Patch")
  expect tab.texts(css(".left-out .source")) == ["Overhead Left out"]
  expect tab.is_visible("Dag’s monitor: Mix 4")

  tab.click("Sockets")
  rows = sheet_rows(tab)
  for socket in [5, 11, 12, 16] { expect rows[socket - 1][1..] == List.filled(5, "Dead") }
  in_use = List.filled_by(6, set => rows.count(row => row[set] != "Free" and row[set] != "Dead"))
  expect in_use == [8, 10, 11, 9, 9, 12]
}

test "she's asked again until every band fits, and has to unlock an input to leave it out" {
  tab = open_full_box()
  for (socket, input) in [(11, "Cass’s guitar amp"), (1, "Dag’s kick")] {
    mark_dead(tab, socket, leaving_out: [input])
  }

  pick_band(tab, "Dolores Tide")
  click_all(tab, ["Patch", "Lock Cleve’s snare"])
  saved = tab.stored(:unsent, "show")
  tap_socket(tab, 2)
  expect tab.texts(css(".misfit")) == ["Dolores Tide don’t fit. Which input will you leave out?"]
  pick_tile(tab, "Cleve’s snare")
  expect tab.texts(css(".refusal p")) == ["That would change what you’ve locked: Cleve’s snare."]
  tab.click("Unlock and look again")
  expect tab.texts(css(".misfit p, .misfit h3")) == [
    "Leaving out Cleve’s snare isn’t enough.",
    "Velvet Antenna don’t fit. Which input will you leave out?",
  ]
  pick_tile(tab, "Dag’s snare")
  expect tab.texts(css(".lifted")) == ["This would unlock Cleve’s snare."]
  expect tab.texts(css(".set-changes li")).count(change => change.ends_with("left out")) == 2
  tab.click("Mark it dead")
  expect tab.texts(css(".left-out .source")) == ["Snare Left out"]
  tab.click("Undo")
  expect tab.stored(:unsent, "show") == saved
}

test "an input that she named stays in, if one that she names later makes room for it" {
  tab = open_tab("/")
  for (socket, inputs) in [
    (3, List<Text>()),
    (4, []),
    (5, []),
    (6, ["Cass’s vocal"]),
    (13, ["Emeka’s vocal"]),
  ] {
    mark_dead(tab, socket, leaving_out: inputs)
  }

  // Two bands now fill the box, and every overhead needs the last socket with power.
  tap_socket(tab, 14)
  for guitarist in ["Sol", "Cass"] { pick_tile(tab, "{guitarist}’s guitar amp") }
  for drummer in ["Pip", "Cleve", "Remy", "Chela", "Dag"] { pick_tile(tab, "{drummer}’s overhead") }
  expect tab.is_visible("There’s room for Sol’s guitar amp and Cass’s guitar amp after all.")
  tab.click("Mark it dead")
  pick_band(tab, "Velvet Antenna")
  expect tab.texts(css(".left-out p")) == ["Cass’s vocal, Emeka’s vocal and Dag’s overhead"]
}

test "an input comes back only when she asks, and there's room" {
  tab = open_full_box()
  tap_socket(tab, 11)
  pick_tile(tab, "Dag’s overhead")
  click_all(tab, ["Mark it dead", "Patch", "Put back Dag’s overhead"])
  expect tab.texts(css(".refusal"))
    == ["There’s no room. Velvet Antenna already need all 12 working sockets."]
  expect not tab.is_visible("Put it back")
  tab.click("Leave it as it is")

  tap_socket(tab, 5)
  click_all(tab, ["Mark it working", "Put back Dag’s overhead"])
  expect tab.texts(css(".set-changes li")) == ["Dag’s overhead: left out → KM 184 A in socket 5"]
  tab.click("Put it back")
  expect tab.count(css(".left-out")) == 0 and tab.is_focused("Dag’s overhead: KM 184 A")
}

test "putting an input back warns that its band is playing, and can't be done once it has finished" {
  tab = open_full_box()
  mark_dead(tab, 11, leaving_out: ["Lark’s keys"])
  tab.click(css(".now"))
  for _ in 0..4 { finish_anyway(tab) }
  tick_the_rest(tab)
  click_all(tab, ["Patch", "Put back Lark’s keys"])
  expect tab.texts(css(".warning, .refusal")) == [
    "Velvet Antenna are playing, and this would change their patch.",
    "There’s no room. No way was found to free two working sockets side by side.",
  ]
  click_all(tab, ["Leave it as it is", "Cards", "Finish this set", "Patch"])
  expect tab.is_disabled("Put back Lark’s keys")
}
