import test_tabs { BrowserTab, css, open_tab }
import ./helpers {
  add_band, add_fiddler, click_all, finish_anyway, give_input, lock_drums, mark_dead, open_lineup,
  pick_band, pick_option, pick_tile, reopen_set, sheet_rows, start_new_day, tap_socket,
  tick_kite_hospital, tick_the_rest, use_lineup, view_band,
}

with test_tabs

test "a dead socket is previewed, repaired, kept clear, and brought back" {
  tab = open_tab("/")
  tap_socket(tab, 6)
  expect tab.texts(css(".set-changes h4")) == ["Kite Hospital", "Tin Roof Parade", "Velvet Antenna"]
  expect tab.texts(css(".set-changes li")) == [
    "Ansel’s acoustic guitar: socket 6 → socket 5",
    "Hattie’s trumpet: socket 6 → socket 5",
    "Vesper’s acoustic guitar: socket 6 → socket 5",
  ]
  expect tab.texts(css(".timing.late")) == ["Still 11 min 40 s, over the 10 min gap"]
  tab.click("Leave it as it is")
  expect tab.texts(css(".tile small"))[4..7] == ["In 2 sets", "In 3 sets", "In 2 sets"]
  tab.click("Close")
  expect tab.is_disabled("Undo") and tab.count(css(".socket.dead")) == 0

  mark_dead(tab, 6)
  expect tab.is_visible("Dead: 6") and tab.texts(css(".socket.dead .digits")) == ["6"]
  tab.click("Patch")
  tab.click("Ansel’s acoustic guitar: socket 5")
  expect tab.is_visible("6 is dead")
  tab.click("Close")

  tap_socket(tab, 6)
  tab.click("Mark it working")
  expect tab.is_visible("Dead socket") and tab.is_visible("Ansel’s acoustic guitar: socket 5")
}

test "a socket that dies once it's plugged gets a card to move the cable" {
  tab = open_tab("/")
  tick_kite_hospital(tab)
  tap_socket(tab, 6)
  expect tab.texts(css(".warning")) == [playing_warning]
  expect tab.texts(css(".set-changes li"))[0] == "Ansel’s acoustic guitar: socket 6 → socket 5"
  tab.click("Mark it dead")
  for _ in 0..2 {
    expect tab.texts(css(".next h3")) == ["Repatch Active DI B"]
    expect tab.texts(css(".next .jack")) == ["6", "5"] and tab.count(css(".step")) == 12
    expect tab.texts(css(".now")) == ["Playing"]
    tab.reload()
  }
}

const playing_warning = "Kite Hospital are playing, and this would change their patch."

test "the playing band's fiddler brings a warning, and a socket that it doesn't use brings none" {
  tab = open_tab("/")
  tick_kite_hospital(tab)
  for (ask, accept) in [("Add fiddler", "Add her"), ("Remove fiddler", "Remove her")] {
    tab.click(ask)
    expect tab.texts(css(".warning")) == [playing_warning]
    tab.click(accept)
  }

  tap_socket(tab, 5)
  expect tab.is_visible("Mark it dead") and tab.count(css(".warning")) == 0
}

test "a playing band's drums are locked as they are" {
  tab = open_tab("/")
  tick_kite_hospital(tab)
  pick_band(tab, "Tin Roof Parade")
  lock_drums(tab)
  tab.click("Patch")
  kit = css(".gear:disabled, .sockets:disabled")
  for band in ["Dolores Tide", "Tin Roof Parade", "Night Bus Cumbia", "Velvet Antenna"] {
    pick_band(tab, band)
    expect tab.texts(kit) == ["D112", "1", "SM57 A", "3", "KM 184 A 48V", "4"]
  }

  tab.click(css(".now"))
  expect tab.texts(kit) == ["Beta 52", "1", "SM57 A", "2", "KM 184 A 48V", "3"]
  expect tab.is_visible("Noor’s bass: socket 4")
  tab.click("Cards")
  expect tab.count(css(".step")) == 11
}

test "a finished set keeps its dead socket, and so can't be reopened" {
  tab = open_tab("/")
  mark_dead(tab, 6)
  reopen_set(tab, "Marsh Marigolds")
  expect tab.is_visible("This set used a socket that’s dead now. Mark it as working first.")
  tab.click("Patch")
  expect tab.is_disabled("Josie’s banjo: socket 6")
}

test "locking the drums moves whoever is in their way" {
  tab = open_tab("/")
  tab.click("Lock drums")
  expect tab.texts(css(".set-changes li")) == [
    "Remy’s kick: D112 → Beta 52",
    "Remy’s snare: socket 3 → socket 2",
    "Remy’s overhead: socket 4 → socket 3",
    "Big Lou’s tuba: Beta 52 → D112",
    "Big Lou’s tuba: socket 2 → socket 4",
  ]
  expect tab.texts(css(".timing"))[0] == "11 min 40 s → 10 min, within the 10 min gap"
  tab.click("Lock them")
  expect tab.count(css(".fit.late")) == 0
  tab.click("Patch")
  expect tab.is_disabled("Pip’s kick: Beta 52")
  tab.click("Unlock drums")
  expect not tab.is_disabled("Pip’s kick: Beta 52")
}

test "the drums are locked on a kit that fits, though the repair is a long one" {
  tab = open_tab("/")
  for socket in [14, 2, 15] { mark_dead(tab, socket) }
  view_band(tab, "Dolores Tide")
  pick_option(tab, "Cleve’s kick: socket 1", "10")
  tab.click("Make the swap")
  tab.click("Lock drums")
  expect tab.texts(css(".refusal")) == []
  tab.click("Lock them")
  expect locked_sockets(tab) == List.filled(5, "10 7 3")
  for set in 1..6 {
    tab.click(css("#set-{set}"))
    expect tab.count(css(".left-out")) == 0
  }
}

test "a kit that leaves a band no patch is refused, naming the band" {
  tab = open_tab("/")
  for socket in [5, 6, 13] { mark_dead(tab, socket) }
  view_band(tab, "Night Bus Cumbia")
  add_fiddler(tab)
  view_band(tab, "Dolores Tide")
  pick_option(tab, "Cleve’s kick: socket 1", "4")
  tab.click("Make the swap")
  pick_option(tab, "Cleve’s snare: socket 2", "14")
  tab.click("Make the swap")
  tab.click("Lock drums")
  expect tab.texts(css(".refusal")) == ["Night Bus Cumbia don’t fit round this kit."]
  expect not tab.is_visible("Lock them")
}

test "a dead socket doesn't move a locked drum until it's unlocked" {
  tab = open_tab("/")
  lock_drums(tab)
  tap_socket(tab, 1)
  expect tab.is_visible(
    "That would change what you’ve locked: Pip’s kick, Cleve’s kick, Remy’s kick, Chela’s kick and Dag’s kick."
  )
  expect not tab.is_visible("Mark it dead")
  tab.click("Unlock and look again")
  tab.click("Mark it dead")
  tab.click("Patch")
  expect tab.is_disabled("Pip’s snare: socket 2") and not tab.is_disabled("Pip’s kick: Beta 52")
}

// Each band's locked drum sockets, from Kite Hospital on.
fn locked_sockets(tab: BrowserTab) -> List<Text> {
  List.filled_by(5, at => {
    tab.click(css("#set-{at + 1}"))
    tab.texts(css(".sockets:disabled")).join(" ")
  })
}

test "locks are lifted only when the repair is accepted, and come back with one Undo" {
  tab = open_tab("/")
  lock_drums(tab)
  tab.click("Patch")
  saved = tab.stored(:unsent, "show")
  tap_socket(tab, 1)
  tab.click("Unlock and look again")
  expect tab.texts(css(".lifted"))
    == ["This would unlock Pip’s kick, Cleve’s kick, Remy’s kick, Chela’s kick and Dag’s kick."]
  click_all(tab, ["Leave it as it is", "Close"])
  expect locked_sockets(tab) == List.filled(5, "1 2 3") and tab.stored(:unsent, "show") == saved

  tap_socket(tab, 1)
  click_all(tab, ["Unlock and look again", "Mark it dead"])
  expect locked_sockets(tab) == List.filled(5, "2 3") and tab.is_visible("Dead: 1")
  expect not tab.texts(css(".sockets")).has("1")
  tab.click("Undo")
  expect locked_sockets(tab) == List.filled(5, "1 2 3") and tab.is_visible("Dead socket")
}

test "a finished set's locks are never said to be in the way" {
  tab = open_tab("/")
  lock_drums(tab)
  finish_anyway(tab)

  tap_socket(tab, 1)
  expect tab.texts(css(".refusal p")) == [
    "That would change what you’ve locked: Cleve’s kick, Remy’s kick, Chela’s kick and Dag’s kick.",
  ]
}

test "a lock that a repair can work round is neither named nor lifted" {
  tab = open_tab("/")
  pick_band(tab, "Velvet Antenna")
  tab.click("Patch")
  tab.click("Lock Emeka’s synth")
  tab.click("Lock Emeka’s vocal")

  // The synth has to move. Taking the vocal's socket would be quickest, but there are others.
  tap_socket(tab, 7)
  expect tab.texts(css(".refusal p")) == ["That would change what you’ve locked: Emeka’s synth."]
  tab.click("Unlock and look again")
  tab.click("Mark it dead")
  expect tab.is_disabled("Emeka’s vocal: socket 15")
}

test "a fiddler gets a mic, a socket, a mix and cards, and can leave again" {
  tab = open_tab("/")
  tab.click("Add fiddler")

  // The banjo's mic is carried over in place of being unplugged, but the guitar needs its socket.
  expect tab.texts(css(".set-changes li"))
    == ["Bridie’s fiddle: nothing → KM 184 B in socket 14, on Mix 3"]
  tab.click("Add her")
  expect tab.texts(css("g.name")).last() == "Bridie"
  expect tab.is_visible("Toward Bridie (guest spot) and Mika (front right).")
  tab.click("Remove fiddler")
  expect tab.texts(css(".set-changes li"))
    == ["Bridie’s fiddle: KM 184 B in socket 14, on Mix 3 → nothing"]
  tab.click("Remove her")
  expect tab.texts(css(".estimate strong")) == ["8 min"] and tab.count(css("g.name")) == 5
}

// The last band is left with no socket to spare.
fn open_full_box() -> BrowserTab {
  tab = open_tab("/")
  for socket in [5, 12, 16] { mark_dead(tab, socket) }
  pick_band(tab, "Velvet Antenna")
  tab
}

test "a fourth dead socket is recorded, once she has said what to leave out" {
  tab = open_full_box()
  saved = tab.stored(:unsent, "show")
  tap_socket(tab, 11)
  expect tab.texts(css(".misfit")) == ["Velvet Antenna don’t fit. Which input will you leave out?"]
  expect tab.count(css(".preview .tile")) == 11 and not tab.is_visible("Mark it dead")
  pick_tile(tab, "Dag’s overhead")
  expect tab.texts(css(".set-changes li")).filter(change => change.ends_with("left out"))
    == ["Dag’s overhead: KM 184 A in socket 3 → left out"]
  expect tab.stored(:unsent, "show") == saved
  tab.click("Mark it dead")
  tab.click("Undo")
  expect tab.stored(:unsent, "show") == saved
  tab.click("Redo")
  tab.reload()

  expect tab.is_visible("Dead: 5, 11, 12, 16") and tab.count(css(".left-out")) == 0
  pick_band(tab, "Velvet Antenna")
  expect tab.texts(css(".left-out")) == ["Left out Dag’s overhead"]
  tab.click("Patch")
  expect tab.texts(css(".left-out .source")) == ["Overhead Left out"]
  expect tab.is_visible("Dag’s monitor: Mix 4")

  tab.click("Sockets")
  rows = sheet_rows(tab)
  for socket in [5, 11, 12, 16] { expect rows[socket - 1][1..] == List.filled(5, "Dead") }
  in_use = List.filled_by(6, set => rows.count(row => row[set] != "Free" and row[set] != "Dead"))
  expect in_use == [8, 10, 11, 9, 9, 12]
}

test "nobody is left out of a band that fits, though the repair is a long one" {
  tab = open_tab("/")
  open_lineup(tab, "Night Bus Cumbia")
  for input in ["Tuba", "Fiddle", "Vocal"] { give_input(tab, 4, input) }
  use_lineup(tab)
  view_band(tab, "Night Bus Cumbia")
  add_fiddler(tab)
  for socket in [13, 7] { mark_dead(tab, socket) }
  saved = tab.stored(:unsent, "show")

  tap_socket(tab, 5)
  expect tab.texts(css(".misfit")) == []
  expect tab.texts(css(".set-changes li")) == [
    "Ines’s sax: socket 5 → socket 6",
    "Marcel’s sax: socket 5 → socket 8",
    "Beto’s accordion: socket 5 → socket 14",
    "Beto’s vocal: KMS 105 → SM58 B",
    "Beto’s vocal: socket 14 → socket 15",
    "Emeka’s vocal: socket 5 → socket 8",
    "Emeka’s vocal: rigged backstage → set up in the gap",
  ]
  click_all(tab, ["Mark it dead", "Patch"])
  expect tab.is_visible("Dead: 5, 7, 13") and tab.count(css(".left-out")) == 0
  expect tab.count(css(".sockets")) == 13
  tab.click("Undo")
  expect tab.stored(:unsent, "show") == saved
}

test "a band that needs thirteen sockets and would have twelve doesn't fit" {
  tab = open_tab("/")
  for socket in [12, 16, 11] { mark_dead(tab, socket) }
  tap_socket(tab, 5)
  expect tab.texts(css(".misfit")) == ["Velvet Antenna don’t fit. Which input will you leave out?"]
}

test "an input comes back only when she asks, and there's room" {
  tab = open_full_box()
  tap_socket(tab, 11)
  pick_tile(tab, "Dag’s overhead")
  click_all(tab, ["Mark it dead", "Patch", "Put back Dag’s overhead"])
  expect tab.texts(css(".refusal"))
    == ["There’s no room. Velvet Antenna already need all 12 working sockets."]
  expect not tab.is_visible("Put it back")
  tab.click("Leave it as it is")

  tap_socket(tab, 5)
  click_all(tab, ["Mark it working", "Put back Dag’s overhead"])
  expect tab.texts(css(".set-changes li")) == ["Dag’s overhead: left out → KM 184 A in socket 5"]
  tab.click("Put it back")
  expect tab.count(css(".left-out")) == 0 and tab.is_focused("Dag’s overhead: KM 184 A")
}

test "putting an input back warns that its band is playing, and can't be done once it has finished" {
  tab = open_full_box()
  mark_dead(tab, 11, leaving_out: ["Lark’s keys"])
  tab.click(css(".now"))
  for _ in 0..4 { finish_anyway(tab) }
  tick_the_rest(tab)
  click_all(tab, ["Patch", "Put back Lark’s keys"])
  expect tab.texts(css(".warning, .refusal")) == [
    "Velvet Antenna are playing, and this would change their patch.",
    "There’s no room. No way was found to free two working sockets side by side.",
  ]
  click_all(tab, ["Leave it as it is", "Cards", "Finish this set", "Patch"])
  expect tab.is_disabled("Put back Lark’s keys")
}

test "she's asked again until every band fits, and has to unlock an input to leave it out" {
  tab = open_full_box()
  for (socket, input) in [(11, "Cass’s guitar amp"), (1, "Dag’s kick")] {
    mark_dead(tab, socket, leaving_out: [input])
  }

  pick_band(tab, "Dolores Tide")
  click_all(tab, ["Patch", "Lock Cleve’s snare"])
  saved = tab.stored(:unsent, "show")
  tap_socket(tab, 2)
  expect tab.texts(css(".misfit")) == ["Dolores Tide don’t fit. Which input will you leave out?"]
  pick_tile(tab, "Cleve’s snare")
  expect tab.texts(css(".refusal p")) == ["That would change what you’ve locked: Cleve’s snare."]
  tab.click("Unlock and look again")
  expect tab.texts(css(".misfit p, .misfit h3")) == [
    "Leaving out Cleve’s snare isn’t enough.",
    "Velvet Antenna don’t fit. Which input will you leave out?",
  ]
  pick_tile(tab, "Dag’s snare")
  expect tab.texts(css(".lifted")) == ["This would unlock Cleve’s snare."]
  expect tab.texts(css(".set-changes li")).count(change => change.ends_with("left out")) == 2
  tab.click("Mark it dead")
  expect tab.texts(css(".left-out .source")) == ["Snare Left out"]
  tab.click("Undo")
  expect tab.stored(:unsent, "show") == saved
}

test "an input that she named stays in, if one that she names later makes room for it" {
  tab = open_tab("/")
  for (socket, inputs) in [
    (3, List<Text>()),
    (4, []),
    (5, []),
    (6, ["Cass’s vocal"]),
    (13, ["Emeka’s vocal"]),
  ] {
    mark_dead(tab, socket, leaving_out: inputs)
  }

  // Two bands now fill the box, and every overhead needs the last socket with power.
  tap_socket(tab, 14)
  for guitarist in ["Sol", "Cass"] { pick_tile(tab, "{guitarist}’s guitar amp") }
  for drummer in ["Pip", "Cleve", "Remy", "Chela", "Dag"] { pick_tile(tab, "{drummer}’s overhead") }
  expect tab.is_visible("There’s room for Sol’s guitar amp and Cass’s guitar amp after all.")
  tab.click("Mark it dead")
  pick_band(tab, "Velvet Antenna")
  expect tab.texts(css(".left-out p")) == ["Cass’s vocal, Emeka’s vocal and Dag’s overhead"]
}

test "a fiddler who has been left out can still leave" {
  tab = open_tab("/")
  pick_band(tab, "Velvet Antenna")
  add_fiddler(tab)
  for socket in [12, 16] { mark_dead(tab, socket) }
  mark_dead(tab, 11, leaving_out: ["Bridie’s fiddle"])
  tab.click("Remove fiddler")
  expect tab.texts(css(".set-changes li")) == ["Bridie’s fiddle: left out → nothing"]
  tab.click("Remove her")
  expect tab.count(css(".left-out")) == 0
}

test "a band with no socket to spare is named" {
  tab = open_full_box()
  tab.click("Add fiddler")
  expect tab.is_visible("There’s no room. Velvet Antenna already need all 13 working sockets.")
  expect not tab.is_visible("Add her")
}

test "saving time reuses what's plugged in, and says when there's no more to save" {
  tab = open_tab("/")
  tab.click("Save time")
  expect tab.texts(css(".set-changes li")) == [
    "Ansel’s acoustic guitar: socket 6 → socket 5",
    "Ansel’s vocal: SM58 B → KMS 105",
    "Ansel’s vocal: socket 15 → socket 14",
  ]
  tab.click("Use this patch")
  expect tab.texts(css(".estimate strong")) == ["6 min 20 s"]
  tab.click("Save time")
  expect tab.is_visible("Nothing quicker was found for this changeover.")
}

test "a band with no drums locks the others' as they are, and a day with none has none to lock" {
  tab = open_tab("/")
  add_band(tab, "Owls", "20:00", "21:00")
  click_all(tab, [css("#set-6"), "Lock drums"])
  expect tab.has_text(css(".explanation"), "Owls have no drums")
    and tab.is_visible("Nothing has to move.")
  tab.click("Lock them")
  expect tab.is_visible("Unlock drums")
  start_new_day(tab, "Owls", "20:00", "21:00")
  expect tab.is_disabled("Lock drums")
}

test "a band with no players can have a fiddler, and has no time to save" {
  tab = open_tab("/")
  start_new_day(tab, "Owls", "20:00", "21:00")
  tab.click("Save time")
  expect tab.is_visible("Nothing quicker was found for this changeover.")
  click_all(tab, ["Leave it as it is", "Add fiddler", "Add her", "Cards"])
  expect tab.texts(css(".estimate")) == ["4 min 15 s of the 20 min gap"]
}

test "a drum that's put back isn't locked with the rest of the kit" {
  tab = open_tab("/")
  lock_drums(tab)
  for socket in [12, 16, 11] { mark_dead(tab, socket) }
  tap_socket(tab, 5)
  pick_tile(tab, "Dag’s overhead")
  click_all(tab, ["Unlock and look again", "Mark it dead"])
  expect tab.is_visible("Unlock drums")

  tap_socket(tab, 5)
  tab.click("Mark it working")
  view_band(tab, "Velvet Antenna")
  click_all(tab, ["Patch", "Put back Dag’s overhead", "Put it back"])
  expect tab.is_visible("Dag’s overhead: KM 184 A") and tab.is_visible("Dag’s overhead: socket 5")
  expect ["kick", "snare", "overhead"].map(
    drum => tab.attribute("Lock Dag’s {drum}", "aria-pressed")
  ) == [some("true"), some("true"), some("false")]
  expect tab.is_visible("Lock drums")
}
