import ./bands { at, sample_bands }
import ./helpers { opening_show, show_playing }

test read_time {
  "06:00" => some(360)
  "23:59" => some(1439)
  "00:00" => some(1440)
  "05:59" => some(1799)
  "24:00" => none
  "12:60" => none
  "-1:30" => none
  ""      => none
}

test "a name has 1 to 30 characters, not counting the spaces round it" {
  expect read_name("  Bo ") == "Bo" and read_name("é".repeat(30)) == "é".repeat(30)
  expect read_name(each("", " \u{a0}", "x".repeat(31))) is none
}

test "a set ends after it starts, within the one day" {
  expect read_band("Owls", "23:30", "00:15") succeeds
  expect read_band("Owls", "06:00", "05:59") succeeds
  expect read_band("Owls", "14:00", "14:00") fails :ends_too_soon
  expect read_band("Owls", "05:30", "06:30") fails :ends_too_soon
}

test "a band is added no earlier than the last one ends, until there are eight" {
  expect with_band_added(sample_bands, read_band("Owls", "18:29", "19:00")) fails :starts_during(5)
  seven = with_band_added(sample_bands, read_band("Owls", "18:30", "19:00"))
  eight = with_band_added(seven, read_band("Bats", "19:00", "20:00"))
  expect with_band_added(eight, read_band("Moths", "21:00", "22:00")) fails :day_is_full
}

fn retimed(starts: Str, ends: Str, moves_later: Bool) -> List<Band> {
  with_band_changed(sample_bands, 2, read_band("Dolores Tide", starts, ends), moves_later)
}

test "a set may touch its neighbors, but not overlap them" {
  expect retimed("14:05", "15:10", false)[3..] == sample_bands[3..]
  expect retimed("14:04", "15:00", each(false, true)) fails :starts_during(1)
  expect retimed("14:15", "15:11", false) fails :runs_into(3)
}

test "later sets move either way, and no further than 05:59" {
  expect retimed("14:15", "14:50", true)[5].ends == at(18, 20)
  expect retimed("14:15", "02:29", true)[5].ends == at(29, 59)
  expect retimed("14:15", "02:30", true) fails :pushes_past_dawn(5)
}

test "new times change no patch or card, and can't touch a finished set or drop a band" {
  show = show_playing(1)
  later = show.with_bands(retimed("14:20", "16:00", true)) else panic("those times are in order")
  expect later.with_bands(sample_bands) == show and later.playing_set() == 1

  renamed = with_band_changed(sample_bands, 0, read_band("Reeds", "12:30", "13:10"), false)
  expect opening_show().with_bands(each(renamed, copy sample_bands[..5])) is none
}
