// Adding a band, and renaming or retiming one.
import unicode
import ./bands {
  Band, Minute, Name, SetIndex, day_begins, is_running_order, minutes_a_day, most_bands,
}

// Why an entry is refused. Each names the other band that it's about.
pub type TimetableFault =
  | bad_name
  | no_start
  | no_end
  | ends_too_soon
  | starts_during(SetIndex)
  | runs_into(SetIndex)
  | pushes_past_dawn(SetIndex)
  | day_is_full

pub fn read_name(text: Str) -> Name? { Name.of(unicode.trim(text)) }

// A time before six is in the small hours, at the end of the day.
pub fn read_time(text: Str) -> Minute? {
  (hours, some(minutes)) = text.cut(':') else return none
  (hour, minute) = (try hours.parse_digits(10), try minutes.parse_digits(10))
  if hour > 23 or minute > 59 { return none }
  time = hour * 60 + minute
  if time < day_begins { time + minutes_a_day } else { time }
}

pub fn read_band(name: Str, starts: Str, ends: Str) -> Band {
  claim if succeeds { result.starts < result.ends }

  band = Band {
    name: read_name(name) else fail TimetableFault.bad_name,
    starts: read_time(starts) else fail TimetableFault.no_start,
    ends: read_time(ends) else fail TimetableFault.no_end,
  }

  if band.ends <= band.starts { fail TimetableFault.ends_too_soon }
  band
}

pub fn with_band_added(bands: [Band], band: Band) -> List<Band> {
  require is_running_order(bands) and band.starts < band.ends
  claim succeeds == (bands.size < most_bands and bands[bands.size - 1].ends <= band.starts)
  claim if succeeds { result == bands + [band] and is_running_order(result) }

  if bands.size == most_bands { fail TimetableFault.day_is_full }
  last = bands.size - 1
  if band.starts < bands[last].ends { fail TimetableFault.starts_during(last) }
  bands + [band]
}

// With `moves_later`, every later set moves by as much as this one's end does.
pub fn with_band_changed(
  bands: [Band],
  set: SetIndex,
  band: Band,
  moves_later: Bool,
) -> List<Band> {
  require is_running_order(bands) and set < bands.size and band.starts < band.ends

  spec moved = if moves_later { band.ends - bands[set].ends } else { 0 }
  claim succeeds
    == ((set == 0 or bands[set - 1].ends <= band.starts) and every later in set + 1..bands.size {
      band.ends <= bands[later].starts + moved and bands[later].ends + moved < 30 * 60
    })

  claim if succeeds {
    result.size == bands.size
      and result[set] == band
      and is_running_order(result)
      and (every earlier in 0..set { result[earlier] == bands[earlier] })
      and every later in set + 1..bands.size { is_moved(result[later], bands[later], moved) }
  }

  if set > 0 and band.starts < bands[set - 1].ends { fail TimetableFault.starts_during(set - 1) }
  shift = if moves_later { band.ends - bands[set].ends } else { 0 }
  var changed = bands[..set] + [band]
  for later in set + 1..bands.size {
    was = bands[later]
    if was.starts + shift < band.ends { fail TimetableFault.runs_into(later) }
    ends = Minute.of(was.ends + shift) else fail TimetableFault.pushes_past_dawn(later)
    changed.push(Band { ..was, starts: was.starts + shift, ends })
  }

  changed
}

spec fn is_moved(now: Band, was: Band, minutes: Int) -> Bool {
  (now.name, now.style) == (was.name, was.style)
    and now.starts == was.starts + minutes
    and now.ends == was.ends + minutes
}
