// What's wrong with something that she has entered.
import ./names { clock }
import ../rules/bands { Band, longest_name, most_bands }
import ../rules/timetable { TimetableFault }

pub fn timetable_fault(bands: [Band], fault: TimetableFault) -> Text {
  match fault {
    :bad_name => "Give the band a name of 1 to {longest_name} characters."
    :no_start => "Give the time that the set starts."
    :no_end => "Give the time that the set ends."
    :ends_too_soon => "A set has to end after it starts, and the day runs from 06:00 to 05:59."
    :starts_during(set) =>
      "The set can’t start before {bands[set].name} end, at {clock(bands[set].ends)}."
    :runs_into(set) =>
      "The set can’t end after {bands[set].name} start, at {clock(bands[set].starts)}, unless the later sets move."
    :pushes_past_dawn(set) => "That would have {bands[set].name} end after 05:59, when the day is over."
    :day_is_full => "A day has at most {most_bands} bands."
  }
}
