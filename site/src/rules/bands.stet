// The running order.

pub const most_bands = 8
pub const longest_name = 30

// A set's place in the running order, from 0.
pub type SetIndex = Int where 0 <= it < most_bands

pub type Name = Text where 1 <= it.char_count() <= longest_name

pub const minutes_a_day = 24 * 60
pub const day_begins = 6 * 60

// Minutes after the midnight before the festival, so the small hours come after the evening.
pub type Minute = Int where day_begins <= it < day_begins + minutes_a_day

// Only the sample bands have a style.
pub data Band { name: Name, style: Text = "", starts: Minute, ends: Minute }

pub const first_gap_minutes = 20

// Saves from before she could enter her own bands are about these.
pub const sample_bands: List<Band> = [
  Band { name: "Marsh Marigolds", style: "Porch folk", starts: at(12, 30), ends: at(13, 10) },
  Band { name: "Kite Hospital", style: "Jangle pop", starts: at(13, 20), ends: at(14, 5) },
  Band { name: "Dolores Tide", style: "Slow soul", starts: at(14, 15), ends: at(15, 0) },
  Band { name: "Tin Roof Parade", style: "Street brass", starts: at(15, 10), ends: at(15, 58) },
  Band { name: "Night Bus Cumbia", style: "Cumbia", starts: at(16, 10), ends: at(17, 3) },
  Band { name: "Velvet Antenna", style: "Synth rock", starts: at(17, 15), ends: at(18, 30) },
]

pub fn at(hour: Int, minute: Int) -> Minute { hour * 60 + minute }

pub fn is_running_order(bands: [Band]) -> Bool {
  1 <= bands.size <= most_bands
    and bands.all(band => band.starts < band.ends)
    and every set in 1..bands.size { bands[set - 1].ends <= bands[set].starts }
}
