// The running order.

pub const set_count = 6

// A set's place in the running order, from 0.
pub type SetIndex = Int where 0 <= it < set_count

pub const sets: List<SetIndex> = [0, 1, 2, 3, 4, 5]

// Times are in minutes after midnight.
pub data Band { name: Text, style: Text, starts: Int, ends: Int }

const crew_arrives = at(12, 10)

pub const bands: [Band; set_count] = [
  Band { name: "Marsh Marigolds", style: "Porch folk", starts: at(12, 30), ends: at(13, 10) },
  Band { name: "Kite Hospital", style: "Jangle pop", starts: at(13, 20), ends: at(14, 5) },
  Band { name: "Dolores Tide", style: "Slow soul", starts: at(14, 15), ends: at(15, 0) },
  Band { name: "Tin Roof Parade", style: "Street brass", starts: at(15, 10), ends: at(15, 58) },
  Band { name: "Night Bus Cumbia", style: "Cumbia", starts: at(16, 10), ends: at(17, 3) },
  Band { name: "Velvet Antenna", style: "Synth rock", starts: at(17, 15), ends: at(18, 30) },
]

fn at(hour: Int, minute: Int) -> Int { hour * 60 + minute }

// When the stage is free to be set up for this band.
pub fn gap_starts(set: SetIndex) -> Int {
  if set == 0 { crew_arrives } else { bands[set - 1].ends }
}

pub fn gap_seconds(set: SetIndex) -> Int { (bands[set].starts - gap_starts(set)) * 60 }

expect [gap_seconds(0), gap_seconds(1), gap_seconds(5)] == [1200, 600, 720]
