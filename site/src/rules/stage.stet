// The fixed parts of the stage: the box that cables plug into, the places to stand, and the wedges.
import json { Json }
import ./gear { Source }

pub const socket_count = 16

// The stage box has two banks, with a gap between them that a stereo cable can't span.
pub const bank_size = 8

pub type Socket = Int where 1 <= it <= socket_count

pub const sockets: List<Socket> = [1, 2, 3, 4, 5, 6, 7, 8, 9, 10, 11, 12, 13, 14, 15, 16]

// Whether a socket supplies the 48 volts that condenser mics and active direct boxes need.
pub fn has_power(socket: Int) -> Bool { socket is 3..=6 | 13..=14 }

pub fn ends_bank(socket: Socket) -> Bool { socket == bank_size or socket == socket_count }

// A stereo source takes the socket that it's given and the next one up.
pub fn last_socket(source: Source, first: Socket) -> Int {
  if source.is_stereo() { first + 1 } else { first }
}

// Left and right are as the engineer sees them, from in front of the stage.
pub table Spot | label: Str {
  back_left    | "back left"
  riser        | "drum riser"
  back_right   | "back right"
  front_left   | "front left"
  front_center | "front center"
  guest        | "guest spot"
  front_right  | "front right"
}

pub Spot is Json

// Each monitor mix feeds one wedge, which can be turned but stays where it is.
pub table Mix | label: Str | wedge: Str {
  left        | "Mix 1"    | "Left wedge"
  center      | "Mix 2"    | "Center wedge"
  right       | "Mix 3"    | "Right wedge"
  back_left   | "Mix 4"    | "Back left wedge"
  back_right  | "Mix 5"    | "Back right wedge"
}

pub Mix is Json

pub table reaches(mix: Mix, spot: Spot) -> Bool {
  :left       | :front_left or :front_center or :back_left => true
  :center     | :front_left or :front_center or :guest => true
  :right      | :guest or :front_right or :back_right  => true
  :back_left  | :back_left or :riser                   => true
  :back_right | :back_right or :riser or :front_right  => true
  _           | _                                      => false
}

// Wherever someone stands, they have a choice of mixes.
expect Spot.all.all(spot => Mix.all.count(mix => reaches(mix, spot)) >= 2)
expect sockets.filter(socket => has_power(socket)) == [3, 4, 5, 6, 13, 14]
