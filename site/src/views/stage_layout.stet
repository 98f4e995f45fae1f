// Where things go in the drawing of the stage, which is 640 wide and 430 high.
import ../rules/cables { Cable }
import ../rules/gear { Source }
import ../rules/stage { Mix, Spot, bank_size }

pub type Point = (Int, Int)

pub const socket_y = 40

const cable_spacing = 46

pub fn socket_x(socket: Int) -> Int {
  2 + socket * 36 + if socket > bank_size { 24 } else { 0 }
}

// The middle of a player's name. Their cables end above it.
pub table spot_point(spot: Spot) -> Point {
  :back_left    => (90, 215)
  :riser        => (290, 215)
  :back_right   => (530, 215)
  :front_left   => (85, 360)
  :front_center => (290, 360)
  :guest        => (430, 360)
  :front_right  => (560, 360)
}

pub table wedge_point(mix: Mix) -> Point {
  :left       => (175, 404)
  :center     => (330, 404)
  :right      => (495, 404)
  :back_left  => (180, 255)
  :back_right => (420, 255)
}

// Cables that go to the same spot end side by side, in the order of their sockets.
pub fn cable_end(cable: Cable, cables: [Cable]) -> Point {
  (x, y) = spot_point(cable.plug.spot)
  beside = cables.filter(other => other.plug.spot == cable.plug.spot)
  place =
    beside.count(other => (other.plug.socket, other.is_ghost) < (cable.plug.socket, cable.is_ghost))
  (x + (2 * place + 1 - beside.size) * cable_spacing / 2, y - 38)
}

pub table emoji(source: Source) -> Str {
  :kick or :snare or :overhead      => "🥁"
  :congas                           => "🪘"
  :bass or :guitar_amp or :acoustic => "🎸"
  :upright or :fiddle               => "🎻"
  :banjo                            => "🪕"
  :accordion                        => "🪗"
  :keys or :synth                   => "🎹"
  :trumpet or :trombone             => "🎺"
  :tuba                             => "📯"
  :sax                              => "🎷"
  :vocal                            => "🎤"
}
