// Where things go in the drawing of the stage, which is 640 wide and 430 high.
import unicode
import ../rules/cables { Cable }
import ../rules/gear { Source }
import ../rules/stage { Mix, Spot, bank_size }

pub type Point = (Int, Int)

pub const socket_y = 40

const cable_spacing = 46

// More than three instruments on a spot are drawn smaller, in rows of four.
const crowded_spacing = 36
const row_size = 4

const tape_width = 80
const widest_tape = 150
const letter_width = 9

pub fn socket_x(socket: Int) -> Int {
  2 + socket * 36 + if socket > bank_size { 24 } else { 0 }
}

// The middle of a player's name. Their cables end above it.
pub table spot_point(spot: Spot) -> Point {
  :back_left    => (90, 215)
  :riser        => (290, 215)
  :back_right   => (530, 215)
  :front_left   => (85, 360)
  :front_center => (290, 360)
  :guest        => (430, 360)
  :front_right  => (560, 360)
}

pub table wedge_point(mix: Mix) -> Point {
  :left       => (175, 404)
  :center     => (330, 404)
  :right      => (495, 404)
  :back_left  => (180, 255)
  :back_right => (420, 255)
}

pub fn is_crowded(spot: Spot, cables: [Cable]) -> Bool {
  cables.count(cable => cable.plug.spot == spot) >= row_size
}

// Cables that go to the same spot end side by side, in the order of their sockets.
pub fn cable_end(cable: Cable, cables: [Cable]) -> Point {
  (x, y) = spot_point(cable.plug.spot)
  beside = cables.filter(other => other.plug.spot == cable.plug.spot)
  place =
    beside.count(other => (other.plug.socket, other.is_ghost) < (cable.plug.socket, cable.is_ghost))
  spacing = if is_crowded(cable.plug.spot, cables) { crowded_spacing } else { cable_spacing }
  (row, column) = (place / row_size, place % row_size)
  in_row = min(row_size, beside.size - row * row_size)
  (x + (2 * column + 1 - in_row) * spacing / 2, y - 38 - row * spacing)
}

// A long name is written on two lines, which break at the space nearest its middle if there is one.
pub fn name_lines(name: Str) -> List<Text> {
  letters = unicode.graphemes(name).list()
  if text_width(name) <= widest_tape - 10 { return [name] }
  middle = letters.size / 2
  spaces = List.filled_by(letters.size, at => at).filter(at => letters[at] == " ")
  cut = spaces.filter(at => (at - middle).abs() <= 4).min_by(at => (at - middle).abs()) else middle
  [letters[..cut].join(""), letters[cut..].join("").trim()]
}

// About how wide a line is. One that's too long for a plain tape is fitted to this exactly.
fn text_width(line: Str) -> Int { unicode.display_width(line) * letter_width }

pub fn fitted_width(line: Str) -> Int? {
  width = text_width(line)
  if width <= tape_width - 10 { none } else { min(width, widest_tape - 10) }
}

pub fn width_of_tape(lines: [Text]) -> Int {
  lines.filter_map(fitted_width).map(width => width + 10).max() else tape_width
}

expect name_lines("Big Lou") == ["Big Lou"] and width_of_tape(["Big Lou"]) == 80
expect name_lines("Maria de los Angeles Quintero") == ["Maria de los", "Angeles Quintero"]
expect name_lines("W".repeat(30)).map(fitted_width) == [some(135), some(135)]

pub table emoji(source: Source) -> Str {
  :kick or :snare or :overhead      => "🥁"
  :congas                           => "🪘"
  :bass or :guitar_amp or :acoustic => "🎸"
  :upright or :fiddle               => "🎻"
  :banjo                            => "🪕"
  :accordion                        => "🪗"
  :keys or :synth                   => "🎹"
  :trumpet or :trombone             => "🎺"
  :tuba                             => "📯"
  :sax                              => "🎷"
  :vocal                            => "🎤"
}
