// Who plays what in each band, and the patch that the engineer brought with her this morning.
import ./bands { SetIndex }
import ./day { Day }
import ./gear { Gear, Source }
import ./plan { Input, Plan, Player }
import ./stage { Mix, Socket, Spot }

type Line = (Source, Gear, Socket)

const house_kit: List<Line> = [(:kick, :beta52, 1), (:snare, :sm57_a, 2), (:overhead, :km184_a, 3)]

// The page opens as the first band comes off, so that there's a changeover to do at once.
pub fn opening_day() -> Day {
  var plan = Plan { finished: 1 }
  add_marsh_marigolds(edit plan, 0)
  add_kite_hospital(edit plan, 1)
  add_dolores_tide(edit plan, 2)
  add_tin_roof_parade(edit plan, 3)
  add_night_bus_cumbia(edit plan, 4)
  add_velvet_antenna(edit plan, 5)
  Day.of(plan) else panic("the opening plan breaks a rule")
}

fn add_marsh_marigolds(edit plan: Plan, set: SetIndex) {
  add(edit plan, set, "Odile", :riser, :back_right, house_kit)
  add(edit plan, set, "Tam", :back_left, :back_left, [(:upright, :active_di_a, 4)])
  add(edit plan, set, "Josie", :front_left, :left, [(:banjo, :km184_b, 6), (:vocal, :sm58_a, 13)])
  add(edit plan, set, "Wren", :front_center, :center, [
    (:acoustic, :active_di_b, 5), (:vocal, :kms105, 14),
  ])
}

fn add_kite_hospital(edit plan: Plan, set: SetIndex) {
  add(edit plan, set, "Pip", :riser, :back_right, house_kit)
  add(edit plan, set, "Noor", :back_left, :back_left, [(:bass, :active_di_a, 4)])
  add(
    edit plan,
    set,
    "Felix",
    :back_right,
    :back_right,
    [(:keys, :stereo_di_a, 9)],
    is_rigged: true,
  )
  add(edit plan, set, "Ansel", :front_center, :center, [
    (:acoustic, :active_di_b, 6), (:vocal, :sm58_b, 15),
  ])
  add(edit plan, set, "Mika", :front_right, :right, [
    (:guitar_amp, :e609, 12), (:vocal, :sm58_a, 13),
  ])
}

fn add_dolores_tide(edit plan: Plan, set: SetIndex) {
  add(edit plan, set, "Cleve", :riser, :back_left, house_kit)
  add(edit plan, set, "Ruth", :back_left, :back_left, [(:bass, :active_di_a, 4)])
  add(edit plan, set, "Booker", :back_right, :back_right, [
    (:keys, :stereo_di_a, 9), (:vocal, :sm58_b, 15),
  ])
  add(edit plan, set, "Ines", :front_left, :left, [(:sax, :clip_a, 5)], is_rigged: true)
  add(edit plan, set, "Dolores", :front_center, :center, [(:vocal, :kms105, 14)])
  add(edit plan, set, "Sol", :front_right, :right, [
    (:guitar_amp, :e609, 12), (:vocal, :sm58_a, 13),
  ])
}

// This patch was copied from the band's own rider, and takes too long to change over to.
fn add_tin_roof_parade(edit plan: Plan, set: SetIndex) {
  add(edit plan, set, "Remy", :riser, :back_left, [
    (:kick, :d112, 1), (:snare, :sm57_a, 3), (:overhead, :km184_a, 4),
  ])
  add(edit plan, set, "Big Lou", :back_left, :back_left, [(:tuba, :beta52, 2)])
  add(edit plan, set, "Zuri", :back_right, :back_right, [(:congas, :sm57_c, 9)], is_rigged: true)
  add(edit plan, set, "Hattie", :front_left, :left, [(:trumpet, :clip_b, 6)], is_rigged: true)
  add(edit plan, set, "Marcel", :front_center, :center, [(:sax, :sm57_b, 7), (:vocal, :sm58_c, 16)])
  add(edit plan, set, "Otis", :front_right, :right, [(:trombone, :md421, 11)])
}

fn add_night_bus_cumbia(edit plan: Plan, set: SetIndex) {
  add(edit plan, set, "Chela", :riser, :back_left, house_kit)
  add(edit plan, set, "Nico", :back_left, :back_left, [(:bass, :active_di_a, 4)])
  add(edit plan, set, "Yara", :back_right, :back_right, [(:congas, :sm57_c, 9)])
  add(edit plan, set, "Beto", :front_left, :left, [(:accordion, :clip_a, 5)], is_rigged: true)
  add(edit plan, set, "Paloma", :front_center, :center, [(:vocal, :sm58_c, 16)])
  add(edit plan, set, "Iker", :front_right, :right, [
    (:guitar_amp, :md421, 11), (:vocal, :sm58_a, 13),
  ])
}

fn add_velvet_antenna(edit plan: Plan, set: SetIndex) {
  add(edit plan, set, "Dag", :riser, :back_left, house_kit)
  add(edit plan, set, "Suki", :back_left, :back_left, [(:bass, :active_di_a, 4)])
  add(edit plan, set, "Lark", :back_right, :back_right, [(:keys, :stereo_di_a, 9)], is_rigged: true)
  add(
    edit plan,
    set,
    "Emeka",
    :front_left,
    :left,
    [(:synth, :stereo_di_b, 7), (:vocal, :sm58_b, 15)],
    is_rigged: true,
  )
  add(edit plan, set, "Vesper", :front_center, :center, [
    (:acoustic, :active_di_b, 6), (:vocal, :kms105, 14),
  ])
  add(edit plan, set, "Cass", :front_right, :right, [
    (:guitar_amp, :md421, 11), (:vocal, :sm58_a, 13),
  ])
}

fn add(
  edit plan: Plan,
  set: SetIndex,
  name: Str,
  spot: Spot,
  mix: Mix,
  lines: [Line],
  is_rigged: Bool = false,
) {
  sings = lines.any(line => line.0 == :vocal)
  plan.players.push(Player { set, spot, name, mix, sings })
  for (source, gear, socket) in lines {
    plan.inputs.push(Input { set, spot, source, gear, socket, is_rigged })
  }
}
