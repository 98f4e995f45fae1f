import random

const full_band: List<Source> = [
  :kick, :snare, :overhead, :vocal, :upright, :vocal, :keys, :synth, :fiddle, :banjo, :acoustic,
  :vocal, :accordion, :vocal,
]

test "each shortage says how many are needed, and how many there are" {
  expect shortage_for(full_band, []) is none
  expect shortage_for(full_band, [3]) == :sockets(16, 15)
  expect shortage_for(full_band[1..], [3]) == :power(6, 5)
  expect shortage_for(List.filled(6, Source.vocal) + [:sax], []) == :gear([:vocal_mic], 6, 4)
  expect shortage_for([:kick, :tuba, :tuba, :tuba, :tuba], [])
    == :gear([:bass_mic, :clip_mic], 5, 4)
  expect shortage_for([:keys], [2, 4, 6, 7, 10, 12, 14, 16]) == :neighbors

  // The only pair has the only power.
  expect shortage_for([:keys, :overhead], [2, 5, 6, 7, 10, 12, 13, 14, 16]) == :neighbors
}

// This tries every patch.
fn can_patch(needs: [Need], used: [Gear], taken: [Int]) -> Bool {
  need = needs.first() else return true
  for gear in need.gear.filter(gear => not used.has(gear)) {
    for first in sockets.filter(socket => need.socket is none or need.socket == socket) {
      holes: List<Int> = if gear.kind == :stereo_box { [first, first + 1] } else { [first] }
      if holes.any(hole => taken.has(hole) or (hole - 1) / 8 != (first - 1) / 8) { continue }
      if gear.needs_power and first is not 3 | 4 | 5 | 6 | 13 | 14 { continue }
      if can_patch(needs[1..], used + [gear], taken + holes) { return true }
    }
  }

  false
}

// These are the likeliest to be in each other's way.
const rivals: List<Source> = [:bass, :upright, :tuba, :banjo, :acoustic, :sax, :overhead, :keys]

test "there's a shortage just when no patch fits" (seed: u32) {
  set_time_limit(120s)
  var rng = random.new(seed), order = copy sockets
  for _ in 0..20 {
    rng.shuffle(edit order)
    (working, dead) = (order[..7], order[7..])
    needs = List.filled_by(2 + rng.below(4), at => {
      source = rivals[rng.below(rivals.size)]
      is_fixed = rng.below(3) == 0 and not ends_bank(working[at])
      gear = gear_for(source).filter(_ => rng.below(4) > 0)
      Need { source, gear, socket: if is_fixed { working[at] } else { none } }
    })

    expect (shortage(needs, dead) is none) == can_patch(needs, [], dead.map(hole => Int(hole)))
  }
}
