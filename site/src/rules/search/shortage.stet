// Whether a band's inputs can all be patched at once, and if not, what runs out. This is exact, and
// doesn't try patches one by one, so it's quick even when the box is full.
import ../gear { Gear, Kind, Source, gear_for }
import ../stage { Socket, ends_bank, has_power, last_socket, socket_count, sockets }

// An input that can have any of this gear. It has to be on `socket`, if there is one.
pub data Need { source: Source, gear: List<Gear>, socket: Socket? = none }

pub type Shortage =
  | gear(kinds: List<Kind>, needed: Int, owned: Int)
  | sockets(needed: Int, working: Int)
  | power(needed: Int, working: Int)
  // There are sockets enough, but not where they're needed.
  | neighbors

// What these would run out of, even if they could have any gear and any socket that works.
pub fn shortage_for(sources: [Source], dead: [Socket]) -> Shortage? {
  shortage(sources.map(Need.of), dead)
}

pub fn Need.of(source: Source) -> Need { Need { source, gear: gear_for(source) } }

pub fn shortage(needs: [Need], dead: [Socket]) -> Shortage? {
  var is_free = [true; socket_count + 2]
  for socket in dead { is_free[socket] = false }

  working = sockets.count(socket => is_free[socket])
  needed = needs.sum(need => if need.source.is_stereo() { 2 } else { 1 })
  if needed > working { return :sockets(needed, working) }

  for need in needs {
    first = need.socket else continue
    for socket in first..=last_socket(need.source, first) {
      if not is_free[socket] { return :neighbors }
      is_free[socket] = false
    }
  }

  wanted = powered_sockets_wanted(needs) catch missing { return missing }
  powered = sockets.count(socket => is_free[socket] and has_power(socket))
  if wanted > powered { return :power(wanted, powered) }

  pairs = needs.count(need => need.source.is_stereo() and need.socket is none)
  if has_pairs(is_free, pairs, 1, powered - wanted) { none } else { :neighbors }
}

// Whether there are this many pairs from `from` on, that take at most `spare` sockets with power.
fn has_pairs(is_free: [Bool], pairs: Int, from: Int, spare: Int) -> Bool {
  if pairs == 0 { return true }
  for first in from..socket_count {
    if ends_bank(first) or not is_free[first] or not is_free[first + 1] { continue }
    left = spare - [first, first + 1].count(socket => has_power(socket))
    if left >= 0 and has_pairs(is_free, pairs - 1, first + 2, left) { return true }
  }

  false
}

// How many more sockets with power it takes for this need to have this gear, or none if it can't.
fn Need.power_for(self, gear: Gear) -> Int? {
  if not gear.needs_power { return 0 }
  socket = @socket else return 1
  if has_power(socket) { 0 } else { none }
}

// A way for one more need to get gear. This piece is put to use, and whoever gets it passes on
// `from`, which they had.
data Chain { power: Int, from: Gear? }

// The fewest that are enough for the needs that have no socket yet. It hands out gear to one need
// at a time, by the cheapest chain of handovers, which keeps the whole matching the cheapest.
fn powered_sockets_wanted(needs: [Need]) -> Int {
  var holders = List<Size?>.filled(Gear.all.size, none), wanted = 0
  for at, need in needs {
    chains = chains_for(need, needs, holders)
    var cheapest: (Gear, Int)? = none
    for gear in Gear.all {
      chain = chains[Int(gear)] else continue
      if holders[Int(gear)] is not none { continue }
      if cheapest is some((_, least)) and least <= chain.power { continue }
      cheapest = (gear, chain.power)
    }

    (spare, power) = cheapest else fail gear_shortage(needs, chains)
    wanted += power
    var gear = spare
    while chains[Int(gear)]?.from is some(from) {
      holders[Int(gear)] = holders[Int(from)]
      gear = from
    }

    holders[Int(gear)] = at
  }

  wanted
}

// The cheapest chain that ends at each piece of gear.
fn chains_for(need: Need, needs: [Need], holders: [Size?]) -> List<Chain?> {
  var chains = List<Chain?>.filled(holders.size, none), to_follow = List<Gear>()
  for gear in need.gear {
    chains[Int(gear)] = Chain { power: need.power_for(gear) else continue, from: none }
    to_follow.push(gear)
  }

  while to_follow.pop() is some(held) {
    holder = needs[holders[Int(held)] else continue]
    so_far = (chains[Int(held)] else panic("it was reached")).power
      - (holder.power_for(held) else panic("they have it"))
    for gear in holder.gear {
      power = so_far + (holder.power_for(gear) else continue)
      if chains[Int(gear)] is some(known) and known.power <= power { continue }
      chains[Int(gear)] = Chain { power, from: held }
      to_follow.push(gear)
    }
  }

  chains
}

// All the gear that a chain reaches is taken, by needs that can have no other.
fn gear_shortage(needs: [Need], chains: [Chain?]) -> Shortage {
  taken = Gear.all.filter(gear => chains[Int(gear)] is not none)
  kinds = Kind.all.filter(kind => taken.any(gear => gear.kind == kind))
  :gear(kinds, needs.count(need => need.gear.all(gear => taken.has(gear))), taken.size)
}
