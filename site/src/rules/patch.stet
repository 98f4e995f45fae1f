// A patch is what's connected on the stage at one moment, and a card is one thing to do to it.
import json { Json }
import ./bands { SetIndex }
import ./day { Day }
import ./gear { Gear, Source }
import ./plan { Input }
import ./stagehand { Wiring, after_card, after_cards, is_same }
import ./stage { Mix, Socket, Spot, last_socket }

// A mic or direct box, what it's picking up, and where its cable goes.
pub data Plug { gear: Gear, socket: Socket, source: Source, spot: Spot }

// A wedge that's turned toward a spot.
pub data Feed { mix: Mix, spot: Spot }

pub type Card =
  | unplug(Plug)
  | move(from: Plug, to: Plug)
  | plug_in(Plug)
  | turn(mix: Mix, toward: List<Spot>)

pub Card is Json

// No gear and no socket is used twice, even halfway through a changeover.
pub type Patch { pub readonly plugs: List<Plug>, pub readonly feeds: List<Feed> }
  // allow(slow-guard): a patch has at most one plug for each socket.
  claim every a in @plugs {
    every b in @plugs { a == b or a.fits_beside(b) }
  }

pub Patch is Json

pub fn Plug.of(input: Input) -> Plug {
  Plug { gear: input.gear, socket: input.socket, source: input.source, spot: input.spot }
}

pub fn Plug.uses(self, socket: Int) -> Bool { @socket <= socket <= last_socket(@source, @socket) }

pub fn Plug.fits_beside(self, other: Plug) -> Bool {
  @gear != other.gear and not @uses(other.socket) and not other.uses(@socket)
}

pub fn Patch.bare() -> Patch { Patch { plugs: [], feeds: [] } }

// Returns a band's patch, which has all that was chosen for that band and nothing else.
pub fn Patch.of(day: Day, set: SetIndex) -> Patch {
  claim every input in day.plan.inputs {
    if input.set == set { result.plugs.has(Plug.of(input)) }
  }

  claim every plug in result.plugs {
    any input in day.plan.inputs { input.set == set and Plug.of(input) == plug }
  }

  claim every feed: Feed {
    result.feeds.has(feed) == any player in day.plan.players {
      player.set == set and player.mix == feed.mix and player.spot == feed.spot
    }
  }

  inputs = day.plan.inputs.filter(input => input.set == set)
  players = day.plan.players.filter(player => player.set == set)
  Patch {
    plugs: inputs.map(input => Plug.of(input)),
    feeds: players.map(player => Feed { mix: player.mix, spot: player.spot }),
  }
}

pub fn Patch.is_same_as(self, other: Patch) -> Bool {
  claim result == is_same(@wiring(), other.wiring())

  @plugs.all(plug => other.plugs.has(plug))
    and other.plugs.all(plug => @plugs.has(plug))
    and @feeds.all(feed => other.feeds.has(feed))
    and other.feeds.all(feed => @feeds.has(feed))
}

pub fn Patch.plug_for(self, gear: Gear) -> Plug? { @plugs.first_where(plug => plug.gear == gear) }

pub fn Patch.spots_of(self, mix: Mix) -> List<Spot> {
  claim every spot: Spot { result.has(spot) == @feeds.has(Feed { mix, spot }) }

  Spot.all.filter(spot => @feeds.has(Feed { mix, spot }))
}

// A wedge is muted for as long as nobody is on it.
pub fn Patch.is_muted_after(self, cards: [Card], mix: Mix) -> Bool {
  claim if after_cards(@wiring(), cards) is some(end) {
    result == every feed in end.feeds { feed.mix != mix }
  }

  var is_muted = @feeds.all(feed => feed.mix != mix)
  for at, card in cards {
    invariant if after_cards(@wiring(), cards[..at]) is some(end) {
      is_muted == every feed in end.feeds { feed.mix != mix }
    }

    if card is :turn(turned, toward) and turned == mix { is_muted = toward.is_empty() }
  }

  is_muted
}

// Whether someone on the stage could really do what the card says: what it picks up is there, and
// the gear and the sockets that it needs are free.
pub fn Patch.allows(self, card: Card) -> Bool {
  claim result == (after_card(@wiring(), card) is not none)

  match card {
    :unplug(plug) => @plugs.has(plug)
    :move(from, to) => from.gear == to.gear
      and @plugs.has(from)
      and @plugs.all(other => other == from or other.fits_beside(to))
    :plug_in(plug) => @plugs.all(other => other.fits_beside(plug))
    :turn(_, _) => true
  }
}

// The cables that have a socket or the gear that this card needs.
pub fn Patch.in_the_way_of(self, card: Card) -> List<Plug> {
  match card {
    :move(from, to) => @plugs.filter(other => other != from and not other.fits_beside(to))
    :plug_in(plug) => @plugs.filter(other => not other.fits_beside(plug))
    :unplug(_) | :turn(_, _) => []
  }
}

pub fn Patch.follow(edit self, card: Card) {
  proved require @allows(card)
  claim after_card((old self).wiring(), card) == some(@wiring())

  match card {
    :unplug(plug) => @plugs.retain(other => other != plug)
    :move(from, to) => {
      @plugs.retain(other => other != from)
      @plugs.push(to)
    }
    :plug_in(plug) => @plugs.push(plug)
    :turn(mix, toward) => {
      @feeds.retain(feed => feed.mix != mix)
      @feeds.append(toward.map(spot => Feed { mix, spot }))
    }
  }
}

pub spec fn Patch.wiring(self) -> Wiring { Wiring { plugs: @plugs, feeds: @feeds } }
