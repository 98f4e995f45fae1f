// A plain model of the stage, on which tests follow the cards. It shares no code with the rules.
import ./gear { Gear }
import ./patch { Plug }
import ./plan { Plan }
import ./stage { Mix, Spot }
import ./trail { Place, Step }

// A stage box of sixteen holes, who each wedge faces, and where all the unplugged gear is.
pub data Stage {
  holes: Map<Int, Plug> = Map(),
  wedges: Map<Mix, Set<Spot>> = Map(),
  lying: Map<Gear, Place> = Map(),
}

// The stage while a set is playing. It's bare during the set before the first.
pub fn Stage.during(plan: Plan, set: Int) -> Stage {
  var stage = Stage {}
  for mix in Mix.all { stage.wedges[mix] = Set() }
  for gear in Gear.all { stage.lying[gear] = :gear_case }

  for input in plan.inputs {
    plug = Plug { gear: input.gear, socket: input.socket, source: input.source, spot: input.spot }
    if input.set == set { stage.push_in(plug) }
    if input.set == set + 1 and input.is_rigged { stage.lying[input.gear] = :backstage }
  }

  for player in plan.players {
    if player.set == set {
      stage.wedges.get_or_insert(player.mix, Set()).add(player.spot)
    }
  }

  stage
}

pub fn Stage.follow(edit self, step: Step) {
  match step.card {
    :unplug(plug) => {
      @pull_out(plug)
      @lying[plug.gear] = step.place else panic("the card doesn't say where it goes")
    }
    :move(from, to) => {
      expect from.gear == to.gear
      @pull_out(from)
      @push_in(to)
    }
    :plug_in(plug) => @push_in(plug)
    :turn(mix, toward) => @wedges[mix] = Set.of(toward)
  }
}

// Whether what the card picks up is there, and the holes that it fills are empty or its own.
pub fn Stage.can_follow(self, step: Step) -> Bool {
  match step.card {
    :unplug(plug) => @holes.get(plug.socket) == plug
    :move(from, to) => @holes.get(from.socket) == from
      and @holes.all((hole, other) => other == from or not holes_of(to).has(hole))
    :plug_in(plug) => @lying.has(plug.gear) and holes_of(plug).all(hole => not @holes.has(hole))
    :turn(_, _) => true
  }
}

fn holes_of(plug: Plug) -> List<Int> {
  if plug.gear.kind == :stereo_box { [plug.socket, plug.socket + 1] } else { [plug.socket] }
}

fn Stage.push_in(edit self, plug: Plug) {
  expect @holes.all((_, other) => other.gear != plug.gear)
  @lying.swap_remove(plug.gear)
  for hole in holes_of(plug) {
    expect hole <= 16 and not @holes.has(hole)
    @holes[hole] = plug
  }
}

fn Stage.pull_out(edit self, plug: Plug) {
  expect @holes.get(plug.socket) == plug
  @holes.retain((_, other) => other != plug)
}
