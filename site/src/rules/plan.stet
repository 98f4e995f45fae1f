// A plan holds every choice for the day. It's plain data that may break the rules, so that a search
// can try things out on it. Only a plan that keeps them all can become a Day.
import json { Json }
import ./bands { Band, SetIndex, first_gap_minutes, most_bands, sample_bands }
import ./gear { Gear, Source }
import ./stage { Mix, Socket, Spot, last_socket, sockets }

// One thing that one player needs heard. Its lock covers the gear, the socket and the rigging.
pub data Input {
  set: SetIndex,
  spot: Spot,
  source: Source,
  gear: Gear,
  socket: Socket,
  // Whether its gear is set up backstage while the band before is playing.
  is_rigged: Bool = false,
  is_locked: Bool = false,
}

// A player's instrument or voice, with nothing chosen for it.
pub data Part { set: SetIndex, spot: Spot, source: Source }

// A player's lock covers their mix.
pub data Player {
  set: SetIndex,
  spot: Spot,
  name: Text,
  mix: Mix,
  sings: Bool = false,
  is_locked: Bool = false,
}

// Who's on each spot in one set.
pub type Names = List<(Spot, Text)>

pub type SetCount = Int where 0 <= it <= most_bands

pub data Plan {
  bands: List<Band> = sample_bands,
  inputs: List<Input> = [],
  players: List<Player> = [],
  left_out: List<Part> = [],
  dead: List<Socket> = [],
  finished: SetCount = 0,
}

pub Plan is Json

// An input or a player, by its position in the plan.
pub type Subject = input(Size) | player(Size)

pub fn Input.uses(self, socket: Int) -> Bool { @socket <= socket <= last_socket(@source, @socket) }

pub fn Input.part(self) -> Part { Part { set: @set, spot: @spot, source: @source } }

// Whether both are the same player's same instrument, whatever has been chosen for it.
pub fn Input.is_same_part(self, other: Input) -> Bool {
  @set == other.set and @spot == other.spot and @source == other.source
}

pub fn Player.is_same_person(self, other: Player) -> Bool {
  @set == other.set and @spot == other.spot and @name == other.name and @sings == other.sings
}

pub fn Player.plays(self, input: Input) -> Bool { @set == input.set and @spot == input.spot }

pub fn Plan.sets(self) -> List<SetIndex> { List.filled_by(@bands.size, set => set) }

// The sets that aren't finished, from the present one on.
pub fn Plan.sets_to_come(self) -> List<SetIndex> { @sets()[@finished..] }

// When the stage is free to be set up for this band.
pub fn Plan.gap_starts(self, set: SetIndex) -> Int {
  if set == 0 { @bands[0].starts - first_gap_minutes } else { @bands[set - 1].ends }
}

pub fn Plan.gap_seconds(self, set: SetIndex) -> Int { (@bands[set].starts - @gap_starts(set)) * 60 }

expect [Plan {}.gap_seconds(0), Plan {}.gap_seconds(1), Plan {}.gap_seconds(5)] == [1200, 600, 720]

pub fn Plan.is_finished(self, set: SetIndex) -> Bool { set < @finished }

// Every instrument and voice, including those that are left out.
pub fn Plan.parts(self) -> List<Part> {
  claim every part: Part {
    result.has(part) == (@left_out.has(part) or any input in @inputs { input.part() == part })
  }

  @inputs.map(input => input.part()) + @left_out
}

pub fn Plan.subjects(self) -> List<Subject> {
  List.filled_by(@inputs.size, at => Subject.input(at))
    + List.filled_by(@players.size, at => Subject.player(at))
}

pub fn Plan.set_of(self, subject: Subject) -> SetIndex {
  match subject {
    :input(at) => @inputs[at].set
    :player(at) => @players[at].set
  }
}

pub fn Plan.is_locked(self, subject: Subject) -> Bool {
  match subject {
    :input(at) => @inputs[at].is_locked
    :player(at) => @players[at].is_locked
  }
}

// Whether a repair has to leave this input or player alone.
pub fn Plan.is_held(self, subject: Subject) -> Bool {
  @is_locked(subject) or @is_finished(@set_of(subject))
}

// A finished set's locks stay as they were, like the rest of it.
pub fn Plan.set_lock(edit self, subject: Subject, is_locked: Bool) {
  if @is_finished(@set_of(subject)) { return }
  match subject {
    :input(at) => @inputs[at].is_locked = is_locked
    :player(at) => @players[at].is_locked = is_locked
  }
}

// Whether two plans differ in nothing but their locks.
pub spec fn Plan.has_same_choices(self, other: Plan) -> Bool {
  (@bands, @dead, @finished) == (other.bands, other.dead, other.finished)
    and (@inputs.size, @players.size) == (other.inputs.size, other.players.size)
    and (every at, input in @inputs {
      input == Input { ..other.inputs[at], is_locked: input.is_locked }
    })
    and every at, player in @players {
      player == Player { ..other.players[at], is_locked: player.is_locked }
    }
}

pub fn Plan.without_guest(self, set: SetIndex) -> Plan {
  Plan {
    ..self,
    inputs: @inputs.filter(input => input.set != set or input.spot != :guest),
    players: @players.filter(player => player.set != set or player.spot != :guest),
    left_out: @left_out.filter(part => part.set != set or part.spot != :guest),
  }
}

// Where a set stands in the running order once another has been cancelled.
fn moved_up(set: SetIndex, cancelled: SetIndex) -> SetIndex {
  if set > cancelled { set - 1 } else { set }
}

// Every other choice stays as it is, even if it now breaks a rule.
pub fn Plan.without_band(self, set: SetIndex) -> Plan {
  Plan {
    ..self,
    bands: @bands[..set] + @bands[set + 1..],
    inputs: @inputs
      .filter(input => input.set != set)
      .map(input => Input { ..input, set: moved_up(input.set, set) }),
    players: @players
      .filter(player => player.set != set)
      .map(player => Player { ..player, set: moved_up(player.set, set) }),
    left_out: @left_out
      .filter(part => part.set != set)
      .map(part => Part { ..part, set: moved_up(part.set, set) }),
  }
}

pub fn Plan.leaving_out(self, parts: [Part]) -> Plan {
  Plan {
    ..self,
    inputs: @inputs.filter(input => not parts.has(input.part())),
    left_out: @left_out + @inputs.map(input => input.part()).filter(part => parts.has(part)),
  }
}

pub fn Plan.putting_back(self, input: Input) -> Plan {
  Plan {
    ..self,
    inputs: @inputs + [input],
    left_out: @left_out.filter(part => part != input.part()),
  }
}

// Whether this gear is rigged backstage, ready for this set.
pub fn Plan.rigs(self, gear: Gear, set: Int) -> Bool {
  @inputs.any(input => input.set == set and input.gear == gear and input.is_rigged)
}

pub fn Plan.rigged_for(self, set: Int) -> List<Gear> {
  @inputs.filter(input => input.set == set and input.is_rigged).map(input => input.gear)
}

pub fn Plan.inputs_where(self, is_wanted: fn(Input) -> Bool) -> List<Size> {
  var positions = List<Size>()
  for at, input in @inputs {
    if is_wanted(input) { positions.push(at) }
  }

  positions
}

// This plan's choices for the same player's same instrument.
pub fn Plan.counterpart(self, input: Input) -> Input? {
  @inputs.first_where(other => other.is_same_part(input))
}

pub fn Plan.input_on(self, set: SetIndex, socket: Socket) -> Input? {
  @inputs.first_where(input => input.set == set and input.uses(socket))
}

// Whether a set needs every socket that works.
pub fn Plan.is_full(self, set: SetIndex) -> Bool { @spare_sockets(set) == 0 }

fn Plan.spare_sockets(self, set: SetIndex) -> Int {
  sockets.count(socket => not @dead.has(socket) and @input_on(set, socket) is none)
}

pub fn Plan.name_at(self, set: SetIndex, spot: Spot) -> Text? {
  @players.first_where(player => player.set == set and player.spot == spot)?.name
}

pub fn Plan.names_in(self, set: SetCount) -> Names {
  @players.filter(player => player.set == set).map(player => (player.spot, copy player.name))
}

pub fn Plan.player_of(self, input: Input) -> read Player {
  found = @players.find_where(player => player.plays(input))
  @players[found else panic("every input has a player")]
}
