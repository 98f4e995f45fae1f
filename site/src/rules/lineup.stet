// A band's players and their inputs, as she enters them, with nothing chosen for any.
import ./bands { Name, SetIndex }
import ./gear { Source }
import ./plan { Input, Part, Plan, Player }
import ./requests/drums { are_drums_locked }
import ./stage { Spot }

pub const most_inputs = 4

// `was_at` is where the plan has them now, and is none for a new player.
pub data Member { name: Text, spot: Spot, sources: List<Source> = [], was_at: Spot? = none }

// The fiddler isn't part of a lineup, and stays whatever it says.
pub data Lineup {
  set: SetIndex,
  members: List<Member>,
  // Whether the drums were locked as she entered it, since the lineup itself may lift their locks.
  locks_drums: Bool = false,
}

// Each names a member by position.
pub type LineupFault =
  | bad_name(Size)
  | on_guest_spot(Size)
  | spot_taken(at: Size, other: Size)
  | too_many_inputs(Size)
  | input_twice(Size, Source)
  | drum_off_riser(Size, Source)

pub fn Lineup.of(plan: Plan, set: SetIndex) -> Lineup {
  players = plan.players.filter(player => player.set == set and player.spot != :guest)
  members = players.map(player => {
    parts = plan.parts().filter(part => part.set == set and part.spot == player.spot)
    sources = parts.map(part => part.source).sorted_by(source => Int(source))
    Member { name: player.name, spot: player.spot, sources, was_at: player.spot }
  })

  Lineup { set, members, locks_drums: are_drums_locked(plan) }
}

pub fn Lineup.fault(self) -> LineupFault? {
  claim (result is none) == @is_well_formed()

  for at, member in @members {
    if Name.of(member.name) is none { return :bad_name(at) }
    if member.spot == :guest { return :on_guest_spot(at) }
    if @members[..at].find_where(other => other.spot == member.spot) is some(other) {
      return :spot_taken(at, other)
    }

    if member.sources.size > most_inputs { return :too_many_inputs(at) }
    for place, source in member.sources {
      if member.sources[..place].has(source) { return :input_twice(at, source) }
      if source.is_drum() and member.spot != :riser { return :drum_off_riser(at, source) }
    }
  }

  none
}

pub spec fn Lineup.is_well_formed(self) -> Bool {
  every at, member in @members {
    1 <= member.name.char_count() <= 30
      and member.spot != :guest
      and (every other in 0..at { @members[other].spot != member.spot })
      and member.sources.size <= 4
      and every place, source in member.sources {
        not member.sources[..place].has(source)
          and (member.spot == :riser or source is not :kick | :snare | :overhead)
      }
  }
}

pub fn Member.sings(self) -> Bool { @sources.has(:vocal) }

pub fn Lineup.covers(self, set: SetIndex, spot: Spot) -> Bool { set == @set and spot != :guest }

pub fn Lineup.parts(self) -> List<Part> {
  claim every part: Part {
    result.has(part)
      == (part.set == @set
        and any member in @members { member.spot == part.spot and member.sources.has(part.source) })
  }

  @members.flat_map(member => member.sources.map(source => Part {
    set: @set,
    spot: member.spot,
    source,
  }))
}

pub fn Lineup.new_parts(self, plan: Plan) -> List<Part> {
  had = @carried(plan).parts()
  @parts().filter(part => not had.has(part))
}

// While the drums are locked, each new one copies that of the last unfinished set with one.
pub fn Lineup.model_drums(self, plan: Plan) -> List<Input> {
  if not @locks_drums { return [] }
  to_come = plan.inputs.filter(input => input.source.is_drum() and not plan.is_finished(input.set))
  @new_parts(plan)
    .filter_map(part => to_come.filter(drum => drum.source == part.source).max_by(drum => drum.set))
}

// These say what becomes of something that the plan has. It's none if she has removed it.
pub fn Lineup.carry_player(self, player: Player) -> Player? {
  claim if player.set != @set or player.spot == :guest { result == player }
  claim if result is some(kept) {
    (kept.set, kept.mix, kept.is_locked) == (player.set, player.mix, player.is_locked)
  }

  if not @covers(player.set, player.spot) { return player }
  member = try @members.first_where(other => other.was_at == player.spot)
  Player { ..player, spot: member.spot, name: member.name, sings: member.sings() }
}

pub fn Lineup.carry_part(self, part: Part) -> Part? {
  claim if part.set != @set or part.spot == :guest {
    result == part
  } else if result is some(kept) {
    kept == Part { ..part, spot: kept.spot } and any member in @members {
      member.was_at == part.spot and member.spot == kept.spot and member.sources.has(part.source)
    }
  }

  if not @covers(part.set, part.spot) { return part }
  member = try @members.first_where(other => other.was_at == part.spot)
  if member.sources.has(part.source) { Part { ..part, spot: member.spot } } else { none }
}

pub fn Lineup.carry_input(self, input: Input) -> Input? {
  claim if result is some(kept) {
    kept == Input { ..input, spot: kept.spot } and @carry_part(input.part()) == kept.part()
  }

  Input { ..input, spot: (try @carry_part(input.part())).spot }
}

// The plan with its players renamed, moved and removed. Nothing is added, and no choice changes.
pub fn Lineup.carried(self, plan: Plan) -> Plan {
  Plan {
    ..plan,
    inputs: plan.inputs.filter_map(input => @carry_input(input)),
    players: plan.players.filter_map(player => @carry_player(player)),
    left_out: plan.left_out.filter_map(part => @carry_part(part)),
  }
}

pub fn Lineup.removes_a_lock(self, plan: Plan) -> Bool {
  plan.inputs.any(input => input.is_locked and @carry_input(input) is none)
    or plan.players.any(player => player.is_locked and @carry_player(player) is none)
}

// Whether `after` has just this lineup for its band, and is otherwise about the same people and
// instruments as `before`.
pub fn Lineup.explains(self, before: Plan, after: Plan) -> Bool {
  claim if result { @is_well_formed() and @is_entered(before, after) }

  if @fault() is not none { return false }
  people = @members.map(member => Person {
    set: @set,
    spot: member.spot,
    name: member.name,
    sings: member.sings(),
  })

  has_just(people_in(after), people + people_in(before).filter(it => not @covers(it.set, it.spot)))
    and has_just(
      after.parts(),
      @parts() + before.parts().filter(it => not @covers(it.set, it.spot)),
    )
    and after.left_out == before.left_out.filter_map(part => @carry_part(part))
}

// The band has the players and inputs that she entered and no others, and every other band and the
// fiddler have what they had. Just what was left out is left out, unless she has removed it.
pub spec fn Lineup.is_entered(self, before: Plan, after: Plan) -> Bool {
  (every who: Person {
    has_person(after, who)
      == if who.set == @set and who.spot != :guest {
        any member in @members {
          (member.spot, member.name, member.sources.has(:vocal)) == (who.spot, who.name, who.sings)
        }
      } else {
        has_person(before, who)
      }
  })
    and (every part: Part {
      has_part(after, part)
        == if part.set == @set and part.spot != :guest {
          any member in @members { member.spot == part.spot and member.sources.has(part.source) }
        } else {
          has_part(before, part)
        }
    })
    and every part: Part {
      after.left_out.has(part) == any was in before.left_out { @carry_part(was) == part }
    }
}

spec fn has_person(plan: Plan, who: Person) -> Bool {
  any player in plan.players {
    (player.set, player.spot, player.name, player.sings) == (who.set, who.spot, who.name, who.sings)
  }
}

spec fn has_part(plan: Plan, part: Part) -> Bool {
  plan.left_out.has(part) or any input in plan.inputs { input.part() == part }
}

data Person { set: SetIndex, spot: Spot, name: Text, sings: Bool }

fn people_in(plan: Plan) -> List<Person> {
  plan.players.map(it => Person { set: it.set, spot: it.spot, name: it.name, sings: it.sings })
}

fn has_just<T: Equal>(found: [T], wanted: [T]) -> Bool {
  found.size == wanted.size
    and found.all(item => wanted.has(item))
    and wanted.all(item => found.has(item))
}
