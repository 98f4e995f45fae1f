// What's wrong with something that she has entered.
import ./names { clock, listed, spelled }
import ../rules/bands { Band, longest_name, most_bands }
import ../rules/gear { Kind }
import ../rules/lineup { Lineup, LineupFault, most_inputs }
import ../rules/plan { Plan }
import ../rules/search/shortage { shortage_for }
import ../rules/stage { Mix }
import ../rules/timetable { TimetableFault }

pub fn timetable_fault(bands: [Band], fault: TimetableFault) -> Text {
  match fault {
    :bad_name => "Give the band a name of 1 to {longest_name} characters."
    :no_start => "Give the time that the set starts."
    :no_end => "Give the time that the set ends."
    :ends_too_soon => "A set has to end after it starts, and the day runs from 06:00 to 05:59."
    :starts_during(set) =>
      "The set can’t start before {bands[set].name} end, at {clock(bands[set].ends)}."
    :runs_into(set) => "The set can’t end after {bands[set].name} start, at {clock(bands[set].starts)}, unless the later sets move."
    :pushes_past_dawn(set) =>
      "That would have {bands[set].name} end after 05:59, when the day is over."
    :day_is_full => "A day has at most {spelled(most_bands)} bands."
  }
}

pub fn lineup_fault(lineup: Lineup, fault: LineupFault) -> Text {
  members = lineup.members[..]
  match fault {
    :bad_name(at) => "Give player {at + 1} a name of 1 to {longest_name} characters."
    :on_guest_spot(at) => "{members[at].name} can’t have the guest spot, which is the fiddler’s."
    :spot_taken(at, other) => "{members[other].name} and {members[at].name} are both at {members[at].spot.label}, and each needs a spot of their own."
    :too_many_inputs(at) => "{members[at].name} can have at most {spelled(most_inputs)} inputs."
    :input_twice(at, source) => "{members[at].name} has the {source.label.lower_ascii()} twice."
    :drum_off_riser(at, source) => "{members[at].name}’s {source.label.lower_ascii()} belongs on the drum riser, not at {members[at].spot.label}."
  }
}

// Why a lineup doesn't fit, whatever else changes.
pub fn what_ran_out(plan: Plan, lineup: Lineup) -> Text {
  band = plan.bands[lineup.set].name
  left_out = lineup.carried(plan).left_out
  parts = lineup.parts().filter(part => not left_out.has(part))
  guest = plan.inputs.filter(input => input.set == lineup.set and input.spot == :guest)
  sources = parts.map(part => part.source) + guest.map(input => input.source)
  match shortage_for(sources, plan.dead) {
    some(:gear(kinds, needed, owned)) => "{band} would need {spelled(needed)} {listed(kinds.map(plural), last: "or")}, and there are {spelled(owned)}."
    some(:sockets(needed, working)) => "{band} would need {needed.with_noun("socket", "sockets")}, and the stage box has {working} working."
    some(:power(needed, working)) => "{band} would need {needed.with_noun("socket", "sockets")} with 48V, and the stage box has {working} working."
    some(:neighbors) =>
      "{band} would need more working sockets side by side for stereo than the other inputs leave."
    none => "{band} would need a mix for each singer, and there are {spelled(Mix.all.size)}."
  }
}

fn plural(kind: Kind) -> Text {
  "{kind.label.lower_ascii()}{if kind.label.ends_with("x") { "es" } else { "s" }}"
}
