// Days and lineups that are drawn at random, and are far more crowded than the sample day.
import random
import ./bands { Band, SetIndex, sample_bands }
import ./choice { Choice }
import ./day { Day, is_input_sound, is_sound }
import ./gear { Source, gear_for }
import ./helpers { granted, tick_the_rest }
import ./lineup { Lineup, Member }
import ./plan { Input, Part, Plan, Player }
import ./search/shortage { shortage_for }
import ./show { Show }
import ./stage { Mix, Spot, has_power, reaches, sockets }

pub const spots: List<Spot> = [
  :back_left, :riser, :back_right, :front_left, :front_center, :front_right,
]

// Gives somebody one more input, who may be a new player. It does nothing if they can't have it.
pub fn add_input(edit lineup: Lineup, edit rng: random.Rng) {
  source = Source.all[rng.below(Source.all.size)]
  spot = if source.is_drum() { Spot.riser } else { spots[rng.below(spots.size)] }
  if lineup.members.all(member => member.spot != spot) {
    lineup.members.push(Member { name: "Player {rng.below(1000)}", spot })
  }

  for edit member in lineup.members {
    if member.spot == spot and member.sources.size < 4 and not member.sources.has(source) {
      member.sources.push(source)
    }
  }
}

// Adds up to this many inputs, skipping any that there could never be room for.
pub fn grown(plan: Plan, set: SetIndex, tries: Int, edit rng: random.Rng) -> Lineup {
  var lineup = Lineup.of(plan, set)
  for _ in 0..tries {
    var larger = copy lineup
    add_input(edit larger, edit rng)
    if shortage_for(larger.parts().map(part => part.source), plan.dead) is none { lineup = larger }
  }

  lineup
}

// Eight bands with short gaps, whose choices are shuffled, and who rig much of their gear.
pub fn drawn_day(edit rng: random.Rng, tries: Int) -> Show {
  bands = List.filled_by(8, set => Band {
    name: "Band {set}",
    starts: 720 + set * 60,
    ends: 720 + set * 60 + 45 + rng.below(12),
  })

  dead = sockets.filter(_ => rng.below(16) == 0)
  var show = Show(Day.of(Plan { bands, dead }) else panic("nobody is playing"))
  for set in copy show.day.plan.sets() {
    lineup = grown(show.day.plan, set, tries, edit rng)
    show = granted(show, :line_up(lineup))
  }

  tangled(show.day.plan, edit rng)
}

// Shuffles the choices of the sets to come, and rigs all that can be, so that sets get in each
// other's way.
pub fn tangled(take plan: Plan, edit rng: random.Rng) -> Show {
  for at in plan.inputs_where(input => not plan.is_finished(input.set)) {
    gear = gear_for(plan.inputs[at].source)
    for choice in [
      Choice.gear(at, gear[rng.below(gear.size)]),
      :socket(at, sockets[rng.below(sockets.size)]),
      :rigging(at, not plan.inputs[at].source.is_drum()),
    ] {
      if is_sound(choice.applied_to(copy plan)) { choice.apply(edit plan) }
    }
  }

  Show(Day.of(plan) else panic("each choice kept the rules"))
}

// Three bands that all but fill a failing stage box, with no thought for each other. Each has had
// an input left out, a few choices are locked, and the first band may be playing.
pub fn cramped_day(edit rng: random.Rng) -> Show {
  dead = sockets.filter(socket => rng.below(if has_power(socket) { 3 } else { 6 }) == 0)
  var plan = Plan { bands: sample_bands[..3], dead }
  for set in copy plan.sets() {
    for spot in spots {
      mix = Mix.all.first_where(mix => reaches(mix, spot)) else panic("two wedges reach each spot")
      plan.players.push(Player { set, spot, name: spot.label, mix })
    }

    plan.left_out.push(drawn_part(set, edit rng))
    room = sockets.size - plan.dead.size - 1
    for _ in 0..200 {
      if sockets.count(socket => plan.input_on(set, socket) is not none) >= room { break }
      part = drawn_part(set, edit rng)
      gear = gear_for(part.source)
      plan.inputs.push(Input {
        set,
        spot: part.spot,
        source: part.source,
        gear: gear[rng.below(gear.size)],
        socket: sockets[rng.below(sockets.size)],
        is_rigged: not part.source.is_drum() and rng.below(4) > 0,
        is_locked: rng.below(40) == 0,
      })

      is_twice = plan.parts().count(other => other == part) > 1
      if is_twice or not is_input_sound(plan, plan.inputs.size - 1) { plan.inputs.pop() }
    }
  }

  var show = Show(Day.of(plan) else panic("each input kept the rules"))
  if rng.below(3) == 0 { tick_the_rest(edit show) }
  show
}

fn drawn_part(set: SetIndex, edit rng: random.Rng) -> Part {
  source = Source.all[rng.below(Source.all.size)]
  Part { set, spot: if source.is_drum() { :riser } else { spots[rng.below(spots.size)] }, source }
}
