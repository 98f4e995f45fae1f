// Anything that the engineer can do, in a form that can be drawn at random.
import random
import ../bands { SetIndex }
import ../choice { Slot }
import ../drawn_days { add_input, grown, spots }
import ../helpers { SampleSet, sets }
import ../lineup { Lineup }
import ../plan { Plan }
import ../stage { Socket, sockets }

pub type Deed =
  | choose(slot: u8, option: u8)
  // A choice for the present band or the next, which is likely to upset the ticked cards.
  | choose_late(slot: u8, option: u8)
  // The same for just a vocal's mic or rigging, so that a few mics keep changing hands.
  | choose_mic(slot: u8, option: u8)
  | lock(subject: u8)
  | unlock_all
  | mark_dead(Socket)
  | mark_working(nth_dead: u8)
  | put_back(nth_left_out: u8)
  | lock_drums(SampleSet)
  | add_fiddler(SampleSet)
  | remove_fiddler(SampleSet)
  | save_time(SampleSet)
  | tick(cards: SampleSet)
  | tick_all
  // These go for cards from anywhere in the list, even ones that can't be done yet.
  | tick_any(nth_left: u8)
  | tick_all_from(nth_left: u8)
  | untick
  | finish
  | reopen
  | announce
  | unannounce
  | change_bands(Edit)

// Each is for a set that isn't finished, counting from the present one.
pub type Edit =
  | line_up(nth_set: u8, seed: u8)
  | cancel(nth_set: u8)
  | overrun(nth_set: u8, minutes: u8)
  | add_band
  | new_day

// Late changes of plan among the ticks, and now and then a surprise.
pub fn second_thought(edit rng: random.Rng) -> Deed {
  (slot, option) = (u8(rng.below(256)), u8(rng.below(256)))
  set = sets[rng.below(sets.size)]
  match rng.below(44) {
    0..=12 => :choose_late(slot, option)
    13..=18 => :tick(set)
    19..=20 => :untick
    21..=24 => :finish
    25..=26 => :reopen
    27 => :mark_dead(sockets[rng.below(sockets.size)])
    28 => :mark_working(slot)
    29 => :add_fiddler(set)
    30 => :remove_fiddler(set)
    31..=34 => :tick_all
    35..=40 => :tick_any(slot)
    41..=42 => :tick_all_from(slot)
    else => :lock(slot)
  }
}

// A few mics change hands, while cards are ticked and taken back.
pub fn mic_shuffle(edit rng: random.Rng) -> Deed {
  (slot, option) = (u8(rng.below(256)), u8(rng.below(256)))
  match rng.below(10) {
    0..=4 => :choose_mic(slot, option)
    5..=6 => :tick_any(slot)
    7 => :tick_all
    else => :untick
  }
}

// Mostly finishing sets and reopening them.
pub fn finish_or_reopen(edit rng: random.Rng) -> Deed {
  (slot, option) = (u8(rng.below(256)), u8(rng.below(256)))
  match rng.below(16) {
    0..=3 => :finish
    4..=7 => :reopen
    8..=9 => :choose_mic(slot, option)
    10 => :tick_any(slot)
    11 => :tick_all
    12..=13 => :untick
    14 => :announce
    else => :unannounce
  }
}

// Sockets die faster than they come back.
pub fn box_failure(edit rng: random.Rng) -> Deed {
  (n, set) = (u8(rng.below(256)), sets[rng.below(sets.size)])
  match rng.below(24) {
    0..=7 => :mark_dead(sockets[rng.below(sockets.size)])
    8..=10 => :mark_working(n)
    11..=15 => :put_back(n)
    16..=17 => :add_fiddler(set)
    18 => :remove_fiddler(set)
    19 => :lock_drums(set)
    20 => :lock(n)
    21..=22 => :tick_all
    else => :finish
  }
}

// Mostly lineups, cancellations and new bands.
pub fn band_change(edit rng: random.Rng) -> Deed {
  (n, other, set) = (u8(rng.below(256)), u8(rng.below(256)), sets[rng.below(sets.size)])
  near = u8(rng.below(3))
  match rng.below(39) {
    0..=9 => :change_bands(:line_up(near, n))
    10..=12 => :change_bands(:cancel(near))
    13..=16 => :change_bands(:add_band)
    17 => :change_bands(:overrun(near, n))
    18..=19 => :choose_late(n, other)
    20..=21 => :tick(set)
    22..=23 => :tick_all
    24 => :untick
    25..=26 => :announce
    27 => :unannounce
    28..=29 => :finish
    30 => :reopen
    31 => :mark_dead(sockets[rng.below(sockets.size)])
    32 => :add_fiddler(set)
    33 => :lock_drums(set)
    34 => :save_time(set)
    35..=36 => :tick_any(n)
    37 => :tick_all_from(n)
    else => :lock(n)
  }
}

pub fn nth<T: Copy>(items: [T], n: Int) -> T? {
  if items.is_empty() { none } else { copy items[n % items.size] }
}

// Small numbers are the likeliest, so they stand for the last band, which is the most crowded.
pub fn nth_slot(plan: Plan, n: Int) -> Slot {
  at = plan.inputs.size - 1 - n / 4 % plan.inputs.size
  match n % 4 {
    0 => :socket(at)
    1 => :gear(at)
    2 if not plan.inputs[at].source.is_drum() => :rigging(at)
    else => :mix(at % plan.players.size)
  }
}

// Some players leave, are renamed, trade spots or lose an input, and some inputs are added.
pub fn drawn_lineup(plan: Plan, set: SetIndex, seed: Int) -> Lineup {
  var rng = random.new(seed), lineup = Lineup.of(plan, set)
  if lineup.members.is_empty() { return grown(plan, set, rng.below(30), edit rng) }
  lineup.members.retain(_ => rng.below(8) > 0)
  (from, to) = (spots[rng.below(6)], spots[rng.below(6)])
  for edit member in lineup.members {
    if rng.below(6) == 0 { member.name = "Player {rng.below(1000)}" }
    member.sources.retain(_ => rng.below(8) > 0)
    if from != :riser and to != :riser and (member.spot == from or member.spot == to) {
      member.spot = if member.spot == from { to } else { from }
    }
  }

  for _ in 0..rng.below(6) { add_input(edit lineup, edit rng) }

  lineup
}
