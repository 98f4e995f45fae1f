// Random days, in which anything that the engineer can do is followed by checking the brief's rules
// in the plainest way. The checks share no code with the rules.
import json
import random
import ./bands { Band, SetIndex }
import ./choice { Slot }
import ./requests/dead_sockets { needed_out }
import ./drawn_days { add_input, grown, spots }
import ./gear { Gear }
import ./helpers { SampleSet, opening_show, sets, slots_of }
import ./lineup { Lineup }
import ./patch { Card, Plug }
import ./plan { Input, Part, Plan }
import ./requests/repairs { Repair }
import ./requests/request { Request, answer }
import ./room_model { expect_honest_answer }
import ./show { Show }
import ./stage { Socket, sockets }
import ./stage_model { Stage }
import ./swap_model { expect_no_needless_change, expect_smallest_swap }
import ./timetable { with_band_added, with_band_changed }
import ./trail { Step }

type Deed =
  | choose(slot: u8, option: u8)
  // A choice for the present band or the next, which is likely to upset the ticked cards.
  | choose_late(slot: u8, option: u8)
  // The same for just a vocal's mic or rigging, so that a few mics keep changing hands.
  | choose_mic(slot: u8, option: u8)
  | lock(subject: u8)
  | unlock_all
  | mark_dead(Socket)
  | mark_working(nth_dead: u8)
  | put_back(nth_left_out: u8)
  | lock_drums(SampleSet)
  | add_fiddler(SampleSet)
  | remove_fiddler(SampleSet)
  | save_time(SampleSet)
  | tick(cards: SampleSet)
  | tick_all
  // These go for cards from anywhere in the list, even ones that can't be done yet.
  | tick_any(nth_left: u8)
  | tick_all_from(nth_left: u8)
  | untick
  | finish
  | reopen
  | announce
  | unannounce
  | change_bands(Edit)

// Each is for a set that isn't finished, counting from the present one.
type Edit =
  | line_up(nth_set: u8, seed: u8)
  | cancel(nth_set: u8)
  | overrun(nth_set: u8, minutes: u8)
  | add_band
  | new_day

// A show, and what someone watching would know: the stage as this changeover began, what each card
// said as it was ticked, how many sets are over and how things stood as each ended, and which
// sockets have died.
type Watch {
  show: Show,
  start: Stage,
  ticked: List<Step>,
  // How many cards had been ticked when the band struck up.
  struck_up_at: Int? = none,
  is_announced: Bool = false,
  // What has been carried backstage since, and how many cards were ticked at the time.
  carried: List<(Gear, Int)> = [],
  finished: Int,
  played: Map<Int, Seen> = Map(),
  // For each set that was finished with cards left, `struck_up_at` and `is_announced` at the time.
  cut_short: Map<Int, (Int?, Bool)> = Map(),
  dead: Set<Socket>,
  left_out: Set<Part> = Set(),
}

type Seen { plan: Plan, start: Stage, ticked: List<Step>, carried: List<(Gear, Int)> = [] }

fn Seen.stage(self) -> Stage {
  var stage = copy @start
  for done in 0..=@ticked.size {
    if done > 0 { stage.follow(@ticked[done - 1]) }
    for (gear, ticks) in @carried {
      if ticks == done { stage.lying[gear] = :backstage }
    }
  }

  stage
}

fn Watch.seen(self, set: Int) -> Seen {
  plan = @show.day.plan
  if set == @finished {
    return Seen { plan, start: @start, ticked: @ticked, carried: @carried }
  }

  @played.get(set) else Seen { plan, start: Stage.during(plan, set - 1), ticked: [] }
}

test "the rules hold whatever happens during the day" (deeds: [Deed; 8]) {
  set_time_limit(120s)
  play(deeds)
}

// Generated days are too short to change the plan often in one changeover, or to reach the evening.
test "the rules hold through long days of second thoughts" (seed: u32) {
  set_time_limit(300s)
  var rng = random.new(seed), deeds = List<Deed>()
  for _ in 0..40 {
    (slot, option) = (u8(rng.below(256)), u8(rng.below(256)))
    set = sets[rng.below(sets.size)]
    deeds.push(match rng.below(44) {
      0..=12 => :choose_late(slot, option)
      13..=18 => :tick(set)
      19..=20 => :untick
      21..=24 => :finish
      25..=26 => :reopen
      27 => :mark_dead(sockets[rng.below(sockets.size)])
      28 => :mark_working(slot)
      29 => :add_fiddler(set)
      30 => :remove_fiddler(set)
      31..=34 => :tick_all
      35..=40 => :tick_any(slot)
      41..=42 => :tick_all_from(slot)
      else => :lock(slot)
    })
  }

  play(deeds)
}

test "gear is where she left it through second thoughts while a set plays" (seed: u32) {
  set_time_limit(300s)
  var rng = random.new(seed), deeds: List<Deed> = [:tick_all]
  for _ in 0..80 {
    (slot, option) = (u8(rng.below(256)), u8(rng.below(256)))
    deeds.push(match rng.below(10) {
      0..=4 => :choose_mic(slot, option)
      5..=6 => :tick_any(slot)
      7 => :tick_all
      else => :untick
    })
  }

  play(deeds)
}

test "the rules hold however often sets are finished and reopened" (seed: u32) {
  set_time_limit(300s)
  var rng = random.new(seed), deeds = List<Deed>()
  for _ in 0..40 {
    (slot, option) = (u8(rng.below(256)), u8(rng.below(256)))
    deeds.push(match rng.below(16) {
      0..=3 => :finish
      4..=7 => :reopen
      8..=9 => :choose_mic(slot, option)
      10 => :tick_any(slot)
      11 => :tick_all
      12..=13 => :untick
      14 => :announce
      else => :unannounce
    })
  }

  play(deeds)
}

test "the rules hold through days when the stage box keeps failing" {
  set_time_limit(300s)

  // Repairs of a full box are slow, so only a few days are drawn.
  var rng = random.new(each(0..20)), deeds = List<Deed>()
  for _ in 0..40 {
    (n, set) = (u8(rng.below(256)), sets[rng.below(sets.size)])
    deeds.push(match rng.below(24) {
      0..=7 => :mark_dead(sockets[rng.below(sockets.size)])
      8..=10 => :mark_working(n)
      11..=15 => :put_back(n)
      16..=17 => :add_fiddler(set)
      18 => :remove_fiddler(set)
      19 => :lock_drums(set)
      20 => :lock(n)
      21..=22 => :tick_all
      else => :finish
    })
  }

  play(deeds)
}

test "the rules hold through days when the bands keep changing" (seed: u32) {
  set_time_limit(300s)
  var rng = random.new(seed), deeds = List<Deed>()
  if rng.below(3) == 0 { deeds.push(:change_bands(:new_day)) }
  for _ in 0..30 {
    (n, other, set) = (u8(rng.below(256)), u8(rng.below(256)), sets[rng.below(sets.size)])
    near = u8(rng.below(3))
    deeds.push(match rng.below(39) {
      0..=9 => :change_bands(:line_up(near, n))
      10..=12 => :change_bands(:cancel(near))
      13..=16 => :change_bands(:add_band)
      17 => :change_bands(:overrun(near, n))
      18..=19 => :choose_late(n, other)
      20..=21 => :tick(set)
      22..=23 => :tick_all
      24 => :untick
      25..=26 => :announce
      27 => :unannounce
      28..=29 => :finish
      30 => :reopen
      31 => :mark_dead(sockets[rng.below(sockets.size)])
      32 => :add_fiddler(set)
      33 => :lock_drums(set)
      34 => :save_time(set)
      35..=36 => :tick_any(n)
      37 => :tick_all_from(n)
      else => :lock(n)
    })
  }

  play(deeds)
}

fn play(deeds: [Deed]) {
  start = Stage.during(opening_show().day.plan, 0)
  var watch = Watch { show: opening_show(), start, ticked: [], finished: 1, dead: Set() }
  watch.played[0] = watch.seen(0)
  for deed in deeds {
    before = copy watch.show
    watch.carry_out(deed)
    watch.rig()
    plan = watch.show.day.plan

    // That includes a set that has only just been finished.
    for set in plan.sets()[..plan.finished] {
      expect watch.show.account_toward(set).names == before.account_toward(set).names
      expect watch.show.steps(set) == before.steps(set)
      expect watch.show.untouched(set) == before.untouched(set)
    }

    if plan.finished == before.day.plan.finished {
      (now, was) =
        (watch.show.account_toward(plan.finished).names, before.account_toward(plan.finished).names)
      expect now.size == watch.ticked.size and (now.starts_with(was) or was.starts_with(now))
    }

    expect plan.finished == watch.finished and Set.of(plan.dead) == watch.dead
    expect watch.show.playing_set() == watch.struck_up_at.map(_ => plan.sets()[watch.finished])
    expect Set.of(plan.left_out) == watch.left_out
    expect_gear_in_one_place(plan)
    lying = watch.seen(watch.finished).stage().lying
    for gear in Gear.all { expect watch.show.place_of(gear) == lying.get(gear) }
    for set in plan.sets() { watch.expect_cards_arrive(set) }
  }

  expect json.try_decode<Show>(json.encode(watch.show)) == watch.show
}

fn Watch.carry_out(edit self, deed: Deed) {
  plan = copy @show.day.plan
  match deed {
    :choose(slot, option) => if not plan.inputs.is_empty() { @choose(nth_slot(plan, slot), option) }
    :choose_late(slot, option) => {
      near = slots_of(plan).filter(other => plan.set_of(other.subject()) - plan.finished is 0 | 1)
      @choose(nth(near, slot) else return, option)
    }
    :choose_mic(slot, option) => {
      vocals = plan.inputs_where(it => it.source == :vocal and it.set - plan.finished is 0 | 1)
      slots = vocals.flat_map(at => [Slot.gear(at), :rigging(at)])
      @choose(nth(slots, slot) else return, option)
    }
    :lock(subject) => @show.set_locks([nth(plan.subjects(), subject) else return], true)
    :unlock_all => @show.set_locks(plan.subjects(), false)
    :mark_dead(socket) => @ask(:mark_dead(socket, []))
    :mark_working(nth_dead) => @ask(:mark_working(nth(plan.dead, nth_dead) else return))
    :put_back(n) => @ask(:put_back(nth(plan.left_out, n) else return))
    :lock_drums(set) => @ask(:lock_drums(set % plan.bands.size))
    :add_fiddler(set) => @ask(:add_fiddler(set % plan.bands.size))
    :remove_fiddler(set) => @ask(:remove_fiddler(set % plan.bands.size))
    :save_time(set) => @ask(:save_time(set % plan.bands.size))
    :tick(cards) => for _ in 0..=cards { @tick(0) }
    :tick_all => for _ in 0..40 { @tick(0) }
    :tick_any(n) => @tick(n)
    :tick_all_from(n) => for tries in 0..40 { @tick(Int(n) + tries) }
    :untick => @untick()
    :finish => @finish()
    :reopen => @reopen()
    :announce => @announce()
    :unannounce => @unannounce()
    :change_bands(change) => @change_bands(change)
  }
}

fn nth<T: Copy>(items: [T], n: Int) -> T? {
  if items.is_empty() { none } else { copy items[n % items.size] }
}

// Small numbers are the likeliest, so they stand for the last band, which is the most crowded.
fn nth_slot(plan: Plan, n: Int) -> Slot {
  at = plan.inputs.size - 1 - n / 4 % plan.inputs.size
  match n % 4 {
    0 => :socket(at)
    1 => :gear(at)
    2 if not plan.inputs[at].source.is_drum() => :rigging(at)
    else => :mix(at % plan.players.size)
  }
}

fn Watch.present(self) -> SetIndex? { @show.day.plan.sets().get(@finished) }

fn Watch.announce(edit self) {
  @show.announce()
  steps = @show.steps(@present() else return)
  if @struck_up_at is none and steps.size == @ticked.size {
    (@struck_up_at, @is_announced) = (@ticked.size, true)
  }
}

fn Watch.unannounce(edit self) {
  @show.unannounce()
  if @is_announced and @struck_up_at == @ticked.size { @struck_up_at = none }
}

fn Watch.tick(edit self, nth_left: Int) {
  before = copy @show
  steps = before.steps(@present() else return)
  step = nth(steps[@ticked.size..], nth_left) else return
  @show.tick(step.card)
  expect @show.day == before.day
  if not @seen(@finished).stage().can_follow(step) {
    expect step != steps[@ticked.size] and @show == before
    return
  }

  @ticked.push(copy step)
  if @struck_up_at is none and @ticked.size == steps.size {
    (@struck_up_at, @is_announced) = (@ticked.size, false)
  }

  @rig()
}

fn Watch.rig(edit self) {
  if @struck_up_at is none { return @carried.clear() }
  lying = @seen(@finished).stage().lying
  for input in @show.day.plan.inputs {
    if input.set == @finished + 1 and input.is_rigged and lying.has(input.gear) {
      @carried.push((input.gear, @ticked.size))
    }
  }
}

fn Watch.untick(edit self) {
  if @is_announced and @struck_up_at == @ticked.size {
    return @show.untick((@ticked.last() else return).card)
  }

  if @struck_up_at == @ticked.size { @struck_up_at = none }
  step = @ticked.pop() else return
  @show.untick(step.card)

  // The card's own gear goes back to where the card found it, and the rest stays where it is.
  if step.card is :unplug(plug) | :plug_in(plug) {
    @carried.retain(((gear, ticks)) => gear != plug.gear or ticks <= @ticked.size)
  }

  @carried = @carried.map(((gear, ticks)) => (gear, min(ticks, @ticked.size)))
}

fn Watch.finish(edit self) {
  set = @present() else return
  if @show.steps(set).size > @ticked.size { @cut_short[set] = (@struck_up_at, @is_announced) }
  @show.finish(set)
  @played[@finished] = @seen(@finished)
  @start = Stage.during(@show.day.plan, @finished)
  @ticked.clear()
  @struck_up_at = none
  @finished += 1
}

fn Watch.reopen(edit self) {
  set = SetIndex.of(@finished - 1) else return
  can_reopen = Stage.during(@show.day.plan, set).holes.all((hole, _) => not @dead.has(hole))
  expect @show.reopen(set) == can_reopen
  if not can_reopen { return }

  (now, assumed) = (@seen(@finished).stage(), Stage.during(@show.day.plan, set))
  is_untouched = @ticked.is_empty() and (now.holes, now.wedges) == (assumed.holes, assumed.wedges)
  then = @played.swap_remove(set) else panic("it was finished")
  @finished = set
  if @cut_short.swap_remove(set) is some(struck_up) and is_untouched {
    (@start, @ticked, @carried) = (then.start, then.ticked, then.carried)
    (@struck_up_at, @is_announced) = struck_up
    return
  }

  @start = now
  @ticked.clear()
  @struck_up_at = none
}

fn Watch.change_bands(edit self, change: Edit) {
  plan = copy @show.day.plan
  to_come = plan.sets_to_come()
  match change {
    :line_up(n, seed) => @line_up(drawn_lineup(plan, nth(to_come, n) else return, seed))
    :cancel(n) => @cancel(nth(to_come, n) else return)
    :overrun(n, minutes) => {
      set = nth(to_come, n) else return
      band = Band { ..plan.bands[set], ends: plan.bands[set].ends + minutes % 20 }
      @set_bands(with_band_changed(plan.bands, set, band, true))
    }
    :add_band => if plan.bands.size < 8 {
      starts = plan.bands[plan.bands.size - 1].ends + 8
      @set_bands(with_band_added(plan.bands, Band { name: "Owls", starts, ends: starts + 5 }))
    }
    :new_day => {
      show = @show.new_day(Band { name: "Larks", starts: 600, ends: 630 })
      self = Watch { show, start: Stage.during(Plan {}, 0), ticked: [], finished: 0, dead: @dead }
    }
  }
}

fn Watch.set_bands(edit self, bands: [Band]) {
  after = @show.with_bands(bands) else panic("those times are in order")
  expect after.day.plan == Plan { ..@show.day.plan, bands }
  @show = after
}

// Returns none if it's refused, even with the locks that are named lifted.
fn Watch.insist(edit self, request: Request) -> Show? {
  if answer(@show, request) is :locked(named) {
    for kept in named {
      expect answer(@show.unlocked(named.filter(lock => lock != kept)), request) is :locked(_)
    }

    @show.set_locks(named, false)
    expect answer(@show, request) is :ready(_)
  }

  if answer(@show, request) is :ready(offer) { offer } else { none }
}

fn Watch.cancel(edit self, set: SetIndex) {
  offer = @insist(:cancel(set))
  before = copy @show.day.plan
  has_begun = set == @finished and (@struck_up_at is not none or not @ticked.is_empty())
  expect (offer is none) == (has_begun or before.bands.size == 1)
  after = (offer else return).day.plan

  on_stage = Stage.during(before, set - 1).holes.values().map(plug => plug.gear)
  lying = @seen(@finished).stage().lying
  var inputs = before.inputs.filter(input => input.set != set)
  for edit input in inputs {
    if input.set > set { input.set -= 1 }
    is_too_late = set == @finished and lying.get(input.gear) != :backstage
    if input.set == set and (on_stage.has(input.gear) or is_too_late) { input.is_rigged = false }
  }

  expect after.inputs == inputs and after.bands == before.bands[..set] + before.bands[set + 1..]
  expect after.players.map(player => copy player.name)
    == before.players.filter(player => player.set != set).map(player => copy player.name)
  left_out = before.left_out.filter(part => part.set != set)
  @left_out = Set.of(left_out.map(part => if part.set > set {
    Part { ..part, set: part.set - 1 }
  } else {
    part
  }))

  @show = offer else return
}

// Some players leave, are renamed, trade spots or lose an input, and some inputs are added.
fn drawn_lineup(plan: Plan, set: SetIndex, seed: Int) -> Lineup {
  var rng = random.new(seed), lineup = Lineup.of(plan, set)
  if lineup.members.is_empty() { return grown(plan, set, rng.below(30), edit rng) }
  lineup.members.retain(_ => rng.below(8) > 0)
  (from, to) = (spots[rng.below(6)], spots[rng.below(6)])
  for edit member in lineup.members {
    if rng.below(6) == 0 { member.name = "Player {rng.below(1000)}" }
    member.sources.retain(_ => rng.below(8) > 0)
    if from != :riser and to != :riser and (member.spot == from or member.spot == to) {
      member.spot = if member.spot == from { to } else { from }
    }
  }

  for _ in 0..rng.below(6) { add_input(edit lineup, edit rng) }

  lineup
}

fn Watch.line_up(edit self, lineup: Lineup) {
  offer = @insist(:line_up(lineup)) else return
  (before, after, set) = (copy @show.day.plan, offer.day.plan, lineup.set)
  expect after.bands == before.bands
  for other in before.sets() {
    if other < @finished or (other != set and @show.playing_set() == other) {
      expect after.inputs.filter(it => it.set == other)
        == before.inputs.filter(it => it.set == other)
    }

    if other != set {
      expect after.players.filter(it => it.set == other)
        == before.players.filter(it => it.set == other)
    }
  }

  var parts = before.parts().filter(part => part.set != set or part.spot == :guest)
  @left_out = Set.of(before.left_out.filter(part => parts.has(part)))
  expect after.players.count(it => it.set == set and it.spot != :guest) == lineup.members.size
  for member in lineup.members {
    player = after.players.first_where(it => it.set == set and it.spot == member.spot)
    expect player?.name == member.name and player?.sings == member.sources.has(:vocal)
    for source in member.sources {
      part = Part { set, spot: member.spot, source }
      parts.push(part)
      had = member.was_at.map(spot => Part { ..part, spot })
      if before.left_out.any(other => other == had) { @left_out.add(part) }
      now = after.inputs.first_where(input => input.part() == part) else continue
      match before.inputs.first_where(input => input.part() == had) {
        some(was) => expect not was.is_locked or now == Input { ..was, spot: member.spot }
        none => expect not now.is_rigged and (source.is_drum() or not now.is_locked)
      }
    }
  }

  expect Set.of(after.parts()) == Set.of(parts) and after.parts().size == parts.size
  @show = offer
}

fn Watch.choose(edit self, slot: Slot, option: Int) {
  choice = nth(slot.options(@show.day.plan), option) else panic("every slot has options")
  _ = expect_smallest_swap(@show, choice)
  @ask(:choose(choice))
}

fn Watch.ask(edit self, repair: Repair) {
  match expect_honest_answer(@show, repair) {
    :ready(repaired) => {
      expect_left_alone(@show.day.plan, repaired.day.plan, repair)
      expect_no_needless_change(@show.day.plan, repaired.day.plan, repair)
      @expect_playing_band_left_alone(repair, repaired.day.plan)
      @witness(repair, repaired.day.plan)
      @show = repaired
    }
    :locked(subjects) => {
      // Lifting just the locks that were named has to be enough, unless they were only on inputs
      // that she's leaving out, and there are more of those to pick.
      @show.set_locks(subjects, false)
      is_leaving_out = repair is :mark_dead(_, named)
        and subjects.all(
          subject => subject is :input(at) and named.has(@show.day.plan.inputs[at].part())
        )
      next = answer(@show, :repair(repair))
      expect next is :ready(_) or (is_leaving_out and next is :leave_out(_, _, _))
    }
    :refused(:playing(set)) => expect set == @finished and @struck_up_at is not none
    :refused(:kit_misfit(_)) => expect repair is :lock_drums(_)
    :leave_out(set, socket, named) => {
      expect repair == :mark_dead(socket, named)
      parts = @show.day.plan.inputs.map(input => input.part())
      part = nth(parts.filter(other => other.set == set and not named.has(other)), socket)
      @ask(
        :mark_dead(
          socket,
          needed_out(@show, socket, named + [part else panic("an empty band fits")]),
        )
      )
    }
    :refused(:no_way) => expect repair is not :mark_working(_) | :mark_dead(_, _)
  }
}

// Checks that a request was granted, and notes what it says about the stage.
fn Watch.witness(edit self, repair: Repair, after: Plan) {
  if repair is :choose(:rigging(at, is_rigged)) {
    was = @show.day.plan.inputs[at]
    if was.set == @finished and was.is_rigged != is_rigged and @start.lying.has(was.gear) {
      @start.lying[was.gear] = if is_rigged { :backstage } else { :gear_case }
    }
  }

  match repair {
    :mark_dead(_, named) => for part in named { @left_out.add(part) }
    :put_back(part) => _ = @left_out.swap_remove(part)
    :remove_fiddler(set) => _ = @left_out.swap_remove(Part { set, spot: :guest, source: :fiddle })
    else => {}
  }

  match repair {
    :choose(choice) => expect choice.slot().chosen_in(after) == choice
    :mark_dead(socket, _) => _ = @dead.add(socket)
    :mark_working(socket) => _ = @dead.swap_remove(socket)
    :put_back(part) => expect after.inputs.count(input => input.part() == part) == 1
    :add_fiddler(set) => expect fiddles_in(after, set) == 1
    :remove_fiddler(set) => expect fiddles_in(after, set) == 0
    :lock_drums(model) => expect_one_kit(after, model, @show.playing_set())
    :save_time(_) => {}
  }
}

fn fiddles_in(plan: Plan, set: SetIndex) -> Int {
  plan.inputs.count(input => input.set == set and input.spot == :guest)
}

fn expect_one_kit(plan: Plan, model: SetIndex, playing: SetIndex?) {
  drums = plan.inputs.filter(input => input.source is :kick | :snare | :overhead)
  to_come = drums.filter(drum => drum.set >= plan.finished)
  expect to_come.all(drum => drum.is_locked)
  for wanted in drums.filter(drum => drum.set == model) {
    for drum in to_come.filter(drum => playing != drum.set and drum.source == wanted.source) {
      expect (drum.gear, drum.socket) == (wanted.gear, wanted.socket)
    }
  }
}

fn expect_left_alone(before: Plan, after: Plan, repair: Repair) {
  for input in before.inputs {
    if input.is_locked or input.set < before.finished { expect after.inputs.has(input) }
  }

  kept = band_parts(before).filter(part => not (repair is :mark_dead(_, named) and named.has(part)))
  expect band_parts(after).filter(part => repair != :put_back(part)) == kept

  for player in before.players {
    if player.is_locked or player.set < before.finished { expect after.players.has(player) }
  }
}

fn band_parts(plan: Plan) -> List<Part> {
  plan.inputs.filter(input => input.spot != :guest).map(input => input.part())
}

fn Watch.expect_playing_band_left_alone(self, repair: Repair, after: Plan) {
  before = @show.day.plan
  may_change = @struck_up_at is none or match repair {
    :choose(choice) => before.set_of(choice.slot().subject()) == @finished
    :put_back(part) => part.set == @finished
    :add_fiddler(set) | :remove_fiddler(set) => set == @finished
    :mark_dead(socket, _) => Stage.during(before, @finished).holes.has(socket)
    else => false
  }

  (was, now) = (Stage.during(before, @finished), Stage.during(after, @finished))
  expect may_change or (now.holes == was.holes and now.wedges == was.wedges)
}

fn expect_gear_in_one_place(plan: Plan) {
  for set in plan.sets() {
    in_use =
      plan.inputs.filter(input => input.set == set or (input.set == set + 1 and input.is_rigged))
    expect Set.of(in_use.map(input => input.gear)).size == in_use.size
  }
}

// Doing all that the cards say leaves every cable, wedge and spare mic where the plan wants it.
fn Watch.expect_cards_arrive(self, set: SetIndex) {
  seen = @seen(set)
  (plan, ticked, steps) = (seen.plan, seen.ticked, @show.steps(set))
  expect steps[..ticked.size] == ticked

  untouched =
    seen.start.holes.values().filter(plug => not steps.any(step => touches(step.card, plug)))
  expect Set.of(@show.untouched(set)) == Set.of(untouched)

  var stage = seen.stage()
  for step in steps[ticked.size..] {
    if step.card is :plug_in(plug) { expect stage.lying.get(plug.gear) == step.place }

    stage.follow(step)
  }

  for (gear, place) in @show.strays(set) {
    expect stage.lying.get(gear) == place
    stage.lying[gear] = :gear_case
  }

  wanted = Stage.during(plan, set)
  expect stage.holes == wanted.holes and stage.wedges == wanted.wedges
  expect set < @finished or stage.holes.all((hole, _) => not @dead.has(hole))

  // What's to be rigged is carried backstage from wherever it lies, once the set is playing.
  expect stage.lying.all(
    (gear, place) => place == :gear_case or wanted.lying.get(gear) == :backstage
  )
  if set == @finished and @struck_up_at is not none { expect stage.lying == wanted.lying }
}

fn touches(card: Card, plug: Plug) -> Bool {
  card is :unplug(other) | :move(other, _) and other.gear == plug.gear
}
