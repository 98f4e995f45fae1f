// Does each deed to a show and to a plain model of the day, and expects the two to agree.
import ./checks {
  expect_cancelled, expect_cards_arrive, expect_gear_in_one_place, expect_granted,
  expect_left_alone, expect_lined_up, expect_playing_band_left_alone, expect_records_kept,
}
import ./deeds { Deed, Edit, drawn_lineup, nth, nth_slot }
import ./seen { Seen }
import ../bands { Band, SetIndex }
import ../choice { Slot }
import ../gear { Gear }
import ../helpers { opening_show, slots_of }
import ../lineup { Lineup }
import ../plan { Part, Plan }
import ../requests/dead_sockets { needed_out }
import ../requests/repairs { Repair }
import ../requests/request { Request, answer }
import ../room_model { expect_honest_answer }
import ../show { Show }
import ../stage { Socket }
import ../stage_model { Stage }
import ../swap_model { expect_no_needless_change, expect_smallest_swap }
import ../timetable { with_band_added, with_band_changed }

// A show, and what someone watching would know.
pub type Watch {
  pub readonly show: Show,
  present: Seen,
  played: List<Played> = [],
  dead: Set<Socket> = Set(),
  left_out: Set<Part> = Set(),
}

// How things stood as a set was finished. It was cut short if it had cards left.
data Played { plan: Plan, seen: Seen, is_cut_short: Bool = false }

pub fn Watch.from_opening() -> Watch {
  plan = opening_show().day.plan
  first = Played { plan, seen: Seen { start: Stage.during(plan, -1) } }
  Watch { show: opening_show(), present: Seen { start: Stage.during(plan, 0) }, played: [first] }
}

pub fn Watch.follow(edit self, deed: Deed) {
  before = copy @show
  @carry_out(deed)
  @rig()
  expect_records_kept(before, @show)
  @expect_agreement()
}

fn Watch.expect_agreement(self) {
  plan = @show.day.plan
  expect plan.finished == @played.size and @show.present.names.size == @present.ticked.size
  expect @show.playing_set() == @present.struck_up.map(_ => plan.sets()[@played.size])
  expect Set.of(plan.dead) == @dead and Set.of(plan.left_out) == @left_out
  expect_gear_in_one_place(plan)
  lying = @present.stage().lying
  for gear in Gear.all { expect @show.place_of(gear) == lying.get(gear) }
  for set in plan.sets() {
    if @played.get(set) is some(played) {
      expect_cards_arrive(@show, set, played.plan, played.seen)
    } else if set == @played.size {
      expect_cards_arrive(@show, set, plan, @present)
    } else {
      expect_cards_arrive(@show, set, plan, Seen { start: Stage.during(plan, set - 1) })
    }
  }
}

fn Watch.carry_out(edit self, deed: Deed) {
  plan = copy @show.day.plan
  match deed {
    :choose(slot, option) => if not plan.inputs.is_empty() { @choose(nth_slot(plan, slot), option) }
    :choose_late(slot, option) => {
      near = slots_of(plan).filter(other => plan.set_of(other.subject()) - plan.finished is 0 | 1)
      @choose(nth(near, slot) else return, option)
    }
    :choose_mic(slot, option) => {
      vocals = plan.inputs_where(it => it.source == :vocal and it.set - plan.finished is 0 | 1)
      slots = vocals.flat_map(at => [Slot.gear(at), :rigging(at)])
      @choose(nth(slots, slot) else return, option)
    }
    :lock(subject) => @show.set_locks([nth(plan.subjects(), subject) else return], true)
    :unlock_all => @show.set_locks(plan.subjects(), false)
    :mark_dead(socket) => @ask(:mark_dead(socket, []))
    :mark_working(nth_dead) => @ask(:mark_working(nth(plan.dead, nth_dead) else return))
    :put_back(n) => @ask(:put_back(nth(plan.left_out, n) else return))
    :lock_drums(set) => @ask(:lock_drums(set % plan.bands.size))
    :add_fiddler(set) => @ask(:add_fiddler(set % plan.bands.size))
    :remove_fiddler(set) => @ask(:remove_fiddler(set % plan.bands.size))
    :save_time(set) => @ask(:save_time(set % plan.bands.size))
    :tick(cards) => for _ in 0..=cards { @tick(0) }
    :tick_all => for _ in 0..40 { @tick(0) }
    :tick_any(n) => @tick(n)
    :tick_all_from(n) => for tries in 0..40 { @tick(Int(n) + tries) }
    :untick => @untick()
    :finish => @finish()
    :reopen => @reopen()
    :announce => @announce()
    :unannounce => @unannounce()
    :change_bands(change) => @change_bands(change)
  }
}

fn Watch.present_set(self) -> SetIndex? { @show.day.plan.sets().get(@played.size) }

fn Watch.rig(edit self) { @present.rig(@show.day.plan, @played.size) }

fn Watch.announce(edit self) {
  @show.announce()
  cards = @show.steps(@present_set() else return).size
  @present.strike_up_if_ready(cards, true)
}

fn Watch.unannounce(edit self) {
  @show.unannounce()
  if @present.is_just_announced() { @present.struck_up = none }
}

fn Watch.tick(edit self, nth_left: Int) {
  before = copy @show
  steps = before.steps(@present_set() else return)
  step = nth(steps[@present.ticked.size..], nth_left) else return
  @show.tick(step.card)
  expect @show.day == before.day
  if not @present.stage().can_follow(step) {
    expect step != steps[@present.ticked.size] and @show == before
    return
  }

  @present.ticked.push(copy step)
  @present.strike_up_if_ready(steps.size, false)
  @rig()
}

fn Watch.untick(edit self) {
  @show.untick((@present.ticked.last() else return).card)
  if not @present.is_just_announced() { @present.untick() }
}

fn Watch.finish(edit self) {
  set = @present_set() else return
  is_cut_short = @show.steps(set).size > @present.ticked.size
  @show.finish(set)
  @played.push(Played { plan: @show.day.plan, seen: @present, is_cut_short })
  @present = Seen { start: Stage.during(@show.day.plan, set) }
}

fn Watch.reopen(edit self) {
  set = SetIndex.of(@played.size - 1) else return
  can_reopen = Stage.during(@show.day.plan, set).holes.all((hole, _) => not @dead.has(hole))
  expect @show.reopen(set) == can_reopen
  if not can_reopen { return }

  (now, assumed) = (@present.stage(), Stage.during(@show.day.plan, set))
  is_untouched =
    @present.ticked.is_empty() and (now.holes, now.wedges) == (assumed.holes, assumed.wedges)
  then = @played.pop() else panic("it was finished")
  @present = if then.is_cut_short and is_untouched { then.seen } else { Seen { start: now } }
}

fn Watch.change_bands(edit self, change: Edit) {
  plan = copy @show.day.plan
  to_come = plan.sets_to_come()
  match change {
    :line_up(n, seed) => @line_up(drawn_lineup(plan, nth(to_come, n) else return, seed))
    :cancel(n) => @cancel(nth(to_come, n) else return)
    :overrun(n, minutes) => {
      set = nth(to_come, n) else return
      band = Band { ..plan.bands[set], ends: plan.bands[set].ends + minutes % 20 }
      @set_bands(with_band_changed(plan.bands, set, band, true))
    }
    :add_band => if plan.bands.size < 8 {
      starts = plan.bands[plan.bands.size - 1].ends + 8
      @set_bands(with_band_added(plan.bands, Band { name: "Owls", starts, ends: starts + 5 }))
    }
    :new_day => {
      show = @show.new_day(Band { name: "Larks", starts: 600, ends: 630 })
      self = Watch { show, present: Seen { start: Stage.during(Plan {}, 0) }, dead: @dead }
    }
  }
}

fn Watch.set_bands(edit self, bands: [Band]) {
  after = @show.with_bands(bands) else panic("those times are in order")
  expect after.day.plan == Plan { ..@show.day.plan, bands }
  @show = after
}

// Returns none if it's refused, even with the locks that are named lifted.
fn Watch.insist(edit self, request: Request) -> Show? {
  if answer(@show, request) is :locked(named) {
    for kept in named {
      expect answer(@show.unlocked(named.filter(lock => lock != kept)), request) is :locked(_)
    }

    @show.set_locks(named, false)
    expect answer(@show, request) is :ready(_)
  }

  if answer(@show, request) is :ready(offer) { offer } else { none }
}

fn Watch.cancel(edit self, set: SetIndex) {
  offer = @insist(:cancel(set))
  before = copy @show.day.plan
  has_begun = set == @played.size and (@present.is_playing() or not @present.ticked.is_empty())
  expect (offer is none) == (has_begun or before.bands.size == 1)
  @show = offer else return
  expect_cancelled(before, @show.day.plan, set, @present.stage())
  left_out = before.left_out.filter(part => part.set != set)
  @left_out = Set.of(left_out.map(part => if part.set > set {
    Part { ..part, set: part.set - 1 }
  } else {
    part
  }))
}

fn Watch.line_up(edit self, lineup: Lineup) {
  offer = @insist(:line_up(lineup)) else return
  (before, set) = (copy @show.day.plan, lineup.set)
  expect_lined_up(before, offer.day.plan, lineup, @show.playing_set())
  @show = offer

  // What's left out stays out, and goes wherever its player does.
  @left_out = Set.of(before.left_out.filter(part => part.set != set or part.spot == :guest))
  for member in lineup.members {
    spot = member.was_at else continue
    for source in member.sources {
      if before.left_out.has(Part { set, spot, source }) {
        @left_out.add(Part { set, spot: member.spot, source })
      }
    }
  }
}

fn Watch.choose(edit self, slot: Slot, option: Int) {
  choice = nth(slot.options(@show.day.plan), option) else panic("every slot has options")
  _ = expect_smallest_swap(@show, choice)
  @ask(:choose(choice))
}

fn Watch.ask(edit self, repair: Repair) {
  match expect_honest_answer(@show, repair) {
    :ready(repaired) => {
      expect_left_alone(@show.day.plan, repaired.day.plan, repair)
      expect_no_needless_change(@show.day.plan, repaired.day.plan, repair)
      if @present.is_playing() {
        expect_playing_band_left_alone(@show.day.plan, repaired.day.plan, repair)
      }

      expect_granted(repair, repaired.day.plan, @show.playing_set())
      @witness(repair)
      @show = repaired
    }
    :locked(subjects) => {
      // Lifting just the locks that were named has to be enough, unless they were only on inputs
      // that she's leaving out, and there are more of those to pick.
      @show.set_locks(subjects, false)
      is_leaving_out = repair is :mark_dead(_, named)
        and subjects.all(
          subject => subject is :input(at) and named.has(@show.day.plan.inputs[at].part())
        )
      next = answer(@show, :repair(repair))
      expect next is :ready(_) or (is_leaving_out and next is :leave_out(_, _, _))
    }
    :refused(:playing(set)) => expect set == @played.size and @present.is_playing()
    :refused(:kit_misfit(_)) => expect repair is :lock_drums(_)
    :leave_out(set, socket, named) => {
      expect repair == :mark_dead(socket, named)
      parts = @show.day.plan.inputs.map(input => input.part())
      part = nth(parts.filter(other => other.set == set and not named.has(other)), socket)
      @ask(
        :mark_dead(
          socket,
          needed_out(@show, socket, named + [part else panic("an empty band fits")]),
        )
      )
    }
    :refused(:no_way) => expect repair is not :mark_working(_) | :mark_dead(_, _)
  }
}

// Notes what a repair that's about to be accepted says about the stage.
fn Watch.witness(edit self, repair: Repair) {
  match repair {
    :choose(:rigging(at, is_rigged)) => {
      was = @show.day.plan.inputs[at]
      is_her_word = was.set == @played.size and was.is_rigged != is_rigged
      if is_her_word and @present.start.lying.has(was.gear) {
        @present.start.lying[was.gear] = if is_rigged { :backstage } else { :gear_case }
      }
    }
    :mark_dead(socket, named) => {
      @dead.add(socket)
      for part in named { @left_out.add(part) }
    }
    :mark_working(socket) => _ = @dead.swap_remove(socket)
    :put_back(part) => _ = @left_out.swap_remove(part)
    :remove_fiddler(set) => _ = @left_out.swap_remove(Part { set, spot: :guest, source: :fiddle })
    :choose(_) | :lock_drums(_) | :add_fiddler(_) | :save_time(_) => {}
  }
}
