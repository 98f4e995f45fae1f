import random
import ./dead_sockets { needed_out }
import ../day { Day, is_sound }
import ../drawn_days { cramped_day, tangled }
import ../gear { Gear, Source }
import ../helpers {
  changes, granted, input_at, opening_show, player_at, sets, show_before, slots_of, tick_the_rest,
}
import ../plan { Input, Player }
import ../room_model { expect_honest_answer }
import ../stage { sockets }
import ../swap_model { expect_no_needless_change }

test "an available choice changes nothing else" {
  show = opening_show()
  choice = Choice.socket(input_at(show.day.plan, "Ansel", :acoustic), 5)
  expect changes(show, granted(show, :repair(:choose(choice)))) == [choice]
}

test "a mic that needs power brings a change of socket with it, to the quickest one" {
  show = opening_show()
  ansel = input_at(show.day.plan, "Ansel", :vocal)

  // Sockets 5 and 14 are both free, but the mic is still in 14 from the band before.
  swapped = granted(show, :repair(:choose(:gear(ansel, :kms105))))
  expect changes(show, swapped) == [:gear(ansel, :kms105), :socket(ansel, 14)]
}

test "gear is freed from backstage by rigging something else for the next band" {
  show = opening_show()
  (amp, congas) =
    (input_at(show.day.plan, "Sol", :guitar_amp), input_at(show.day.plan, "Zuri", :congas))
  swapped = granted(show, :repair(:choose(:gear(amp, :sm57_c))))
  expect changes(show, swapped).map(choice => choice.slot().subject())
    == [:input(amp), :input(congas)]
}

test "unticking the rigging of gear that's chosen late isn't counted as a change" {
  show = show_before(3)
  (snare, congas) =
    (input_at(show.day.plan, "Remy", :snare), input_at(show.day.plan, "Zuri", :congas))

  // The two just trade mics, though the snare's was on the stage and so can't have been rigged.
  expect changes(show, granted(show, :repair(:choose(:gear(snare, :sm57_c)))))
    == [:gear(snare, :sm57_c), :gear(congas, :sm57_a), :rigging(congas, false)]
}

test "a lock that's in the way is named, and other locks aren't" {
  var show = opening_show()
  (sol, booker) = (player_at(show.day.plan, "Sol"), player_at(show.day.plan, "Booker"))
  repair = Repair.choose(:mix(sol, :back_right))
  expect changes(show, granted(show, :repair(repair)))
    == [:mix(booker, :right), :mix(sol, :back_right)]

  show.set_locks([:player(booker), :input(20)], true)
  expect answer_repair(show, repair) == :locked([:player(booker)])
}

fn is_granted_without(take show: Show, locks: [Subject], repair: Repair) -> Bool {
  show.set_locks(locks, false)
  answer_repair(show, repair) is :ready(_)
}

test "lifting the locks that are named is enough, and none of them could be kept" (seed: u32) {
  set_time_limit(300s)
  var rng = random.new(seed), show = opening_show()
  set = sets[1 + rng.below(5)]
  has_guest = rng.below(2) == 0
  if has_guest { show = granted(show, :repair(:add_fiddler(set))) }
  show.set_locks(show.day.plan.subjects().filter(_ => rng.below(3) > 0), true)
  for played in sets[1..1 + rng.below(set)] { show.finish(played) }

  plan = show.day.plan
  slots = slots_of(plan).filter(slot => plan.set_of(slot.subject()) == set)
  choices = slots.flat_map(slot => slot.options(plan))
  repairs: List<Repair> = [
    :choose(choices[rng.below(choices.size)]),
    :mark_dead(sockets[rng.below(sockets.size)], []),
    :lock_drums(set),
    :save_time(set),
    if has_guest { :remove_fiddler(set) } else { :add_fiddler(set) },
  ]
  for repair in repairs {
    :locked(named) = answer_repair(show, repair) else continue
    expect is_granted_without(show, named, repair)
    for kept in named {
      expect not is_granted_without(show, named.filter(lock => lock != kept), repair)
    }
  }
}

test "locking the drums doesn't take away rigging that could stay" {
  var show = opening_show()
  (kick, tuba) =
    (input_at(show.day.plan, "Cleve", :kick), input_at(show.day.plan, "Big Lou", :tuba))
  show = granted(show, :repair(:choose(:gear(kick, :d112))))
  show = granted(show, :repair(:choose(:rigging(tuba, true))))
  show = granted(show, :repair(:lock_drums(1)))
  input = show.day.plan.inputs[tuba]
  expect (input.gear, input.socket, input.is_rigged) == (Gear.d112, 4, true)
  expect show.seconds(3) == 9 * 60 + 20
}

test "no repair of a tangled day has a change that could be taken back" (seed: u32) {
  set_time_limit(300s)
  var rng = random.new(seed)
  show = tangled(opening_show().day.plan, edit rng)
  for repair in [
    Repair.lock_drums(sets[1 + rng.below(5)]),
    :mark_dead(sockets[rng.below(16)], []),
  ] {
    :ready(repaired) = answer_repair(show, repair) else continue
    expect_no_needless_change(show.day.plan, repaired.day.plan, repair)
  }
}

test "gear can't be taken from a playing band to be rigged, and the refusal names them" {
  // The first band has both stereo boxes, and the second needs one.
  var plan = Plan {}
  for (set, source, gear, socket) in [
    (sets[0], Source.keys, Gear.stereo_di_a, sockets[0]),
    (sets[0], Source.synth, Gear.stereo_di_b, sockets[2]),
    (sets[1], Source.keys, Gear.stereo_di_a, sockets[0]),
  ] {
    plan.inputs.push(Input { set, spot: :riser, source, gear, socket })
  }

  plan.players = sets[..2].map(set => Player { set, spot: :riser, name: "Bo", mix: :back_left })
  var show = Show(Day.of(plan) else panic("nothing is rigged"))
  tick_the_rest(edit show)
  expect answer_repair(show, :choose(:rigging(2, true))) == :refused(:playing(0))
  expect answer_repair(show, :choose(:socket(2, 8))) == :refused(:no_way)
}

// Marks a socket dead, lifting the locks that are named and leaving out inputs at random.
fn insist(take show: Show, socket: Socket, edit rng: random.Rng) -> Show {
  var named = List<Part>()
  loop {
    plan = copy show.day.plan
    repair = Repair.mark_dead(socket, copy named)
    match expect_honest_answer(show, repair) {
      :ready(repaired) => {
        after = repaired.day.plan
        expect after.dead.has(socket) and after.players == plan.players
        expect Set.of(after.left_out) == Set.of(plan.left_out + named)
        expect after.inputs.size == plan.inputs.size - named.size
        expect_no_needless_change(plan, after, repair)
        return repaired
      }
      :locked(locks) => {
        expect not locks.is_empty()
        show.set_locks(locks, false)
      }
      :leave_out(set, _, _) => {
        parts = plan.inputs
          .map(input => input.part())
          .filter(part => part.set == set and not named.has(part))
        expect plan.input_on(set, socket) is some(user) and parts.has(user.part())
        named = needed_out(show, socket, named + [parts[rng.below(parts.size)]])
      }
      :refused(_) => panic("a dead socket was refused")
    }
  }
}

test "every socket can die, in any order, and only what she names is left out" {
  set_time_limit(300s)

  // Each order takes some sixty repairs, so only a few are drawn.
  var rng = random.new(each(0..6))
  var show = tangled(opening_show().day.plan, edit rng), order = copy sockets
  rng.shuffle(edit order)
  tick_the_rest(edit show)
  show.set_locks(show.day.plan.subjects().filter(_ => rng.below(4) == 0), true)
  for socket in order { show = insist(show, socket, edit rng) }
  expect show.day.plan.inputs.all(input => input.set == 0)
}

test "a band is said not to fit just when no patch holds it" {
  set_time_limit(300s)

  // Few of these days need a repair of more than four changes, so it takes many.
  var rng = random.new(each(0..300))
  show = cramped_day(edit rng)
  plan = show.day.plan
  repairs = sockets.map(socket => Repair.mark_dead(socket, []))
    + plan.sets().map(set => Repair.add_fiddler(set))
    + plan.left_out.map(part => Repair.put_back(part))
    + plan.sets().map(set => Repair.lock_drums(set))
  for repair in repairs {
    :ready(repaired) = expect_honest_answer(show, repair) else continue

    // However long it is, a repair moves no gear but what's to be rigged behind a playing set.
    for gear in Gear.all {
      is_rigging = show.playing_set() is not none and repaired.day.plan.rigs(gear, 1)
      expect is_rigging or repaired.place_of(gear) == show.place_of(gear)
    }
  }
}

test "no swap can bridge the banks, or change a finished set" {
  show = opening_show()
  expect answer_repair(show, :choose(:socket(input_at(show.day.plan, "Felix", :keys), 8)))
    == :refused(:no_way)
  expect answer_repair(show, :choose(:socket(input_at(show.day.plan, "Josie", :vocal), 16)))
    == :refused(:no_way)
}

test "gear that a finished band had on stage can't have been rigged" {
  show = opening_show()
  expect answer_repair(show, :choose(:rigging(input_at(show.day.plan, "Noor", :bass), true)))
    == :refused(:no_way)
}

// This knows nothing of clashes. It tries every combination of changes, and asks the rules.
fn can_be_mended(edit plan: Plan, slots: [Slot], changes_left: Int) -> Bool {
  if is_sound(plan) { return true }
  if changes_left == 0 { return false }
  for at, slot in slots {
    way_back = slot.way_back_to(plan)
    for option in slot.options(plan) {
      option.apply(edit plan)
      if can_be_mended(edit plan, slots[at + 1..], changes_left - 1) { return true }
      for previous in way_back { previous.apply(edit plan) }
    }
  }

  false
}

test "no choice for the most crowded band has a smaller swap than the one offered" {
  set_time_limit(120s)
  var show = opening_show()
  for set in sets[1..4] { show.finish(set) }
  plan = show.day.plan
  last = plan.inputs_where(input => input.set == 5)
  own = last.flat_map(at => [Slot.gear(at), :socket(at), :rigging(at)])
  nearby = own + plan.inputs_where(input => input.set == 4).map(at => Slot.gear(at))

  var sizes = Set<Int>()
  for choice in own.flat_map(slot => slot.options(plan)) {
    // Trying every three changes would take too long, so a larger swap is only compared with two.
    size = match answer_repair(show, :choose(choice)) {
      :ready(swapped) => min(3, changes(show, swapped).count(change => change != choice))
      else => 3
    }

    sizes.add(size)
    var chosen = choice.applied_to(plan)
    others = nearby.filter(slot => slot != choice.slot())
    expect size == 0 or not can_be_mended(edit chosen, others, size - 1)
  }

  expect sizes == Set.of([0, 1, 2, 3])
}
