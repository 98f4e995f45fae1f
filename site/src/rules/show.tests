import json
import ./helpers {
  input_at, opening_show, player_at, sets, show_before, show_playing, tick_next, tick_the_rest,
}

test "only the brass band runs late, until its set is finished" {
  var show = opening_show()
  expect sets.map(set => show.seconds(set)) == [720, 480, 365, 700, 495, 420]
  expect show.cost() == Cost { seconds_late: 100, seconds: 480 + 365 + 700 + 495 + 420 }
  for set in sets[1..4] { show.finish(set) }
  expect show.cost() == Cost { seconds_late: 0, seconds: 495 + 420 }
}

test "cards are ticked once each, in her order, and only the last can be taken back" {
  var show = opening_show()
  cards = show.cards_left(1)
  for at in [1, 0, 0, 1] { show.tick(cards[at]) }
  expect show.present.progress.done == [cards[1], cards[0]] and show.cards_left(1) == cards[2..]
  for at in [1, 0, 0] { show.untick(cards[at]) }
  expect show.present.progress.done == [cards[1]] and show.cards_left(1) == cards[..1] + cards[2..]
}

test "a card can't be ticked until its socket is free" {
  var show = opening_show()
  cards = show.cards_left(1)

  // The acoustic guitar goes to socket 6, which the first card frees.
  expect cards.filter(card => not show.can_tick(card)) == [cards[3]]
  show.tick(cards[3])
  expect show == opening_show()
  for at in [0, 3] { show.tick(cards[at]) }
  expect show.present.progress.done == [cards[0], cards[3]]
}

test "a later set's card can't be ticked, though nothing is in its way" {
  var show = opening_show()
  card = show.cards_left(2).first_where(it => it is :turn(:left, _)) else panic("Ines needs it")
  show.tick(card)
  expect show == opening_show()
}

test "a change of plan halfway leaves the done cards, and starts from where the cables are" {
  var show = opening_show()
  tick_next(edit show, 11)
  at = input_at(show.day.plan, "Ansel", :vocal)
  changed = show.with_choice(:socket(at, 16)) else panic("socket 16 is free")
  expect changed.cards_left(1) is [:move(from, to)] and (from.socket, to.socket) == (15, 16)
  expect changed.seconds(1) == 480 + 20
}

test "a set is finished once, and reopening it remembers the cables that have been moved" {
  var show = opening_show()
  tick_next(edit show, 1)
  expect not show.reopen(1) and show.reopen(0)
  expect show.cards_left(0) is [:plug_in(plug)] and plug.source == :banjo
  show.finish(0)
  show.finish(0)
  past = show.past.map(finished => FinishedSet { ..finished, account: none })
  expect Show { ..show, past } == opening_show() and show.steps(0).size == 1
}

test "reopening a set remembers where its gear has been put" {
  var show = show_before(4)
  tick_the_rest(edit show)
  expect show.reopen(3)

  // The trumpet's mic had been rigged backstage, but the next band's cards put it in the case.
  fetch = show.steps(3).first_where(step => step.card is :plug_in(plug) and plug.gear == :clip_b)
  expect fetch?.place == :gear_case
}

test "one early finish after another is taken back, and a tick that was taken back is no bar" {
  var show = opening_show()
  tick_next(edit show, 2)
  before = copy show
  for set in sets[1..3] { show.finish(set) }
  card = copy show.cards_left(3)[0]
  show.tick(card)
  show.untick(card)
  expect show.reopen(2) and show.reopen(1) and show == before
}

test "an early finish stands once a later set's cards have changed the stage, ticked or not" {
  var show = opening_show()
  show.finish(1)
  tick_the_rest(edit show)
  show.finish(2)
  stage = copy show.present.progress.stage
  expect show.reopen(2) and show.present.progress.done == [] and show.reopen(1)
  expect show.present.progress == Progress(stage)
}

test "a set that was playing when it was finished early plays on when it's reopened" {
  at = input_at(opening_show().day.plan, "Ansel", :vocal)
  before = show_playing(1).with_choice(:socket(at, 16)) else panic("socket 16 is free")
  var show = copy before
  show.finish(1)
  show = json.try_decode<Show>(json.encode(show)) else panic("the save wasn't read")
  expect show.reopen(1) and show == before and show.playing_set() == 1
}

test "a proposal is refused if it touches a lock or a finished set" {
  var show = opening_show()
  (wren, ansel) =
    (input_at(show.day.plan, "Wren", :vocal), input_at(show.day.plan, "Ansel", :vocal))
  pip = player_at(show.day.plan, "Pip")
  expect accepts(show, plan => plan.inputs[ansel].gear = :sm58_c)
  expect accepts(show, plan => plan.players[pip].mix = :back_left)

  show.set_locks([:input(ansel), :player(pip)], true)
  expect not accepts(show, plan => plan.inputs[ansel].gear = :sm58_c)
  expect not accepts(show, plan => plan.inputs[ansel].is_locked = false)
  expect not accepts(show, plan => plan.players[pip].mix = :back_left)
  expect not accepts(show, plan => plan.inputs[wren].gear = :sm58_c)
  expect not accepts(show, plan => plan.finished = 0)
}

test "a proposal is refused if it calls gear rigged that was chosen too late" {
  show = opening_show()
  (keys, sax) = (input_at(show.day.plan, "Felix", :keys), input_at(show.day.plan, "Ines", :sax))
  expect not accepts(show, plan => plan.inputs[keys].gear = :stereo_di_b)
  expect accepts(show, plan => plan.inputs[sax].gear = :sm57_b)
}

test "a proposal is refused if it changes who's playing, or what" {
  show = opening_show()
  (amp, sol) = (input_at(show.day.plan, "Sol", :guitar_amp), player_at(show.day.plan, "Sol"))
  expect not accepts(show, plan => _ = plan.inputs.remove(amp))
  expect not accepts(show, plan => plan.inputs[amp].source = :trumpet)
  expect not accepts(show, plan => plan.players[sol].sings = false)
  expect not accepts(show, plan => plan.players[sol].name = "Saul")
  for news in [News.nothing, :guest_left(2)] {
    expect not accepts(show, plan => send_home(edit plan, sol), news: news)
  }
}

fn send_home(edit plan: Plan, at: Size) {
  player = plan.players.remove(at)
  plan.inputs.retain(input => not player.plays(input))
}

test "a guest comes or goes only with news of her, for that set" {
  show = opening_show()
  var plan = copy show.day.plan
  plan.players.push(Player { set: 2, spot: :guest, name: "Bridie", mix: :right })
  plan.inputs.push(Input { set: 2, spot: :guest, source: :fiddle, gear: :passive_di, socket: 16 })
  joined = show.revised(plan, news: :guest_came(2)) else panic("there's room")
  expect joined.revised(show.day.plan, news: :guest_left(2)) == show
  for news in [News.nothing, :guest_came(3), :guest_left(3)] {
    expect show.revised(plan, news: news) is none
    expect joined.revised(show.day.plan, news: news) is none
  }
}

test "a socket dies or works again only with news of that socket" {
  show = Show(Day.of(Plan { dead: [7] }) else panic("nobody is playing"))
  expect not accepts(show, plan => plan.dead = [])
  expect not accepts(show, plan => plan.dead = [], news: :socket_works(8))
  expect accepts(show, plan => plan.dead = [], news: :socket_works(7))
  expect not accepts(show, plan => plan.dead = [7, 8])
  expect not accepts(show, plan => plan.dead = [8], news: :socket_died(8, []))
  expect accepts(show, plan => plan.dead = [7, 8], news: :socket_died(8, []))
}

test "a proposal is refused if it changes a playing set without news of that set" {
  show = show_playing(1)
  plan = show.day.plan
  (ansel, ines, pip) =
    (input_at(plan, "Ansel", :vocal), input_at(plan, "Ines", :sax), player_at(plan, "Pip"))
  for (news, is_allowed) in [
    (News.chose_for(:input(ansel)), true), (News.guest_left(1), true),
    (News.chose_for(:input(ines)), false), (News.guest_left(2), false), (News.nothing, false),
  ] {
    expect accepts(show, next => next.inputs[ansel].socket = 16, news: news) == is_allowed
    expect accepts(show, next => next.players[pip].mix = :back_left, news: news) == is_allowed
    expect accepts(show, next => next.inputs[ansel].is_locked = true, news: news)
  }
}

test "an input is left out only if she has named it" {
  show = opening_show()
  plan = Plan { ..copy show.day.plan, dead: [16] }
  users = plan.inputs.filter(input => input.uses(16)).map(input => input.part())
  overhead = plan.inputs[input_at(plan, "Dag", :overhead)].part()
  news = News.socket_died(16, users)
  expect show.revised(plan.leaving_out(users + [overhead]), news: news) is none
  without = show.revised(plan.leaving_out(users), news: news) else panic("she named those")
  expect without.revised(show.day.plan, news: :socket_works(16)) is none
}

fn accepts(show: Show, change: fn(edit Plan), news: News = :nothing) -> Bool {
  var plan = show.day.plan
  change(edit plan)
  show.revised(plan, news: news) is not none
}

test "a show is saved halfway through a changeover" {
  var show = opening_show()
  tick_next(edit show, 9)
  expect json.try_decode<Show>(json.encode(show)) == show
}

test "a save isn't loaded if its trail is of other cards than those that are done" {
  var show = opening_show()
  tick_next(edit show, 1)
  saved = json.encode(show)
    .replace(json.encode(show.present.trail), json.encode(opening_show().present.trail))
  expect json.try_decode<Show>(saved) is none
}

test "a save with no past is loaded, and its finished sets stay as they are from then on" {
  var show = show_before(4)
  tick_next(edit show, 1)
  saved = json.encode(show).replace(`,"past":` + json.encode(show.stand_in().past), "")
  loaded = json.try_decode<Show>(saved) else panic("the save wasn't read")
  past = show.past.map(finished => FinishedSet { ..finished, day: Frozen.of(show.day) })
  expect loaded == Show { ..show, past }

  choice = Choice.gear(input_at(show.day.plan, "Beto", :accordion), :passive_di)
  var changed = loaded.revised(choice.applied_to(show.day.plan)) else panic("that box is free")
  expect changed.steps(3) == show.steps(3)
  changed.finish(4)
  expect changed.steps(3) == show.steps(3)
}

test "gear that was carried backstage goes back there when its card does, even in an older save" {
  var show = show_playing(1)
  (sax, amp) = (input_at(show.day.plan, "Ines", :sax), input_at(show.day.plan, "Mika", :guitar_amp))
  for choice in [Choice.gear(sax, :md421), :rigging(sax, false), :gear(amp, :md421)] {
    show = show.with_choice(choice) else panic("the mic is free")
  }

  tick_next(edit show, 2)
  older = json.encode(show).replace(`,"was_carried":[false,true]`, "")
  expect not older.contains("was_carried")
  saved = each(older, json.encode(show))
  var loaded = json.try_decode<Show>(saved) else panic("the save wasn't read")
  expect loaded.place_of(:md421) is none
  loaded.untick(copy loaded.present.progress.done[12])
  expect loaded.place_of(:md421) == :backstage
}
