// Random days, in which anything that the engineer can do is followed by checking the brief's rules
// in the plainest way.
import json
import random
import ./deeds { Deed, band_change, box_failure, finish_or_reopen, mic_shuffle, second_thought }
import ./watch { Watch }
import ../show { Show }

fn play(deeds: [Deed]) {
  var watch = Watch.from_opening()
  for deed in deeds { watch.follow(deed) }
  expect json.try_decode<Show>(json.encode(watch.show)) == watch.show
}

test "the rules hold whatever happens during the day" (deeds: [Deed; 8]) {
  set_time_limit(120s)
  play(deeds)
}

// Generated days are too short to change the plan often in one changeover, or to reach the evening.
test "the rules hold through long days of second thoughts" (seed: u32) {
  set_time_limit(300s)
  var rng = random.new(seed)
  play(List.filled_by(40, _ => second_thought(edit rng)))
}

test "gear is where she left it through second thoughts while a set plays" (seed: u32) {
  set_time_limit(300s)
  var rng = random.new(seed)
  play([Deed.tick_all] + List.filled_by(80, _ => mic_shuffle(edit rng)))
}

test "the rules hold however often sets are finished and reopened" (seed: u32) {
  set_time_limit(300s)
  var rng = random.new(seed)
  play(List.filled_by(40, _ => finish_or_reopen(edit rng)))
}

test "the rules hold through days when the stage box keeps failing" {
  set_time_limit(300s)

  // Repairs of a full box are slow, so only a few days are drawn.
  var rng = random.new(each(0..20))
  play(List.filled_by(40, _ => box_failure(edit rng)))
}

test "the rules hold through days when the bands keep changing" (seed: u32) {
  set_time_limit(300s)
  var rng = random.new(seed), deeds = List<Deed>()
  if rng.below(3) == 0 { deeds.push(:change_bands(:new_day)) }
  play(deeds + List.filled_by(30, _ => band_change(edit rng)))
}
