// The proofs follow a card's data, but the engineer follows its words, and so does this.
import random
import test_tabs { BrowserTab, css, open_tab }
import ../rules/stage { Mix }

with test_tabs

fn do_as_cards_say(tab: BrowserTab, edit muted: Set<Text>) {
  while tab.texts(css(".step.next h3")).first() is some(title) {
    for mix in Mix.all.filter(mix => title.ends_with(" the {mix.wedge.lower_ascii()}")) {
      expect title.starts_with("Unmute") == muted.has(mix.label)
      muted.swap_remove(mix.label)
      if title.starts_with("Mute") { muted.add(mix.label) }
    }

    tab.click("Done")
  }
}

fn pick_a_mix(tab: BrowserTab, edit rng: random.Rng) {
  nth_player = 1 + rng.below(tab.count(css(".player")))
  tab.click(css(".player:nth-of-type({nth_player}) .mix"))
  free = tab.texts(css(".tile:not(.unavailable) strong"))
  tab.click(css(".tile strong", text: free[rng.below(free.size)]))
}

test "doing as the cards say leaves just the wedges that nobody is on muted" {
  set_time_limit(120s)

  // A day takes seconds to play, so only a few are drawn.
  var rng = random.new(each(1, 2, 3))
  tab = open_tab("/")
  var muted = Set.of(tab.texts(css(".silent")))
  while tab.is_visible("Finish this set") {
    for _ in 0..3 {
      do_as_cards_say(tab, edit muted)
      tab.click("Patch")
      heard = tab.texts(css(".mix"))
      expect Mix.all.all(other => muted.has(other.label) != heard.has(other.label))
      pick_a_mix(tab, edit rng)
      tab.click("Cards")
    }

    do_as_cards_say(tab, edit muted)
    tab.click("Finish this set")
  }
}
