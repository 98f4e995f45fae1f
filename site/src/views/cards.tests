// The proofs follow a card's data, but the engineer follows its words, and so does this.
import test_tabs { BrowserTab, css, open_tab }
import ../rules/stage { Mix }

with test_tabs

fn do_as_cards_say(tab: BrowserTab, edit muted: Set<Text>) {
  while tab.texts(css(".step.next h3")).first() is some(title) {
    for mix in Mix.all.filter(mix => title.ends_with(" the {mix.wedge.lower_ascii()}")) {
      expect title.starts_with("Unmute") == muted.has(mix.label)
      muted.swap_remove(mix.label)
      if title.starts_with("Mute") { muted.add(mix.label) }
    }

    tab.click("Done")
  }
}

fn try_mix(tab: BrowserTab, nth_player: u8, mix: Mix) {
  tab.click(css(".player:nth-of-type({1 + nth_player % tab.count(css(".player"))}) .mix"))
  is_free = tab.texts(css(".tile:not(.unavailable) strong")).has(mix.label)
  tab.click(if is_free { css(".tile strong", text: mix.label) } else { "Close" })
}

test "doing as the cards say leaves just the wedges that nobody is on muted" (
  second_thoughts: [[(u8, Mix); 2]; 5],
) {
  set_time_limit(300s)
  tab = open_tab("/")
  var muted = Set.of(tab.texts(css(".silent")))
  for changes in second_thoughts {
    for (nth_player, mix) in changes {
      do_as_cards_say(tab, edit muted)
      tab.click("Patch")
      heard = tab.texts(css(".mix"))
      expect Mix.all.all(other => muted.has(other.label) != heard.has(other.label))
      try_mix(tab, nth_player, mix)
      tab.click("Cards")
    }

    do_as_cards_say(tab, edit muted)
    tab.click("Finish this set")
  }
}
