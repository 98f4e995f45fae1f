// The largest day that she can enter, on a tablet either way up.
import json
import test_tabs { BrowserTab, css, open_tab, wait }
import ./helpers { add_fiddler, click_all, tick_next }
import ../rules/bands { Band }
import ../rules/day { Day }
import ../rules/lineup { Lineup, Member }
import ../rules/patch { Plug }
import ../rules/plan { Plan }
import ../rules/requests/lining_up { line_up }
import ../rules/show { Show }
import ../rules/stage { sockets }

with test_tabs

const fours: List<List<Source>> = [
  [:keys, :trumpet, :bass, :vocal],
  [:fiddle, :sax, :congas, :vocal],
  [:tuba, :banjo, :guitar_amp, :vocal],
]

// Every name has thirty letters. Three players have four inputs, which move round at each
// changeover.
fn largest_show() -> Show {
  names: List<Text> = [
    "W".repeat(30),
    "Maria de los Angeles Quinteros",
    "Llanfairpwllgwyngyllgogerychwy",
  ]
  bands = List.filled_by(8, set => Band {
    name: names[set % 3],
    starts: 360 + set * 180,
    ends: 360 + set * 180 + if set % 2 == 0 { 175 } else { 45 },
  })

  var show = Show(Day.of(Plan { bands }) else panic("they're in order"))
  spots = [Spot.front_left, :front_center, :front_right, :back_right, :back_left]
  for set in copy show.day.plan.sets() {
    var members = List.filled_by(5, at => Member {
      name: names[at % 3],
      spot: spots[(at + set) % 5],
      sources: copy fours.get(at) else [],
    })

    members.push(Member { name: names[0], spot: :riser, sources: [:kick, :overhead] })
    show = line_up(show, Lineup { set, members }) else panic("they fit")
  }

  show.finish(0)
  show
}

fn open_largest(width: Int, height: Int) -> BrowserTab {
  tab = open_tab("/")
  tab.resize(width, height)
  tab.store(:unsent, "show", json.encode(largest_show()))
  tab.reload()
  add_fiddler(tab)
  tab
}

// Returns the first two of these that overlap by more than a pixel.
fn overlap_among(tab: BrowserTab, selector: Str) -> (Int, Int)? {
  boxes = List.filled_by(
    tab.count(css(selector)),
    at => tab.bounding_box(css(":is(nav, svg) > :nth-child({at + 1} of {selector})")),
  )
  for at, a in boxes {
    for other, b in boxes[..at] {
      across = min(a.x + a.width, b.x + b.width) - max(a.x, b.x)
      down = min(a.y + a.height, b.y + b.height) - max(a.y, b.y)
      if across > 1.0 and down > 1.0 { return (other, at) }
    }
  }

  none
}

test "eight bands, long names and four inputs a player fit a tablet, with nothing overlapping" {
  set_time_limit(240s)
  (width, height) = each((1024, 768), (768, 1024))
  tab = open_largest(width, height)
  expect not tab.overflows_horizontally(css("nav")) and overlap_among(tab, ".set") is none
  for set in 0..8 { expect not tab.overflows_horizontally(css("#set-{set}")) }
  for _ in 0..3 {
    expect overlap_among(tab, "g.name, g.instrument") is none
    tick_next(tab, 2)
    wait(1s)
  }

  for screen in ["Cards", "Patch", "Sockets", "Gear", "Bands"] {
    tab.click(screen)
    expect not tab.overflows_horizontally(css("html"))
  }

  click_all(tab, [css("#lineup-2"), "Remove player 1", "Preview"])
  for dialog in [".entry-form", ".preview"] { expect not tab.overflows_horizontally(css(dialog)) }
}

test "the most cables that a changeover puts on one spot are apart, and on the stage" {
  for spot in Spot.all.filter(spot => spot != :guest) {
    for count in 1..=8 {
      cables = sockets[..count].map(socket => Cable {
        plug: Plug { gear: :sm58_a, socket, source: :vocal, spot },
        fate: :moves,
      })

      radius = if is_crowded(spot, cables) { 18 } else { 22 }
      ends = cables.map(cable => cable_end(cable, cables))
      for at, (x, y) in ends {
        expect radius <= x <= 640 - radius
        expect ends[..at].all(((a, b)) => max((a - x).abs(), (b - y).abs()) >= 2 * radius)
      }
    }
  }
}
