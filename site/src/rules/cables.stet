// The cables that a drawing of the stage shows, and what's happening to each.
import ./patch { Card, Patch, Plug }

pub table Fate | tone: Literal | label: Str {
  stays        | "stays"       | "In place"
  comes_out    | "comes-out"   | "Comes out"
  moves        | "moves"       | "Moves"
  goes_in      | "goes-in"     | "Goes in"
}

// A ghost isn't there yet. It shows where the next card will put a cable.
pub data Cable { plug: Plug, fate: Fate, is_next: Bool = false, is_ghost: Bool = false }

// The stage in the middle of a changeover, with the next card's cable picked out.
pub fn cables_under_way(stage: Patch, to: Patch, next: Card?) -> List<Cable> {
  var cables = stage.plugs.map(plug => {
    is_next = next is some(:unplug(picked) | :move(picked, _)) and picked == plug
    Cable { plug, fate: fate_of(plug, to, :comes_out), is_next }
  })

  if next is some(:move(_, plug)) { cables.push(ghost_of(plug, :moves)) }
  if next is some(:plug_in(plug)) { cables.push(ghost_of(plug, :goes_in)) }
  cables
}

// The stage at the end of a changeover, with how each cable got there.
pub fn cables_at_end(from: Patch, to: Patch) -> List<Cable> {
  to.plugs.map(plug => Cable { plug, fate: fate_of(plug, from, :goes_in) })
}

fn ghost_of(plug: Plug, fate: Fate) -> Cable { Cable { plug, fate, is_next: true, is_ghost: true } }

// Compares a plug with where its gear is in the patch on the other side of a changeover.
pub fn fate_of(plug: Plug, other: Patch, if_missing: Fate) -> Fate {
  counterpart = other.plug_for(plug.gear) else return if_missing
  if counterpart == plug { :stays } else { :moves }
}
