// Finds room for an input that was left out.
import ./gear { gear_for }
import ./plan { Input, Part }
import ./ranking { quickest }
import ./search { mend }
import ./show { Show }
import ./stage { sockets }

// Its own gear and socket don't count as changes, so the search starts from every pair of them.
pub fn put_back(show: Show, part: Part) -> Show? {
  plan = show.day.plan
  Part { set, spot, source } = part
  if plan.spare_sockets(set) < if source.is_stereo() { 2 } else { 1 } { return none }
  starts = gear_for(source).flat_map(gear => sockets.map(socket => plan.putting_back(Input {
    set,
    spot,
    source,
    gear,
    socket,
  })))

  at = plan.inputs.size
  quickest(show, mend(show, starts, :input(at), [:gear(at), :socket(at)]), news: :put_back(part))
}
