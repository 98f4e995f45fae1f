// Finds room for an input that was left out.
import ./gear { gear_for }
import ./plan { Input, Part }
import ./ranking { quickest }
import ./room { is_short }
import ./search { mend }
import ./show { Show }
import ./stage { sockets }

// Its own gear and socket don't count as changes, so the search starts from every pair of them.
pub fn put_back(show: Show, part: Part) -> Show? {
  plan = show.day.plan
  Part { set, spot, source } = part
  if is_short(plan, set, others: [source]) { return none }
  inputs = gear_for(source)
    .flat_map(gear => sockets.map(socket => Input { set, spot, source, gear, socket }))
  starts = inputs.map(input => plan.putting_back(input))
  at = plan.inputs.size
  quickest(show, mend(show, starts, :input(at), [:gear(at), :socket(at)]), news: :put_back(part))
}
