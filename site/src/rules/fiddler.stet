// A fiddler who turns up and sits in with a band, on the guest spot.
import ./bands { SetIndex }
import ./gear { Gear, gear_for }
import ./plan { Input, Plan, Player }
import ./ranking { quickest }
import ./room { is_short }
import ./search { mend }
import ./show { Show }
import ./stage { Socket, sockets }

pub const fiddler_name = "Bridie"

pub fn has_fiddler(plan: Plan, set: SetIndex) -> Bool { plan.name_at(set, :guest) is not none }

// Her own gear and socket don't count as changes, so the search starts from every pair of them.
pub fn add_fiddler(show: Show, set: SetIndex) -> Show? {
  plan = show.day.plan
  if has_fiddler(plan, set) or is_short(plan, set, others: [:fiddle]) { return none }
  starts = gear_for(:fiddle)
    .flat_map(gear => sockets.map(socket => with_fiddler(copy plan, set, gear, socket)))
  at = plan.inputs.size
  quickest(show, mend(show, starts, :input(at), [:gear(at), :socket(at)]), news: :guest_came(set))
}

fn with_fiddler(take plan: Plan, set: SetIndex, gear: Gear, socket: Socket) -> Plan {
  // She doesn't sing, so she can share the nearest wedge with anyone.
  plan.players.push(Player { set, spot: :guest, name: fiddler_name, mix: :right })
  plan.inputs.push(Input { set, spot: :guest, source: :fiddle, gear, socket })
  plan
}

pub fn remove_fiddler(show: Show, set: SetIndex) -> Show? {
  show.revised(show.day.plan.without_guest(set), news: :guest_left(set))
}
