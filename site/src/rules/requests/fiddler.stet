// A fiddler who turns up and sits in with a band, on the guest spot.
import ../bands { SetIndex }
import ../plan { Part, Plan, Player }
import ../search/band_repair { fit_in }
import ../search/ranking { quickest }
import ../show { Show }

pub const fiddler_name = "Bridie"

pub fn has_fiddler(plan: Plan, set: SetIndex) -> Bool { plan.name_at(set, :guest) is not none }

pub fn add_fiddler(show: Show, set: SetIndex) -> Show? {
  if has_fiddler(show.day.plan, set) { return none }
  var plan = copy show.day.plan

  // She doesn't sing, so she can share the nearest wedge with anyone.
  plan.players.push(Player { set, spot: :guest, name: fiddler_name, mix: :right })
  fiddle = Part { set, spot: :guest, source: :fiddle }
  quickest(show, fit_in(show, plan, fiddle), news: :guest_came(set))
}

pub fn remove_fiddler(show: Show, set: SetIndex) -> Show? {
  show.revised(show.day.plan.without_guest(set), news: :guest_left(set))
}
