// Finds room for an input that was left out.
import ../plan { Part, Plan }
import ../search/band_repair { fit_in }
import ../search/ranking { quickest }
import ../show { Show }

pub fn put_back(show: Show, part: Part) -> Show? {
  plan = Plan { ..copy show.day.plan, left_out: show.day.plan.left_out.filter(it => it != part) }
  quickest(show, fit_in(show, plan, part), news: :put_back(part))
}
