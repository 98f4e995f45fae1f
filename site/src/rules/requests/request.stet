// Whatever she previews before she accepts it. Each kind of request is answered in a file of its
// own.
import ./answers { Answer }
import ./cancelling { answer_cancelling }
import ./lining_up { answer_lineup }
import ./repairs { Repair, answer_repair }
import ../bands { SetIndex }
import ../lineup { Lineup }
import ../plan { Plan }
import ../show { Show }

pub type Request = repair(Repair) | cancel(SetIndex) | line_up(Lineup)

pub fn answer(show: Show, request: Request) -> Answer {
  // What's previewed is just what she gets by accepting it.
  claim if result is :ready(offer) { request.granted(show, offer.day.plan) == offer }

  // She's only asked to lift locks that she can lift.
  claim if result is :locked(named) {
    every subject in named {
      show.day.plan.is_locked(subject) and show.day.plan.set_of(subject) >= show.day.plan.finished
    }
  }

  match request {
    :repair(repair) => answer_repair(show, repair)
    :cancel(set) => answer_cancelling(show, set)
    :line_up(lineup) => answer_lineup(show, lineup)
  }
}

// What she gets by accepting this plan. It's none if that would break a rule.
pub fn Request.granted(self, show: Show, proposal: Plan) -> Show? {
  match self {
    :repair(repair) => repair.granted(show, proposal)
    :cancel(set) => show.without_band(set)
    :line_up(lineup) => show.with_lineup(lineup, proposal)
  }
}

// Whether this may change a set's choices while it's playing.
pub fn Request.can_disturb(self, plan: Plan, set: SetIndex) -> Bool {
  match self {
    :repair(repair) => repair.news().can_disturb(plan, set)
    :cancel(_) => false
    :line_up(lineup) => lineup.set == set
  }
}

// The choices that outlast this request, as they were, but where their players are afterwards.
pub fn Request.carried(self, plan: Plan) -> Plan {
  match self {
    :repair(_) => plan
    :cancel(set) => plan.without_band(set)
    :line_up(lineup) => lineup.carried(plan)
  }
}
