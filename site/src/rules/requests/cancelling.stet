// Takes a band out of the running order. There's only one way to do that, so there's no search.
import ./answers { Answer, liftable_locks }
import ../bands { SetIndex }
import ../show { Show }

pub fn answer_cancelling(show: Show, set: SetIndex) -> Answer {
  if show.without_band(set) is some(offer) { return :ready(offer) }
  if show.bar_to_cancelling(set) is not none { return :refused(:no_way) }

  plan = show.day.plan
  :locked(
    liftable_locks(plan).filter(
      lock => plan.set_of(lock) == set
        or (lock is :input(at) and show.loses_rigging(plan.inputs[at], set))
    )
  )
}
