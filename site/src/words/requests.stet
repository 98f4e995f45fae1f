// The words round a preview.
import ./faults { what_ran_out }
import ./names { choice_name, part_name, subject_name }
import ./reasons { full_reason }
import ../rules/bands { SetIndex }
import ../rules/choice { Choice }
import ../rules/clashes { clashes_with }
import ../rules/gear { Source }
import ../rules/plan { Plan }
import ../rules/requests/answers { Refusal }
import ../rules/requests/drums { kit_of }
import ../rules/requests/fiddler { fiddler_name }
import ../rules/requests/request { Request }
import ../rules/search/short_swaps { most_changes }
import ../rules/show { Bar, Show }
import ../rules/stage { sockets }

pub data Wording {
  title: Text,
  explanation: Text,
  heading: Text,
  accept: Text,
  decline: Text = "Leave it as it is",
}

pub fn wording(show: Show, request: Request) -> Wording {
  plan = show.day.plan
  match request {
    :repair(:choose(choice)) => swap_wording(show, choice)
    :repair(:mark_dead(socket, _)) => Wording {
      title: "Socket {socket} is dead",
      explanation: "Every set that isn’t finished has to do without it.",
      heading: "The repair",
      accept: "Mark it dead",
    }
    :repair(:mark_working(socket)) => Wording {
      title: "Socket {socket} works again",
      explanation: "It can be chosen from now on.",
      heading: "What changes",
      accept: "Mark it working",
    }
    :repair(:put_back(part)) => Wording {
      title: "{part_name(plan, part)} comes back",
      explanation: "It was left out of the patch for {plan.bands[part.set].name} when a socket died.",
      heading: "How it fits in",
      accept: "Put it back",
    }
    :repair(:lock_drums(model)) => Wording {
      title: "Lock the drums for the day",
      explanation: kit_explanation(plan, model)
        + if show.playing_set() is some(playing) {
          " {plan.bands[playing].name} are playing, so theirs are locked as they are."
        } else {
          ""
        },
      heading: "What changes",
      accept: "Lock them",
    }
    :repair(:add_fiddler(set)) => Wording {
      title: "A fiddler joins {plan.bands[set].name}",
      explanation: "{fiddler_name} has turned up with her fiddle, and will stand on the guest spot.",
      heading: "How she fits in",
      accept: "Add her",
    }
    :repair(:remove_fiddler(set)) => Wording {
      title: "The fiddler leaves {plan.bands[set].name}",
      explanation: "Anyone who moved to make room for {fiddler_name} stays where they are now.",
      heading: "What changes",
      accept: "Remove her",
    }
    :repair(:save_time(set)) => Wording {
      title: "Save time before {plan.bands[set].name}",
      explanation: "This looks for gear that’s plugged in already, and that this band could use as it is.",
      heading: "A quicker patch",
      accept: "Use this patch",
    }
    :line_up(lineup) => Wording {
      title: "A new lineup for {plan.bands[lineup.set].name}",
      explanation: "New inputs get gear and sockets, and new players get mixes, by the smallest swap.",
      heading: "What changes",
      accept: "Use this lineup",
      decline: "Back to the form",
    }
    :cancel(set) => Wording {
      title: "Cancel {plan.bands[set].name}",
      explanation: "They leave the running order, and the other bands keep their times.",
      heading: "What changes",
      accept: "Cancel the band",
    }
  }
}

fn kit_explanation(plan: Plan, model: SetIndex) -> Text {
  band = plan.bands[model].name
  if kit_of(plan, model).is_empty() {
    return "{band} have no drums, so every drummer to come keeps their own mics and sockets, and no repair will move them."
  }

  "Every drummer to come gets the mics and sockets that {band} have, and no repair will move them."
}

fn swap_wording(show: Show, choice: Choice) -> Wording {
  plan = show.day.plan
  tried = choice.applied_to(plan)
  Wording {
    title: "{choice_name(choice)} for {subject_name(plan, choice.slot().subject())}",
    explanation: clashes_with(plan, choice).map(clash => full_reason(show, tried, clash)).join(" "),
    heading: "The smallest swap that frees it",
    accept: "Make the swap",
  }
}

pub fn refusal_text(show: Show, request: Request, refusal: Refusal) -> Text {
  bands = show.day.plan.bands[..]
  match refusal {
    :playing(set) =>
      "{bands[set].name} are playing, and no way was found that leaves their patch alone."
    :kit_misfit(set) => "{bands[set].name} don’t fit round this kit."
    :no_way => why_no_way(show, request)
  }
}

fn why_no_way(show: Show, request: Request) -> Text {
  plan = show.day.plan
  match request {
    :repair(:choose(_)) => "No swap of up to {most_changes} other choices would free it."
    :repair(:put_back(part)) => no_room(plan, part.set, part.source)
    :repair(:add_fiddler(set)) => no_room(plan, set, :fiddle)
    :repair(:save_time(_)) => "Nothing quicker was found for this changeover."
    :repair(:mark_dead(_, _) | :mark_working(_) | :lock_drums(_) | :remove_fiddler(_)) =>
      "That can’t be done."
    :line_up(lineup) => what_ran_out(plan, lineup)
    :cancel(set) =>
      "{plan.bands[set].name} can’t be cancelled, as {bar_reason(show.bar_to_cancelling(set))}."
  }
}

table bar_reason(bar: Bar?) -> Str {
  some(:finished)  => "they’ve played"
  some(:playing)   => "they’re playing"
  some(:ticked)    => "one of their cards is ticked"
  some(:only_band) => "they’re the only band"
  none             => "a lock is in the way"
}

fn no_room(plan: Plan, set: SetIndex, source: Source) -> Text {
  if plan.is_full(set) {
    working = sockets.count(socket => not plan.dead.has(socket))
    return "There’s no room. {plan.bands[set].name} already need all {working} working sockets."
  }

  if source.is_stereo() {
    return "There’s no room. No way was found to free two working sockets side by side."
  }

  "No repair was found that gives every input its gear, its sockets and its power."
}
