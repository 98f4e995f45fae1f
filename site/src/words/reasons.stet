// How a clash explains itself: in a few words on a button, or in a sentence.
import ./names { input_name, socket_name }
import ../rules/clashes { Clash }
import ../rules/patch { Plug }
import ../rules/plan { Input, Plan }
import ../rules/show { Show }

// In both, `plan` has the choice that was tried.
pub fn brief_reason(show: Show, plan: Plan, clash: Clash) -> Text {
  match clash {
    :unsuitable(_) => "The wrong kind"
    :no_neighbor(_) => "No neighbor for stereo"
    :no_power(at) => "No 48V on {plan.inputs[at].socket}"
    :dead_socket(_, socket) => "{socket} is dead"
    :socket_taken(_, other) => input_name(plan, plan.inputs[other])
    :gear_taken(_, other) =>
      "{on_or_will_be(show, plan.inputs[other])} {input_name(plan, plan.inputs[other])}"
    :gear_backstage(at, rigged) if show.has_rigged(plan.inputs[at].gear, plan.inputs[at].set) =>
      "Backstage for {band_of(plan, rigged)}"
    :gear_backstage(_, rigged) => "Will be rigged for {band_of(plan, rigged)}"
    :gear_on_stage(_, playing) =>
      "{on_or_will_be(show, plan.inputs[playing])} stage with {band_of(plan, playing)}"
    :out_of_earshot(_) => "Too far away"
    :two_singers(_, other) => "{plan.players[other].name} sings on it"
  }
}

pub fn full_reason(show: Show, plan: Plan, clash: Clash) -> Text {
  (inputs, players) = (plan.inputs[..], plan.players[..])
  match clash {
    :unsuitable(at) => "{inputs[at].gear.label} doesn’t suit {input_name(plan, inputs[at])}."
    :no_neighbor(at) =>
      "Stereo needs two sockets side by side, and {inputs[at].socket} is the last of its bank."
    :no_power(at) =>
      "{inputs[at].gear.label} needs 48V power, which socket {inputs[at].socket} doesn’t supply."
    :dead_socket(_, socket) => "Socket {socket} is marked dead."
    :socket_taken(_, other) => "The cable for {input_name(plan, inputs[other])} {if is_plugged_in(show, inputs[other]) { "is" } else { "will be" }} in {socket_name(inputs[other])}."
    :gear_taken(_, other) => "{inputs[other].gear.label} {if is_plugged_in(show, inputs[other]) { "is already" } else { "will be" }} on {input_name(plan, inputs[other])}."
    :gear_backstage(at, rigged) if show.has_rigged(inputs[at].gear, inputs[at].set) => "{inputs[rigged].gear.label} is backstage during this set, being rigged for {input_name(plan, inputs[rigged])} in {band_of(plan, rigged)}."
    :gear_backstage(_, rigged) => "{inputs[rigged].gear.label} will be rigged during this set, for {input_name(plan, inputs[rigged])} in {band_of(plan, rigged)}."
    :gear_on_stage(_, playing) => "{inputs[playing].gear.label} can’t be rigged backstage while it’s on {input_name(plan, inputs[playing])} in {band_of(plan, playing)}."
    :out_of_earshot(at) =>
      "The {players[at].mix.wedge.lower_ascii()} can’t be heard from the {players[at].spot.label}."
    :two_singers(_, other) => "{players[other].name} sings on {players[other].mix.label}, and two singers can’t share a mix."
  }
}

fn is_plugged_in(show: Show, input: Input) -> Bool {
  show.present_set() == input.set and show.present.progress.stage.plugs.has(Plug.of(input))
}

fn on_or_will_be(show: Show, input: Input) -> Text {
  if is_plugged_in(show, input) { "On" } else { "Will be on" }
}

fn band_of(plan: Plan, at: Size) -> Text { plan.bands[plan.inputs[at].set].name }
