// What each card says.
import ./names { listed, socket_numbers }
import ../rules/gear { Gear }
import ../rules/patch { Card, Patch, Plug }
import ../rules/plan { Names }
import ../rules/stage { Spot }
import ../rules/trail { Place, Step }

// The changeover began with `start` on the stage, and has the `earlier` cards before this one.
pub fn card_title(card: Card, start: Patch, earlier: [Card]) -> Text {
  match card {
    :unplug(plug) => "Unplug {plug.gear.label}"
    :move(from, to) if from.socket != to.socket => "Repatch {to.gear.label}"
    :move(from, to) if from.spot != to.spot => "Carry {to.gear.label}"
    :move(_, to) => "Hand over {to.gear.label}"
    :plug_in(plug) => "Plug in {plug.gear.label}"
    :turn(mix, toward) if toward.is_empty() => "Mute the {mix.wedge.lower_ascii()}"
    :turn(mix, _) if start.is_muted_after(earlier, mix) =>
      "Unmute and turn the {mix.wedge.lower_ascii()}"
    :turn(mix, _) => "Turn the {mix.wedge.lower_ascii()}"
  }
}

pub fn card_detail(step: Step, names: Names, is_later: Bool) -> Text {
  match step.card {
    :unplug(plug) =>
      "From the {plug.source.label.lower_ascii()}, {plug.spot.label}. {put_away(step.place)}"
    :move(from, to) => "{move_detail(from, to)}, for {user_of(names, to)}."
    :plug_in(plug) => "For {user_of(names, plug)}, {plug.spot.label}. {fetch(step.place, is_later)}"
    :turn(_, toward) if toward.is_empty() => "Nobody in this band is on it."
    :turn(_, toward) => "Toward {listed(toward.map(spot => listener(names, spot)))}."
  }
}

pub fn waiting_detail(in_the_way: [Plug]) -> Text {
  outs = in_the_way
    .sorted_by(plug => plug.socket)
    .map(plug => "{plug.gear.label} is out of {socket_numbers(plug.source, plug.socket)}")
  "Wait until {listed(outs)}."
}

pub fn stray_detail(gear: Gear, place: Place) -> Text {
  whereabouts = if place == :backstage { "backstage" } else { "set aside" }
  "{gear.label} is {whereabouts}, and isn’t needed now. Put it in the case."
}

fn move_detail(from: Plug, to: Plug) -> Text {
  at_box = if from.socket == to.socket { "Don’t unplug it. " } else { "" }
  if from.spot == to.spot { return "{at_box}It stays at {to.spot.label}" }
  "{at_box}Take it from {from.spot.label} to {to.spot.label}"
}

table put_away(place: Place?) -> Str {
  some(:backstage) => "Send it backstage to be rigged."
  some(:set_aside) => "Set it aside, as it goes back in soon."
  else             => "Put it in the case."
}

// A later changeover's gear may be somewhere else for now.
table fetch(place: Place?, is_later: Bool) -> Str {
  some(:backstage) | false => "It’s rigged and waiting backstage."
  some(:backstage) | true  => "It will be rigged and waiting backstage."
  some(:set_aside) | _     => "You unplugged it earlier."
  _                | false => "It’s in the case."
  _                | true  => "It will be in the case."
}

fn user_of(names: Names, plug: Plug) -> Text {
  source = plug.source.label.lower_ascii()
  if name_at(names, plug.spot) is some(name) { "{name}’s {source}" } else { "the {source}" }
}

fn listener(names: Names, spot: Spot) -> Text {
  if name_at(names, spot) is some(name) { "{name} ({spot.label})" } else { "the {spot.label}" }
}

fn name_at(names: Names, spot: Spot) -> Text? { names.first_where(entry => entry.0 == spot)?.1 }
