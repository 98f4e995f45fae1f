// The things that the engineer chooses. Each names its input or player by position in the plan.
import ./gear { Gear, gear_for }
import ./plan { Plan, Subject }
import ./stage { Mix, Socket, sockets }

// Something that has to be chosen.
pub type Slot = gear(Size) | socket(Size) | rigging(Size) | mix(Size)

// A slot, and what's put in it.
pub type Choice = gear(Size, Gear) | socket(Size, Socket) | rigging(Size, Bool) | mix(Size, Mix)

pub fn Choice.slot(self) -> Slot {
  match self {
    :gear(at, _) => :gear(at)
    :socket(at, _) => :socket(at)
    :rigging(at, _) => :rigging(at)
    :mix(at, _) => :mix(at)
  }
}

pub fn Slot.subject(self) -> Subject {
  match self {
    :gear(at) | :socket(at) | :rigging(at) => :input(at)
    :mix(at) => :player(at)
  }
}

pub fn Slot.chosen_in(self, plan: Plan) -> Choice {
  match self {
    :gear(at) => :gear(at, plan.inputs[at].gear)
    :socket(at) => :socket(at, plan.inputs[at].socket)
    :rigging(at) => :rigging(at, plan.inputs[at].is_rigged)
    :mix(at) => :mix(at, plan.players[at].mix)
  }
}

// Everything that's offered for the slot, whether or not it's available.
pub fn Slot.options(self, plan: Plan) -> List<Choice> {
  match self {
    :gear(at) => gear_for(plan.inputs[at].source).map(gear => Choice.gear(at, gear))
    :socket(at) => sockets.map(socket => Choice.socket(at, socket))
    :rigging(at) => [:rigging(at, false), :rigging(at, true)]
    :mix(at) => Mix.all.map(mix => Choice.mix(at, mix))
  }
}

// The choices that would undo any change to this slot.
pub fn Slot.way_back_to(self, plan: Plan) -> List<Choice> {
  :gear(at) = self else return [@chosen_in(plan)]
  [@chosen_in(plan), Slot.rigging(at).chosen_in(plan)]
}

// Once the band before has finished, it's too late to rig anything else, so an input that's given
// other gear has to be set up in the gap.
pub fn Choice.apply(self, edit plan: Plan) {
  match self {
    :gear(at, gear) => {
      is_too_late = plan.inputs[at].set == plan.finished and plan.inputs[at].gear != gear
      if is_too_late { plan.inputs[at].is_rigged = false }
      plan.inputs[at].gear = gear
    }
    :socket(at, socket) => plan.inputs[at].socket = socket
    :rigging(at, is_rigged) => plan.inputs[at].is_rigged = is_rigged
    :mix(at, mix) => plan.players[at].mix = mix
  }
}

pub fn Choice.applied_to(self, take plan: Plan) -> Plan {
  @apply(edit plan)
  plan
}
