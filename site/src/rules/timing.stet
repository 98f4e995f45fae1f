// How long the cards take, for one engineer working at an unhurried pace.
import ./patch { Plug }
import ./trail { Place, Step }

// Getting one band off, getting the next on, and hearing each line once.
pub const line_check_seconds = 180

const unplug_seconds = 20
const repatch_seconds = 20
const carry_seconds = 40
const adjust_seconds = 15
const turn_seconds = 15

table plug_in_seconds(from: Place) -> Int {
  :gear_case => 60
  :set_aside => 40
  :backstage => 20
}

pub fn seconds_for(step: Step) -> Int {
  match step.card {
    :unplug(_) => unplug_seconds
    :plug_in(_) => plug_in_seconds(step.place else panic("gear comes from somewhere"))
    :move(from, to) => move_seconds(from, to)
    :turn(_, _) => turn_seconds
  }
}

fn move_seconds(from: Plug, to: Plug) -> Int {
  at_box = if from.socket != to.socket { repatch_seconds } else { 0 }
  on_stage = if from.spot != to.spot {
    carry_seconds
  } else if from.source != to.source {
    adjust_seconds
  } else {
    0
  }

  at_box + on_stage
}

pub fn total_seconds(steps: [Step]) -> Int { line_check_seconds + steps.sum(seconds_for) }
