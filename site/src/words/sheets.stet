// The whole day at a glance, with a column for each set and a row for each socket or piece of gear.
import fields
import ./names { input_name, socket_name }
import ../rules/bands { SetIndex, sets }
import ../rules/cables { fate_of }
import ../rules/day { Day }
import ../rules/gear { Gear }
import ../rules/patch { Plug }
import ../rules/plan { Input }
import ../rules/show { Show, patch_before }
import ../rules/stage { Socket, has_power, sockets }

pub data Cell { title: Text, detail: Text = "", tone: Literal = "idle" }
pub data Row { position: Int, name: Text, has_power: Bool }
pub Row is fields.Fields

pub fn socket_rows() -> List<Row> {
  sockets.map(socket => Row {
    position: socket - 1,
    name: "{socket}",
    has_power: has_power(socket),
  })
}

pub fn gear_rows() -> List<Row> {
  Gear.all.map(gear => Row { position: Int(gear), name: gear.label, has_power: gear.needs_power })
}

pub fn socket_cells(day: Day) -> List<List<Cell>> {
  sockets.map(socket => sets.map(set => socket_cell(day, set, socket)))
}

pub fn gear_cells(show: Show) -> List<List<Cell>> {
  Gear.all.map(gear => sets.map(set => gear_cell(show.day_during(set), set, gear)))
}

fn socket_cell(day: Day, set: SetIndex, socket: Socket) -> Cell {
  plan = day.plan
  if plan.input_on(set, socket) is some(input) {
    return Cell {
      title: input_name(plan, input),
      detail: input.gear.label,
      tone: tone_of(day, input),
    }
  }

  is_dead = plan.dead.has(socket) and not plan.is_finished(set)
  if is_dead { Cell { title: "Dead", tone: "comes-out" } } else { Cell { title: "Free" } }
}

fn gear_cell(day: Day, set: SetIndex, gear: Gear) -> Cell {
  plan = day.plan
  for input in plan.inputs.filter(input => input.gear == gear) {
    name = input_name(plan, input)
    if input.set == set {
      return Cell { title: name, detail: socket_name(input), tone: tone_of(day, input) }
    }

    if input.set == set + 1 and input.is_rigged {
      return Cell { title: "Backstage", detail: "for {name}", tone: "rigging" }
    }
  }

  Cell { title: "In the case" }
}

fn tone_of(day: Day, input: Input) -> Literal {
  fate_of(Plug.of(input), patch_before(day, input.set), :goes_in).tone
}
