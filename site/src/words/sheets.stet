// The whole day at a glance, with a column for each set and a row for each socket or piece of gear.
import fields
import ./names { input_name, socket_name, socket_numbers }
import ../rules/bands { SetIndex }
import ../rules/cables { fate_of }
import ../rules/day { Day }
import ../rules/gear { Gear }
import ../rules/patch { Plug }
import ../rules/plan { Input }
import ../rules/show { Show, patch_before }
import ../rules/stage { Socket, has_power, sockets }
import ../rules/trail { Place }

// `now` says where gear is, if it hasn't yet got to where the present set has it.
pub data Cell { title: Text, detail: Text = "", now: Text? = none, tone: Literal = "idle" }
pub data Row { position: Int, name: Text, has_power: Bool }
pub Row is fields.Fields

pub fn socket_rows() -> List<Row> {
  sockets.map(socket => Row {
    position: socket - 1,
    name: "{socket}",
    has_power: has_power(socket),
  })
}

pub fn gear_rows() -> List<Row> {
  Gear.all.map(gear => Row { position: Int(gear), name: gear.label, has_power: gear.needs_power })
}

pub fn socket_cells(day: Day) -> List<List<Cell>> {
  sockets.map(socket => day.plan.sets().map(set => socket_cell(day, set, socket)))
}

pub fn gear_cells(show: Show) -> List<List<Cell>> {
  Gear.all.map(gear => show.day.plan.sets().map(set => gear_cell(show, set, gear)))
}

fn socket_cell(day: Day, set: SetIndex, socket: Socket) -> Cell {
  plan = day.plan
  if plan.input_on(set, socket) is some(input) {
    return Cell {
      title: input_name(plan, input),
      detail: input.gear.label,
      tone: tone_of(day, input),
    }
  }

  is_dead = plan.dead.has(socket) and not plan.is_finished(set)
  if is_dead { Cell { title: "Dead", tone: "comes-out" } } else { Cell { title: "Free" } }
}

fn gear_cell(show: Show, set: SetIndex, gear: Gear) -> Cell {
  day = show.day_during(set)
  now: Text? = if show.present_set() == set { "Now {whereabouts(show, gear)}" } else { none }
  for input in day.plan.inputs.filter(input => input.gear == gear) {
    name = input_name(day.plan, input)
    if input.set == set {
      cell = Cell { title: name, detail: socket_name(input), tone: tone_of(day, input) }
      return if show.present.progress.stage.plugs.has(Plug.of(input)) {
        cell
      } else {
        Cell { ..cell, now }
      }
    }

    if input.set == set + 1 and input.is_rigged {
      cell = Cell { title: "Backstage", detail: "for {name}", tone: "rigging" }
      return if show.has_rigged(gear, set) {
        cell
      } else {
        Cell { ..cell, title: "Will be rigged", now }
      }
    }
  }

  if now is none or show.place_of(gear) == :gear_case { return Cell { title: "In the case" } }
  Cell { title: "Goes in the case", now }
}

fn whereabouts(show: Show, gear: Gear) -> Text {
  if show.place_of(gear) is some(place) { return place_name(place) }
  plug = show.present.progress.stage.plug_for(gear)
    else panic("gear that isn't lying anywhere is plugged in")
  "at {plug.spot.label}, in {socket_numbers(plug.source, plug.socket)}"
}

table place_name(place: Place) -> Str {
  :gear_case => "in the case"
  :set_aside => "set aside"
  :backstage => "backstage"
}

fn tone_of(day: Day, input: Input) -> Literal {
  fate_of(Plug.of(input), patch_before(day, input.set), :goes_in).tone
}
