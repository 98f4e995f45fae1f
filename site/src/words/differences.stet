// What a preview lists: each way in which one plan's choices differ from another's.
import ./names { input_name, part_name, socket_name }
import ../rules/bands { SetIndex }
import ../rules/lineup { Lineup }
import ../rules/plan { Input, Plan, Player }
import ../rules/requests/request { Request }

pub data Difference { who: Text, from: Text, to: Text }

// `set` is a place in the running order that `after` has.
pub fn differences(request: Request, before: Plan, after: Plan, set: SetIndex) -> List<Difference> {
  chosen = choice_differences(request.carried(before), after, set)
  if request is :line_up(lineup) and lineup.set == set {
    return lineup_differences(lineup, before, after) + chosen
  }

  chosen
}

// Who comes, goes, moves or is renamed, and which inputs go.
fn lineup_differences(lineup: Lineup, before: Plan, after: Plan) -> List<Difference> {
  var found = List<Difference>()
  for was in before.players {
    now = lineup.carry_player(was) else {
      found.push(Difference { who: was.name, from: standing(was), to: "gone" })
      continue
    }

    if now.name != was.name {
      found.push(Difference { who: "Name", from: was.name, to: now.name })
    }

    if now.spot != was.spot {
      found.push(Difference { who: now.name, from: was.spot.label, to: now.spot.label })
    }
  }

  for player in after.players.filter(player => player.set == lineup.set) {
    if lineup.members.any(member => member.spot == player.spot and member.was_at is none) {
      found.push(Difference { who: player.name, from: "new", to: standing(player) })
    }
  }

  for part in before.parts().filter(part => lineup.carry_part(part) is none) {
    input = before.inputs.first_where(other => other.part() == part)
    from = input.map(plug_name) else "left out"
    found.push(Difference { who: part_name(before, part), from, to: "nothing" })
  }

  found
}

fn standing(player: Player) -> Text { "{player.spot.label}, on {player.mix.label}" }

fn choice_differences(before: Plan, after: Plan, set: SetIndex) -> List<Difference> {
  var found = List<Difference>()
  for input in after.inputs.filter(input => input.set == set) {
    who = input_name(after, input)
    previous = before.counterpart(input) else {
      found.push(
        if before.left_out.has(input.part()) {
          Difference { who, from: "left out", to: plug_name(input) }
        } else {
          Difference {
            who,
            from: "nothing",
            to: summary(after, input) + if input.is_locked { ", locked" } else { "" },
          }
        }
      )
      continue
    }

    (was, now) = (choices_of(previous), choices_of(input))
    for at, from in was {
      if from != now[at] { found.push(Difference { who, from, to: now[at] }) }
    }
  }

  found + departures(before, after, set) + mix_differences(before, after, set)
}

fn departures(before: Plan, after: Plan, set: SetIndex) -> List<Difference> {
  gone = before.inputs.filter(input => input.set == set and after.counterpart(input) is none)
  gone_unheard =
    before.left_out.filter(part => after.name_at(set, part.spot) is none and part.set == set)
  gone.map(input => {
    who = input_name(before, input)
    if after.left_out.has(input.part()) {
      Difference { who, from: plug_name(input), to: "left out" }
    } else {
      Difference { who, from: summary(before, input), to: "nothing" }
    }
  })
    + gone_unheard.map(part => Difference {
      who: part_name(before, part),
      from: "left out",
      to: "nothing",
    })
}

fn plug_name(input: Input) -> Text { "{input.gear.label} in {socket_name(input)}" }

fn summary(plan: Plan, input: Input) -> Text {
  "{plug_name(input)}, on {plan.player_of(input).mix.label}"
}

fn choices_of(input: Input) -> List<Text> {
  [
    input.gear.label,
    socket_name(input),
    if input.is_rigged { "rigged backstage" } else { "set up in the gap" },
  ]
}

fn mix_differences(before: Plan, after: Plan, set: SetIndex) -> List<Difference> {
  var found = List<Difference>()
  for player in after.players.filter(player => player.set == set) {
    previous = before.players.first_where(other => other.set == set and other.spot == player.spot)
      else continue
    if previous.mix != player.mix {
      found.push(Difference {
        who: "{player.name}’s monitor",
        from: previous.mix.label,
        to: player.mix.label,
      })
    }
  }

  found
}
