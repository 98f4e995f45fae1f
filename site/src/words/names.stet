// How times, sockets and inputs are written.
import ../rules/choice { Choice }
import ../rules/gear { Source }
import ../rules/plan { Input, Part, Plan, Subject }
import ../rules/stage { Socket }

pub fn clock(minutes: Int) -> Text {
  "{(minutes / 60 % 24).zero_pad(2)}:{(minutes % 60).zero_pad(2)}"
}

pub fn duration(seconds: Int) -> Text {
  (minutes, rest) = (seconds / 60, seconds % 60)
  if minutes == 0 { return "{rest} s" }
  if rest == 0 { "{minutes} min" } else { "{minutes} min {rest} s" }
}

pub fn socket_numbers(source: Source, socket: Socket) -> Text {
  if source.is_stereo() { "{socket}+{socket + 1}" } else { "{socket}" }
}

pub fn input_name(plan: Plan, input: Input) -> Text { part_name(plan, input.part()) }

pub fn part_name(plan: Plan, part: Part) -> Text {
  player = plan.name_at(part.set, part.spot) else panic("every part has a player")
  "{player}’s {part.source.label.lower_ascii()}"
}

pub fn part_names(plan: Plan, parts: [Part]) -> Text {
  listed(parts.map(part => part_name(plan, part)))
}

pub fn socket_name(input: Input) -> Text {
  noun = if input.source.is_stereo() { "sockets" } else { "socket" }
  "{noun} {socket_numbers(input.source, input.socket)}"
}

pub fn subject_name(plan: Plan, subject: Subject) -> Text {
  match subject {
    :input(at) => input_name(plan, plan.inputs[at])
    :player(at) => "{plan.players[at].name}’s monitor"
  }
}

pub fn choice_name(choice: Choice) -> Text {
  match choice {
    :gear(_, gear) => gear.label
    :socket(_, socket) => "Socket {socket}"
    :rigging(_, _) => "Rigging"
    :mix(_, mix) => mix.label
  }
}

const small_numbers: List<Text> = [
  "none", "one", "two", "three", "four", "five", "six", "seven", "eight", "nine",
]

pub fn spelled(number: Int) -> Text { copy small_numbers.get(number) else "{number}" }

pub fn listed(items: [Text], last: Str = "and") -> Text {
  if items.size <= 2 { return items.join(" {last} ") }
  "{items[..items.size - 1].join(", ")} {last} {items[items.size - 1]}"
}

expect [clock(14 * 60 + 5), clock(24 * 60 + 15)] == ["14:05", "00:15"]
expect [duration(45), duration(120), duration(365)] == ["45 s", "2 min", "6 min 5 s"]
expect listed(["a", "b", "c"]) == "a, b and c" and listed(["a"]) == "a"
