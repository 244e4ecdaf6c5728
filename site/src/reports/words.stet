// Puts the rules' answers into words that a first-time builder can follow.
import ../catalog/parts { Part }
import ../catalog/speed { Generation, Speed }
import ../rules/flags { Limit }
import ../rules/machine { Machine }

// How much something matters, from least to most.
pub type Tone = plain | good | slow | off

pub data Remark { tone: Tone, text: Text }

// Joins names as in "A, B and C".
pub fn listed(names: [Text]) -> Text {
  last = names.last() else return ""
  if names.size == 1 { last } else { "{names[..names.size - 1].join(", ")} and {last}" }
}

pub fn distinct(names: [Text]) -> List<Text> {
  var found = List<Text>()
  for name in names { found.push_unique(name) }
  found
}

pub fn dollars(amount: Int) -> Text { "${amount.with_commas()}" }

pub fn link_text(link: Speed) -> Text {
  if link.is_off() { return "off" }
  generation = Generation.all.first_where(it => it.rate == link.rate) else return "{link.rate} MB/s"
  "Gen {generation.number} ×{link.width}"
}

pub fn speed_text(part: Part, speed: Speed) -> Text {
  match part {
    :processor(_) => "{(F64(speed.rate) / 1000.0).to_fixed(1)} GHz"
    :cooler(_) => "{speed.rate} W of cooling"
    :memory(_) => "{speed.rate} MT/s"
    :card(_) | :drive(_) => link_text(speed)
  }
}

// The name of the part that's responsible for a flag.
pub fn culprit(machine: Machine, flag: Limit) -> Text {
  claim match flag.cause {
    :wiring => result == machine.chassis.board.title
    :processor(by) | :sharing(by, _) | :heat(by) | :one_channel(by) | :slower_stick(by) =>
      result == by.title()
  }

  flag.cause.item()?.title() else "{machine.chassis.board.title}"
}

// What the culprit has done. It's the rest of a sentence that begins with the culprit's name.
pub fn deed(flag: Limit) -> Text {
  (socket, cap) = (flag.socket.label, speed_text(flag.item.part, flag.cap))
  match flag.cause {
    :wiring => "only wires {socket} for {cap}."
    :processor(_) => "feeds {socket}, and can only give it {cap}."
    :heat(_) => "can't take away all of its heat."
    :one_channel(_) =>
      "shares a channel with it while the other channel is empty, so the two take turns."
    :slower_stick(_) => "is a slower stick, which holds it to {cap}."
    :sharing(_, filled) if flag.cap.is_off() => "is in {filled.label}, which switches off {socket}."
    :sharing(_, filled) => "is in {filled.label}, which cuts {socket} to {cap}."
  }
}

expect listed(["A"]) == "A" and listed(["A", "B", "C"]) == "A, B and C"
