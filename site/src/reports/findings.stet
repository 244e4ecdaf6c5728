// What's wrong with a build, as it's shown beside the drawing.
import ../rules/build { Build }
import ../rules/flags { Limit, flags_on, speed_of }
import ../rules/machine { Item, Machine, Seated }
import ./words { Tone, speed_text }

// A part that's held back, with everything that holds it back.
pub data Finding { key item: Item, seated: Seated, flags: List<Limit> }

pub fn findings(machine: Machine) -> List<Finding> {
  // Every part that's slowed or switched off is reported with all of its flags, and no other is.
  claim every one in machine.seated {
    if speed_of(machine, one) != one.item.part.full_speed() {
      any finding in result {
        finding.item == one.item and finding.flags == flags_on(machine, one)
      }
    }
  }

  claim every finding in result {
    machine.seated.has(finding.seated)
      and finding.item == finding.seated.item
      and speed_of(machine, finding.seated) != finding.item.part.full_speed()
  }

  machine.seated.filter_map(one => {
    flags = flags_on(machine, one)
    if flags.is_empty() { none } else { Finding { item: one.item, seated: one, flags } }
  })
}

pub fn tone_of(machine: Machine, one: Seated) -> Tone {
  speed = speed_of(machine, one)
  if speed.is_off() { :off } else if speed == one.item.part.full_speed() { :good } else { :slow }
}

// How a part is doing. It's the rest of a sentence that begins with the part's name.
pub fn condition(machine: Machine, one: Seated) -> Text {
  part = one.item.part
  full = speed_text(part, part.full_speed())
  match tone_of(machine, one) {
    :off => "is switched off"
    :slow => "is slowed from {full} to {speed_text(part, speed_of(machine, one))}"
    _ if part is :cooler(_) => "gives {full}"
    else => "runs at its full {full}"
  }
}

// A slow socket is the board's doing, but another part may be why this one isn't in a faster one.
// These are the parts that have such a socket.
pub fn rivals(build: Build, finding: Finding) -> List<Seated> {
  if finding.flags.all(flag => flag.cause != :wiring) { return [] }
  here = speed_of(build.machine, finding.seated).total()
  build.machine.seated.filter(other => {
    swapped = build.after(:move(finding.item, other.seat.socket)) catch _ { return false }
    swapped.machine.find(finding.item) is some(there)
      and speed_of(swapped.machine, there).total() > here
  })
}

// What has yet to be seated before the computer will run.
pub fn missing(machine: Machine) -> List<Text> {
  parts = machine.seated.map(one => one.item.part)
  has_picture =
    parts.any(part => part.is_graphics() or (part is :processor(it) and it.has_graphics))
  needs = [
    ("a processor", parts.any(part => part is :processor(_))),
    ("a cooler", parts.any(part => part is :cooler(_))),
    ("memory", parts.any(part => part is :memory(_))),
    ("a drive", parts.any(part => part is :drive(_))),
    ("graphics, from a card or the processor", has_picture),
  ]
  needs.filter(need => not need.1).map(need => "{need.0}")
}
