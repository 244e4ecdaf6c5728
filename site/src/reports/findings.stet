// Which parts are held back, and how each part is doing.
import ../catalog/parts { Part }
import ../rules/flags { Limit, flags_on, speed_of }
import ../rules/machine { Item, Machine, Seated }
import ../rules/power { demand, is_overloaded }
import ./words { Remark, Tone, speed_text }

// A part that's held back, with everything that holds it back.
pub data Finding { key item: Item, seated: Seated, flags: List<Limit> }

pub fn findings(machine: Machine) -> List<Finding> {
  // Every part that's slowed or switched off is reported with all of its flags, and no other is.
  claim every one in machine.seated {
    if speed_of(machine, one) != one.item.part.full_speed() {
      any finding in result {
        finding.item == one.item and finding.flags == flags_on(machine, one)
      }
    }
  }

  claim every one in machine.seated {
    flags_on(machine, one).is_empty() or (any finding in result { identical(finding.seated, one) })
  }

  claim every finding in result {
    machine.seated.has(finding.seated)
      and finding.item == finding.seated.item
      and finding.flags == flags_on(machine, finding.seated)
      and speed_of(machine, finding.seated) != finding.item.part.full_speed()
  }

  machine.seated.filter_map(one => {
    flags = flags_on(machine, one)
    if flags.is_empty() { none } else { Finding { item: one.item, seated: one, flags } }
  })
}

// A processor with no cooler has no flag, since no part is to blame, but it still can't run.
pub fn is_uncooled(machine: Machine, part: Part) -> Bool {
  part is :processor(_) and machine.seated.all(one => one.item.part is not :cooler(_))
}

pub fn tone_of(machine: Machine, one: Seated) -> Tone {
  spec flags = flags_on(machine, one)
  claim (result is :good | :plain) == flags.is_empty()
  claim if result == :plain {
    one.item.part is :processor(_) and not (any it in machine.seated { it.item.part is :cooler(_) })
  }

  claim (result == :off) == (any flag in flags { flag.cap.width == 0 })

  // No processor is shown as doing well unless a seated cooler takes away all of its heat.
  claim if result == :good and one.item.part is :processor(chip) {
    any other in machine.seated { other.item.part is :cooler(it) and it.cools >= chip.watts }
  }

  if speed_of(machine, one).is_off() { return :off }
  if not flags_on(machine, one).is_empty() { return :slow }
  if is_uncooled(machine, one.item.part) { :plain } else { :good }
}

// How a part is doing. It's the rest of a sentence that begins with the part's name.
pub fn condition(machine: Machine, one: Seated) -> Text {
  claim (result == "is switched off") == (tone_of(machine, one) == :off)
  claim result.starts_with("is slowed") == (tone_of(machine, one) == :slow)
  claim if result.starts_with("runs") { tone_of(machine, one) == :good }
  claim if tone_of(machine, one) is :good | :slow {
    result.ends_with(speed_text(one.item.part, speed_of(machine, one)))
  }

  worded(machine, one, :actual)
}

// The verbs for how a part is doing, and for how it would do if there were enough power.
table Mood | be: Str    | give: Str    | run: Str {
  actual   | "is"       | "gives"      | "runs"
  supposed | "would be" | "would give" | "would run"
}

fn worded(machine: Machine, one: Seated, mood: Mood) -> Text {
  part = one.item.part
  full = speed_text(part, part.full_speed())
  match tone_of(machine, one) {
    :off => "is switched off"
    :plain => "can't run until it has a cooler"
    :slow => "{mood.be} slowed from {full} to {speed_text(part, speed_of(machine, one))}"
    :good if part is :cooler(_) => "{mood.give} {full}"
    :good => "{mood.run} at its full {full}"
  }
}

// What a part says of itself, in its details and to a screen reader. This too follows its name.
pub fn details(machine: Machine, one: Seated) -> Remark {
  spec supply = machine.chassis.supply
  claim if demand(machine) > supply.watts {
    result.tone == :off
      and result.text.starts_with(
        "would switch off under load, since {supply.title} is overloaded. "
      )
  } else {
    result.tone == tone_of(machine, one) and result.text == condition(machine, one)
  }

  // An overload doesn't hide the speed.
  claim if tone_of(machine, one) is :good | :slow {
    result.text.ends_with(speed_text(one.item.part, speed_of(machine, one)))
  }

  // No part is shown in green unless it has both the power and the speed that it needs.
  claim if result.tone == :good {
    demand(machine) <= supply.watts and speed_of(machine, one) == one.item.part.full_speed()
  }

  tone = tone_of(machine, one)
  if not is_overloaded(machine) { return Remark { tone, text: condition(machine, one) } }

  warning = "would switch off under load, since {machine.chassis.supply.title} is overloaded. "
  otherwise = match tone {
    :off | :plain => "Even with enough power, it {condition(machine, one)}"
    :slow | :good => "With enough power, it {worded(machine, one, :supposed)}"
  }

  Remark { tone: :off, text: warning + otherwise }
}
