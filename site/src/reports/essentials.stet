// The parts that a computer can't run without.
import ../catalog/parts { Part }
import ../rules/machine { Machine }

// A computer needs a processor, a cooler, memory, a drive, and something that gives a picture.
pub spec fn is_complete(machine: Machine) -> Bool {
  (any one in machine.seated { one.item.part is :processor(_) })
    and (any one in machine.seated { one.item.part is :cooler(_) })
    and (any one in machine.seated { one.item.part is :memory(_) })
    and (any one in machine.seated { one.item.part is :drive(_) })
    and (any one in machine.seated { gives_picture(one.item.part) })
}

spec fn gives_picture(part: Part) -> Bool {
  match part {
    :processor(chip) => chip.has_graphics
    :card(card) => card.job == :graphics
    else => false
  }
}

// What has yet to be seated before the computer will run.
pub fn missing(machine: Machine) -> List<Text> {
  claim result.is_empty() == is_complete(machine)

  parts = machine.seated.map(one => one.item.part)
  has_picture =
    parts.any(part => part.is_graphics() or (part is :processor(it) and it.has_graphics))
  needs = [
    ("a processor", parts.any(part => part is :processor(_))),
    ("a cooler", parts.any(part => part is :cooler(_))),
    ("memory", parts.any(part => part is :memory(_))),
    ("a drive", parts.any(part => part is :drive(_))),
    ("graphics, from a card or the processor", has_picture),
  ]
  needs.filter(need => not need.1).map(need => "{need.0}")
}
