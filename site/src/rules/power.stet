// What the parts draw, and whether the supply can give it. An overload isn't a flag, since it holds
// back the whole computer and not one part.
import ../catalog/parts { Part }
import ./machine { Machine, Seated }

// What the board and the case's own fans draw.
pub const base_watts = 40

// Every seated part counts, even one that's slowed or switched off.
pub spec fn demand(machine: Machine) -> Int {
  40 + machine.seated.sum(one => rated_watts(one.item.part))
}

pub spec fn rated_watts(part: Part) -> Int {
  match part {
    :processor(chip) => chip.watts
    :cooler(cooler) => if cooler.is_liquid { 15 } else { 5 }
    :memory(_) => 5
    :card(card) => card.watts
    :drive(drive) => drive.watts
  }
}

pub fn watts_drawn(machine: Machine) -> Int {
  claim result == demand(machine)
  claim never panics

  base_watts + machine.seated.sum(one => one.item.part.facts().watts)
}

// An overloaded supply switches off the whole computer.
pub fn is_overloaded(machine: Machine) -> Bool {
  claim result == (demand(machine) > machine.chassis.supply.watts)

  watts_drawn(machine) > machine.chassis.supply.watts
}

// No part runs for free, so seating one more can never hide an overload.
pub proof fn every_part_draws_power(before: Machine, after: Machine, new: Seated) {
  require after.chassis == before.chassis and after.seated == before.seated + [new]
  claim watts_drawn(after) > watts_drawn(before)
  claim if is_overloaded(before) { is_overloaded(after) }
}
