// Lemmas for the claims in flags.stet.
part of flags

proof fn only_heat_slows_a_processor(machine: Machine, one: Seated) {
  require machine.seated.has(one) and one.item.part is :processor(_)
  require flags_on(machine, one) returns _
  claim every flag in flags_on(machine, one) { flag.cause is :heat(_) }

  prove one.seat.socket == :cpu
  prove one.hookups.is_empty()
  prove machine.spots.has(one.seat)
  prove one.seat.wiring is none and not one.seat.is_direct
  prove every share in machine.chassis.board.shares() { share.affected != :cpu }
}

proof fn has_one_cooler(machine: Machine, one: Seated, other: Seated) {
  require machine.seated.has(one) and one.item.part is :cooler(_)
  require machine.seated.has(other) and other.item.part is :cooler(_)
  claim one.item == other.item

  cooler_has_mount(machine, one)
  cooler_has_mount(machine, other)
}

// The mount is an air cooler's seat, and holds a liquid cooler's pump.
proof fn cooler_has_mount(machine: Machine, one: Seated) {
  require machine.seated.has(one) and one.item.part is :cooler(_)
  claim one.uses(:mount)

  prove one.hookups.map(spot => spot.socket.kind) == one.item.part.hookup_kinds()

  if one.item.part is :cooler(cooler) and cooler.is_liquid {
    prove one.hookups.size == 3
    prove one.hookups[0].socket.kind == :cooler_mount
    prove one.hookups[0].socket == :mount
  } else {
    prove one.seat.socket == :mount
  }
}
