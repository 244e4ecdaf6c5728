// Lemmas for the claims in flags.stet.
part of flags

proof fn only_heat_slows_a_processor(machine: Machine, one: Seated) {
  require machine.seated.has(one) and one.item.part is :processor(_)
  require flags_on(machine, one) returns _
  claim every flag in flags_on(machine, one) { flag.cause is :heat(_) }

  // It has just the one socket, which no board limits or shares.
  prove one.seat.socket == :cpu and one.hookups.is_empty()
}

proof fn has_one_cooler(machine: Machine, one: Seated, other: Seated) {
  require machine.seated.has(one) and one.item.part is :cooler(_)
  require machine.seated.has(other) and other.item.part is :cooler(_)
  claim one.item == other.item

  cooler_has_mount(machine, one)
  cooler_has_mount(machine, other)
}

// The mount is an air cooler's seat, and holds a liquid cooler's pump.
proof fn cooler_has_mount(machine: Machine, one: Seated) {
  require machine.seated.has(one) and one.item.part is :cooler(_)
  claim one.uses(:mount)

  if one.item.part is :cooler(cooler) and cooler.is_liquid {
    prove one.hookups[0].socket.kind == :cooler_mount
  }
}
