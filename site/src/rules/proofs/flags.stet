// Lemmas for the claims in flags.stet and flags/.
part of flags

proof fn only_heat_slows_a_processor(machine: Machine, one: Seated) {
  require machine.seated.has(one) and one.item.part is :processor(_)
  require flags_on(machine, one) returns _
  claim every flag in flags_on(machine, one) { flag.cause is :heat(_) }

  // It has just the one socket, which no board limits or shares.
  prove one.seat.socket == :cpu and one.hookups.is_empty()
}

proof fn has_one_cooler(machine: Machine, one: Seated, other: Seated) {
  require machine.seated.has(one) and one.item.part is :cooler(_)
  require machine.seated.has(other) and other.item.part is :cooler(_)
  claim one.item == other.item

  cooler_has_mount(machine, one)
  cooler_has_mount(machine, other)
}

// The mount is an air cooler's seat, and holds a liquid cooler's pump.
proof fn cooler_has_mount(machine: Machine, one: Seated) {
  require machine.seated.has(one) and one.item.part is :cooler(_)
  claim one.uses(:mount)

  if one.item.part is :cooler(cooler) and cooler.is_liquid {
    prove one.hookups[0].socket.kind == :cooler_mount
  }
}

proof fn continent_feeds(chassis: Chassis, spot: Spot) {
  require chassis.board == :continent and chassis.spots().has(spot)
  require spot.socket is :slot1 | :slot3 | :m2b
  claim spot.is_direct
  claim if spot.socket == :slot3 { spot.wiring == pcie(:gen5, 8) }
  claim if spot.socket == :m2b { spot.wiring == pcie(:gen5, 4) }

  prove Board.continent.spots().has(spot)
}

proof fn is_fed_by_processor(machine: Machine, one: Seated, socket: Socket) {
  require machine.chassis.board == :continent and socket is :slot1 | :slot3 | :m2b
  require machine.seated.has(one) and one.uses(socket)
  claim one.seat.socket == socket and one.seat.is_direct
  claim if socket == :slot3 { one.seat.wiring == pcie(:gen5, 8) }
  claim if socket == :m2b { one.seat.wiring == pcie(:gen5, 4) }

  // No cable plugs into such a socket.
  prove every kind in one.item.part.hookup_kinds() { kind is not :slot | :m2 }
  prove every spot in one.hookups { spot.socket.kind is not :slot | :m2 }
  prove one.seat.socket == socket

  continent_feeds(machine.chassis, one.seat)
}

proof fn keeps_to_its_limits(machine: Machine, cpu: Seated, chip: Processor, socket: Socket) {
  require machine.chassis.board == :continent and socket is :slot1 | :slot3 | :m2b
  require machine.seated.has(cpu) and cpu.item.part == :processor(chip)
  require every one in machine.seated { flags_on(machine, one) returns _ }

  spec used = lanes_used(machine, socket)
  claim used == 0 or is_filled(machine, socket)
  claim used <= (split_leaves(machine, socket) else chip.lanes).width
  claim if socket == :slot3 { used <= 8 }
  claim if socket == :m2b { used <= 4 }
  claim if socket == :slot1 and (is_filled(machine, :slot3) or is_filled(machine, :m2b)) {
    used <= 8
  }

  claim if socket == :slot3 and is_filled(machine, :m2b) { used <= 4 }

  one = machine.holder_of(socket) else return
  is_fed_by_processor(machine, one, socket)
  prove one.spots().has(one.seat)
  prove speed_of(machine, one).width <= feed(machine, chip, one).width
  if socket == :slot1 {
    keeps_to_share(machine, one, Share { filled: :slot3, affected: :slot1, cap: pcie(:gen5, 8) })
    keeps_to_share(machine, one, Share { filled: :m2b, affected: :slot1, cap: pcie(:gen5, 8) })
  } else if socket == :slot3 {
    keeps_to_share(machine, one, Share { filled: :m2b, affected: :slot3, cap: pcie(:gen5, 4) })
  }
}

proof fn keeps_to_share(machine: Machine, one: Seated, share: Share) {
  require machine.chassis.board.shares().has(share) and flags_on(machine, one) returns _
  require one.seat.socket == share.affected and share.affected.kind == :slot
  claim if is_filled(machine, share.filled) and split_leaves(machine, share.affected) is none {
    speed_of(machine, one).width <= share.cap.width
  }

  other = machine.holder_of(share.filled) else return
  prove machine.seated.has(other) and other.uses(share.filled) and one.uses(share.affected)
  prove not take_turns(machine, one, other)
  prove share.filled.kind != :memory and other.item.part is not :memory(_)
  prove not is_outweighed(share, one.item, other.item)
  prove if split_leaves(machine, share.affected) is none and is_felt(one.item, share.cap) {
    any flag in flags_on(machine, one) { flag.cap == share.cap }
  }
}

spec fn is_filled(machine: Machine, socket: Socket) -> Bool {
  any one in machine.seated { one.uses(socket) }
}
