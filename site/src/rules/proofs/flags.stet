// Lemmas for the claims in flags.stet and flags/.
part of flags

proof fn only_heat_slows_a_processor(machine: Machine, one: Seated) {
  require machine.seated.has(one) and one.item.part is :processor(_)
  require flags_on(machine, one) returns _
  claim every flag in flags_on(machine, one) { flag.cause is :heat(_) }

  // It has just the one socket, which no board limits or shares.
  prove one.seat.socket == :cpu and one.hookups.is_empty()
}

proof fn has_one_cooler(machine: Machine, one: Seated, other: Seated) {
  require machine.seated.has(one) and one.item.part is :cooler(_)
  require machine.seated.has(other) and other.item.part is :cooler(_)
  claim one.item == other.item

  cooler_has_mount(machine, one)
  cooler_has_mount(machine, other)
}

// The mount is an air cooler's seat, and holds a liquid cooler's pump.
proof fn cooler_has_mount(machine: Machine, one: Seated) {
  require machine.seated.has(one) and one.item.part is :cooler(_)
  claim one.uses(:mount)

  if one.item.part is :cooler(cooler) and cooler.is_liquid {
    prove one.hookups[0].socket.kind == :cooler_mount
  }
}

proof fn continent_feeds(chassis: Chassis, spot: Spot) {
  require chassis.board == :continent and chassis.spots().has(spot)
  require spot.socket is :slot1 | :slot3 | :m2b
  claim spot.is_direct
  claim if spot.socket == :slot3 { spot.wiring == pcie(:gen5, 8) }
  claim if spot.socket == :m2b { spot.wiring == pcie(:gen5, 4) }

  prove Board.continent.spots().has(spot)
}

proof fn is_fed_by_processor(machine: Machine, one: Seated, socket: Socket) {
  require machine.chassis.board == :continent and socket is :slot1 | :slot3 | :m2b
  require machine.seated.has(one) and one.uses(socket)
  claim one.seat.socket == socket and one.seat.is_direct
  claim if socket == :slot3 { one.seat.wiring == pcie(:gen5, 8) }
  claim if socket == :m2b { one.seat.wiring == pcie(:gen5, 4) }

  // No cable plugs into such a socket.
  prove every kind in one.item.part.hookup_kinds() { kind is not :slot | :m2 }
  prove every spot in one.hookups { spot.socket.kind is not :slot | :m2 }
  prove one.seat.socket == socket

  continent_feeds(machine.chassis, one.seat)
}

proof fn keeps_to_its_limits(machine: Machine, cpu: Seated, chip: Processor, socket: Socket) {
  require machine.chassis.board == :continent and socket is :slot1 | :slot3 | :m2b
  require machine.seated.has(cpu) and cpu.item.part == :processor(chip)
  require every one in machine.seated { flags_on(machine, one) returns _ }

  spec used = lanes_used(machine, socket)
  claim used == 0 or is_filled(machine, socket)
  claim used <= (split_leaves(machine, socket) else chip.lanes).width
  claim if socket == :slot3 { used <= 8 }
  claim if socket == :m2b { used <= 4 }
  claim if socket == :slot1 and (is_filled(machine, :slot3) or is_filled(machine, :m2b)) {
    used <= 8
  }

  claim if socket == :slot3 and is_filled(machine, :m2b) { used <= 4 }

  one = machine.holder_of(socket) else return
  is_fed_by_processor(machine, one, socket)
  prove one.spots().has(one.seat)
  prove speed_of(machine, one).width <= feed(machine, chip, one).width
  if socket == :slot1 {
    keeps_to_share(machine, one, Share { filled: :slot3, affected: :slot1, cap: pcie(:gen5, 8) })
    keeps_to_share(machine, one, Share { filled: :m2b, affected: :slot1, cap: pcie(:gen5, 8) })
  } else if socket == :slot3 {
    keeps_to_share(machine, one, Share { filled: :m2b, affected: :slot3, cap: pcie(:gen5, 4) })
  }
}

proof fn keeps_to_share(machine: Machine, one: Seated, share: Share) {
  require machine.chassis.board.shares().has(share) and flags_on(machine, one) returns _
  require one.seat.socket == share.affected and share.affected.kind == :slot
  claim if is_filled(machine, share.filled) and split_leaves(machine, share.affected) is none {
    speed_of(machine, one).width <= share.cap.width
  }

  other = machine.holder_of(share.filled) else return
  prove machine.seated.has(other) and other.uses(share.filled) and one.uses(share.affected)
  prove not take_turns(machine, one, other)
  prove share.filled.kind != :memory and other.item.part is not :memory(_)
  prove not is_outweighed(share, one.item, other.item)
  prove if split_leaves(machine, share.affected) is none and is_felt(one.item, share.cap) {
    any flag in flags_on(machine, one) { flag.cap == share.cap }
  }
}

spec fn is_filled(machine: Machine, socket: Socket) -> Bool {
  any one in machine.seated { one.uses(socket) }
}

spec fn is_outranked(limit: Limit, limits: [Limit]) -> Bool {
  any other in limits { other.outranks(limit) }
}

spec fn stands_for(flag: Limit, limit: Limit) -> Bool {
  flag.cause.item() == limit.cause.item() and is_within(flag.cap, limit.cap)
}

proof fn each_has_a_tightest(limits: [Limit]) {
  claim every limit in limits {
    any flag in limits { stands_for(flag, limit) and not is_outranked(flag, limits) }
  } by {
    has_a_tightest(limits, limit)
  }
}

proof fn has_a_tightest(limits: [Limit], limit: Limit) {
  require limits.has(limit)
  decreases 2 * (limit.cap.width + limit.cap.rate)
    + if limit.cause is :slower_stick(_) { 0 } else { 1 }
  claim any flag in limits { stands_for(flag, limit) and not is_outranked(flag, limits) }

  tighter = limits.first_where(other => other.outranks(limit)) else return
  has_a_tightest(limits, tighter)
}

// A slower stick's limit may give way, and so may a share's, to turns or to a slower stick.
spec fn may_give_way(machine: Machine, one: Seated, limit: Limit) -> Bool {
  match limit.cause {
    :slower_stick(_) => true
    :sharing(by, filled) => split_leaves(machine, limit.socket) is none
      and (every other in machine.seated {
        other.item != by
          or take_turns(machine, one, other)
          or is_outweighed(Share { filled, affected: limit.socket, cap: limit.cap }, one.item, by)
      })
    else => false
  }
}

spec fn tells_what_is_felt(flags: [Limit], machine: Machine, one: Seated, limits: [Limit]) -> Bool {
  every limit in limits {
    if is_felt(one.item, limit.cap) { flags.has(limit) or may_give_way(machine, one, limit) }
  }
}

proof fn only_sticks_give_way(
  machine: Machine,
  one: Seated,
  limits: [Limit],
  felt: [Limit],
  flags: [Limit],
) {
  require every limit in limits { is_fair(machine, one, limit) }
  require identical(felt, limits.filter(limit => is_felt(limit.item, limit.cap)))
  require every limit in felt { flags.has(limit) or is_outranked(limit, felt) }

  claim tells_what_is_felt(flags, machine, one, limits)

  prove every loser in felt, winner in felt {
    if winner.outranks(loser) { may_give_way(machine, one, loser) }
  } by {
    gives_way_to(machine, one, loser, winner)
  }
}

proof fn tells_every_share(machine: Machine, one: Seated, limits: [Limit], flags: [Limit]) {
  spec board = machine.chassis.board

  require has_limits_for(limits, machine, one, board.channel_shares())
  require has_limits_for(limits, machine, one, board.lane_shares())
  require tells_what_is_felt(flags, machine, one, limits)

  claim every share in board.shares(), other in machine.seated {
    if other.uses(share.filled) and one.uses(share.affected) and is_felt(one.item, share.cap) {
      take_turns(machine, one, other)
        or is_outweighed(share, one.item, other.item)
        or split_leaves(machine, share.affected) is not none
        or flags.has(Limit {
          item: one.item,
          socket: share.affected,
          cap: share.cap,
          cause: :sharing(other.item, share.filled),
        })
    }
  }
}

proof fn gives_way_to(machine: Machine, one: Seated, loser: Limit, winner: Limit) {
  require is_fair(machine, one, loser) and is_fair(machine, one, winner)
  claim if winner.outranks(loser) { may_give_way(machine, one, loser) }

  if not winner.outranks(loser) { return }
  item = loser.cause.item() else return
  culprit = machine.find(item) else return
  is_placed_to_blame(machine, one, loser, culprit)
  is_placed_to_blame(machine, one, winner, culprit)
  if (loser.cause, winner.cause) is (:sharing(_, filled), :sharing(_, _))
      and split_leaves(machine, loser.socket) is none {
    has_one_cap(
      machine.chassis.board,
      Share { filled, affected: loser.socket, cap: loser.cap },
      Share { filled, affected: loser.socket, cap: winner.cap },
    )
  }
}

// What kind of part a culprit is, and so which of the causes can name the same one.
proof fn is_placed_to_blame(machine: Machine, one: Seated, limit: Limit, culprit: Seated) {
  require is_fair(machine, one, limit)
  require machine.seated.has(culprit) and limit.cause.item() == culprit.item

  spec part = culprit.item.part
  claim match limit.cause {
    :wiring => false
    :processor(_) => part is :processor(_)
    :heat(_) => part is :cooler(_)
    :one_channel(_) | :slower_stick(_) => part is :memory(_)
    :sharing(_, filled) => culprit.seat.socket == filled
      and part is :memory(_) | :card(_) | :drive(_)
      and if part is :memory(_) {
        limit.cap.rate >= 4800 and split_leaves(machine, limit.socket) is none
      }
  }

  if limit.cause is :sharing(_, filled) {
    if split_leaves(machine, limit.socket) is none {
      is_between_seats(machine.chassis.board, Share {
        filled,
        affected: limit.socket,
        cap: limit.cap,
      })
    }

    is_a_seat(machine, culprit, filled)
  }
}

proof fn is_between_seats(board: Board, share: Share) {
  require board.shares().has(share)
  claim share.filled.kind is :memory | :slot | :m2
  claim if share.filled.kind == :memory { share.cap.rate >= 4800 }
}

proof fn has_one_cap(board: Board, share: Share, other: Share) {
  require board.shares().has(share) and board.shares().has(other)
  claim if (share.filled, share.affected) == (other.filled, other.affected) {
    share.cap == other.cap
  }
}

internal proof fn is_a_seat(machine: Machine, one: Seated, socket: Socket) {
  require machine.seated.has(one) and one.uses(socket) and socket.kind is :memory | :slot | :m2
  claim one.seat.socket == socket and one.item.part.seat_kind() == socket.kind
}
