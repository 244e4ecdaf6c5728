// The words that the claims about flags are written in. Some look like the code that they check,
// and have to stay apart from it, so that one slip can't change both.
part of flags

spec fn is_fair(machine: Machine, one: Seated, limit: Limit) -> Bool {
  limit.item == one.item and one.uses(limit.socket) and is_guilty(machine, one, limit)
}

spec fn is_guilty(machine: Machine, one: Seated, flag: Limit) -> Bool {
  opaque

  match flag.cause {
    :wiring => any spot in one.spots() { spot.socket == flag.socket and spot.wiring == flag.cap }
    :processor(by) => machine.find(by) is not none
      and one.seat.is_direct
      and by.part is :processor(chip)
      and feed(machine, chip, one) == flag.cap
    :sharing(by, filled) => (any other in machine.seated {
      other.item == by and other.uses(filled)
    })
      and match split_leaves(machine, flag.socket) {
        some(cap) => is_beside(filled, flag.socket)
          and flag.cap == cap
          and cap.width < one.item.part.full_speed().width
        none => machine.chassis.board.shares().any(
          share => (share.filled, share.affected, share.cap) == (filled, flag.socket, flag.cap)
        )
      }
    :heat(by) => machine.find(by) is not none
      and by.part is :cooler(cooler)
      and one.item.part is :processor(chip)
      and cooler.cools < chip.watts
      and is_throttled(flag.cap, chip, cooler)
    :one_channel(by) => is_half_of_slower(flag.cap, one.item, by)
      and (any other in machine.seated { other.item == by and take_turns(machine, one, other) })
    :slower_stick(by) => machine.find(by) is not none
      and is_slower_stick(by, one.item)
      and flag.cap == by.part.full_speed()
  }
}

// Whether each of these shares that bears on the part has its limit, unless a split replaces it.
spec fn has_limits_for(limits: [Limit], machine: Machine, one: Seated, shares: [Share]) -> Bool {
  every share in shares {
    if one.uses(share.affected)
        and split_leaves(machine, share.affected) is none
        and machine.holder_of(share.filled) is some(other) {
      limits.has(Limit {
        item: one.item,
        socket: share.affected,
        cap: share.cap,
        cause: :sharing(other.item, share.filled),
      })
    }
  }
}

// The most that a processor can give a part in a socket that it feeds. M.2 A has four lanes of its
// own, of the processor's generation.
spec fn feed(machine: Machine, chip: Processor, one: Seated) -> Speed {
  opaque

  if one.seat.socket == :m2a { return Speed { width: 4, rate: chip.lanes.rate } }
  split_leaves(machine, one.seat.socket) else chip.lanes
}

// Whether `filled` is one of the other sockets in a split.
spec fn is_beside(filled: Socket, socket: Socket) -> Bool {
  filled != socket and filled is :slot1 | :slot3 | :m2b
}

// A processor keeps its cores, and gives up 10 MHz for each watt that its cooler can't take away.
spec fn is_throttled(speed: Speed, chip: Processor, cooler: Cooler) -> Bool {
  speed.width == chip.cores and chip.mhz - speed.rate == 10 * max(0, chip.watts - cooler.cools)
}

// Whether these two fill one memory channel, while the other channel is empty.
spec fn take_turns(machine: Machine, one: Seated, other: Seated) -> Bool {
  match (one.seat.socket, other.seat.socket) {
    (:a1, :a2) | (:a2, :a1) => every it in machine.seated { it.seat.socket is not :b1 | :b2 }
    (:b1, :b2) | (:b2, :b1) => every it in machine.seated { it.seat.socket is not :a1 | :a2 }
    else => false
  }
}

spec fn is_half_of_slower(cap: Speed, one: Item, other: Item) -> Bool {
  cap.width == 1 and cap.rate == min(one.part.full_speed().rate, other.part.full_speed().rate) / 2
}

spec fn is_slower_stick(other: Item, than: Item) -> Bool {
  (other.part, than.part) is (:memory(slow), :memory(fast)) and slow.transfers < fast.transfers
}

spec fn holds_to_pace(flag: Limit, other: Item) -> Bool {
  flag.cause.item() == other and flag.cap.rate <= other.part.full_speed().rate
}

// Whether the other stick's own speed holds this one back at least as much as their share does.
spec fn is_outweighed(share: Share, item: Item, other: Item) -> Bool {
  is_slower_stick(other, item) and other.part.full_speed().rate <= share.cap.rate
}

spec fn lanes_used(machine: Machine, socket: Socket) -> Int {
  if machine.holder_of(socket) is some(one) { speed_of(machine, one).width } else { 0 }
}

spec fn is_within(speed: Speed, cap: Speed) -> Bool {
  speed.width <= cap.width and speed.rate <= cap.rate
}
