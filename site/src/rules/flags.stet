// Works out how fast each seated part runs, and what's responsible when it's held back.
import ../catalog/boards { Board, Share }
import ../catalog/parts { Cooler, Processor }
import ../catalog/sockets { Socket, Spot }
import ../catalog/speed { Speed, channel, pcie }
import ./chassis { Chassis }
import ./machine { Item, Machine, Seated }
import ./split { split_cap, split_leaves, split_sockets }

part flags/specs, flags/promises, proofs/flags

pub type Cause =
  | wiring           // The board gives the socket no more than this.
  | processor(Item)  // The socket's lanes come from this processor, which has no more.
  | sharing(by: Item, filled: Socket)
  | heat(cooler: Item)
  | one_channel(Item)  // This stick is on the same memory channel, and the other channel is empty.
  | slower_stick(Item)

// The part that's responsible, or none if that's the board.
pub table Cause.item(self) -> Item? {
  :wiring => none
  :processor(by) or :sharing(by, _) or :heat(by) or :one_channel(by) or :slower_stick(by) => by
}

// Something that keeps `item`, in `socket`, from going faster than `cap`. A limit that a part would
// feel is called a flag.
pub data Limit { item: Item, socket: Socket, cap: Speed, cause: Cause }

pub fn is_felt(item: Item, cap: Speed) -> Bool {
  claim result == (item.part.full_speed().held_to(cap) != item.part.full_speed())

  cap.width < item.part.full_speed().width or cap.rate < item.part.full_speed().rate
}

pub fn speed_of(machine: Machine, one: Seated) -> Speed {
  claim (result == one.item.part.full_speed()) == flags_on(machine, one).is_empty()
  claim result.is_off() == (any flag in flags_on(machine, one) { flag.cap.is_off() })
  claim every flag in flags_on(machine, one) { result.held_to(flag.cap) == result }

  // It's no slower than its tightest flags make it, and no faster than it was built to be.
  spec full = one.item.part.full_speed()
  claim result.width <= full.width and result.rate <= full.rate
  claim result.width == full.width
    or (any flag in flags_on(machine, one) { flag.cap.width == result.width })
  claim result.rate == full.rate
    or (any flag in flags_on(machine, one) { flag.cap.rate == result.rate })

  var speed = one.item.part.full_speed()
  for flag in flags_on(machine, one) { speed = speed.held_to(flag.cap) }
  speed
}

pub fn flags_on(machine: Machine, one: Seated) -> List<Limit> {
  spec item = one.item
  spec shares = machine.chassis.board.shares()

  // A part that loses lanes to another is flagged, with that other. Sticks that take turns or
  // follow a slower one, and parts in a split, get the next three claims' flags instead.
  claim every share in shares, other in machine.seated {
    if other.uses(share.filled) and one.uses(share.affected) and is_felt(item, share.cap) {
      take_turns(machine, one, other)
        or is_outweighed(share, item, other.item)
        or split_leaves(machine, share.affected) is not none
        or result.has(Limit {
          item,
          socket: share.affected,
          cap: share.cap,
          cause: :sharing(other.item, share.filled),
        })
    }
  }

  // A stick that takes turns with another is held to half the speed of the slower, by that other.
  claim every other in machine.seated {
    if take_turns(machine, one, other) {
      any flag in result {
        flag.cause.item() == other.item and is_half_of_slower(flag.cap, item, other.item)
      }
    }
  }

  // A stick is held back by each slower one, wherever they are, to that one's speed or less.
  claim every other in machine.seated {
    if is_slower_stick(other.item, item) {
      any flag in result { holds_to_pace(flag, other.item) }
    }
  }

  // A part that needs more lanes than a split leaves it is flagged with each other part in the
  // split.
  claim every other in machine.seated {
    if is_beside(other.seat.socket, one.seat.socket)
        and split_leaves(machine, one.seat.socket) is some(cap)
        and cap.width < item.part.full_speed().width {
      result.has(Limit {
        item,
        socket: one.seat.socket,
        cap,
        cause: :sharing(other.item, other.seat.socket),
      })
    }
  }

  // A part is flagged if its socket is too slow for it, or is fed by a processor that's too slow.
  claim every spot in one.spots() {
    if spot.wiring is some(cap) and is_felt(item, cap) {
      result.has(Limit { item, socket: spot.socket, cap, cause: :wiring })
    }
  }

  claim every other in machine.seated {
    if other.item.part is :processor(chip)
        and one.seat.is_direct
        and is_felt(item, feed(machine, chip, one)) {
      result.has(Limit {
        item,
        socket: one.seat.socket,
        cap: feed(machine, chip, one),
        cause: :processor(other.item),
      })
    }
  }

  // And so is a processor that makes more heat than its cooler takes away.
  claim every other in machine.seated {
    if item.part is :processor(chip)
        and other.item.part is :cooler(cooler)
        and cooler.cools < chip.watts {
      any flag in result {
        flag.cause == :heat(other.item) and is_throttled(flag.cap, chip, cooler)
      }
    }
  }

  // There are no false alarms, and no part is blamed unless it's there and has done it.
  claim every flag in result { flag.item == item and is_felt(item, flag.cap) }
  claim every flag in result { one.uses(flag.socket) and is_guilty(machine, one, flag) }

  limits = wiring_limits(one)
    + neighbor_limits(machine, one)
    + sharing_limits(machine, one)
    + split_limits(machine, one)
    + channel_limits(machine, one)
    + stick_limits(machine, one)
  named_once(limits.filter(limit => is_felt(limit.item, limit.cap)))
}

// A culprit is named once, for its tightest limit. So each cause gives all of its limits without a
// thought for the others, and this is the only place where one gives way to another.
fn named_once(limits: [Limit]) -> List<Limit> {
  // No culprit is let off, and no loss of speed is hidden.
  claim every limit in limits {
    any flag in result {
      flag.cause.item() == limit.cause.item() and is_within(flag.cap, limit.cap)
    }
  }

  limits.filter(limit => not limits.any(other => other.outranks(limit)))
}

// Whether this blames the same part as `other` does, for the same socket, and is the one to tell.
fn Limit.outranks(self, other: Limit) -> Bool {
  culprit = @cause.item() else return false
  if other.cause.item() != culprit or other.socket != @socket { return false }

  // Of two that are as tight, a slower stick is told, since no move would mend that.
  if @cap == other.cap {
    return @cause is :slower_stick(_) and other.cause is not :slower_stick(_)
  }

  @cap.width <= other.cap.width and @cap.rate <= other.cap.rate
}

fn wiring_limits(one: Seated) -> List<Limit> {
  one.spots().filter_map(spot => Limit {
    item: one.item,
    socket: spot.socket,
    cap: try spot.wiring,
    cause: :wiring,
  })
}

// A processor limits the sockets that it feeds, and a cooler limits the processor.
fn neighbor_limits(machine: Machine, one: Seated) -> List<Limit> {
  claim every limit in result { is_fair(machine, one, limit) }
  claim every other in machine.seated {
    if other.item.part is :processor(chip) and one.seat.is_direct {
      result.has(Limit {
        item: one.item,
        socket: one.seat.socket,
        cap: feed(machine, chip, one),
        cause: :processor(other.item),
      })
    }
  }

  claim every other in machine.seated {
    if (one.item.part, other.item.part) is (:processor(chip), :cooler(cooler))
        and cooler.cools < chip.watts {
      any limit in result {
        limit.cause == :heat(other.item)
          and is_throttled(limit.cap, chip, cooler)
          and is_felt(limit.item, limit.cap)
      }
    }
  }

  split = split_cap(machine, one.seat.socket)
  machine.seated.filter_map(other => neighbor_limit(one, other.item, split))
}

fn neighbor_limit(one: Seated, other: Item, split: Speed?) -> Limit? {
  (item, socket) = (one.item, one.seat.socket)
  match (item.part, other.part) {
    (_, :processor(chip)) if one.seat.is_direct => Limit {
      item,
      socket,
      cap: split else lanes_for(chip, socket),
      cause: :processor(other),
    }
    (:processor(chip), :cooler(cooler)) if cooler.cools < chip.watts => Limit {
      item,
      socket,
      cap: throttled(chip, cooler),
      cause: :heat(other),
    }
    else => none
  }
}

// What a processor gives a socket that it feeds, outside a split.
pub fn lanes_for(chip: Processor, socket: Socket) -> Speed {
  if socket == :m2a { Speed { ..chip.lanes, width: 4 } } else { chip.lanes }
}

fn throttled(chip: Processor, cooler: Cooler) -> Speed {
  proved require cooler.cools < chip.watts
  claim is_throttled(result, chip, cooler)
  claim never panics

  Speed { width: chip.cores, rate: chip.mhz - 10 * (chip.watts - cooler.cools) }
}

// It's filling a socket that counts, even if the part in it has been switched off itself.
fn sharing_limits(machine: Machine, one: Seated) -> List<Limit> {
  claim every limit in result {
    any share in machine.chassis.board.shares() { is_from_share(machine, one, limit, share) }
  }

  claim every share in machine.chassis.board.shares() {
    if one.uses(share.affected) and machine.holder_of(share.filled) is some(other) {
      result.has(Limit {
        item: one.item,
        socket: share.affected,
        cap: share.cap,
        cause: :sharing(other.item, share.filled),
      })
    }
  }

  machine.chassis.board.shares().filter_map(share => {
    if not one.uses(share.affected) { return none }
    other = try machine.holder_of(share.filled)
    Limit {
      item: one.item,
      socket: share.affected,
      cap: share.cap,
      cause: :sharing(other.item, share.filled),
    }
  })
}

// The other parts in a split only take lanes. Its generation is the processor's doing alone.
fn split_limits(machine: Machine, one: Seated) -> List<Limit> {
  claim every limit in result { is_fair(machine, one, limit) }
  claim every other in machine.seated {
    if is_beside(other.seat.socket, one.seat.socket)
        and split_leaves(machine, one.seat.socket) is some(cap)
        and cap.width < one.item.part.full_speed().width {
      result.has(Limit {
        item: one.item,
        socket: one.seat.socket,
        cap,
        cause: :sharing(other.item, other.seat.socket),
      })
    }
  }

  split_sockets.filter(socket => one.uses(socket)).flat_map(socket => {
    cap = split_cap(machine, socket) else return []
    if one.item.part.full_speed().width <= cap.width { return [] }
    split_sockets.filter_map(filled => {
      if filled == socket { return none }
      other = try machine.holder_of(filled)
      Limit { item: one.item, socket, cap, cause: :sharing(other.item, filled) }
    })
  })
}

// While the other memory channel is empty, two sticks on one take turns, at the slower one's pace.
fn channel_limits(machine: Machine, one: Seated) -> List<Limit> {
  claim every limit in result {
    is_fair(machine, one, limit) and is_felt(one.item, limit.cap)
  }

  claim every other in machine.seated {
    if take_turns(machine, one, other) {
      any limit in result {
        limit.cause.item() == other.item and is_half_of_slower(limit.cap, one.item, other.item)
      }
    }
  }

  machine.seated.filter_map(other => {
    if not share_only_channel(machine, one, other) { return none }
    slower = min(one.item.part.full_speed().rate, other.item.part.full_speed().rate)
    Limit {
      item: one.item,
      socket: one.seat.socket,
      cap: channel(slower / 2),
      cause: :one_channel(other.item),
    }
  })
}

// Every stick runs at the pace of the slowest.
fn stick_limits(machine: Machine, one: Seated) -> List<Limit> {
  claim every limit in result { is_fair(machine, one, limit) }
  claim every other in machine.seated {
    if is_slower_stick(other.item, one.item) { result.any(it => holds_to_pace(it, other.item)) }
  }

  :memory(own) = one.item.part else return []
  machine.seated.filter_map(other => {
    :memory(theirs) = other.item.part else return none
    if theirs.transfers >= own.transfers { return none }
    Limit {
      item: one.item,
      socket: one.seat.socket,
      cap: channel(theirs.transfers),
      cause: :slower_stick(other.item),
    }
  })
}

fn share_only_channel(machine: Machine, one: Seated, other: Seated) -> Bool {
  claim result == take_turns(machine, one, other)

  own = one.seat.socket.channel() else return false
  other.seat.socket != one.seat.socket
    and other.seat.socket.channel() == own
    and not machine.seated.any(it => it.seat.socket.channel() is some(theirs) and theirs != own)
}
