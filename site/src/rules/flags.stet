// Works out how fast each seated part runs, and what's responsible when it's held back. The causes
// are in flags/, by subject. A new one has to be added to arranging.stet too.
import ../catalog/boards { Board, Share }
import ../catalog/parts { Cooler, Processor }
import ../catalog/sockets { Socket, Spot }
import ../catalog/speed { Speed, channel, pcie }
import ./chassis { Chassis }
import ./machine { Item, Machine, Seated }
import ./split { split_cap, split_leaves, split_sockets }

part flags/lanes, flags/heat, flags/memory, flags/specs, flags/promises, proofs/flags

pub type Cause =
  | wiring           // The board gives the socket no more than this.
  | processor(Item)  // The socket's lanes come from this processor, which has no more.
  | sharing(by: Item, filled: Socket)
  | heat(cooler: Item)
  | one_channel(Item)  // This stick is on the same memory channel, and the other channel is empty.
  | slower_stick(Item)

// The part that's responsible, or none if that's the board.
pub table Cause.item(self) -> Item? {
  :wiring => none
  :processor(by) or :sharing(by, _) or :heat(by) or :one_channel(by) or :slower_stick(by) => by
}

// Something that keeps `item`, in `socket`, from going faster than `cap`. A limit that a part would
// feel is called a flag.
pub data Limit { item: Item, socket: Socket, cap: Speed, cause: Cause }

pub fn is_felt(item: Item, cap: Speed) -> Bool {
  claim result == (item.part.full_speed().held_to(cap) != item.part.full_speed())

  cap.width < item.part.full_speed().width or cap.rate < item.part.full_speed().rate
}

pub fn speed_of(machine: Machine, one: Seated) -> Speed {
  claim (result == one.item.part.full_speed()) == flags_on(machine, one).is_empty()
  claim result.is_off() == (any flag in flags_on(machine, one) { flag.cap.is_off() })
  claim every flag in flags_on(machine, one) { result.held_to(flag.cap) == result }

  // It's no slower than its tightest flags make it, and no faster than it was built to be.
  spec full = one.item.part.full_speed()
  claim result.width <= full.width and result.rate <= full.rate
  claim result.width == full.width
    or (any flag in flags_on(machine, one) { flag.cap.width == result.width })
  claim result.rate == full.rate
    or (any flag in flags_on(machine, one) { flag.cap.rate == result.rate })

  var speed = one.item.part.full_speed()
  for flag in flags_on(machine, one) { speed = speed.held_to(flag.cap) }
  speed
}

pub fn flags_on(machine: Machine, one: Seated) -> List<Limit> {
  spec item = one.item
  spec shares = machine.chassis.board.shares()

  // A part that loses lanes to another is flagged, with that other. Sticks that take turns or
  // follow a slower one, and parts in a split, get the next three claims' flags instead.
  claim every share in shares, other in machine.seated {
    if other.uses(share.filled) and one.uses(share.affected) and is_felt(item, share.cap) {
      take_turns(machine, one, other)
        or is_outweighed(share, item, other.item)
        or split_leaves(machine, share.affected) is not none
        or result.has(Limit {
          item,
          socket: share.affected,
          cap: share.cap,
          cause: :sharing(other.item, share.filled),
        })
    }
  }

  // A stick that takes turns with another is held to half the speed of the slower, by that other.
  claim every other in machine.seated {
    if take_turns(machine, one, other) {
      any flag in result {
        flag.cause.item() == other.item and is_half_of_slower(flag.cap, item, other.item)
      }
    }
  }

  // A stick is held back by each slower one, wherever they are, to that one's speed or less.
  claim every other in machine.seated {
    if is_slower_stick(other.item, item) {
      any flag in result { holds_to_pace(flag, other.item) }
    }
  }

  // A part that needs more lanes than a split leaves it is flagged with each other part in the
  // split.
  claim every other in machine.seated {
    if is_beside(other.seat.socket, one.seat.socket)
        and split_leaves(machine, one.seat.socket) is some(cap)
        and cap.width < item.part.full_speed().width {
      result.has(Limit {
        item,
        socket: one.seat.socket,
        cap,
        cause: :sharing(other.item, other.seat.socket),
      })
    }
  }

  // A part is flagged if its socket is too slow for it, or is fed by a processor that's too slow.
  claim every spot in one.spots() {
    if spot.wiring is some(cap) and is_felt(item, cap) {
      result.has(Limit { item, socket: spot.socket, cap, cause: :wiring })
    }
  }

  claim every other in machine.seated {
    if other.item.part is :processor(chip)
        and one.seat.is_direct
        and is_felt(item, feed(machine, chip, one)) {
      result.has(Limit {
        item,
        socket: one.seat.socket,
        cap: feed(machine, chip, one),
        cause: :processor(other.item),
      })
    }
  }

  // And so is a processor that makes more heat than its cooler takes away.
  claim every other in machine.seated {
    if item.part is :processor(chip)
        and other.item.part is :cooler(cooler)
        and cooler.cools < chip.watts {
      any flag in result {
        flag.cause == :heat(other.item) and is_throttled(flag.cap, chip, cooler)
      }
    }
  }

  // There are no false alarms, and no part is blamed unless it's there and has done it.
  claim every flag in result { flag.item == item and is_felt(item, flag.cap) }
  claim every flag in result { one.uses(flag.socket) and is_guilty(machine, one, flag) }

  // A part's flags are told in this order.
  limits = wiring_limits(one)
    + lane_limits(machine, one)
    + heat_limits(machine, one)
    + memory_limits(machine, one)
  felt = limits.filter(limit => is_felt(limit.item, limit.cap))
  flags = named_once(felt)

  proof {
    only_sticks_give_way(machine, one, limits, felt, flags)
    tells_every_share(machine, one, limits, flags)
  }

  flags
}

// A culprit is named once, for its tightest limit. So each cause gives all of its limits without a
// thought for the others, and they're only compared here.
fn named_once(limits: [Limit]) -> List<Limit> {
  // No culprit is let off, and no loss of speed is hidden.
  claim every limit in limits {
    any flag in result {
      flag.cause.item() == limit.cause.item() and is_within(flag.cap, limit.cap)
    }
  }

  claim every flag in result { limits.has(flag) }
  claim every limit in limits { result.has(limit) or is_outranked(limit, limits) }

  proof each_has_a_tightest(limits)
  limits.filter(limit => not limits.any(other => other.outranks(limit)))
}

// Whether this blames the same part as `other` does, for the same socket, and is the one to tell.
fn Limit.outranks(self, other: Limit) -> Bool {
  culprit = @cause.item() else return false
  if other.cause.item() != culprit or other.socket != @socket { return false }

  // Of two that are as tight, a slower stick is told, since no move would mend that.
  if @cap == other.cap {
    return @cause is :slower_stick(_) and other.cause is not :slower_stick(_)
  }

  @cap.width <= other.cap.width and @cap.rate <= other.cap.rate
}

fn wiring_limits(one: Seated) -> List<Limit> {
  one.spots().filter_map(spot => Limit {
    item: one.item,
    socket: spot.socket,
    cap: try spot.wiring,
    cause: :wiring,
  })
}

// It's filling a socket that counts, even if the part in it has been switched off itself.
fn share_limits(machine: Machine, one: Seated, shares: [Share]) -> List<Limit> {
  proved require every share in shares { machine.chassis.board.shares().has(share) }
  claim every limit in result {
    shares.any(share => share.affected == limit.socket)
      and (is_fair(machine, one, limit) or split_leaves(machine, limit.socket) is not none)
  }

  claim has_limits_for(result, machine, one, shares)

  shares.filter_map(share => {
    if not one.uses(share.affected) { return none }
    other = try machine.holder_of(share.filled)
    Limit {
      item: one.item,
      socket: share.affected,
      cap: share.cap,
      cause: :sharing(other.item, share.filled),
    }
  })
}
