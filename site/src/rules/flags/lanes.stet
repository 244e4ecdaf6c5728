// What takes data lanes from a card or a drive: the processor that feeds its socket, and the parts
// in the sockets that share with it.
part of flags

// A socket's lanes are shared out by a split if it's in one, and otherwise by the board.
fn lane_limits(machine: Machine, one: Seated) -> List<Limit> {
  claim every limit in result { is_fair(machine, one, limit) }

  claim every other in machine.seated {
    if other.item.part is :processor(chip) and one.seat.is_direct {
      result.has(Limit {
        item: one.item,
        socket: one.seat.socket,
        cap: feed(machine, chip, one),
        cause: :processor(other.item),
      })
    }
  }

  claim has_limits_for(result, machine, one, machine.chassis.board.lane_shares())

  claim every other in machine.seated {
    if is_beside(other.seat.socket, one.seat.socket)
        and split_leaves(machine, one.seat.socket) is some(cap)
        and cap.width < one.item.part.full_speed().width {
      result.has(Limit {
        item: one.item,
        socket: one.seat.socket,
        cap,
        cause: :sharing(other.item, other.seat.socket),
      })
    }
  }

  by_board = share_limits(machine, one, machine.chassis.board.lane_shares())
    .filter(limit => split_cap(machine, limit.socket) is none)
  feed_limits(machine, one) + by_board + split_limits(machine, one)
}

// A processor limits the sockets that it feeds.
fn feed_limits(machine: Machine, one: Seated) -> List<Limit> {
  if not one.seat.is_direct { return [] }
  socket = one.seat.socket
  machine.seated.filter_map(other => {
    :processor(chip) = other.item.part else return none
    cap = split_cap(machine, socket) else lanes_for(chip, socket)
    Limit { item: one.item, socket, cap, cause: :processor(other.item) }
  })
}

// What a processor gives a socket that it feeds, outside a split.
pub fn lanes_for(chip: Processor, socket: Socket) -> Speed {
  if socket == :m2a { Speed { ..chip.lanes, width: 4 } } else { chip.lanes }
}

// The other parts in a split only take lanes. Its generation is the processor's doing alone.
fn split_limits(machine: Machine, one: Seated) -> List<Limit> {
  (item, socket) = (one.item, one.seat.socket)
  cap = split_cap(machine, socket) else return []
  if item.part.full_speed().width <= cap.width { return [] }
  split_sockets.filter_map(filled => {
    if filled == socket { return none }
    other = try machine.holder_of(filled)
    Limit { item, socket, cap, cause: :sharing(other.item, filled) }
  })
}
