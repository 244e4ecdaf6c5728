// What slows a memory stick. One other stick may do so in all three ways, and `named_once` then
// keeps the tightest.
part of flags

fn memory_limits(machine: Machine, one: Seated) -> List<Limit> {
  claim every limit in result { is_fair(machine, one, limit) }
  claim has_limits_for(result, machine, one, machine.chassis.board.channel_shares())

  claim every other in machine.seated {
    if take_turns(machine, one, other) {
      any limit in result {
        limit.cause == :one_channel(other.item)
          and is_half_of_slower(limit.cap, one.item, other.item)
          and is_felt(one.item, limit.cap)
      }
    }
  }

  claim every other in machine.seated {
    if is_slower_stick(other.item, one.item) { result.any(it => holds_to_pace(it, other.item)) }
  }

  channel_limits(machine, one) + turn_limits(machine, one) + pace_limits(machine, one)
}

// Two sticks on one channel are held to the board's figure for that.
fn channel_limits(machine: Machine, one: Seated) -> List<Limit> {
  share_limits(machine, one, machine.chassis.board.channel_shares())
}

// While the other memory channel is empty, two sticks on one take turns, at the slower one's pace.
fn turn_limits(machine: Machine, one: Seated) -> List<Limit> {
  machine.seated.filter_map(other => {
    if not share_only_channel(machine, one, other) { return none }
    slower = min(one.item.part.full_speed().rate, other.item.part.full_speed().rate)
    Limit {
      item: one.item,
      socket: one.seat.socket,
      cap: channel(slower / 2),
      cause: :one_channel(other.item),
    }
  })
}

fn share_only_channel(machine: Machine, one: Seated, other: Seated) -> Bool {
  claim result == take_turns(machine, one, other)

  own = one.seat.socket.channel() else return false
  other.seat.socket != one.seat.socket
    and other.seat.socket.channel() == own
    and not machine.seated.any(it => it.seat.socket.channel() is some(theirs) and theirs != own)
}

// Every stick runs at the pace of the slowest.
fn pace_limits(machine: Machine, one: Seated) -> List<Limit> {
  :memory(own) = one.item.part else return []
  machine.seated.filter_map(other => {
    :memory(theirs) = other.item.part else return none
    if theirs.transfers >= own.transfers { return none }
    Limit {
      item: one.item,
      socket: one.seat.socket,
      cap: channel(theirs.transfers),
      cause: :slower_stick(other.item),
    }
  })
}
