// Lemmas for the claims in arranging.stet. They show that any `rival` arrangement is on the menus,
// so the search can't come back with nothing.
part of arranging

spec fn is_need(items: [Item], need: Need) -> Bool {
  cables = need.item.part.hookup_kinds()
  items.has(need.item)
    and 0 <= need.position <= cables.size
    and need.kind
      == if need.position == 0 { need.item.part.seat_kind() } else { cables[need.position - 1] }
}

spec fn are_needs(items: [Item], needs: [Need]) -> Bool {
  (every need in needs { is_need(items, need) })
    and if items.all_distinct(item => item) {
      needs.all_distinct(need => (need.item, need.position))
    }
}

// How the rival meets a need.
spec fn spot_for(rival: Machine, need: Need) -> Spot {
  opaque

  one = rival.find(need.item) else return Spot { socket: :cpu, rect: Rect(0, 0, 0, 0) }
  one.hookups.get(need.position - 1) else one.seat
}

spec fn meets(one: Seated, need: Need, spot: Spot) -> Bool {
  one.item == need.item
    and 0 <= need.position <= one.hookups.size
    and spot == if need.position == 0 { one.seat } else { one.hookups[need.position - 1] }
}

spec fn leaves_empty(rival: Machine, bars: SocketSet) -> Bool {
  every one in rival.seated {
    every socket: Socket { not (bars.has(socket) and one.uses(socket)) }
  }
}

spec fn admits(menu: [Choice], rival: Machine, need: Need) -> Bool {
  any choice in menu {
    choice.socket == spot_for(rival, need).socket and leaves_empty(rival, choice.bars)
  }
}

spec fn is_unflagged(rival: Machine, one: Seated) -> Bool {
  rival.seated.has(one) and flags_on(rival, one) returns _ and flags_on(rival, one).is_empty()
}

proof fn seats_all(rival: Machine, items: [Item]) {
  require is_arrangement(rival, rival.chassis, items)
  claim every item in items {
    any one in rival.seated { one.item == item }
  }

  claim every one in rival.seated { items.has(one.item) and is_unflagged(rival, one) }
  claim items.all_distinct(item => item)

  permutation_distinct(rival.seated.map(one => one.item), items, item => item)
}

proof fn is_met(rival: Machine, items: [Item], need: Need) {
  require is_arrangement(rival, rival.chassis, items) and is_need(items, need)

  spec spot = spot_for(rival, need)
  claim rival.find(need.item) is some(one)
    and is_unflagged(rival, one)
    and meets(one, need, spot)
    and one.uses(spot.socket)
  claim rival.spots.has(spot) and spot.socket.kind == need.kind
}

proof fn are_met_apart(rival: Machine, items: [Item], need: Need, other: Need) {
  require is_arrangement(rival, rival.chassis, items)
    and is_need(items, need)
    and is_need(items, other)
  require (need.item, need.position) != (other.item, other.position)
  claim spot_for(rival, need).socket != spot_for(rival, other).socket

  is_met(rival, items, need)
  is_met(rival, items, other)
}

proof fn all_are_met_apart(rival: Machine, items: [Item], needs: [Need]) {
  require is_arrangement(rival, rival.chassis, items) and are_needs(items, needs)
  claim needs.all_distinct(need => spot_for(rival, need).socket)

  seats_all(rival, items)
  prove every i in 0..needs.size {
    every j in 0..i {
      spot_for(rival, needs[i]).socket != spot_for(rival, needs[j]).socket
    }
  } by {
    are_met_apart(rival, items, needs[i], needs[j])
  }
}

proof fn needs_are_met(rival: Machine, items: [Item], needs: [Need], kind: Kind) {
  require is_arrangement(rival, rival.chassis, items) and are_needs(items, needs)
  claim has_enough(rival.spots, needs, kind)

  all_are_met_apart(rival, items, needs)
  sockets = rival.spots.filter(spot => spot.socket.kind == kind).map(spot => spot.socket)
  alike = needs.filter(need => need.kind == kind)
  prove every need in alike { sockets.has(spot_for(rival, need).socket) } by {
    is_met(rival, items, need)
  }

  pigeonhole(alike, need => spot_for(rival, need).socket, sockets)
}

proof fn is_on_the_menus(rival: Machine, items: [Item], needs: List<Need>, menus: [List<Choice>]) {
  require is_arrangement(rival, rival.chassis, items) and are_needs(items, needs)
  require menus.size == needs.size and (every at, need in needs { admits(menus[at], rival, need) })
  claim any way: List<Socket> { is_way(menus, way) }

  all_are_met_apart(rival, items, needs)
  used = needs.map(need => spot_for(rival, need).socket)
  prove every at in 0..used.size {
    any one in rival.seated { one.uses(used[at]) }
  } by {
    is_met(rival, items, needs[at])
  }

  // The rival's own sockets are that way.
  prove is_way(menus, used)
}

proof fn is_suitable(rival: Machine, items: [Item], need: Need) {
  require is_arrangement(rival, rival.chassis, items) and is_need(items, need)

  spec spot = spot_for(rival, need)
  claim rival.spots.has(spot) and suits(rival.chassis, items, need, spot)

  seats_all(rival, items)
  is_met(rival, items, need)
  one = rival.find(need.item) else return
  prove one.spots()[need.position] == spot
  prove every other in rival.seated { not holds_back(other.item, one.item, one.seat) } by {
    is_not_held_back(rival, one, other)
  }
}

proof fn is_not_held_back(rival: Machine, one: Seated, other: Seated) {
  require is_unflagged(rival, one) and rival.seated.has(other)
  claim not holds_back(other.item, one.item, one.seat)
}

proof fn bars_nothing_used(rival: Machine, empty: Machine, items: [Item], need: Need, spot: Spot) {
  require is_arrangement(rival, empty.chassis, items) and is_need(items, need)
  require spot == spot_for(rival, need)
  claim if covered(empty, need, spot) returns bars { leaves_empty(rival, bars) }
  claim if lane_takers(empty.chassis, need.item, spot.socket) returns bars {
    leaves_empty(rival, bars)
  }

  claim if channel_takers(items, spot.socket) returns bars { leaves_empty(rival, bars) }
  claim if split_takers(empty.chassis, items, need.item, spot.socket) returns sets {
    any bars in sets { leaves_empty(rival, bars) }
  }

  is_met(rival, items, need)
  one = rival.find(need.item) else return
  covers_nothing(rival, one, empty, need, spot)
  loses_no_lanes(rival, one, spot.socket)
  takes_no_turns(rival, one, items, spot.socket)
  has_enough_of_split(rival, one, items, spot.socket)
}

proof fn covers_nothing(rival: Machine, one: Seated, empty: Machine, need: Need, seat: Spot) {
  require rival.chassis == empty.chassis and rival.seated.has(one) and meets(one, need, seat)
  claim if covered(empty, need, seat) returns bars { leaves_empty(rival, bars) }

  if need.position != 0 { return }
  prove every other in rival.seated, spot in rival.spots {
    if covers(one.item.part, one.seat, spot) { not other.uses(spot.socket) }
  } by {
    is_unused(rival, one, other, spot)
  }
}

proof fn is_unused(rival: Machine, one: Seated, other: Seated, spot: Spot) {
  require rival.seated.has(one) and rival.seated.has(other)
  require rival.spots.has(spot) and covers(one.item.part, one.seat, spot)
  claim not other.uses(spot.socket)

  prove rival.spots.has(other.seat) and (every it in other.hookups { rival.spots.has(it) })
}

proof fn loses_no_lanes(rival: Machine, one: Seated, socket: Socket) {
  require is_unflagged(rival, one) and one.uses(socket)
  claim if lane_takers(rival.chassis, one.item, socket) returns bars { leaves_empty(rival, bars) }

  prove every share in rival.chassis.board.shares(), other in rival.seated {
    if share.affected == socket and is_felt(one.item, share.cap) { not other.uses(share.filled) }
  } by {
    split_hides_no_share(rival, one, share)
  }
}

proof fn takes_no_turns(rival: Machine, one: Seated, items: [Item], socket: Socket) {
  require is_arrangement(rival, rival.chassis, items)
    and is_unflagged(rival, one)
    and one.uses(socket)
  claim if channel_takers(items, socket) returns bars { leaves_empty(rival, bars) }

  if socket.channel() is none { return }
  is_a_seat(rival, one, socket)
  prove every other in rival.seated, mate: Socket {
    if other.uses(mate) and mate != socket and mate.channel() == socket.channel() {
      items.count(item => item.part is :memory(_)) >= 3
    }
  } by {
    is_a_seat(rival, other, mate)
    has_third_stick(rival, one, other, items)
  }
}

proof fn has_third_stick(rival: Machine, one: Seated, other: Seated, items: [Item]) {
  require is_arrangement(rival, rival.chassis, items)
    and is_unflagged(rival, one)
    and rival.seated.has(other)

  spec own = one.seat.socket.channel()

  require own is not none
    and other.seat.socket.channel() == own
    and other.seat.socket != one.seat.socket

  claim items.count(item => item.part is :memory(_)) >= 3

  // They aren't flagged for taking turns, so the other channel has a stick too.
  prove any it in rival.seated {
    it.seat.socket.kind == :memory and it.seat.socket.channel() != own
  }

  third = rival.seated.first_where(
    it => it.seat.socket.kind == :memory and it.seat.socket.channel() != own
  ) else return
  sticks = items.filter(item => item.part is :memory(_))
  prove every it in rival.seated {
    if it.seat.socket.kind == :memory { sticks.has(it.item) }
  } by {
    seats_all(rival, items)
  }

  prove one.seat.socket.kind == :memory and other.seat.socket.kind == :memory
  prove sticks.has(one.item) and sticks.has(other.item) and sticks.has(third.item)
}

proof fn has_enough_of_split(rival: Machine, one: Seated, items: [Item], socket: Socket) {
  require is_arrangement(rival, rival.chassis, items)
    and is_unflagged(rival, one)
    and one.uses(socket)
  claim if split_takers(rival.chassis, items, one.item, socket) returns sets {
    any bars in sets { leaves_empty(rival, bars) }
  }

  if not is_in_split(rival.chassis, items, socket) { return }

  seats_all(rival, items)
  prove every it in rival.seated {
    if it.item.part is :processor(_) { it.uses(:cpu) }
  }

  is_free = (
    rival.holder_of(:slot1) is none,
    rival.holder_of(:slot3) is none,
    rival.holder_of(:m2b) is none,
  )
  split_is_never_hidden(rival, one, socket)
  empty = split_subsets.first_where(it => (it.has(:slot1), it.has(:slot3), it.has(:m2b)) == is_free)
    else return
  prove is_enough(empty, one.item, socket) and leaves_empty(rival, SocketSet.of(empty))
}
