// Seats a whole set of parts at once, so that none is flagged. Seating takes a part at a time, and
// can miss an arrangement. This misses none.
import ../catalog/geometry { Rect }
import ../catalog/sockets { Kind, Socket, Spot }
import ./chassis { Chassis, covers, misfit }
import ./flags {
  flags_on, is_a_seat, is_felt, lanes_for, split_hides_no_share, split_is_never_hidden,
}
import ./machine { Item, Machine, Seated }
import ./matching { Choice, cheapest, is_way }
import ./socket_set { SocketSet }
import ./split { split, split_sockets, splits_lanes }

part proofs/arranging

// Moving one part costs more than moving every cable.
const cable_cost = 1
const seat_cost = Socket.all.size

// One socket that a part needs. Its `position` is 0 for the seat, and counts on through the cables.
data Need { item: Item, position: Int, kind: Kind }

// Whether just these parts are seated, in any sockets and any order, with no flag.
pub spec fn is_arrangement(machine: Machine, chassis: Chassis, items: [Item]) -> Bool {
  opaque

  machine.chassis == chassis
    and is_permutation(machine.seated.map(one => one.item), items)
    and (every one in machine.seated {
      flags_on(machine, one) returns _ and flags_on(machine, one).is_empty()
    })
}

// Of all the arrangements, this takes one that moves the least from `before`.
pub fn arrange(chassis: Chassis, items: [Item], before: Machine) -> Machine? {
  claim if result is some(machine) { is_arrangement(machine, chassis, items) }
  claim every rival: Machine {
    if is_arrangement(rival, chassis, items) { result is not none }
  }

  empty = Machine(chassis)
  needs = needs_of(items)
  prove every rival: Machine, kind: Kind {
    if is_arrangement(rival, chassis, items) { has_enough(empty.spots, needs, kind) }
  } by {
    needs_are_met(rival, items, needs, kind)
  }

  if not Kind.all.all(kind => has_enough(empty.spots, needs, kind)) { return none }

  menus = needs.map(need => menu(empty, items, need, before))
  prove every rival: Machine {
    if is_arrangement(rival, chassis, items) {
      any way: List<Socket> { is_way(menus, way) }
    }
  } by {
    is_on_the_menus(rival, items, needs, menus)
  }

  sockets = try cheapest(menus)
  assembled(chassis, items, needs, sockets)
}

// The search is quickest when needs of one kind are together.
fn needs_of(items: [Item]) -> List<Need> {
  claim are_needs(items, result)

  var needs = List<Need>()
  for at, item in items {
    invariant are_needs(items, needs) and (every need in needs { items[..at].has(need.item) })

    for position, kind in [item.part.seat_kind()] + item.part.hookup_kinds() {
      invariant every need in needs {
        items[..at].has(need.item) or (need.item == item and need.position < position)
      }

      needs.push(Need { item, position, kind })
    }
  }

  needs.sorted_by(need => Int(need.kind))
}

// Counting only saves time, since the search would fail too.
fn has_enough(spots: [Spot], needs: [Need], kind: Kind) -> Bool {
  needs.count(need => need.kind == kind) <= spots.count(spot => spot.socket.kind == kind)
}

// Each socket that could meet a need, with those that would have to stay empty.
fn menu(empty: Machine, items: [Item], need: Need, before: Machine) -> List<Choice> {
  claim every rival: Machine {
    if is_arrangement(rival, empty.chassis, items) and is_need(items, need) {
      admits(result, rival, need)
    }
  }

  prove every rival: Machine {
    if is_arrangement(rival, empty.chassis, items) and is_need(items, need) {
      empty.spots.has(spot_for(rival, need))
        and suits(empty.chassis, items, need, spot_for(rival, need))
    }
  } by {
    is_suitable(rival, items, need)
  }

  had = before.find(need.item)?.sockets() else []
  var choices = List<Choice>()
  for at, spot in empty.spots {
    invariant every rival: Machine {
      if is_arrangement(rival, empty.chassis, items)
          and is_need(items, need)
          and empty.spots[..at].has(spot_for(rival, need)) {
        admits(choices, rival, need)
      }
    }

    if suits(empty.chassis, items, need, spot) {
      choices += choices_at(empty, items, need, spot, cost_of(need, spot.socket, had))
    }
  }

  choices
}

fn cost_of(need: Need, socket: Socket, had: [Socket]) -> Int {
  was = had.get(need.position) else return 0
  if was == socket { 0 } else if need.position == 0 { seat_cost } else { cable_cost }
}

fn choices_at(empty: Machine, items: [Item], need: Need, spot: Spot, cost: Int) -> List<Choice> {
  claim every rival: Machine {
    if is_arrangement(rival, empty.chassis, items)
        and is_need(items, need)
        and spot == spot_for(rival, need) {
      admits(result, rival, need)
    }
  }

  socket = spot.socket
  bars = covered(empty, need, spot)
    .union(lane_takers(empty.chassis, need.item, socket))
    .union(channel_takers(items, socket))
  splits = split_takers(empty.chassis, items, need.item, socket)
  prove every rival: Machine {
    if is_arrangement(rival, empty.chassis, items)
        and is_need(items, need)
        and spot == spot_for(rival, need) {
      leaves_empty(rival, bars)
        and (any takers in splits {
          leaves_empty(rival, takers) and leaves_empty(rival, bars.union(takers))
        })
    }
  } by {
    bars_nothing_used(rival, empty, items, need, spot)
  }

  splits.map(takers => Choice { socket, bars: bars.union(takers), cost })
}

// Whether the part could have this socket at its full speed, if no other socket were in its way.
fn suits(chassis: Chassis, items: [Item], need: Need, spot: Spot) -> Bool {
  if spot.socket.kind != need.kind { return false }
  if spot.wiring is some(cap) and is_felt(need.item, cap) { return false }
  if need.position != 0 { return true }
  misfit(chassis.case, need.item.part, spot) is none
    and not items.any(other => holds_back(other, need.item, spot))
}

fn holds_back(other: Item, item: Item, seat: Spot) -> Bool {
  match (item.part, other.part) {
    (_, :processor(chip)) => seat.is_direct and is_felt(item, lanes_for(chip, seat.socket))
    (:processor(chip), :cooler(cooler)) => cooler.cools < chip.watts
    (:memory(own), :memory(theirs)) => theirs.transfers < own.transfers
    else => false
  }
}

fn covered(empty: Machine, need: Need, seat: Spot) -> SocketSet {
  claim every socket: Socket {
    if result.has(socket) {
      need.position == 0
        and (any it in empty.spots { it.socket == socket and covers(need.item.part, seat, it) })
    }
  }

  if need.position != 0 { return SocketSet() }
  SocketSet.of(empty.spots.filter(it => covers(need.item.part, seat, it)).map(it => it.socket))
}

// The sockets that would slow a part in `socket`, by one of the board's shares.
fn lane_takers(chassis: Chassis, item: Item, socket: Socket) -> SocketSet {
  claim every taker: Socket {
    if result.has(taker) {
      any it in chassis.board.shares() {
        it.filled == taker and it.affected == socket and is_felt(item, it.cap)
      }
    }
  }

  felt = chassis.board.shares().filter(it => it.affected == socket and is_felt(item, it.cap))
  SocketSet.of(felt.map(share => share.filled))
}

// Just two sticks would take turns on one channel. Any more are sure to fill both.
fn channel_takers(items: [Item], socket: Socket) -> SocketSet {
  own = socket.channel() else return SocketSet()
  if items.count(item => item.part is :memory(_)) != 2 { return SocketSet() }
  SocketSet.of(Socket.all.filter(other => other != socket and other.channel() == own))
}

// Every set of up to two of a split's three sockets.
const split_subsets: List<List<Socket>> = [
  [],
  [:slot1],
  [:slot3],
  [:m2b],
  [:slot1, :slot3],
  [:slot1, :m2b],
  [:slot3, :m2b],
]

// A part may be able to share a split with either of two others, but not with both. So this gives
// each set of sockets that would do, if it stayed empty.
fn split_takers(chassis: Chassis, items: [Item], item: Item, socket: Socket) -> List<SocketSet> {
  claim if is_in_split(chassis, items, socket) {
    every empty in split_subsets {
      if is_enough(empty, item, socket) { result.has(SocketSet.of(empty)) }
    }
  } else {
    result.has(SocketSet())
  }

  if not is_in_split(chassis, items, socket) { return [SocketSet()] }
  split_subsets.filter(empty => is_enough(empty, item, socket)).map(empty => SocketSet.of(empty))
}

fn is_in_split(chassis: Chassis, items: [Item], socket: Socket) -> Bool {
  split_sockets.has(socket) and items.any(it => splits_lanes(it.part, chassis.board))
}

fn is_enough(empty: [Socket], item: Item, socket: Socket) -> Bool {
  if empty.has(socket) { return false }
  filled = split_sockets.filter(it => not empty.has(it))
  not (split(socket, filled) is some(left) and is_felt(item, left))
}

// The search only proposes. The machine's own rules and flags have the last word.
fn assembled(chassis: Chassis, items: [Item], needs: [Need], sockets: [Socket]) -> Machine {
  claim is_arrangement(result, chassis, items)

  var machine = Machine(chassis)
  var spots = Map<(Item, Int), Spot>()
  for at, need in needs {
    spots[(need.item, need.position)] = machine.spot(sockets[at]) else panic("no such socket")
  }

  for done, item in items {
    invariant machine.chassis == chassis and machine.seated.map(one => one.item) == items[..done]

    hookups = List.filled_by(item.part.hookup_kinds().size, at => spots[(item, at + 1)])
    if not machine.seat(Seated { item, seat: spots[(item, 0)], hookups }) {
      panic("an arrangement breaks the rules")
    }
  }

  if machine.seated.any(one => not flags_on(machine, one).is_empty()) {
    panic("an arrangement has a flag")
  }

  machine
}
