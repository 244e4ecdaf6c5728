// Seats a whole set of parts at once, so that none is flagged. Seating takes a part at a time, and
// can miss an arrangement. This misses none.
import ../catalog/sockets { Kind, Socket, Spot }
import ./chassis { Chassis, covers, misfit }
import ./flags { flags_on, is_felt, lanes_for }
import ./machine { Item, Machine, Seated }
import ./matching { Choice, cheapest }
import ./socket_set { SocketSet }
import ./split { split, split_sockets, splits_lanes }

// Moving one part costs more than moving every cable.
const cable_cost = 1
const seat_cost = Socket.all.size

// One socket that a part needs. Its `position` is 0 for the seat, and counts on through the cables.
data Need { item: Item, position: Int, kind: Kind }

// Of all the arrangements, this takes one that moves the least from `before`.
pub fn arrange(chassis: Chassis, items: [Item], before: Machine) -> Machine? {
  empty = Machine(chassis)
  needs = needs_of(items)
  if is_short_of_sockets(empty, needs) { return none }
  sockets = try cheapest(needs.map(need => menu(empty, items, need, before)))
  assembled(empty, items, needs, sockets)
}

// The search is quickest when needs of one kind are together.
fn needs_of(items: [Item]) -> List<Need> {
  var needs = List<Need>()
  for item in items {
    for position, kind in [item.part.seat_kind()] + item.part.hookup_kinds() {
      needs.push(Need { item, position, kind })
    }
  }

  needs.sorted_by(need => Int(need.kind))
}

// This only saves time, since the search would fail too.
fn is_short_of_sockets(empty: Machine, needs: [Need]) -> Bool {
  Kind.all.any(kind => {
    needs.count(need => need.kind == kind) > empty.spots.count(spot => spot.socket.kind == kind)
  })
}

// Each socket that could meet a need, with those that would have to stay empty.
fn menu(empty: Machine, items: [Item], need: Need, before: Machine) -> List<Choice> {
  had = before.find(need.item)?.sockets() else []
  suitable = empty.spots.filter(spot => suits(empty.chassis, items, need, spot))
  suitable.flat_map(spot => {
    socket = spot.socket
    is_move = had.get(need.position) is some(was) and was != socket
    cost = if not is_move { 0 } else if need.position == 0 { seat_cost } else { cable_cost }
    bars = covered(empty, need, spot)
      .union(lane_takers(empty.chassis, need.item, socket))
      .union(channel_takers(items, socket))
    split_takers(empty.chassis, items, need.item, socket)
      .map(takers => Choice { socket, bars: bars.union(takers), cost })
  })
}

// Whether the part could have this socket at its full speed, if no other socket were in its way.
fn suits(chassis: Chassis, items: [Item], need: Need, spot: Spot) -> Bool {
  if spot.socket.kind != need.kind { return false }
  if spot.wiring is some(cap) and is_felt(need.item, cap) { return false }
  if need.position != 0 { return true }
  misfit(chassis.case, need.item.part, spot) is none
    and not items.any(other => holds_back(other, need.item, spot))
}

fn holds_back(other: Item, item: Item, seat: Spot) -> Bool {
  match (item.part, other.part) {
    (_, :processor(chip)) => seat.is_direct and is_felt(item, lanes_for(chip, seat.socket))
    (:processor(chip), :cooler(cooler)) => cooler.cools < chip.watts
    else => false
  }
}

fn covered(empty: Machine, need: Need, seat: Spot) -> SocketSet {
  if need.position != 0 { return SocketSet() }
  SocketSet.of(empty.spots.filter(it => covers(need.item.part, seat, it)).map(it => it.socket))
}

// The sockets that would slow a part in `socket`, by one of the board's shares.
fn lane_takers(chassis: Chassis, item: Item, socket: Socket) -> SocketSet {
  felt = chassis.board.shares().filter(it => it.affected == socket and is_felt(item, it.cap))
  SocketSet.of(felt.map(share => share.filled))
}

// Just two sticks would take turns on one channel. Any more are sure to fill both.
fn channel_takers(items: [Item], socket: Socket) -> SocketSet {
  own = socket.channel() else return SocketSet()
  if items.count(item => item.part is :memory(_)) != 2 { return SocketSet() }
  SocketSet.of(Socket.all.filter(other => other != socket and other.channel() == own))
}

// Every set of up to two of a split's three sockets.
const split_subsets: List<List<Socket>> = [
  [],
  [:slot1],
  [:slot3],
  [:m2b],
  [:slot1, :slot3],
  [:slot1, :m2b],
  [:slot3, :m2b],
]

// A part may be able to share a split with either of two others, but not with both. So this gives
// each set of sockets that would do, if it stayed empty.
fn split_takers(chassis: Chassis, items: [Item], item: Item, socket: Socket) -> List<SocketSet> {
  if not split_sockets.has(socket) or not items.any(it => splits_lanes(it.part, chassis.board)) {
    return [SocketSet()]
  }

  enough = split_subsets.filter(empty => {
    cap = split(socket, not empty.has(:slot1), not empty.has(:slot3), not empty.has(:m2b))
    not empty.has(socket) and not (cap is some(left) and is_felt(item, left))
  })

  enough.map(empty => SocketSet.of(empty))
}

// The search only proposes. The machine's own rules and flags have the last word.
fn assembled(take machine: Machine, items: [Item], needs: [Need], sockets: [Socket]) -> Machine {
  var spots = Map<(Item, Int), Spot>()
  for at, need in needs {
    spots[(need.item, need.position)] = machine.spot(sockets[at]) else panic("no such socket")
  }

  for item in items {
    hookups = List.filled_by(item.part.hookup_kinds().size, at => spots[(item, at + 1)])
    if not machine.seat(Seated { item, seat: spots[(item, 0)], hookups }) {
      panic("an arrangement breaks the rules")
    }
  }

  if machine.seated.any(one => not flags_on(machine, one).is_empty()) {
    panic("an arrangement has a flag")
  }

  machine
}
