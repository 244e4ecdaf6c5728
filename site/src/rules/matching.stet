// Picks one socket from each of several menus, so that no two picks clash, at the least cost.
//
// Six drives can have six bays and six ports in half a million ways, which is too many to try. So
// this goes a menu at a time, and of the ways that leave the later menus the same room, it keeps
// only the cheapest.
import ../catalog/sockets { Socket }
import ./socket_set { SocketSet }

// Filling `socket` is only good while each socket that it `bars` stays empty.
pub data Choice { socket: Socket, bars: SocketSet, cost: Int }

// What some choices fill and bar between them.
data Footprint { filled: SocketSet = SocketSet(), barred: SocketSet = SocketSet() }

data Picks { sockets: List<Socket> = [], cost: Int = 0 }

// A socket for each menu, in order, or none if there's no way.
pub fn cheapest(menus: [List<Choice>]) -> List<Socket>? {
  var ways = Map<Footprint, Picks>()
  ways[Footprint {}] = Picks {}
  later = footprints_after(menus)
  for at, menu in menus { ways = extended(ways, menu, later[at]) }
  ways.values().min_by(picks => picks.cost)?.sockets
}

fn extended(
  ways: Map<Footprint, Picks>,
  menu: [Choice],
  later: Footprint,
) -> Map<Footprint, Picks> {
  var next = Map<Footprint, Picks>()
  for footprint, picks in ways {
    for choice in menu {
      if not footprint.allows(choice) { continue }
      (grown, cost) = (footprint.plus(choice).as_felt_by(later), picks.cost + choice.cost)
      if next.get(grown) is some(rival) and rival.cost <= cost { continue }
      next[grown] = Picks { sockets: picks.sockets + [choice.socket], cost }
    }
  }

  next
}

// For each menu, all that the menus after it could fill or bar.
fn footprints_after(menus: [List<Choice>]) -> List<Footprint> {
  var found = List.filled(menus.size, Footprint {}), all = Footprint {}
  for at, menu in reverse menus {
    found[at] = all
    for choice in menu { all = all.plus(choice) }
  }

  found
}

fn Footprint.allows(self, choice: Choice) -> Bool {
  not @filled.has(choice.socket)
    and not @barred.has(choice.socket)
    and @filled.within(choice.bars) == SocketSet()
}

fn Footprint.plus(self, choice: Choice) -> Footprint {
  Footprint { filled: @filled.plus(choice.socket), barred: @barred.union(choice.bars) }
}

// Leaves out what can't get in the way of any later choice.
fn Footprint.as_felt_by(self, later: Footprint) -> Footprint {
  Footprint {
    filled: @filled.within(later.filled.union(later.barred)),
    barred: @barred.within(later.filled),
  }
}
