// Picks one socket from each of several menus, so that no two picks clash, at the least cost.
//
// Six drives can have six bays and six ports in half a million ways, which is too many to try. So
// this goes a menu at a time, and of the ways that leave the later menus the same room, it keeps
// only the cheapest.
import ../catalog/sockets { Socket }
import ./socket_set { SocketSet }

// Filling `socket` is only good while each socket that it `bars` stays empty.
pub data Choice { socket: Socket, bars: SocketSet, cost: Int }

// What some choices fill and bar between them.
data Footprint { filled: SocketSet = SocketSet(), barred: SocketSet = SocketSet() }

data Picks { sockets: List<Socket> = [], cost: Int = 0 }

// A different socket from each menu, none of which bars another.
pub spec fn is_way(menus: [List<Choice>], way: [Socket]) -> Bool {
  way.size == menus.size
    and way.all_distinct(socket => socket)
    and (every at in 0..way.size { offers(menus[at], way[at], way) })
}

spec fn offers(menu: [Choice], socket: Socket, way: [Socket]) -> Bool {
  any choice in menu {
    choice.socket == socket and (every it in way { not choice.bars.has(it) })
  }
}

// Whether the rest of this way, from `at` on, is still open.
spec fn leads_to(footprint: Footprint, way: [Socket], at: Int) -> Bool {
  (every i, socket in way {
    not footprint.barred.has(socket) and (i < at or not footprint.filled.has(socket))
  })
    and (every socket: Socket {
      if footprint.filled.has(socket) { way.has(socket) }
    })
}

// A socket for each menu, in order, or none if there's no way.
pub fn cheapest(menus: [List<Choice>]) -> List<Socket>? {
  claim every way: List<Socket> {
    if is_way(menus, way) { result is not none }
  }

  var ways = Map<Footprint, Picks>()
  ways[Footprint {}] = Picks {}
  later = footprints_after(menus)
  for at, menu in menus {
    invariant every way: List<Socket> {
      if is_way(menus, way) {
        any footprint, _ in ways { leads_to(footprint, way, at) }
      }
    }

    next = extended(ways, menu, later[at])
    prove every way: List<Socket> {
      every from, _ in ways {
        if is_way(menus, way) and leads_to(from, way, at) {
          any footprint, _ in next { leads_to(footprint, way, at + 1) }
        }
      }
    } by {
      no_way_is_lost(next, from, menu, later[at], way, at)
    }

    ways = next
  }

  ways.values().min_by(picks => picks.cost)?.sockets
}

fn extended(
  ways: Map<Footprint, Picks>,
  menu: [Choice],
  later: Footprint,
) -> Map<Footprint, Picks> {
  claim every footprint, _ in ways { has_steps(result, footprint, menu, later) }

  var next = Map<Footprint, Picks>()
  for footprint, picks in ways {
    invariant every done, _ in ways { _rest.has(done) or has_steps(next, done, menu, later) }

    spec earlier = next
    for at, choice in menu {
      invariant every it, _ in earlier { next.has(it) }
      invariant has_steps(next, footprint, menu[..at], later)

      if not footprint.allows(choice) { continue }
      (grown, cost) = (footprint.plus(choice).as_felt_by(later), picks.cost + choice.cost)
      if next.get(grown) is some(rival) and rival.cost <= cost { continue }
      next[grown] = Picks { sockets: picks.sockets + [choice.socket], cost }
    }
  }

  next
}

spec fn has_steps(
  next: Map<Footprint, Picks>,
  from: Footprint,
  menu: [Choice],
  later: Footprint,
) -> Bool {
  every choice in menu {
    if from.allows(choice) { next.has(from.plus(choice).as_felt_by(later)) }
  }
}

proof fn no_way_is_lost(
  next: Map<Footprint, Picks>,
  from: Footprint,
  menu: [Choice],
  later: Footprint,
  way: [Socket],
  at: Int,
) {
  require 0 <= at < way.size and way.all_distinct(socket => socket) and offers(menu, way[at], way)
  require leads_to(from, way, at) and has_steps(next, from, menu, later)
  claim any footprint, _ in next { leads_to(footprint, way, at + 1) }

  prove every choice in menu {
    if choice.socket == way[at] and (every it in way { not choice.bars.has(it) }) {
      from.allows(choice) and leads_to(from.plus(choice).as_felt_by(later), way, at + 1)
    }
  }
}

// For each menu, all that the menus after it could fill or bar.
fn footprints_after(menus: [List<Choice>]) -> List<Footprint> {
  var found = List.filled(menus.size, Footprint {}), all = Footprint {}
  for at, menu in reverse menus {
    found[at] = all
    for choice in menu { all = all.plus(choice) }
  }

  found
}

fn Footprint.allows(self, choice: Choice) -> Bool {
  not @filled.has(choice.socket)
    and not @barred.has(choice.socket)
    and @filled.within(choice.bars).is_empty()
}

fn Footprint.plus(self, choice: Choice) -> Footprint {
  Footprint { filled: @filled.plus(choice.socket), barred: @barred.union(choice.bars) }
}

// Leaves out what can't get in the way of any later choice.
fn Footprint.as_felt_by(self, later: Footprint) -> Footprint {
  Footprint {
    filled: @filled.within(later.filled.union(later.barred)),
    barred: @barred.within(later.filled),
  }
}
