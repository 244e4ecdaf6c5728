import random

// With only a few sockets, choices often clash. They're from both halves of a SocketSet.
const few: List<Socket> = [:cpu, :slot1, :m2b, :front, :eps, :eight1, :power6]

fn random_menus(seed: u32) -> List<List<Choice>> {
  var rng = random.new(seed), menus = List<List<Choice>>()
  for _ in 0..rng.below(6) {
    var menu = List<Choice>()
    for socket in few {
      bars = SocketSet.of([few[rng.below(few.size)]].filter(it => it != socket))
      if rng.below(2) == 0 { menu.push(Choice { socket, bars, cost: rng.below(4) }) }
    }

    menus.push(menu)
  }

  menus
}

fn every_way(menus: [List<Choice>]) -> List<List<Choice>> {
  menu = menus.last() else return [[]]
  every_way(menus[..menus.size - 1]).flat_map(way => {
    fitting = menu.filter(new => way.all(it => {
      it.socket != new.socket and not it.bars.has(new.socket) and not new.bars.has(it.socket)
    }))

    fitting.map(new => way + [new])
  })
}

test "it finds one of the cheapest ways, if there's any" (seed: u32) {
  menus = random_menus(seed)
  ways = every_way(menus)
  least = ways.map(way => way.sum(it => it.cost)).min()
  match cheapest(menus) {
    none => expect ways.is_empty()
    some(sockets) => expect ways.any(
      way => way.map(it => it.socket) == sockets and way.sum(it => it.cost) == least
    )
  }
}

test "menus that are alike don't multiply the work" {
  menus = [Socket.bay1, :sata1, :power1].flat_map(first => {
    alike = Socket.all.filter(socket => socket.kind == first.kind)
    List.filled(6, alike.map(socket => Choice { socket, bars: SocketSet(), cost: 0 }))
  })

  expect cheapest(menus)?.size == 18
  expect cheapest(menus + [menus[17]]) is none
}
