// Builds and machines for the tests to start from.
import random
import ../catalog/boards { Board }
import ../catalog/cases { Case }
import ../catalog/parts { Memory, Part, all_parts }
import ../catalog/sockets { Socket }
import ../catalog/supplies { Supply }
import ./build { Build, Trouble, replaces }
import ./build_code
import ./chassis { Chassis }
import ./machine { Item, Machine, Seated }
import ./seating { free_spots, pick_hookups }

pub const mainland = Chassis { case: :townhouse, board: :mainland, supply: :dynamo }
pub const harbor = Chassis { case: :cottage, board: :harbor, supply: :dynamo }
pub const continent = Chassis { case: :lighthouse, board: :continent, supply: :thunder }

pub const no_trouble = Trouble { benched: 0, loss: 0, flags: 0 }

// Tries to seat a part in the first of these sockets, hooked up to the rest.
pub fn try_seat(edit machine: Machine, part: Part, sockets: [Socket]) -> Bool {
  spots = sockets.map(socket => machine.spot(socket) else panic("no such socket"))
  item = Item { part, number: machine.seated.count(one => one.item.part == part) + 1 }
  machine.seat(Seated { item, seat: spots[0], hookups: spots[1..] })
}

pub fn seat(edit machine: Machine, part: Part, sockets: [Socket]) {
  expect try_seat(edit machine, part, sockets)
}

// Every way to fill some of these sockets with any of these parts, as far as the rules allow.
pub fn layouts(chassis: Chassis, sockets: [Socket], parts: [Part]) -> List<Machine> {
  var found: List<Machine> = [Machine(chassis)]
  for socket in sockets {
    for layout in copy found {
      for part in parts.filter(it => it.seat_kind() == socket.kind) {
        plugs = pick_hookups(layout, part, []) catch _ { continue }
        var fuller = layout
        if try_seat(edit fuller, part, [socket] + plugs.map(it => it.socket)) { found.push(fuller) }
      }
    }
  }

  found
}

// Every way to fill some of a board's memory slots, with any mix of models.
pub fn memory_layouts(board: Board) -> List<Machine> {
  slots = board.spots().map(spot => spot.socket).filter(socket => socket.kind == :memory)
  found = layouts(Chassis { ..mainland, board }, slots, all_parts)

  // Each slot is empty or has one of the models, and none of those is refused.
  expect found.size == (1 + Memory.all.size).pow(slots.size)
  found
}

// Every way to fill some of a Continent Pro's CPU socket, PCIe 1, PCIe 3 and M.2 B.
pub fn continent_layouts() -> List<Machine> {
  layouts(continent, [:cpu, :slot1, :slot3, :m2b], all_parts)
}

pub fn build_from(code: Str) -> Build {
  build_code.read(code) else panic("this code is damaged, or breaks a rule")
}

pub fn built(chassis: Chassis, parts: [Part]) -> Build {
  var build = Build(chassis)
  for part in parts { build.add(part) }
  build
}

pub fn move(edit build: Build, part: Part, socket: Socket) {
  build.move(Item { part }, build.machine.spot(socket) else panic("no such socket"))
}

// What someone can do to a build. The numbers choose among its parts, and the places for one.
pub type Step = add(Part) | remove(u8) | move(u8, u8) | board(Board) | case(Case) | supply(Supply)

pub fn pick(build: Build, number: u8) -> Item? {
  build.items().get(number % max(1, build.items().size))
}

pub fn take_step(edit build: Build, step: Step) {
  chassis = build.machine.chassis
  match step {
    :add(part) => build.add(part)
    :remove(number) => build.remove(pick(build, number) else return)
    :move(number, place) => {
      item = pick(build, number) else return
      spots = build.machine.spots.filter(
        it => it.socket.kind == item.part.seat_kind() or it.socket.kind == :sata
      )
      build.move(item, spots[place % spots.size]) catch _ { return }
    }
    :board(board) => build.refit(chassis.with_board(board))
    :case(case) => build.refit(chassis.with_case(case))
    :supply(supply) => build.refit(Chassis { ..chassis, supply })
  }
}

// Generated lists are short, so this starts from a build that's already crowded.
pub fn crowded_then(steps: [Step]) -> Build {
  var build = built(mainland, [
    :processor(:blaze), :cooler(:gale), :memory(:ledger), :memory(:ledger), :card(:orca),
    :card(:courier), :card(:pigeon), :drive(:cheetah), :drive(:gazelle), :drive(:granary),
    :drive(:satchel),
  ])
  for step in steps { take_step(edit build, step) }
  build
}

// The page seats parts where they do no harm. This drops them anywhere, as a link may, and so has
// far more flags. A part goes to the bench if the first seat that it tries won't do.
pub fn scattered(seed: u32, most: Int = 19) -> Build {
  var rng = random.new(seed)
  (case, supply) = (Case.all[rng.below(Case.all.size)], Supply.all[rng.below(Supply.all.size)])
  board = Board.all[rng.below(Board.all.size)]
  var build = Build(Chassis { case, board: :islet, supply }.with_board(board))
  for _ in 0..rng.below(most + 1) {
    part = all_parts[rng.below(all_parts.size)]
    if build.items().any(item => replaces(part, item.part)) { continue }
    var liked: List<Socket> = Socket.all
    rng.shuffle(edit liked)
    item = build.next_item(part)
    if not seat_first(edit build.machine, item, liked) { build.bench.push(item) }
  }

  build
}

fn seat_first(edit machine: Machine, item: Item, liked: [Socket]) -> Bool {
  seats = free_spots(machine, item.part.seat_kind())
  first = seats.min_by(spot => liked.find(spot.socket) else liked.size) else return false
  hookups = pick_hookups(machine, item.part, liked) catch _ { return false }
  machine.seat(Seated { item, seat: first, hookups })
}
