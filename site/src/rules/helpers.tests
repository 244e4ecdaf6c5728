import ../catalog/parts { Part }
import ../catalog/sockets { Socket }
import ./chassis { Chassis }
import ./machine { Item, Machine, Seated }

pub const mainland = Chassis { case: :townhouse, board: :mainland, supply: :dynamo }
pub const harbor = Chassis { case: :cottage, board: :harbor, supply: :dynamo }
pub const continent = Chassis { case: :lighthouse, board: :continent, supply: :thunder }

// Tries to seat a part in the first of these sockets, hooked up to the rest.
pub fn try_seat(edit machine: Machine, part: Part, sockets: [Socket]) -> Bool {
  spots = sockets.map(socket => machine.spot(socket) else panic("no such socket"))
  item = Item { part, number: machine.seated.count(one => one.item.part == part) + 1 }
  machine.seat(Seated { item, seat: spots[0], hookups: spots[1..] })
}

pub fn seat(edit machine: Machine, part: Part, sockets: [Socket]) {
  expect try_seat(edit machine, part, sockets)
}
