// The main boards: where their sockets are, how each is wired, and which share lanes.
import ./geometry { Point, Rect }
import ./sockets { Socket, Spot }
import ./speed { Speed, channel, off, pcie, sata }

pub table Form | label: Str {
  mini         | "small"
  micro        | "medium"
  full         | "full-size"
}

pub table Board | title: Str      | price: Int | form: Form | rect: Rect           | processor_x: Int {
  islet         | "Islet Mini"    | 169        | :mini      | Rect(0, 0, 192, 176) | 78
  harbor        | "Harbor Micro"  | 109        | :micro     | Rect(0, 0, 244, 244) | 100
  mainland      | "Mainland Plus" | 199        | :full      | Rect(0, 0, 244, 305) | 100
  continent     | "Continent Pro" | 429        | :full      | Rect(0, 0, 244, 305) | 100
}

// While `filled` has a part in it, `affected` carries no more than `cap`.
pub data Share { filled: Socket, affected: Socket, cap: Speed }

// Slots are in rows, which count from 1 and line up with the openings in the back of the case.
pub const row_height = 20

pub fn row_top(row: Int) -> Int { 156 + (row - 1) * row_height }

pub fn Board.processor_center(self) -> Point { Point { x: @processor_x, y: 68 } }

pub table Board.spots(self) -> List<Spot> {
  :islet     => @common_spots([:a1, :b1]) + [
    direct(slot(:slot1, 1, 16, pcie(:gen4, 16))),
    direct(m2(:m2a, 22, 133, pcie(:gen4, 4))),
    m2(:m2b, 108, 133, pcie(:gen3, 4)),
  ]
  :harbor    => @common_spots([:a1, :a2, :b1, :b2]) + [
    direct(slot(:slot1, 1, 16, pcie(:gen4, 16))),
    slot(:slot2, 2, 1, pcie(:gen3, 1)),
    slot(:slot3, 3, 1, pcie(:gen3, 1)),
    slot(:slot4, 4, 16, pcie(:gen3, 4)),
    direct(m2(:m2a, 30, 133, pcie(:gen4, 4))),
    m2(:m2b, 122, 133, pcie(:gen3, 4)),
    low_port(:sata3, 2),
    low_port(:sata4, 3),
  ]
  :mainland  => @common_spots([:a1, :a2, :b1, :b2]) + [
    direct(slot(:slot1, 1, 16, pcie(:gen4, 16))),
    slot(:slot2, 3, 1, pcie(:gen3, 1)),
    slot(:slot3, 5, 16, pcie(:gen4, 4)),
    slot(:slot4, 6, 1, pcie(:gen3, 1)),
    slot(:slot5, 7, 4, pcie(:gen3, 4)),
    direct(m2(:m2a, 30, 133, pcie(:gen5, 4))),
    m2(:m2b, 122, 133, pcie(:gen4, 4)),
    m2(:m2c, 40, row_top(4), pcie(:gen4, 4)),
    low_port(:sata3, 3),
    low_port(:sata4, 4),
  ]
  :continent => @common_spots([:a1, :a2, :b1, :b2]) + [
    direct(slot(:slot1, 1, 16, pcie(:gen5, 16))),
    slot(:slot2, 3, 1, pcie(:gen4, 1)),
    direct(slot(:slot3, 4, 16, pcie(:gen5, 8))),
    slot(:slot4, 7, 16, pcie(:gen4, 4)),
    direct(m2(:m2a, 30, 133, pcie(:gen5, 4))),
    direct(m2(:m2b, 122, 133, pcie(:gen5, 4))),
    m2(:m2c, 40, row_top(6), pcie(:gen4, 4)),
    low_port(:sata3, 3),
    low_port(:sata4, 4),
    low_port(:sata5, 6),
    low_port(:sata6, 7),
  ]
}

pub fn Board.shares(self) -> List<Share> { @channel_shares() + @lane_shares() }

pub table Board.lane_shares(self) -> List<Share> {
  :islet     => [share(:m2b, :sata2, off)]
  :harbor    => [share(:m2b, :slot4, off), share(:slot3, :slot4, pcie(:gen3, 2))]
  :mainland  => [
    share(:m2b, :sata1, off),
    share(:m2b, :sata2, off),
    share(:m2c, :slot3, off),
    share(:slot4, :slot5, pcie(:gen3, 2)),
  ]
  :continent => [
    share(:slot3, :slot1, pcie(:gen5, 8)),
    share(:m2b, :slot1, pcie(:gen5, 8)),
    share(:m2b, :slot3, pcie(:gen5, 4)),
    share(:slot4, :m2c, pcie(:gen4, 2)),
    share(:m2c, :sata5, off),
    share(:m2c, :sata6, off),
  ]
}

fn share(filled: Socket, affected: Socket, cap: Speed) -> Share { Share { filled, affected, cap } }

// Two sticks on one channel slow each other. An Islet has only one slot on each.
pub table Board.channel_shares(self) -> List<Share> {
  :islet               => []
  :harbor or :mainland => paired_memory(4800)
  :continent           => paired_memory(5600)
}

fn paired_memory(transfers: Size) -> List<Share> {
  cap = channel(transfers)
  [share(:a1, :a2, cap), share(:a2, :a1, cap), share(:b1, :b2, cap), share(:b2, :b1, cap)]
}

// The top of every board is laid out alike.
fn Board.common_spots(self, memory_slots: [Socket]) -> List<Spot> {
  claim result.map(spot => spot.socket)
    == [Socket.cpu, :mount, :fan1, :fan2, :sata1, :sata2] + memory_slots

  (center, edge) = (@processor_center(), @rect.right())
  var spots: List<Spot> = [
    Spot { socket: :cpu, rect: Rect.around(center, 44, 44) },
    Spot { socket: :mount, rect: Rect.around(center, 64, 64) },
    Spot { socket: :fan1, rect: Rect(edge - 41, 6, 18, 10) },
    Spot { socket: :fan2, rect: Rect(edge - 21, 6, 18, 10) },
    Spot { socket: :sata1, rect: Rect(edge - 36, 94, 32, 12), wiring: sata },
    Spot { socket: :sata2, rect: Rect(edge - 36, 112, 32, 12), wiring: sata },
  ]
  for i, socket in memory_slots {
    spots.push(Spot {
      socket,
      rect: Rect(center.x + 50 + 12 * i, 8, 10, 118),
      wiring: channel(6400),
    })
  }

  spots
}

fn slot(socket: Socket, row: Int, length: Int, wiring: Speed) -> Spot {
  Spot { socket, rect: Rect(40, row_top(row) + 4, 26 + 4 * length, 11), size: length, wiring }
}

fn m2(socket: Socket, x: Int, y: Int, wiring: Speed) -> Spot {
  Spot { socket, rect: Rect(x, y, 80, 18), wiring }
}

// A SATA port that's level with the slots, where a long card can reach it.
fn low_port(socket: Socket, row: Int) -> Spot {
  Spot { socket, rect: Rect(208, row_top(row) + 4, 32, 12), wiring: sata }
}

fn direct(spot: Spot) -> Spot { Spot { ..spot, is_direct: true } }
