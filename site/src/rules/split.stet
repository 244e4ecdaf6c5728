// On a Continent Pro, three sockets share the processor's stated lanes. The board's own shares keep
// them within sixteen. An Ember has only eight, so it splits them further.
import ../catalog/boards { Board }
import ../catalog/parts { Part }
import ../catalog/sockets { Socket }
import ../catalog/speed { Speed, pcie }
import ./machine { Machine }

pub const split_sockets: List<Socket> = [:slot1, :slot3, :m2b]

pub fn splits_lanes(part: Part, board: Board) -> Bool {
  part == :processor(:ember) and board == :continent
}

pub fn can_split(machine: Machine) -> Bool {
  machine.holder_of(:cpu) is some(cpu) and splits_lanes(cpu.item.part, machine.chassis.board)
}

// What the split leaves a socket, while the `filled` ones have parts in them. It's none if there's
// no split, which takes PCIe 1 and at least one more. The socket itself counts as filled.
pub fn split(socket: Socket, filled: [Socket]) -> Speed? {
  match (socket, filled.has(:slot1), filled.has(:slot3), filled.has(:m2b)) {
    (:slot1, _, false, false) => none
    (:slot1, _, _, _) | (:slot3, true, _, false) | (:m2b, true, false, _) => pcie(:gen4, 4)
    (:slot3 | :m2b, true, _, _) => pcie(:gen4, 2)
    else => none
  }
}

// The same for a socket of this machine. An empty one gets what it would have if it were filled.
pub fn split_cap(machine: Machine, socket: Socket) -> Speed? {
  claim result == split_leaves(machine, socket)

  if not can_split(machine) { return none }
  split(socket, split_sockets.filter(it => machine.holder_of(it) is not none))
}

// With an Ember on a Continent Pro, PCIe 1 and one other have four lanes each. With all three
// filled, PCIe 1 has four, and the others two each. This takes `socket` itself to be filled.
pub spec fn split_leaves(machine: Machine, socket: Socket) -> Speed? {
  opaque

  has_ember = any it in machine.seated { it.uses(:cpu) and it.item.part == :processor(:ember) }
  slot1 = socket == :slot1 or (any it in machine.seated { it.uses(:slot1) })
  slot3 = socket == :slot3 or (any it in machine.seated { it.uses(:slot3) })
  m2b = socket == :m2b or (any it in machine.seated { it.uses(:m2b) })
  is_split = machine.chassis.board == :continent and has_ember and slot1 and (slot3 or m2b)
  if not is_split or socket is not :slot1 | :slot3 | :m2b { return none }
  pcie(:gen4, if socket != :slot1 and slot3 and m2b { 2 } else { 4 })
}
