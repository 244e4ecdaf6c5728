import ../catalog/boards { Board }
import ../rules/helpers { Step, continent, continent_layouts, crowded_then, layouts }

// The flags start from each part, and this file from each socket, so each checks the other.
test "a part uses all that it can of what its socket has left" (steps: List<Step>) {
  machine = crowded_then(steps).machine
  for row in all_lanes(machine) {
    wanted = machine.holder_of(row.socket)?.item.part.full_speed().width else 0
    expect row.used == min(wanted, row.left)
  }
}

// Every way to fill some of the sockets that can take lanes from another.
fn lane_layouts(board: Board) -> List<Machine> {
  sockets = board.spots().map(spot => spot.socket).filter(it => it.kind is :processor | :slot | :m2)
  found = layouts(continent.with_board(board), sockets, [
    :processor(:ember), :card(:pigeon), :drive(:hare),
  ])

  // These parts are small enough that none is refused.
  expect found.size == 1 << sockets.size
  found
}

// Whether an Ember's lanes would be split with this socket, if it were filled.
fn is_in_split(machine: Machine, socket: Socket) -> Bool {
  filled = [socket] + machine.seated.map(one => one.seat.socket)
  machine.chassis.board == :continent
    and socket is :slot1 | :slot3 | :m2b
    and filled.has(:cpu)
    and filled.has(:slot1)
    and (filled.has(:slot3) or filled.has(:m2b))
}

test "a part is named for a socket's loss just when it would cause it alone, or is in its split" {
  for machine in lane_layouts(each(Board.all)) {
    rows = all_lanes(machine)
    for one in machine.seated {
      var alone = Machine(machine.chassis)
      expect alone.seat(one)
      for i, own in all_lanes(alone) {
        is_to_blame = if is_in_split(machine, own.socket) {
          rows[i].left < own.wiring.width
            and one.seat.socket is :cpu | :slot1 | :slot3 | :m2b
            and one.seat.socket != own.socket
        } else {
          own.left < own.wiring.width and own.left == rows[i].left
        }

        expect rows[i].takers.has(one.item) == is_to_blame
      }
    }
  }
}

test "an empty socket shows the lanes that a part gets in it" {
  for machine in continent_layouts() {
    for one in machine.seated.filter(it => it.seat.socket != :cpu) {
      var emptied = copy machine
      emptied.unseat(one.item)
      left = left_in(emptied, one.seat.socket)
      expect left == left_in(machine, one.seat.socket)
      expect speed_of(machine, one).width == min(left, one.item.part.full_speed().width)
    }
  }
}

test "with an Ember, a socket's small print tells just what filling it does to the map" {
  for machine in continent_layouts()
      .filter(it => it.holder_of(:cpu)?.item.part == :processor(:ember)) {
    for one in machine.seated.filter(it => it.seat.socket != :cpu) {
      var emptied = copy machine
      emptied.unseat(one.item)
      cuts = all_lanes(machine)
        .filter(row => row.left != left_in(emptied, row.socket))
        .map(row => "cuts {row.socket.label} to Gen 4 ×{row.left}")
      expected = if cuts.is_empty() { "" } else { "Filling it {listed(cuts)}." }
      expect small_print(emptied, one.seat.socket) == expected
      expect small_print(machine, one.seat.socket) == expected
    }
  }
}

fn left_in(machine: Machine, socket: Socket) -> Int {
  all_lanes(machine).first_where(row => row.socket == socket)?.left else panic("no such socket")
}
