import ../catalog/boards { Board }
import ../catalog/parts { Part }
import ../rules/helpers { Step, continent, crowded_then, seat }

// The flags start from each part, and this file from each socket, so each checks the other.
test "a part uses all that it can of what its socket has left" (steps: List<Step>) {
  machine = crowded_then(steps).machine
  for row in all_lanes(machine) {
    wanted = machine.holder_of(row.socket)?.item.part.full_speed().width else 0
    expect row.used == min(wanted, row.left)
  }
}

// Every way to fill some of the sockets that can take lanes from another.
fn lane_layouts(board: Board) -> List<Machine> {
  var layouts: List<Machine> = [Machine(continent.with_board(board))]
  for spot in board.spots() {
    part: Part = match spot.socket.kind {
      :processor => :processor(:ember)
      :slot => :card(:pigeon)
      :m2 => :drive(:hare)
      else => continue
    }

    for layout in copy layouts {
      var fuller = layout
      seat(edit fuller, part, [spot.socket])
      layouts.push(fuller)
    }
  }

  layouts
}

test "a part is named for a socket's loss just when it would cause that loss alone" {
  for machine in lane_layouts(each(Board.all)) {
    rows = all_lanes(machine)
    for one in machine.seated {
      var alone = Machine(machine.chassis)
      expect alone.seat(one)
      for i, own in all_lanes(alone) {
        is_to_blame = own.left < own.wiring.width and own.left == rows[i].left
        expect rows[i].takers.has(one.item) == is_to_blame
      }
    }
  }
}
