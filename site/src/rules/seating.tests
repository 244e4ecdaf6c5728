import ../catalog/boards { Board }
import ../catalog/cases { Case }
import ../catalog/parts { Memory }
import ./build { Build, Change }
import ./helpers { memory_layouts }

fn sticks(machine: Machine) -> List<Seated> {
  machine.seated.filter(one => one.item.part is :memory(_))
}

// A memory slot's name begins with its channel.
fn wastes_a_channel(machine: Machine) -> Bool {
  channels = sticks(machine).map(one => one.seat.socket.name[0])
  channels is [first, second]
    and first == second
    and free_spots(machine, :memory).any(spot => spot.socket.name[0] != first)
}

// Each kind of change that can make the page choose a memory slot.
fn changes(build: Build) -> List<Change> {
  (chassis, slots) = (build.machine.chassis, spots_of(build.machine, :memory))
  var all = Memory.all.map(model => Change.add(:memory(model)))
    + Board.all.map(board => Change.refit(chassis.with_board(board)))
    + Case.all.map(case => Change.refit(chassis.with_case(case)))
  all.push(:add(:cooler(:gale)))
  for item in build.items() {
    all.push(:remove(item))
    for slot in slots { all.push(:move(item, slot.socket)) }
  }

  all
}

test "the page never chooses a slot that leaves two sticks on one channel and the other free" {
  set_time_limit(120s)
  board = each(Board.all)
  waiting = each(0..=2)
  bench = List.filled_by(waiting, i => Item { part: :memory(:jotter), number: 5 + i })
  for machine in memory_layouts(board) {
    build = Build { machine, bench }
    for change in changes(build) {
      after = build.after(change).machine
      chosen = sticks(after).filter(one => {
        is_by_hand = change == :move(one.item, one.seat.socket)
        has_stayed = after.chassis.board == board and machine.seated.has(one)
        not is_by_hand and not has_stayed
      })

      expect chosen.is_empty() or not wastes_a_channel(after)
    }
  }
}
