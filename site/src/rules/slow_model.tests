// Slow, plain answers to compare the searches with. They only use the machine's rules and flags.
import ../catalog/parts { Part }
import ../catalog/sockets { Socket }
import ./build { Build }
import ./chassis { Chassis }
import ./flags { flags_on }
import ./machine { Item, Machine, Seated }
import ./seating { free_spots, pick_hookups }

pub fn has_no_flag(machine: Machine) -> Bool {
  machine.seated.all(one => flags_on(machine, one).is_empty())
}

// Tries every seat and SATA port for every part. Plugs and fan headers are all alike.
pub fn can_be_arranged(chassis: Chassis, items: [Item]) -> Bool {
  // What would fail anyway is tried first, or it would fail again after each way to seat the rest.
  plugs = items.count(item => item.part.hookup_kinds().has(:drive_plug))
  if plugs > chassis.supply.drive_plugs { return false }
  in_order = items.sorted_by(item => turn(item.part))
  for group in 1..=4 {
    alone = in_order.filter(item => turn(item.part) == 0 or turn(item.part) == group)
    if not can_finish(Machine(chassis), alone) { return false }
  }

  can_finish(Machine(chassis), in_order)
}

table turn(part: Part) -> Int {
  :processor(_) or :cooler(_) => 0
  :card(_)                    => 1
  :drive(it)                  => if it.shape == :stick { 2 } else { 3 }
  :memory(_)                  => 4
}

fn can_finish(machine: Machine, items: [Item]) -> Bool {
  item = items.first() else return has_no_flag(machine)

  // Only sticks that take turns can be helped by another part.
  flags = machine.seated.flat_map(one => flags_on(machine, one))
  if flags.any(flag => flag.cause is not :one_channel(_)) { return false }
  usual = pick_hookups(machine, item.part, []) catch _ { return false }
  cablings = if item.part.hookup_kinds().has(:sata) {
    free_spots(machine, :sata).map(port => [port] + usual[1..])
  } else {
    [usual]
  }

  free_spots(machine, item.part.seat_kind()).any(seat => cablings.any(hookups => {
    var next = copy machine
    next.seat(Seated { item, seat, hookups }) and can_finish(next, items[1..])
  }))
}

// Whether some part could go back to its seat, or have a cable or all of its sockets back.
pub fn has_needless_move(before: Machine, after: Machine) -> Bool {
  after.seated.any(now => {
    was = before.find(now.item)?.sockets() else return false
    var tries: List<List<Socket>> = [was]
    for at, socket in was {
      var sockets = now.sockets()
      sockets[at] = socket
      tries.push(sockets)
    }

    tries.any(sockets => {
      var back = Build { machine: after }
      back.machine.unseat(now.item)
      sockets != now.sockets() and back.seat_at(now.item, sockets) and has_no_flag(back.machine)
    })
  })
}
