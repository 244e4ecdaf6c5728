import ../catalog/parts { all_parts }
import ./build { max_parts }
import ./helpers { harbor, mainland, seat, try_seat }

test "a seat, a port or a plug that's taken is refused until it's given back" {
  var machine = Machine(mainland)
  seat(edit machine, :drive(:granary), [:bay3, :sata1, :power1])
  expect not try_seat(edit machine, :drive(:satchel), [:bay3, :sata2, :power2])
  expect not try_seat(edit machine, :drive(:satchel), [:bay1, :sata1, :power2])
  expect not try_seat(edit machine, :drive(:satchel), [:bay1, :sata2, :power1])
  machine.unseat(Item { part: :drive(:granary) })
  seat(edit machine, :drive(:satchel), [:bay3, :sata1, :power1])
}

test "a covered socket is refused, whichever part comes first" {
  var machine = Machine(mainland)
  seat(edit machine, :card(:pigeon), [:slot2])
  expect not try_seat(edit machine, :card(:orca), [:slot1, :eight1, :eight2, :eight3])
  machine.unseat(Item { part: :card(:pigeon) })
  seat(edit machine, :card(:orca), [:slot1, :eight1, :eight2, :eight3])
  expect not try_seat(edit machine, :card(:pigeon), [:slot2])
  expect not try_seat(edit machine, :drive(:satchel), [:bay1, :sata3, :power1])
  expect not try_seat(edit machine, :drive(:satchel), [:bay4, :sata4, :power1])
  seat(edit machine, :drive(:satchel), [:bay1, :sata4, :power1])
}

test "a part needs each of its cables, and one plug can't count twice" {
  var machine = Machine(mainland)
  expect not try_seat(edit machine, :card(:orca), [:slot1, :eight1, :eight2])
  expect not try_seat(edit machine, :card(:orca), [:slot1, :eight1, :eight2, :eight1])
  expect not try_seat(edit machine, :card(:marlin), [:slot1, :eps])
  expect not try_seat(edit machine, :card(:minnow), [:slot1, :eight1])
  expect machine.seated.is_empty()
}

test "another board's socket is refused" {
  var machine = Machine(mainland)
  foreign = Machine(harbor).spot(:slot2) else panic("no such socket")
  expect not machine.seat(Seated { item: Item { part: :card(:lark) }, seat: foreign, hookups: [] })
}

test "no two parts that a build could hold have the same name" {
  titles =
    all_parts.flat_map(part => List.filled_by(max_parts, i => Item { part, number: i + 1 }.title()))
  expect Set.of(titles).size == all_parts.size * max_parts
}
