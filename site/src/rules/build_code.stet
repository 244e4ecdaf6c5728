// A build as one line of text, which is how it's saved and shared. The chassis comes first, and
// then each part with its number and its sockets. A part with no sockets is on the bench.
//
//     townhouse.mainland.dynamo_marlin.1.slot1.eight1_granary.1
import ../catalog/boards { Board }
import ../catalog/cases { Case }
import ../catalog/parts { all_parts }
import ../catalog/sockets { Socket }
import ../catalog/supplies { Supply }
import ./build { Build, max_parts, replaces }
import ./chassis { Chassis }
import ./machine { Item }

pub fn write(build: Build) -> Text {
  chassis = build.machine.chassis
  var code = "{chassis.case.name}.{chassis.board.name}.{chassis.supply.name}"
  for item in build.items() {
    code.add("_{item.part.facts().code}.{item.number}")
    for socket in build.machine.find(item)?.sockets() else [] { code.add(".{socket.name}") }
  }

  code
}

// Each part is seated through the rules, so a code that breaks one isn't read.
pub fn read(code: Str) -> Build? {
  entries = code.split('_').list()
  var build = Build(try read_chassis(try entries.first()))
  for entry in entries[1..] {
    (item, sockets) = try read_entry(entry)
    earlier = build.items()
    if earlier.size == max_parts { return none }
    if earlier.any(other => other == item or replaces(item.part, other.part)) { return none }
    if sockets.is_empty() {
      build.bench.push(item)
    } else if not build.seat_at(item, sockets) {
      return none
    }
  }

  build
}

fn read_chassis(entry: Str) -> Chassis? {
  [case_name, board_name, supply_name] = entry.split('.').list() else return none
  (case, board) = (try Case.from_name(case_name), try Board.from_name(board_name))
  if not case.takes(board) { return none }
  Chassis { case, board, supply: try Supply.from_name(supply_name) }
}

fn read_entry(entry: Str) -> (Item, List<Socket>)? {
  words = entry.split('.').list()
  [name, digits, ..] = words else return none
  part = try all_parts.first_where(it => it.facts().code == name)
  number = try digits.to_int()
  if number < 1 or number > max_parts { return none }
  var sockets = List<Socket>()
  for word in words[2..] { sockets.push(try Socket.from_name(word)) }
  (Item { part, number }, sockets)
}
