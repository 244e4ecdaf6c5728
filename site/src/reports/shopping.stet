// The shopping list, which says where every part and cable goes.
import fields
import ../catalog/parts { Part }
import ../catalog/sockets { Socket }
import ../rules/build { Build }
import ../rules/chassis { Chassis, board_plugs }
import ../rules/flags { demand, flags_on, is_overloaded, watts_drawn }
import ../rules/machine { Item, Machine, Seated }
import ./findings { condition, missing }
import ./places { why_benched }
import ./words { culprit, deed, dollars, listed }

part proofs/shopping

const data_cable_price = 4

// A part on the bench has no price, since it shouldn't be bought yet.
pub data Line {
  title: Text,
  noun: Text,
  place: Text,
  cables: List<Text> = [],
  warnings: List<Text> = [],
  price: Int?,
}

pub Line is fields.Fields

// The lines are in a good order for putting the computer together.
pub fn shopping_list(build: Build) -> List<Line> {
  claim every one in build.machine.seated {
    any line in result { lists_part(line, build.machine, one) }
  }

  claim any line in result { lists_supply(line, build.machine) }
  claim every item in build.bench {
    any line in result { line.title == item.title() and line.price is none }
  }

  claim sum_of(result) == price_of(build.machine.chassis, build.machine.seated.map(one => one.item))

  machine = build.machine
  chassis_lines(machine)
    + seated_lines(machine)
    + build.bench.map(item => benched_line(machine, item))
}

// The line says where the part and each of its cables go, and warns of each of its flags by its
// culprit, and of no other.
spec fn lists_part(line: Line, machine: Machine, one: Seated) -> Bool {
  opaque

  flags = flags_on(machine, one)
  line.title == one.item.title()
    and line.place == one.seat.socket.label
    and line.price == one.item.part.facts().price
    and line.cables.size == one.hookups.size
    and (every i, spot in one.hookups { names_socket(line.cables[i], spot.socket) })
    and if flags.is_empty() {
      line.warnings.is_empty()
    } else {
      line.warnings.size == 1 + flags.size
        and line.warnings[0] == "It {condition(machine, one)}."
        and (every i, flag in flags {
          line.warnings[i + 1] == "{culprit(machine, flag)} {deed(flag)}"
        })
    }
}

// A pump goes on the processor, which is plainer than the name of its mount.
spec fn names_socket(cable: Str, socket: Socket) -> Bool {
  cable.ends_with(if socket == :mount { "the processor" } else { socket.label })
}

spec fn lists_supply(line: Line, machine: Machine) -> Bool {
  line.title == machine.chassis.supply.title
    and if demand(machine) > machine.chassis.supply.watts {
      line.warnings is [warning]
        and warning == "It would switch off under load, since the parts draw {demand(machine)} W."
    } else {
      line.warnings.is_empty()
    }
}

pub fn total(lines: [Line]) -> Int {
  claim result == sum_of(lines)

  lines.sum(line => line.price else 0)
}

spec fn sum_of(lines: [Line]) -> Int { lines.sum(line => line.price else 0) }

// A computer costs what its case, board, supply and parts do, with $4 for each SATA drive's cable.
pub spec fn price_of(chassis: Chassis, items: [Item]) -> Int {
  chassis.case.price
    + chassis.board.price
    + chassis.supply.price
    + items.sum(item => part_price(item.part))
}

spec fn part_price(part: Part) -> Int {
  part.facts().price + if part is :drive(drive) and drive.shape != :stick { 4 } else { 0 }
}

// What a part adds to the total once it's seated.
pub fn price_with_cables(part: Part) -> Int {
  claim result == part_price(part)

  part.facts().price + data_cable_price * part.hookup_kinds().count(kind => kind == :sata)
}

// What the total would be, with all of these seated.
pub fn total_with(chassis: Chassis, items: [Item]) -> Int {
  claim result == price_of(chassis, items)

  chassis.case.price
    + chassis.board.price
    + chassis.supply.price
    + items.sum(item => price_with_cables(item.part))
}

// Cards go in last, since they get in the way of everything else.
table turn(part: Part) -> Int {
  :processor(_) => 1
  :memory(_)    => 2
  :cooler(_)    => 3
  :drive(_)     => 4
  :card(_)      => 5
}

fn chassis_lines(machine: Machine) -> List<Line> {
  claim any line in result { lists_supply(line, machine) }
  claim sum_of(result) == price_of(machine.chassis, [])

  (case, board, supply) = (machine.chassis.case, machine.chassis.board, machine.chassis.supply)
  overload = "It would switch off under load, since the parts draw {watts_drawn(machine)} W."
  [
    Line { title: case.title, noun: "case", place: "Your desk", price: case.price },
    Line {
      title: supply.title,
      noun: "power supply",
      place: "The floor of the case",
      warnings: if is_overloaded(machine) { [overload] } else { [] },
      price: supply.price,
    },
    Line {
      title: board.title,
      noun: "main board",
      place: "The side of the case",
      cables: board_plugs.map(power_lead),
      price: board.price,
    },
  ]
}

fn seated_lines(machine: Machine) -> List<Line> {
  claim every one in machine.seated {
    any line in result { lists_part(line, machine, one) }
  }

  claim sum_of(result) == machine.seated.sum(one => part_price(one.item.part))

  in_order = machine.seated.sorted_by(one => (turn(one.item.part), Int(one.seat.socket)))
  var lines = List<Line>()
  for at, one in in_order {
    invariant every done in in_order[..at] {
      any line in lines { lists_part(line, machine, done) }
    }

    invariant sum_of(lines) == in_order[..at].sum(done => part_price(done.item.part))

    proof pays_for_its_cable(machine, one)
    lines.push(seated_line(machine, one))
    lines += data_cable_lines(one)
  }

  lines
}

fn seated_line(machine: Machine, one: Seated) -> Line {
  claim lists_part(result, machine, one)

  reasons = flags_on(machine, one).map(flag => "{culprit(machine, flag)} {deed(flag)}")
  Line {
    title: one.item.title(),
    noun: one.item.part.facts().noun,
    place: one.seat.socket.label,
    cables: one.hookups.map(spot => cable_text(one, spot.socket)),
    warnings: if reasons.is_empty() { [] } else { ["It {condition(machine, one)}."] + reasons },
    price: one.item.part.facts().price,
  }
}

fn data_cable_lines(one: Seated) -> List<Line> {
  claim sum_of(result) == 4 * one.hookups.count(spot => spot.socket.kind == :sata)

  one.hookups.filter(spot => spot.socket.kind == :sata).map(port => Line {
    title: "SATA data cable",
    noun: "for {one.item.title()}",
    place: "{port.socket.label} to {one.seat.socket.label}",
    price: data_cable_price,
  })
}

fn benched_line(machine: Machine, item: Item) -> Line {
  Line {
    title: item.title(),
    noun: item.part.facts().noun,
    place: "Nowhere yet, so don't buy it",
    warnings: [why_benched(machine, item.part)],
    price: none,
  }
}

fn cable_text(one: Seated, socket: Socket) -> Text {
  claim names_socket(result, socket)

  match socket.kind {
    :sata => "Data from {socket.label}"
    :cooler_mount => "Hoses to its pump, on the processor"
    :fan if one.hookups.last()?.socket == socket => "Fan lead to {socket.label}"
    :fan => "Pump lead to {socket.label}"
    else => power_lead(socket)
  }
}

fn power_lead(plug: Socket) -> Text { "Power from {plug.label}" }

pub fn as_text(build: Build) -> Text {
  // No warning is lost when the list is copied or downloaded.
  claim every line in shopping_list(build), warning in line.warnings { mentions(result, warning) }

  (lines, needs) = (shopping_list(build), missing(build.machine))
  var text = "Shopping list\n"
  for at, line in lines {
    invariant every done in lines[..at], warning in done.warnings { mentions(text, warning) }

    text.add(line_text(line))
  }

  text.add("\nTotal: {dollars(total(lines))}\n")
  if not needs.is_empty() { text.add("It still needs {listed(needs)}.\n") }
  text
}

fn line_text(line: Line) -> Text {
  claim every warning in line.warnings { mentions(result, warning) }

  var text = "\n{line.title} ({line.noun}): {line.price.map(dollars) else "not counted"}\n"
  text.add("  Where: {line.place}\n")
  for cable in line.cables { text.add("  {cable}\n") }
  proof join_keeps(line.warnings)
  if not line.warnings.is_empty() { text.add("  Warning: {line.warnings.join(" ")}\n") }
  text
}

spec fn mentions(text: [u8], part: [u8]) -> Bool {
  opaque

  text.contains(part)
}
