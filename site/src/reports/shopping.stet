// The shopping list, which says where every part and cable goes.
import fields
import ../catalog/parts { Part }
import ../catalog/sockets { Socket }
import ../rules/build { Build }
import ../rules/chassis { board_plugs }
import ../rules/flags { flags_on, is_overloaded, watts_drawn }
import ../rules/machine { Item, Machine, Seated }
import ./findings { condition, missing }
import ./places { why_benched }
import ./words { culprit, deed, dollars, listed }

const data_cable_price = 4

// A part on the bench has no price, since it shouldn't be bought yet.
pub data Line {
  title: Text,
  noun: Text,
  place: Text,
  cables: List<Text> = [],
  warning: Text = "",
  price: Int?,
}

pub Line is fields.Fields

// The lines are in a good order for putting the computer together.
pub fn shopping_list(build: Build) -> List<Line> {
  var lines = chassis_lines(build.machine)
  for one in build.machine.seated.sorted_by(one => (turn(one.item.part), Int(one.seat.socket))) {
    lines.push(seated_line(build.machine, one))
    for port in one.hookups.filter(spot => spot.socket.kind == :sata) {
      lines.push(Line {
        title: "SATA data cable",
        noun: "for {one.item.title()}",
        place: "{port.socket.label} to {one.seat.socket.label}",
        price: data_cable_price,
      })
    }
  }

  lines + build.bench.map(item => benched_line(build.machine, item))
}

pub fn total(lines: [Line]) -> Int { lines.sum(line => line.price else 0) }

// Cards go in last, since they get in the way of everything else.
table turn(part: Part) -> Int {
  :processor(_) => 1
  :memory(_)    => 2
  :cooler(_)    => 3
  :drive(_)     => 4
  :card(_)      => 5
}

fn chassis_lines(machine: Machine) -> List<Line> {
  (case, board, supply) = (machine.chassis.case, machine.chassis.board, machine.chassis.supply)
  overload = "It would switch off under load, since the parts draw {watts_drawn(machine)} W."
  [
    Line { title: case.title, noun: "case", place: "Your desk", price: case.price },
    Line {
      title: supply.title,
      noun: "power supply",
      place: "The floor of the case",
      warning: if is_overloaded(machine) { overload } else { "" },
      price: supply.price,
    },
    Line {
      title: board.title,
      noun: "main board",
      place: "The side of the case",
      cables: board_plugs.map(power_lead),
      price: board.price,
    },
  ]
}

fn seated_line(machine: Machine, one: Seated) -> Line {
  reasons = flags_on(machine, one).map(flag => "{culprit(machine, flag)} {deed(flag)}")
  Line {
    title: one.item.title(),
    noun: one.item.part.facts().noun,
    place: one.seat.socket.label,
    cables: one.hookups.map(spot => cable_text(one, spot.socket)),
    warning: if reasons.is_empty() {
      ""
    } else {
      "It {condition(machine, one)}. {reasons.join(" ")}"
    },
    price: one.item.part.facts().price,
  }
}

fn benched_line(machine: Machine, item: Item) -> Line {
  Line {
    title: item.title(),
    noun: item.part.facts().noun,
    place: "Nowhere yet, so don't buy it",
    warning: why_benched(machine, item.part),
    price: none,
  }
}

fn cable_text(one: Seated, socket: Socket) -> Text {
  match socket.kind {
    :sata => "Data from {socket.label}"
    :cooler_mount => "Hoses to its pump, on the processor"
    :fan if one.hookups.last()?.socket == socket => "Fan lead to {socket.label}"
    :fan => "Pump lead to {socket.label}"
    else => power_lead(socket)
  }
}

fn power_lead(plug: Socket) -> Text { "Power from {plug.label}" }

pub fn as_text(build: Build) -> Text {
  (lines, needs) = (shopping_list(build), missing(build.machine))
  var text = "Shopping list\n"
  for line in lines {
    text.add("\n{line.title} ({line.noun}): {line.price.map(dollars) else "not counted"}\n")
    text.add("  Where: {line.place}\n")
    for cable in line.cables { text.add("  {cable}\n") }
    if not line.warning.is_empty() { text.add("  Warning: {line.warning}\n") }
  }

  text.add("\nTotal: {dollars(total(lines))}\n")
  if not needs.is_empty() { text.add("It still needs {listed(needs)}.\n") }
  text
}
