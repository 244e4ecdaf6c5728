// The shopping list, which says where every part and cable goes.
import fields
import ../catalog/parts { Part }
import ../catalog/sockets { Socket }
import ../rules/build { Build }
import ../rules/chassis { board_plugs }
import ../rules/flags { flags_on }
import ../rules/machine { Item, Machine, Seated }
import ../rules/power { demand, is_overloaded, watts_drawn }
import ./essentials { missing }
import ./findings { condition }
import ./places { why_benched }
import ./prices { data_cable_price, part_price, price_of }
import ./words { culprit, deed, dollars, listed }

part proofs/shopping

// `price` is the whole line's. A part on the bench has none, since it shouldn't be bought yet, and
// so it never shares a line.
pub data Line {
  name: Text,
  count: Int = 1,
  noun: Text,
  place: Text,
  cables: List<Text> = [],
  warnings: List<Text> = [],
  price: Int?,
}

pub Line is fields.Fields

pub fn Line.title(self) -> Text {
  claim result.ends_with(@name)
  claim if @count == 1 { result == @name } else { result.starts_with("{@count} ") }

  if @count == 1 { @name } else { "{@count} × {@name}" }
}

pub fn Line.price_text(self) -> Text {
  claim every price_of_one: Int {
    if @count > 1 and @price is some(whole) and whole == @count * price_of_one {
      result == "{dollars(whole)} ({dollars(price_of_one)} each)"
    }
  }

  price = @price else return "not counted"
  if @count == 1 { dollars(price) } else { "{dollars(price)} ({dollars(price / @count)} each)" }
}

// The lines are in a good order for putting the computer together.
pub fn shopping_list(build: Build) -> List<Line> {
  claim every one in build.machine.seated {
    any line in result { lists_model(line, build.machine, one.item.part) }
  }

  claim every line in result { is_rightly_counted(line, build.machine) }
  claim any line in result { lists_supply(line, build.machine) }
  claim every item in build.bench {
    any line in result { line.title() == item.title() and line.price is none }
  }

  claim sum_of(result) == price_of(build.machine.chassis, build.machine.seated.map(one => one.item))

  machine = build.machine
  chassis_lines(machine)
    + seated_lines(machine)
    + build.bench.map(item => benched_line(machine, item))
}

// The line is for the seated parts of this model, and for no others.
spec fn lists_model(line: Line, machine: Machine, part: Part) -> Bool {
  lists_parts(line, machine, part, in_order(machine).filter(one => one.item.part == part))
}

// The line counts and prices these parts. It says where each of them and each of their cables go,
// and warns of each of their flags by its culprit, and of no other.
spec fn lists_parts(line: Line, machine: Machine, part: Part, alike: [Seated]) -> Bool {
  opaque

  is_shared = alike.size > 1
  line.count == alike.size
    and line.name == (if alike is [only] { only.item.title() } else { part.facts().title })
    and line.price == line.count * part.facts().price
    and line.place == listed(alike.map(one => one.seat.socket.label))
    and (every one in alike { mentions(line.place, one.seat.socket.label) })
    and line.cables == alike.flat_map(one => cables_of(one, is_shared))
    and line.warnings == alike.flat_map(one => warnings_of(machine, one, is_shared))
}

// A shared line is for one model, or for the SATA cables. It has whoever shops from it buy just as
// many as the computer uses, and costs that many times the price of one.
spec fn is_rightly_counted(line: Line, machine: Machine) -> Bool {
  line.count == 1
    or counts_data_cables(line, machine.seated)
    or (any one in machine.seated { lists_model(line, machine, one.item.part) })
}

spec fn counts_data_cables(line: Line, seated: [Seated]) -> Bool {
  line.name == "SATA data cable"
    and line.count == seated.sum(one => one.hookups.count(spot => spot.socket.kind == :sata))
    and line.price == line.count * 4
}

// A pump goes on the processor, which is plainer than the name of its mount.
spec fn names_socket(cable: Str, socket: Socket) -> Bool {
  cable.ends_with(if socket == :mount { "the processor" } else { socket.label })
}

spec fn lists_supply(line: Line, machine: Machine) -> Bool {
  line.title() == machine.chassis.supply.title
    and if demand(machine) > machine.chassis.supply.watts {
      line.warnings is [warning]
        and warning == "It would switch off under load, since the parts draw {demand(machine)} W."
    } else {
      line.warnings.is_empty()
    }
}

pub fn total(lines: [Line]) -> Int {
  claim result == sum_of(lines)

  lines.sum(line => line.price else 0)
}

spec fn sum_of(lines: [Line]) -> Int { lines.sum(line => line.price else 0) }

// Cards go in last, since they get in the way of everything else.
table turn(part: Part) -> Int {
  :processor(_) => 1
  :memory(_)    => 2
  :cooler(_)    => 3
  :drive(_)     => 4
  :card(_)      => 5
}

fn in_order(machine: Machine) -> List<Seated> {
  claim is_permutation(result, machine.seated)

  machine.seated.sorted_by(one => (turn(one.item.part), Int(one.seat.socket)))
}

fn chassis_lines(machine: Machine) -> List<Line> {
  claim any line in result { lists_supply(line, machine) }
  claim every line in result { line.count == 1 }
  claim sum_of(result) == price_of(machine.chassis, [])

  (case, board, supply) = (machine.chassis.case, machine.chassis.board, machine.chassis.supply)
  overload = "It would switch off under load, since the parts draw {watts_drawn(machine)} W."
  [
    Line { name: case.title, noun: "case", place: "Your desk", price: case.price },
    Line {
      name: supply.title,
      noun: "power supply",
      place: "The floor of the case",
      warnings: if is_overloaded(machine) { [overload] } else { [] },
      price: supply.price,
    },
    Line {
      name: board.title,
      noun: "main board",
      place: "The side of the case",
      cables: board_plugs.map(power_lead),
      price: board.price,
    },
  ]
}

fn seated_lines(machine: Machine) -> List<Line> {
  claim every one in machine.seated {
    any line in result { lists_model(line, machine, one.item.part) }
  }

  claim every line in result { is_rightly_counted(line, machine) }
  claim sum_of(result) == machine.seated.sum(one => part_price(one.item.part))

  // Each model's line stands where its first part does.
  seated = in_order(machine)
  models = seated.group_by(one => one.item.part)
  lines = models.map((part, alike) => model_line(machine, part, alike))

  // The drives come just before the cards.
  after_drives = models.count((part, _) => part is not :card(_))

  proof {
    lists_every_model(machine, seated, models, lines)
    pay_for_their_cables(machine, seated)
    adds_up_in_halves(lines, after_drives)
  }

  lines[..after_drives] + data_cable_lines(seated) + lines[after_drives..]
}

fn model_line(machine: Machine, part: Part, alike: [Seated]) -> Line {
  claim lists_parts(result, machine, part, alike)
  claim result.price == alike.size * part.facts().price

  is_shared = alike.size > 1
  sockets: List<Text> = alike.map(one => one.seat.socket.label)
  place = listed(sockets)
  proof listed_keeps(sockets)
  Line {
    name: if alike is [only] { only.item.title() } else { part.facts().title },
    count: alike.size,
    noun: part.facts().noun,
    place,
    cables: alike.flat_map(one => cables_of(one, is_shared)),
    warnings: alike.flat_map(one => warnings_of(machine, one, is_shared)),
    price: alike.size * part.facts().price,
  }
}

fn cables_of(one: Seated, is_shared: Bool) -> List<Text> {
  claim result.size == one.hookups.size
  claim every i, spot in one.hookups { names_socket(result[i], spot.socket) }
  claim if is_shared {
    every cable in result { cable.starts_with("{one.seat.socket.label}: ") }
  }

  one.hookups.map(spot => lead_in(one, is_shared) + cable_text(one, spot.socket))
}

// A part has one warning, however many flags it has.
fn warnings_of(machine: Machine, one: Seated, is_shared: Bool) -> List<Text> {
  spec flags = flags_on(machine, one)
  spec socket = if is_shared { "{one.seat.socket.label}: " } else { "" }
  spec blames = flags.map(flag => "{culprit(machine, flag)} {deed(flag)}")
  claim if flags.is_empty() {
    result.is_empty()
  } else {
    result is [warning] and warning == "{socket}It {condition(machine, one)}. {blames.join(" ")}"
  }

  reasons = flags_on(machine, one).map(flag => "{culprit(machine, flag)} {deed(flag)}")
  if reasons.is_empty() { return [] }
  ["{lead_in(one, is_shared)}It {condition(machine, one)}. {reasons.join(" ")}"]
}

// On a shared line, a part is known by its socket.
fn lead_in(one: Seated, is_shared: Bool) -> Text {
  if is_shared { "{one.seat.socket.label}: " } else { "" }
}

// All of the SATA cables are on one line, if there are any.
fn data_cable_lines(seated: [Seated]) -> List<Line> {
  claim every line in result { counts_data_cables(line, seated) }
  claim sum_of(result)
    == 4 * seated.sum(one => one.hookups.count(spot => spot.socket.kind == :sata))

  runs = seated.flat_map(data_runs)
  prove runs.size == seated.sum(one => one.hookups.count(spot => spot.socket.kind == :sata))
  first = seated.first_where(one => not data_runs(one).is_empty()) else return []
  [
    Line {
      name: "SATA data cable",
      count: runs.size,
      noun: if runs.size == 1 { "for {first.item.title()}" } else { "for the drives in bays" },
      place: listed(runs),
      price: runs.size * data_cable_price,
    },
  ]
}

fn data_runs(one: Seated) -> List<Text> {
  claim result.size == one.hookups.count(spot => spot.socket.kind == :sata)

  ports = one.hookups.filter(spot => spot.socket.kind == :sata)
  ports.map(port => "{port.socket.label} to {one.seat.socket.label}")
}

fn benched_line(machine: Machine, item: Item) -> Line {
  Line {
    name: item.title(),
    noun: item.part.facts().noun,
    place: "Nowhere yet, so don't buy it",
    warnings: [why_benched(machine, item.part)],
    price: none,
  }
}

fn cable_text(one: Seated, socket: Socket) -> Text {
  claim names_socket(result, socket)

  match socket.kind {
    :sata => "Data from {socket.label}"
    :cooler_mount => "Hoses to its pump, on the processor"
    :fan if one.hookups.last()?.socket == socket => "Fan lead to {socket.label}"
    :fan => "Pump lead to {socket.label}"
    else => power_lead(socket)
  }
}

fn power_lead(plug: Socket) -> Text { "Power from {plug.label}" }

pub fn as_text(build: Build) -> Text {
  // No warning is lost when the list is copied or downloaded.
  claim every line in shopping_list(build), warning in line.warnings { mentions(result, warning) }

  (lines, needs) = (shopping_list(build), missing(build.machine))
  var text = "Shopping list\n"
  for at, line in lines {
    invariant every done in lines[..at], warning in done.warnings { mentions(text, warning) }

    text.add(line_text(line))
  }

  text.add("\nTotal: {dollars(total(lines))}\n")
  if not needs.is_empty() { text.add("It still needs {listed(needs)}.\n") }
  text
}

fn line_text(line: Line) -> Text {
  claim every warning in line.warnings { mentions(result, warning) }

  var text = "\n{line.title()} ({line.noun}): {line.price_text()}\n"
  text.add("  Where: {line.place}\n")
  for cable in line.cables { text.add("  {cable}\n") }
  for warning in line.warnings { text.add("  Warning: {warning}\n") }
  text
}

spec fn mentions(text: [u8], part: [u8]) -> Bool {
  opaque

  text.contains(part)
}
