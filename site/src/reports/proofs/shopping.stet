// Lemmas for the claims in shopping.stet.
part of shopping

proof fn adding_keeps(a: [u8], b: [u8], part: [u8]) {
  about mentions(a + b, part)
  claim if mentions(a, part) or mentions(b, part) { mentions(a + b, part) }
}

proof fn join_keeps(parts: [Text], between: Str) {
  decreases parts.size
  claim every part in parts { mentions(parts.join(between), part) }

  last = parts.last() else return
  rest = parts[..parts.size - 1]
  join_keeps(rest, between)
  prove appears_at(last, last, 0)
}

proof fn listed_keeps(names: [Text]) {
  require listed(names) returns _
  claim every name in names { mentions(listed(names), name) }

  last = names.last() else return
  join_keeps(names[..names.size - 1], ", ")
  prove appears_at(last, last, 0)
}

spec fn are_lines_for(lines: [Line], machine: Machine, models: Map<Part, List<Seated>>) -> Bool {
  (every part, alike in models {
    any line in lines { lists_parts(line, machine, part, alike) }
  })
    and (every line in lines {
      any part, alike in models { lists_parts(line, machine, part, alike) }
    })
    and sum_of(lines) == models.entry_list().sum(it => it.value.size * it.key.facts().price)
}

// With a line for each model, every seated part is listed, and is paid for once.
proof fn lists_every_model(
  machine: Machine,
  seated: List<Seated>,
  models: Map<Part, List<Seated>>,
  lines: [Line],
) {
  require in_order(machine) returns _ and identical(seated, in_order(machine))
  require every one in seated { models.has(one.item.part) }
  require every part, alike in models {
    alike.size > 0 and identical(alike, seated.filter(one => one.item.part == part))
  }

  require are_lines_for(lines, machine, models)

  claim every one in seated {
    any line in lines { lists_model(line, machine, one.item.part) }
  }

  claim every line in lines {
    any one in machine.seated { lists_model(line, machine, one.item.part) }
  }

  claim sum_of(lines) == seated.sum(one => one.item.part.facts().price)

  prove every part, alike in models {
    alike.sum(one => one.item.part.facts().price) == alike.size * part.facts().price
  } by {
    cost_the_same(part, alike)
  }

  sum_by_groups(seated, one => one.item.part, models, one => one.item.part.facts().price)
  prove every part, alike in models { machine.seated.has(alike[0]) and alike[0].item.part == part }
  prove every line in lines {
    any part, _ in models { lists_model(line, machine, part) }
  }
}

proof fn adds_up_in_halves(lines: [Line], at: Int) {
  require 0 <= at <= lines.size
  claim sum_of(lines[..at]) + sum_of(lines[at..]) == sum_of(lines)
}

proof fn cost_the_same(part: Part, alike: [Seated]) {
  require every one in alike { one.item.part == part }
  claim alike.sum(one => one.item.part.facts().price) == alike.size * part.facts().price
}

proof fn pay_for_their_cables(machine: Machine, seated: [Seated]) {
  require every one in seated { machine.seated.has(one) }
  decreases seated.size
  claim seated.sum(one => part_price(one.item.part))
    == seated.sum(one => one.item.part.facts().price)
      + 4 * seated.sum(one => one.hookups.count(spot => spot.socket.kind == :sata))

  last = seated.last() else return
  pay_for_their_cables(machine, seated[..seated.size - 1])
  pays_for_its_cable(machine, last)
}

proof fn pays_for_its_cable(machine: Machine, one: Seated) {
  require machine.seated.has(one)
  claim part_price(one.item.part)
    == one.item.part.facts().price + 4 * one.hookups.count(spot => spot.socket.kind == :sata)
}
