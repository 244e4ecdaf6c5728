// Lemmas for the claims in shopping.stet.
part of shopping

proof fn adding_keeps(a: [u8], b: [u8], part: [u8]) {
  about mentions(a + b, part)
  claim if mentions(a, part) or mentions(b, part) { mentions(a + b, part) }
}

proof fn join_keeps(parts: [Text], between: Str) {
  decreases parts.size
  claim every part in parts { mentions(parts.join(between), part) }

  last = parts.last() else return
  rest = parts[..parts.size - 1]
  join_keeps(rest, between)
  prove appears_at(last, last, 0)
}

proof fn listed_keeps(names: [Text]) {
  require listed(names) returns _
  claim every name in names { mentions(listed(names), name) }

  last = names.last() else return
  join_keeps(names[..names.size - 1], ", ")
  prove appears_at(last, last, 0)
}

proof fn cost_the_same(part: Part, alike: [Seated]) {
  require every one in alike { one.item.part == part }
  claim alike.sum(one => one.item.part.facts().price) == alike.size * part.facts().price
}

proof fn pay_for_their_cables(machine: Machine, seated: [Seated]) {
  require every one in seated { machine.seated.has(one) }
  decreases seated.size
  claim seated.sum(one => part_price(one.item.part))
    == seated.sum(one => one.item.part.facts().price)
      + 4 * seated.sum(one => one.hookups.count(spot => spot.socket.kind == :sata))

  last = seated.last() else return
  pay_for_their_cables(machine, seated[..seated.size - 1])
  pays_for_its_cable(machine, last)
}

proof fn pays_for_its_cable(machine: Machine, one: Seated) {
  require machine.seated.has(one)
  claim part_price(one.item.part)
    == one.item.part.facts().price + 4 * one.hookups.count(spot => spot.socket.kind == :sata)
}
