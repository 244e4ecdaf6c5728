// Lemmas for the claims in shopping.stet.
part of shopping

proof fn adding_keeps(a: [u8], b: [u8], part: [u8]) {
  about mentions(a + b, part)
  claim if mentions(a, part) or mentions(b, part) { mentions(a + b, part) }
}

proof fn join_keeps(parts: [Text]) {
  decreases parts.size
  claim every part in parts { mentions(parts.join(" "), part) }

  last = parts.last() else return
  rest = parts[..parts.size - 1]
  join_keeps(rest)
  prove appears_at(last, last, 0)
}

proof fn pays_for_its_cable(machine: Machine, one: Seated) {
  require machine.seated.has(one)
  claim part_price(one.item.part)
    == one.item.part.facts().price + 4 * one.hookups.count(spot => spot.socket.kind == :sata)
}
