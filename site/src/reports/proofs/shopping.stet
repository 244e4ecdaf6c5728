// Lemmas for the claims in shopping.stet.
part of shopping

proof fn adding_keeps(a: [u8], b: [u8], part: [u8]) {
  about mentions(a + b, part)
  claim if mentions(a, part) or mentions(b, part) { mentions(a + b, part) }
}

proof fn join_keeps(parts: [Text]) {
  decreases parts.size
  claim every part in parts { mentions(parts.join(" "), part) }

  last = parts.last() else return
  rest = parts[..parts.size - 1]
  join_keeps(rest)
  prove appears_at(last, last, 0)
}
