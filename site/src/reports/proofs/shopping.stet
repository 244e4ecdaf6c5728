// Lemmas for the claims in shopping.stet.
part of shopping

proof fn adding_keeps(a: [u8], b: [u8], part: [u8]) {
  about mentions(a + b, part)
  claim if mentions(a, part) or mentions(b, part) { mentions(a + b, part) }

  prove every at in 0..=a.size {
    if appears_at(a, part, at) { appears_at(a + b, part, at) }
  }

  prove every at in 0..=b.size {
    if appears_at(b, part, at) { appears_at(a + b, part, a.size + at) }
  }
}

proof fn join_keeps(parts: [Text]) {
  decreases parts.size
  claim every part in parts { mentions(parts.join(" "), part) }

  last = parts.last() else return
  rest = parts[..parts.size - 1]
  join_keeps(rest)
  prove appears_at(last, last, 0)
  prove mentions(last, last)
  prove mentions(parts.join(" "), last)
  prove every part in rest { mentions(parts.join(" "), part) }
}
