// Shows that a join or a split has the same numbers as the words that it stands for.

part of gaps

pub proof fn keeps_each_number(parts: [Text], whole: Text) {
  require spell(parts, whole) and every part in parts { not part.is_empty() }
  claim have_the_numbers_of(parts, whole)

  keeps_numbers_apart(parts[0].bytes, parts[1].bytes)
  if parts.size == 2 {
    prove parts == [parts[0], parts[1]]
  } else {
    keeps_numbers_apart(parts[0].bytes + parts[1].bytes, parts[2].bytes)
    prove parts == [parts[0], parts[1], parts[2]]
  }
}

proof fn keeps_numbers_apart(a: [u8], b: [u8]) {
  require not (a.last() is some('0'..='9') and b.first() is some('0'..='9'))
  claim numbers_in(a + b) == numbers_in(a) + numbers_in(b)
  decreases b.size

  if b.size > 0 { keeps_numbers_apart(a, b[..b.size - 1]) }
}
