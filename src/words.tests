test "case, accents and invisible characters don't count" {
  expect split("Café  MÜLLER") == ["cafe", "muller"]
  expect split("Cafe\u{301}\u{a0}Mül\u{ad}ler") == ["cafe", "muller"]
  expect split("МОСКВА 東京") == ["москва", "東京"]
  expect split("Straße") == split("STRASSE")
}

test "punctuation separates words" {
  expect split("(Coca-Cola),") == ["coca", "cola"]
  expect split("O’Brien's") == ["o", "brien", "s"]
  expect split(each("", " ", "--", "+", "\u{0}")).is_empty()
}

test "a number keeps its punctuation, and a word keeps a final + or #" {
  expect split("3/4-inch, 2.5 mm, 1,000.") == ["3/4", "inch", "2.5", "mm", "1,000"]
  expect split("S9+, C++ and C#") == ["s9+", "c++", "and", "c#"]
  expect split("nut+bolt #8") == ["nut", "bolt", "8"]
}

test "cutting at spaces first gives the same words" (left: Text, right: Text) {
  expect split("{left} {right}") == split(left) + split(right)
  expect split(left).all(word => not word.is_empty())
}
