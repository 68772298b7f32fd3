import unicode

test "case, accents and invisible characters don't count" {
  expect split("Café  MÜLLER") == ["cafe", "muller"]
  expect split("Cafe\u{301}\u{a0}Mül\u{ad}ler") == ["cafe", "muller"]
  expect split("МОСКВА 東京") == ["москва", "東京"]
  expect split("Straße") == split("STRASSE")
}

test "punctuation separates words" {
  expect split("(Coca-Cola),") == ["coca", "cola"]
  expect split("O’Brien's") == ["o", "brien", "s"]
  expect split(each("", " ", "--", "+", "\u{0}")).is_empty()
}

test "a number keeps its punctuation, and a word keeps a final + or #" {
  expect split("3/4-inch, 2.5 mm, 1,000.") == ["3/4", "inch", "2.5", "mm", "1,000"]
  expect split("S9+, C++ and C#") == ["s9+", "c++", "and", "c#"]
  expect split("nut+bolt #8") == ["nut", "bolt", "8"]
}

test "cutting at spaces first gives the same words" (left: Text, right: Text) {
  expect split("{left} {right}") == split(left) + split(right)
  expect split(left).all(word => not word.is_empty())
}

// Returns the first few characters that break a rule. No character above the fourth plane has a
// case, a decomposition or a value.
fn exceptions_to(rule: fn(Char) -> Bool) -> List<Text> {
  var exceptions = List<Text>()
  for code in 0..0x4_0000 {
    c = Char.of(u32(code)) else continue
    if exceptions.size < 5 and not rule(c) { exceptions.push(code.hex(4)) }
  }

  exceptions
}

fn reads_alike(c: Char, other: Str) -> Bool {
  "{c}" == other or split("a{c}b") == split("a{other}b")
}

test "every character reads the same when it's decomposed" {
  expect exceptions_to(c => reads_alike(c, unicode.nfd("{c}"))) == []
}

test "every letter reads the same in either case" {
  expect exceptions_to(c => reads_alike(c, unicode.lower("{c}"))) == []
  expect exceptions_to(c => reads_alike(c, unicode.upper("{c}"))) == []
}

test "every digit reads as its value" {
  expect exceptions_to(c => reads_alike(c, "{unicode.digit_value(c) else return true}")) == []
}

test "every control character separates words" {
  expect exceptions_to(c => unicode.category(c) is not :control or reads_alike(c, " ")) == []
}

test "a word keeps all of its plus signs or none, whatever follows them" {
  (stem, signs) = (each("c", "s9"), "+".repeat(each(1..5)))
  rest = each("", "11", "x", "-x", " x", ".5")
  expect split("{stem}{signs}{rest}") == [stem + signs] + split(rest)
    or split("{stem}{signs}{rest}") == [stem] + split(rest)
}

test "a point starts a number after any character that separates words, except another point" {
  expect exceptions_to(c => {
    last = plain_chars("{c}").last() else ' '  // A few symbols decompose, and end with a mark.
    is_word_char(last) or last == '.' or split(" {c}.5") == split(" {c}0.5")
  }) == ["066b"]  // This is the Arabic point.

  expect split(each("..5", "...5", "\u{ff0e}.5", ". 5")) == ["5"]
}

test "a point after a letter or a digit gains no zero" {
  expect exceptions_to(c => {
    not unicode.is_letter(c) or split("a{c}.5") == split("a{c}") + ["5"]
  }) == ["02bb", "02bc"]  // These two are read as apostrophes everywhere.

  expect exceptions_to(c => split("{c}.5") == ["{unicode.digit_value(c) else return true}.5"]) == []
  expect split("नं.5") == ["नं", "5"]  // This letter ends with a combining mark.
}

test "a point starts a number before a digit of any script" {
  expect exceptions_to(c => split(".{c}") == ["0.{unicode.digit_value(c) else return true}"]) == []
}

const fractions: List<(Char, Text)> = [
  ('¼', "1/4"),
  ('½', "1/2"),
  ('¾', "3/4"),
  ('⅐', "1/7"),
  ('⅑', "1/9"),
  ('⅒', "1/10"),
  ('⅓', "1/3"),
  ('⅔', "2/3"),
  ('⅕', "1/5"),
  ('⅖', "2/5"),
  ('⅗', "3/5"),
  ('⅘', "4/5"),
  ('⅙', "1/6"),
  ('⅚', "5/6"),
  ('⅛', "1/8"),
  ('⅜', "3/8"),
  ('⅝', "5/8"),
  ('⅞', "7/8"),
  ('⅟', "1/"),
  ('↉', "0/3"),
]

test "a fraction reads as if it were written out, and apart from a digit before it" {
  (sign, written) = fractions[each(0..fractions.size)]
  after = each("", "in", "-in", ".", "6", "+")
  for before in ["", "x", "(", "1 ", "1-", ".", "No.", "c++"] {
    expect split("{before}{sign}{after}") == split("{before}{written}{after}")
  }

  for before in ["1", "m8", "2.5", "٣", "1\u{200b}", "¼"] {
    expect split("{before}{sign}{after}") == split("{before} {written}{after}")
  }
}

test "only a fraction or one of the three slashes puts a slash in a number" {
  expect exceptions_to(c => {
    fractions.any(each => each.0 == c)
      or plain_chars("{c}") == ['/']
      or not split("1{c}2").any(word => word.has('/'))
  }) == ["2044", "2215"]
}

test "a fraction slash joins digits, and nothing else" {
  expect split("15\u{2044}16 ٣\u{2044}٤ a\u{2044}b 1\u{2044} \u{2044}2")
    == ["15/16", "3/4", "a", "b", "1", "2"]
}

test "a fraction slash joins a number that starts with a point, and a division slash doesn't" {
  expect split("1{each("/", "\u{2044}")}.5") == ["1/0.5"]
  expect split("1\u{2215}.5") == ["1", "0.5"]
}

test "the fractions are all the characters that Unicode spells with a fraction slash" {
  expect exceptions_to(
    c => unicode.nfkd("{c}").contains("\u{2044}") == fractions.any(each => each.0 == c)
  ) == ["2044"]
}

const neighbors = ["", " ", "a", "1", "٣", "12", "123", "1234", "123a", ".", "'"]

test "the Arabic separators are a point and a comma wherever they are" {
  (mark, plain) = each(("\u{66b}", "."), ("\u{66c}", ","))
  (before, after) = (each(neighbors), each(neighbors))
  expect split("{before}{mark}{after}") == split("{before}{plain}{after}")
}

test "a raised point, a division slash or an apostrophe is only kept inside a number" {
  (before, after) = (each(neighbors), each(neighbors))
  is_inside =
    before is "1" | "٣" | "12" | "123" | "1234" and (after.starts_with("1") or after == "٣")
  (mark, plain) =
    each(("·", "."), ("\u{2215}", "/"), ("’", if after is "123" | "123a" { "," } else { " " }))
  expect split("{before}{mark}{after}")
    == split("{before}{if is_inside { plain } else { " " }}{after}")
}

test "any space, and any symbol that isn't one of a number's marks, ends a number" {
  expect split("1{each(" ", "\u{a0}", "\u{2009}", "\u{202f}", "×", "\u{2032}", "_")}500")
    == ["1", "500"]
}

fn is_a_unit(c: Char) -> Bool { 0x3300 <= Int(c) <= 0x33ff or c is '℃' | '℉' }

// These are the units whose spelling in Unicode's data has a character that NFKC takes further.
const spellings: List<(Char, Text)> = [
  ('㍸', "dm²"),
  ('㍹', "dm³"),
  ('㎕', "μℓ"),
  ('㎖', "mℓ"),
  ('㎗', "dℓ"),
  ('㎘', "kℓ"),
  ('㎟', "mm²"),
  ('㎠', "cm²"),
  ('㎡', "m²"),
  ('㎢', "km²"),
  ('㎣', "mm³"),
  ('㎤', "cm³"),
  ('㎥', "m³"),
  ('㎦', "km³"),
  ('㎨', "m\u{2215}s²"),
  ('㎯', "rad\u{2215}s²"),
]

test "every unit of one character reads as Unicode spells it, and so is never dropped" {
  (before, after) = (each("", "500", "a", "."), each("", "2", "x", ".5"))
  expect exceptions_to(c => {
    if not is_a_unit(c) { return true }
    spelling = spellings.first_where(each => each.0 == c)?.1 else unicode.nfkc("{c}")
    found = split("{before}{c}{after}")
    found == split("{before}{spelling}{after}") and found != split("{before} {after}")
  }) == []
}

test "a power isn't a digit, and a liter's letter is a plain one" {
  expect split("5㎡ 500㎖ 500mℓ 20℃") == ["5m²", "500ml", "500ml", "20", "c"]
}

test "a liter's letter is only a plain one directly after a prefix, in any case" {
  expect split("µℓ Mℓ dℓ Kℓ") == ["μl", "ml", "dl", "kl"]
  expect split("ℓ 2ℓ cℓ mℓℓ") == ["ℓ", "2ℓ", "cℓ", "mlℓ"]
}

test "no symbol but a unit is read as the letters that it stands for" {
  expect exceptions_to(c => {
    is_a_unit(c)
      or not unicode.is_punctuation_or_symbol(c)
      or not plain_chars("{c}").any(each => unicode.is_letter(each))
  }) == []
}
