// However a size is written, in a name or in the text, it mentions the entry of that size alone.

import mentions { Dictionary, Entry }
import ./helpers { named }

// Each item has the ways to write one size, and no two items are the same size. The first has the
// most ways.
fn check(sizes: [List<Text>], before: Str, after: Str) {
  for style in 0..sizes[0].size {
    entries = sizes.map(spellings => {
      Entry { id: spellings[0], name: "{spellings[style % spellings.size]} bolt" }
    })

    bolts = Dictionary(entries)
    for spellings in sizes {
      for spelling in spellings {
        found = bolts.find("{before}{spelling}{after} bolt".words().list())
        readings = found.flat_map(mention => mention.readings + mention.ruled_out)
        expect readings.map(reading => (reading.id, reading.similarity)) == [(spellings[0], 100)]
        expect found[0].rivals.is_empty()
      }
    }
  }
}

// Decimals and fractions.

test "a size that starts with a point isn't the one that's ten times as large" {
  goods = named(["5 mm drill bit", "0.5 mm drill bit", "Chanel No. 5"])
  (text, found) = each(
    (".5 mm drill bit", "0.5 mm drill bit, 0..4, 100, 700"),
    ("(.5 mm drill bit)", "0.5 mm drill bit, 0..4, 100, 700"),
    ("wait...5 mm drill bit", "5 mm drill bit, 0..4, 100, 700"),
    ("Chanel No.5", "Chanel No. 5, 0..2, 100, 500"),
  )
  expect goods.read(text) == [found] and goods.find(text)[0].rivals.is_empty()
}

test "a decimal is the same size with or without its zero" (n: u16) {
  (before, after) = each(("", ""), ("(", ")"), ("a ", ","), ("x-", "\""), ("etc. ", "."))
  check([["0.{n}", ".{n}"], ["{n}"], ["1.{n}"], ["0.0{n}", ".0{n}"]], before, after)
}

test "a fraction isn't dropped, or read as one of its numbers" {
  sockets = named(["1/2 inch socket", "1 inch socket", "2 inch socket", "1 1/2 inch socket"])
  (text, found) = each(
    ("1 ½ inch socket", "1 1/2 inch socket, 0..4, 100, 700"),
    ("1½ inch socket", "1 1/2 inch socket, 0..3, 100, 700"),
    ("½ inch socket", "1/2 inch socket, 0..3, 100, 500"),
    ("1\u{2044}2 inch socket", "1/2 inch socket, 0..3, 100, 500"),
  )
  expect sockets.read(text) == [found] and sockets.find(text)[0].rivals.is_empty()
}

test "a mixed number is two words, so it can be read as its fraction" {
  name = "1/2 inch copper pipe elbow"
  expect named([name, "Toxic glue"]).read("2½ inch copper pipe elbow") == ["{name}, 0..5, 100, 900"]
}

test "a fraction is the same size as one character, or with either slash" (whole: u8) {
  (before, after) = each(("", ""), ("(", ")"), ("x-", "\""))
  (sign, top, bottom) = each(("½", 1, 2), ("¾", 3, 4), ("⅝", 5, 8), ("⅒", 1, 10))
  (plain, slashed) = ("{top}/{bottom}", "{top}\u{2044}{bottom}")
  n = Int(whole) + 11  // This is neither of the fraction's numbers.
  check(
    [
      ["{n} {plain}", "{n} {slashed}", "{n} {sign}", "{n}{sign}", "{n}-{sign}"],
      [plain, slashed, sign],
      ["{n}{plain}"],
      ["{n}"],
      ["{top}"],
      ["{bottom}"],
    ],
    before,
    after,
  )
}

// The other marks in a number.

test "a decimal point or a slash of another kind is part of its number" {
  bits = named(["5 mm drill bit", "2.5 mm drill bit"])
  expect bits.read("{each("٢٫٥", "2·5")} mm drill bit") == ["2.5 mm drill bit, 0..4, 100, 700"]
  expect bits.read("·5 mm drill bit") == ["5 mm drill bit, 0..4, 100, 700"]
  expect named(["2 inch pipe", "1/2 inch pipe"]).read("1\u{2215}2 inch pipe")
    == ["1/2 inch pipe, 0..3, 100, 500"]
}

test "a thousands mark of another kind is part of its number" {
  (small, large) = ("500 ml glass bottle", "1,500 ml glass bottle")
  text = "{each("1'500", "1’500", "١٬٥٠٠")} ml glass bottle"
  expect named([small, large]).read(text) == ["{large}, 0..4, 100, 700"]
  expect named([small]).read(text).is_empty()
}

fn in_arabic(number: Str) -> Text {
  var written = number.replace(".", "\u{66b}").replace(",", "\u{66c}")
  for value, digit in "٠١٢٣٤٥٦٧٨٩".char_list() { written = written.replace("{value}", "{digit}") }
  written
}

test "a number is the same size with any of its marks, and never that of its parts" (
  first: u8,
  last: u8,
) {
  (before, after) = each(("", ""), ("(", ")"), ("'", "'"), ("·", "·"))
  (a, b) = (Int(first) + 1, Int(last) + 300)
  check(
    [
      ["{a},{b}", "{a}'{b}", "{a}’{b}", "{a}‘{b}", "{a}\u{66c}{b}", in_arabic("{a},{b}")],
      ["{a}.{b}", "{a}·{b}", "{a}\u{66b}{b}", in_arabic("{a}.{b}")],
      ["{a}/{b}", "{a}\u{2215}{b}", in_arabic("{a}\u{2215}{b}")],
      ["{a},000,{b}.5", "{a}'000'{b}·5", in_arabic("{a},000,{b}.5")],
      ["0.{b}", in_arabic(".{b}")],
      ["{a}"],
      ["{b}"],
    ],
    before,
    after,
  )
}

// Units and other symbols.

test "a unit that's written as one character is read as its letters" {
  (milli, micro) = ("Folic acid 500㎎", "Folic acid 500㎍")
  doses = named([milli, micro])
  expect doses.read(each(micro, "Folic acid 500μg")) == ["{micro}, 0..3, 100, 500"]
  expect doses.read("Folic acid 500mg") == ["{milli}, 0..3, 100, 500"]
  expect named([milli]).read(micro) == ["{milli}, 0..2, 66, 198"]
  expect named([milli]).reading(micro).missing_words == ["500mg"]
}

test "a liter's ℓ isn't an l unless it has a prefix" {
  name = "2l glass water bottle"
  expect named([name]).read("2L glass water bottle") == ["{name}, 0..4, 100, 700"]
  expect named([name]).read("2ℓ glass water bottle") == ["{name}, 1..4, 75, 375"]
  expect named([name]).reading("2ℓ glass water bottle").missing_words == ["2l"]
}

test "a symbol that isn't a unit is dropped" {
  expect named(["Nike Air"]).read("Nike Air{each("™", "×", "♭")}") == ["Nike Air, 0..2, 100, 300"]
}
