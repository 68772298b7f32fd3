// However a size is written, in a name or in the text, it mentions the entry of that size alone.

import mentions { Dictionary, Entry }

// Each item has the ways to write one size, and no two items are the same size. The first has the
// most ways.
fn check(sizes: [List<Text>], before: Str, after: Str) {
  for style in 0..sizes[0].size {
    entries = sizes.map(spellings => {
      Entry { id: spellings[0], name: "{spellings[style % spellings.size]} bolt" }
    })

    bolts = Dictionary(entries)
    for spellings in sizes {
      for spelling in spellings {
        found = bolts.find("{before}{spelling}{after} bolt".words().list())
        readings = found.flat_map(mention => mention.readings + mention.ruled_out)
        expect readings.map(reading => (reading.id, reading.similarity)) == [(spellings[0], 100)]
        expect found[0].rivals.is_empty()
      }
    }
  }
}

test "a decimal is the same size with or without its zero" (n: u16) {
  (before, after) = each(("", ""), ("(", ")"), ("a ", ","), ("x-", "\""), ("etc. ", "."))
  check([["0.{n}", ".{n}"], ["{n}"], ["1.{n}"], ["0.0{n}", ".0{n}"]], before, after)
}

test "a fraction is the same size as one character, or with either slash" (whole: u8) {
  (before, after) = each(("", ""), ("(", ")"), ("x-", "\""))
  (sign, top, bottom) = each(("½", 1, 2), ("¾", 3, 4), ("⅝", 5, 8), ("⅒", 1, 10))
  (plain, slashed) = ("{top}/{bottom}", "{top}\u{2044}{bottom}")
  n = Int(whole) + 11  // This is neither of the fraction's numbers.
  check(
    [
      ["{n} {plain}", "{n} {slashed}", "{n} {sign}", "{n}{sign}", "{n}-{sign}"],
      [plain, slashed, sign],
      ["{n}{plain}"],
      ["{n}"],
      ["{top}"],
      ["{bottom}"],
    ],
    before,
    after,
  )
}

fn in_arabic(number: Str) -> Text {
  var written = number.replace(".", "\u{66b}").replace(",", "\u{66c}")
  for value, digit in "٠١٢٣٤٥٦٧٨٩".char_list() { written = written.replace("{value}", "{digit}") }
  written
}

test "a number is the same size with any of its marks, and never that of its parts" (
  first: u8,
  last: u8,
) {
  (before, after) = each(("", ""), ("(", ")"), ("'", "'"), ("·", "·"))
  (a, b) = (Int(first) + 1, Int(last) + 300)
  check(
    [
      ["{a},{b}", "{a}'{b}", "{a}’{b}", "{a}‘{b}", "{a}\u{66c}{b}", in_arabic("{a},{b}")],
      ["{a}.{b}", "{a}·{b}", "{a}\u{66b}{b}", in_arabic("{a}.{b}")],
      ["{a}/{b}", "{a}\u{2215}{b}", in_arabic("{a}\u{2215}{b}")],
      ["{a},000,{b}.5", "{a}'000'{b}·5", in_arabic("{a},000,{b}.5")],
      ["0.{b}", in_arabic(".{b}")],
      ["{a}"],
      ["{b}"],
    ],
    before,
    after,
  )
}
