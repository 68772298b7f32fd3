// Readings whose number the text contradicts.

import mentions { Entry, Options, Threshold }
import ./helpers { catalog, named }

const phone = "Apple iPhone 14 Pro Max"
const bolts = ["M6 stainless hex bolt", "M8 stainless hex bolt"]
const either_bolt = "M6 stainless hex bolt or M8 stainless hex bolt"

// What contradicts a reading.

test "a reading is left out at any threshold if the text gives another number" {
  expect named([phone]).read("Apple iPhone 15 Pro Max", threshold: each(1, 65)).is_empty()
}

test "a count contradicts a reading too" {
  expect named([phone]).read("2 Apple iPhone Pro Max").is_empty()
}

test "numbers are compared as they're read" {
  name = "0.5 mm drill bit"
  expect named([name]).read("{each("5", "3/4", "0.50")} mm drill bit").is_empty()
  expect named([name]).read(".5 mm drill bit") == ["{name}, 0..4, 100, 700"]
}

test "a size and its unit contradict a reading together, if the unit is the same" {
  name = "40mm brass flat washer"
  other = each("45mm brass flat washer", "45 mm brass flat washer", "brass flat washer 45 mm")
  expect named([name]).read(other).is_empty()
  expect named([name]).read("40 mm brass flat washer") == ["{name}, 0..5, 95, 855, 1 gap"]
  expect named([name]).read("{each("45", "45cm")} brass flat washer") == ["{name}, 1..4, 75, 375"]
}

test "a name that's written with another size in place of its own is never read" (
  own: u16,
  other: u16,
  threshold: Threshold,
) {
  if own == other { return }

  (size, spaced) = each(("#", "#"), ("M#", "M#"), ("M#", "M #"), ("#mm", "# mm"), ("0.#", ".#"))
  layout = each("_ zinc hex head bolt", "zinc hex _ head bolt", "zinc hex head bolt _")
  parts = named([layout.replace("_", size.replace("#", "{own}"))])
  text = layout.replace("_", spaced.replace("#", "{other}"))
  expect parts.read(text, threshold: threshold).is_empty()
}

// What doesn't.

test "a number that's left out is just a missing word, and one too many costs nothing" {
  expect named([phone]).read("Apple iPhone Pro Max") == ["{phone}, 0..4, 80, 560"]
  expect named([phone]).read("Apple iPhone 14 Pro Max 15") == ["{phone}, 0..5, 100, 900"]
}

test "a word that's matched isn't contradicted" {
  expect named(bolts).read("M10 M8 stainless hex bolt") == ["{bolts[1]}, 1..5, 100, 700"]
}

test "a word that the reading uses doesn't contradict it" {
  name = "10 x 20 steel bracket"
  expect named([name]).read("10 x 30 steel bracket").is_empty()
  expect named([name]).read("10 x steel bracket") == ["{name}, 0..4, 80, 560"]
  expect named([name]).read("20 x 10 steel bracket") == ["{name}, 0..5, 90, 810"]
}

test "a word that differs in more than numbers, is past a boundary or is too far does nothing" {
  expect named(bolts).read("2 stainless hex bolt") == ["{either_bolt}, 1..4, 66, 330"]
  expect named(bolts).read("M10 stainless hex bolt", [1]) == ["{either_bolt}, 1..4, 66, 330"]
  expect named(bolts).read("M10 nut stainless hex bolt") == ["{either_bolt}, 2..5, 66, 330"]
}

test "a name that's written in full is read, whatever numbers are around it" (
  n: u16,
  threshold: Threshold,
) {
  name = "M8 hex bolt 40mm"
  text = "M{n}.5 {name} {n}.5 mm"
  expect named([name]).read(text, threshold: threshold) == ["{name}, 1..5, 100, 700"]
}

test "digits in just the text, or just the dictionary, leave nothing out" {
  expect named(["O ring seal kit"]).read("0 ring seal kit") == ["O ring seal kit, 1..4, 75, 375"]
  expect named(["0 ring seal kit"]).read("O ring seal kit") == ["0 ring seal kit, 1..4, 75, 375"]
}

// Where the other number has to be.

test "the other number may be before or after, in a matched token, or written as two words" {
  text = each(
    "M10 stainless hex bolt",
    "stainless hex bolt M10",
    "M10-stainless hex bolt",
    "M 10 stainless hex bolt",
    "M - 10 stainless hex bolt",
  )
  expect named(bolts).read(text).is_empty()
}

test "near is as many words as the reading is missing" {
  name = "M8 stainless steel hex head bolt"
  expect named([name]).read("M10 stainless steel hex head bolt").is_empty()
  expect named([name]).read("M10 zinc steel hex head bolt").is_empty()
  expect named([name]).read("M10 zinc plated steel hex head bolt") == ["{name}, 3..7, 66, 462"]
  expect named([name]).read("steel hex head bolt zinc M10").is_empty()
  expect named([name]).read("steel hex head bolt zinc-plated M10") == ["{name}, 0..4, 66, 462"]
}

test "two words do nothing if a boundary parts them, or the reading uses one" {
  expect named(bolts).read("M 10 stainless hex bolt", [1]) == ["{either_bolt}, 2..5, 66, 330"]
  expect named(bolts).read("stainless hex bolt M 10", [4]) == ["{either_bolt}, 0..3, 66, 330"]
  expect named(["M8 10 hex bolt"]).read("M 10 hex bolt") == ["M8 10 hex bolt, 1..4, 75, 375"]
}

test "a reading can borrow its neighbor's number, unless a boundary parts them" {
  text = "M10 stainless hex bolt, M8 washer"
  expect named(bolts).read(text) == ["{bolts[1]}, 1..5, 95, 665"]
  expect named(bolts).reading(text).swaps == 1
  expect named(bolts).find(text).all(each => each.ruled_out.is_empty() and each.rivals.is_empty())
  expect named(bolts).read(text, [4]).is_empty()
}

// Sizes that the name and the text space differently.

test "a size in one word contradicts one that the name has as two" {
  name = "Samsung Galaxy Tab Ultra 128 GB"
  expect named([name]).read("Samsung Galaxy Tab Ultra 256GB", threshold: each(65, 1)).is_empty()
  expect named([name]).read("Samsung Galaxy Tab Ultra 256GB", [4]) == ["{name}, 0..4, 66, 462"]
  expect named([name]).read("Samsung Galaxy Tab Ultra 128GB") == ["{name}, 0..5, 95, 855, 1 gap"]
}

test "a code in one word contradicts one that the name has as two" {
  expect named(["AB-1234 sealed power relay kit"]).read("AB1235 sealed power relay kit").is_empty()
}

test "a size in three words contradicts one that the name has as one" {
  (name, joins_and_splits) = ("10x20 steel shelf bracket", each(true, false))
  brackets = named([name], Options { joins_and_splits })
  expect brackets.read("10 x 30 steel shelf bracket").is_empty()
  expect brackets.read("steel shelf bracket 10 x 30").is_empty()
  expect brackets.read("10 x 30 steel shelf bracket", [2]) == ["{name}, 3..6, 75, 375"]
  expect brackets.read("10 x 20 steel shelf bracket")
    == [if joins_and_splits { "{name}, 0..6, 90, 990, 2 gaps" } else { "{name}, 3..6, 75, 375" }]
}

test "a size in five words contradicts nothing" {
  name = "10x20x30 steel storage crate"
  expect named([name]).read("{each("10x20x40", "10x20 x 40")} steel storage crate").is_empty()
  expect named([name]).read("10 x 20 x 40 steel storage crate") == ["{name}, 5..8, 75, 375"]
}

test "two words contradict a reading even if they couldn't be a split" {
  options = each(Options { joins_and_splits: false }, Options { common_words: ["in"] })
  rules = named(["12in steel folding rule"], options)
  expect rules.read("18 in steel folding rule").is_empty()
  expect rules.read("12 in steel folding rule") == ["12in steel folding rule, 2..5, 75, 375"]
}

test "a word that starts or ends with a digit is no misspelling" {
  name = "3 inch copper pipe elbow"
  expect named([name]).read("2inch copper pipe elbow").is_empty()
  expect named([name]).read("3inch copper pipe elbow") == ["{name}, 0..4, 95, 665, 1 gap"]
  expect named([name]).read("3 inch c0pper pipe elbow") == ["{name}, 0..5, 93, 837"]
  expect named(["Sony PlayStation 5 Pro console"]).read("Sony PlayStation4 Pro console").is_empty()
}

// Writes a size with this number for its "#", in each of the ways to space its parts.
fn spaced_any_way(parts: Str, number: Int) -> Text {
  var size = ""
  for part in parts.words() {
    if not size.is_empty() { size.add(each("", " ")) }
    size.add(part.replace("#", "{number}"))
  }

  size
}

test "another size is never read, however the name and the text space theirs" (
  own: u16,
  other: u16,
  threshold: Threshold,
  joins_and_splits: Bool,
) {
  if own == other { return }

  parts = each("# GB", "# inch", "PlayStation #", "2.5 x #", "# x 2.5", "type # plus")
  (in_name, in_text) = (spaced_any_way(parts, own), spaced_any_way(parts, other))
  for layout in ["_ zinc hex head bolt", "zinc hex _ head bolt", "zinc hex head bolt _"] {
    bolt = named([layout.replace("_", in_name)], Options { joins_and_splits })
    expect bolt.read(layout.replace("_", in_text), threshold: threshold).is_empty()
  }
}

// Spans that can be paired in several ways.

test "a code that the name has twice is contradicted, whichever of them is missing" {
  parts = named(["AB 12 AB12 relay fuse"], Options { joins_and_splits: each(true, false) })
  expect parts.read("AB12 AB13 relay fuse", threshold: 50).is_empty()
}

test "a size isn't contradicted if the reading has any of it" {
  name = "steel plate 10 mm by 20 mm"
  expect named([name]).read("steel plate 10 by 30mm", threshold: 50).is_empty()

  // The best pairing lacks "20 mm". A worse one takes the text's "mm" for the name's second.
  expect named([name]).read("steel plate 10 mm by 30mm") == ["{name}, 0..5, 66, 594"]
}

test "a wrong number contradicts a name however its repeated units are paired" {
  name = "box 100 mm x 200 mm x 300 mm"
  expect named([name]).read("box 100 mm x 250 mm x 300 mm").is_empty()
  expect named([name]).read("box 200 mm x 100 mm x 300 mm") == ["{name}, 0..9, 95, 1615"]
}

test "of two pairings that are as good, the one that isn't contradicted is read" {
  name = "M8 bolt 10 washer"
  expect named([name]).read("bolt M 10 10 washer", threshold: 50) == ["{name}, 0..5, 55, 275"]
  expect named([name]).read("bolt 10 M 10 washer", threshold: 50) == ["{name}, 0..5, 55, 275"]
}

test "a pairing that passes over the first of two words may still use the second" {
  name = "M8 bolt m 10 washer"
  expect named([name]).read("bolt m 10 m 10 washer", threshold: 60) == ["{name}, 0..6, 60, 420"]
}

test "a longer span is read if it uses one of the two words that contradict a shorter" {
  name = "40mm washer 2 mm thick"
  expect named([name]).read("45 mm washer 2 mm thick") == ["{name}, 1..6, 65, 455"]
  expect named([name]).read("45mm washer 2 mm thick").is_empty()
}

test "a contradicted join or split doesn't cost a span the match that it has without them" {
  name = "AB C12 ABC12 relay fuse"
  parts = named([name], Options { joins_and_splits: each(true, false) })
  expect parts.read("ABC12 ABC13 relay fuse", threshold: 50) == ["{name}, 0..4, 50, 250"]
}

// What leaving a reading out means for the others.

test "a reading that's left out hides no other entry, and is no rival" {
  parts = named(["M8 stainless hex bolt", "hex bolt", "bolt cutter set XL"])
  expect parts.read("M10 stainless hex bolt") == ["hex bolt, 2..4, 100, 300"]

  sets = named(["M8 stainless hex bolt", "bolt cutter set XL"])
  [mention] = sets.find("M10 stainless hex bolt cutter set") else panic("one")
  expect (mention.start, mention.end) == (3, 6) and mention.rivals.is_empty()
}

test "a reading that's left out settles no tie, and an alias may still be read" {
  parts = catalog([
    Entry { id: "m8", name: "M8 stainless hex bolt", aliases: ["fixing", "long bolt"] },
    Entry { id: "nail", name: "Nail", aliases: ["fixing"] },
  ])
  expect parts.read("M10 stainless hex bolt and fixing") == ["m8 or nail, 5..6, 100, 100"]
  expect parts.read("M10 long bolt") == ["m8, 1..3, 100, 300"]
}
