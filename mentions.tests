// Each line is an entry: its id, its name and then any aliases, with a | between them.
fn entries(lines: [Str]) -> List<Entry> {
  lines.map(line => {
    fields = line.split('|').map(field => "{field}")
    Entry { id: fields[0], name: fields[1], aliases: fields[2..] }
  })
}

// Returns the text with each mention written as [its tokens = its entries, or each rival].
fn Dictionary.mark(
  self,
  text: Str,
  boundaries: [Int] = [],
  threshold: Threshold = default_threshold,
) -> Text {
  tokens = text.words().list()
  var marked = tokens.map(token => "{token}")
  for mention in @find(tokens, boundaries, threshold) {
    marked[mention.start].insert(0, "[")
    ids = mention.readings.map(reading => reading.id).join("|")
    rivals = mention.rivals.map(rival => ", or {rival.reading.id} at {rival.start}..{rival.end}")
    marked[mention.end - 1].add(" = {ids}{rivals.join("")}]")
  }

  marked.join(" ")
}

fn places() -> Dictionary {
  Dictionary(entries([
    "nyc|New York|New York City|Big Apple",
    "nyt|New York Times",
    "square|Times Square Station",
    "il|Springfield, Illinois|Springfield",
    "ma|Springfield, Massachusetts|Springfield",
    "mo|Springfield, Missouri|Springfield",
  ]))
}

// Making a dictionary.

test "two entries can't share an id" {
  twins = entries(["a|Anchor", "b|Bracket", "a|Axle"])
  expect Dictionary(twins) fails RepeatedId { id: "a" }
  expect Dictionary.new_lossy(twins) fails RepeatedId { id: "a" }
}

test "a name that could never be found is refused, or listed if the caller carries on" {
  name = each("The The", "Acme", "!!!", "")
  bands = entries(["a|Acme Brass|{name}", "b|Acme Strings"])
  options = Options { common_words: ["the"], max_entries_per_word: 1 }
  expect Dictionary(bands, options) fails UnfindableName { id: "a", .. }

  lossy = Dictionary.new_lossy(bands, options)
  expect lossy.unfindable_names() == [UnfindableName { id: "a", name }]
  expect lossy.find([name], threshold: 1).is_empty()
  expect lossy.mark("Acme Brass") == "[Acme Brass = a]"
}

test "a common word is split like any other, so its parts can hide a name" {
  options = Options { common_words: ["new", "haven't"] }
  cities = Dictionary.new_lossy(entries(["n|New Haven", "b|Boston"]), options)
  expect cities.unfindable_names() == [UnfindableName { id: "n", name: "New Haven" }]
  expect cities.find(["New", "Haven"]).is_empty()
}

test "a refusal says what's wrong, and where" {
  expect "{RepeatedId { id: "a" }}" == "two entries have the id a"
  expect "{BoundaryOutsideText { boundary: 3, token_count: 2 }}"
    == "boundary 3 is outside a text of 2 tokens"
  expect "{UnfindableName { id: "a", name: "The The" }}".starts_with(
    `entry a has no distinctive word in "The The": `
  )
}

// Reading names and tokens.

test "names and aliases are found, whatever their case and punctuation" {
  expect places().mark("From the BIG apple, to (New-York).")
    == "From the [BIG apple, = nyc] to [(New-York). = nyc]"
}

test "a name is found however Unicode encodes it" {
  (name, typed) = each(
    ("서울", "\u{1109}\u{1165}\u{110b}\u{116e}\u{11af}"),
    ("ガス", "カ\u{3099}ス"),
    ("чай", "чаи\u{306}"),
    ("ᏣᎳᎩ", "\u{abb3}\u{ab83}\u{ab79}"),
    ("Coca Cola", "Coca\u{96}Cola"),
  )
  expect Dictionary(entries(["a|{name}"])).mark(typed) == "[{typed} = a]"
}

test "the punctuation that a word keeps tells entries apart" {
  parts = Dictionary(entries(["a|3/4 bolt", "b|4/3 bolt", "c|S9", "d|S9+"]))
  expect parts.mark("4/3-bolt, (S9+), S9.") == "[4/3-bolt, = b] [(S9+), = d] [S9. = c]"
}

test "a version number doesn't turn C++ into C+" {
  expect Dictionary(entries(["cpp|C++", "grade|C+"])).mark("C++11") == "[C++11 = cpp]"
}

test "a leading minus means nothing" {
  expect Dictionary(entries(["a|5 mm shim"])).mark("-5 mm shim", threshold: 100)
    == "[-5 mm shim = a]"
}

test "a number has to be exact in any script" {
  parts = Dictionary(entries(["a|bolt ௧௨௩௪"]))
  expect parts.mark("bolt ௧௨௩௫") == "bolt ௧௨௩௫"
  expect parts.mark("bolt 1234") == "[bolt 1234 = a]"
}

test "a token's other words cost nothing, and two names in one token tie" {
  cities = Dictionary(entries(["b|Berlin", "l|London", "p|Paris"]))
  expect cities.mark("Berlin's - Paris/London", threshold: 100)
    == "[Berlin's = b] - [Paris/London = l|p]"
}

test "a token's other words cost nothing, even if they negate the name" {
  goods = Dictionary(entries(["e|1/2 inch copper pipe elbow", "g|Toxic glue"]))
  expect goods.mark("non-toxic glue") == "[non-toxic glue = g]"

  [mention] = goods.find(["non-toxic", "glue"]) else panic("one")
  expect (mention.readings[0].similarity, mention.score) == (100, 300)
}

test "an empty text or dictionary has no mentions" {
  expect places().find([]).is_empty() and places().find(["", "..."], [0, 2]).is_empty()
  expect Dictionary([]).find(["New", "York"]).is_empty()
}

// Scoring a span.

test "words may be missing, swapped, misspelled or added" {
  phrase = each(
    "Square Station",
    "Station Times Square",
    "Tiems Sqare Station",
    "Times Square bus station",
  )
  expect places().mark("at {phrase} now") == "at [{phrase} = square] now"
}

test "a mention says what matched and what didn't" {
  [mention] = places().find(["at", "Statoin", "of", "Square"], threshold: 40) else panic("one")
  expect (mention.start, mention.end, mention.score) == (1, 4, 141)
  expect mention.readings == [
    Reading {
      id: "square",
      name: "Times Square Station",
      similarity: 47,  // This is (4 * 71 + 4 * 100) / 11, less 10 and 5.
      matched_words: [
        MatchedWord { word: "station", token: 1, end: 2, typos: 1, is_distinctive: true },
        MatchedWord { word: "square", token: 3, end: 4, typos: 0, is_distinctive: true },
      ],
      missing_words: ["times"],
      extra_words: 1,
      swaps: 1,
      gaps: 0,
    },
  ]
}

test "the threshold decides how inexact a mention may be" {
  expect places().mark("Square Station", threshold: 72) == "[Square Station = square]"
  expect places().mark("Square Station", threshold: 73) == "Square Station"
}

test "a typo's cost counts letters, and not bytes" {
  [mention] = Dictionary(entries(["m|Москва"])).find(["МАСКВА"]) else panic("one")
  expect mention.readings[0].similarity == 66
}

test "a common word doesn't outweigh a misspelled one" {
  options = Options { common_words: ["the"] }
  parts = Dictionary(entries(["fuel|Fuel pump|the pump", "water|Water pump"]), options)
  expect parts.mark("the watter pump") == "the [watter pump = water]"
}

test "words that aren't distinctive make no mention, however low the threshold" {
  options = Options { common_words: ["the"], max_entries_per_word: 1 }
  parts = Dictionary(entries(["bolt|The Acme Bolt", "nut|The Acme Nut"]), options)
  expect parts.mark("the acme", threshold: 1) == "the acme"
  expect parts.mark("the acme blot", threshold: 1) == "[the acme blot = bolt]"
}

test "a word that many entries have isn't a distinctive one, misspelled" {
  parts = Dictionary(
    entries(["air|Air filter", "oil|Oil filter", "gas|Gas filter", "f|Filler", "b|Body filler"]),
    Options { max_entries_per_word: 2 },
  )
  expect parts.mark("a new filter") == "a new filter"
  expect parts.mark("a new fillr") == "a new [fillr = f]"
  expect parts.mark("body filter") == "[body filter = b]"
}

test "a name's repeated word isn't taken for a swap, and costs it no tie" {
  islands = Dictionary(entries(["a|Bora Bora", "b|Bara Bora", "c|Bara Point"]))
  expect islands.mark("Bura Bora") == "[Bura Bora = a|b]"
}

test "an extra word that the name has later isn't taken for a swap" {
  bodies = Dictionary(entries(["m|Ministry of Interior of the Republic"]))
  expect bodies.mark("Ministry of the Interior of the Republic", threshold: 90)
    == "[Ministry of the Interior of the Republic = m]"
}

test "a misspelling doesn't take the only word that another could be" {
  people = Dictionary(entries(["m|Martin Marvin"]))
  expect people.mark("Marlin Martyn", threshold: 60) == "[Marlin Martyn = m]"
}

test "words that are run together or split apart aren't rejoined with the option off" {
  parts = Dictionary(entries(["p|fuel pump", "c|crankshaft"]), Options { joins_and_splits: false })
  expect parts.mark("fuelpump crank shaft", threshold: 1) == "fuelpump crank shaft"
}

// Choosing spans.

test "a longer name wins, unless giving up a word makes a better total" {
  expect places().mark("New York Times") == "[New York Times = nyt]"
  expect places().mark("Big Apple New York New York")
    == "[Big Apple = nyc] [New York = nyc] [New York = nyc]"
  expect places().mark("New York Times Square Station")
    == "[New York = nyc] [Times Square Station = square]"
}

test "no mention crosses a boundary" {
  expect places().mark("New York Times", [2]) == "[New York = nyc] Times"
  expect places().mark("Big Apple Big Apple", [3, 0, 4, 3, 2]) == "[Big Apple = nyc] Big Apple"
}

test "a boundary outside the text is refused" {
  boundary = each(-1, 3, Int.max_value())
  expect places().find(["Big", "Apple"], [1, boundary]) fails BoundaryOutsideText {
    token_count: 2,
    ..,
  }
}

// Ties, and the context that breaks them.

test "equally good entries are all returned" {
  expect places().mark("in Springfeild") == "in [Springfeild = il|ma|mo]"
}

test "an entry whose names tie is read once, by the first of them" {
  [mention] = Dictionary(entries(["a|Cap nut|cap-nut"])).find(["cap", "nut"]) else panic("one")
  expect mention.readings.map(reading => reading.name) == ["Cap nut"]
}

test "an unambiguous mention breaks ties before and after it, across boundaries" {
  expect places().mark("Springfield . Springfield Missouri . Springfield", [2, 5])
    == "[Springfield = mo] . [Springfield Missouri = mo] . [Springfield = mo]"
}

test "context doesn't reach from one call to the next" {
  cities = Dictionary(entries(["p|Paris", "l|London"]))
  expect cities.mark("Paris/London then Paris") == "[Paris/London = p] then [Paris = p]"
  expect cities.find(["Paris/London", "then", "Paris"])[0].ruled_out.map(each => each.id) == ["l"]
  expect cities.mark("Paris/London") == "[Paris/London = p|l]"
  expect cities.find(["Paris/London"])[0].ruled_out.is_empty()
}

test "entries that the text mentions all stay, and the others are still visible" {
  tokens =
    "Springfield Missouri Springfield Illinois Springfield Illinois Springfield".words().list()
  last = places().find(tokens, [2, 4, 6])[3]
  expect last.readings.map(reading => reading.id) == ["il", "mo"]
  expect last.ruled_out.map(reading => reading.id) == ["ma"]
}

test "an unrelated or ambiguous mention breaks no tie" {
  parts = Dictionary(entries(["a|Anchor|pin", "b|Bracket|pin|clip", "c|Clamp|clip", "d|Dowel"]))
  expect parts.mark("pin clip dowel") == "[pin = a|b] [clip = b|c] [dowel = d]"
}

test "an entry that loses one tie still stays in another" {
  parts = Dictionary(entries(["a|Anchor|pin", "b|Bracket|pin|clip", "c|Clamp|clip"]))
  expect parts.mark("anchor pin clip") == "[anchor = a] [pin = a] [clip = b|c]"
}

test "context never prefers a worse match" {
  parts = Dictionary(entries(["a|Anchor|hex bolt", "b|Bracket|bolt hex"]))
  expect parts.mark("anchor bolt hex") == "[anchor = a] [bolt hex = b]"
}

// Rivals.

test "a rival has its own span and score, and all that a reading tells" {
  parts = Dictionary(entries(["f|Fuel pump", "g|Pump gasket"]))
  [mention] = parts.find(["fuel", "pump", "gasket"]) else panic("one")
  expect (mention.start, mention.end, mention.readings.map(reading => reading.id)) == (0, 2, ["f"])

  reading = Reading {
    id: "g",
    name: "Pump gasket",
    similarity: 100,
    matched_words: [
      MatchedWord { word: "pump", token: 1, end: 2, typos: 0, is_distinctive: true },
      MatchedWord { word: "gasket", token: 2, end: 3, typos: 0, is_distinctive: true },
    ],
    missing_words: [],
    extra_words: 0,
    swaps: 0,
    gaps: 0,
  }

  expect mention.rivals == [Rival { start: 1, end: 3, score: 300, reading }]
}

test "a match that's worse, or would cross a boundary, is no rival" {
  parts = Dictionary(entries(["f|Fuel pump", "g|Pump gasket"]))
  expect parts.mark("fuel pump gasket", [2]) == "[fuel pump = f] gasket"
  expect parts.mark("fuel pump gaskit") == "[fuel pump = f] gaskit"
}

test "a rival is in a best choice, and may overlap several mentions" {
  parts = Dictionary(entries(["f|Fuel pump", "g|Pump gasket", "s|Gasket seal", "k|Seal kit"]))
  expect parts.mark("fuel pump gasket seal") == "[fuel pump = f] [gasket seal = s]"
  expect parts.mark("fuel pump gasket seal kit")
    == "[fuel pump = f, or g at 1..3] [gasket seal = s, or g at 1..3, or k at 3..5] kit"
}

test "a mention's own entries aren't its rivals, even if they're ruled out" {
  expect Dictionary(entries(["f|Fuel pump|pump assembly"])).mark("fuel pump assembly")
    == "[fuel pump = f] assembly"

  parts = Dictionary(entries(["a|Anchor|fuel pump", "b|fuel pump|pump gasket"]))
  expect parts.mark("anchor fuel pump gasket") == "[anchor = a] [fuel pump = a] gasket"
}

test "rivals are in the dictionary's order, and each is there once" {
  parts =
    Dictionary(entries(["k|Seal kit", "f|Fuel pump", "s|Gasket seal", "g|Seal kit|Pump gasket"]))
  expect parts.mark("fuel pump gasket seal kit")
    == "[fuel pump = f, or g at 1..3] [gasket seal = s, or k at 3..5, or g at 1..3] kit"
}

test "a dozen rivals with the same span are all given, in order" {
  ids = List.filled_by(12, n => "g{n + 1}")
  parts = Dictionary(entries(["f|Fuel pump"]) + ids.map(id => Entry { id, name: "Pump gasket" }))
  [mention] = parts.find(["fuel", "pump", "gasket"], threshold: 100) else panic("one")
  expect (mention.start, mention.end, mention.score) == (0, 2, 300)
  expect mention.readings.map(reading => reading.id) == ["f"]
  expect mention.rivals.map(each => "{each.reading.id}, {each.start}..{each.end}, {each.score}")
    == ids.map(id => "{id}, 1..3, 300")
}

test "a rival's match that starts first is given, even if another ends before it" {
  // Each of "a|b c|d e f", "a|b c d e|f" and "a b|c d|e f" has a total of 900.
  letters = Dictionary(entries(["x|a|f|a b|e f|b c|d e f", "y|c d|b c d e"]))
  expect letters.mark("a b c d e f", threshold: 100)
    == "[a = x] [b c = x, or y at 1..5] [d e f = x, or y at 1..5]"
}

test "a mention that another entry overlaps just as well rules nothing out" {
  parts =
    Dictionary(entries(["f|Fuel pump|lift unit", "g|Pump gasket", "j|Scissor jack|lift unit"]))
  expect parts.mark("fuel pump gasket lift unit")
    == "[fuel pump = f, or g at 1..3] gasket [lift unit = f|j]"
  expect parts.mark("fuel pump lift unit") == "[fuel pump = f] [lift unit = f]"
}

test "context still settles the tie of a mention that has a rival" {
  parts = Dictionary(entries(["a|Anchor|fuel pump", "b|Bracket|fuel pump", "g|Pump gasket"]))
  expect parts.mark("anchor fuel pump gasket")
    == "[anchor = a] [fuel pump = a, or g at 2..4] gasket"
}

test "context doesn't move a span or remove a rival" {
  parts = Dictionary(entries(["f|Fuel pump|motor", "g|Pump gasket", "w|Water pump|motor"]))
  expect parts.mark("pump gasket . fuel pump gasket . motor", [3, 7])
    == "[pump gasket = g] . [fuel pump = f, or g at 4..6] gasket . [motor = f|w]"
  expect parts.mark("pump gasket fuel pump gasket", [2])
    == "[pump gasket = g] [fuel pump = f, or g at 3..5] gasket"
  expect parts.mark("fuel pump fuel pump gasket", [2])
    == "[fuel pump = f] [fuel pump = f, or g at 3..5] gasket"
}
