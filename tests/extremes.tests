// Inputs that are larger or stranger than the model's.

import mentions { Dictionary, Entry, Options, Threshold }

// A name of n words has about n * n / 2 trimmings at a low threshold, so these are kept short
// enough to try thousands. Longer ones have tests of their own.
type Name = Text where it.size <= 100

test "any name is found in itself, and any text can be searched" (
  name: Name,
  tokens: List<Text>,
  threshold: Threshold,
) {
  dictionary = Dictionary.new_lossy([Entry { id: "only", name }])
  found = dictionary.find(name.words().list(), threshold: threshold)
  expect found.size == 1 - dictionary.unfindable_names().size
  expect found.all(mention => mention.readings[0].similarity == 100)
  expect dictionary.find(tokens, threshold: threshold).size <= tokens.size
}

test "a name may be a hundred words long" {
  words = List.filled_by(100, n => "w{n}")
  dictionary = Dictionary([Entry { id: "long", name: words.join(" ") }])
  [mention] = dictionary.find(words[..40] + words[50..]) else panic("one mention")
  expect (mention.start, mention.end, mention.readings[0].similarity) == (0, 90, 90)
}

test "a name of 800 words that repeats itself is found in good time" {
  name = "a chosen span is one of the candidates ".repeat(100)
  found = Dictionary([Entry { id: "long", name }]).find(name.words().list(), threshold: 99)
  expect found.map(mention => (mention.start, mention.end)) == [(0, 800)]
}

test "a text that repeats one word is cut into whole names" {
  dictionary = Dictionary([Entry { id: "chant", name: "hey ".repeat(5) }])
  found = dictionary.find("hey ".repeat(1_000).words().list())
  expect found.size == 200 and found.all(mention => mention.end - mention.start == 5)
}

test "a tie between a thousand entries is returned whole" {
  entries = List.filled_by(1_000, n => Entry { id: "{n}", name: "Main Street" })
  dictionary = Dictionary(entries, Options { max_entries_per_word: 1_000 })
  [mention] = dictionary.find(["Mian", "Street"]) else panic("one mention")
  expect mention.readings.map(reading => reading.id) == entries.map(entry => entry.id)
}

test "barcodes that start alike are found in good time" {
  codes = List.filled_by(100_000, n => "{4_006_381_000_000 + n}")
  found = Dictionary(codes.map(code => Entry { id: code, name: code })).find(codes[..50_000])
  expect found.map(mention => mention.readings[0].id) == codes[..50_000]
}

test "a long name is paired in good time when its repeated word is misspelled" {
  var words = List.filled_by(100, n => if n % 25 == 0 { "bora" } else { "w{n}" })
  dictionary = Dictionary([Entry { id: "long", name: words.join(" ") }])
  words[25] = "bura"
  [mention] = dictionary.find(words) else panic("one mention")
  expect (mention.start, mention.end, mention.readings[0].swaps) == (0, 100, 0)
}

test "a long text with no boundaries is searched in good time when every mention has a rival" {
  set_time_limit(120s)

  entries = [Entry { id: "tick", name: "tick tock" }, Entry { id: "tock", name: "tock tick" }]
  found = Dictionary(entries).find("{"tick tock ".repeat(50_000)}tick".words().list())
  expect found.size == 50_000
  for at, mention in found {
    expect mention.rivals.map(rival => (rival.reading.id, rival.start))
      == [("tock", max(2 * at - 1, 1))]
  }
}

test "a very long token is joined, and a very long word is split, in good time" {
  (short, long) = ("a".repeat(100_000), "a".repeat(300_000))
  names = ["a aa aaa", "{short} {short} {short}", "{long}1"]
  dictionary = Dictionary(names.map(name => Entry { id: "{name.size}", name })[..])
  found = dictionary.find([long, "x", short, "{short}{short}1", "{long}a"], threshold: 90)
  expect found.map(mention => (mention.start, mention.end, mention.readings[0].gaps))
    == [(0, 1, 2), (2, 4, 1)]
}

test "a long name is found with its words joined and split" {
  words = List.filled_by(100, n => "w{n}")
  dictionary = Dictionary([Entry { id: "long", name: words.join(" ") }])
  text = words.join(" ").replace("w10 w11 w12", "w10w11w12").replace("w50", "w 50")
  [mention] = dictionary.find(text.words().list()) else panic("one mention")
  expect (mention.start, mention.end, mention.readings[0].similarity) == (0, 99, 85)
}

test "a text of one word is searched in good time when any two of them could be a split" {
  dictionary = Dictionary([Entry { id: "laugh", name: "ha haha ha haha ha ha" }])
  found = dictionary.find("ha ".repeat(160).words().list())
  expect found.size == 20 and found.all(mention => mention.readings[0].gaps == 2)
}
