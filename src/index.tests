fn index_of(names: [Str], options: Options = Options {}) -> Index {
  Index(names.map(name => Entry { id: name, name }), options)
}

fn Index.filed_under(self, word: Str, threshold: Int) -> List<Text> {
  at = @vocabulary.find_where(each => each == word) else panic("the word is in some name")
  @names_under(at, threshold).map(posting => @names[posting.name].text)
}

const parts = ["Acme hex bolt", "Acme wing nut", "Acme cap nut", "Acme of springs"]

test "a word weighs one more each time it's twice as rare" {
  index = index_of(parts, Options { common_words: ["OF"] })
  expect index.names[1].terms.map(term => term.weight) == [2, 4, 3]
  expect index.names[3].terms.map(term => term.weight) == [2, 1, 4]
}

test "a word isn't distinctive if it's common, or too many entries have it" {
  index = index_of(parts, Options { common_words: ["of"], max_entries_per_word: 2 })
  expect index.names[1].terms.map(term => term.is_distinctive) == [false, true, true]
  expect index.names[3].terms.map(term => term.is_distinctive) == [false, false, true]
}

test "by default, 20 entries may share a distinctive word, or 1% of a large dictionary" {
  (size, limit) = each((30, 20), (3_000, 30))
  sharing = limit + each(0, 1)
  entries = List.filled_by(size, n => {
    Entry { id: "{n}", name: if n < sharing { "acme {n}" } else { "{n}" } }
  })

  expect Index(entries, Options {}).names[0].terms[0].is_distinctive == (sharing == limit)
}

test "an entry's aliases don't make its words less rare" {
  entry = Entry { id: "nut", name: "wing nut", aliases: ["nut", "nut nut"] }
  index = Index([entry], Options { max_entries_per_word: 1 })
  expect index.names.all(name => name.terms.all(term => term.is_distinctive))
}

test "the higher the threshold, the fewer of a name's words lead to it" {
  index = index_of(parts)
  expect index.filed_under("wing", 100) == ["Acme wing nut"]
  expect index.filed_under("nut", 55) == ["Acme wing nut", "Acme cap nut"]
  expect index.filed_under("nut", 56).is_empty()
}

test "a common word isn't taken for a misspelling" {
  expect index_of(["Thai tea"]).look_up("that").size == 1
  expect index_of(["Thai tea"], Options { common_words: ["that"] }).look_up("that").is_empty()
}

fn Index.joins_of(self, typed: Str) -> List<Text> {
  @joined_in(typed).map(run => run.map(word => @vocabulary[word]).join(" ")).sorted()
}

fn Index.split_of(self, text: Str) -> Text? {
  require 2 <= words.split(text).size <= 3

  @vocabulary[try @split_into(words.split(text))]
}

test "a word joins two or three neighbors of a name, in their order" {
  index = index_of(parts)
  expect index.joins_of("hexbolt") == ["hex bolt"]
  expect index.joins_of("acmeofsprings") == ["acme of springs"]
  expect index.joins_of(each("bolthex", "acmebolt", "hexbolts", "hexnut", "hex")).is_empty()
  expect index_of(["a b c d"]).joins_of("abcd").is_empty()
}

test "a word may be several joins, and each is listed once" {
  index = index_of(["a bc", "ab c", "a b c", "x a bc", "x ab c"])
  expect index.joins_of("abc") == ["a b c", "a bc", "ab c"]
}

test "pieces spell a word of any name" {
  index = index_of(parts)
  expect index.split_of(each("spr ings", "sp ri ngs")) == "springs"
  expect index.split_of(each("spr ing", "ings spr", "spring s")) is none
}

test "a common word of the text is no join and no piece, and nor is any with the option off" {
  options = each(Options { common_words: ["into", "in"] }, Options { joins_and_splits: false })
  index = index_of(["in to", "inlet"], options)
  expect index.joins_of("into").is_empty() and index.split_of("in let") is none
}

test "two numbers aren't joined, and one isn't split" {
  expect index_of(["3 4", "m8 40mm", "x 1 2"]).joins_of(each("34", "m840mm", "x12")).is_empty()
  expect index_of(["12"]).split_of("1 2") is none
}
