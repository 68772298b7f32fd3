fn index_of(names: [Str], options: Options = Options {}) -> Index {
  Index(names.map(name => Entry { id: name, name }), options)
}

fn Index.filed_under(self, word: Str, threshold: Int) -> List<Text> {
  at = @vocabulary.find_where(each => each == word) else panic("the word is in some name")
  @names_under(at, threshold).map(posting => @names[posting.name].text)
}

const parts = ["Acme hex bolt", "Acme wing nut", "Acme cap nut", "Acme of springs"]

test "a word weighs one more each time it's twice as rare" {
  index = index_of(parts, Options { common_words: ["OF"] })
  expect index.names[1].terms.map(term => term.weight) == [2, 4, 3]
  expect index.names[3].terms.map(term => term.weight) == [2, 1, 4]
}

test "a word isn't distinctive if it's common, or too many entries have it" {
  index = index_of(parts, Options { common_words: ["of"], max_entries_per_word: 2 })
  expect index.names[1].terms.map(term => term.is_distinctive) == [false, true, true]
  expect index.names[3].terms.map(term => term.is_distinctive) == [false, false, true]
}

test "by default, 20 entries may share a distinctive word, or 1% of a large dictionary" {
  (size, limit) = each((30, 20), (3_000, 30))
  sharing = limit + each(0, 1)
  entries = List.filled_by(size, n => {
    Entry { id: "{n}", name: if n < sharing { "acme {n}" } else { "{n}" } }
  })

  expect Index(entries, Options {}).names[0].terms[0].is_distinctive == (sharing == limit)
}

test "an entry's aliases don't make its words less rare" {
  entry = Entry { id: "nut", name: "wing nut", aliases: ["nut", "nut nut"] }
  index = Index([entry], Options { max_entries_per_word: 1 })
  expect index.names.all(name => name.terms.all(term => term.is_distinctive))
}

test "the higher the threshold, the fewer of a name's words lead to it" {
  index = index_of(parts)
  expect index.filed_under("wing", 100) == ["Acme wing nut"]
  expect index.filed_under("nut", 55) == ["Acme wing nut", "Acme cap nut"]
  expect index.filed_under("nut", 56).is_empty()
}

test "a common word isn't taken for a misspelling" {
  expect index_of(["Thai tea"]).look_up("that").size == 1
  expect index_of(["Thai tea"], Options { common_words: ["that"] }).look_up("that").is_empty()
}
