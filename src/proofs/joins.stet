// Shows that each run of a name's words is filed by the hash of the word that would join them.

part of index

spec fn hash_of(before: u32, bytes: [u8]) -> u32 {
  last = bytes.last() else return before
  hashing.mix(hash_of(before, bytes[..bytes.size - 1]), last)
}

proof fn hash_goes_on(before: u32, a: [u8], b: [u8]) {
  claim hash_of(before, a + b) == hash_of(hash_of(before, a), b)
  decreases b.size

  if b.size > 0 { hash_goes_on(before, a, b[..b.size - 1]) }
}

spec fn are_numbers_of(numbers: Map<Text, u32>, vocabulary: [Text]) -> Bool {
  opaque

  (every word, number in numbers { number < vocabulary.size and vocabulary[number] == word })
    and every at, word in vocabulary { numbers.get(word) is some(number) and number == at }
}

spec fn bytes_of(vocabulary: [Text], word: u32) -> [u8] {
  if word < vocabulary.size { vocabulary[word].bytes } else { [] }
}

spec fn hash_of_two(vocabulary: [Text], first: u32, second: u32) -> u32 {
  hash_of(hash_of(hashing.empty, bytes_of(vocabulary, first)), bytes_of(vocabulary, second))
}

spec fn has_two(runs: [Run], vocabulary: [Text], first: u32, second: u32) -> Bool {
  runs.has(Run { hash: hash_of_two(vocabulary, first, second), first })
}

spec fn has_three(runs: [Run], vocabulary: [Text], first: u32, second: u32, third: u32) -> Bool {
  hash = hash_of(hash_of_two(vocabulary, first, second), bytes_of(vocabulary, third))
  runs.has(Run { hash, first })
}

spec fn has_runs_from(runs: [Run], terms: [Term], at: Int, vocabulary: [Text]) -> Bool {
  if not 0 <= at < terms.size - 1 { return true }
  (first, second) = (terms[at].word, terms[at + 1].word)
  has_two(runs, vocabulary, first, second)
    and if at + 2 < terms.size {
      has_three(runs, vocabulary, first, second, terms[at + 2].word)
    }
}

spec fn has_runs_of(runs: [Run], terms: [Term], vocabulary: [Text]) -> Bool {
  every at in 0..terms.size { has_runs_from(runs, terms, at, vocabulary) }
}

spec fn are_runs_of(runs: [Run], names: [Name], vocabulary: [Text]) -> Bool {
  opaque

  (every run in runs { run.first < vocabulary.size })
    and (every later in 0..runs.size {
      every earlier in 0..later { runs[earlier].hash <= runs[later].hash }
    })
    and every name in names { has_runs_of(runs, name.terms, vocabulary) }
}

// The spelling is the one, two or three words run together.
spec fn Index.has_spelling(self, spelling: Str, words: [u32]) -> Bool {
  1 <= words.size <= 3
    and (every word in words { word < @vocabulary.size })
    and spelling.bytes
      == bytes_of(@vocabulary, words[0])
        + (if words.size > 1 { bytes_of(@vocabulary, words[1]) } else { [] })
        + (if words.size > 2 { bytes_of(@vocabulary, words[2]) } else { [] })
}

proof fn Index.strips(self, spelling: Str, words: [u32]) {
  require @has_spelling(spelling, words) and words.size >= 2
  claim spelling.strip_prefix(@vocabulary[words[0]]) is some(rest)
    and @has_spelling(rest, words[1..])
}

// If there are three words, the last two are filed by their spelling.
spec fn Index.is_filed(self, words: [u32]) -> Bool {
  if words.size != 3 { return true }
  rest = bytes_of(@vocabulary, words[1]) + bytes_of(@vocabulary, words[2])
  @runs.has(Run { hash: hash_of(hashing.empty, rest), first: words[1] })
}

proof fn Index.files_the_join(self, typed: Text, words: [u32]) {
  require @is_join(typed, words) and @has_run(words)
  claim @is_filed(words) and words.size >= 2
  claim @runs.has(Run { hash: hash_of(hashing.empty, typed.bytes), first: words[0] })

  (first, second) = (bytes_of(@vocabulary, words[0]), bytes_of(@vocabulary, words[1]))
  hash_goes_on(hashing.empty, first, second)
  prove every name in @names {
    every at in 0..name.terms.size {
      if has_run_at(name.terms, at, words) {
        has_two(@runs, @vocabulary, words[0], words[1])
          and if words.size == 3 {
            has_two(@runs, @vocabulary, words[1], words[2])
              and has_three(@runs, @vocabulary, words[0], words[1], words[2])
          }
      }
    }
  } by {
    prove has_runs_from(@runs, name.terms, at, @vocabulary)
    prove has_runs_from(@runs, name.terms, at + 1, @vocabulary)
    prove name.terms[at].word == words[0] and name.terms[at + 1].word == words[1]
    prove if words.size == 3 { name.terms[at + 2].word == words[2] }
  }

  if words.size == 3 {
    third = bytes_of(@vocabulary, words[2])
    hash_goes_on(hashing.empty, second, third)
    hash_goes_on(hashing.empty, first + second, third)
  }
}
