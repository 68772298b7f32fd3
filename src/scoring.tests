// In these tests a word is one character, which stands for eight letters. An "o" is a common word,
// and in the text a capital is its letter with one typo.
fn aligned(name: Str, text: Str, threshold: Threshold = 1) -> Alignment? {
  terms = name.bytes.map(c => {
    Term {
      word: c,
      letters: 8,
      weight: if c == 'o' { 1 } else { 4 },
      is_common: c == 'o',
      is_distinctive: c != 'o',
    }
  })

  var hits = List<Hit>()
  for position, c in text.bytes {
    for term, wanted in name.bytes {
      if c.lower_ascii() == wanted {
        hits.push(Hit { position, term, typos: Int(c != wanted), is_distinctive: wanted != 'o' })
      }
    }
  }

  align(terms, hits, threshold)
}

fn similarity(name: Str, text: Str) -> Int? { aligned(name, text)?.similarity }

fn score(name: Str) -> Int { aligned(name, name)?.score else 0 }

test "an exact match is 100, even if the name repeats a word" {
  name = each("a", "abc", "abab", "aaoa")
  expect similarity(name, name) == 100
}

test "a missing word costs its share of the weight" {
  expect similarity("abcd", "abd") == 75
  expect similarity("aob", "ab") == 88
  expect similarity("abab", "bab") == 75
}

test "typos, swaps and extra words each cost something" {
  expect similarity("ab", "aB") == 87
  expect similarity("abc", each("bac", "cab")) == 95
  expect similarity("abc", "cba") == 90
  expect similarity("ab", each("axb", "aab")) == 90
}

test "a span has to start and end with a word that's used" {
  expect aligned("ab", each("aba", "Aba", "")) is none
  expect similarity("ab", "Aab") == 77  // The exact "a" is an extra word here.
}

test "the best pairing is found with up to six of the name's words in doubt" {
  expect aligned("aabbcc", "Aabbcc")?.swaps == 0
  expect aligned("aabbccdefghijk", "Aabbccdefghijk")?.swaps == 0
  expect aligned("aabbccc", "Aabbccc")?.swaps == 1
}

test "a span has to meet the threshold, and have a distinctive word" {
  expect aligned("abcd", "abd", 75) is not none
  expect aligned("abcd", "abd", 76) is none
  expect aligned("aoo", "oo") is none
}

test "a whole name scores more than its parts" {
  expect score("abc") == 500
  expect score("ab") + score("c") == 400
}

test "a common word adds half as much as another" {
  expect (score("a"), score("ao"), score("ab")) == (100, 200, 300)
}
