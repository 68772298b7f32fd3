import random

// No word of these tests has a number.
const no_figures = List<Figure>()

fn no_evidence() -> Evidence { Evidence { in_text: no_figures, in_name: no_figures } }

// In these tests a word is one character, which stands for eight letters. An "o" is a common word,
// and in the text a capital is its letter with one typo.
fn aligned(name: Str, text: Str, threshold: Threshold = 1, with_gaps: [Hit] = []) -> Alignment? {
  require with_gaps.all(hit => hit.terms_end() <= name.size)

  terms = name.bytes.map(c => {
    Term {
      word: c,
      letters: 8,
      weight: if c == 'o' { 1 } else { 4 },
      is_common: c == 'o',
      is_distinctive: c != 'o',
    }
  })

  var hits = List<Hit>()
  for position, c in text.bytes {
    for term, wanted in name.bytes {
      if c.lower_ascii() == wanted {
        hits.push(Hit { position, term, typos: Int(c != wanted), is_distinctive: wanted != 'o' })
      }
    }
  }

  align(terms, (hits + with_gaps).sorted(), no_evidence(), threshold)
}

fn join(position: Size, term: Size, name_words: WordCount) -> Hit {
  Hit { position, term, typos: 0, is_distinctive: true, name_words }
}

fn split(position: Size, term: Size, text_words: WordCount) -> Hit {
  Hit { position, term, typos: 0, is_distinctive: true, text_words }
}

// Returns the similarity and the score.
fn rated(name: Str, text: Str, with_gaps: [Hit], threshold: Threshold = 1) -> (Int, Int)? {
  require with_gaps.all(hit => hit.terms_end() <= name.size)

  alignment = try aligned(name, text, threshold, with_gaps)
  (alignment.similarity, alignment.score)
}

fn similarity(name: Str, text: Str) -> Int? { aligned(name, text)?.similarity }

fn score(name: Str) -> Int { aligned(name, name)?.score else 0 }

test "an exact match is 100, even if the name repeats a word" {
  name = each("a", "abc", "abab", "aaoa")
  expect similarity(name, name) == 100
}

test "a missing word costs its share of the weight" {
  expect similarity("abcd", "abd") == 75
  expect similarity("aob", "ab") == 88
  expect similarity("abab", "bab") == 75
}

test "typos, swaps and extra words each cost something" {
  expect similarity("ab", "aB") == 87
  expect similarity("abc", each("bac", "cab")) == 95
  expect similarity("abc", "cba") == 90
  expect similarity("ab", each("axb", "aab")) == 90
}

test "a span has to start and end with a word that's used" {
  expect aligned("ab", each("aba", "Aba", "")) is none
  expect similarity("ab", "Aab") == 77  // The exact "a" is an extra word here.
}

test "the best pairing is found with up to six of the name's words in doubt" {
  expect aligned("aabbcc", "Aabbcc")?.swaps == 0
  expect aligned("aabbccdefghijk", "Aabbccdefghijk")?.swaps == 0
  expect aligned("aabbccc", "Aabbccc")?.swaps == 1
}

test "a span has to meet the threshold, and have a distinctive word" {
  expect aligned("abcd", "abd", 75) is not none
  expect aligned("abcd", "abd", 76) is none
  expect aligned("aoo", "oo") is none
}

test "a whole name scores more than its parts" {
  expect score("abc") == 500
  expect score("ab") + score("c") == 400
}

test "a common word adds half as much as another" {
  expect (score("a"), score("ao"), score("ab")) == (100, 200, 300)
}

test "each gap costs 5, and points go by the text's words" {
  expect rated("abc", "_c", [join(0, 0, 2)]) == (95, 285)
  expect rated("abc", "_", [join(0, 0, 3)]) == (90, 90)
  expect rated("ab", "__b", [split(0, 0, 2)]) == (95, 475)
  expect rated("abc", "____", [split(0, 0, 3), join(3, 1, 2)]) == (85, 595)
}

test "a join or a piece has one point only if all its words of the name are common" {
  expect rated("aoo", "a_", [Hit { ..join(1, 1, 2), is_distinctive: false }]) == (95, 190)
  expect rated("aob", "a_", [join(1, 1, 2)]) == (95, 285)
  expect rated("ao", "a__", [Hit { ..split(1, 1, 2), is_distinctive: false }]) == (95, 285)
}

test "no word is in two joins or splits" {
  expect rated("abc", "__", [join(0, 0, 2), join(1, 1, 2)]) is none
  expect rated("ab", "___", [split(0, 0, 2), split(1, 1, 2)]) is none
  expect rated("ab", "_b", [split(0, 0, 2)]) == (45, 135)
}

test "the pairing with the highest score is used, if it meets the threshold" {
  expect rated("abcd", "ab__cd", [split(2, 1, 2)]) == (85, 765)
  expect rated("abc", "aB_c", [split(1, 1, 2)]) == (95, 665)
  expect rated("abcdefgh", "abCdefg_", [join(2, 2, 2), join(7, 6, 2)]) == (81, 1053)
  expect rated("abcde", "Abc_", [join(0, 0, 2), split(1, 2, 2), join(3, 3, 2)]) == (90, 630)
  expect rated("aboc", "aboc", [split(1, 1, 2)], threshold: 87) == (87, 609)
  expect rated("aboc", "aboc", [split(1, 1, 2)], threshold: 88) == (100, 600)
}

test "a join of three is left out if it costs the span its threshold" {
  (name, text) = ("abcdefghijklmnpqrsooo", "a_bcdefghijklmnpqrs")
  light = Hit { ..join(1, 18, 3), is_distinctive: false }
  expect rated(name, text, [light], threshold: 85) == (85, 3060)
  expect rated(name, text, [light], threshold: 86) == (86, 3010)
}

test "with too many words in doubt, joins and splits are paired as exact spellings" {
  expect rated("aaaaaaabc", "aaaaaaa_", [join(7, 7, 2)]) == (95, 1425)
}

test "joins and splits that put too many words in doubt cost a span nothing" {
  plain = aligned("aabbccde", "Aabbccde")
  expect plain?.swaps == 0
  expect aligned("aabbccde", "Aabbccde", with_gaps: [join(6, 5, 3)]) == plain
}

test "the best pairing is found with up to 36 hits in doubt, if one of them has a gap" {
  // The plain words make 30 hits. The first guess leaves the misspelled one for last.
  splits = List.filled_by(6, term => split(5, term, 2))
  expect aligned("aaaaaa", "Aaaaa", with_gaps: splits)?.swaps == 0
  expect aligned("aaaaaa", "Aaaaa", with_gaps: splits + [split(4, 5, 2)])?.swaps == 1
}

test "a ceiling is what the supply would get with no typo, swap or gap" {
  supply = Supply { pairs: 3, weight: 12, pieces: 0 }
  expect supply.ceiling(16, 3) == Ceiling { similarity: 75, score: 375 }
  expect supply.ceiling(16, 5) == Ceiling { similarity: 55, score: 275 }
  expect Supply { ..supply, pieces: 2 }.ceiling(8, 5) == Ceiling { similarity: 100, score: 900 }
}

test "a word that the span repeats is only supplied once" {
  term = Term { word: 0, letters: 8, weight: 4, is_common: false, is_distinctive: true }
  hit = Hit { position: 0, term: 0, typos: 0, is_distinctive: true }
  hits = [hit, Hit { ..hit, position: 1 }, join(2, 1, 2)]
  expect Supply { pairs: 3, weight: 16, pieces: 0 }.narrowed_to([term; 4], hits)
    == Supply { pairs: 2, weight: 12, pieces: 0 }
}

// Tries every choice of the hits that uses no word twice.
fn best_of_all(terms: [Term], hits: [Hit], threshold: Threshold) -> (Int, Int)? {
  var all: List<List<Hit>> = [[]]
  for hit in hits {
    for at in 0..all.size {
      is_apart = all[at].all(pair => {
        pair.position + pair.text_words <= hit.position
          and (pair.term + pair.name_words <= hit.term or hit.term + hit.name_words <= pair.term)
      })

      if is_apart { all.push(all[at] + [hit]) }
    }
  }

  all
    .filter_map(pairs => score_pairs(terms, hits, pairs, threshold))
    .map(each => (each.score, each.similarity))
    .max()
}

fn random_hit(edit rng: random.Rng, terms: [Term], has_gaps: Bool) -> Hit {
  words = u8(if has_gaps { 2 + rng.below(2) } else { 1 })
  (text_words, name_words) = if rng.chance(0.6) { (words, u8(1)) } else { (u8(1), words) }
  term = rng.below(terms.size - name_words + 1)
  Hit {
    position: rng.below(7),
    term,
    typos: if has_gaps { 0 } else { rng.below(3) },
    is_distinctive: terms[term].is_distinctive and rng.chance(0.8),
    text_words,
    name_words,
  }
}

test "no pairing of a span's hits, joins and splits is better than the one that's found" (
  seed: u64,
) {
  var rng = random.new(seed)
  for _ in 0..20 {
    var terms = List<Term>()
    for word in 0..3 + rng.below(4) {
      is_common = rng.chance(0.3)
      weight = u8(if is_common { 1 } else { 2 + rng.below(8) })
      terms.push(Term {
        word: u32(word),
        letters: 8,
        weight,
        is_common,
        is_distinctive: not is_common,
      })
    }

    var hits = List<Hit>()
    for at in 0..1 + rng.below(20) { hits.push(random_hit(edit rng, terms, at % 3 == 0)) }
    hits.sort()
    hits.dedup()
    threshold = 1 + rng.below(90)
    expect align(terms, hits, no_evidence(), threshold).map(each => (each.score, each.similarity))
      == best_of_all(terms, hits, threshold)
  }
}
