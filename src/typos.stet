// Finds the words of a large list that a typed word may be a misspelling of.
//
// Two words that are within n typos of each other become the same word if at most n letters are
// deleted from each, and so do their first few letters. So the index holds a hash of each such
// deletion, and only the words that share one with the typed word have to be compared with it.

part proofs/typos

import ./hashing

pub const max_typos = 2

// A longer prefix makes the index larger, and a shorter one leaves more words to compare. So a word
// is filed by its long prefix only if it has a crowded stem, as one maker's part numbers do.
const short_prefix = 7
const long_prefix = 24
const stem_size = 4
const max_words_per_stem = 256

pub type Typos = Int where 0 <= it <= max_typos

// `word` is a position in the list that the Speller was made from.
pub data Suggestion { word: Size, typos: Typos }

data Deletion { hash: u32, word: u32 }

pub type Speller { pub readonly words: List<List<Char>>, deletions: List<Deletion> }
  claim every deletion in @deletions { deletion.word < @words.size }
  claim are_sorted(@deletions)
  claim every word, letters in @words { is_filed(@deletions, word, letters) }

pub fn Speller.new(words: [Text]) -> Speller {
  proved require words.size <= 1 << 32
  claim result.words.size == words.size
  claim every at, word in words { result.words[at] == word.chars.remaining() }

  spellings = words.map(word => word.char_list())
  prefixes = prefix_sizes(spellings)
  var deletions = List<Deletion>()
  for word, letters in spellings {
    invariant every deletion in deletions { deletion.word < spellings.size }
    invariant every done in 0..word { is_filed(deletions, done, spellings[done]) }

    hashes = deletion_hashes(letters, prefixes[word], allowed_typos(letters))
    deletions.append(hashes.map(hash => Deletion { hash, word: u32(word) }))
  }

  deletions.sort_by_int(deletion => deletion.hash)
  Speller { words: spellings, deletions }
}

// Says how many of each word's letters to file it by.
fn prefix_sizes(words: [List<Char>]) -> List<Size> {
  claim result.size == words.size
  claim every size in result { size == short_prefix or size == long_prefix }

  stems = words.map(word => hash_without(word.first_items(stem_size), -1, -1))
  var counts = Map<u32, Int>()
  for stem in stems { counts.increment(stem) }

  stems.map(stem => if counts[stem] > max_words_per_stem { long_prefix } else { short_prefix })
}

// Returns every word that `typed` is, or could be a misspelling of, in the order of the list.
pub fn Speller.suggest(self, typed: Str) -> List<Suggestion> {
  spec spelled = typed.chars.remaining()

  claim are_in_order(result)
  claim every each in result {
    each.word < @words.size and is_spelling(spelled, @words[each.word], each.typos)
  }

  claim every at, word in @words {
    if distance(spelled, word) <= tolerance(word) {
      any each in result { each.word == at }
    }
  }

  letters = typed.char_list()
  var suggestions = List<Suggestion>()
  for word in @candidates(letters) {
    typos = count_typos(letters, @words[word], allowed_typos(@words[word])) else continue
    suggestions.push(Suggestion { word, typos })
  }

  suggestions
}

// Returns the words that are worth comparing with a typed one, once each and in order.
fn Speller.candidates(self, letters: [Char]) -> List<u32> {
  claim every word in result { word < @words.size }
  claim every later in 0..result.size {
    every earlier in 0..later { result[earlier] < result[later] }
  }

  claim every at, word in @words {
    if distance(letters, word) <= tolerance(word) {
      any each in result { each == at }
    }
  }

  var hashes = deletion_hashes(letters, short_prefix, max_typos)
  if letters.size > short_prefix {
    hashes.append(deletion_hashes(letters, long_prefix, max_typos))
  }

  candidates = @words_under(hashes)
  prove every at, word in @words {
    if distance(letters, word) <= tolerance(word) {
      any each in candidates { each == at }
    }
  } by {
    spec size = if is_filed_by(@deletions, at, word, short_prefix) {
      short_prefix
    } else {
      long_prefix
    }

    spec kept = shared_prefix(letters, word, size)
    prove has_deletion(@deletions, at, hash_of(kept)) and hashes.has(hash_of(kept))
  }

  candidates
}

// Returns the words that have any of these hashes, once each and in order.
fn Speller.words_under(self, hashes: [u32]) -> List<u32> {
  claim every word in result { word < @words.size }
  claim every later in 0..result.size {
    every earlier in 0..later { result[earlier] < result[later] }
  }

  claim every deletion in @deletions {
    if hashes.has(deletion.hash) { result.has(deletion.word) }
  }

  var words = List<u32>()
  for at, hash in hashes {
    invariant every deletion in @deletions {
      if hashes[..at].has(deletion.hash) { words.has(deletion.word) }
    }

    first = @deletions.partition_point(deletion => deletion.hash < hash)
    for next in first..@deletions.size {
      // The deletions with this hash are side by side, starting at `first`.
      invariant every done in first..next { words.has(@deletions[done].word) }

      if @deletions[next].hash != hash { break }
      words.push(@deletions[next].word)
    }
  }

  words.sort()
  words.dedup()
  words
}

pub spec fn are_in_order(suggestions: [Suggestion]) -> Bool {
  every later in 0..suggestions.size {
    every earlier in 0..later { suggestions[earlier].word < suggestions[later].word }
  }
}

// `typed` is `word` with this many typos, and the word allows them.
pub spec fn is_spelling(typed: [Char], word: [Char], typos: Int) -> Bool {
  typos == distance(typed, word) and typos <= tolerance(word)
}

// A word allows one typo from four letters, two from eight, and none if it has a digit.
pub spec fn tolerance(word: [Char]) -> Int {
  if any c in word { '0' <= c <= '9' } { 0 } else { min(word.size / 4, 2) }
}

// A short word is one letter away from too many others, and "M8" is a different part from "M6".
fn allowed_typos(word: [Char]) -> Typos {
  claim result == tolerance(word)

  if word.size < 4 or word.any(c => c.is_digit()) { 0 } else if word.size < 8 { 1 } else { 2 }
}

// The fewest typos that turn one word into the other. A typo adds, drops or changes a letter, or
// swaps two that are side by side.
pub spec fn distance(a: [Char], b: [Char]) -> Int {
  decreases a.size + b.size
  claim result >= a.size - b.size and result >= b.size - a.size
  claim (result == 0) == (a == b)

  if a.size == 0 or b.size == 0 { return a.size + b.size }
  if a[0] == b[0] { return distance(a[1..], b[1..]) }
  rest = min(distance(a[1..], b[1..]), min(distance(a[1..], b), distance(a, b[1..])))
  if a.size >= 2 and b.size >= 2 and a[0] == b[1] and a[1] == b[0] {
    1 + min(rest, distance(a[2..], b[2..]))
  } else {
    1 + rest
  }
}

// Returns the distance between the words, or none if it's more than `limit`.
fn count_typos(typed: [Char], word: [Char], limit: Typos) -> Typos? {
  claim (result is none) == (distance(typed, word) > limit)
  claim if result is some(typos) { typos == distance(typed, word) }
  decreases limit

  if (typed.size - word.size).abs() > limit { return none }
  var same = 0
  while same < typed.size and same < word.size and typed[same] == word[same] {
    invariant distance(typed[same..], word[same..]) == distance(typed, word)

    same += 1
  }

  (a, b) = (typed[same..], word[same..])
  if a.is_empty() or b.is_empty() { return a.size + b.size }
  if limit == 0 { return none }

  is_swap = a.size >= 2 and b.size >= 2 and a[0] == b[1] and a[1] == b[0]
  for rest in 0..limit {
    is_enough = count_typos(a[1..], b, rest) is not none
      or count_typos(a, b[1..], rest) is not none
      or count_typos(a[1..], b[1..], rest) is not none
      or (is_swap and count_typos(a[2..], b[2..], rest) is not none)
    if is_enough { return rest + 1 }
  }

  none
}

// Hashes the word's prefix once for each way to delete up to `limit` letters from it.
fn deletion_hashes(word: [Char], prefix_size: Size, limit: Typos) -> List<u32> {
  claim every kept: List<Char> {
    if is_shortened(prefix_of(word, prefix_size), kept, limit) { result.has(hash_of(kept)) }
  }

  prefix = word.first_items(prefix_size)
  var hashes: List<u32> = [hash_without(prefix, -1, -1)]
  if limit > 0 {
    for first in 0..prefix.size {
      invariant every i in 0..first { hashes.has(hash_of(prefix.without(i))) }
      invariant if limit == 2 {
        every i in 0..first {
          every j in 0..i { hashes.has(hash_of(prefix.without(i).without(j))) }
        }
      }

      hashes.push(hash_without(prefix, first, -1))
      if limit == 1 { continue }
      for second in 0..first {
        invariant every j in 0..second { hashes.has(hash_of(prefix.without(first).without(j))) }

        hashes.push(hash_without(prefix, first, second))
      }
    }
  }

  prove every kept: List<Char> {
    if is_shortened(prefix, kept, limit) { hashes.has(hash_of(kept)) }
  } by {
    has_few_deletions(prefix, kept, limit)
  }

  hashes
}

// Hashes all the letters but two. A position of -1 deletes nothing.
fn hash_without(letters: [Char], first: Int, second: Int) -> u32 {
  proved require -1 <= first < letters.size and (second == -1 or 0 <= second < first)
  claim result == hash_of(deleted(deleted(letters, first), second))

  var hash = hashing.empty
  for at, letter in letters {
    if at != first and at != second { hash = hashing.mix(hash, u32(Int(letter))) }
    prove deleted(deleted(letters[..at + 1], first), second)
      == deleted(deleted(letters[..at], first), second)
        + if at != first and at != second { [letter] } else { [] }
  }

  hash
}
