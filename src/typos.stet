// Finds the words of a large list that a typed word may be a misspelling of.
//
// Two words that are within n typos of each other become the same word if at most n letters are
// deleted from each, and so do their first few letters. So the index holds a hash of each such
// deletion, and only the words that share one with the typed word have to be compared with it.

pub const max_typos = 2

// A longer prefix makes the index larger, and a shorter one leaves more words to compare.
const prefix_size = 7

pub type Typos = Int where 0 <= it <= max_typos

// `word` is a position in the list that the Speller was made from.
pub data Suggestion { word: Size, typos: Typos }

data Deletion { hash: u32, word: u32 }

// The deletions are sorted by hash.
pub type Speller { words: List<List<Char>>, deletions: List<Deletion> }

pub fn Speller.new(words: [Text]) -> Speller {
  spellings = words.map(word => word.char_list())
  var deletions = List<Deletion>()
  for word, letters in spellings {
    for hash in deletion_hashes(letters, allowed_typos(letters)) {
      deletions.push(Deletion { hash, word: u32(word) })
    }
  }

  deletions.sort_by_int(deletion => deletion.hash)
  Speller { words: spellings, deletions }
}

// Returns every word that `typed` is, or could be a misspelling of, in the order of the list.
pub fn Speller.suggest(self, typed: Str) -> List<Suggestion> {
  letters = typed.char_list()
  var candidates = List<u32>()
  for hash in deletion_hashes(letters, max_typos) {
    first = @deletions.partition_point(deletion => deletion.hash < hash)
    for deletion in @deletions[first..] {
      if deletion.hash != hash { break }
      candidates.push(deletion.word)
    }
  }

  candidates.sort()
  candidates.dedup()
  candidates.filter_map(word => {
    limit = allowed_typos(@words[word])
    Suggestion { word, typos: try count_typos(letters, @words[word], limit) }
  })
}

// A short word is one letter away from too many others, and "M8" is a different part from "M6".
fn allowed_typos(word: [Char]) -> Typos {
  if word.size < 4 or word.any(c => c.is_digit()) { 0 } else if word.size < 8 { 1 } else { 2 }
}

// Returns the fewest typos that turn one word into the other, or none if it's more than `limit`.
// A typo adds, drops or changes a letter, or swaps two that are side by side.
fn count_typos(typed: [Char], word: [Char], limit: Typos) -> Typos? {
  decreases limit

  if (typed.size - word.size).abs() > limit { return none }
  var same = 0
  while same < typed.size and same < word.size and typed[same] == word[same] { same += 1 }
  (a, b) = (typed[same..], word[same..])
  if a.is_empty() or b.is_empty() { return a.size + b.size }
  if limit == 0 { return none }

  is_swap = a.size >= 2 and b.size >= 2 and a[0] == b[1] and a[1] == b[0]
  for rest in 0..limit {
    is_enough = count_typos(a[1..], b, rest) is not none
      or count_typos(a, b[1..], rest) is not none
      or count_typos(a[1..], b[1..], rest) is not none
      or (is_swap and count_typos(a[2..], b[2..], rest) is not none)
    if is_enough { return rest + 1 }
  }

  none
}

// Hashes the word's prefix once for each way to delete up to `limit` letters from it.
fn deletion_hashes(word: [Char], limit: Typos) -> List<u32> {
  prefix = word.first_items(prefix_size)
  var hashes: List<u32> = [hash_without(prefix, [])]
  if limit == 0 { return hashes }
  for first in 0..prefix.size {
    hashes.push(hash_without(prefix, [first]))
    if limit == 1 { continue }
    for second in 0..first { hashes.push(hash_without(prefix, [first, second])) }
  }

  hashes
}

// This is FNV-1a. A collision only costs one more comparison.
fn hash_without(letters: [Char], deleted: [Int]) -> u32 {
  var hash: u32 = 0x811c_9dc5
  for at, letter in letters {
    if not deleted.has(at) { hash = (hash ^ u32(Int(letter))) *% 0x0100_0193 }
  }

  hash
}
