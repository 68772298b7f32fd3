// The rules for misspellings, written the slow and obvious way, for tests to compare with.

import random

// Returns the number of typos in `typed`, or none if that's more than `word` allows.
pub fn typos_in(typed: Str, word: Str) -> Int? {
  size = word.char_count()
  has_digit = word.bytes.any(byte => byte.is_digit())
  allowed = if has_digit or size <= 3 { 0 } else if size <= 7 { 1 } else { 2 }
  typos = edit_distance(typed.char_list(), word.char_list())
  if typos <= allowed { typos } else { none }
}

fn edit_distance(a: [Char], b: [Char]) -> Int {
  var table = List.filled_by(a.size + 1, i => List.filled_by(b.size + 1, j => i + j))
  for i in 1..=a.size {
    for j in 1..=b.size {
      changed = table[i - 1][j - 1] + Int(a[i - 1] != b[j - 1])
      table[i][j] = min(changed, min(table[i - 1][j], table[i][j - 1]) + 1)
      if i > 1 and j > 1 and a[i - 1] == b[j - 2] and a[i - 2] == b[j - 1] {
        table[i][j] = min(table[i][j], table[i - 2][j - 2] + 1)
      }
    }
  }

  table[a.size][b.size]
}

// Returns an ASCII word with one random typo in it.
pub fn misspell(edit rng: random.Rng, word: Str) -> Text {
  if word.size < 2 { return "{word}a" }
  at = rng.below(word.size - 1)
  match rng.below(4) {
    0 => "{word[..at]}a{word[at..]}"
    1 => "{word[..at]}{word[at + 1..]}"
    2 => "{word[..at]}b{word[at + 1..]}"
    else => "{word[..at]}{word[at + 1..at + 2]}{word[at..at + 1]}{word[at + 2..]}"
  }
}
