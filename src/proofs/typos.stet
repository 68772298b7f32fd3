// Shows that a word and its misspelling always share the hash of a deletion.

part of typos

spec fn prefix_of(word: [Char], size: Size) -> [Char] { word[..min(word.size, size)] }

spec fn deleted(letters: [Char], at: Int) -> [Char] {
  if 0 <= at < letters.size { letters.without(at) } else { letters }
}

spec fn hash_of(letters: [Char]) -> u32 {
  last = letters.last() else return hashing.empty
  hashing.mix(hash_of(letters[..letters.size - 1]), u32(Int(last)))
}

// Deleting at most `limit` letters from `word` can leave `kept`.
spec fn is_shortened(word: [Char], kept: [Char], limit: Int) -> Bool {
  decreases word.size
  claim if result { kept.size <= word.size <= kept.size + limit }

  if kept.size == 0 or word.size == 0 { return kept.size == 0 and word.size <= limit }
  (word[0] == kept[0] and is_shortened(word[1..], kept[1..], limit))
    or is_shortened(word[1..], kept, limit - 1)
}

spec fn are_sorted(deletions: [Deletion]) -> Bool {
  every later in 0..deletions.size {
    every earlier in 0..later { deletions[earlier].hash <= deletions[later].hash }
  }
}

spec fn has_deletion(deletions: [Deletion], word: Int, hash: u32) -> Bool {
  any deletion in deletions { deletion.word == word and deletion.hash == hash }
}

spec fn is_filed(deletions: [Deletion], word: Int, letters: [Char]) -> Bool {
  is_filed_by(deletions, word, letters, short_prefix)
    or is_filed_by(deletions, word, letters, long_prefix)
}

spec fn is_filed_by(deletions: [Deletion], word: Int, letters: [Char], prefix_size: Size) -> Bool {
  every kept: List<Char> {
    if is_shortened(prefix_of(letters, prefix_size), kept, tolerance(letters)) {
      has_deletion(deletions, word, hash_of(kept))
    }
  }
}

// The letters that the typos leave alone.
spec fn shared(a: [Char], b: [Char]) -> [Char] {
  decreases a.size + b.size
  claim is_shortened(a, result, distance(a, b)) and is_shortened(b, result, distance(a, b))

  if a.size == 0 or b.size == 0 { return [] }
  if a[0] == b[0] { return [a[0]] + shared(a[1..], b[1..]) }
  rest = distance(a, b) - 1
  if distance(a[1..], b[1..]) == rest { return shared(a[1..], b[1..]) }
  if distance(a[1..], b) == rest {
    proof allows_more(b, shared(a[1..], b), rest, rest + 1)
    return shared(a[1..], b)
  }

  if distance(a, b[1..]) == rest {
    proof allows_more(a, shared(a, b[1..]), rest, rest + 1)
    return shared(a, b[1..])
  }

  prove is_shortened(b[1..], [a[0]] + shared(a[2..], b[2..]), rest)
  prove is_shortened(a[1..], shared(a[2..], b[2..]), rest + 1) by { prove a[1..][1..] == a[2..] }
  [a[0]] + shared(a[2..], b[2..])
}

proof fn allows_more(word: [Char], kept: [Char], limit: Int, more: Int) {
  require is_shortened(word, kept, limit), limit <= more
  claim is_shortened(word, kept, more)
}

// What's left of both words' prefixes. It stops short enough that neither prefix has cut it off.
spec fn shared_prefix(typed: [Char], word: [Char], prefix_size: Size) -> [Char] {
  require prefix_size >= max_typos
  claim result.size <= prefix_size
  claim if distance(typed, word) <= tolerance(word) {
    is_shortened(prefix_of(typed, prefix_size), result, max_typos)
      and is_shortened(prefix_of(word, prefix_size), result, tolerance(word))
  }

  typos = distance(typed, word)
  if typos > tolerance(word) { return [] }
  all = shared(typed, word)
  kept = all[..min(all.size, prefix_size - typos)]
  proof cut_alike(typed, all, typos, prefix_size)
  proof cut_alike(word, all, typos, prefix_size)
  proof allows_more(prefix_of(typed, prefix_size), kept, typos, max_typos)
  proof allows_more(prefix_of(word, prefix_size), kept, typos, tolerance(word))
  kept
}

proof fn cut_alike(word: [Char], kept: [Char], limit: Int, size: Int) {
  require is_shortened(word, kept, limit), 0 <= limit <= size
  claim is_shortened(word[..min(word.size, size)], kept[..min(kept.size, size - limit)], limit)
  decreases word.size

  if kept.size > 0 and limit < size {
    if word[0] == kept[0] and is_shortened(word[1..], kept[1..], limit) {
      cut_alike(word[1..], kept[1..], limit, size - 1)
    } else {
      cut_alike(word[1..], kept, limit - 1, size - 1)
    }
  }
}

proof fn is_whole(word: [Char], kept: [Char], limit: Int) {
  require is_shortened(word, kept, limit), kept.size == word.size
  claim kept == word
}

// A position that's deleted from a word that has lost any letter.
spec fn first_gap(word: [Char], kept: [Char], limit: Int) -> Int {
  decreases word.size
  claim if is_shortened(word, kept, limit) and kept.size < word.size {
    0 <= result < word.size and is_shortened(word.without(result), kept, limit - 1)
  }

  if word.size > 0
      and kept.size > 0
      and word[0] == kept[0]
      and is_shortened(word[1..], kept[1..], limit) {
    at = first_gap(word[1..], kept[1..], limit)
    prove if 0 <= at < word.size - 1 { word.without(at + 1)[1..] == word[1..].without(at) }
    at + 1
  } else {
    prove if word.size > 0 { word.without(0) == word[1..] }
    0
  }
}

proof fn has_few_deletions(word: [Char], kept: [Char], limit: Int) {
  require is_shortened(word, kept, limit), limit <= 2
  claim kept == word
    or (limit >= 1 and any i in 0..word.size { kept == word.without(i) })
    or (limit == 2 and any i in 0..word.size {
      any j in 0..i { kept == word.without(i).without(j) }
    })

  i = first_gap(word, kept, limit)
  if kept.size == word.size - 1 {
    is_whole(word.without(i), kept, limit - 1)
  } else if kept.size < word.size {
    j = first_gap(word.without(i), kept, limit - 1)
    is_whole(word.without(i).without(j), kept, limit - 2)
    if j >= i { prove kept == word.without(j + 1).without(i) }
  }
}
