// Shows that the tally counts each entry once for a word, and that a name is filed under a word of
// each span that could mention it.

part of index

// Each word's number is its position, and it has only been counted for the first `entries` entries.
spec fn are_numbered(usages: Map<Text, Usage>, entries: Int) -> Bool {
  every at, each in usages.entry_list() {
    each.value.word == at
      and not each.key.is_empty()
      and each.value.last_entry is some(last)
      and 0 < each.value.entries <= last + 1 <= entries
  }
}

spec fn are_spelled(numbers: [u32], spellings: [Text], vocabulary: [Text]) -> Bool {
  numbers.size == spellings.size and every at, number in numbers {
    number < vocabulary.size and vocabulary[number] == spellings[at]
  }
}

spec fn count_of(usages: Map<Text, Usage>, word: Text) -> Int { usages.get(word)?.entries else 0 }

spec fn was_in(usages: Map<Text, Usage>, word: Text, entry: Int) -> Bool {
  usages.get(word) is some(usage) and usage.last_entry is some(last) and last == entry
}

// A word that's seen in an entry counts once more, unless it was already seen there.
spec fn is_counted(
  word: Text,
  after: Map<Text, Usage>,
  before: Map<Text, Usage>,
  entry: Int,
  is_seen: Bool,
) -> Bool {
  was_in(after, word, entry) == (is_seen or was_in(before, word, entry))
    and count_of(after, word)
      == count_of(before, word) + Int(is_seen and not was_in(before, word, entry))
}

spec fn Tally.is_sound(self, entries: Int) -> Bool {
  are_numbered(@usages, entries)
    and every name in @names { are_spelled(name.words, words_of(name.text), @usages.keys()) }
}

spec fn Tally.has_added(self, before: Tally, entry: Int, texts: [Text]) -> Bool {
  @names.size == before.names.size + texts.size
    and before.names.is_prefix_of(@names)
    and (every at, text in texts {
      name = @names[before.names.size + at]
      name.entry == entry and name.text == text
    })
    and every word: Text {
      is_counted(word, @usages, before.usages, entry, any text in texts {
        words_of(text).has(word)
      })
    }
}

spec fn Tally.is_of(self, entries: [Entry]) -> Bool {
  @is_sound(entries.size)
    and (every word: Text { count_of(@usages, word) == entries_with(entries, word) })
    and (every name in @names {
      name.entry < entries.size and entries[name.entry].names().has(name.text)
    })
    and every at, entry in entries {
      every text in entry.names() {
        any name in @names { name.entry == at and name.text == text }
      }
    }
}

spec fn is_rarer(term: Term, word: Int, entries_by_word: [Size]) -> Bool {
  (own, other) = (entries_by_word.get(term.word) else 0, entries_by_word.get(word) else 0)
  term.is_distinctive and (own < other or (own == other and term.word < word))
}

// The weight of a name without the distinctive words that are rarer than `word`.
spec fn weight_from(terms: [Term], word: Int, entries_by_word: [Size]) -> Int {
  terms.sum(term => if not is_rarer(term, word, entries_by_word) { term.weight } else { 0 })
}

spec fn is_posted_under(
  term: Term,
  name: Int,
  terms: [Term],
  postings: [List<Posting>],
  entries_by_word: [Size],
) -> Bool {
  term.word < postings.size and weight_of(terms) > 0 and any posting in postings[term.word] {
    posting.name == name
      and posting.ceiling >= 100 * weight_from(terms, term.word, entries_by_word) / weight_of(terms)
  }
}

spec fn is_posted(
  name: Int,
  terms: [Term],
  postings: [List<Posting>],
  entries_by_word: [Size],
) -> Bool {
  every term in terms {
    if term.is_distinctive {
      is_posted_under(term, name, terms, postings, entries_by_word)
    }
  }
}

spec fn are_below(postings: [List<Posting>], names: Int) -> Bool {
  every list in postings {
    every posting in list { posting.name < names }
  }
}

spec fn has_all_of(postings: [List<Posting>], before: [List<Posting>]) -> Bool {
  postings.size == before.size and every word, list in before {
    every posting in list { postings[word].has(posting) }
  }
}

spec fn are_highest_first(postings: [Posting]) -> Bool {
  every later in 0..postings.size {
    every earlier in 0..later { postings[earlier].ceiling >= postings[later].ceiling }
  }
}

spec fn are_posted(names: [Name], postings: [List<Posting>], entries_by_word: [Size]) -> Bool {
  opaque

  are_below(postings, names.size)
    and (every list in postings { are_highest_first(list) })
    and every at, name in names { is_posted(at, name.terms, postings, entries_by_word) }
}

spec fn rarer_weight(term: Term, word: Int, entries_by_word: [Size]) -> Int {
  if is_rarer(term, word, entries_by_word) { term.weight } else { 0 }
}

proof fn weigh_the_rarer(terms: [Term], rarest_first: [Term], at: Int, entries_by_word: [Size]) {
  require is_permutation(rarest_first, terms.filter(term => term.is_distinctive))
  require 0 <= at < rarest_first.size
  require every term in rarest_first[..at] {
    is_rarer(term, rarest_first[at].word, entries_by_word)
  }

  claim weight_from(terms, rarest_first[at].word, entries_by_word)
    <= weight_of(terms) - weight_of(rarest_first[..at])

  word = rarest_first[at].word
  rarer = terms.sum(term => rarer_weight(term, word, entries_by_word))

  // Only distinctive words are rarer, and they're all in the sorted list.
  prove rarer == rarest_first.sum(term => rarer_weight(term, word, entries_by_word))

  // Without these steps the search is long, and an importer's may give up.
  prove weight_of(rarest_first[..at]) <= rarer by {
    (before, rest) = (rarest_first[..at], rarest_first[at..])
    sum_same(before, term => term.weight, term => rarer_weight(term, word, entries_by_word))
    sum_join(before, rest, term => rarer_weight(term, word, entries_by_word))
    prove before + rest == rarest_first
    prove rest.sum(term => rarer_weight(term, word, entries_by_word)) >= 0
  }
}

// The rarest distinctive word of a mention always leads to its name.
pub proof fn Index.hides_no_mention(
  self,
  name: Int,
  hits: [Hit],
  alignment: Alignment,
  threshold: Int,
) {
  require 0 <= name < @names.size and scoring.are_hits_for(@names[name].terms, hits)
  require alignment.qualifies(@names[name].terms, hits, threshold)
  claim any pair in alignment.pairs {
    any at in pair.term..pair.terms_end() {
      @leads_to(@names[name].terms[at].word, name, threshold)
    }
  }

  terms = @names[name].terms
  word = rarest_word(terms, alignment.pairs, @entries_by_word)
  scoring.weigh_at_most(
    terms,
    hits,
    alignment.pairs,
    term => not is_rarer(term, word, @entries_by_word),
  )
  scoring.fits(terms, hits, alignment, threshold)
  prove is_posted(name, terms, @postings, @entries_by_word)

  // The span has none of the rarer words, so its similarity is at most this word's ceiling.
  prove threshold <= 100 * weight_from(terms, word, @entries_by_word) / weight_of(terms)
}

spec fn is_paired(pairs: [Hit], at: Int) -> Bool {
  any pair in pairs { pair.term <= at < pair.terms_end() }
}

// It's -1 if no paired term is distinctive.
spec fn rarest_word(terms: [Term], pairs: [Hit], entries_by_word: [Size]) -> Int {
  claim (result == -1) == not any at, term in terms { is_paired(pairs, at) and term.is_distinctive }
  claim result == -1 or any at, term in terms {
    is_paired(pairs, at) and term.is_distinctive and term.word == result
  }

  claim every at, term in terms {
    if is_paired(pairs, at) { not is_rarer(term, result, entries_by_word) }
  }

  term = terms.last() else return -1
  rest = rarest_word(terms[..terms.size - 1], pairs, entries_by_word)
  if not is_paired(pairs, terms.size - 1) { return rest }
  if term.is_distinctive and (rest == -1 or is_rarer(term, rest, entries_by_word)) {
    term.word
  } else {
    rest
  }
}
