// Shows that a reading keeps its match's distinctive word, and that a tie keeps each of its
// entries.

part of readings

pub proof fn has_a_distinctive_word(terms: [Term], pairs: [Hit]) {
  require scoring.are_hits_for(terms, pairs) and any pair in pairs { pair.is_distinctive }
  claim any each in paired_words(pairs) {
    0 <= each.term < terms.size and each.pair.is_distinctive and terms[each.term].is_distinctive
  }
}

proof fn keep_each_entry(index: Index, sorted: [Match]) {
  spec kept = sorted.deduped_by(found => entry_of(index, found))

  require every later in 0..sorted.size {
    every earlier in 0..later {
      entry_of(index, sorted[earlier]) <= entry_of(index, sorted[later])
    }
  }

  claim every found in kept { sorted.has(found) }
  claim every found in sorted {
    any each in kept { entry_of(index, each) == entry_of(index, found) }
  }

  claim kept.all_distinct(found => entry_of(index, found))

  decreases sorted.size

  if sorted.size > 0 { keep_each_entry(index, sorted[..sorted.size - 1]) }
}
