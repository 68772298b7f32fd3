// Shows that pairing uses no word twice, and what that means for a mention's length and weight.

part of scoring

// Each list has the hits of one word of the text, and the words are in order.
spec fn are_by_word(hits_by_word: [List<Hit>], hits: [Hit]) -> Bool {
  (every choices in hits_by_word {
    choices.size > 0
      and every hit in choices { hits.has(hit) and hit.position == choices[0].position }
  })
    and (every hit in hits {
      any choices in hits_by_word { choices.has(hit) }
    })
    and every later in 0..hits_by_word.size {
      every earlier in 0..later {
        hits_by_word[earlier][0].position < hits_by_word[later][0].position
      }
    }
}

proof fn split_by_word(hits: [Hit]) {
  require hits.strictly_sorted(is_before)
  claim are_by_word(hits.chunks_by(hit => hit.position), hits)
  decreases hits.size

  if hits.size > 0 {
    runs = hits.chunks_by(hit => hit.position)
    rest = hits[runs[0].size..]
    prove runs == [hits[..runs[0].size]] + rest.chunks_by(hit => hit.position)
    prove every hit in runs[0] { hit.position == hits[0].position }
    prove every hit in rest { hit.position > hits[0].position }
    split_by_word(rest)
  }
}

// Each word of the text has one of its own hits or none, and a term is taken by just one of them.
spec fn are_slots(slots: [Hit?], hits_by_word: [[Hit]], is_taken: [Bool], typos: Int) -> Bool {
  slots.size == hits_by_word.size
    and (every at, slot in slots {
      if slot is some(pair) {
        hits_by_word[at].has(pair)
          and pair.typos <= typos
          and pair.term < is_taken.size
          and is_taken[pair.term]
      }
    })
    and (every term in 0..is_taken.size {
      if is_taken[term] {
        any slot in slots { slot is some(pair) and pair.term == term }
      }
    })
    and every later in 0..slots.size {
      every earlier in 0..later {
        if slots[earlier] is some(a) and slots[later] is some(b) { a.term != b.term }
      }
    }
}

// Every hit with up to this many typos has been used, or has lost to another.
spec fn are_settled(choices: [Hit], slots: [Hit?], typos: Int) -> Bool {
  every hit in choices {
    if hit.typos <= typos {
      any slot in slots { slot is some(pair) and displaces(pair, hit) }
    }
  }
}

proof fn keep_their_order(slots: [Hit?]) {
  spec pairs = slots.filter_map(pair => pair)

  require every later in 0..slots.size {
    every earlier in 0..later {
      if slots[earlier] is some(a) and slots[later] is some(b) {
        a.position < b.position and a.term != b.term
      }
    }
  }

  claim is_pairing(pairs, pairs)

  decreases slots.size

  if slots.size > 0 { keep_their_order(slots[..slots.size - 1]) }
}

proof fn fit_their_span(pairs: [Hit], hits: [Hit]) {
  require is_pairing(pairs, hits)
  claim extra_words_in(pairs) >= 0
  decreases pairs.size

  if pairs.size > 1 { fit_their_span(pairs[..pairs.size - 1], hits) }
}

// The weight of the name's words that were paired, however they're spelled.
pub spec fn paired_weight(terms: [Term], pairs: [Hit]) -> Int {
  pairs.sum(pair => if pair.term < terms.size { terms[pair.term].weight } else { 0 })
}

proof fn count_each_once(weights: [Int], pairs: [Hit]) {
  require every weight in weights { weight >= 0 }
  require pairs.all_distinct(pair => pair.term)
  claim pairs.sum(pair => weights.get(pair.term) else 0) <= weights.sum()
  decreases pairs.size

  if pairs.last() is some(last) {
    rest = pairs[..pairs.size - 1]
    if last.term < weights.size {
      others = weights.with_item_at(last.term, 0)
      count_each_once(others, rest)
    } else {
      count_each_once(weights, rest)
    }
  }
}

// Leaving out terms that weren't paired leaves at least the paired weight.
pub proof fn weigh_at_most(terms: [Term], hits: [Hit], pairs: [Hit], is_kept: fn(Term) -> Bool) {
  require is_pairing(pairs, hits)
  require every pair in pairs { pair.term < terms.size and is_kept(terms[pair.term]) }
  claim paired_weight(terms, pairs)
    <= terms.sum(term => if is_kept(term) { term.weight } else { 0 })

  weights = terms.map(term => if is_kept(term) { Int(term.weight) } else { 0 })
  count_each_once(weights, pairs)
}

proof fn cover_at_most_all(terms: [Term], hits: [Hit], pairs: [Hit]) {
  spec found = pairs.sum(pair => share_of(terms, pair))

  require are_hits_for(terms, hits), is_pairing(pairs, hits), terms.size > 0

  claim 0 <= found <= 100 * paired_weight(terms, pairs) <= 100 * weight_of(terms)
  claim weight_of(terms) > 0 and found / weight_of(terms) <= 100

  weigh_at_most(terms, hits, pairs, _ => true)
}

// A mention is no longer than its extra words allow, and has enough of its name's weight.
pub proof fn fits(terms: [Term], hits: [Hit], alignment: Alignment, threshold: Int) {
  spec pairs = alignment.pairs

  require are_hits_for(terms, hits), alignment.qualifies(terms, hits, threshold)

  claim last_of(pairs) - first_of(pairs) < terms.size + (100 - threshold) / 10
  claim weight_of(terms) > 0 and threshold * weight_of(terms) <= 100 * paired_weight(terms, pairs)

  cover_at_most_all(terms, hits, pairs)
  fit_their_span(pairs, hits)
  pigeonhole_in_range(pairs, pair => pair.term, 0, terms.size)
}
