// Shows that pairing uses no word twice, what that means for a mention's length and weight, and
// that joins and splits lower no score.

part of scoring

// Each list has the hits of one word of the text, and the words are in order.
spec fn are_by_word(hits_by_word: [List<Hit>], hits: [Hit]) -> Bool {
  (every choices in hits_by_word {
    choices.size > 0
      and every hit in choices { hits.has(hit) and hit.position == choices[0].position }
  })
    and (every hit in hits {
      any choices in hits_by_word { choices.has(hit) }
    })
    and every later in 0..hits_by_word.size {
      every earlier in 0..later {
        hits_by_word[earlier][0].position < hits_by_word[later][0].position
      }
    }
}

// The words are in order, and each has hits for a name with this many terms.
spec fn are_choices(hits_by_word: [List<Hit>], terms: Int) -> Bool {
  (every choices in hits_by_word {
    choices.size > 0 and every hit in choices {
      hit.position == choices[0].position and hit.terms_end() <= terms
    }
  })
    and every later in 0..hits_by_word.size {
      every earlier in 0..later {
        hits_by_word[earlier][0].position < hits_by_word[later][0].position
      }
    }
}

proof fn split_by_word(hits: [Hit]) {
  require hits.strictly_sorted(is_before)
  claim are_by_word(hits.chunks_by(hit => hit.position), hits)
  decreases hits.size

  if hits.size > 0 {
    runs = hits.chunks_by(hit => hit.position)
    rest = hits[runs[0].size..]
    prove runs == [hits[..runs[0].size]] + rest.chunks_by(hit => hit.position)
    prove every hit in runs[0] { hit.position == hits[0].position }
    prove every hit in rest { hit.position > hits[0].position }
    split_by_word(rest)
  }
}

// Each word of the text has one of its own hits or none, and a term is taken by just one of them.
spec fn are_slots(slots: [Hit?], hits_by_word: [[Hit]], is_taken: [Bool], typos: Int) -> Bool {
  slots.size == hits_by_word.size
    and (every at, slot in slots {
      if slot is some(pair) {
        hits_by_word[at].has(pair)
          and pair.typos <= typos
          and pair.terms_end() <= is_taken.size
          and every term in pair.term..pair.terms_end() { is_taken[term] }
      }
    })
    and (every term in 0..is_taken.size {
      if is_taken[term] {
        any slot in slots { slot is some(pair) and pair.has_term(term) }
      }
    })
    and every later in 0..slots.size {
      every earlier in 0..later {
        if slots[earlier] is some(a) and slots[later] is some(b) { can_follow(a, b) }
      }
    }
}

// The pairs of the first few words of the text end at `reached`.
spec fn has_reached(slots: [Hit?], words: Int, reached: Int) -> Bool {
  0 <= words <= slots.size
    and (every at in 0..words {
      if slots[at] is some(pair) { pair.end() <= reached }
    })
    and (reached == 0 or any at in 0..words { slots[at] is some(pair) and pair.end() == reached })
}

// The hit would share no word with any pair if it had this slot.
spec fn fits_in(slots: [Hit?], at: Int, hit: Hit) -> Bool {
  every word, slot in slots {
    if slot is some(pair) {
      if word < at { can_follow(pair, hit) } else { can_follow(hit, pair) }
    }
  }
}

// No earlier pair has this word. Only an exact spelling can be a split, and the slots after it are
// still empty then.
spec fn has_room(slots: [Hit?], hits_by_word: [List<Hit>], at: Int, typos: Int) -> Bool {
  0 <= at < hits_by_word.size and hits_by_word[at].size > 0 and every word, slot in slots {
    if slot is some(pair) {
      if word < at { pair.end() <= hits_by_word[at][0].position } else { typos > 0 }
    }
  }
}

// A word that has a pair, or is a piece of one, needs no other.
proof fn is_covered(
  slots: [Hit?],
  hits_by_word: [List<Hit>],
  is_taken: [Bool],
  at: Int,
  reached: Int,
  typos: Int,
) {
  require are_choices(hits_by_word, is_taken.size)
    and are_slots(slots, hits_by_word, is_taken, typos)
  require 0 <= at < slots.size and has_reached(slots, at, reached)
  require slots[at] is not none or hits_by_word[at][0].position < reached
  require are_settled(hits_by_word[at], slots, typos - 1)
  claim are_settled(hits_by_word[at], slots, typos)
}

proof fn finds_room(slots: [Hit?], hits_by_word: [List<Hit>], is_taken: [Bool], at: Int, hit: Hit) {
  require are_choices(hits_by_word, is_taken.size)
  require are_slots(slots, hits_by_word, is_taken, hit.typos)
  require 0 <= at < slots.size and slots[at] is none and hits_by_word[at].has(hit)
  require every term in hit.term..hit.terms_end() { not is_taken[term] }
  require has_room(slots, hits_by_word, at, hit.typos)
  claim fits_in(slots, at, hit)
}

// Every hit with up to this many typos has been used, or has lost to another.
spec fn are_settled(choices: [Hit], slots: [Hit?], typos: Int) -> Bool {
  every hit in choices {
    if hit.typos <= typos {
      any slot in slots { slot is some(pair) and displaces(pair, hit) }
    }
  }
}

// Each term that two of the hits have is marked.
spec fn are_marked(is_shared: [Bool], hits: [Hit]) -> Bool {
  every later in 0..hits.size {
    every earlier in 0..later {
      term = max(hits[earlier].term, hits[later].term)
      if hits[earlier].shares_a_term(hits[later]) { term < is_shared.size and is_shared[term] }
    }
  }
}

proof fn keep_their_order(slots: [Hit?]) {
  spec pairs = slots.filter_map(pair => pair)

  require every later in 0..slots.size {
    every earlier in 0..later {
      if slots[earlier] is some(a) and slots[later] is some(b) { can_follow(a, b) }
    }
  }

  claim is_pairing(pairs, pairs)

  decreases slots.size

  if slots.size > 0 { keep_their_order(slots[..slots.size - 1]) }
}

proof fn fit_their_span(pairs: [Hit], hits: [Hit]) {
  require is_pairing(pairs, hits)
  claim extra_words_in(pairs) >= 0
  decreases pairs.size

  if pairs.size > 1 { fit_their_span(pairs[..pairs.size - 1], hits) }
}

// The weight of the name's words that were paired, however they're spelled.
pub spec fn paired_weight(terms: [Term], pairs: [Hit]) -> Int {
  pairs.sum(pair => weight_of(terms_of(terms, pair)))
}

// Adds up the weights at the indexes of the pair's words.
spec fn picked(weights: [Int], pair: Hit) -> Int {
  (weights.get(pair.term) else 0)
    + (if pair.name_words >= 2 { weights.get(pair.term + 1) else 0 } else { 0 })
    + (if pair.name_words == 3 { weights.get(pair.term + 2) else 0 } else { 0 })
}

proof fn count_each_once(weights: [Int], pairs: [Hit]) {
  require every weight in weights { weight >= 0 }
  require is_pairing(pairs, pairs) and every pair in pairs { pair.terms_end() <= weights.size }
  claim pairs.sum(pair => picked(weights, pair)) <= weights.sum()
  decreases pairs.size

  if pairs.last() is some(last) {
    rest = pairs[..pairs.size - 1]
    one = weights.with_item_at(last.term, 0)
    two = if last.name_words >= 2 { one.with_item_at(last.term + 1, 0) } else { one }
    others = if last.name_words == 3 { two.with_item_at(last.term + 2, 0) } else { two }
    count_each_once(others, rest)
  }
}

proof fn weigh_one(terms: [Term], pair: Hit) {
  require pair.terms_end() <= terms.size
  claim weight_of(terms_of(terms, pair))
    == terms[pair.term].weight
      + (if pair.name_words >= 2 { terms[pair.term + 1].weight } else { 0 })
      + (if pair.name_words == 3 { terms[pair.term + 2].weight } else { 0 })
}

// Leaving out terms that weren't paired leaves at least the paired weight.
pub proof fn weigh_at_most(terms: [Term], hits: [Hit], pairs: [Hit], is_kept: fn(Term) -> Bool) {
  require is_pairing(pairs, hits)
  require every pair in pairs {
    pair.terms_end() <= terms.size
      and every at in pair.term..pair.terms_end() { is_kept(terms[at]) }
  }

  claim paired_weight(terms, pairs)
    <= terms.sum(term => if is_kept(term) { term.weight } else { 0 })

  weights = terms.map(term => if is_kept(term) { Int(term.weight) } else { 0 })
  count_each_once(weights, pairs)
  prove every pair in pairs { weight_of(terms_of(terms, pair)) == picked(weights, pair) } by {
    weigh_one(terms, pair)
  }
}

proof fn share_is_at_most_all(terms: [Term], pair: Hit) {
  require is_hit_for(terms, pair)
  claim 0 <= share_of(terms, pair) <= 100 * weight_of(terms_of(terms, pair))
}

proof fn cover_at_most_all(terms: [Term], pairs: [Hit]) {
  spec found = pairs.sum(pair => share_of(terms, pair))

  require is_pairing_for(terms, pairs), terms.size > 0

  claim 0 <= found <= 100 * paired_weight(terms, pairs) <= 100 * weight_of(terms)
  claim weight_of(terms) > 0 and found / weight_of(terms) <= 100

  weigh_at_most(terms, pairs, pairs, _ => true)
}

// A distinctive word isn't common, so it has a point left after the one that a mention gives up.
pub proof fn keeps_a_point(terms: [Term], pairs: [Hit]) {
  require every term in terms { not (term.is_common and term.is_distinctive) }
  require every pair in pairs { is_hit_for(terms, pair) }
  require any pair in pairs { pair.is_distinctive }
  claim points_of(terms, pairs) > 0
}

// A mention is no longer than its extra words and gaps allow, and has enough of its name's weight.
pub proof fn fits(terms: [Term], hits: [Hit], alignment: Alignment, threshold: Int) {
  spec pairs = alignment.pairs

  require are_hits_for(terms, hits), alignment.qualifies(terms, hits, threshold)

  claim pairs.size <= terms.size
  claim 0 <= last_of(pairs) - first_of(pairs) < terms.size + (100 - threshold) / 5
  claim if every pair in pairs { pair.text_words == 1 } {
    last_of(pairs) - first_of(pairs) < terms.size + (100 - threshold) / 10
  }

  claim weight_of(terms) > 0 and threshold * weight_of(terms) <= 100 * paired_weight(terms, pairs)

  cover_at_most_all(terms, pairs)
  fit_their_span(pairs, hits)
  pigeonhole_in_range(pairs, pair => pair.term, 0, terms.size)
  prove gaps_in(pairs) >= 0 and pairs.sum(pair => pair.text_words) <= pairs.size + gaps_in(pairs)
}

spec fn are_within(heaviest: [Int], terms: [Term], pairs: [Hit]) -> Bool {
  pairs.size <= heaviest.count(weight => weight > 0)
    and paired_weight(terms, pairs) <= heaviest.sum()
}

proof fn start_apart(heaviest: [Int], terms: [Term], pairs: [Hit]) {
  require heaviest.size == terms.size and every weight in heaviest { weight >= 0 }
  require is_pairing_for(terms, pairs)
  require every pair in pairs { weight_of(terms_of(terms, pair)) <= heaviest[pair.term] }
  claim are_within(heaviest, terms, pairs)
  decreases pairs.size

  if pairs.last() is some(last) {
    start_apart(heaviest.with_item_at(last.term, 0), terms, pairs[..pairs.size - 1])
  }
}

// No mention that a supply allows is above its ceiling.
pub proof fn Supply.limits(
  self,
  terms: [Term],
  alignment: Alignment,
  length: Size,
  threshold: Threshold,
) {
  spec pairs = alignment.pairs

  require terms.size <= Size.max_items() and 0 < weight_of(terms) <= max_name_weight
  require are_hits_for(terms, pairs) and alignment.qualifies(terms, pairs, threshold)
  require @allows(terms, pairs) and length <= last_of(pairs) - first_of(pairs) + 1

  spec most = @ceiling(weight_of(terms), length)

  claim alignment.similarity <= most.similarity and alignment.score <= most.score

  cover_at_most_all(terms, pairs)
  fit_their_span(pairs, pairs)
  (found, whole) = (pairs.sum(pair => share_of(terms, pair)), weight_of(terms))
  prove found / whole <= 100 * min(@weight, whole) / whole
  prove 0 < alignment.similarity <= most.similarity

  // Without these steps an importer's search gives up on the product.
  (points, most_points) = (points_of(terms, pairs), 2 * (@pairs + @pieces) - 1)
  prove 0 <= points <= 2 * pairs.sum(pair => pair.text_words) - 1 <= most_points
  prove alignment.score == alignment.similarity * points
    and most.score == most.similarity * most_points
  product_grows(alignment.similarity, most.similarity, points, most_points)
}

// Allowing joins and splits never loses a span its alignment, or lowers its score.
pub proof fn gaps_cost_nothing(
  terms: [Term],
  hits: [Hit],
  evidence: Evidence,
  plain: Alignment,
  threshold: Threshold,
) {
  require are_hits_for(terms, hits)
    and hits.size <= Size.max_items()
    and terms.size <= Size.max_items()
  require are_hits_for(terms, without_gaps(hits)) and evidence.is_for(terms)
  require align(terms, without_gaps(hits), evidence, threshold) == some(plain)
  require reach_both_ends(plain.pairs, hits) and align(terms, hits, evidence, threshold) returns _
  claim align(terms, hits, evidence, threshold) is some(best) and best.score >= plain.score

  prove not has_gaps(without_gaps(hits))
  prove has_gaps(hits) or without_gaps(hits) == hits
}
