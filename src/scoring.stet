// Says how well one span of the text matches one name. All the arithmetic is in integers, so
// equally good entries tie exactly.

part pairings, proofs/scoring

import ./typos { Typos, max_typos }

// These are in points of similarity.
const extra_word_cost = 10
const swap_cost = 5

// The least similarity that a mention may have.
pub type Threshold = Int where 1 <= it <= 100

// A rarer word weighs more.
pub type Weight = u8 where it >= 1

// One word of a name. `word` is its position in the dictionary's vocabulary.
pub data Term { word: u32, letters: Size, weight: Weight, is_common: Bool, is_distinctive: Bool }
  where letters > 0

// Says that the text's word at `position` could be the name's word at index `term`. It's
// distinctive if both of those words are.
pub data Hit { position: Size, term: Size, typos: Typos, is_distinctive: Bool }

// The pairs are the hits that were used, in the order of the text.
pub data Alignment { pairs: List<Hit>, extra_words: Int, swaps: Int, similarity: Int, score: Int }

pub spec fn first_of(hits: [Hit]) -> Int {
  if hits.size > 0 { hits[0].position } else { 0 }
}

pub spec fn last_of(hits: [Hit]) -> Int {
  if hits.size > 0 { hits[hits.size - 1].position } else { -1 }
}

// They're in order of position and then of term, and typos spoil no more than a whole word.
pub spec fn are_hits_for(terms: [Term], hits: [Hit]) -> Bool {
  (every hit in hits {
    hit.term < terms.size
      and 2 * hit.typos <= terms[hit.term].letters
      and (terms[hit.term].is_distinctive or not hit.is_distinctive)
  }) and hits.strictly_sorted(is_before)
}

pub spec fn is_before(a: Hit, b: Hit) -> Bool {
  a.position < b.position or (a.position == b.position and a.term < b.term)
}

// The pairs are hits in the order of the text, and use no word of the text or the name twice.
pub spec fn is_pairing(pairs: [Hit], hits: [Hit]) -> Bool {
  (every pair in pairs { hits.has(pair) }) and every later in 0..pairs.size {
    every earlier in 0..later {
      pairs[earlier].position < pairs[later].position and pairs[earlier].term != pairs[later].term
    }
  }
}

pub spec fn weight_of(terms: [Term]) -> Int { terms.sum(term => term.weight) }

// A pair's weight, times the percentage of its letters that no typo has spoiled.
pub spec fn share_of(terms: [Term], pair: Hit) -> Int {
  term = terms.get(pair.term) else return 0
  term.weight * (100 * (term.letters - 2 * pair.typos) / term.letters)
}

pub spec fn extra_words_in(pairs: [Hit]) -> Int {
  last_of(pairs) - first_of(pairs) + 1 - pairs.size
}

pub spec fn swaps_in(pairs: [Hit]) -> Int {
  claim 0 <= result <= pairs.size

  if pairs.size < 2 { return 0 }
  swaps_in(pairs[..pairs.size - 1]) + Int(pairs[pairs.size - 1].term < pairs[pairs.size - 2].term)
}

// This and the points are README.md's rules, with their numbers written out.
pub spec fn similarity_of(terms: [Term], pairs: [Hit]) -> Int {
  if weight_of(terms) <= 0 { return 0 }
  pairs.sum(pair => share_of(terms, pair)) / weight_of(terms)
    - 10 * extra_words_in(pairs)
    - 5 * swaps_in(pairs)
}

pub spec fn points_of(terms: [Term], pairs: [Hit]) -> Int {
  pairs.sum(pair => if pair.term < terms.size and terms[pair.term].is_common { 1 } else { 2 }) - 1
}

// The pairs run from the first hit to the last, have a distinctive word, and meet the threshold.
pub spec fn is_mention(terms: [Term], hits: [Hit], pairs: [Hit], threshold: Int) -> Bool {
  first_of(pairs) == first_of(hits)
    and last_of(pairs) == last_of(hits)
    and (any pair in pairs { pair.is_distinctive })
    and similarity_of(terms, pairs) >= threshold
}

// Its pairs are a mention, and its numbers are theirs.
pub spec fn Alignment.qualifies(self, terms: [Term], hits: [Hit], threshold: Int) -> Bool {
  is_pairing(@pairs, hits)
    and is_mention(terms, hits, @pairs, threshold)
    and @extra_words == extra_words_in(@pairs)
    and @swaps == swaps_in(@pairs)
    and @similarity == similarity_of(terms, @pairs)
    and @score == @similarity * points_of(terms, @pairs)
}

// Scores the span that runs from the first hit to the last, by its best pairing. Returns none
// unless the span is a mention of the name.
pub fn align(terms: [Term], hits: [Hit], threshold: Threshold) -> Alignment? {
  spec guess = pair_up(terms, hits)

  proved require are_hits_for(terms, hits)
  claim if result is some(alignment) { alignment.qualifies(terms, hits, threshold) }
  claim if is_mention(terms, hits, guess, threshold) {
    result is some(alignment)
      and alignment.score >= similarity_of(terms, guess) * points_of(terms, guess)
  }

  pairs = pair_up(terms, hits)
  var best = score_pairs(terms, hits, pairs, threshold)

  // No other pairing has more pairs or fewer swaps. If this one leaves out an end of the span, a
  // shorter span has the same pairs and a higher score.
  is_flawless = hits.all(hit => hit.typos == 0) and count_swaps(pairs) == 0
  if is_flawless or pairs.size == hits.size { return best }

  for other_pairs in other_pairings(terms, hits) {
    other = score_pairs(terms, hits, other_pairs, threshold) else continue
    if best is some(kept) and (kept.score, kept.similarity) >= (other.score, other.similarity) {
      continue
    }

    best = other
  }

  best
}

fn score_pairs(
  terms: [Term],
  hits: [Hit],
  take pairs: List<Hit>,
  threshold: Threshold,
) -> Alignment? {
  proved require are_hits_for(terms, hits) and is_pairing(pairs, hits)
  claim (result is not none) == is_mention(terms, hits, pairs, threshold)
  claim if result is some(alignment) {
    alignment.pairs == pairs and alignment.qualifies(terms, hits, threshold)
  }

  (first, last) = ((try pairs.first()).position, (try pairs.last()).position)
  is_trimmed = first == hits[0].position and last == hits[hits.size - 1].position
  if not is_trimmed or not pairs.any(pair => pair.is_distinctive) { return none }

  proof fit_their_span(pairs, hits)
  extra_words = last - first + 1 - pairs.size
  swaps = count_swaps(pairs)
  proof cover_at_most_all(terms, hits, pairs)
  coverage = total_share(terms, pairs) / total_weight(terms)
  similarity = coverage - extra_words * extra_word_cost - swaps * swap_cost
  if similarity < threshold { return none }

  // Each mention gives up a point, so a whole name beats its parts.
  points = pairs.sum(pair => if terms[pair.term].is_common { 1 } else { 2 }) - 1
  prove 0 < similarity <= 100 and 0 <= points <= 2 * pairs.size
  Alignment { pairs, extra_words, swaps, similarity, score: similarity * points }
}

// Returns the most words that a mention of this name can span.
pub fn longest_span(terms: [Term], threshold: Threshold) -> Int {
  terms.size + (100 - threshold) / extra_word_cost
}

// Returns the least of this name's weight that a mention can have.
pub fn least_weight(terms: [Term], threshold: Threshold) -> Int {
  (threshold * total_weight(terms)).ceil_div(100)
}

pub fn total_weight(terms: [Term]) -> Int {
  claim result == weight_of(terms) and terms.size <= result <= 255 * terms.size

  terms.sum(term => Int(term.weight))
}

// Makes a first guess, which pairs each word of the span with at most one of the name's, and uses
// none twice. Better spellings go first. Given a choice, a word takes the next term after its left
// neighbor's.
fn pair_up(terms: [Term], hits: [Hit]) -> List<Hit> {
  proved require are_hits_for(terms, hits)
  claim is_pairing(result, hits)

  // A hit is only left out for one that's spelled at least as well, and has one of its two words.
  claim every hit in hits {
    any pair in result { displaces(pair, hit) }
  }

  hits_by_word = hits.chunks_by(hit => hit.position)
  proof split_by_word(hits)
  var pairs = List<Hit?>.filled(hits_by_word.size, none), is_taken = List.filled(terms.size, false)
  for typos in 0..max_typos + 1 {
    invariant is_taken.size == terms.size and are_slots(pairs, hits_by_word, is_taken, typos)
    invariant every choices in hits_by_word { are_settled(choices, pairs, typos - 1) }

    var previous = -1
    for at, choices in hits_by_word {
      invariant is_taken.size == terms.size and are_slots(pairs, hits_by_word, is_taken, typos)
      invariant every word, each in hits_by_word {
        are_settled(each, pairs, if word < at { typos } else { typos - 1 })
      }

      if pairs[at] is none {
        free = choices.filter(hit => hit.typos == typos and not is_taken[hit.term])
        pairs[at] = free.first_where(hit => hit.term > previous) else free.first()
      }

      pair = pairs[at] else continue
      is_taken[pair.term] = true
      previous = pair.term
    }
  }

  proof keep_their_order(pairs)
  pairs.filter_map(pair => pair)
}

spec fn displaces(pair: Hit, hit: Hit) -> Bool {
  (pair.position == hit.position or pair.term == hit.term) and pair.typos <= hit.typos
}

// Counts the places where the text goes back to an earlier word of the name.
fn count_swaps(pairs: [Hit]) -> Int {
  claim result == swaps_in(pairs)

  var swaps = 0
  for at in 1..pairs.size {
    invariant swaps == swaps_in(pairs[..min(at, pairs.size)])

    swaps += Int(pairs[at].term < pairs[at - 1].term)
  }

  swaps
}

// Returns the weight that was found, in hundredths. Each typo spoils two letters' worth of its
// word, so it matters less in a long one.
fn total_share(terms: [Term], pairs: [Hit]) -> Int {
  proved require every pair in pairs {
    pair.term < terms.size and 2 * pair.typos <= terms[pair.term].letters
  }

  claim result == pairs.sum(pair => share_of(terms, pair))
  claim 0 <= result <= 25_500 * pairs.size

  var found = 0
  for at, pair in pairs {
    invariant found == pairs[..at].sum(each => share_of(terms, each)) and 0 <= found <= 25_500 * at

    letters = terms[pair.term].letters
    share = Int(terms[pair.term].weight) * (100 * (letters - 2 * pair.typos) / letters)
    found += share
  }

  found
}
