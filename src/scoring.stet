// Says how well one span of the text matches one name. All the arithmetic is in integers, so
// equally good entries tie exactly.

import ./typos { Typos, max_typos }

// These are in points of similarity.
const extra_word_cost = 10
const swap_cost = 5

// The least similarity that a mention may have.
pub type Threshold = Int where 1 <= it <= 100

// A rarer word weighs more.
pub type Weight = u8 where it >= 1

// One word of a name. `word` is its position in the dictionary's vocabulary.
pub data Term { word: u32, letters: u32, weight: Weight, is_common: Bool, is_distinctive: Bool }

// Says that the text's word at `position` could be the name's word at index `term`.
pub data Hit { position: Size, term: Size, typos: Typos }

// The pairs are the hits that were used, in the order of the text.
pub data Alignment { pairs: List<Hit>, extra_words: Int, swaps: Int, similarity: Int, score: Int }

// It meets the threshold, and has a distinctive word between its first pair and its last.
pub spec fn Alignment.qualifies(self, terms: [Term], threshold: Int) -> Bool {
  @similarity >= threshold and @pairs.size > 0 and any pair in @pairs {
    pair.term < terms.size
      and terms[pair.term].is_distinctive
      and @pairs[0].position <= pair.position <= @pairs[@pairs.size - 1].position
  }
}

pub spec fn are_in_order(hits: [Hit]) -> Bool {
  every later in 0..hits.size {
    every earlier in 0..later { hits[earlier].position <= hits[later].position }
  }
}

// Scores the span that runs from the first hit to the last. Hits at one position are in order of
// term. Returns none unless the span is a mention of the name.
pub fn align(terms: [Term], hits: [Hit], threshold: Threshold) -> Alignment? {
  proved require are_in_order(hits)
  claim if result is some(alignment) { alignment.qualifies(terms, threshold) }

  pairs = pair_up(terms.size, hits)
  (first, last) = ((try pairs.first()).position, (try pairs.last()).position)
  is_trimmed = first == hits[0].position and last == hits[hits.size - 1].position
  if not is_trimmed or not pairs.any(pair => terms[pair.term].is_distinctive) { return none }

  extra_words = last - first + 1 - pairs.size
  swaps = count_swaps(pairs)
  similarity = coverage(terms, pairs) - extra_words * extra_word_cost - swaps * swap_cost
  if similarity < threshold { return none }

  // Each mention gives up a point, so a whole name beats its parts.
  points = pairs.sum(pair => if terms[pair.term].is_common { 1 } else { 2 }) - 1
  Alignment { pairs, extra_words, swaps, similarity, score: similarity * points }
}

// Returns the most words that a mention of this name can span.
pub fn longest_span(terms: [Term], threshold: Threshold) -> Int {
  terms.size + (100 - threshold) / extra_word_cost
}

// Returns the least of this name's weight that a mention can have.
pub fn least_weight(terms: [Term], threshold: Threshold) -> Int {
  (threshold * total_weight(terms)).ceil_div(100)
}

pub fn total_weight(terms: [Term]) -> Int { terms.sum(term => Int(term.weight)) }

// Pairs each word of the span with at most one of the name's, and uses none twice. Better
// spellings go first. Given a choice, a word takes the next term after its left neighbor's, so that
// a name with a repeated word doesn't look swapped.
fn pair_up(term_count: Size, hits: [Hit]) -> List<Hit> {
  claim every pair in result { hits.has(pair) }

  hits_by_word = hits.chunks_by(hit => hit.position)
  var pairs = List<Hit?>.filled(hits_by_word.size, none), is_taken = List.filled(term_count, false)
  for typos in 0..=max_typos {
    invariant every slot in pairs {
      if slot is some(used) { hits.has(used) }
    }

    var previous = -1
    for at, choices in hits_by_word {
      if pairs[at] is none {
        free = choices.filter(hit => hit.typos == typos and not is_taken[hit.term])
        pairs[at] = free.first_where(hit => hit.term > previous) else free.first()
      }

      pair = pairs[at] else continue
      is_taken[pair.term] = true
      previous = pair.term
    }
  }

  pairs.filter_map(pair => pair)
}

// Counts the places where the text goes back to an earlier word of the name.
fn count_swaps(pairs: [Hit]) -> Int {
  var swaps = 0
  for at in 1..pairs.size { swaps += Int(pairs[at].term < pairs[at - 1].term) }
  swaps
}

// Returns the percentage of the name's weight that was found. Each typo spoils two letters' worth
// of its word, so it matters less in a long one.
fn coverage(terms: [Term], pairs: [Hit]) -> Int {
  found = pairs.sum(pair => {
    letters = Int(terms[pair.term].letters)
    Int(terms[pair.term].weight) * (100 * (letters - 2 * pair.typos) / letters)
  })

  found / total_weight(terms)
}
