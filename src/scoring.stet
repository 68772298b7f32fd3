// Says how well one span of the text matches one name. All the arithmetic is in integers, so
// equally good entries tie exactly.

part ceilings, contradictions, doubts, pairings, proofs/doubts, proofs/scoring

import ./figures { Figure }
import ./gaps { WordCount }
import ./typos { Typos, max_typos }

// These are in points of similarity.
const extra_word_cost = 10
const swap_cost = 5
const gap_cost = 5

// The least similarity that a mention may have.
pub type Threshold = Int where 1 <= it <= 100

// A rarer word weighs more.
pub type Weight = u8 where it >= 1

// These aren't limits of ours. They follow from the types, and show that no sum overflows. A weight
// is a u8, a hit has at most a join's words of the name, and a name's words have to fit in a list.
const max_weight = 255
pub const max_hit_weight = gaps.max_words * max_weight
pub const max_name_weight = Size.max_items() * max_weight

// One word of a name. `word` is its position in the dictionary's vocabulary.
pub data Term { word: u32, letters: Size, weight: Weight, is_common: Bool, is_distinctive: Bool }
  where letters > 0

// Says that the text's word at `position` could be the name's word at index `term`. A split goes on
// for more of the text's words, and a join for more of the name's. It's distinctive if it has a
// distinctive word on each side.
pub data Hit {
  position: Size,
  term: Size,
  typos: Typos,
  is_distinctive: Bool,
  text_words: WordCount = 1,
  name_words: WordCount = 1,
} where (text_words == 1 or name_words == 1) and (typos == 0 or text_words == name_words)

Hit is Ordered

// The position after its last word of the text.
pub fn Hit.end(self) -> Int { @position + @text_words }

// The index after its last word of the name.
pub fn Hit.terms_end(self) -> Int { @term + @name_words }

pub fn Hit.has_term(self, at: Int) -> Bool { @term <= at < @terms_end() }

pub fn Hit.gaps(self) -> Int { @text_words + @name_words - 2 }

// It has one of the text's words from `from` up to `to`.
fn Hit.overlaps(self, from: Int, to: Int) -> Bool { @position < to and from < @end() }

// It has one of the name's words from `from` up to `to`.
fn Hit.has_a_term_in(self, from: Int, to: Int) -> Bool { @term < to and from < @terms_end() }

fn Hit.shares_a_term(self, other: Hit) -> Bool {
  @term < other.terms_end() and other.term < @terms_end()
}

// The pairs are the hits that were used, in the order of the text.
pub data Alignment {
  pairs: List<Hit>,
  extra_words: Int,
  swaps: Int,
  gaps: Int,
  similarity: Int,
  score: Int,
}

pub spec fn first_of(hits: [Hit]) -> Int {
  if hits.size > 0 { hits[0].position } else { 0 }
}

pub spec fn last_of(pairs: [Hit]) -> Int {
  if pairs.size > 0 { pairs[pairs.size - 1].end() - 1 } else { -1 }
}

// They're in order of position and then of term, and typos spoil no more than a whole word.
pub spec fn are_hits_for(terms: [Term], hits: [Hit]) -> Bool {
  (every hit in hits { is_hit_for(terms, hit) }) and hits.strictly_sorted(is_before)
}

pub spec fn is_hit_for(terms: [Term], hit: Hit) -> Bool {
  hit.terms_end() <= terms.size
    and 2 * hit.typos <= terms[hit.term].letters
    and (not hit.is_distinctive or any at in hit.term..hit.terms_end() { terms[at].is_distinctive })
}

pub spec fn is_before(a: Hit, b: Hit) -> Bool { a < b }

// The pairs are hits in the order of the text, and use no word of the text or the name twice.
pub spec fn is_pairing(pairs: [Hit], hits: [Hit]) -> Bool {
  (every pair in pairs { hits.has(pair) }) and every later in 0..pairs.size {
    every earlier in 0..later { can_follow(pairs[earlier], pairs[later]) }
  }
}

spec fn is_pairing_for(terms: [Term], pairs: [Hit]) -> Bool {
  is_pairing(pairs, pairs) and every pair in pairs { is_hit_for(terms, pair) }
}

pub spec fn can_follow(earlier: Hit, later: Hit) -> Bool {
  earlier.end() <= later.position and not earlier.shares_a_term(later)
}

pub spec fn weight_of(terms: [Term]) -> Int { terms.sum(term => term.weight) }

// The hit's words of the name.
pub spec fn terms_of(terms: [Term], hit: Hit) -> [Term] {
  if hit.terms_end() <= terms.size { terms[hit.term..hit.terms_end()] } else { [] }
}

// A pair's weight, times the percentage of its letters that no typo has spoiled.
pub spec fn share_of(terms: [Term], pair: Hit) -> Int {
  term = terms.get(pair.term) else return 0
  weight_of(terms_of(terms, pair)) * (100 * (term.letters - 2 * pair.typos) / term.letters)
}

pub spec fn extra_words_in(pairs: [Hit]) -> Int {
  last_of(pairs) - first_of(pairs) + 1 - pairs.sum(pair => pair.text_words)
}

pub spec fn gaps_in(pairs: [Hit]) -> Int {
  pairs.sum(pair => pair.text_words + pair.name_words - 2)
}

pub spec fn swaps_in(pairs: [Hit]) -> Int {
  claim 0 <= result <= pairs.size

  if pairs.size < 2 { return 0 }
  swaps_in(pairs[..pairs.size - 1]) + Int(pairs[pairs.size - 1].term < pairs[pairs.size - 2].term)
}

// This and the points are README.md's rules, with their numbers written out.
pub spec fn similarity_of(terms: [Term], pairs: [Hit]) -> Int {
  if weight_of(terms) <= 0 { return 0 }
  pairs.sum(pair => share_of(terms, pair)) / weight_of(terms)
    - 10 * extra_words_in(pairs)
    - 5 * swaps_in(pairs)
    - 5 * gaps_in(pairs)
}

pub spec fn points_of(terms: [Term], pairs: [Hit]) -> Int {
  pairs.sum(pair => points_for(terms, pair)) - 1
}

spec fn points_for(terms: [Term], pair: Hit) -> Int {
  is_common = every term in terms_of(terms, pair) { term.is_common }
  if is_common { pair.text_words } else { 2 * pair.text_words }
}

// No hit is outside the pairs' span.
pub spec fn reach_both_ends(pairs: [Hit], hits: [Hit]) -> Bool {
  every hit in hits {
    first_of(pairs) <= hit.position and hit.end() <= last_of(pairs) + 1
  }
}

// The pairs run from the first hit to the last, have a distinctive word, and meet the threshold.
pub spec fn is_mention(terms: [Term], hits: [Hit], pairs: [Hit], threshold: Int) -> Bool {
  reach_both_ends(pairs, hits)
    and (any pair in pairs { pair.is_distinctive })
    and similarity_of(terms, pairs) >= threshold
}

// Its pairs are a mention, and its numbers are theirs.
pub spec fn Alignment.qualifies(self, terms: [Term], hits: [Hit], threshold: Int) -> Bool {
  is_pairing(@pairs, hits)
    and is_mention(terms, hits, @pairs, threshold)
    and @extra_words == extra_words_in(@pairs)
    and @swaps == swaps_in(@pairs)
    and @gaps == gaps_in(@pairs)
    and @similarity == similarity_of(terms, @pairs)
    and @score == @similarity * points_of(terms, @pairs)
}

// Scores the span that runs from the first hit to the last, by its best pairing that the text
// doesn't contradict. Returns none unless the span is a mention of the name.
pub fn align(terms: [Term], hits: [Hit], evidence: Evidence, threshold: Threshold) -> Alignment? {
  spec guess = pair_up(terms, hits)

  proved require are_hits_for(terms, hits) and evidence.is_for(terms)
  claim if result is some(alignment) {
    alignment.qualifies(terms, hits, threshold) and not evidence.is_against(terms, alignment.pairs)
  }

  claim if is_mention(terms, hits, guess, threshold) and not evidence.is_against(terms, guess) {
    result is some(alignment)
      and alignment.score >= similarity_of(terms, guess) * points_of(terms, guess)
  }

  best = best_pairing(terms, hits, evidence, threshold)
  if not has_gaps(hits) { return best }

  // Joins and splits may put too many words in doubt, and that mustn't cost the span a pairing.
  plain =
    best_pairing(terms, hits.filter(hit => hit.gaps() == 0), evidence, threshold) else return best
  if not is_trimmed(plain.pairs, hits) or (best is some(other) and is_better(other, plain)) {
    return best
  }

  plain
}

pub spec fn without_gaps(hits: [Hit]) -> [Hit] { hits.filter(hit => hit.gaps() == 0) }

fn has_gaps(hits: [Hit]) -> Bool { hits.any(hit => hit.gaps() > 0) }

fn is_better(a: Alignment, b: Alignment) -> Bool {
  (a.score, a.similarity) > (b.score, b.similarity)
}

fn best_pairing(
  terms: [Term],
  hits: [Hit],
  evidence: Evidence,
  threshold: Threshold,
) -> Alignment? {
  spec guess = pair_up(terms, hits)

  proved require are_hits_for(terms, hits) and evidence.is_for(terms)
  claim if result is some(alignment) {
    alignment.qualifies(terms, hits, threshold) and not evidence.is_against(terms, alignment.pairs)
  }

  claim if is_mention(terms, hits, guess, threshold) and not evidence.is_against(terms, guess) {
    result is some(alignment)
      and alignment.score >= similarity_of(terms, guess) * points_of(terms, guess)
  }

  pairs = pair_up(terms, hits)
  is_contradicted = evidence.contradicts(terms, pairs)
  var best = if is_contradicted { none } else { score_pairs(terms, hits, pairs, threshold) }
  doubt = doubt_about(pairs, is_contradicted, terms, hits, evidence) else return best
  for other_pairs in other_pairings(terms, hits, doubt) {
    other = score_pairs(terms, hits, other_pairs, threshold) else continue
    if best is some(kept) and not is_better(other, kept) { continue }
    if not evidence.contradicts(terms, other.pairs) { best = other }
  }

  best
}

fn score_pairs(
  terms: [Term],
  hits: [Hit],
  take pairs: List<Hit>,
  threshold: Threshold,
) -> Alignment? {
  proved require are_hits_for(terms, hits) and is_pairing(pairs, hits)
  claim (result is not none) == is_mention(terms, hits, pairs, threshold)
  claim if result is some(alignment) {
    alignment.pairs == pairs and alignment.qualifies(terms, hits, threshold)
  }

  if not pairs.any(pair => pair.is_distinctive) or not is_trimmed(pairs, hits) { return none }

  proof fit_their_span(pairs, hits)
  extra_words = pairs[pairs.size - 1].end() - pairs[0].position - count_text_words(pairs)
  swaps = count_swaps(pairs)
  gaps = count_gaps(pairs)
  proof cover_at_most_all(terms, pairs)
  coverage = total_share(terms, pairs) / total_weight(terms)
  similarity = coverage - extra_words * extra_word_cost - swaps * swap_cost - gaps * gap_cost
  if similarity < threshold { return none }

  // Each mention gives up a point, so a whole name beats its parts.
  points = count_points(terms, pairs) - 1
  prove 0 < similarity <= 100 and 0 <= points <= 6 * pairs.size
  Alignment { pairs, extra_words, swaps, gaps, similarity, score: similarity * points }
}

fn is_trimmed(pairs: [Hit], hits: [Hit]) -> Bool {
  proved require pairs.size > 0
  claim result == reach_both_ends(pairs, hits)

  (start, end) = (pairs[0].position, pairs[pairs.size - 1].end())
  hits.all(hit => start <= hit.position and hit.end() <= end)
}

// Returns the most words that a mention of this name can span. A word beyond the name's own is an
// extra one, or else a piece that opens a gap.
pub fn longest_span(terms: [Term], threshold: Threshold, has_splits: Bool) -> Int {
  terms.size + (100 - threshold) / if has_splits { gap_cost } else { extra_word_cost }
}

// Returns the least of this name's weight that a mention can have.
pub fn least_weight(terms: [Term], threshold: Threshold) -> Int {
  (threshold * total_weight(terms)).ceil_div(100)
}

pub fn total_weight(terms: [Term]) -> Int {
  claim result == weight_of(terms) and terms.size <= result <= max_weight * terms.size

  terms.sum(term => Int(term.weight))
}

// Makes a first guess, which uses no word of the span or the name twice. Better spellings go first,
// and a join or a split is an exact one. Given a choice, a word takes the next term after its left
// neighbor's.
fn pair_up(terms: [Term], hits: [Hit]) -> List<Hit> {
  proved require are_hits_for(terms, hits)
  claim is_pairing(result, hits)

  // A hit is only left out for one that's spelled at least as well, and has one of its words.
  claim every hit in hits {
    any pair in result { displaces(pair, hit) }
  }

  hits_by_word = hits.chunks_by(hit => hit.position)
  proof split_by_word(hits)
  prove are_choices(hits_by_word, terms.size)
  var pairs = List<Hit?>.filled(hits_by_word.size, none), is_taken = List.filled(terms.size, false)
  for typos in 0..max_typos + 1 {
    invariant is_taken.size == terms.size and are_slots(pairs, hits_by_word, is_taken, typos)
    invariant every choices in hits_by_word { are_settled(choices, pairs, typos - 1) }

    var previous = -1, reached = 0
    for at, choices in hits_by_word {
      invariant is_taken.size == terms.size and are_slots(pairs, hits_by_word, is_taken, typos)
      invariant has_reached(pairs, at, reached)
      invariant if typos == 0 {
        every word in at..pairs.size { pairs[word] is none }
      }

      invariant every word, each in hits_by_word {
        are_settled(each, pairs, if word < at { typos } else { typos - 1 })
      }

      if pairs[at] is none and choices[0].position >= reached {
        fill_slot(edit pairs, edit is_taken, hits_by_word, at, typos, previous)
      } else {
        prove are_settled(choices, pairs, typos) by {
          is_covered(pairs, hits_by_word, is_taken, at, reached, typos)
        }
      }

      pair = pairs[at] else continue
      (previous, reached) = (pair.term, pair.end())
    }
  }

  proof keep_their_order(pairs)
  pairs.filter_map(pair => pair)
}

// Gives one word of the text a hit with this many typos, if it has one whose terms are free.
fn fill_slot(
  edit slots: [Hit?],
  edit is_taken: [Bool],
  hits_by_word: [[Hit]],
  at: Size,
  typos: Int,
  previous: Int,
) {
  proved require are_choices(hits_by_word, is_taken.size)
  proved require are_slots(slots, hits_by_word, is_taken, typos)
  proved require at < slots.size and slots[at] is none and has_room(slots, hits_by_word, at, typos)
  proved require are_settled(hits_by_word[at], slots, typos - 1)
  claim is_taken.size == old is_taken.size and slots.size == old slots.size
  claim every word, slot in old slots { word == at or slots[word] == slot }
  claim are_slots(slots, hits_by_word, is_taken, typos)
  claim are_settled(hits_by_word[at], slots, typos)

  free = hits_by_word[at].filter(hit => hit.typos == typos and is_free(hit, is_taken))
  pair = (free.first_where(hit => hit.term > previous) else free.first()) else return
  proof finds_room(slots, hits_by_word, is_taken, at, pair)
  slots[at] = pair
  mark(edit is_taken, pair)
}

spec fn displaces(pair: Hit, hit: Hit) -> Bool {
  (pair.position <= hit.position < pair.end() or pair.shares_a_term(hit))
    and pair.typos <= hit.typos
}

fn is_free(hit: Hit, is_taken: [Bool]) -> Bool {
  proved require hit.terms_end() <= is_taken.size
  claim result == every term in hit.term..hit.terms_end() { not is_taken[term] }

  not is_taken[hit.term..hit.terms_end()].has(true)
}

fn mark(edit is_taken: [Bool], hit: Hit) {
  proved require hit.terms_end() <= is_taken.size
  claim is_taken.size == old is_taken.size
  claim every term, was_taken in old is_taken {
    is_taken[term] == (was_taken or hit.has_term(term))
  }

  for term in hit.term..hit.terms_end() { is_taken[term] = true }
}

fn count_text_words(pairs: [Hit]) -> Int {
  claim result == pairs.sum(pair => pair.text_words) and pairs.size <= result <= 3 * pairs.size

  pairs.sum(pair => pair.text_words)
}

fn count_gaps(pairs: [Hit]) -> Int {
  claim result == gaps_in(pairs) and 0 <= result <= 2 * pairs.size

  pairs.sum(pair => pair.gaps())
}

// Points go by the text's words.
fn count_points(terms: [Term], pairs: [Hit]) -> Int {
  proved require every pair in pairs { is_hit_for(terms, pair) }
  claim result == points_of(terms, pairs) + 1 and pairs.size <= result <= 6 * pairs.size

  pairs.sum(pair => {
    is_common = terms[pair.term..pair.terms_end()].all(term => term.is_common)
    if is_common { pair.text_words } else { 2 * pair.text_words }
  })
}

// Counts the places where the text goes back to an earlier word of the name.
fn count_swaps(pairs: [Hit]) -> Int {
  claim result == swaps_in(pairs)

  var swaps = 0
  for at in 1..pairs.size {
    invariant swaps == swaps_in(pairs[..min(at, pairs.size)])

    swaps += Int(pairs[at].term < pairs[at - 1].term)
  }

  swaps
}

// Returns the weight that was found, in hundredths. Each typo spoils two letters' worth of its
// word, so it matters less in a long one.
fn total_share(terms: [Term], pairs: [Hit]) -> Int {
  proved require is_pairing_for(terms, pairs)
  claim result == pairs.sum(pair => share_of(terms, pair))
  claim 0 <= result <= 100 * max_weight * terms.size

  var found = 0
  for at, pair in pairs {
    invariant found == pairs[..at].sum(each => share_of(terms, each))
      and 0 <= found <= 100 * max_weight * terms.size

    proof cover_at_most_all(terms, pairs[..at + 1])
    proof share_is_at_most_all(terms, pair)
    letters = terms[pair.term].letters
    weight = total_weight(terms[pair.term..pair.terms_end()])
    found += weight * (100 * (letters - 2 * pair.typos) / letters)
  }

  found
}
