// Says how well a span could match at best, which is much quicker than pairing its words.

part of scoring

// Limits a pairing to this many pairs, with this much of the name's weight. Its splits may have
// `pieces` more words of the text. The pairs have to fit in a list, and each adds at most two
// pieces.
pub data Supply { pairs: Int, weight: Int, pieces: Int }
  where 0 <= pairs <= Size.max_items() and 0 <= weight and 0 <= pieces <= 2 * Size.max_items()

pub data Ceiling { similarity: Int, score: Int }

pub spec fn Supply.allows(self, terms: [Term], pairs: [Hit]) -> Bool {
  pairs.size <= @pairs
    and paired_weight(terms, pairs) <= @weight
    and pairs.sum(pair => pair.text_words) <= pairs.size + @pieces
}

// Returns the most that a span of at least `length` words can get. `whole` is the name's weight.
pub fn Supply.ceiling(self, whole: Int, length: Size) -> Ceiling {
  proved require 0 < whole <= max_name_weight

  text_words = @pairs + @pieces
  extra_words = max(length - text_words, 0)
  similarity = max(100 * min(@weight, whole) / whole - extra_words * extra_word_cost, 0)
  Ceiling { similarity, score: similarity * (2 * text_words - 1) }
}

// No two pairs start with the same term, so a word that the hits repeat only counts once.
pub fn Supply.narrowed_to(self, terms: [Term], hits: [Hit]) -> Supply {
  proved require are_hits_for(terms, hits)
  claim every pairs: List<Hit> {
    if is_pairing(pairs, hits) and @allows(terms, pairs) { result.allows(terms, pairs) }
  }

  var heaviest = List<Int>.filled(terms.size, 0)
  for hit in hits {
    heaviest[hit.term] = max(heaviest[hit.term], total_weight(terms[hit.term..hit.terms_end()]))
  }

  prove every pairs: List<Hit> {
    if is_pairing(pairs, hits) { are_within(heaviest, terms, pairs) }
  } by {
    start_apart(heaviest, terms, pairs)
  }

  pairs = min(@pairs, heaviest.count(weight => weight > 0))
  Supply { ..self, pairs, weight: min(@weight, heaviest.sum()) }
}
