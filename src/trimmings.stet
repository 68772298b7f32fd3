// Scores the spans of one window against one name.
//
// A trimming is a span of the window that starts and ends with one of the name's words. Each is
// scored, unless the best that it could get is too little for the threshold or the goal.

part proofs/trimmings

import ./figures { Figure }
import ./gaps
import ./goals { Goal }
import ./index { Index }
import ./matches { Match, TextWord, are_all_hits, spellings_of }
import ./passages { Word, have_tokens_in_order, span_of_words }
import ./scoring {
  Alignment, Evidence, Hit, Supply, Term, Threshold, are_hits_for, first_of, last_of,
}

// Scores each way to trim the window that keeps the anchor, unless it could only be outdone. The
// best of them isn't enough, since a shorter one may leave room for a neighbor. This isn't `pub`,
// since the prover would then have to allow for goals that an importer makes.
internal fn align_around(
  goal: any Goal,
  words: [Word],
  terms: [Term],
  hits: [Hit],
  evidence: Evidence,
  anchor: Size,
  reach: Int,
  threshold: Threshold,
) -> List<Alignment> {
  proved require are_hits_for(terms, hits) and evidence.is_for(terms)
  proved require have_tokens_in_order(words) and every hit in hits { hit.end() <= words.size }
  claim every alignment in result {
    is_trimming(terms, hits, evidence, alignment, threshold)
      and first_of(alignment.pairs) <= anchor <= last_of(alignment.pairs)
  }

  claim every alignment: Alignment {
    if is_trimming(terms, hits, evidence, alignment, threshold)
        and is_needed(goal, words, alignment, anchor, reach) {
      result.has(alignment)
    }
  }

  whole = scoring.total_weight(terms)
  places = places_of(terms, hits)
  prove every alignment: Alignment {
    if is_trimming(terms, hits, evidence, alignment, threshold) {
      any place in places { place.position == first_of(alignment.pairs) }
    }
  }

  var alignments = List<Alignment>()
  for at, first in places {
    invariant every alignment: Alignment {
      if is_trimming(terms, hits, evidence, alignment, threshold)
          and is_needed(goal, words, alignment, anchor, reach)
          and is_short_of(places, at, first_of(alignment.pairs)) {
        alignments.has(alignment)
      }
    }

    if first.position > anchor { break }
    spec before = alignments
    var weight = 0, pieces = 0
    for next in at..places.size {
      invariant weight == places[at..next].sum(place => place.weight)
        and 0 <= weight <= scoring.max_hit_weight * next
      invariant pieces == places[at..next].sum(place => place.pieces) and 0 <= pieces <= 2 * next
      invariant every alignment in alignments {
        is_trimming(terms, hits, evidence, alignment, threshold)
          and first_of(alignment.pairs) <= anchor <= last_of(alignment.pairs)
      }

      invariant every alignment in before { alignments.has(alignment) }
      invariant every alignment: Alignment {
        if is_trimming(terms, hits, evidence, alignment, threshold)
            and is_needed(goal, words, alignment, anchor, reach)
            and first_of(alignment.pairs) == first.position
            and is_short_of(places, next, last_of(alignment.pairs)) {
          alignments.has(alignment)
        }
      }

      last = places[next]
      proof trim_between(terms, hits, evidence, places, at, next, threshold)
      if last.position - first.position >= reach { break }
      weight += last.weight
      pieces += last.pieces
      own = hits[first.from..last.to]
      supply = Supply { pairs: min(next - at + 1, terms.size), weight, pieces }
      if can_skip(goal, words, terms, own, supply, whole, threshold) { continue }

      // A split's pieces may go on past the last place, as far as the next one.
      furthest = last.position + gaps.max_words
      limit = min(furthest, places.get(next + 1)?.position else furthest)
      alignments.append(
        align_up_to(terms, own, evidence, max(last.position, anchor), limit, threshold)
      )
    }
  }

  alignments
}

// Says that no pairing of these hits is worth scoring, if it starts with the first and reaches the
// last. `whole` is the name's weight. Each test is closer than the one before it, and costs more.
inline fn can_skip(
  goal: any Goal,
  words: [Word],
  terms: [Term],
  hits: [Hit],
  supply: Supply,
  whole: Int,
  threshold: Threshold,
) -> Bool {
  proved require are_hits_for(terms, hits) and hits.size > 0 and whole == scoring.weight_of(terms)
  proved require have_tokens_in_order(words) and every hit in hits { hit.end() <= words.size }
  claim every alignment: Alignment {
    if result and is_supplied(alignment, terms, hits, supply, threshold) {
      has_no_use_for(goal, words, alignment)
    }
  }

  // Most spans have too little of the name, or can be skipped by their places alone. Only narrowing
  // the supply takes a pass over the hits.
  100 * min(supply.weight, whole) < threshold * whole
    or falls_short(goal, words, terms, hits, supply, whole, threshold)
    or falls_short(goal, words, terms, hits, supply.narrowed_to(terms, hits), whole, threshold)
}

// Says that the supply's ceiling is too low for the threshold, or for the goal.
inline fn falls_short(
  goal: any Goal,
  words: [Word],
  terms: [Term],
  hits: [Hit],
  supply: Supply,
  whole: Int,
  threshold: Threshold,
) -> Bool {
  proved require are_hits_for(terms, hits) and hits.size > 0 and whole == scoring.weight_of(terms)
  proved require have_tokens_in_order(words) and every hit in hits { hit.end() <= words.size }
  claim every alignment: Alignment {
    if result and is_supplied(alignment, terms, hits, supply, threshold) {
      has_no_use_for(goal, words, alignment)
    }
  } by {
    supply.limits(terms, alignment, hits[hits.size - 1].position - hits[0].position + 1, threshold)
  }

  (first, last) = (hits[0].position, hits[hits.size - 1].position)
  most = supply.ceiling(whole, last - first + 1)
  most.similarity < threshold or goal.rules_out(span_of_words(words, first, last, most.score))
}

// Scores each span that starts with the first hit, and whose last word is from `from` up to `to`.
fn align_up_to(
  terms: [Term],
  hits: [Hit],
  evidence: Evidence,
  from: Size,
  to: Int,
  threshold: Threshold,
) -> List<Alignment> {
  proved require are_hits_for(terms, hits) and evidence.is_for(terms)
  claim every alignment in result {
    is_trimming(terms, hits, evidence, alignment, threshold)
      and first_of(alignment.pairs) == first_of(hits)
      and from <= last_of(alignment.pairs) < to
  }

  claim every alignment: Alignment {
    if is_trimming(terms, hits, evidence, alignment, threshold)
        and first_of(alignment.pairs) == first_of(hits)
        and from <= last_of(alignment.pairs) < to {
      result.has(alignment)
    }
  }

  var alignments = List<Alignment>()
  for last in from..to {
    if align_ending(terms, hits, evidence, last, threshold) is some(alignment) {
      alignments.push(alignment)
    }
  }

  alignments
}

fn align_ending(
  terms: [Term],
  hits: [Hit],
  evidence: Evidence,
  last: Int,
  threshold: Threshold,
) -> Alignment? {
  proved require are_hits_for(terms, hits) and evidence.is_for(terms)
  claim if result is some(alignment) {
    is_trimming(terms, hits, evidence, alignment, threshold)
      and first_of(alignment.pairs) == first_of(hits)
      and last_of(alignment.pairs) == last
  }

  claim every alignment: Alignment {
    if is_trimming(terms, hits, evidence, alignment, threshold)
        and first_of(alignment.pairs) == first_of(hits)
        and last_of(alignment.pairs) == last {
      result == some(alignment)
    }
  }

  prove every alignment: Alignment {
    if is_trimming(terms, hits, evidence, alignment, threshold) {
      any hit in hits { hit.end() - 1 == last_of(alignment.pairs) }
    }
  }

  if not hits.any(hit => hit.end() - 1 == last) { return none }
  inside = hits.filter(hit => hit.end() - 1 <= last)
  proof trim_to(terms, hits, evidence, inside, last, threshold)

  // The first word's hits may all be splits that go on too far.
  if inside[0].position > hits[0].position { return none }
  scoring.align(terms, inside, evidence, threshold)
}

// One word of the text. `hits[from..to]` start there, and the heaviest of them has `weight`.
// The longest goes on for `pieces` more words.
data Place { position: Size, from: Size, to: Size, weight: Int, pieces: Int }
  where 0 <= weight <= scoring.max_hit_weight and 0 <= pieces < gaps.max_words

fn places_of(terms: [Term], hits: [Hit]) -> List<Place> {
  proved require are_hits_for(terms, hits)
  claim are_places(result, terms, hits)

  var places = List<Place>()
  places.reserve(hits.size)
  for at, hit in hits {
    // Hits are in order, so only the last place can grow.
    invariant are_places(places, terms, hits[..at])

    weight = scoring.total_weight(terms[hit.term..hit.terms_end()])
    pieces = Int(hit.text_words) - 1
    if edit places.last() is some(place) and place.position == hit.position {
      place = Place {
        ..place,
        to: at + 1,
        weight: max(place.weight, weight),
        pieces: max(place.pieces, pieces),
      }
    } else {
      places.push(Place { position: hit.position, from: at, to: at + 1, weight, pieces })
    }
  }

  places
}
