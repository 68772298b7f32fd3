// Looks for better pairings than the first guess, where words repeat, are spelled alike or
// could be joined or split.
//
// It reads the span a word at a time. Pairings that have used the same words of the name, end with
// the same one, have the same points and have passed over the same clashes, have the same future,
// so only the best of them is carried on.

part of scoring

// All that decides how a pairing can go on, and whether it can become a mention.
data Progress {
  used: List<Bool>,
  last_term: Size?,
  is_distinctive: Bool,
  points: Int,
  next_position: Int,  // A split may already have the words before this.
  disputes: List<Dispute>,
}

// The text's figure from `position` up to `end` clashes with the name's from `term` up to
// `terms_end`.
data Clash { position: Size, end: Size, term: Size, terms_end: Size }

// A figure that wasn't used clashes with the name's from `term` up to `terms_end`, which is missing
// so far. A pair that starts before `open_until` would still use it.
data Dispute { term: Size, terms_end: Size, open_until: Int }

Dispute is Ordered

data Kept { pairs: List<Hit>, merit: i128 }

// Returns the pairings that could be the span's best.
fn other_pairings(terms: [Term], hits: [Hit], doubt: Doubt) -> List<List<Hit>> {
  proved require are_hits_for(terms, hits) and has_every_overlap(doubt.terms, hits)
  claim every pairs in result { is_pairing(pairs, hits) }

  hits_by_word = hits.chunks_by(hit => hit.position)
  proof split_by_word(hits)
  var pairings: List<List<Hit>> = [[]]
  for at, choices in hits_by_word {
    invariant every pairs in pairings {
      is_pairing(pairs, hits) and every pair in pairs {
        every later in at..hits_by_word.size { pair.position < hits_by_word[later][0].position }
      }
    }

    if doubt.terms.has(choices[0].term) {
      var longer = extended(pairings, choices)
      position = choices[0].position
      if 0 < at < hits_by_word.size - 1 {
        longer.extend(pairings)
      } else {
        longer.append(pairings.filter(pairs => end_of(pairs) > position))
      }

      pairings = best_of_each(terms, longer, doubt, position)
    } else {
      // A pair adds more than its swap and gaps could cost, so a word with no rival is never left
      // out.
      for edit pairs in pairings { pairs.push(choices[0]) }
    }
  }

  pairings
}

fn end_of(pairs: [Hit]) -> Int { pairs.last()?.end() else 0 }

// Returns each way to add one of the choices to one of the pairings.
fn extended(pairings: [List<Hit>], choices: [Hit]) -> List<List<Hit>> {
  claim every longer in result {
    any pairs in pairings {
      any hit in choices {
        longer == pairs + [hit] and every pair in pairs { can_follow(pair, hit) }
      }
    }
  }

  var all = List<List<Hit>>()
  for pairs in pairings {
    for hit in choices {
      if pairs.all(pair => pair.end() <= hit.position and not pair.shares_a_term(hit)) {
        all.push(pairs + [hit])
      }
    }
  }

  all
}

// Of the pairings that have made the same progress, keeps the one that's most similar so far.
fn best_of_each(
  terms: [Term],
  pairings: [List<Hit>],
  doubt: Doubt,
  position: Size,
) -> List<List<Hit>> {
  proved require every pairs in pairings { is_pairing_for(terms, pairs) }
  claim every pairs in result { pairings.has(pairs) }

  var best = Map<Progress, Kept>()
  for pairs in pairings {
    progress = Progress {
      used: doubt.terms.map(term => pairs.any(pair => pair.has_term(term))),
      last_term: pairs.last()?.term,
      is_distinctive: pairs.any(pair => pair.is_distinctive),
      points: count_points(terms, pairs),
      next_position: max(end_of(pairs), position + 1),
      disputes: disputes_of(pairs, doubt.clashes, position),
    }

    merit = merit_of(terms, pairs)
    if best.get(progress) is some(kept) and kept.merit >= merit { continue }
    best[progress] = Kept { pairs, merit }
  }

  best.map((_, kept) => kept.pairs)
}

// Returns those of the words up to and including `position`, in order and once each.
fn disputes_of(pairs: [Hit], clashes: [Clash], position: Size) -> List<Dispute> {
  var disputes = List<Dispute>()
  for clash in clashes {
    if clash.position > position { break }
    Clash { term, terms_end, .. } = clash
    is_avoided = pairs.any(pair => {
      pair.overlaps(clash.position, clash.end) or pair.has_a_term_in(term, terms_end)
    })

    if is_avoided { continue }
    disputes.push(Dispute { term, terms_end, open_until: max(clash.end, position + 1) })
  }

  disputes.sort()
  disputes.dedup()
  disputes
}

// This is the similarity before it's divided and rounded, plus the cost of the whole span's words
// if they were all extra.
fn merit_of(terms: [Term], pairs: [Hit]) -> i128 {
  proved require is_pairing_for(terms, pairs)

  costs = swap_cost * count_swaps(pairs)
    + gap_cost * count_gaps(pairs)
    - extra_word_cost * count_text_words(pairs)
  i128(total_share(terms, pairs)) - i128(total_weight(terms)) * costs
}
