// Looks for better pairings than the first guess, where words repeat or are spelled alike.
//
// It reads the span a word at a time. Pairings that have used the same words of the name, and end
// with the same one, have the same future, so only the best of them is carried on.

part of scoring

// The work doubles with each of a name's words that's in doubt.
const max_terms_in_doubt = 6

// All that decides how a pairing can go on, and whether it can become a mention.
data Progress { used: List<Bool>, last_term: Size?, is_distinctive: Bool }

// Returns the pairings that could be the span's best. There are none if no word is in doubt, or if
// too many are.
fn other_pairings(terms: [Term], hits: [Hit]) -> List<List<Hit>> {
  proved require are_hits_for(terms, hits)
  claim every pairs in result { is_pairing(pairs, hits) }

  in_doubt = terms_in_doubt(terms, hits)
  if not 0 < in_doubt.size <= max_terms_in_doubt { return [] }

  hits_by_word = hits.chunks_by(hit => hit.position)
  proof split_by_word(hits)
  var pairings: List<List<Hit>> = [[]]
  for at, choices in hits_by_word {
    invariant every pairs in pairings {
      is_pairing(pairs, hits) and every pair in pairs {
        every later in at..hits_by_word.size { pair.position < hits_by_word[later][0].position }
      }
    }

    if in_doubt.has(choices[0].term) {
      var longer = extended(pairings, choices)
      if 0 < at < hits_by_word.size - 1 { longer.extend(pairings) }
      pairings = best_of_each(terms, longer, in_doubt)
    } else {
      // A pair adds more than its swap could cost, so a word with no rival is never left out.
      for edit pairs in pairings { pairs.push(choices[0]) }
    }
  }

  pairings
}

// Returns the terms that two words could be, or whose word could be another term.
fn terms_in_doubt(terms: [Term], hits: [Hit]) -> List<Size> {
  proved require are_hits_for(terms, hits)
  claim every later in 0..hits.size {
    every earlier in 0..later {
      if hits[earlier].term == hits[later].term { result.has(hits[later].term) }
    }
  }

  var is_seen = List.filled(terms.size, false), in_doubt = Set<Size>()
  for at, hit in hits {
    invariant is_seen.size == terms.size and every done in hits[..at] { is_seen[done.term] }

    if is_seen[hit.term] { in_doubt.add(hit.term) }
    if at > 0 and hits[at - 1].position == hit.position {
      in_doubt.extend([hits[at - 1].term, hit.term])
    }

    is_seen[hit.term] = true
  }

  in_doubt.keys()
}

// Returns each way to add one of the choices to one of the pairings.
fn extended(pairings: [List<Hit>], choices: [Hit]) -> List<List<Hit>> {
  claim every longer in result {
    any pairs in pairings {
      any hit in choices {
        longer == pairs + [hit] and every pair in pairs { pair.term != hit.term }
      }
    }
  }

  var all = List<List<Hit>>()
  for pairs in pairings {
    for hit in choices {
      if pairs.all(pair => pair.term != hit.term) { all.push(pairs + [hit]) }
    }
  }

  all
}

// Of the pairings that have made the same progress, keeps the one that's most similar so far.
fn best_of_each(terms: [Term], pairings: [List<Hit>], in_doubt: [Size]) -> List<List<Hit>> {
  proved require every pairs in pairings {
    every pair in pairs {
      pair.term < terms.size and 2 * pair.typos <= terms[pair.term].letters
    }
  }

  claim every pairs in result { pairings.has(pairs) }

  var best = Map<Progress, List<Hit>>()
  for pairs in pairings {
    invariant every _, kept in best { pairings.has(kept) }

    progress = Progress {
      used: in_doubt.map(term => pairs.any(pair => pair.term == term)),
      last_term: pairs.last()?.term,
      is_distinctive: pairs.any(pair => pair.is_distinctive),
    }

    if best.get(progress) is some(kept) and merit(terms, kept) >= merit(terms, pairs) { continue }
    best[progress] = pairs
  }

  best.values()
}

// This is the similarity before it's divided and rounded, without the extra words.
fn merit(terms: [Term], pairs: [Hit]) -> i128 {
  proved require every pair in pairs {
    pair.term < terms.size and 2 * pair.typos <= terms[pair.term].letters
  }

  i128(total_share(terms, pairs)) - i128(total_weight(terms)) * swap_cost * count_swaps(pairs)
}
