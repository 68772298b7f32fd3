// Decides whether a span needs a search for a better pairing than the first guess, and what that
// search has to keep track of. Every shortcut past the search is here.
//
// Those for exact hits rest on one fact. An exact hit pairs a word with a copy of itself, and any
// copy in the text would do for any copy in the name. The guess pairs copies until one side runs
// out. So another choice among exact hits may use other copies of a word, but never more of them.

part of scoring

// The work doubles with each of a name's words that's in doubt.
const max_terms_in_doubt = 6

// Joins and splits make for longer spans, and for many more pairings of the same words.
const max_hits_in_doubt = 36

// The search chooses among the hits of these terms, and its choices may avoid these clashes.
data Doubt { terms: List<Size>, clashes: List<Clash> }

// Returns none if no other pairing could be the span's best, or if there are too many to try.
fn doubt_about(
  guess: [Hit],
  is_contradicted: Bool,
  terms: [Term],
  hits: [Hit],
  evidence: Evidence,
) -> Doubt? {
  proved require are_hits_for(terms, hits) and is_a_guess(guess, hits) and evidence.is_for(terms)
  claim if result is some(doubt) { has_every_overlap(doubt.terms, hits) }

  if guess.size == hits.size and not has_gaps(hits) { return none }
  if not is_contradicted and is_flawless(guess, hits) { return none }

  in_doubt = terms_in_doubt(terms, hits)
  if not 0 < in_doubt.size <= max_terms_in_doubt { return none }
  doubtful = hits.filter(hit => in_doubt.has(hit.term))
  if has_gaps(hits) and doubtful.size > max_hits_in_doubt { return none }
  if is_contradicted and evidence.contradicts_all(terms, hits, guess, doubtful) { return none }

  Doubt { terms: in_doubt, clashes: evidence.avoidable_clashes(doubtful) }
}

// It has no typo, and isn't a join or a split.
pub fn Hit.is_exact(self) -> Bool { @typos == 0 and @gaps() == 0 }

fn are_exact(hits: [Hit]) -> Bool { hits.all(hit => hit.is_exact()) }

// No other pairing has more pairs or fewer swaps. If the guess leaves out an end of the span, a
// shorter span has the same pairs and a higher score. So another only matters if the guess is
// contradicted.
fn is_flawless(guess: [Hit], hits: [Hit]) -> Bool { are_exact(hits) and count_swaps(guess) == 0 }

// Says that the text contradicts every pairing of the span, because it contradicts the guess by two
// figures that no choice among the doubtful hits gets rid of.
fn Evidence.contradicts_all(
  self,
  terms: [Term],
  hits: [Hit],
  guess: [Hit],
  doubtful: [Hit],
) -> Bool {
  proved require @is_for(terms) and are_hits_for(terms, hits) and is_a_guess(guess, hits)
  proved require are_the_doubtful(doubtful, hits)

  // The lemma `copies_are_alike` shows that every span's evidence treats copies alike.
  claim every pairs: List<Hit> {
    if result
        and @treats_copies_alike(hits)
        and is_pairing(pairs, hits)
        and reach_both_ends(pairs, hits) {
      @is_against(terms, pairs)
    }
  }

  if guess.is_empty() or not are_exact(doubtful) { return false }

  // A figure that's near the guess is near any other pairing, which lacks at least as many words.
  (from, to) = (guess[0].position - terms.size, end_of(guess) + terms.size)
  near = figures.between(@in_text, from - figures.max_words, to)
  in_text = near.filter(figure => not is_avoidable_in_text(figure, doubtful))
  in_name = @in_name.filter(own => not is_avoidable_in_name(own, doubtful))
  lasting = Evidence { in_text, in_name }
  proof lasts(lasting, self, terms, hits, guess, doubtful)
  lasting.contradicts(terms, guess)
}

// Says whether a choice among exact hits might use a figure that the guess doesn't, and leave no
// copy of it. It can't if no hit has a word of the figure. Nor can it if the figure is one word: to
// use that copy it has to give up another, which clashes as much. But the word that it gives up for
// part of a longer figure needn't be in any figure.
fn is_avoidable_in_text(figure: Figure, exact: [Hit]) -> Bool {
  figure.end > figure.position + 1 and exact.any(hit => hit.overlaps(figure.position, figure.end))
}

// The same goes for a figure of the name that the guess lacks.
fn is_avoidable_in_name(own: Figure, exact: [Hit]) -> Bool {
  own.end > own.position + 1 and exact.any(hit => hit.has_a_term_in(own.position, own.end))
}

// Returns the clashes that a pairing could avoid by its choice among the doubtful hits, while it
// uses the same words of the name. Any other is in all such pairings, or in none.
fn Evidence.avoidable_clashes(self, doubtful: [Hit]) -> List<Clash> {
  proved require figures.are_in_order(@in_text)

  if doubtful.is_empty() or @in_name.is_empty() { return [] }

  are_copies = are_exact(doubtful)
  (from, to) = (doubtful[0].position, doubtful[doubtful.size - 1].position + gaps.max_words)
  var clashes = List<Clash>()
  for figure in figures.between(@in_text, from - figures.max_words, to) {
    Figure { position, end, .. } = figure
    is_avoidable = if are_copies {
      is_avoidable_in_text(figure, doubtful)
    } else {
      doubtful.any(hit => hit.overlaps(position, end))
    }

    if not is_avoidable { continue }
    for own in @in_name {
      if figure.clashes_with(own) {
        clashes.push(Clash { position, end, term: own.position, terms_end: own.end })
      }
    }
  }

  clashes
}

// Wherever two hits share a word of the name or the text, both their terms are in doubt.
spec fn has_every_overlap(in_doubt: [Size], hits: [Hit]) -> Bool {
  every later in 0..hits.size {
    every earlier in 0..later {
      can_follow(hits[earlier], hits[later])
        or (in_doubt.has(hits[earlier].term) and in_doubt.has(hits[later].term))
    }
  }
}

// Returns the terms of each hit that shares a word of the name or the text with another. A join of
// three may cost more than it adds, so its first term is in doubt in any case.
fn terms_in_doubt(terms: [Term], hits: [Hit]) -> List<Size> {
  proved require are_hits_for(terms, hits)
  claim has_every_overlap(result, hits)

  is_shared = shared_terms(terms, hits)
  var in_doubt = Set<Size>(), reached = 0
  for at, hit in hits {
    invariant every done in 0..at { hits[done].end() <= reached }
    invariant every later in 0..at {
      every earlier in 0..later {
        can_follow(hits[earlier], hits[later]) or in_doubt.has(hits[later].term)
      }
    }

    invariant every earlier in 0..at {
      every later in earlier + 1..hits.size {
        can_follow(hits[earlier], hits[later]) or in_doubt.has(hits[earlier].term)
      }
    }

    overlaps =
      hit.position < reached or (hits.get(at + 1) is some(next) and next.position < hit.end())
    if overlaps or not is_free(hit, is_shared) {
      for term in hit.term..hit.terms_end() { in_doubt.add(term) }
    } else if hit.name_words == 3 {
      in_doubt.add(hit.term)
    }

    reached = max(reached, hit.end())
  }

  in_doubt.keys()
}

// Says which terms are in more than one hit.
fn shared_terms(terms: [Term], hits: [Hit]) -> List<Bool> {
  proved require are_hits_for(terms, hits)
  claim result.size == terms.size and are_marked(result, hits)

  var is_seen = List.filled(terms.size, false), is_shared = List.filled(terms.size, false)
  for at, hit in hits {
    invariant every term, seen in is_seen {
      every done in 0..at { seen or not hits[done].has_term(term) }
    }

    for term in hit.term..hit.terms_end() {
      if is_seen[term] { is_shared[term] = true }
    }

    mark(edit is_seen, hit)
  }

  is_shared
}
