// Shows that the trimmings of a window are its matches, and that none that's needed is skipped.

part of trimmings

// Scoring some of the window's words in a row gives this alignment.
pub spec fn is_trimming(
  terms: [Term],
  hits: [Hit],
  evidence: Evidence,
  alignment: Alignment,
  threshold: Threshold,
) -> Bool {
  opaque

  any part: List<Hit> {
    is_trimming_by(terms, hits, evidence, alignment, threshold, part)
  }
}

spec fn is_trimming_by(
  terms: [Term],
  hits: [Hit],
  evidence: Evidence,
  alignment: Alignment,
  threshold: Threshold,
  part: [Hit],
) -> Bool {
  part.size <= Size.max_items()
    and terms.size <= Size.max_items()
    and is_part(part, hits, first_of(alignment.pairs), last_of(alignment.pairs))
    and are_hits_for(terms, part)
    and evidence.is_for(terms)
    and scoring.align(terms, part, evidence, threshold) == some(alignment)
}

spec fn is_part(part: [Hit], hits: [Hit], first: Int, last: Int) -> Bool {
  every hit: Hit {
    part.has(hit) == (hits.has(hit) and first <= hit.position and hit.end() - 1 <= last)
  }
}

pub proof fn trimming_is_match(
  index: Index,
  text: [TextWord],
  found: Match,
  hits: [Hit],
  all: List<Figure>,
  from: Int,
  to: Int,
  threshold: Threshold,
) {
  require found.name < index.names.size

  spec evidence = index.evidence(found.name, all)

  require figures.are_found(all, index.shapes, spellings_of(text))
  require are_all_hits(index, text, found.name, hits, from, to)
  require is_trimming(index.names[found.name].terms, hits, evidence, found.alignment, threshold)

  claim found.is_in(index, text, threshold)

  prove every part: List<Hit> {
    if is_trimming_by(
      index.names[found.name].terms,
      hits,
      evidence,
      found.alignment,
      threshold,
      part,
    ) {
      found.is_in_by(index, text, threshold, part, all)
    }
  } by {
    prove from <= found.first() and found.last() < to
  }
}

pub proof fn match_is_trimming(
  index: Index,
  text: [TextWord],
  found: Match,
  hits: [Hit],
  all: List<Figure>,
  from: Int,
  to: Int,
  threshold: Threshold,
) {
  require found.name < index.names.size

  spec evidence = index.evidence(found.name, all)

  require figures.are_found(all, index.shapes, spellings_of(text))
  require are_all_hits(index, text, found.name, hits, from, to)
  require found.is_in(index, text, threshold) and from <= found.first() and found.last() < to

  claim is_trimming(index.names[found.name].terms, hits, evidence, found.alignment, threshold)

  prove every other: List<Figure> {
    if figures.are_found(other, index.shapes, spellings_of(text)) { other == all }
  } by {
    figures.are_found_one_way(other, all, index.shapes, spellings_of(text))
  }
}

spec fn are_places(places: [Place], terms: [Term], hits: [Hit]) -> Bool {
  (every place in places {
    place.from < place.to <= hits.size and every at, hit in hits {
      (at < place.from) == (hit.position < place.position)
        and (at < place.to) == (hit.position <= place.position)
    }
  })
    and (every hit in hits { has_place(places, terms, hit) })
    and are_in_order(places)
}

spec fn has_place(places: [Place], terms: [Term], hit: Hit) -> Bool {
  any place in places {
    place.position == hit.position
      and place.weight >= scoring.weight_of(scoring.terms_of(terms, hit))
      and place.pieces >= hit.text_words - 1
  }
}

spec fn are_in_order(places: [Place]) -> Bool {
  every later in 0..places.size {
    every earlier in 0..later { places[earlier].position < places[later].position }
  }
}

spec fn can_supply(places: [Place], terms: [Term], pairs: [Hit]) -> Bool {
  pairs.size <= places.size
    and scoring.paired_weight(terms, pairs) <= places.sum(place => place.weight)
    and pairs.sum(pair => pair.text_words) <= pairs.size + places.sum(place => place.pieces)
}

proof fn weigh_the_places(places: [Place], terms: [Term], pairs: [Hit]) {
  require are_in_order(places), scoring.is_pairing(pairs, pairs)
  require every pair in pairs { has_place(places, terms, pair) }
  claim can_supply(places, terms, pairs)
  decreases places.size

  if pairs.size > 0 {
    is_used = pairs[pairs.size - 1].position == places[places.size - 1].position
    weigh_the_places(places[..places.size - 1], terms, pairs[..pairs.size - Int(is_used)])
  }
}

pub spec fn is_around(alignment: Alignment, anchor: Int, reach: Int) -> Bool {
  first_of(alignment.pairs) <= anchor <= last_of(alignment.pairs)
    and last_of(alignment.pairs) - first_of(alignment.pairs) < reach
}

spec fn has_no_use_for(goal: any Goal, words: [Word], alignment: Alignment) -> Bool {
  opaque

  (first, last) = (first_of(alignment.pairs), last_of(alignment.pairs))
  have_tokens_in_order(words)
    and 0 <= first <= last < words.size <= Size.max_items()
    and every found: Match {
      goal.accounts_for(span_of_words(words, first, last, alignment.score), found)
    }
}

pub spec fn is_needed(
  goal: any Goal,
  words: [Word],
  alignment: Alignment,
  anchor: Int,
  reach: Int,
) -> Bool {
  is_around(alignment, anchor, reach) and not has_no_use_for(goal, words, alignment)
}

// It's a mention within the supply, which starts with the first of the hits and reaches the last.
spec fn is_supplied(
  alignment: Alignment,
  terms: [Term],
  hits: [Hit],
  supply: Supply,
  threshold: Threshold,
) -> Bool {
  pairs = alignment.pairs
  hits.size > 0
    and scoring.is_pairing(pairs, hits)
    and are_hits_for(terms, pairs)
    and alignment.qualifies(terms, pairs, threshold)
    and threshold * scoring.weight_of(terms) <= 100 * scoring.paired_weight(terms, pairs)
    and supply.allows(terms, pairs)
    and first_of(pairs) == first_of(hits)
    and last_of(pairs) >= hits[hits.size - 1].position
}

// The position is before that of the place at this index, if there is one.
spec fn is_short_of(places: [Place], at: Int, position: Int) -> Bool {
  if 0 <= at < places.size { position < places[at].position }
}

proof fn trimming_is_sound(
  terms: [Term],
  hits: [Hit],
  evidence: Evidence,
  alignment: Alignment,
  threshold: Threshold,
) {
  spec pairs = alignment.pairs

  require is_trimming(terms, hits, evidence, alignment, threshold)

  claim pairs.size > 0 and hits.has(pairs[0]) and hits.has(pairs[pairs.size - 1])
  claim scoring.is_pairing(pairs, hits) and pairs.size <= terms.size <= Size.max_items()
  claim are_hits_for(terms, pairs) and alignment.qualifies(terms, pairs, threshold)
  claim threshold * scoring.weight_of(terms) <= 100 * scoring.paired_weight(terms, pairs)

  prove every part: List<Hit> {
    if is_trimming_by(terms, hits, evidence, alignment, threshold, part) {
      0 < pairs.size <= terms.size
        and scoring.is_pairing(pairs, hits)
        and are_hits_for(terms, pairs)
        and alignment.qualifies(terms, pairs, threshold)
        and threshold * scoring.weight_of(terms) <= 100 * scoring.paired_weight(terms, pairs)
    }
  } by {
    scoring.fits(terms, part, alignment, threshold)
  }
}

// The trimming from the first hit to one that ends at `last` is what the hits inside align to.
proof fn trim_to(
  terms: [Term],
  hits: [Hit],
  evidence: Evidence,
  inside: [Hit],
  last: Int,
  threshold: Threshold,
) {
  require are_hits_for(terms, hits)
    and hits.size <= Size.max_items()
    and terms.size <= Size.max_items()
  require evidence.is_for(terms) and inside == hits.filter(hit => hit.end() - 1 <= last)
  require any hit in hits { hit.end() - 1 == last }

  claim are_hits_for(terms, inside)
  claim if scoring.align(terms, inside, evidence, threshold) is some(alignment) {
    is_trimming(terms, hits, evidence, alignment, threshold)
      and first_of(alignment.pairs) == first_of(inside)
      and last_of(alignment.pairs) == last
  }

  claim every alignment: Alignment {
    if is_trimming(terms, hits, evidence, alignment, threshold)
        and first_of(alignment.pairs) == first_of(hits)
        and last_of(alignment.pairs) == last {
      scoring.align(terms, inside, evidence, threshold) == some(alignment)
    }
  }

  prove are_hits_for(terms, inside) and is_part(inside, hits, first_of(hits), last)

  if scoring.align(terms, inside, evidence, threshold) is some(alignment) {
    prove last_of(alignment.pairs) == last
    prove is_trimming_by(terms, hits, evidence, alignment, threshold, inside)
  }

  prove every part: List<Hit> {
    if are_hits_for(terms, part) and is_part(part, hits, first_of(hits), last) { part == inside }
  } by {
    same_members_sorted(part, inside, scoring.is_before)
  }
}

// A trimming from one place to short of the place after another is one of their own hits, and they
// have its weight.
proof fn trim_between(
  terms: [Term],
  hits: [Hit],
  evidence: Evidence,
  places: [Place],
  first: Int,
  last: Int,
  threshold: Threshold,
) {
  require are_hits_for(terms, hits),
    are_places(places, terms, hits),
    0 <= first <= last < places.size
  require places[first].from <= places[last].to

  spec own = hits[places[first].from..places[last].to]

  claim are_hits_for(terms, own) and first_of(own) == places[first].position
  claim every alignment: Alignment {
    if is_trimming(terms, own, evidence, alignment, threshold)
        and is_short_of(places, last + 1, last_of(alignment.pairs)) {
      is_trimming(terms, hits, evidence, alignment, threshold)
    }
  } by {
    trimming_is_sound(terms, own, evidence, alignment, threshold)
  }

  claim every alignment: Alignment {
    if is_trimming(terms, hits, evidence, alignment, threshold)
        and first_of(alignment.pairs) == places[first].position
        and is_short_of(places, last + 1, last_of(alignment.pairs)) {
      is_trimming(terms, own, evidence, alignment, threshold)
        and last_of(alignment.pairs) < places[last].position + 3
        and scoring.is_pairing(alignment.pairs, own)
        and alignment.pairs.size <= terms.size
        and can_supply(places[first..last + 1], terms, alignment.pairs)
        and are_hits_for(terms, alignment.pairs)
        and alignment.qualifies(terms, alignment.pairs, threshold)
        and threshold * scoring.weight_of(terms)
          <= 100 * scoring.paired_weight(terms, alignment.pairs)
    }
  } by {
    trimming_is_sound(terms, own, evidence, alignment, threshold)
    weigh_the_places(places[first..last + 1], terms, alignment.pairs)
  }

  own_hits(terms, hits, places, first, last)
}

// Says which hits the places from one to another have.
proof fn own_hits(terms: [Term], hits: [Hit], places: [Place], first: Int, last: Int) {
  require are_hits_for(terms, hits),
    are_places(places, terms, hits),
    0 <= first <= last < places.size
  require places[first].from <= places[last].to

  spec own = hits[places[first].from..places[last].to]

  claim are_hits_for(terms, own) and first_of(own) == places[first].position
  claim every hit in own {
    hit.position <= places[last].position and has_place(places[first..last + 1], terms, hit)
  }

  claim every hit: Hit {
    own.has(hit)
      == (hits.has(hit)
        and places[first].position <= hit.position
        and is_short_of(places, last + 1, hit.position))
  }
}
