// Shows that no match is lost to a window's limits, or to a shortcut that skips scoring.

part of windows

spec fn occurs(text: [Word], word: Size, each: Occurrence) -> Bool {
  each.position < text.size
    and text[each.position].suggestions.has(Suggestion { word, typos: each.typos })
}

spec fn are_rising(occurrences: [Occurrence]) -> Bool {
  every later in 0..occurrences.size {
    every earlier in 0..later { occurrences[earlier].position < occurrences[later].position }
  }
}

spec fn are_listed(occurrences: Map<Size, List<Occurrence>>, text: [Word]) -> Bool {
  (every word, list in occurrences {
    are_rising(list) and every each in list { occurs(text, word, each) }
  })
    and every position, word in text {
      every suggestion in word.suggestions {
        occurrences.get(suggestion.word) is some(list)
          and any each in list { each.position == position and each.typos == suggestion.typos }
      }
    }
}

// The text has this word of the vocabulary at the position, or a join or a split with it starts
// there.
spec fn Passage.may_have(self, word: Int, position: Int) -> Bool {
  (0 <= position < @words.size and any each in @words[position].suggestions { each.word == word })
    or any each in @respacings {
      each.position == position and any own in each.words { own == word }
    }
}

spec fn is_before_by_term(a: Hit, b: Hit) -> Bool {
  a.term < b.term or (a.term == b.term and a.position < b.position)
}

// Every match of the name that has the anchor is accounted for.
spec fn Search.has_tried(
  self,
  index: Index,
  text: [TextWord],
  threshold: Threshold,
  anchor: Int,
  name: Int,
) -> Bool {
  every found: Match {
    if found.is_in(index, text, threshold)
        and found.name == name
        and found.first() <= anchor <= found.last() {
      accounts_for(@ties, text, found)
    }
  }
}

spec fn Search.has_followed(
  self,
  index: Index,
  text: [TextWord],
  threshold: Threshold,
  anchor: Int,
  word: Int,
) -> Bool {
  every name in 0..index.names.size {
    if index.leads_to(word, name, threshold) { @has_tried(index, text, threshold, anchor, name) }
  }
}

spec fn Search.is_sound(
  self,
  index: Index,
  text: [TextWord],
  threshold: Threshold,
  anchors: Int,
) -> Bool {
  are_real(@ties, index, text, threshold) and every name, next in @next_start_by_name {
    next <= anchors and @has_tried(index, text, threshold, next - 1, name)
  }
}

spec fn Search.keeps(self, before: Search, text: [TextWord]) -> Bool {
  every found: Match {
    if accounts_for(before.ties, text, found) { accounts_for(@ties, text, found) }
  }
}

spec fn Passage.has_between(self, term: Term, from: Int, to: Int) -> Bool {
  any each: Occurrence {
    from <= each.position < to and occurs(@words, term.word, each)
  }
}

spec fn Passage.weight_between(self, terms: [Term], from: Int, to: Int) -> Int {
  terms.sum(term => if @has_between(term, from, to) { term.weight } else { 0 })
}

proof fn Passage.has_the_weight_of(
  self,
  index: Index,
  found: Match,
  anchor: Int,
  threshold: Threshold,
) {
  require @is_read_by(index)
    and found.is_in(index, @text, threshold)
    and found.name < index.names.size

  spec terms = index.names[found.name].terms
  spec reach = terms.size + (100 - threshold) / 10

  claim if found.first() <= anchor <= found.last() {
    100 * @weight_between(terms, anchor - reach + 1, anchor + reach)
      >= threshold * scoring.weight_of(terms)
  }

  pairs = found.alignment.pairs
  found.is_sound(index, @text, threshold)
  scoring.fits(terms, pairs, found.alignment, threshold)
  if found.first() <= anchor <= found.last() {
    prove every pair in pairs {
      occurs(@words, terms[pair.term].word, Occurrence {
        position: pair.position,
        typos: pair.typos,
      })
    }

    (from, to) = (anchor - reach + 1, anchor + reach)
    scoring.weigh_at_most(terms, pairs, pairs, term => @has_between(term, from, to))
  }
}

// Scoring some of the window's words in a row gives this alignment.
spec fn is_trimming(
  terms: [Term],
  hits: [Hit],
  alignment: Alignment,
  threshold: Threshold,
) -> Bool {
  opaque

  any part: List<Hit> { is_trimming_by(terms, hits, alignment, threshold, part) }
}

spec fn is_trimming_by(
  terms: [Term],
  hits: [Hit],
  alignment: Alignment,
  threshold: Threshold,
  part: [Hit],
) -> Bool {
  part.size <= 1 << 48
    and terms.size <= 1 << 48
    and is_part(part, hits, first_of(alignment.pairs), last_of(alignment.pairs))
    and are_hits_for(terms, part)
    and scoring.align(terms, part, threshold) == some(alignment)
}

spec fn is_part(part: [Hit], hits: [Hit], first: Int, last: Int) -> Bool {
  every hit: Hit {
    part.has(hit) == (hits.has(hit) and first <= hit.position <= last)
  }
}

proof fn trimming_is_match(
  index: Index,
  text: [TextWord],
  found: Match,
  hits: [Hit],
  from: Int,
  to: Int,
  threshold: Threshold,
) {
  require are_all_hits(index, text, found.name, hits, from, to)
  require is_trimming(index.names[found.name].terms, hits, found.alignment, threshold)
  claim found.is_in(index, text, threshold)

  prove every part: List<Hit> {
    if is_trimming_by(index.names[found.name].terms, hits, found.alignment, threshold, part) {
      found.is_in_by(index, text, threshold, part)
    }
  } by {
    prove from <= found.first() and found.last() < to
  }
}

proof fn match_is_trimming(
  index: Index,
  text: [TextWord],
  found: Match,
  hits: [Hit],
  from: Int,
  to: Int,
  threshold: Threshold,
) {
  require are_all_hits(index, text, found.name, hits, from, to)
  require found.is_in(index, text, threshold) and from <= found.first() and found.last() < to
  claim is_trimming(index.names[found.name].terms, hits, found.alignment, threshold)
}

spec fn are_places(places: [Place], terms: [Term], hits: [Hit]) -> Bool {
  (every place in places {
    place.from < place.to <= hits.size and every at, hit in hits {
      (at < place.from) == (hit.position < place.position)
        and (at < place.to) == (hit.position <= place.position)
    }
  })
    and (every hit in hits { has_place(places, terms, hit) })
    and are_in_order(places)
}

spec fn has_place(places: [Place], terms: [Term], hit: Hit) -> Bool {
  hit.term < terms.size and any place in places {
    place.position == hit.position and place.weight >= terms[hit.term].weight
  }
}

spec fn are_in_order(places: [Place]) -> Bool {
  every later in 0..places.size {
    every earlier in 0..later { places[earlier].position < places[later].position }
  }
}

proof fn weigh_the_places(places: [Place], terms: [Term], pairs: [Hit]) {
  require are_in_order(places), scoring.is_pairing(pairs, pairs)
  require every pair in pairs { has_place(places, terms, pair) }
  claim scoring.paired_weight(terms, pairs) <= places.sum(place => place.weight)
  decreases places.size

  if pairs.size > 0 {
    is_used = last_of(pairs) == places[places.size - 1].position
    weigh_the_places(places[..places.size - 1], terms, pairs[..pairs.size - Int(is_used)])
  }
}

// A trimming starts and ends at a place, within reach.
proof fn trimming_has_places(
  terms: [Term],
  hits: [Hit],
  places: [Place],
  alignment: Alignment,
  threshold: Threshold,
) {
  spec pairs = alignment.pairs

  require are_places(places, terms, hits), is_trimming(terms, hits, alignment, threshold)

  claim 0 <= last_of(pairs) - first_of(pairs) < terms.size + (100 - threshold) / 10
  claim any place in places { place.position == first_of(pairs) }
  claim any place in places { place.position == last_of(pairs) }

  prove every part: List<Hit> {
    if is_trimming_by(terms, hits, alignment, threshold, part) {
      0 <= last_of(pairs) - first_of(pairs) < terms.size + (100 - threshold) / 10
        and hits.has(pairs[0])
        and hits.has(pairs[pairs.size - 1])
    }
  } by {
    scoring.fits(terms, part, alignment, threshold)
  }
}

// The trimming from one place to another is what their hits align to, and they have its weight.
proof fn trim_between(
  terms: [Term],
  hits: [Hit],
  places: [Place],
  first: Int,
  last: Int,
  threshold: Threshold,
) {
  require are_hits_for(terms, hits),
    are_places(places, terms, hits),
    0 <= first <= last < places.size
  require hits.size <= 1 << 48 and terms.size <= 1 << 48
  require places[first].from <= places[last].to

  spec own = hits[places[first].from..places[last].to]

  claim are_hits_for(terms, own)
  claim if scoring.align(terms, own, threshold) is some(alignment) {
    is_trimming(terms, hits, alignment, threshold)
  }

  claim every alignment: Alignment {
    if is_trimming(terms, hits, alignment, threshold)
        and first_of(alignment.pairs) == places[first].position
        and last_of(alignment.pairs) == places[last].position {
      scoring.align(terms, own, threshold) == some(alignment)
        and threshold * scoring.weight_of(terms)
          <= 100 * places[first..last + 1].sum(place => place.weight)
    }
  }

  prove is_part(own, hits, places[first].position, places[last].position)
  prove first_of(own) == places[first].position and last_of(own) == places[last].position
  if scoring.align(terms, own, threshold) is some(alignment) {
    prove is_trimming_by(terms, hits, alignment, threshold, own)
    scoring.fits(terms, own, alignment, threshold)
    weigh_the_places(places[first..last + 1], terms, alignment.pairs)
  }

  prove every part: List<Hit> {
    if are_hits_for(terms, part)
        and is_part(part, hits, places[first].position, places[last].position) {
      part == own
    }
  } by {
    same_members_sorted(part, own, scoring.is_before)
  }
}
