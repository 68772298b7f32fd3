// Shows that a passage's occurrences and respacings have every hit.

part of passages

spec fn occurs(words: [Word], word: Size, each: Occurrence) -> Bool {
  each.position < words.size
    and words[each.position].suggestions.has(Suggestion { word, typos: each.typos })
}

spec fn are_rising(occurrences: [Occurrence]) -> Bool {
  every later in 0..occurrences.size {
    every earlier in 0..later { occurrences[earlier].position < occurrences[later].position }
  }
}

spec fn are_occurrences_in(occurrences: Map<Size, List<Occurrence>>, words: [Word]) -> Bool {
  (every word, list in occurrences {
    are_rising(list) and every each in list { occurs(words, word, each) }
  })
    and every position, word in words {
      every suggestion in word.suggestions {
        occurrences.get(suggestion.word) is some(list)
          and any each in list { each.position == position and each.typos == suggestion.typos }
      }
    }
}

pub spec fn have_tokens_in_order(words: [Word]) -> Bool {
  every later, word in words {
    word.token < Size.max_items()
      and every earlier in 0..later { words[earlier].token <= word.token }
  }
}

// The text has this word of the vocabulary at the position, or a join or a split with it starts
// there.
pub spec fn Passage.may_have(self, word: Int, position: Int) -> Bool {
  (0 <= position < @words.size and any each in @words[position].suggestions { each.word == word })
    or any each in @respacings {
      each.position == position and any own in each.words { own == word }
    }
}

spec fn is_before_by_term(a: Hit, b: Hit) -> Bool {
  a.term < b.term or (a.term == b.term and a.position < b.position)
}

spec fn Passage.has_between(self, term: Term, nearby: [Respacing], from: Int, to: Int) -> Bool {
  (any each: Occurrence {
    from <= each.position < to and occurs(@words, term.word, each)
  }) or any each in nearby { each.words.has(term.word) }
}

pub spec fn Passage.weight_between(
  self,
  terms: [Term],
  nearby: [Respacing],
  from: Int,
  to: Int,
) -> Int {
  terms.sum(term => if @has_between(term, nearby, from, to) { term.weight } else { 0 })
}

// A hit comes from one of the passage's occurrences, or else from one of its respacings.
pub proof fn Passage.has_the_hit(self, index: Index, name: Size, hit: Hit) {
  require @is_read_by(index) and name < index.names.size

  spec terms = index.names[name].terms

  claim if hit.gaps() == 0 and is_hit(index, @text, name, hit) {
    occurs(@words, terms[hit.term].word, Occurrence { position: hit.position, typos: hit.typos })
  }

  claim (any each in @respacings { each.gives(terms, hit) })
    == (hit.gaps() > 0 and is_hit(index, @text, name, hit))
}

// A match that has the anchor is within reach of it, so the window has the match's weight.
pub proof fn Passage.fits_its_window(
  self,
  index: Index,
  found: Match,
  nearby: [Respacing],
  anchor: Int,
  reach: Int,
  threshold: Threshold,
) {
  require @is_read_by(index)
    and found.is_in(index, @text, threshold)
    and found.name < index.names.size
    and found.first() <= anchor <= found.last()

  spec terms = index.names[found.name].terms
  spec widest = terms.size + (100 - threshold) / 5

  require every each in @respacings {
    if anchor - widest < each.position < anchor + widest { nearby.has(each) }
  }

  require reach == widest
    or (reach == terms.size + (100 - threshold) / 10
      and not any each in nearby { each.splits_one_of(terms) })

  claim found.last() - found.first() < reach
  claim 100 * @weight_between(terms, nearby, anchor - reach + 1, anchor + reach)
    >= threshold * scoring.weight_of(terms)

  pairs = found.alignment.pairs
  found.is_sound(index, @text, threshold)
  scoring.fits(terms, pairs, found.alignment, threshold)
  prove every pair in pairs {
    if pair.gaps() == 0 {
      occurs(@words, terms[pair.term].word, Occurrence {
        position: pair.position,
        typos: pair.typos,
      })
    } else {
      any each in nearby { each.gives(terms, pair) }
    }
  } by {
    @has_the_hit(index, found.name, pair)
  }

  prove reach == widest or every pair in pairs { pair.text_words == 1 }
  (from, to) = (anchor - reach + 1, anchor + reach)
  scoring.weigh_at_most(terms, pairs, pairs, term => @has_between(term, nearby, from, to))
}
