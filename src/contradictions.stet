// Says whether the text gives another number in place of one that a pairing lacks.

part of scoring

// What a pairing is checked against: its passage's figures, and the vocabulary with its shapes.
pub data Evidence { figures: [Figure], vocabulary: [Text], shapes: [u32?] }

pub spec fn Evidence.is_for(self, terms: [Term]) -> Bool {
  figures.are_in_order(@figures)
    and every term in terms { term.word < @vocabulary.size == @shapes.size }
}

// The words from `from` up to `to` aren't in any pair, and one is at most `reach` from the pairs'
// span.
pub spec fn is_beside(pairs: [Hit], reach: Int, from: Int, to: Int) -> Bool {
  pairs.size > 0
    and first_of(pairs) - reach < to
    and from <= last_of(pairs) + reach
    and every pair in pairs { to <= pair.position or pair.end() <= from }
}

pub spec fn unpaired(terms: [Term], pairs: [Hit]) -> [Term] {
  claim every term in result { terms.has(term) }

  last = terms.last() else return []
  rest = unpaired(terms[..terms.size - 1], pairs)
  if any pair in pairs { pair.term < terms.size <= pair.terms_end() } {
    rest
  } else {
    rest + [last]
  }
}

// Some figure that the pairs don't use is near them, and clashes with one of their missing words.
pub spec fn Evidence.is_against(self, terms: [Term], pairs: [Hit]) -> Bool {
  opaque

  missing = unpaired(terms, pairs)
  any figure in @figures {
    is_beside(pairs, missing.size, figure.position, figure.end) and @clashes_in(figure, missing)
  }
}

spec fn Evidence.clashes_in(self, figure: Figure, terms: [Term]) -> Bool {
  any term in terms {
    term.word < @vocabulary.size == @shapes.size
      and @shapes[term.word] == figure.shape
      and @vocabulary[term.word] != figure.text
  }
}

fn Evidence.contradicts(self, terms: [Term], pairs: [Hit]) -> Bool {
  proved require @is_for(terms) and is_pairing_for(terms, pairs)
  claim result == @is_against(terms, pairs)

  if pairs.is_empty() or @figures.is_empty() { return false }

  missing = missing_terms(terms, pairs)
  (from, to) = (pairs[0].position - missing.size, pairs[pairs.size - 1].end() + missing.size)
  near = figures.touching(@figures, from, to)
  for at, figure in near {
    invariant every done in near[..at] {
      not is_beside(pairs, missing.size, done.position, done.end) or not @clashes_in(done, missing)
    }

    if not is_used(figure, pairs) and @has_a_clash(figure, missing) { return true }
  }

  false
}

fn Evidence.has_a_clash(self, figure: Figure, terms: [Term]) -> Bool {
  proved require @is_for(terms)
  claim result == @clashes_in(figure, terms)

  terms.any(term => @is_clash(figure, term))
}

// They differ in their numbers, and in nothing else.
fn Evidence.is_clash(self, figure: Figure, term: Term) -> Bool {
  proved require term.word < @vocabulary.size == @shapes.size

  @shapes[term.word] == figure.shape and @vocabulary[term.word] != figure.text
}

fn missing_terms(terms: [Term], pairs: [Hit]) -> List<Term> {
  proved require is_pairing_for(terms, pairs)
  claim result == unpaired(terms, pairs)

  var is_paired = List.filled(terms.size, false), missing = List<Term>()
  for done, pair in pairs {
    invariant is_paired.size == terms.size and every at, is_marked in is_paired {
      is_marked == any each in pairs[..done] { each.has_term(at) }
    }

    mark(edit is_paired, pair)
  }

  for at, term in terms {
    if not is_paired[at] { missing.push(term) }
  }

  missing
}

// One of the pairs has a word of the figure.
fn is_used(figure: Figure, pairs: [Hit]) -> Bool {
  proved require is_pairing(pairs, pairs)
  claim result == any pair in pairs { pair.overlaps(figure.position, figure.end) }

  next = pairs.partition_point(pair => pair.end() <= figure.position)
  next < pairs.size and pairs[next].position < figure.end
}

// A figure from `position` up to `end` clashes with the name's word at index `term`.
data Clash { position: Size, end: Size, term: Size }

// Returns the clashes that a pairing could avoid by its choice among these hits, while it uses the
// same words of the name.
fn Evidence.avoidable_clashes(self, terms: [Term], hits: [Hit]) -> List<Clash> {
  proved require @is_for(terms)

  if hits.is_empty() or @figures.is_empty() { return [] }

  // Exact hits only offer other copies of a word, and the copy that's left would clash as much.
  are_exact = hits.all(hit => hit.typos == 0 and hit.gaps() == 0)
  end = hits[hits.size - 1].position + gaps.max_words
  var clashes = List<Clash>()
  for figure in figures.touching(@figures, hits[0].position, end) {
    if are_exact and figure.end == figure.position + 1 { continue }
    if not hits.any(hit => hit.overlaps(figure.position, figure.end)) { continue }
    for at, term in terms {
      if @is_clash(figure, term) {
        clashes.push(Clash { position: figure.position, end: figure.end, term: at })
      }
    }
  }

  clashes
}
