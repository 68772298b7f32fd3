// Says whether the text gives another number in place of one that a pairing lacks.

part of scoring

// What a pairing is checked against: its passage's figures, and the vocabulary with its shapes.
pub data Evidence { figures: [Figure], vocabulary: [Text], shapes: [u32?] }

pub spec fn Evidence.is_for(self, terms: [Term]) -> Bool {
  every term in terms { term.word < @vocabulary.size == @shapes.size }
}

// Some figure that the pairs don't use is near them, and clashes with one of their missing words.
fn Evidence.contradicts(self, terms: [Term], pairs: [Hit]) -> Bool {
  proved require @is_for(terms) and is_pairing_for(terms, pairs)

  if pairs.is_empty() or @figures.is_empty() { return false }

  missing = missing_terms(terms, pairs)
  (from, to) = (pairs[0].position - missing.size, pairs[pairs.size - 1].end() + missing.size)
  figures.touching(@figures, from, to).any(figure => {
    not is_used(figure, pairs) and missing.any(term => @is_clash(figure, term))
  })
}

// They differ in their numbers, and in nothing else.
fn Evidence.is_clash(self, figure: Figure, term: Term) -> Bool {
  proved require term.word < @vocabulary.size == @shapes.size

  @shapes[term.word] == figure.shape and @vocabulary[term.word] != figure.text
}

fn missing_terms(terms: [Term], pairs: [Hit]) -> List<Term> {
  proved require is_pairing_for(terms, pairs)

  var is_paired = List.filled(terms.size, false), missing = List<Term>()
  for pair in pairs { mark(edit is_paired, pair) }
  for at, term in terms {
    if not is_paired[at] { missing.push(term) }
  }

  missing
}

// One of the pairs has a word of the figure.
fn is_used(figure: Figure, pairs: [Hit]) -> Bool {
  proved require is_pairing(pairs, pairs)

  next = pairs.partition_point(pair => pair.end() <= figure.position)
  next < pairs.size and pairs[next].position < figure.end
}

// A figure from `position` up to `end` clashes with the name's word at index `term`.
data Clash { position: Size, end: Size, term: Size }

// Returns the clashes that a pairing could avoid by its choice among these hits, while it uses the
// same words of the name.
fn Evidence.avoidable_clashes(self, terms: [Term], hits: [Hit]) -> List<Clash> {
  proved require @is_for(terms)

  if hits.is_empty() or @figures.is_empty() { return [] }

  // Exact hits only offer other copies of a word, and the copy that's left would clash as much.
  are_exact = hits.all(hit => hit.typos == 0 and hit.gaps() == 0)
  end = hits[hits.size - 1].position + gaps.max_words
  var clashes = List<Clash>()
  for figure in figures.touching(@figures, hits[0].position, end) {
    if are_exact and figure.end == figure.position + 1 { continue }
    if not hits.any(hit => hit.overlaps(figure.position, figure.end)) { continue }
    for at, term in terms {
      if @is_clash(figure, term) {
        clashes.push(Clash { position: figure.position, end: figure.end, term: at })
      }
    }
  }

  clashes
}
