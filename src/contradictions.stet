// Says whether the text gives another number in place of one that a pairing lacks.

part of scoring

// What a pairing is checked against: all the figures of its passage, and the spellings of its
// terms.
pub data Evidence { figures: [Figure], vocabulary: [Text] }

pub spec fn Evidence.is_for(self, terms: [Term]) -> Bool {
  every term in terms { term.word < @vocabulary.size }
}

// Some figure that the pairs don't use is near them, and clashes with one of their missing words.
fn Evidence.contradicts(self, terms: [Term], pairs: [Hit]) -> Bool {
  proved require @is_for(terms) and is_pairing_for(terms, pairs)

  if pairs.is_empty() { return false }
  (start, end) = (pairs[0].position, pairs[pairs.size - 1].end())
  nearby = figures.touching(@figures, start - terms.size, end + terms.size)
  if nearby.is_empty() { return false }

  missing = missing_terms(terms, pairs)
  numbered = @numbered_words(missing)
  figures.touching(nearby, start - missing.size, end + missing.size).any(figure => {
    not is_used(figure, pairs) and numbered.any(word => word.clashes_with(figure.word))
  })
}

// A figure from `position` up to `end` clashes with this word of the name's numbered ones.
data Clash { position: Size, end: Size, word: Size }

// Returns the clashes of each figure that one of the hits could use.
fn Evidence.clashes(self, terms: [Term], hits: [Hit]) -> List<Clash> {
  proved require @is_for(terms)

  if hits.is_empty() { return [] }
  end = hits[hits.size - 1].position + gaps.max_words
  nearby = figures.touching(@figures, hits[0].position, end)
  if nearby.is_empty() { return [] }

  numbered = @numbered_words(terms)
  var clashes = List<Clash>()
  for figure in nearby {
    if not hits.any(hit => hit.overlaps(figure.position, figure.end)) { continue }
    for word, each in numbered {
      if each.clashes_with(figure.word) {
        clashes.push(Clash { position: figure.position, end: figure.end, word })
      }
    }
  }

  clashes
}

fn Evidence.numbered_words(self, terms: [Term]) -> List<Shaped> {
  proved require @is_for(terms)

  terms
    .filter(term => figures.has_a_number(@vocabulary[term.word]))
    .map(term => Shaped(@vocabulary[term.word]))
}

fn missing_terms(terms: [Term], pairs: [Hit]) -> List<Term> {
  proved require is_pairing_for(terms, pairs)

  var is_paired = List.filled(terms.size, false), missing = List<Term>()
  for pair in pairs { mark(edit is_paired, pair) }
  for at, term in terms {
    if not is_paired[at] { missing.push(term) }
  }

  missing
}

// One of the pairs has a word of the figure.
fn is_used(figure: Figure, pairs: [Hit]) -> Bool {
  proved require is_pairing(pairs, pairs)

  next = pairs.partition_point(pair => pair.end() <= figure.position)
  next < pairs.size and pairs[next].position < figure.end
}
