// Says whether the text gives another number in place of one that a pairing lacks.

part of scoring

// What a pairing is checked against: the figures of its passage, and those of its name.
pub data Evidence { in_text: [Figure], in_name: [Figure] }

pub spec fn Evidence.is_for(self, terms: [Term]) -> Bool {
  figures.are_in_order(@in_text) and every own in @in_name { own.end <= terms.size }
}

// The words from `from` up to `to` aren't in any pair, and one is at most `reach` from the pairs'
// span.
pub spec fn is_beside(pairs: [Hit], reach: Int, from: Int, to: Int) -> Bool {
  pairs.size > 0
    and first_of(pairs) - reach < to
    and from <= last_of(pairs) + reach
    and every pair in pairs { to <= pair.position or pair.end() <= from }
}

// No pair has any of the name's words from `from` up to `to`.
pub spec fn are_missing(pairs: [Hit], from: Int, to: Int) -> Bool {
  every pair in pairs { to <= pair.term or pair.terms_end() <= from }
}

// How many of the name's first `words` words are in no pair.
pub spec fn missing_among(pairs: [Hit], words: Int) -> Int {
  decreases words
  claim 0 <= result <= max(words, 0)

  if words <= 0 { return 0 }
  missing_among(pairs, words - 1) + Int(are_missing(pairs, words - 1, words))
}

// Some figure that the pairs don't use is near them, and clashes with one of the name's that's all
// missing.
pub spec fn Evidence.is_against(self, terms: [Term], pairs: [Hit]) -> Bool {
  opaque

  any figure in @in_text {
    is_beside(pairs, missing_among(pairs, terms.size), figure.position, figure.end)
      and any own in @in_name {
        figure.clashes_with(own) and are_missing(pairs, own.position, own.end)
      }
  }
}

fn Evidence.contradicts(self, terms: [Term], pairs: [Hit]) -> Bool {
  proved require @is_for(terms) and is_pairing_for(terms, pairs)
  claim result == @is_against(terms, pairs)

  if pairs.is_empty() or @in_text.is_empty() or @in_name.is_empty() { return false }

  is_paired = paired_terms(terms, pairs)
  var missing = 0
  for at, each in is_paired {
    invariant missing == missing_among(pairs, at)
      and (missing > 0 or not is_paired[..at].has(false))

    missing += Int(not each)
  }

  if missing == 0 { return false }

  prove every own in @in_name {
    is_missing(own, is_paired) == are_missing(pairs, own.position, own.end)
  }

  (from, to) = (pairs[0].position - missing, pairs[pairs.size - 1].end() + missing)
  near = figures.between(@in_text, from - figures.max_words, to)
  for at, figure in near {
    invariant every done in near[..at] {
      not is_beside(pairs, missing, done.position, done.end) or every own in @in_name {
        not (done.clashes_with(own) and are_missing(pairs, own.position, own.end))
      }
    }

    if figure.end <= from or is_used(figure, pairs) { continue }
    if @in_name.any(own => figure.clashes_with(own) and is_missing(own, is_paired)) { return true }
  }

  false
}

// Says which terms are in a pair.
fn paired_terms(terms: [Term], pairs: [Hit]) -> List<Bool> {
  proved require is_pairing_for(terms, pairs)
  claim result.size == terms.size
  claim every at, is_paired in result {
    is_paired == any pair in pairs { pair.has_term(at) }
  }

  var is_paired = List.filled(terms.size, false)
  for pair in pairs { mark(edit is_paired, pair) }
  is_paired
}

fn is_missing(own: Figure, is_paired: [Bool]) -> Bool {
  proved require own.end <= is_paired.size

  not is_paired[own.position..own.end].has(true)
}

// One of the pairs has a word of the figure.
fn is_used(figure: Figure, pairs: [Hit]) -> Bool {
  proved require is_pairing(pairs, pairs)
  claim result == any pair in pairs { pair.overlaps(figure.position, figure.end) }

  next = pairs.partition_point(pair => pair.end() <= figure.position)
  next < pairs.size and pairs[next].position < figure.end
}
