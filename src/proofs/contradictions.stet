// Shows that the search's test on figures and shapes is README.md's rule on the text's own words.

part of readings

// Those of the terms that aren't paired are the reading's missing words.
proof fn spell_the_unpaired(index: Index, terms: [Term], pairs: [Hit]) {
  spec missing = scoring.unpaired(terms, pairs)

  require every term in terms { term.word < index.vocabulary.size }

  claim unpaired_words(index, terms, pairs).size == missing.size
  claim every at, term in missing {
    unpaired_words(index, terms, pairs)[at] == index.vocabulary[term.word]
  }

  decreases terms.size

  if terms.size > 0 { spell_the_unpaired(index, terms[..terms.size - 1], pairs) }
}

// A pairing is left out exactly when the text contradicts it.
pub proof fn evidence_agrees(
  index: Index,
  typed: [Text],
  all: List<Figure>,
  terms: [Term],
  pairs: [Hit],
) {
  spec missing = unpaired_words(index, terms, pairs)
  spec evidence = index.evidence(all)

  require figures.are_found(all, index.shapes, typed)
  require every term in terms { term.word < index.vocabulary.size }

  claim evidence.is_against(terms, pairs) == is_contradicted(typed, pairs, missing)

  spell_the_unpaired(index, terms, pairs)

  prove every from in 0..typed.size {
    every to in from + 1..from + 3 {
      every term in scoring.unpaired(terms, pairs) {
        if figures.is_one_word(typed, from, to)
            and scoring.is_beside(pairs, missing.size, from, to)
            and figures.differ_in_numbers(
              figures.spelling(typed, from, to),
              index.vocabulary[term.word].bytes,
            ) {
          evidence.is_against(terms, pairs)
        }
      }
    }
  } by {
    index.shapes.hide_no_difference(index.vocabulary, term.word, all, typed, from, to)
  }
}

proof fn match_stands(found: Match, index: Index, text: [TextWord], threshold: Threshold) {
  require found.is_in(index, text, threshold) and found.name < index.names.size

  spec terms = index.names[found.name].terms
  spec pairs = found.alignment.pairs

  claim not is_contradicted(spellings_of(text), pairs, unpaired_words(index, terms, pairs))

  prove every hits: List<Hit> {
    every all: List<Figure> {
      if found.is_in_by(index, text, threshold, hits, all) {
        not is_contradicted(spellings_of(text), pairs, unpaired_words(index, terms, pairs))
      }
    }
  } by {
    evidence_agrees(index, spellings_of(text), all, terms, pairs)
  }
}

pub proof fn real_readings_stand(
  start: Int,
  end: Int,
  index: Index,
  text: [TextWord],
  threshold: Threshold,
) {
  claim every reading: Reading {
    every found: Match {
      if found.is_on(index, text, threshold, start, end)
          and describes(reading, index, text, found) {
        stands(reading, start, end, index, text, threshold)
      }
    }
  } by {
    match_stands(found, index, text, threshold)
  }
}

// Nothing is contradicted unless the text has a digit, and so has one of the missing words.
pub proof fn only_digits_contradict(typed: [Text], pairs: [Hit], missing: [Text]) {
  require is_contradicted(typed, pairs, missing)
  claim any word in typed { figures.has_a_digit(word.bytes) }
  claim any word in missing { figures.has_a_digit(word.bytes) }

  prove every from in 0..typed.size {
    every to in from + 1..from + 3 {
      every word in missing {
        if figures.differ_in_numbers(figures.spelling(typed, from, to), word.bytes) {
          figures.has_a_digit(figures.spelling(typed, from, to)) and figures.has_a_digit(word.bytes)
        }
      }
    }
  } by {
    figures.needs_digits(figures.spelling(typed, from, to), word.bytes)
  }
}
