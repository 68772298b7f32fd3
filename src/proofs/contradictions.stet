// Shows that the search's test on figures and shapes is README.md's rule on the text's own words.

part of readings

proof fn count_the_unpaired(index: Index, terms: [Term], pairs: [Hit]) {
  require every term in terms { term.word < index.vocabulary.size }
  claim unpaired_words(index, terms, pairs).size == scoring.missing_among(pairs, terms.size)
  decreases terms.size

  if terms.size > 0 { count_the_unpaired(index, terms[..terms.size - 1], pairs) }
}

// A pairing is left out exactly when the text contradicts it.
pub proof fn evidence_agrees(
  index: Index,
  typed: [Text],
  all: List<Figure>,
  name: Size,
  pairs: [Hit],
) {
  require figures.are_found(all, index.shapes, typed) and all.size <= Size.max_items()
  require name < index.names.size

  spec terms = index.names[name].terms
  spec words = spelled(terms, index.vocabulary)
  spec missing = unpaired_words(index, terms, pairs).size
  spec evidence = index.evidence(name, all)

  claim evidence.is_against(terms, pairs) == is_contradicted(typed, words, pairs, missing)

  count_the_unpaired(index, terms, pairs)

  prove every from in 0..typed.size {
    every to in from + 1..from + 4 {
      every first in 0..words.size {
        every end in first + 1..first + 4 {
          if figures.is_cut_like_a_size(typed, from, to)
              and scoring.is_beside(pairs, missing, from, to)
              and figures.is_cut_like_a_size(words, first, end)
              and scoring.are_missing(pairs, first, end)
              and figures.differ_in_numbers(
                figures.spelling(typed, from, to),
                figures.spelling(words, first, end),
              ) {
            evidence.is_against(terms, pairs)
          }
        }
      }
    }
  } by {
    index.shapes.hide_no_difference(all, typed, from, to, evidence.in_name, words, first, end)
  }
}

proof fn match_stands(found: Match, index: Index, text: [TextWord], threshold: Threshold) {
  require found.is_in(index, text, threshold) and found.name < index.names.size

  spec terms = index.names[found.name].terms
  spec words = spelled(terms, index.vocabulary)
  spec pairs = found.alignment.pairs
  spec missing = unpaired_words(index, terms, pairs).size

  claim not is_contradicted(spellings_of(text), words, pairs, missing)

  prove every hits: List<Hit> {
    every all: List<Figure> {
      if found.is_in_by(index, text, threshold, hits, all) {
        not is_contradicted(spellings_of(text), words, pairs, missing)
      }
    }
  } by {
    evidence_agrees(index, spellings_of(text), all, found.name, pairs)
  }
}

pub proof fn real_readings_stand(
  start: Int,
  end: Int,
  index: Index,
  text: [TextWord],
  threshold: Threshold,
) {
  claim every reading: Reading {
    every found: Match {
      if found.is_on(index, text, threshold, start, end)
          and describes(reading, index, text, found) {
        stands(reading, start, end, index, text, threshold)
      }
    }
  } by {
    match_stands(found, index, text, threshold)
  }
}

// Nothing is contradicted unless the text has a digit, and so has one of the missing words. No
// other proof needs this. It's here because README.md says that it's proved, so keep it.
pub proof fn only_digits_contradict(typed: [Text], name: [Text], pairs: [Hit], missing: Int) {
  spec has_digits = (any word in typed { figures.has_a_digit(word.bytes) })
    and any at, word in name {
      figures.has_a_digit(word.bytes) and scoring.are_missing(pairs, at, at + 1)
    }

  require is_contradicted(typed, name, pairs, missing)

  claim has_digits

  prove every from in 0..typed.size {
    every to in from + 1..from + 4 {
      every first in 0..name.size {
        every end in first + 1..first + 4 {
          if scoring.are_missing(pairs, first, end)
              and figures.differ_in_numbers(
                figures.spelling(typed, from, to),
                figures.spelling(name, first, end),
              ) {
            has_digits
          }
        }
      }
    }
  } by {
    figures.needs_digits(figures.spelling(typed, from, to), figures.spelling(name, first, end))
  }
}
