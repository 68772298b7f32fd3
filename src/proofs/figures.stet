// Shows that comparing ids finds just the words that differ in their numbers alone.

part of figures

pub proof fn are_found_one_way(a: [Figure], b: [Figure], shapes: Shapes, typed: [Text]) {
  require are_found(a, shapes, typed) and are_found(b, shapes, typed)
  claim a == b

  prove every each in a { b.has(each) }
  prove every each in b { a.has(each) }
}

// Whatever differs from a word in numbers alone is a figure with its id.
pub proof fn Shapes.hide_no_difference(
  self,
  vocabulary: [Text],
  word: Int,
  all: [Figure],
  typed: [Text],
  from: Int,
  to: Int,
) {
  require @are_of(vocabulary) and 0 <= word < vocabulary.size and are_found(all, self, typed)
  require is_one_word(typed, from, to)
  require differ_in_numbers(spelling(typed, from, to), vocabulary[word].bytes)
  claim any figure in all {
    (figure.position, figure.end) == (from, to)
      and @by_word[word] == figure.shape
      and vocabulary[word] != figure.text
  }

  needs_digits(spelling(typed, from, to), vocabulary[word].bytes)
  prove @by_word[word] is some(id) and @gives(spelling(typed, from, to), id)
}

// Words differ in their numbers only if both have a digit.
pub proof fn needs_digits(a: [u8], b: [u8]) {
  require differ_in_numbers(a, b)
  claim has_a_digit(a) and has_a_digit(b)

  keeps_digits(a, a.size)
}

proof fn keeps_digits(word: [u8], end: Int) {
  require 0 <= end <= word.size
  claim if has_a_digit(word[..end]) {
    has_a_digit(shape_up_to(word, end))
  } else {
    shape_up_to(word, end) == word[..end]
  }

  decreases end

  if end > 0 { keeps_digits(word, end - 1) }
}
