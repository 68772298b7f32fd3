// Shows that comparing ids finds just the words that differ in their numbers alone.

part of figures

// They're in order, and are all the candidates that start in the first `words` words.
spec fn are_candidates(all: [Candidate], typed: [Text], words: Int) -> Bool {
  all.strictly_sorted(
    (a, b) => a.position < b.position or (a.position == b.position and a.end < b.end)
  )
    and (every each in all {
      each.position < words
        and is_cut_like_a_size(typed, each.position, each.end)
        and each.text.bytes == spelling(typed, each.position, each.end)
        and has_a_digit(each.text.bytes)
    })
    and every from in 0..words {
      every to in from + 1..from + 4 {
        if is_cut_like_a_size(typed, from, to) and has_a_digit(spelling(typed, from, to)) {
          any each in all { each.position == from and each.end == to }
        }
      }
    }
}

pub proof fn are_found_one_way(a: [Figure], b: [Figure], shapes: Shapes, typed: [Text]) {
  require are_found(a, shapes, typed) and are_found(b, shapes, typed)
  claim a == b
}

// Words of the text and of a name that differ in numbers alone are two figures that clash.
pub proof fn Shapes.hide_no_difference(
  self,
  in_text: [Figure],
  typed: [Text],
  from: Int,
  to: Int,
  in_name: [Figure],
  name: [Text],
  first: Int,
  end: Int,
) {
  require are_found(in_text, self, typed) and is_cut_like_a_size(typed, from, to)
  require are_all_of(in_name, self, name) and is_cut_like_a_size(name, first, end)
  require differ_in_numbers(spelling(typed, from, to), spelling(name, first, end))
  claim any figure in in_text {
    (figure.position, figure.end) == (from, to) and any own in in_name {
      (own.position, own.end) == (first, end) and figure.clashes_with(own)
    }
  }

  needs_digits(spelling(typed, from, to), spelling(name, first, end))
  if in_name.first_where(each => each.position == first and each.end == end) is some(own) {
    prove @gives(spelling(typed, from, to), own.shape)
  }
}

// Words differ in their numbers only if both have a digit.
pub proof fn needs_digits(a: [u8], b: [u8]) {
  require differ_in_numbers(a, b)
  claim has_a_digit(a) and has_a_digit(b)

  keeps_digits(a, a.size)
}

proof fn keeps_digits(word: [u8], end: Int) {
  require 0 <= end <= word.size
  claim if has_a_digit(word[..end]) {
    has_a_digit(shape_up_to(word, end))
  } else {
    shape_up_to(word, end) == word[..end]
  }

  decreases end

  if end > 0 { keeps_digits(word, end - 1) }
}

// The figure is the one word at `from`, and the word at `to` has a figure just like it.
pub spec fn is_copied(all: [Figure], from: Int, to: Int) -> Bool {
  every figure in all {
    if figure.position == from and figure.end == from + 1 {
      any other in all {
        other.position == to
          and other.end == to + 1
          and other.text == figure.text
          and other.shape == figure.shape
      }
    }
  }
}

pub proof fn Shapes.are_alike_in_text(self, all: [Figure], typed: [Text], from: Size, to: Size) {
  require are_found(all, self, typed) and from < typed.size and to < typed.size
  claim if typed[from] == typed[to] { is_copied(all, from, to) }

  prove spelling(typed, from, from + 1) == typed[from].bytes
  prove spelling(typed, to, to + 1) == typed[to].bytes
}

pub proof fn Shapes.are_alike_in_name(self, all: [Figure], name: [Text], from: Size, to: Size) {
  require are_all_of(all, self, name) and from < name.size and to < name.size
  claim if name[from] == name[to] { is_copied(all, from, to) }

  prove spelling(name, to, to + 1) == name[to].bytes
}
