// Finds the words of a passage that have a number, and says which words differ in numbers alone.

import ./gaps

// A word of the text that has a number, from `position` up to `end`. It may be written as two
// words, and `word` has them run together.
pub data Figure { position: Size, end: Size, word: Shaped } where position < end <= position + 2

// A word, and what's left of it with a "0" in place of each number.
pub data Shaped { text: Text, shape: List<u8> }

pub fn Shaped.new(take text: Text) -> Shaped {
  var shape = List<u8>()
  for at, byte in text.bytes {
    if not is_in_a_number(text.bytes, at) {
      shape.push(byte)
    } else if at == 0 or not is_in_a_number(text.bytes, at - 1) {
      shape.push('0')
    }
  }

  Shaped { text, shape }
}

// They differ in their numbers, and in nothing else.
pub fn Shaped.clashes_with(self, other: Shaped) -> Bool {
  @shape == other.shape and @text != other.text
}

fn is_in_a_number(bytes: [u8], at: Size) -> Bool {
  proved require at < bytes.size

  match bytes[at] {
    '0'..='9' => true
    '.' | ',' | '/' =>
      0 < at < bytes.size - 1 and bytes[at - 1].is_digit() and bytes[at + 1].is_digit()
    else => false
  }
}

pub fn has_a_number(word: Str) -> Bool { word.bytes.any(byte => byte.is_digit()) }

pub spec fn are_found(all: [Figure], typed: [Text]) -> Bool { all == find(typed) }

// Returns the figures of a passage's words, in order of position and then of end.
pub fn find(typed: [Text]) -> List<Figure> {
  var found = List<Figure>()
  for position, word in typed {
    if has_a_number(word) {
      found.push(Figure { position, end: position + 1, word: Shaped(word) })
    }

    next = typed.get(position + 1) else continue
    if gaps.ends_in_digit(word) != gaps.starts_with_digit(next) {
      found.push(Figure { position, end: position + 2, word: Shaped(word + next) })
    }
  }

  found
}

// Returns those that have a word from `from` up to `to`.
pub fn touching(all: [Figure], from: Int, to: Int) -> [Figure] {
  rest = all[all.partition_point(each => each.end <= from)..]
  rest.first_items(rest.find_where(each => each.position >= to) else rest.size)
}
