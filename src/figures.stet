// Finds the words of a passage that could differ from one of the dictionary's in numbers alone.

import ./gaps

// A word of the text that has a number, from `position` up to `end`. It may be written as two
// words, and `text` has them run together.
pub data Figure { position: Size, end: Size, text: Text, shape: u32 }
  where position < end <= position + 2

// Gives an id to the shape of each word of the vocabulary that has a number.
pub data Shapes { ids: Map<List<u8>, u32>, by_word: List<u32?> }

pub fn Shapes.new(vocabulary: [Text]) -> Shapes {
  proved require vocabulary.size < 1 << 32

  var ids = Map<List<u8>, u32>(), by_word = List<u32?>()
  for at, word in vocabulary {
    by_word.push(if has_a_number(word) { ids.get_or_insert(shape_of(word), u32(at)) } else { none })
  }

  Shapes { ids, by_word }
}

// Returns what's left of a word with a "0" in place of each number.
fn shape_of(word: Str) -> List<u8> {
  var shape = List<u8>()
  for at, byte in word.bytes {
    if not is_in_a_number(word.bytes, at) {
      shape.push(byte)
    } else if at == 0 or not is_in_a_number(word.bytes, at - 1) {
      shape.push('0')
    }
  }

  shape
}

fn is_in_a_number(bytes: [u8], at: Size) -> Bool {
  proved require at < bytes.size

  match bytes[at] {
    '0'..='9' => true
    '.' | ',' | '/' =>
      0 < at < bytes.size - 1 and bytes[at - 1].is_digit() and bytes[at + 1].is_digit()
    else => false
  }
}

fn has_a_number(word: Str) -> Bool { word.bytes.any(byte => byte.is_digit()) }

pub spec fn are_found(all: [Figure], shapes: Shapes, typed: [Text]) -> Bool {
  all == find(shapes, typed)
}

// Returns the figures of a passage's words that have one of the shapes, in order of position and
// then of end.
pub fn find(shapes: Shapes, typed: [Text]) -> List<Figure> {
  var found = List<Figure>()
  for position, word in typed {
    if shapes.id_of(word) is some(shape) {
      found.push(Figure { position, end: position + 1, text: word, shape })
    }

    next = typed.get(position + 1) else continue
    if gaps.ends_in_digit(word) == gaps.starts_with_digit(next) { continue }
    text = word + next
    if shapes.id_of(text) is some(shape) {
      found.push(Figure { position, end: position + 2, text, shape })
    }
  }

  found
}

fn Shapes.id_of(self, word: Str) -> u32? {
  if has_a_number(word) { @ids.get(shape_of(word)) } else { none }
}

// Returns those that have a word from `from` up to `to`.
pub fn touching(all: [Figure], from: Int, to: Int) -> [Figure] {
  rest = all[all.partition_point(each => each.end <= from)..]
  rest.first_items(rest.find_where(each => each.position >= to) else rest.size)
}
