// Finds the words of a passage that could differ from one of the dictionary's in numbers alone.

part proofs/figures

import ./gaps

// A word of the text that has a number, from `position` up to `end`. It may be written as two
// words, and `text` has them run together.
pub data Figure { position: Size, end: Size, text: Text, shape: u32 }
  where position < end <= position + 2

// Gives an id to the shape of each word of the vocabulary that has a number. It's the position of
// the first word with that shape.
pub data Shapes { ids: Map<List<u8>, u32>, by_word: List<u32?> }

// The two words differ in their numbers, and in nothing else.
pub spec fn differ_in_numbers(a: [u8], b: [u8]) -> Bool { a != b and shape(a) == shape(b) }

// What's left of a word with a "0" in place of each number.
pub spec fn shape(word: [u8]) -> [u8] {
  opaque

  shape_up_to(word, word.size)
}

spec fn shape_up_to(word: [u8], end: Int) -> [u8] {
  decreases end

  if not 0 < end <= word.size { return [] }
  before = shape_up_to(word, end - 1)
  if not is_part_of_a_number(word, end - 1) { return before + [word[end - 1]] }
  if is_part_of_a_number(word, end - 2) { before } else { before + ['0'] }
}

// A number is a run of digits, with any ".", "," or "/" between them.
spec fn is_part_of_a_number(word: [u8], at: Int) -> Bool {
  is_digit_at(word, at)
    or (is_digit_at(word, at - 1) and is_digit_at(word, at + 1) and word[at] is '.' | ',' | '/')
}

spec fn is_digit_at(word: [u8], at: Int) -> Bool { 0 <= at < word.size and word[at] is '0'..='9' }

pub spec fn has_a_digit(word: [u8]) -> Bool {
  any byte in word { byte is '0'..='9' }
}

// The text's words from `from` up to `to` are one word, or are cut between a letter and a digit.
pub spec fn is_one_word(typed: [Text], from: Int, to: Int) -> Bool {
  0 <= from < to <= typed.size
    and (to == from + 1
      or (to == from + 2
        and (typed[from].bytes.last() is some('0'..='9'))
          != (typed[from + 1].bytes.first() is some('0'..='9'))))
}

// Those words, run together.
pub spec fn spelling(typed: [Text], from: Int, to: Int) -> [u8] {
  if not 0 <= from < to <= typed.size { return [] }
  if to == from + 1 { typed[from].bytes } else { typed[from].bytes + typed[from + 1].bytes }
}

pub spec fn Shapes.are_of(self, vocabulary: [Text]) -> Bool {
  are_ids_of(@ids, @by_word, vocabulary)
}

// This is written out on the fields, or an importer can't prove that making a dictionary returns.
spec fn are_ids_of(ids: Map<List<u8>, u32>, by_word: [u32?], vocabulary: [Text]) -> Bool {
  by_word.size == vocabulary.size
    and (every key, id in ids { id < vocabulary.size and shape(vocabulary[id].bytes) == key })
    and every at, word in vocabulary {
      if has_a_digit(word.bytes) {
        by_word[at] is some(id) and any key, own in ids { key == shape(word.bytes) and own == id }
      } else {
        by_word[at] is none
      }
    }
}

// The word has a number, and its shape has this id.
pub spec fn Shapes.gives(self, word: [u8], id: Int) -> Bool {
  has_a_digit(word) and any key, own in @ids { key == shape(word) and own == id }
}

pub spec fn Figure.is_in(self, shapes: Shapes, typed: [Text]) -> Bool {
  is_one_word(typed, @position, @end)
    and @text.bytes == spelling(typed, @position, @end)
    and shapes.gives(@text.bytes, @shape)
}

pub spec fn is_before(a: Figure, b: Figure) -> Bool {
  a.position < b.position or (a.position == b.position and a.end < b.end)
}

pub spec fn are_in_order(all: [Figure]) -> Bool { all.strictly_sorted(is_before) }

// They're all of the text's words that have one of the shapes, and no others.
pub spec fn are_found(all: [Figure], shapes: Shapes, typed: [Text]) -> Bool {
  opaque

  claim if result { are_in_order(all) }

  are_in_order(all)
    and (every each in all { each.is_in(shapes, typed) })
    and every from in 0..typed.size {
      has_any_at(all, shapes, typed, from, from + 1)
        and has_any_at(all, shapes, typed, from, from + 2)
    }
}

// If the words from `from` up to `to` are a figure, it's listed.
pub spec fn has_any_at(all: [Figure], shapes: Shapes, typed: [Text], from: Int, to: Int) -> Bool {
  every id: u32 {
    if is_one_word(typed, from, to) and shapes.gives(spelling(typed, from, to), id) {
      any each in all { each.position == from and each.end == to }
    }
  }
}

pub fn Shapes.new(vocabulary: [Text]) -> Shapes {
  proved require vocabulary.size <= 1 << 32
  claim result.are_of(vocabulary)

  var ids = Map<List<u8>, u32>(), by_word = List<u32?>()
  for at, word in vocabulary {
    // The words so far have their ids.
    invariant are_ids_of(ids, by_word, vocabulary[..at])

    by_word.push(if has_a_number(word) { ids.get_or_insert(shape_of(word), u32(at)) } else { none })
  }

  Shapes { ids, by_word }
}

fn shape_of(word: Str) -> List<u8> {
  claim result == shape(word.bytes)

  var kept = List<u8>()
  for at, byte in word.bytes {
    // The loop follows the definition, a byte at a time.
    invariant kept == shape_up_to(word.bytes, at)

    if not is_in_a_number(word.bytes, at) {
      kept.push(byte)
    } else if at == 0 or not is_in_a_number(word.bytes, at - 1) {
      kept.push('0')
    }
  }

  kept
}

fn is_in_a_number(bytes: [u8], at: Size) -> Bool {
  proved require at < bytes.size
  claim result == is_part_of_a_number(bytes, at)

  match bytes[at] {
    '0'..='9' => true
    '.' | ',' | '/' =>
      0 < at < bytes.size - 1 and bytes[at - 1].is_digit() and bytes[at + 1].is_digit()
    else => false
  }
}

fn has_a_number(word: Str) -> Bool { word.bytes.any(byte => byte.is_digit()) }

// Returns the figures of a passage's words that have one of the shapes, in order of position and
// then of end.
pub fn find(shapes: Shapes, typed: [Text]) -> List<Figure> {
  claim are_found(result, shapes, typed)

  if shapes.ids.is_empty() { return [] }

  var found = List<Figure>()
  for position, word in typed {
    invariant are_in_order(found)
    invariant every each in found { each.position < position and each.is_in(shapes, typed) }
    invariant every from in 0..position {
      has_any_at(found, shapes, typed, from, from + 1)
        and has_any_at(found, shapes, typed, from, from + 2)
    }

    if shapes.id_of(word) is some(id) {
      found.push(Figure { position, end: position + 1, text: word, shape: id })
    }

    next = typed.get(position + 1) else continue
    if gaps.ends_in_digit(word) == gaps.starts_with_digit(next) { continue }
    text = word + next
    if shapes.id_of(text) is some(id) {
      found.push(Figure { position, end: position + 2, text, shape: id })
    }
  }

  found
}

fn Shapes.id_of(self, word: Str) -> u32? {
  claim every id: u32 { (result == some(id)) == @gives(word.bytes, id) }

  if has_a_number(word) { @ids.get(shape_of(word)) } else { none }
}

// Returns those that have a word from `from` up to `to`.
pub fn touching(all: [Figure], from: Int, to: Int) -> [Figure] {
  proved require are_in_order(all)
  claim every each: Figure {
    result.has(each) == (from < each.end and each.position < to and all.has(each))
  }

  rest = all[all.partition_point(each => each.end <= from)..]
  rest.first_items(rest.find_where(each => each.position >= to) else rest.size)
}
