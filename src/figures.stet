// Finds the sizes of a name or a passage, and says which differ in their numbers alone. The code
// calls them figures, since Size is a type of Stet's.

part proofs/figures

import ./gaps
import ./slices

pub const max_words = 3

// One to three words that have a number, from `position` up to `end`. `text` has them run together.
pub data Figure { position: Size, end: Size, text: Text, shape: Size }
  where position < end <= position + max_words

// Numbers the shapes of the names' figures, as they're first seen.
pub type Shapes { ids: Map<List<u8>, Size> }
  claim every at, each in @ids.entry_list() { each.value == at }

// The two words differ in their numbers, and in nothing else.
pub spec fn differ_in_numbers(a: [u8], b: [u8]) -> Bool { a != b and shape(a) == shape(b) }

// What's left of a word with a "0" in place of each number.
pub spec fn shape(word: [u8]) -> [u8] {
  opaque

  shape_up_to(word, word.size)
}

spec fn shape_up_to(word: [u8], end: Int) -> [u8] {
  decreases end

  if not 0 < end <= word.size { return [] }
  before = shape_up_to(word, end - 1)
  if not is_part_of_a_number(word, end - 1) { return before + [word[end - 1]] }
  if is_part_of_a_number(word, end - 2) { before } else { before + ['0'] }
}

// A number is a run of digits, with any ".", "," or "/" between them.
spec fn is_part_of_a_number(word: [u8], at: Int) -> Bool {
  is_digit_at(word, at)
    or (is_digit_at(word, at - 1) and is_digit_at(word, at + 1) and word[at] is '.' | ',' | '/')
}

spec fn is_digit_at(word: [u8], at: Int) -> Bool { 0 <= at < word.size and word[at] is '0'..='9' }

pub spec fn has_a_digit(word: [u8]) -> Bool {
  any byte in word { byte is '0'..='9' }
}

// The words from `from` up to `to` are at most three, with each cut between a letter and a digit.
pub spec fn is_cut_like_a_size(typed: [Text], from: Int, to: Int) -> Bool {
  0 <= from < to <= min(from + 3, typed.size) and every at in from + 1..to {
    (typed[at - 1].bytes.last() is some('0'..='9')) != (typed[at].bytes.first() is some('0'..='9'))
  }
}

// Those words, run together.
pub spec fn spelling(typed: [Text], from: Int, to: Int) -> [u8] {
  opaque

  if not 0 <= from < to <= typed.size { return [] }
  if to == from + 1 { return typed[from].bytes }
  two = typed[from].bytes + typed[from + 1].bytes
  if to == from + 2 { two } else { two + typed[from + 2].bytes }
}

// The word has a number, and its shape has this id.
pub spec fn Shapes.gives(self, word: [u8], id: Int) -> Bool {
  has_a_digit(word) and any key, own in @ids { key == shape(word) and own == id }
}

pub spec fn Figure.is_in(self, shapes: Shapes, typed: [Text]) -> Bool {
  is_cut_like_a_size(typed, @position, @end)
    and @text.bytes == spelling(typed, @position, @end)
    and shapes.gives(@text.bytes, @shape)
}

pub spec fn is_before(a: Figure, b: Figure) -> Bool {
  a.position < b.position or (a.position == b.position and a.end < b.end)
}

pub spec fn are_in_order(all: [Figure]) -> Bool { all.strictly_sorted(is_before) }

// They're all of the text's words that have one of the shapes, and no others.
pub spec fn are_found(all: [Figure], shapes: Shapes, typed: [Text]) -> Bool {
  opaque

  claim if result { are_in_order(all) }

  are_in_order(all)
    and (every each in all { each.is_in(shapes, typed) })
    and every from in 0..typed.size {
      every to in from + 1..from + 4 { has_any_at(all, shapes, typed, from, to) }
    }
}

spec fn has_figure_at(all: [Figure], from: Int, to: Int) -> Bool {
  any each in all { each.position == from and each.end == to }
}

// If the words from `from` up to `to` are a figure, it's listed.
pub spec fn has_any_at(all: [Figure], shapes: Shapes, typed: [Text], from: Int, to: Int) -> Bool {
  every id: Size {
    if is_cut_like_a_size(typed, from, to) and shapes.gives(spelling(typed, from, to), id) {
      has_figure_at(all, from, to)
    }
  }
}

// They're all of a name's figures, and each has its shape's id.
pub spec fn are_all_of(all: [Figure], shapes: Shapes, name: [Text]) -> Bool {
  opaque

  (every each in all { each.is_in(shapes, name) }) and every from in 0..name.size {
    every to in from + 1..from + 4 { has_any_candidate_at(all, name, from, to) }
  }
}

spec fn has_any_candidate_at(all: [Figure], name: [Text], from: Int, to: Int) -> Bool {
  if is_cut_like_a_size(name, from, to) and has_a_digit(spelling(name, from, to)) {
    has_figure_at(all, from, to)
  }
}

pub spec fn Shapes.keeps(self, before: Shapes) -> Bool {
  every key, id in before.ids { @ids.get(key) == some(id) }
}

// They differ in their numbers, and in nothing else.
pub fn Figure.clashes_with(self, other: Figure) -> Bool {
  @shape == other.shape and @text != other.text
}

pub fn Shapes.new() -> Shapes { Shapes { ids: Map() } }

// Returns the figures of a name's words, and adds their shapes.
pub fn Shapes.add(edit self, name: [Text]) -> List<Figure> {
  claim are_all_of(result, self, name) and @keeps(old self)

  spec all = candidates_in(name)
  var found = List<Figure>()
  for at, each in take candidates_in(name) {
    invariant @keeps(old self) and every figure in found { figure.is_in(self, name) }
    invariant every done in all[..at] { has_figure_at(found, done.position, done.end) }

    unused = @ids.size
    id = @ids.get_or_insert(shape_of(each.text), unused)
    found.push(each.with_shape(id))
  }

  found
}

// Returns the figures of a passage's words that have one of the shapes, in order of position and
// then of end.
pub fn find(shapes: Shapes, typed: [Text]) -> List<Figure> {
  claim are_found(result, shapes, typed)

  if shapes.ids.is_empty() { return [] }

  spec all = candidates_in(typed)
  var found = List<Figure>()
  for at, each in take candidates_in(typed) {
    invariant are_in_order(found) and every figure in found {
      figure.is_in(shapes, typed)
        and any done in all[..at] { (done.position, done.end) == (figure.position, figure.end) }
    }

    invariant every done in all[..at] { has_any_at(found, shapes, typed, done.position, done.end) }

    id = shapes.ids.get(shape_of(each.text)) else continue
    found.push(each.with_shape(id))
  }

  found
}

// A figure whose shape hasn't been looked up yet.
data Candidate { position: Size, end: Size, text: Text }
  where position < end <= position + max_words

fn Candidate.with_shape(take self, id: Size) -> Figure {
  Figure { position: @position, end: @end, text: take @text, shape: id }
}

// Returns every run of the words that could be a figure, in order of position and then of end.
fn candidates_in(typed: [Text]) -> List<Candidate> {
  claim are_candidates(result, typed, typed.size)

  var found = List<Candidate>()
  for position in 0..typed.size {
    invariant are_candidates(found, typed, position)

    for end in position + 1..position + max_words + 1 {
      text = text_of(typed, position, end) else continue
      found.push(Candidate { position, end, text })
    }
  }

  found
}

// Runs the words from `from` up to `to` together, if they're a figure.
fn text_of(typed: [Text], from: Size, to: Int) -> Text? {
  proved require from < to <= from + max_words
  claim (result is not none)
    == (is_cut_like_a_size(typed, from, to) and has_a_digit(spelling(typed, from, to)))
  claim if result is some(text) { text.bytes == spelling(typed, from, to) }

  if to > typed.size { return none }
  for at in from + 1..to {
    if gaps.ends_in_digit(typed[at - 1]) == gaps.starts_with_digit(typed[at]) { return none }
  }

  match to - from {
    1 => if has_a_number(typed[from]) { typed[from] } else { none }
    2 => typed[from] + typed[from + 1]
    else => typed[from] + typed[from + 1] + typed[from + 2]
  }
}

fn shape_of(word: Str) -> List<u8> {
  claim result == shape(word.bytes)

  var kept = List<u8>()
  for at, byte in word.bytes {
    // The loop follows the definition, a byte at a time.
    invariant kept == shape_up_to(word.bytes, at)

    if not is_in_a_number(word.bytes, at) {
      kept.push(byte)
    } else if at == 0 or not is_in_a_number(word.bytes, at - 1) {
      kept.push('0')
    }
  }

  kept
}

fn is_in_a_number(bytes: [u8], at: Size) -> Bool {
  proved require at < bytes.size
  claim result == is_part_of_a_number(bytes, at)

  match bytes[at] {
    '0'..='9' => true
    '.' | ',' | '/' =>
      0 < at < bytes.size - 1 and bytes[at - 1].is_digit() and bytes[at + 1].is_digit()
    else => false
  }
}

fn has_a_number(word: Str) -> Bool { word.bytes.any(byte => byte.is_digit()) }

// Returns those that start from `from` up to `to`.
pub fn between(all: [Figure], from: Int, to: Int) -> [Figure] {
  proved require are_in_order(all)
  claim every each: Figure {
    result.has(each) == (from <= each.position < to and all.has(each))
  }

  slices.between(all, from, to, each => each.position)
}
