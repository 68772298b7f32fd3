// Says when one word may stand for two or three, in a name or in the text. A gap is a place between
// those words, which a join closes or a split opens.

part proofs/gaps

// The most words that a join or a split has on either side.
pub const max_words = 3

pub type WordCount = u8 where 1 <= it <= max_words

// The two or three parts spell the whole, and no gap is between two digits.
pub spec fn spell(parts: [Text], whole: Text) -> Bool {
  2 <= parts.size <= 3
    and whole.bytes
      == parts[0].bytes + parts[1].bytes + if parts.size == 3 { parts[2].bytes } else { [] }
    and every at in 1..parts.size {
      not (ends_in_digit(parts[at - 1]) and starts_with_digit(parts[at]))
    }
}

// A piece that's a lone letter only touches digits.
pub spec fn are_pieces(parts: [Text]) -> Bool {
  every at in 1..parts.size {
    (if is_lone_letter(parts[at - 1]) { starts_with_digit(parts[at]) })
      and (if is_lone_letter(parts[at]) { ends_in_digit(parts[at - 1]) })
  }
}

// Each run of digits, in order.
pub spec fn numbers_in(bytes: [u8]) -> [[u8]] {
  decreases bytes.size
  claim if bytes.last() is some('0'..='9') { result.size > 0 }

  last = bytes.last() else return []
  rest = bytes[..bytes.size - 1]
  before = numbers_in(rest)
  if last is not '0'..='9' { return before }
  if rest.last() is not some('0'..='9') { return before + [[last]] }
  before[..before.size - 1] + [before[before.size - 1] + [last]]
}

// No number is made of two, and none is cut in two.
pub spec fn have_the_numbers_of(parts: [Text], whole: Text) -> Bool {
  opaque

  parts.flat_map(part => numbers_in(part.bytes)) == numbers_in(whole.bytes)
}

// Returns the word that two or three parts spell, unless that would make one number of two.
pub fn run_together(parts: [Text]) -> Text? {
  proved require 2 <= parts.size <= max_words
  claim every whole: Text { (result == some(whole)) == spell(parts, whole) }

  for at in 1..parts.size {
    if ends_in_digit(parts[at - 1]) and starts_with_digit(parts[at]) { return none }
  }

  if parts.size == 2 { parts[0] + parts[1] } else { parts[0] + parts[1] + parts[2] }
}

// A lone letter is too often a word's ending, as in "John's pain", unless it's part of a code.
pub fn can_be_pieces(parts: [Text]) -> Bool {
  claim result == are_pieces(parts)

  for at in 1..parts.size {
    if is_lone_letter(parts[at - 1]) and not starts_with_digit(parts[at]) { return false }
    if is_lone_letter(parts[at]) and not ends_in_digit(parts[at - 1]) { return false }
  }

  true
}

// Words have their digits in ASCII, whatever script they were written in.
pub fn starts_with_digit(word: Str) -> Bool { word.bytes.first() is some('0'..='9') }

pub fn ends_in_digit(word: Str) -> Bool { word.bytes.last() is some('0'..='9') }

fn is_lone_letter(word: Str) -> Bool { word.char_count() == 1 and not starts_with_digit(word) }
