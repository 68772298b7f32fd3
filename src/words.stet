// Splits text into the words that are compared. Names and tokens both go through here, so it
// doesn't matter whether the caller's tokenizer cuts "Coca-Cola" in two.
//
// Each step needs the one before it:
// 1. `plain_chars` writes each letter and digit one way, and spells out units and fractions.
// 2. `plain_marks` writes a number's marks one way. It can only tell them from other punctuation
//    once the digits around them are plain.
// 3. `cut` drops the punctuation, except for the plain marks that are part of a word.

part proofs/words

import text_search
import unicode

const fraction_slash = '\u{2044}'
const division_slash = '\u{2215}'
const arabic_point = '\u{66b}'
const arabic_thousands_mark = '\u{66c}'
const prime = "\u{2032}"

// Returns the words of `text`, in lower case and without accents or punctuation.
pub fn split(text: Str) -> List<Text> {
  claim every word in result { not word.is_empty() }

  cut(plain_marks(plain_chars(text)))
}

// This is `split`, for claims. They take its word for what a text's words are.
pub spec fn words_of(text: Str) -> [Text] {
  if text.size > Size.max_items() { [] } else { split_if_returns(text) else [] }
}

fn split_if_returns(text: Str) -> List<Text>? { split(text) }

// Units are spelled out before the text is folded, since they have capitals, as "㎒" is "MHz".
fn plain_chars(text: Str) -> List<Char> {
  chars = folded(spelled_out(text)).char_list()
  var written = List<Char>()
  written.reserve(chars.size)
  for at, c in chars {
    if unicode.is_default_ignorable(c) { continue }
    if is_fraction(c) {
      // "1½" is "1 1/2", and not "11/2".
      if ends_with_digit(written) { written.push(' ') }
      written.append(unicode.nfkd("{c}").char_list())
    } else {
      written.push(plain_char(chars[..at], c))
    }
  }

  written
}

// Writes each unit of one character as Unicode spells it, so that "㎎" is "mg".
fn spelled_out(text: Str) -> Text {
  if text.is_ascii() { return text }

  var written = ""
  for c in text.chars {
    if is_unit(c) { written.add(spelling_of(c)) } else { written.push_char(c) }
  }

  written
}

fn is_unit(c: Char) -> Bool { c is '℃' | '℉' | '\u{3300}'..='\u{33ff}' }

// NFKC goes a step past Unicode's spelling of "㎡", and makes its power a digit.
fn spelling_of(unit: Char) -> Text {
  spelling = unicode.nfkc("{unit}")
  if spelling.strip_suffix("2") is some(base) { return "{base}²" }
  if spelling.strip_suffix("3") is some(base) { "{base}³" } else { spelling }
}

// Drops case and accents. `fold` needs composed text, and only knows the cases of the commoner
// scripts, so `name_key` goes first. A prime is dropped, or `fold` would make it an apostrophe,
// which may be part of a number.
fn folded(take text: Text) -> Text {
  text_search.fold(unicode.name_key(if text.is_ascii() { text } else { text.replace(prime, " ") }))
}

fn is_fraction(c: Char) -> Bool { c is '¼'..='¾' | '⅐'..='⅟' | '↉' }

// Folding leaves the digits of the rarer scripts, and the "ℓ" of "mℓ", which is "㎖" and "ml" too.
fn plain_char(before: [Char], c: Char) -> Char {
  if c == 'ℓ' and before.last() is some('μ' | 'm' | 'd' | 'k') { return 'l' }
  if unicode.digit_value(c) is some(value) { Char(u8(value) + '0') } else { c }
}

// Writes a number's marks as ".", "," or "/", and puts a zero before a point that starts one. So
// "2·5" is "2.5", "1'500" is "1,500", and ".5" is "0.5".
fn plain_marks(chars: [Char]) -> List<Char> {
  var written = List<Char>()
  written.reserve(chars.size)
  for at, c in chars {
    after = chars[at + 1..]
    mark = plain_mark(written, c, after)
    if mark == '.' and point_starts_number(written, after) { written.push('0') }
    written.push(mark)
  }

  written
}

// The first three have no other use. The rest are only a number's between its digits.
fn plain_mark(before: [Char], mark: Char, after: [Char]) -> Char {
  match mark {
    words.arabic_point => '.'
    words.arabic_thousands_mark => ','
    words.fraction_slash => '/'
    words.division_slash if ends_with_digit(before) and leading_digits(after) > 0 => '/'
    '·' if ends_with_digit(before) and leading_digits(after) > 0 => '.'
    '\'' if ends_with_digit(before) and leading_digits(after) == 3 => ','
    else => mark
  }
}

// The point in ".5" does, but not the one in "No.5", "2.5" or "wait...5".
fn point_starts_number(before: [Char], after: [Char]) -> Bool {
  is_attached = before.last() is some(c) and (c == '.' or is_word_char(c))
  not is_attached and leading_digits(after) > 0
}

fn ends_with_digit(chars: [Char]) -> Bool { chars.last() is some('0'..='9') }

fn leading_digits(chars: [Char]) -> Size { chars.find_where(c => not c.is_digit()) else chars.size }

fn cut(chars: [Char]) -> List<Text> {
  claim every word in result { not word.is_empty() }

  var words = List<Text>(), word = ""
  for at, c in chars {
    if not word.is_empty() and chars[at - 1] == '+' and is_word_char(c) {
      words.push(replace(edit word, ""))
    }

    if is_word_char(c)
        or (not word.is_empty() and continues_word(chars[at - 1], c, chars.get(at + 1))) {
      word.push_char(c)
    } else if not word.is_empty() {
      words.push(replace(edit word, ""))
    }
  }

  if not word.is_empty() { words.push(word) }
  words
}

fn is_word_char(c: Char) -> Bool {
  not (c.is_space() or unicode.is_punctuation_or_symbol(c) or unicode.category(c) is :control)
}

// Some punctuation is what tells two names apart, as in "3/4" and "4/3", or "S9" and "S9+".
fn continues_word(before: Char, mark: Char, after: Char?) -> Bool {
  match mark {
    '.' | ',' | '/' => before.is_digit() and after is some(next) and next.is_digit()
    '+' if before == '+' => true
    '+' | '#' => not (after is some(next) and is_word_char(next))
    else => false
  }
}
