// Splits text into the words that are compared. Names and tokens both go through here, so it
// doesn't matter whether the caller's tokenizer cuts "Coca-Cola" in two.

import text_search
import unicode

const fraction_slash = '\u{2044}'
const division_slash = '\u{2215}'
const arabic_point = '\u{66b}'
const arabic_thousands_mark = '\u{66c}'
const prime = '\u{2032}'

// Returns the words of `text`, in lower case and without accents or punctuation.
pub fn split(text: Str) -> List<Text> {
  claim every word in result { not word.is_empty() }

  chars = with_leading_zeros(with_plain_marks(with_plain_fractions(plain_chars(text))))
  var words = List<Text>(), word = ""
  for at, c in chars {
    if not word.is_empty() and chars[at - 1] == '+' and is_word_char(c) {
      words.push(replace(edit word, ""))
    }

    if is_word_char(c)
        or (not word.is_empty() and continues_word(chars[at - 1], c, chars.get(at + 1))) {
      word.push_char(c)
    } else if not word.is_empty() {
      words.push(replace(edit word, ""))
    }
  }

  if not word.is_empty() { words.push(word) }
  words
}

// This is `split`, for claims. They take its word for what a text's words are.
pub spec fn words_of(text: Str) -> [Text] {
  if text.size > Size.max_items() { [] } else { split_if_returns(text) else [] }
}

pub proof fn has_no_empty_word(text: Str) {
  claim every word in words_of(text) { not word.is_empty() }
}

fn split_if_returns(text: Str) -> List<Text>? { split(text) }

// Writes each letter and digit one way. `fold` needs composed text, and only knows the cases and
// digits of the commoner scripts.
fn plain_chars(text: Str) -> List<Char> {
  with_plain_liters(text_search.fold(unicode.name_key(with_plain_symbols(text))))
    .char_list()
    .filter(c => not unicode.is_default_ignorable(c))
    .map(c => if unicode.digit_value(c) is some(value) { Char(u8(value) + '0') } else { c })
}

// Writes "㎎" as "mg". A prime is dropped, or `fold` would make it an apostrophe, which may be part
// of a number.
fn with_plain_symbols(text: Str) -> Text {
  if text.is_ascii() { return text }

  var written = ""
  for c in text.chars {
    if c is '℃' | '℉' | '\u{3300}'..='\u{33ff}' {
      written.add(spelling_of(c))
    } else {
      written.push_char(if c == prime { ' ' } else { c })
    }
  }

  written
}

// NFKC goes a step past Unicode's spelling of "㎡", and makes its power a digit.
fn spelling_of(unit: Char) -> Text {
  spelling = unicode.nfkc("{unit}")
  if spelling.strip_suffix("2") is some(base) { return "{base}²" }
  if spelling.strip_suffix("3") is some(base) { "{base}³" } else { spelling }
}

// Unicode spells "㎖" as "mℓ", and that as "ml", so all three are the same.
fn with_plain_liters(take text: Text) -> Text {
  if text.is_ascii() or not text.contains("ℓ") { return text }
  text.replace("μℓ", "μl").replace("mℓ", "ml").replace("dℓ", "dl").replace("kℓ", "kl")
}

// Writes "½" as "1/2", and "1½" as "1 1/2". Either slash separates words unless it's between
// digits.
fn with_plain_fractions(take chars: List<Char>) -> List<Char> {
  if not chars.any(c => is_fraction(c) or c == fraction_slash) { return chars }

  var written = List<Char>()
  for c in chars {
    if is_fraction(c) {
      if written.last() is some(before) and before.is_digit() { written.push(' ') }
      written.append(unicode.nfkd("{c}").char_list())
    } else {
      written.push(c)
    }
  }

  written.map(c => if c == fraction_slash { '/' } else { c })
}

fn is_fraction(c: Char) -> Bool { c is '¼'..='¾' | '⅐'..='⅟' | '↉' }

// Writes a number's marks as ".", "," or "/", so that "2·5" is "2.5", and "1'500" is "1,500".
fn with_plain_marks(take chars: List<Char>) -> List<Char> {
  for at in 0..chars.size {
    chars[at] = plain_mark(chars[..at], chars[at], chars[at + 1..])
  }

  chars
}

fn plain_mark(before: [Char], mark: Char, after: [Char]) -> Char {
  if mark == arabic_point { return '.' }
  if mark == arabic_thousands_mark { return ',' }
  if before.last() is not some('0'..='9') { return mark }

  if mark == '·' and leading_digits(after) > 0 { return '.' }
  if mark == division_slash and leading_digits(after) > 0 { return '/' }
  if mark == '\'' and leading_digits(after) == 3 { ',' } else { mark }
}

fn leading_digits(chars: [Char]) -> Size { chars.find_where(c => not c.is_digit()) else chars.size }

// Writes ".5" as "0.5". The point in "No.5", "2.5" or "wait...5" doesn't start a number.
fn with_leading_zeros(take chars: List<Char>) -> List<Char> {
  if not chars.has('.') { return chars }

  var written = List<Char>()
  for at, c in chars {
    if c == '.' and chars.get(at + 1) is some(next) and next.is_digit() {
      is_attached = at > 0 and (chars[at - 1] == '.' or is_word_char(chars[at - 1]))
      if not is_attached { written.push('0') }
    }

    written.push(c)
  }

  written
}

fn is_word_char(c: Char) -> Bool {
  not (c.is_space() or unicode.is_punctuation_or_symbol(c) or unicode.category(c) is :control)
}

// Some punctuation is what tells two names apart, as in "3/4" and "4/3", or "S9" and "S9+".
fn continues_word(before: Char, mark: Char, after: Char?) -> Bool {
  match mark {
    '.' | ',' | '/' => before.is_digit() and after is some(next) and next.is_digit()
    '+' if before == '+' => true
    '+' | '#' => not (after is some(next) and is_word_char(next))
    else => false
  }
}
