import ./words

test "two or three words are run together in their order" {
  expect run_together(["spark", "plug"]) == "sparkplug"
  expect run_together(["10", "x", "20"]) == "10x20"
}

test "a gap is never between two digits, however they're written" {
  text = each("1 2", "m8 40mm", "x 3 4", "3 4 x", "1½", "1 .5", "௧ ௨", "１ ２")
  expect run_together(words.split(text)) is none
}

test "a piece that's a lone letter only touches digits" {
  expect can_be_pieces(words.split(each("m 8", "8 m", "10 x 20", "m 8 x", "ab 1", "al ong", "я 1")))
  expect not can_be_pieces(
    words.split(each("s pain", "spai n", "10 x ab", "ab x 20", "1 a b", "東 京"))
  )
}

// A number is a run of digits, with any marks that its word keeps between them.
fn numbers_in(word: Str) -> List<Text> {
  kept = word.bytes.map(c => if c is '0'..='9' | '.' | ',' | '/' { c } else { ' ' })
  kept.utf8_lossy().words().map(number => "{number}")
}

test "running words together keeps each number as it was" (picks: List<u8>) {
  marks = ["1", "20", "x", "mm", " ", " ", ".", ",", "/", "-", "+", "#", "½", "٣", "\u{2044}"]
  all = words.split(picks.map(pick => marks[pick % marks.size]).join(""))
  for size in 2..=3 {
    for end in size..=all.size {
      parts = all[end - size..end]
      whole = run_together(parts) else continue
      expect numbers_in(whole) == parts.flat_map(part => numbers_in(part))
    }
  }
}
