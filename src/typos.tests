import random
import ../tests/plain_typos

fn typos(typed: Str, word: Str) -> Int? { Int((try Speller([word]).suggest(typed).first()).typos) }

test "adding, dropping, changing or swapping letters is one typo" {
  expect typos("washer", "washer") == 0
  expect typos(each("wassher", "wsher", "wasper", "wahser", "awsher", "washre"), "washer") == 1
  expect typos("масква", "москва") == 1
}

test "longer words allow more typos" {
  expect typos("nit", "nut") is none
  expect typos("blt", "bolt") == 1
  expect typos("brakct", "bracket") is none
  expect typos("fatsenr", "fastener") == 2
  expect typos("fatsnr", "fastener") is none
}

test "a word with a digit has to be exact" {
  expect typos("xk2000", "xk2000") == 0
  expect typos("xk2001", "xk2000") is none
}

test "a very long word is no trouble" {
  word = "ab".repeat(20_000)
  expect typos("{word}xy", "{word}z") == 2
}

fn plain_suggestions(typed: Str, words: [Text]) -> List<Suggestion> {
  var suggestions = List<Suggestion>()
  for at, word in words {
    if plain_typos.typos_in(typed, word) is some(count) {
      suggestions.push(Suggestion { word: at, typos: count })
    }
  }

  suggestions
}

test "the index finds what comparing every word finds" (seed: u32) {
  // With three letters, many words are near each other.
  var rng = random.new(seed), words = List<Text>()
  for _ in 0..20 {
    var word = ""
    for _ in 0..1 + rng.below(11) { word.push("abc"[rng.below(3)]) }
    words.push(word)
  }

  speller = Speller(words)
  for word in words {
    var typed = copy word
    for _ in 0..rng.below(4) { typed = plain_typos.misspell(edit rng, typed) }

    expect speller.suggest(typed) == plain_suggestions(typed, words)
  }
}

// Returns words that all have the same first letters.
fn family(edit rng: random.Rng, size: Int, stem_size: Int, alphabet: Str) -> List<Text> {
  stem = "methylenedioxybenzene"[..stem_size]
  List.filled_by(size, _ => {
    var word = "{stem}"
    for _ in 0..6 { word.push(alphabet[rng.below(alphabet.size)]) }
    word
  })
}

test "the index misses no word when hundreds of words start alike" (seed: u32) {
  var rng = random.new(seed)
  words = family(edit rng, 300, rng.below(22), "abc")
  speller = Speller(words)
  var typed = copy words[0]
  for _ in 0..rng.below(4) { typed = plain_typos.misspell(edit rng, typed) }
  expect speller.suggest(typed) == plain_suggestions(typed, words)
}

test "a word is compared with few others, however many start as it does" {
  var rng = random.new(1)
  alphabet = each("0123456789", "abcdefghijklmnopqrstuvwxyz")
  words = family(edit rng, 2_000, each(0, 3, 4, 5, 7, 12, 18), alphabet)
  speller = Speller(words)
  for word in words[..20] { expect speller.candidates(word.char_list()).size <= 200 }
}
