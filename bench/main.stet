// Times the package on a made-up dictionary and text, and counts how many of the planted mentions
// it finds. Its arguments are the number of entries and the number of tokens.

import mentions { Dictionary, Entry, Mention }
import random

const sentence_size = 20

data Planted { token: Size, id: Text }
data Sample { tokens: List<Text> = [], boundaries: List<Int> = [], planted: List<Planted> = [] }

fn random_word(edit rng: random.Rng) -> Text {
  var word = ""
  for at in 0..4 + rng.below(8) {
    letters = if at % 2 == 0 { "bcdfghklmnprstvw" } else { "aeiou" }
    word.push(letters[rng.below(letters.size)])
  }

  word
}

// As in real text, the nth word is about 1/n as frequent as the first.
fn draw_word(edit rng: random.Rng, vocabulary: [Text]) -> Str {
  rank = F64(vocabulary.size).pow(rng.float()).to_int() else panic("a rank is finite")
  vocabulary[rank - 1]
}

fn random_name(edit rng: random.Rng, vocabulary: [Text]) -> Text {
  var words = List<Str>()
  for _ in 0..2 + rng.below(4) { words.push(draw_word(edit rng, vocabulary)) }
  words.join(" ")
}

// Returns the name's words, with two of them swapped, one misspelled, or nothing changed.
fn garbled(edit rng: random.Rng, name: Str) -> List<Text> {
  var words = name.words().map(word => "{word}")
  match rng.below(3) {
    0 => words.swap(0, 1)
    1 => words[0].insert(2, "x")
    else => {}
  }

  words
}

// Each sentence is of the dictionary's own words, which is the hard case, and ends with a mention.
fn random_text(edit rng: random.Rng, vocabulary: [Text], entries: [Entry], size: Int) -> Sample {
  var sample = Sample {}
  while sample.tokens.size < size {
    entry = entries[rng.below(entries.size)]
    words = garbled(edit rng, entry.name)
    for _ in words.size..sentence_size { sample.tokens.push(draw_word(edit rng, vocabulary)) }
    sample.tokens.append(words)
    sample.planted.push(Planted { token: sample.tokens.size - 1, id: entry.id })
    sample.boundaries.push(sample.tokens.size)
  }

  sample
}

fn is_found(planted: Planted, found: [Mention]) -> Bool {
  mention = found.get(found.partition_point(each => each.end <= planted.token)) else return false
  (mention.readings + mention.ruled_out).any(reading => reading.id == planted.id)
}

fn time_find(title: Str, dictionary: Dictionary, sample: Sample, boundaries: [Int]) {
  start = Clock.monotonic()
  found = dictionary.find(sample.tokens, boundaries)
  elapsed = Clock.monotonic() - start
  recalled = sample.planted.count(planted => is_found(planted, found))
  Console.print(
    "{title}: {elapsed}, {found.size} mentions, {recalled} of {sample.planted.size} planted"
  )
}

fn main() -> u8 {
  sizes = Env.args().map(arg => arg.to_int())
  [some(entry_count), some(token_count)] = sizes else return usage()
  if entry_count < 1 { return usage() }

  var rng = random.new(1), vocabulary = List<Text>(), entries = List<Entry>()
  for _ in 0..entry_count / 2 + 1 { vocabulary.push(random_word(edit rng)) }
  for id in 0..entry_count {
    name = random_name(edit rng, vocabulary)
    entries.push(Entry { id: "{id}", name, aliases: [random_name(edit rng, vocabulary)] })
  }

  start = Clock.monotonic()
  dictionary = Dictionary.new_lossy(entries)
  Console.print("indexing: {Clock.monotonic() - start}")
  sample = random_text(edit rng, vocabulary, entries, token_count)
  time_find("in sentences", dictionary, sample, sample.boundaries)
  time_find("with no boundaries", dictionary, sample, [])
  0
}

fn usage() -> u8 {
  Log.line("usage: bench ENTRIES TOKENS")
  2
}
