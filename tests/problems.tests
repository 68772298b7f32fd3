// Makes up dictionaries and texts of several kinds, for the package and the plain model to solve.

import random
import ./plain_model { ModelEntry, Phrase, Problem }
import ./plain_typos

// There are few words, and some are a typo or two apart, so names overlap and tie.
const usual_words: List<Text> = [
  "of", "that", "thai", "nut", "m8", "bolt", "boat", "belt", "washer", "fastener", "fastened",
]

// Many of these spell each other, and not all of them may.
const compound_words: List<Text> = [
  "of", "that", "ofthat", "thatch", "ch", "head", "light", "headlight", "lights", "s", "headlights",
  "m", "8", "m8", "88", "8m", "m88",
]

// Many of these differ only in their numbers, and some are the pieces of others.
pub const numbered_words: List<Text> = [
  "m", "8", "10", "m8", "m10", "mm", "8mm", "10mm", "bolt", "x", "8x10", "10x8", "of", "0.5", "1,5",
]

// Writes the words with any case, accents and punctuation, none of which should matter.
fn written(edit rng: random.Rng, words: [Text]) -> Phrase {
  separators = [" ", "-", "/", ", ", "’", " & "]
  var text = words.join(separators[rng.below(separators.size)])
  for digit in "0123456789".chars {
    // A slash or an apostrophe between two digits may be part of a number.
    text = text.replace("/{digit}", " / {digit}").replace("’{digit}", " ’{digit}")
  }

  if rng.chance(0.2) { text = text.upper_ascii() }
  if rng.chance(0.2) { text = text.replace("e", "é") }
  if rng.chance(0.2) { text = "({text})." }
  Phrase { text, words }
}

fn random_words(edit rng: random.Rng, vocabulary: [Text]) -> List<Text> {
  var words = List<Text>()
  for _ in 0..1 + rng.below(1 + rng.below(5)) { words.push(vocabulary[rng.below(vocabulary.size)]) }

  words
}

fn garbled(edit rng: random.Rng, name: [Text]) -> List<Text> {
  var words = List<Text>()
  for word in name {
    match rng.below(10) {
      0 => {}
      1 => words.push(plain_typos.misspell(edit rng, word))
      2 => words.insert(rng.below(words.size + 1), word)
      3 => words.append(List<Text>.filled(1 + rng.below(4), "x") + [word])
      else => words.push(word)
    }
  }

  words
}

// Runs words together and cuts them apart anywhere, whether or not the rules allow it.
fn respaced(edit rng: random.Rng, words: [Text]) -> List<Text> {
  var text = ""
  for word in words {
    for at, c in word.char_list() {
      if rng.chance(if at == 0 { 0.7 } else { 0.12 }) { text.add(" ") }
      text.push_char(c)
    }
  }

  text.words().map(word => "{word}")
}

// Returns a few sizes, each cut or not wherever a letter meets a digit.
fn random_sizes(edit rng: random.Rng) -> List<Text> {
  patterns = ["# mm", "# mm", "# x #", "x", "box", "m #", "# inch"]
  var text = ""
  for _ in 0..2 + rng.below(3) {
    for part in patterns[rng.below(patterns.size)].words() {
      text.add(part.replace("#", "{1 + rng.below(3)}"))
      if rng.chance(0.6) { text.add(" ") }
    }

    text.add(" ")
  }

  text.words().map(word => "{word}")
}

// In half of the texts, a token may have several words or none.
fn random_tokens(edit rng: random.Rng, words: [Text]) -> List<Phrase> {
  is_uneven = rng.chance(0.5)
  var tokens = List<Phrase>(), rest = words
  while not rest.is_empty() {
    next = rest.first_items(if is_uneven and rng.chance(0.5) { rng.below(5) } else { 1 })
    tokens.push(written(edit rng, next))
    rest = rest[next.size..]
  }

  tokens
}

pub fn random_problem(edit rng: random.Rng, vocabulary: [Text] = usual_words) -> Problem {
  var entries = List<ModelEntry>(), names = List<List<Text>>()
  for id in 0..1 + rng.below(8) {
    var own: List<List<Text>> = [random_words(edit rng, vocabulary)]
    while own.size < 3 and rng.chance(0.5) {
      own.push(
        if rng.chance(0.7) and rng.choice(names) is some(other) {
          other
        } else {
          random_words(edit rng, vocabulary)
        }
      )
    }

    entries.push(ModelEntry { id: "{id}", names: own.map(name => written(edit rng, name)) })
    names.append(own)
  }

  var words = List<Text>()
  while words.size < 12 {
    name = names[rng.below(names.size)]
    words.append(garbled(edit rng, name))
  }

  tokens = random_tokens(edit rng, words)
  var boundaries = List<Int>(), common = List<Phrase>()
  for _ in 0..rng.below(4) { boundaries.push(rng.below(tokens.size + 1)) }
  if rng.chance(0.5) { common = random_tokens(edit rng, ["of", "that"]) }
  Problem {
    entries,
    common,
    max_entries: if rng.chance(0.2) { none } else { rng.below(7) },
    tokens,
    boundaries,
    threshold: if rng.chance(0.2) { 100 } else { 1 + rng.below(100) },
  }
}

pub fn respaced_problem(edit rng: random.Rng) -> Problem {
  problem = random_problem(edit rng, if rng.chance(0.7) { compound_words } else { usual_words })
  tokens = random_tokens(edit rng, respaced(edit rng, problem.tokens.flat_map(each => each.words)))
  boundaries = problem.boundaries.map(_ => rng.below(tokens.size + 1))
  Problem { ..problem, tokens, boundaries, joins_and_splits: rng.chance(0.9) }
}

// One long name has few words, so many of them are in doubt.
pub fn doubtful_problem(edit rng: random.Rng) -> Problem {
  vocabulary = ["ha", "haha", "tick", "tock", "ticktock", "bell"].first_items(2 + rng.below(5))
  name = List.filled_by(5 + rng.below(4), _ => "{vocabulary[rng.below(vocabulary.size)]}")
  Problem {
    entries: [ModelEntry { id: "clock", names: [written(edit rng, name)] }],
    common: [],
    max_entries: none,
    tokens: random_tokens(edit rng, respaced(edit rng, name)),
    boundaries: [],
    threshold: 65 + rng.below(30),
  }
}

// The text has a name's words, or any others, and often cuts one between a letter and a digit.
pub fn numbered_problem(edit rng: random.Rng) -> Problem {
  vocabulary = numbered_words.first_items(4 + rng.below(12))
  name = List.filled_by(2 + rng.below(4), _ => "{vocabulary[rng.below(vocabulary.size)]}")
  var words = List<Text>()
  for own in name + name.first_items(rng.below(3)) {
    for _ in 0..1 + rng.below(2) {
      word = if rng.chance(0.6) { own } else { vocabulary[rng.below(vocabulary.size)] }
      cut = if rng.chance(0.5) { word.replace("m8", "m 8").replace("0m", "0 m") } else { word }
      words.append(cut.words().map(piece => "{piece}"))
    }
  }

  tokens = random_tokens(edit rng, words)
  Problem {
    entries: [ModelEntry { id: "part", names: [written(edit rng, name)] }],
    common: random_tokens(edit rng, if rng.chance(0.2) { ["of", "mm"] } else { [] }),
    max_entries: none,
    tokens,
    boundaries: List.filled_by(rng.below(2), _ => rng.below(tokens.size + 1)),
    threshold: 1 + rng.below(70),
    joins_and_splits: rng.chance(0.7),
  }
}

// The name repeats its units and numbers, so it matters which copy of a word is the missing one.
pub fn sized_problem(edit rng: random.Rng) -> Problem {
  Problem {
    entries: [ModelEntry { id: "box", names: [written(edit rng, random_sizes(edit rng))] }],
    common: [],
    max_entries: none,
    tokens: random_tokens(edit rng, random_sizes(edit rng)),
    boundaries: [],
    threshold: 1 + rng.below(50),
    joins_and_splits: rng.chance(0.5),
  }
}

// Grows the dictionary to `size` entries, with many of its words at the default limit or just over.
pub fn crowded_problem(edit rng: random.Rng, size: Int, limit: Int) -> Problem {
  var problem = Problem { ..random_problem(edit rng), max_entries: none }
  var extra = List.filled_by(size - problem.entries.size, n => {
    var words = List<Text>()
    words.push("n{n % 7}")
    words
  })

  for word in usual_words {
    if rng.chance(0.3) { continue }
    first = rng.below(extra.size)
    for step in 0..limit + rng.below(2) - problem.entries_with(word) {
      extra[(first + step) % extra.size].push(word)
    }
  }

  for n, name in extra {
    problem.entries.push(ModelEntry { id: "extra {n}", names: [written(edit rng, name)] })
  }

  rng.shuffle(edit problem.entries)
  problem
}

// The names are runs of the text's own words, so many choices of spans have the same total.
pub fn contested_problem(edit rng: random.Rng) -> Problem {
  words = List.filled_by(4 + rng.below(8), n => "w{n}")
  var entries = List<ModelEntry>()
  for id in 0..2 + rng.below(4) {
    var names = List<Phrase>()
    for _ in 0..1 + rng.below(4) {
      name = words[rng.below(words.size)..].first_items(1 + rng.below(4))
      names.push(written(edit rng, name))
    }

    entries.push(ModelEntry { id: "{id}", names })
  }

  tokens = random_tokens(edit rng, words)
  boundaries: List<Int> = [rng.below(tokens.size + 1)]
  Problem { entries, common: [], max_entries: none, tokens, boundaries, threshold: 65 }
}

// The names are variants of one, and the text lists some, so a span may have many matches.
pub fn variants_problem(edit rng: random.Rng) -> Problem {
  vocabulary = if rng.chance(0.5) { compound_words } else { usual_words }
  stem = random_words(edit rng, vocabulary)
  var entries = List<ModelEntry>(), words = List<Text>()
  for id in 0..8 + rng.below(12) {
    var name = copy stem
    name.insert(rng.below(stem.size + 1), vocabulary[rng.below(vocabulary.size)])
    entries.push(ModelEntry { id: "{id}", names: [written(edit rng, name)] })
    if words.size < 8 {
      words.append(garbled(edit rng, if rng.chance(0.5) { name } else { stem }))
    }
  }

  tokens = random_tokens(edit rng, if rng.chance(0.3) { respaced(edit rng, words) } else { words })
  Problem {
    entries,
    common: [],
    max_entries: none,
    tokens,
    boundaries: [],
    threshold: 1 + rng.below(70),
  }
}
