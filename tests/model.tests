// Compares the package with a plain model, which scores every name against every run of words, in
// every pairing, and has no index or windows. Names and tokens are written from known words, so the
// model doesn't depend on how the package splits them.

import mentions { Dictionary, Entry, MatchedWord, Options, Reading }
import random
import ./plain_typos

// A name or a token, and the words that it was written from.
data Phrase { text: Text, words: List<Text> }

data ModelEntry { id: Text, names: List<Phrase> }

data Problem {
  entries: List<ModelEntry>,
  common: List<Phrase>,
  max_entries: Size?,
  tokens: List<Phrase>,
  boundaries: List<Int>,
  threshold: Int,
  joins_and_splits: Bool = true,
}

data TextWord { typed: Text, token: Size, is_distinctive: Bool }

// The best score for a span, and every reading that gets it, in the dictionary's order.
data Best { score: Int = 0, readings: List<Reading> = [] }

fn Best.ids(self) -> List<Text> {
  var ids = @readings.map(reading => reading.id)
  ids.dedup()
  ids
}

fn Problem.entries_with(self, word: Str) -> Int {
  @entries.count(entry => entry.names.any(name => name.words.has(word)))
}

fn Problem.is_common(self, word: Str) -> Bool { @common.any(phrase => phrase.words.has(word)) }

fn Problem.is_distinctive(self, word: Str) -> Bool {
  sharing = @entries_with(word)
  is_rare = match @max_entries {
    some(limit) => sharing <= limit
    none => sharing <= 20 or 100 * sharing <= @entries.size
  }

  is_rare and not @is_common(word)
}

fn Problem.weight(self, word: Str) -> Int {
  if @is_common(word) { return 1 }
  var weight = 2, sharing = @entries_with(word)
  while 2 * sharing <= @entries.size { (weight, sharing) = (weight + 1, 2 * sharing) }
  weight
}

fn Problem.typos(self, typed: Str, word: Str) -> Int? {
  if typed == word { return 0 }
  letters = typed.char_list()
  if letters[0].is_digit() or letters[letters.size - 1].is_digit() { return none }
  if @is_common(typed) { none } else { plain_typos.typos_in(typed, word) }
}

fn Problem.text_words(self) -> List<TextWord> {
  var words = List<TextWord>()
  for token, phrase in @tokens {
    for typed in phrase.words {
      words.push(TextWord { typed, token, is_distinctive: @is_distinctive(typed) })
    }
  }

  words
}

// Says that the text's words from `from` up to `to` can be read as the name's from `first` up to
// `end`.
data Link { from: Int, to: Int, first: Int, end: Int, typos: Int = 0 }

fn Link.gaps(self) -> Int { (@to - @from - 1) + (@end - @first - 1) }

fn Link.clashes_with(self, other: Link) -> Bool {
  max(@from, other.from) < min(@to, other.to) or max(@first, other.first) < min(@end, other.end)
}

// Returns the characters on the two sides of each gap.
fn sides_of_gaps(parts: [Text]) -> List<(Char, Char)> {
  List.filled_by(parts.size - 1, i => {
    (parts[i].char_list().reversed()[0], parts[i + 1].char_list()[0])
  })
}

fn Problem.may_respace(self, typed: [Text], name: [Text]) -> Bool {
  if not @joins_and_splits or typed.join("") != name.join("") { return false }
  if typed.any(word => @is_common(word)) { return false }
  if (sides_of_gaps(typed) + sides_of_gaps(name)).any(((a, b)) => a.is_digit() and b.is_digit()) {
    return false
  }

  for i, (before, after) in sides_of_gaps(typed) {
    if typed[i].char_count() == 1 and not before.is_digit() and not after.is_digit() {
      return false
    }

    if typed[i + 1].char_count() == 1 and not after.is_digit() and not before.is_digit() {
      return false
    }
  }

  true
}

// What the dictionary says of one word of a name, and where the text has it, whole or split.
data NameWord { word: Text, weight: Int, is_common: Bool, is_distinctive: Bool, links: List<Link> }

fn Problem.name_word(self, word: Text, typed: [Text]) -> NameWord {
  var links = List<Link>()
  for from, each in typed {
    if @typos(each, word) is some(typos) {
      links.push(Link { from, to: from + 1, first: 0, end: 1, typos })
    }

    for to in from + 2..=min(from + 3, typed.size) {
      if @may_respace(typed[from..to], [word]) { links.push(Link { from, to, first: 0, end: 1 }) }
    }
  }

  NameWord {
    word,
    weight: @weight(word),
    is_common: @is_common(word),
    is_distinctive: @is_distinctive(word),
    links,
  }
}

fn Problem.links(self, name: [NameWord], typed: [Text]) -> List<Link> {
  var links = List<Link>()
  for first, each in name {
    links.append(each.links.map(link => Link { ..link, first, end: first + 1 }))
    for end in first + 2..=min(first + 3, name.size) {
      run = name[first..end].map(part => part.word)
      whole = run.join("")
      for from, word in typed {
        if word == whole and @may_respace([word], run) {
          links.push(Link { from, to: from + 1, first, end })
        }
      }
    }
  }

  links.sorted_by(link => (link.from, link.first))
}

fn greedy_pairing(links: [Link], from: Int, to: Int) -> List<Link> {
  var pairing = List<Link>()
  for typos in 0..=2 {
    for at in from..to {
      after = pairing.last_where(link => link.from < at)?.first else -1
      free = links.filter(link => {
        link.from == at and link.typos == typos and not pairing.any(each => each.clashes_with(link))
      })

      pairing.push(free.min_by(link => (link.first <= after, link.first)) else continue)
      pairing.sort_by(link => link.from)
    }
  }

  pairing
}

// A name's word is in doubt if it has a link that rules out another, or starts a join of three.
fn is_too_doubtful(links: [Link]) -> Bool {
  var in_doubt = Set<Int>()
  for link in links {
    if link.end - link.first == 3 { in_doubt.add(link.first) }
    if links.any(other => other != link and other.clashes_with(link)) {
      for j in link.first..link.end { in_doubt.add(j) }
    }
  }

  in_doubt.size > 6
    or (links.any(link => link.gaps() > 0) and links.count(link => in_doubt.has(link.first)) > 36)
}

// Returns every pairing that starts at `from`, and skips at most `spare` of the span's words.
fn pairings(links: [Link], from: Int, spare: Int) -> List<List<Link>> {
  var all = List<List<Link>>()
  for link in links {
    for at in 0..all.size {
      fits = not all[at].any(each => each.clashes_with(link))
      skipped = link.from - from - all[at].sum(each => each.to - each.from)
      if fits and skipped <= spare { all.push(all[at] + [link]) }
    }

    if link.from == from { all.push([link]) }
  }

  all
}

// Returns the pairings to try for the words from `from` up to `to`. With too many words in doubt,
// that's a first guess, and whatever would be tried if there were no joins or splits.
fn Problem.pairings_to_try(self, links: [Link], from: Int, to: Int) -> List<List<Link>> {
  if not is_too_doubtful(links) { return pairings(links, from, (100 - @threshold) / 10) }

  plain = links.filter(link => link.gaps() == 0)
  [greedy_pairing(links, from, to)]
    + if plain == links { [] } else { @pairings_to_try(plain, from, to) }
}

// Reads some words by one pairing, whatever the similarity comes to. Returns its score too.
fn read_by(
  pairing: [Link],
  id: Str,
  text: Str,
  name: [NameWord],
  words: [TextWord],
) -> (Int, Reading) {
  var found = 0, points = -1, swaps = 0, extra_words = 0, matched_words = List<MatchedWord>()
  for k, link in pairing {
    (own, typed) = (name[link.first..link.end], words[link.from..link.to])
    for each in own {
      letters = each.word.char_count()
      found += each.weight * (100 * (letters - 2 * link.typos) / letters)
      matched_words.push(MatchedWord {
        word: each.word,
        token: words[link.from].token,
        end: words[link.to - 1].token + 1,
        typos: link.typos,
        is_distinctive: each.is_distinctive and typed.any(piece => piece.is_distinctive),
      })
    }

    for _ in typed {
      points += if own.all(each => each.is_common) { 1 } else { 2 }
    }

    if k > 0 {
      swaps += Int(link.first < pairing[k - 1].first)
      extra_words += link.from - pairing[k - 1].to
    }
  }

  var missing_words = List<Text>()
  for j, each in name {
    if not pairing.any(link => link.first <= j < link.end) { missing_words.push(each.word) }
  }

  gaps = pairing.sum(link => link.gaps())
  similarity = found / name.sum(each => each.weight) - 10 * extra_words - 5 * swaps - 5 * gaps
  reading = Reading {
    id,
    name: text,
    similarity,
    matched_words,
    missing_words,
    extra_words,
    swaps,
    gaps,
  }

  (similarity * points, reading)
}

// Returns what a word has before, between and after its numbers.
fn around_numbers(word: Str) -> List<Text> {
  var parts: List<Text> = [""], is_in_number = false
  for c in word.chars {
    was_in_number = is_in_number
    is_in_number = c is '0'..='9' | '.' | ',' | '/'
    if not is_in_number { parts[parts.size - 1].push_char(c) }
    if is_in_number and not was_in_number { parts.push("") }
  }

  parts
}

// Returns the positions of each run of up to three words that's only cut between a letter and a
// digit, and those words run together.
fn sizes_in(words: [Text]) -> List<(List<Int>, Text)> {
  var sizes = List<(List<Int>, Text)>()
  for from in 0..words.size {
    for to in from + 1..=min(from + 3, words.size) {
      if sides_of_gaps(words[from..to]).any(((a, b)) => a.is_digit() == b.is_digit()) { continue }
      sizes.push((List.filled_by(to - from, n => from + n), words[from..to].join("")))
    }
  }

  sizes
}

// The positions of a size of the text and one of the name, which differ in their numbers alone.
data Mismatch { in_text: List<Int>, in_name: List<Int> }

fn mismatches_of(name: [Text], typed: [Text]) -> List<Mismatch> {
  var mismatches = List<Mismatch>()
  for (in_name, own) in sizes_in(name) {
    if around_numbers(own).size == 1 { continue }
    for (in_text, other) in sizes_in(typed) {
      if own != other and around_numbers(own) == around_numbers(other) {
        mismatches.push(Mismatch { in_text, in_name })
      }
    }
  }

  mismatches
}

// `missing` is how many of the name's words the pairing lacks.
fn Problem.contradicts(
  self,
  mismatch: Mismatch,
  pairing: [Link],
  missing: Int,
  words: [TextWord],
) -> Bool {
  Mismatch { in_text, in_name } = mismatch
  (first, last) = (pairing[0].from, pairing[pairing.size - 1].to - 1)
  low = words[min(in_text[0], first)].token
  high = words[max(in_text[in_text.size - 1], last)].token
  not in_name.any(at => pairing.any(link => link.first <= at < link.end))
    and not in_text.any(at => pairing.any(link => link.from <= at < link.to))
    and in_text.any(at => first - missing <= at <= last + missing)
    and not @boundaries.any(at => low < at <= high)
}

fn Problem.best_by_span(self) -> Map<(Int, Int), Best> {
  words = @text_words()
  typed = words.map(word => word.typed)
  var by_span = Map<(Int, Int), Best>(), known = Map<Text, NameWord>()
  for entry in @entries {
    for phrase in entry.names {
      name =
        phrase.words.map(word => copy known.get_or_insert_by(word, () => @name_word(word, typed)))
      links = @links(name, typed)
      if links.is_empty() { continue }
      mismatches = mismatches_of(phrase.words, typed)
      for to in Set.of(links.map(link => link.to)) {
        for from in Set.of(links.map(link => link.from)) {
          if not 0 < to - from <= 3 * name.size + (100 - @threshold) / 10 { continue }
          (start, end) = (words[from].token, words[to - 1].token + 1)
          if @boundaries.any(at => start < at < end) { continue }
          inside = links.filter(link => from <= link.from and link.to <= to)
          for pairing in @pairings_to_try(inside, from, to) {
            if pairing.first()?.from != from or pairing.last()?.to != to { continue }
            (score, reading) = read_by(pairing, entry.id, phrase.text, name, words)
            if reading.similarity < @threshold { continue }
            if not reading.matched_words.any(each => each.is_distinctive) { continue }
            missing = reading.missing_words.size
            if mismatches.any(each => @contradicts(each, pairing, missing, words)) { continue }

            edit best = by_span.get_or_insert((start, end), Best {})
            if score > best.score { best = Best { score } }
            if score == best.score { best.readings.push(reading) }
          }
        }
      }
    }
  }

  by_span
}

// Of the choices with the highest total, the last span ends as early as it can, and is then as long
// as it can be.
fn best_spans(by_span: Map<(Int, Int), Best>, size: Size) -> List<(Int, Int)> {
  var totals = List.filled(size + 1, 0), choices = List.filled(size + 1, List<(Int, Int)>())
  for end in 1..=size {
    (totals[end], choices[end]) = (totals[end - 1], copy choices[end - 1])
    for start in 0..end {
      total = totals[start] + (by_span.get((start, end))?.score else continue)
      if total > totals[end] {
        totals[end] = total
        choices[end] = choices[start] + [(start, end)]
      }
    }
  }

  choices[size]
}

// Returns the highest total that the tokens from `from` up to `to` can make by themselves.
fn best_total(by_span: Map<(Int, Int), Best>, from: Int, to: Int) -> Int {
  var totals = List.filled(to + 1, 0)
  for end in from + 1..=to {
    totals[end] = totals[end - 1]
    for start in from..end {
      totals[end] = max(totals[end], totals[start] + (by_span.get((start, end))?.score else 0))
    }
  }

  totals[to]
}

// Returns the spans that some best choice has, by their starts and then their ends.
fn contenders(by_span: Map<(Int, Int), Best>, size: Size) -> List<(Int, Int)> {
  highest = best_total(by_span, 0, size)
  by_span.keys().sorted().filter(((start, end)) => {
    around = best_total(by_span, 0, start) + best_total(by_span, end, size)
    around + by_span[(start, end)].score == highest
  })
}

// Returns the id, start and end of each of a chosen span's rivals.
fn Problem.rivals(
  self,
  chosen: (Int, Int),
  contenders: [(Int, Int)],
  by_span: Map<(Int, Int), Best>,
) -> List<(Text, Int, Int)> {
  overlapping = contenders.filter(span => max(span.0, chosen.0) < min(span.1, chosen.1))
  @entries.filter_map(entry => {
    if by_span[chosen].ids().has(entry.id) { return none }
    (start, end) = try overlapping.first_where(span => by_span[span].ids().has(entry.id))
    (entry.id, start, end)
  })
}

// There are few words, and some are a typo or two apart, so names overlap and tie.
const usual_words: List<Text> = [
  "of", "that", "thai", "nut", "m8", "bolt", "boat", "belt", "washer", "fastener", "fastened",
]

// Many of these spell each other, and not all of them may.
const compound_words: List<Text> = [
  "of", "that", "ofthat", "thatch", "ch", "head", "light", "headlight", "lights", "s", "headlights",
  "m", "8", "m8", "88", "8m", "m88",
]

// Writes the words with any case, accents and punctuation, none of which should matter.
fn written(edit rng: random.Rng, words: [Text]) -> Phrase {
  separators = [" ", "-", "/", ", ", "’", " & "]
  var text = words.join(separators[rng.below(separators.size)])
  for digit in "0123456789".chars {
    // A slash or an apostrophe between two digits may be part of a number.
    text = text.replace("/{digit}", " / {digit}").replace("’{digit}", " ’{digit}")
  }

  if rng.chance(0.2) { text = text.upper_ascii() }
  if rng.chance(0.2) { text = text.replace("e", "é") }
  if rng.chance(0.2) { text = "({text})." }
  Phrase { text, words }
}

fn random_words(edit rng: random.Rng, vocabulary: [Text]) -> List<Text> {
  var words = List<Text>()
  for _ in 0..1 + rng.below(1 + rng.below(5)) { words.push(vocabulary[rng.below(vocabulary.size)]) }

  words
}

fn garbled(edit rng: random.Rng, name: [Text]) -> List<Text> {
  var words = List<Text>()
  for word in name {
    match rng.below(10) {
      0 => {}
      1 => words.push(plain_typos.misspell(edit rng, word))
      2 => words.insert(rng.below(words.size + 1), word)
      3 => words.append(List<Text>.filled(1 + rng.below(4), "x") + [word])
      else => words.push(word)
    }
  }

  words
}

// In half of the texts, a token may have several words or none.
fn random_tokens(edit rng: random.Rng, words: [Text]) -> List<Phrase> {
  is_uneven = rng.chance(0.5)
  var tokens = List<Phrase>(), rest = words
  while not rest.is_empty() {
    next = rest.first_items(if is_uneven and rng.chance(0.5) { rng.below(5) } else { 1 })
    tokens.push(written(edit rng, next))
    rest = rest[next.size..]
  }

  tokens
}

fn random_problem(edit rng: random.Rng, vocabulary: [Text] = usual_words) -> Problem {
  var entries = List<ModelEntry>(), names = List<List<Text>>()
  for id in 0..1 + rng.below(8) {
    var own: List<List<Text>> = [random_words(edit rng, vocabulary)]
    while own.size < 3 and rng.chance(0.5) {
      own.push(
        if rng.chance(0.7) and rng.choice(names) is some(other) {
          other
        } else {
          random_words(edit rng, vocabulary)
        }
      )
    }

    entries.push(ModelEntry { id: "{id}", names: own.map(name => written(edit rng, name)) })
    names.append(own)
  }

  var words = List<Text>()
  while words.size < 12 {
    name = names[rng.below(names.size)]
    words.append(garbled(edit rng, name))
  }

  tokens = random_tokens(edit rng, words)
  var boundaries = List<Int>(), common = List<Phrase>()
  for _ in 0..rng.below(4) { boundaries.push(rng.below(tokens.size + 1)) }
  if rng.chance(0.5) { common = random_tokens(edit rng, ["of", "that"]) }
  Problem {
    entries,
    common,
    max_entries: if rng.chance(0.2) { none } else { rng.below(7) },
    tokens,
    boundaries,
    threshold: if rng.chance(0.2) { 100 } else { 1 + rng.below(100) },
  }
}

// Runs words together and cuts them apart anywhere, whether or not the rules allow it.
fn respaced(edit rng: random.Rng, words: [Text]) -> List<Text> {
  var text = ""
  for word in words {
    for at, c in word.char_list() {
      if rng.chance(if at == 0 { 0.7 } else { 0.12 }) { text.add(" ") }
      text.push_char(c)
    }
  }

  text.words().map(word => "{word}")
}

fn respaced_problem(edit rng: random.Rng) -> Problem {
  problem = random_problem(edit rng, if rng.chance(0.7) { compound_words } else { usual_words })
  tokens = random_tokens(edit rng, respaced(edit rng, problem.tokens.flat_map(each => each.words)))
  boundaries = problem.boundaries.map(_ => rng.below(tokens.size + 1))
  Problem { ..problem, tokens, boundaries, joins_and_splits: rng.chance(0.9) }
}

// One long name has few words, so many of them are in doubt.
fn doubtful_problem(edit rng: random.Rng) -> Problem {
  vocabulary = ["ha", "haha", "tick", "tock", "ticktock", "bell"].first_items(2 + rng.below(5))
  name = List.filled_by(5 + rng.below(4), _ => "{vocabulary[rng.below(vocabulary.size)]}")
  Problem {
    entries: [ModelEntry { id: "clock", names: [written(edit rng, name)] }],
    common: [],
    max_entries: none,
    tokens: random_tokens(edit rng, respaced(edit rng, name)),
    boundaries: [],
    threshold: 65 + rng.below(30),
  }
}

// Many of these differ only in their numbers, and some are the pieces of others.
const numbered_words: List<Text> = [
  "m", "8", "10", "m8", "m10", "mm", "8mm", "10mm", "bolt", "x", "8x10", "10x8", "of", "0.5", "1,5",
]

// The text has a name's words, or any others, and often cuts one between a letter and a digit.
fn numbered_problem(edit rng: random.Rng) -> Problem {
  vocabulary = numbered_words.first_items(4 + rng.below(12))
  name = List.filled_by(2 + rng.below(4), _ => "{vocabulary[rng.below(vocabulary.size)]}")
  var words = List<Text>()
  for own in name + name.first_items(rng.below(3)) {
    for _ in 0..1 + rng.below(2) {
      word = if rng.chance(0.6) { own } else { vocabulary[rng.below(vocabulary.size)] }
      cut = if rng.chance(0.5) { word.replace("m8", "m 8").replace("0m", "0 m") } else { word }
      words.append(cut.words().map(piece => "{piece}"))
    }
  }

  tokens = random_tokens(edit rng, words)
  Problem {
    entries: [ModelEntry { id: "part", names: [written(edit rng, name)] }],
    common: random_tokens(edit rng, if rng.chance(0.2) { ["of", "mm"] } else { [] }),
    max_entries: none,
    tokens,
    boundaries: List.filled_by(rng.below(2), _ => rng.below(tokens.size + 1)),
    threshold: 1 + rng.below(70),
    joins_and_splits: rng.chance(0.7),
  }
}

// Returns a few sizes, each cut or not wherever a letter meets a digit.
fn random_sizes(edit rng: random.Rng) -> List<Text> {
  patterns = ["# mm", "# mm", "# x #", "x", "box", "m #", "# inch"]
  var text = ""
  for _ in 0..2 + rng.below(3) {
    for part in patterns[rng.below(patterns.size)].words() {
      text.add(part.replace("#", "{1 + rng.below(3)}"))
      if rng.chance(0.6) { text.add(" ") }
    }

    text.add(" ")
  }

  text.words().map(word => "{word}")
}

// The name repeats its units and numbers, so it matters which copy of a word is the missing one.
fn sized_problem(edit rng: random.Rng) -> Problem {
  Problem {
    entries: [ModelEntry { id: "box", names: [written(edit rng, random_sizes(edit rng))] }],
    common: [],
    max_entries: none,
    tokens: random_tokens(edit rng, random_sizes(edit rng)),
    boundaries: [],
    threshold: 1 + rng.below(50),
    joins_and_splits: rng.chance(0.5),
  }
}

// Grows the dictionary to `size` entries, with many of its words at the default limit or just over.
fn crowded_problem(edit rng: random.Rng, size: Int, limit: Int) -> Problem {
  var problem = Problem { ..random_problem(edit rng), max_entries: none }
  var extra = List.filled_by(size - problem.entries.size, n => {
    var words = List<Text>()
    words.push("n{n % 7}")
    words
  })

  for word in usual_words {
    if rng.chance(0.3) { continue }
    first = rng.below(extra.size)
    for step in 0..limit + rng.below(2) - problem.entries_with(word) {
      extra[(first + step) % extra.size].push(word)
    }
  }

  for n, name in extra {
    problem.entries.push(ModelEntry { id: "extra {n}", names: [written(edit rng, name)] })
  }

  rng.shuffle(edit problem.entries)
  problem
}

// The names are runs of the text's own words, so many choices of spans have the same total.
fn contested_problem(edit rng: random.Rng) -> Problem {
  words = List.filled_by(4 + rng.below(8), n => "w{n}")
  var entries = List<ModelEntry>()
  for id in 0..2 + rng.below(4) {
    var names = List<Phrase>()
    for _ in 0..1 + rng.below(4) {
      name = words[rng.below(words.size)..].first_items(1 + rng.below(4))
      names.push(written(edit rng, name))
    }

    entries.push(ModelEntry { id: "{id}", names })
  }

  tokens = random_tokens(edit rng, words)
  boundaries: List<Int> = [rng.below(tokens.size + 1)]
  Problem { entries, common: [], max_entries: none, tokens, boundaries, threshold: 65 }
}

// The names are variants of one, and the text lists some, so a span may have many matches.
fn variants_problem(edit rng: random.Rng) -> Problem {
  vocabulary = if rng.chance(0.5) { compound_words } else { usual_words }
  stem = random_words(edit rng, vocabulary)
  var entries = List<ModelEntry>(), words = List<Text>()
  for id in 0..8 + rng.below(12) {
    var name = copy stem
    name.insert(rng.below(stem.size + 1), vocabulary[rng.below(vocabulary.size)])
    entries.push(ModelEntry { id: "{id}", names: [written(edit rng, name)] })
    if words.size < 8 {
      words.append(garbled(edit rng, if rng.chance(0.5) { name } else { stem }))
    }
  }

  tokens = random_tokens(edit rng, if rng.chance(0.3) { respaced(edit rng, words) } else { words })
  Problem {
    entries,
    common: [],
    max_entries: none,
    tokens,
    boundaries: [],
    threshold: 1 + rng.below(70),
  }
}

fn Problem.dictionary(self) -> Dictionary {
  entries = @entries.map(entry => {
    texts = entry.names.map(name => name.text)
    Entry { id: entry.id, name: texts[0], aliases: texts[1..] }
  })

  common_words = @common.map(phrase => phrase.text)
  Dictionary.new_lossy(entries, Options {
    common_words,
    max_entries_per_word: @max_entries,
    joins_and_splits: @joins_and_splits,
  })
}

fn check(problem: Problem) {
  tokens = problem.tokens.map(token => token.text)
  found = problem.dictionary().find(tokens, problem.boundaries, problem.threshold)
  by_span = problem.best_by_span()
  spans = best_spans(by_span, tokens.size)
  expect found.map(mention => (Int(mention.start), Int(mention.end))) == spans

  for mention in found {
    covered = problem.tokens[mention.start..mention.end]
    expect covered.any(token => token.words.any(word => problem.is_distinctive(word)))
  }

  bests = spans.map(span => by_span.get(span) else Best {})
  contending = contenders(by_span, tokens.size)
  rivals = spans.map(span => problem.rivals(span, contending, by_span))
  var certain = List<Text>()
  for at, best in bests {
    if best.ids().size == 1 and rivals[at].is_empty() { certain.append(best.ids()) }
  }

  for at, mention in found {
    ids = bests[at].ids()
    supported = ids.filter(id => certain.has(id))
    kept = if supported.is_empty() { ids } else { supported }
    expect mention.score > 0 and mention.score == bests[at].score
    expect mention.readings.map(reading => reading.id) == kept
    expect mention.ruled_out.map(reading => reading.id) == ids.filter(id => not kept.has(id))
    for reading in mention.readings + mention.ruled_out { check_reading(reading, bests[at]) }

    expect mention.rivals.map(each => (each.reading.id, Int(each.start), Int(each.end)))
      == rivals[at]
    for rival in mention.rivals {
      best = by_span[(rival.start, rival.end)]
      expect rival.score == best.score
      check_reading(rival.reading, best)
    }
  }

  // No entry that some best choice has is missing from the whole answer.
  shown =
    found.flat_map(each => each.readings + each.ruled_out + each.rivals.map(rival => rival.reading))
  for span in contending {
    expect by_span[span].ids().all(id => shown.any(reading => reading.id == id))
  }
}

// One name may match a span's words in two ways that are equally good, and either will do.
fn check_reading(reading: Reading, best: Best) {
  own = best.readings.filter(each => each.id == reading.id)
  expect own.has(reading) and own.all(each => each.similarity <= reading.similarity)
  expect own.first_where(each => each.similarity == reading.similarity)?.name == reading.name
}

test "the mentions are the ones that the plain model finds" (seed: u64) {
  var rng = random.new(seed)
  for _ in 0..5 { check(random_problem(edit rng)) }
}

test "so are they when words are run together and cut apart" (seed: u64) {
  var rng = random.new(seed)
  for _ in 0..5 { check(respaced_problem(edit rng)) }
}

test "so are they when joins and splits put many words in doubt" (seed: u64) {
  var rng = random.new(seed)
  check(doubtful_problem(edit rng))
}

test "so are they when the text has other numbers than the name" (seed: u64) {
  var rng = random.new(seed)
  for _ in 0..10 { check(numbered_problem(edit rng)) }
}

test "so are they when the name and the text each have several sizes, spaced at random" (
  seed: u64,
) {
  var rng = random.new(seed)
  for _ in 0..20 { check(sized_problem(edit rng)) }
}

test "so are they when many entries differ in their numbers" (seed: u64) {
  var rng = random.new(seed)

  // A misspelling could move a "." or a "," from between its digits, and so make other words.
  vocabulary = numbered_words.filter(word => not word.has('.') and not word.has(','))
  for _ in 0..5 { check(random_problem(edit rng, vocabulary)) }
}

test "so are they when many choices are equally good" (seed: u64) {
  var rng = random.new(seed)
  for _ in 0..20 { check(contested_problem(edit rng)) }
}

test "so are they when the text is a list of one name's variants" (seed: u64) {
  var rng = random.new(seed)
  for _ in 0..2 { check(variants_problem(edit rng)) }
}

test "so are they when words are at the default limit of 20 entries" (seed: u64) {
  var rng = random.new(seed)
  check(crowded_problem(edit rng, 40 + rng.below(200), 20))
}

test "so are they when words are at the default limit of 1% of the entries" {
  var rng = random.new(each(0..10))
  (size, limit) = each((2_099, 20), (2_100, 21), (3_050, 30))
  check(crowded_problem(edit rng, size, limit))
}

fn check_totals(problem: Problem) {
  on = Problem { ..problem, joins_and_splits: true }.dictionary()
  off = Problem { ..problem, joins_and_splits: false }.dictionary()
  for end in 1..=problem.tokens.size {
    tokens = problem.tokens[..end].map(token => token.text)
    expect on.find(tokens, [], problem.threshold).sum(mention => mention.score)
      >= off.find(tokens, [], problem.threshold).sum(mention => mention.score)
  }
}

test "turning joins and splits on never lowers a total" (seed: u64) {
  var rng = random.new(seed)
  check_totals(
    if rng.chance(0.5) { respaced_problem(edit rng) } else { doubtful_problem(edit rng) }
  )
  check_totals(numbered_problem(edit rng))
}
