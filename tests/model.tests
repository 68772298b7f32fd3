// Compares the package with a plain model, which scores every name against every run of words, in
// every pairing, and has no index or windows. Names and tokens are written from known words, so the
// model doesn't depend on how the package splits them.

import mentions { Dictionary, Entry, MatchedWord, Options, Reading }
import random
import ./plain_typos

// A name or a token, and the words that it was written from.
data Phrase { text: Text, words: List<Text> }

data ModelEntry { id: Text, names: List<Phrase> }

data Problem {
  entries: List<ModelEntry>,
  common: List<Phrase>,
  max_entries: Size?,
  tokens: List<Phrase>,
  boundaries: List<Int>,
  threshold: Int,
}

data TextWord { typed: Text, token: Size, is_distinctive: Bool }

// The best score for a span, and every reading that gets it, in the dictionary's order.
data Best { score: Int = 0, readings: List<Reading> = [] }

fn Best.ids(self) -> List<Text> {
  var ids = @readings.map(reading => reading.id)
  ids.dedup()
  ids
}

fn Problem.entries_with(self, word: Str) -> Int {
  @entries.count(entry => entry.names.any(name => name.words.has(word)))
}

fn Problem.is_common(self, word: Str) -> Bool { @common.any(phrase => phrase.words.has(word)) }

fn Problem.is_distinctive(self, word: Str) -> Bool {
  sharing = @entries_with(word)
  is_rare = match @max_entries {
    some(limit) => sharing <= limit
    none => sharing <= 20 or 100 * sharing <= @entries.size
  }

  is_rare and not @is_common(word)
}

fn Problem.weight(self, word: Str) -> Int {
  if @is_common(word) { return 1 }
  var weight = 2, sharing = @entries_with(word)
  while 2 * sharing <= @entries.size { (weight, sharing) = (weight + 1, 2 * sharing) }
  weight
}

fn Problem.points(self, matched: [MatchedWord]) -> Int {
  2 * matched.size - matched.count(each => @is_common(each.word)) - 1
}

fn Problem.typos(self, typed: Str, word: Str) -> Int? {
  if typed == word { return 0 }
  if @is_common(typed) { none } else { plain_typos.typos_in(typed, word) }
}

fn Problem.text_words(self) -> List<TextWord> {
  var words = List<TextWord>()
  for token, phrase in @tokens {
    for typed in phrase.words {
      words.push(TextWord { typed, token, is_distinctive: @is_distinctive(typed) })
    }
  }

  words
}

// What the dictionary says of one word of a name, and its typos in each word of the text.
data NameWord { word: Text, weight: Int, is_distinctive: Bool, typos: List<Int?> }

fn Problem.name_word(self, word: Str, words: [TextWord]) -> NameWord {
  typos = words.map(each => @typos(each.typed, word))
  NameWord { word, weight: @weight(word), is_distinctive: @is_distinctive(word), typos }
}

// `typos[i][j]` compares word i of the span with word j of the name. Returns the j for each i.
fn greedy_pairing(typos: [List<Int?>]) -> List<Int?> {
  var partners = List<Int?>.filled(typos.size, none)
  for count in 0..=2 {
    for i, row in typos {
      if partners[i] is not none { continue }
      after = (partners[..i].filter_map(j => j).last() else -1) + 1
      order = List.filled_by(row.size, step => (after + step) % row.size)
      partners[i] = order.first_where(j => row[j] == count and not partners.has(j))
    }
  }

  partners
}

// Counts the name's words that could go with two words of the span, or with one that could be
// another of the name's.
fn words_in_doubt(typos: [List<Int?>]) -> Int {
  var count = 0
  for j in 0..typos[0].size {
    rows = typos.filter(row => row[j] is not none)
    count += Int(rows.size > 1 or rows.any(row => row.count(each => each is not none) > 1))
  }

  count
}

// Returns every pairing that leaves out at most `spare` of the span's words, and not the first or
// the last.
fn pairings(typos: [List<Int?>], spare: Int) -> List<List<Int?>> {
  var all: List<List<Int?>> = [[]]
  for i, row in typos {
    var longer = List<List<Int?>>()
    for partners in all {
      for j, count in row {
        if count is not none and not partners.has(j) { longer.push(partners + [some(j)]) }
      }

      if 0 < i < typos.size - 1 and partners.count(j => j is none) < spare {
        longer.push(partners + [none])
      }
    }

    all = longer
  }

  all
}

// Returns the ways to read the words from `from` up to `to` as a name that may meet the threshold.
fn Problem.read_as(
  self,
  id: Str,
  text: Str,
  name: [NameWord],
  words: [TextWord],
  from: Int,
  to: Int,
) -> List<Reading> {
  spare = (100 - @threshold) / 10
  if to - from > name.size + spare { return [] }
  typos = List.filled_by(to - from, i => name.map(each => each.typos[from + i]))
  tried = if words_in_doubt(typos) > 6 { [greedy_pairing(typos)] } else { pairings(typos, spare) }
  tried.filter_map(partners => read_by(partners, id, text, name, words, from))
}

// Reads the words that start at `from` by one pairing, whatever the similarity comes to.
fn read_by(
  partners: [Int?],
  id: Str,
  text: Str,
  name: [NameWord],
  words: [TextWord],
  from: Int,
) -> Reading? {
  if partners[0] is none or partners[partners.size - 1] is none { return none }

  var found = 0, matched_words = List<MatchedWord>(), missing_words = List<Text>()
  for i, partner in partners {
    j = partner else continue
    NameWord { word, weight, .. } = name[j]
    count = try name[j].typos[from + i]
    found += weight * (100 * (word.char_count() - 2 * count) / word.char_count())
    token = words[from + i].token
    is_distinctive = name[j].is_distinctive and words[from + i].is_distinctive
    matched_words.push(MatchedWord { word, token, end: token + 1, typos: count, is_distinctive })
  }

  for j, each in name {
    if not partners.has(j) { missing_words.push(each.word) }
  }

  used = partners.filter_map(j => j)
  var swaps = 0
  for k in 1..used.size { swaps += Int(used[k] < used[k - 1]) }
  extra_words = partners.size - used.size
  similarity = found / name.sum(each => each.weight) - 10 * extra_words - 5 * swaps
  Reading { id, name: text, similarity, matched_words, missing_words, extra_words, swaps, gaps: 0 }
}

fn Problem.best_by_span(self) -> Map<(Int, Int), Best> {
  words = @text_words()
  var by_span = Map<(Int, Int), Best>(), known = Map<Text, NameWord>()
  for entry in @entries {
    for phrase in entry.names {
      name =
        phrase.words.map(word => copy known.get_or_insert_by(word, () => @name_word(word, words)))
      is_in_name = List.filled_by(words.size, i => name.any(each => each.typos[i] is not none))
      for last in 0..words.size {
        if not is_in_name[last] { continue }
        for first in 0..=last {
          (start, end) = (words[first].token, words[last].token + 1)
          if not is_in_name[first] or @boundaries.any(at => start < at < end) { continue }
          for reading in @read_as(entry.id, phrase.text, name, words, first, last + 1) {
            if reading.similarity < @threshold { continue }
            if not reading.matched_words.any(each => each.is_distinctive) { continue }

            score = reading.similarity * @points(reading.matched_words)
            edit best = by_span.get_or_insert((start, end), Best {})
            if score > best.score { best = Best { score } }
            if score == best.score { best.readings.push(reading) }
          }
        }
      }
    }
  }

  by_span
}

// Of the choices with the highest total, the last span ends as early as it can, and is then as long
// as it can be.
fn best_spans(by_span: Map<(Int, Int), Best>, size: Size) -> List<(Int, Int)> {
  var totals = List.filled(size + 1, 0), choices = List.filled(size + 1, List<(Int, Int)>())
  for end in 1..=size {
    (totals[end], choices[end]) = (totals[end - 1], copy choices[end - 1])
    for start in 0..end {
      total = totals[start] + (by_span.get((start, end))?.score else continue)
      if total > totals[end] {
        totals[end] = total
        choices[end] = choices[start] + [(start, end)]
      }
    }
  }

  choices[size]
}

// Returns the highest total that the tokens from `from` up to `to` can make by themselves.
fn best_total(by_span: Map<(Int, Int), Best>, from: Int, to: Int) -> Int {
  var totals = List.filled(to + 1, 0)
  for end in from + 1..=to {
    totals[end] = totals[end - 1]
    for start in from..end {
      totals[end] = max(totals[end], totals[start] + (by_span.get((start, end))?.score else 0))
    }
  }

  totals[to]
}

// Returns the spans that some best choice has, by their starts and then their ends.
fn contenders(by_span: Map<(Int, Int), Best>, size: Size) -> List<(Int, Int)> {
  highest = best_total(by_span, 0, size)
  by_span.keys().sorted().filter(((start, end)) => {
    around = best_total(by_span, 0, start) + best_total(by_span, end, size)
    around + by_span[(start, end)].score == highest
  })
}

// Returns the id, start and end of each of a chosen span's rivals.
fn Problem.rivals(
  self,
  chosen: (Int, Int),
  contenders: [(Int, Int)],
  by_span: Map<(Int, Int), Best>,
) -> List<(Text, Int, Int)> {
  overlapping = contenders.filter(span => max(span.0, chosen.0) < min(span.1, chosen.1))
  @entries.filter_map(entry => {
    if by_span[chosen].ids().has(entry.id) { return none }
    (start, end) = try overlapping.first_where(span => by_span[span].ids().has(entry.id))
    (entry.id, start, end)
  })
}

// There are few words, and some are a typo or two apart, so names overlap and tie.
const vocabulary: List<Text> = [
  "of", "that", "thai", "nut", "m8", "bolt", "boat", "belt", "washer", "fastener", "fastened",
]

// Writes the words with any case, accents and punctuation, none of which should matter.
fn written(edit rng: random.Rng, words: [Text]) -> Phrase {
  separators = [" ", "-", "/", ", ", "’", " & "]
  var text = words.join(separators[rng.below(separators.size)])
  text = text.replace("8/8", "8 / 8")  // A slash between two digits is part of a number.
  if rng.chance(0.2) { text = text.upper_ascii() }
  if rng.chance(0.2) { text = text.replace("e", "é") }
  if rng.chance(0.2) { text = "({text})." }
  Phrase { text, words }
}

fn random_words(edit rng: random.Rng) -> List<Text> {
  var words = List<Text>()
  for _ in 0..1 + rng.below(1 + rng.below(5)) { words.push(vocabulary[rng.below(vocabulary.size)]) }

  words
}

fn garbled(edit rng: random.Rng, name: [Text]) -> List<Text> {
  var words = List<Text>()
  for word in name {
    match rng.below(10) {
      0 => {}
      1 => words.push(plain_typos.misspell(edit rng, word))
      2 => words.insert(rng.below(words.size + 1), word)
      3 => words.append(List<Text>.filled(1 + rng.below(4), "x") + [word])
      else => words.push(word)
    }
  }

  words
}

// In half of the texts, a token may have several words or none.
fn random_tokens(edit rng: random.Rng, words: [Text]) -> List<Phrase> {
  is_uneven = rng.chance(0.5)
  var tokens = List<Phrase>(), rest = words
  while not rest.is_empty() {
    next = rest.first_items(if is_uneven and rng.chance(0.5) { rng.below(5) } else { 1 })
    tokens.push(written(edit rng, next))
    rest = rest[next.size..]
  }

  tokens
}

fn random_problem(edit rng: random.Rng) -> Problem {
  var entries = List<ModelEntry>(), names = List<List<Text>>()
  for id in 0..1 + rng.below(8) {
    var own: List<List<Text>> = [random_words(edit rng)]
    while own.size < 3 and rng.chance(0.5) {
      own.push(
        if rng.chance(0.7) and rng.choice(names) is some(other) {
          other
        } else {
          random_words(edit rng)
        }
      )
    }

    entries.push(ModelEntry { id: "{id}", names: own.map(name => written(edit rng, name)) })
    names.append(own)
  }

  var words = List<Text>()
  while words.size < 12 {
    name = names[rng.below(names.size)]
    words.append(garbled(edit rng, name))
  }

  tokens = random_tokens(edit rng, words)
  var boundaries = List<Int>(), common = List<Phrase>()
  for _ in 0..rng.below(4) { boundaries.push(rng.below(tokens.size + 1)) }
  if rng.chance(0.5) { common = random_tokens(edit rng, ["of", "that"]) }
  Problem {
    entries,
    common,
    max_entries: if rng.chance(0.2) { none } else { rng.below(7) },
    tokens,
    boundaries,
    threshold: if rng.chance(0.2) { 100 } else { 1 + rng.below(100) },
  }
}

// Grows the dictionary to `size` entries, with many of its words at the default limit or just over.
fn crowded_problem(edit rng: random.Rng, size: Int, limit: Int) -> Problem {
  var problem = Problem { ..random_problem(edit rng), max_entries: none }
  var extra = List.filled_by(size - problem.entries.size, n => {
    var words = List<Text>()
    words.push("n{n % 7}")
    words
  })

  for word in vocabulary {
    if rng.chance(0.3) { continue }
    first = rng.below(extra.size)
    for step in 0..limit + rng.below(2) - problem.entries_with(word) {
      extra[(first + step) % extra.size].push(word)
    }
  }

  for n, name in extra {
    problem.entries.push(ModelEntry { id: "extra {n}", names: [written(edit rng, name)] })
  }

  rng.shuffle(edit problem.entries)
  problem
}

// The names are runs of the text's own words, so many choices of spans have the same total.
fn contested_problem(edit rng: random.Rng) -> Problem {
  words = List.filled_by(4 + rng.below(8), n => "w{n}")
  var entries = List<ModelEntry>()
  for id in 0..2 + rng.below(4) {
    var names = List<Phrase>()
    for _ in 0..1 + rng.below(4) {
      name = words[rng.below(words.size)..].first_items(1 + rng.below(4))
      names.push(written(edit rng, name))
    }

    entries.push(ModelEntry { id: "{id}", names })
  }

  tokens = random_tokens(edit rng, words)
  boundaries: List<Int> = [rng.below(tokens.size + 1)]
  Problem { entries, common: [], max_entries: none, tokens, boundaries, threshold: 65 }
}

fn Problem.dictionary(self) -> Dictionary {
  entries = @entries.map(entry => {
    texts = entry.names.map(name => name.text)
    Entry { id: entry.id, name: texts[0], aliases: texts[1..] }
  })

  common_words = @common.map(phrase => phrase.text)
  Dictionary.new_lossy(entries, Options { common_words, max_entries_per_word: @max_entries })
}

fn check(problem: Problem) {
  tokens = problem.tokens.map(token => token.text)
  found = problem.dictionary().find(tokens, problem.boundaries, problem.threshold)
  by_span = problem.best_by_span()
  spans = best_spans(by_span, tokens.size)
  expect found.map(mention => (Int(mention.start), Int(mention.end))) == spans

  for mention in found {
    covered = problem.tokens[mention.start..mention.end]
    expect covered.any(token => token.words.any(word => problem.is_distinctive(word)))
  }

  bests = spans.map(span => by_span.get(span) else Best {})
  contending = contenders(by_span, tokens.size)
  rivals = spans.map(span => problem.rivals(span, contending, by_span))
  var certain = List<Text>()
  for at, best in bests {
    if best.ids().size == 1 and rivals[at].is_empty() { certain.append(best.ids()) }
  }

  for at, mention in found {
    ids = bests[at].ids()
    supported = ids.filter(id => certain.has(id))
    kept = if supported.is_empty() { ids } else { supported }
    expect mention.score > 0 and mention.score == bests[at].score
    expect mention.readings.map(reading => reading.id) == kept
    expect mention.ruled_out.map(reading => reading.id) == ids.filter(id => not kept.has(id))
    for reading in mention.readings + mention.ruled_out { check_reading(reading, bests[at]) }

    expect mention.rivals.map(each => (each.reading.id, Int(each.start), Int(each.end)))
      == rivals[at]
    for rival in mention.rivals {
      best = by_span[(rival.start, rival.end)]
      expect rival.score == best.score
      check_reading(rival.reading, best)
    }
  }

  // No entry that some best choice has is missing from the whole answer.
  shown =
    found.flat_map(each => each.readings + each.ruled_out + each.rivals.map(rival => rival.reading))
  for span in contending {
    expect by_span[span].ids().all(id => shown.any(reading => reading.id == id))
  }
}

// One name may match a span's words in two ways that are equally good, and either will do.
fn check_reading(reading: Reading, best: Best) {
  own = best.readings.filter(each => each.id == reading.id)
  expect own.has(reading) and own.all(each => each.similarity <= reading.similarity)
  expect own.first_where(each => each.similarity == reading.similarity)?.name == reading.name
}

test "the mentions are the ones that the plain model finds" (seed: u64) {
  var rng = random.new(seed)
  for _ in 0..5 { check(random_problem(edit rng)) }
}

test "so are they when many choices are equally good" (seed: u64) {
  var rng = random.new(seed)
  for _ in 0..20 { check(contested_problem(edit rng)) }
}

test "so are they when words are at the default limit of 20 entries" (seed: u64) {
  var rng = random.new(seed)
  check(crowded_problem(edit rng, 40 + rng.below(200), 20))
}

test "so are they when words are at the default limit of 1% of the entries" {
  var rng = random.new(each(0..10))
  (size, limit) = each((2_099, 20), (2_100, 21), (3_050, 30))
  check(crowded_problem(edit rng, size, limit))
}
