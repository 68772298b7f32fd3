// Compares the package with a plain model, which scores every name against every span and has no
// index or windows. Its tokens are single words in lower case.

import mentions { Dictionary, Entry, Options }
import random
import ./plain_typos

data Problem {
  entries: List<Entry>,
  common_words: List<Text>,
  max_entries: Size,
  tokens: List<Text>,
  boundaries: List<Int>,
  threshold: Int,
}

// The best score for a span, and the entries that get it.
data Best { score: Int = 0, ids: List<Text> = [] }

fn names_of(entry: Entry) -> List<Text> { [entry.name] + entry.aliases }

fn Problem.entries_with(self, word: Str) -> Int {
  @entries.count(entry => names_of(entry).any(name => name.words().has(word)))
}

fn Problem.is_distinctive(self, word: Str) -> Bool {
  not @common_words.has(word) and @entries_with(word) <= @max_entries
}

fn Problem.weight(self, word: Str) -> Int {
  if @common_words.has(word) { return 1 }
  var weight = 2, sharing = @entries_with(word)
  while 2 * sharing <= @entries.size { (weight, sharing) = (weight + 1, 2 * sharing) }
  weight
}

fn Problem.points(self, matched: [Str]) -> Int {
  2 * matched.size - matched.count(word => @common_words.has(word)) - 1
}

fn Problem.typos(self, typed: Str, word: Str) -> Int? {
  if typed == word { return 0 }
  if @common_words.has(typed) { none } else { plain_typos.typos_in(typed, word) }
}

// `typos[i][j]` compares word i of the span with word j of the name. Returns the j for each i.
fn pairing(typos: [List<Int?>]) -> List<Int?> {
  var partners = List<Int?>.filled(typos.size, none)
  for count in 0..=2 {
    for i, row in typos {
      if partners[i] is not none { continue }
      after = (partners[..i].filter_map(j => j).last() else -1) + 1
      order = List.filled_by(row.size, step => (after + step) % row.size)
      partners[i] = order.first_where(j => row[j] == count and not partners.has(j))
    }
  }

  partners
}

fn Problem.score(self, name: [Str], typos: [List<Int?>]) -> Int? {
  partners = pairing(typos)
  if partners[0] is none or partners[partners.size - 1] is none { return none }
  used = partners.filter_map(j => j)
  if not used.any(j => @is_distinctive(name[j])) { return none }

  var found = 0
  for i, partner in partners {
    j = partner else continue
    spoiled = 2 * (try typos[i][j])
    found += @weight(name[j]) * (100 * (name[j].size - spoiled) / name[j].size)
  }

  var similarity = found / name.sum(word => @weight(word)) - 10 * (partners.size - used.size)
  for k in 1..used.size {
    if used[k] < used[k - 1] { similarity -= 5 }
  }

  if similarity >= @threshold { similarity * @points(used.map(j => name[j])) } else { none }
}

fn Problem.best_by_span(self) -> Map<(Int, Int), Best> {
  var by_span = Map<(Int, Int), Best>()
  for entry in @entries {
    for text in names_of(entry) {
      name = text.words().list()
      typos = @tokens.map(token => name.map(word => @typos(token, word)))
      for end in 1..=@tokens.size {
        for start in 0..end {
          if @boundaries.any(at => start < at < end) { continue }
          score = @score(name, typos[start..end]) else continue
          edit best = by_span.get_or_insert((start, end), Best {})
          if score > best.score { best = Best { score } }
          if score == best.score { best.ids.push_unique(entry.id) }
        }
      }
    }
  }

  by_span
}

fn highest_total(by_span: Map<(Int, Int), Best>, size: Size) -> Int {
  var totals = List.filled(size + 1, 0)
  for end in 1..=size {
    for start in 0..end {
      totals[end] = max(totals[end], totals[start] + (by_span.get((start, end))?.score else 0))
    }
  }

  totals[size]
}

// There are few words, and some are a typo or two apart, so names overlap and tie.
const vocabulary: List<Text> = [
  "of", "that", "thai", "nut", "m8", "bolt", "boat", "belt", "washer", "fastener", "fastened",
]

fn random_name(edit rng: random.Rng) -> Text {
  var name = List<Text>()
  for _ in 0..1 + rng.below(1 + rng.below(5)) { name.push(vocabulary[rng.below(vocabulary.size)]) }
  name.join(" ")
}

fn garbled(edit rng: random.Rng, name: Str) -> List<Text> {
  var tokens = List<Text>()
  for word in name.words() {
    match rng.below(10) {
      0 => {}
      1 => tokens.push(plain_typos.misspell(edit rng, word))
      2 => tokens.insert(rng.below(tokens.size + 1), word)
      3 => tokens.append(List<Text>.filled(1 + rng.below(4), "x") + [word])
      else => tokens.push(word)
    }
  }

  tokens
}

fn random_problem(edit rng: random.Rng) -> Problem {
  var entries = List<Entry>(), names = List<Text>()
  for id in 0..1 + rng.below(8) {
    var entry = Entry { id: "{id}", name: random_name(edit rng) }
    if rng.chance(0.5) {
      entry.aliases.push(rng.choice(names) else random_name(edit rng))
    }

    names.append(names_of(entry))
    entries.push(entry)
  }

  var tokens = List<Text>(), boundaries = List<Int>()
  while tokens.size < 12 {
    name = names[rng.below(names.size)]
    tokens.append(garbled(edit rng, name))
  }

  for _ in 0..rng.below(4) { boundaries.push(rng.below(tokens.size + 1)) }
  Problem {
    entries,
    common_words: if rng.chance(0.5) { ["of", "that"] } else { [] },
    max_entries: 1 + rng.below(6),
    tokens,
    boundaries,
    threshold: if rng.chance(0.2) { 100 } else { 1 + rng.below(100) },
  }
}

fn check(problem: Problem) {
  Problem { entries, common_words, max_entries, tokens, boundaries, threshold } = problem
  options = Options { common_words, max_entries_per_word: max_entries }
  found = Dictionary.new_lossy(entries, options).find(tokens, boundaries, threshold)
  by_span = problem.best_by_span()
  expect found.sum(mention => mention.score) == highest_total(by_span, tokens.size)
  for at in 1..found.size { expect found[at - 1].end <= found[at].start }

  bests = found.map(mention => by_span.get((mention.start, mention.end)) else Best {})
  for at, mention in found {
    Best { score, ids } = bests[at]
    supported = ids.filter(id => bests.any(other => other.ids == [id]))
    kept = if supported.is_empty() { ids } else { supported }
    expect score > 0 and mention.score == score
    expect mention.readings.map(reading => reading.id) == kept
    expect mention.ruled_out.map(reading => reading.id) == ids.filter(id => not kept.has(id))
    for reading in mention.readings + mention.ruled_out {
      matched = reading.matched_words
      expect reading.similarity * problem.points(matched.map(each => each.word)) == score
      expect matched.all(each => problem.typos(tokens[each.token], each.word) == each.typos)
      expect matched.all(each => each.is_distinctive == problem.is_distinctive(each.word))
      expect matched.size + reading.extra_words == mention.end - mention.start
      expect (matched.map(each => each.word) + reading.missing_words).sorted()
        == reading.name.words().map(word => "{word}").sorted()
    }
  }
}

test "the mentions are the ones that the plain model finds" (seed: u64) {
  var rng = random.new(seed)
  check(random_problem(edit rng))
}
