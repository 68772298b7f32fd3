// The package's rules, written the slow and obvious way, for tests to compare with. It scores every
// name against every run of words, in every pairing, and has no index or windows. It's given the
// words of each name and token, so it doesn't depend on how the package splits them.

import mentions { MatchedWord, Reading }
import ./plain_typos

// A name or a token, and the words that it was written from.
pub data Phrase { text: Text, words: List<Text> }

pub data ModelEntry { id: Text, names: List<Phrase> }

pub data Problem {
  entries: List<ModelEntry>,
  common: List<Phrase>,
  max_entries: Size?,
  tokens: List<Phrase>,
  boundaries: List<Int>,
  threshold: Int,
  joins_and_splits: Bool = true,
}

data TextWord { typed: Text, token: Size, is_distinctive: Bool }

// The best score for a span, and every reading that gets it, in the dictionary's order.
pub data Best { score: Int = 0, readings: List<Reading> = [] }

pub fn Best.ids(self) -> List<Text> {
  var ids = @readings.map(reading => reading.id)
  ids.dedup()
  ids
}

pub fn Problem.entries_with(self, word: Str) -> Int {
  @entries.count(entry => entry.names.any(name => name.words.has(word)))
}

fn Problem.is_common(self, word: Str) -> Bool { @common.any(phrase => phrase.words.has(word)) }

pub fn Problem.is_distinctive(self, word: Str) -> Bool {
  sharing = @entries_with(word)
  is_rare = match @max_entries {
    some(limit) => sharing <= limit
    none => sharing <= 20 or 100 * sharing <= @entries.size
  }

  is_rare and not @is_common(word)
}

fn Problem.weight(self, word: Str) -> Int {
  if @is_common(word) { return 1 }
  var weight = 2, sharing = @entries_with(word)
  while 2 * sharing <= @entries.size { (weight, sharing) = (weight + 1, 2 * sharing) }
  weight
}

fn Problem.typos(self, typed: Str, word: Str) -> Int? {
  if typed == word { return 0 }
  letters = typed.char_list()
  if letters[0].is_digit() or letters[letters.size - 1].is_digit() { return none }
  if @is_common(typed) { none } else { plain_typos.typos_in(typed, word) }
}

fn Problem.text_words(self) -> List<TextWord> {
  var words = List<TextWord>()
  for token, phrase in @tokens {
    for typed in phrase.words {
      words.push(TextWord { typed, token, is_distinctive: @is_distinctive(typed) })
    }
  }

  words
}

// Says that the text's words from `from` up to `to` can be read as the name's from `first` up to
// `end`.
data Link { from: Int, to: Int, first: Int, end: Int, typos: Int = 0 }

fn Link.gaps(self) -> Int { (@to - @from - 1) + (@end - @first - 1) }

fn Link.shares_a_word_with(self, other: Link) -> Bool {
  max(@from, other.from) < min(@to, other.to) or max(@first, other.first) < min(@end, other.end)
}

// Returns the characters on the two sides of each gap.
fn sides_of_gaps(parts: [Text]) -> List<(Char, Char)> {
  List.filled_by(parts.size - 1, i => {
    (parts[i].char_list().reversed()[0], parts[i + 1].char_list()[0])
  })
}

fn Problem.may_respace(self, typed: [Text], name: [Text]) -> Bool {
  if not @joins_and_splits or typed.join("") != name.join("") { return false }
  if typed.any(word => @is_common(word)) { return false }
  if (sides_of_gaps(typed) + sides_of_gaps(name)).any(((a, b)) => a.is_digit() and b.is_digit()) {
    return false
  }

  for i, (before, after) in sides_of_gaps(typed) {
    if typed[i].char_count() == 1 and not before.is_digit() and not after.is_digit() {
      return false
    }

    if typed[i + 1].char_count() == 1 and not after.is_digit() and not before.is_digit() {
      return false
    }
  }

  true
}

// What the dictionary says of one word of a name, and where the text has it, whole or split.
data NameWord { word: Text, weight: Int, is_common: Bool, is_distinctive: Bool, links: List<Link> }

fn Problem.name_word(self, word: Text, typed: [Text]) -> NameWord {
  var links = List<Link>()
  for from, each in typed {
    if @typos(each, word) is some(typos) {
      links.push(Link { from, to: from + 1, first: 0, end: 1, typos })
    }

    for to in from + 2..=min(from + 3, typed.size) {
      if @may_respace(typed[from..to], [word]) { links.push(Link { from, to, first: 0, end: 1 }) }
    }
  }

  NameWord {
    word,
    weight: @weight(word),
    is_common: @is_common(word),
    is_distinctive: @is_distinctive(word),
    links,
  }
}

fn Problem.links(self, name: [NameWord], typed: [Text]) -> List<Link> {
  var links = List<Link>()
  for first, each in name {
    links.append(each.links.map(link => Link { ..link, first, end: first + 1 }))
    for end in first + 2..=min(first + 3, name.size) {
      run = name[first..end].map(part => part.word)
      whole = run.join("")
      for from, word in typed {
        if word == whole and @may_respace([word], run) {
          links.push(Link { from, to: from + 1, first, end })
        }
      }
    }
  }

  links.sorted_by(link => (link.from, link.first))
}

fn greedy_pairing(links: [Link], from: Int, to: Int) -> List<Link> {
  var pairing = List<Link>()
  for typos in 0..=2 {
    for at in from..to {
      after = pairing.last_where(link => link.from < at)?.first else -1
      free = links.filter(link => {
        link.from == at
          and link.typos == typos
          and not pairing.any(each => each.shares_a_word_with(link))
      })

      pairing.push(free.min_by(link => (link.first <= after, link.first)) else continue)
      pairing.sort_by(link => link.from)
    }
  }

  pairing
}

// A name's word is in doubt if it has a link that rules out another, or starts a join of three.
fn is_too_doubtful(links: [Link]) -> Bool {
  var in_doubt = Set<Int>()
  for link in links {
    if link.end - link.first == 3 { in_doubt.add(link.first) }
    if links.any(other => other != link and other.shares_a_word_with(link)) {
      for j in link.first..link.end { in_doubt.add(j) }
    }
  }

  in_doubt.size > 6
    or (links.any(link => link.gaps() > 0) and links.count(link => in_doubt.has(link.first)) > 36)
}

// Returns every pairing that starts at `from`, and skips at most `spare` of the span's words.
fn pairings(links: [Link], from: Int, spare: Int) -> List<List<Link>> {
  var all = List<List<Link>>()
  for link in links {
    for at in 0..all.size {
      fits = not all[at].any(each => each.shares_a_word_with(link))
      skipped = link.from - from - all[at].sum(each => each.to - each.from)
      if fits and skipped <= spare { all.push(all[at] + [link]) }
    }

    if link.from == from { all.push([link]) }
  }

  all
}

// Returns the pairings to try for the words from `from` up to `to`. With too many words in doubt,
// that's a first guess, and whatever would be tried if there were no joins or splits.
fn Problem.pairings_to_try(self, links: [Link], from: Int, to: Int) -> List<List<Link>> {
  if not is_too_doubtful(links) { return pairings(links, from, (100 - @threshold) / 10) }

  plain = links.filter(link => link.gaps() == 0)
  [greedy_pairing(links, from, to)]
    + if plain == links { [] } else { @pairings_to_try(plain, from, to) }
}

// Reads some words by one pairing, whatever the similarity comes to. Returns its score too.
fn read_by(
  pairing: [Link],
  id: Str,
  text: Str,
  name: [NameWord],
  words: [TextWord],
) -> (Int, Reading) {
  var found = 0, points = -1, swaps = 0, extra_words = 0, matched_words = List<MatchedWord>()
  for k, link in pairing {
    (own, typed) = (name[link.first..link.end], words[link.from..link.to])
    for each in own {
      letters = each.word.char_count()
      found += each.weight * (100 * (letters - 2 * link.typos) / letters)
      matched_words.push(MatchedWord {
        word: each.word,
        token: words[link.from].token,
        end: words[link.to - 1].token + 1,
        typos: link.typos,
        is_distinctive: each.is_distinctive and typed.any(piece => piece.is_distinctive),
      })
    }

    for _ in typed {
      points += if own.all(each => each.is_common) { 1 } else { 2 }
    }

    if k > 0 {
      swaps += Int(link.first < pairing[k - 1].first)
      extra_words += link.from - pairing[k - 1].to
    }
  }

  var missing_words = List<Text>()
  for j, each in name {
    if not pairing.any(link => link.first <= j < link.end) { missing_words.push(each.word) }
  }

  gaps = pairing.sum(link => link.gaps())
  similarity = found / name.sum(each => each.weight) - 10 * extra_words - 5 * swaps - 5 * gaps
  reading = Reading {
    id,
    name: text,
    similarity,
    matched_words,
    missing_words,
    extra_words,
    swaps,
    gaps,
  }

  (similarity * points, reading)
}

// Returns what a word has before, between and after its numbers.
fn around_numbers(word: Str) -> List<Text> {
  var parts: List<Text> = [""], is_in_number = false
  for c in word.chars {
    was_in_number = is_in_number
    is_in_number = c is '0'..='9' | '.' | ',' | '/'
    if not is_in_number { parts[parts.size - 1].push_char(c) }
    if is_in_number and not was_in_number { parts.push("") }
  }

  parts
}

// Returns the positions of each run of up to three words that's only cut between a letter and a
// digit, and those words run together.
fn sizes_in(words: [Text]) -> List<(List<Int>, Text)> {
  var sizes = List<(List<Int>, Text)>()
  for from in 0..words.size {
    for to in from + 1..=min(from + 3, words.size) {
      if sides_of_gaps(words[from..to]).any(((a, b)) => a.is_digit() == b.is_digit()) { continue }
      sizes.push((List.filled_by(to - from, n => from + n), words[from..to].join("")))
    }
  }

  sizes
}

// The positions of a size of the text and one of the name, which differ in their numbers alone.
data Mismatch { in_text: List<Int>, in_name: List<Int> }

fn mismatches_of(name: [Text], typed: [Text]) -> List<Mismatch> {
  var mismatches = List<Mismatch>()
  for (in_name, own) in sizes_in(name) {
    if around_numbers(own).size == 1 { continue }
    for (in_text, other) in sizes_in(typed) {
      if own != other and around_numbers(own) == around_numbers(other) {
        mismatches.push(Mismatch { in_text, in_name })
      }
    }
  }

  mismatches
}

// `missing` is how many of the name's words the pairing lacks.
fn Problem.contradicts(
  self,
  mismatch: Mismatch,
  pairing: [Link],
  missing: Int,
  words: [TextWord],
) -> Bool {
  Mismatch { in_text, in_name } = mismatch
  (first, last) = (pairing[0].from, pairing[pairing.size - 1].to - 1)
  low = words[min(in_text[0], first)].token
  high = words[max(in_text[in_text.size - 1], last)].token
  not in_name.any(at => pairing.any(link => link.first <= at < link.end))
    and not in_text.any(at => pairing.any(link => link.from <= at < link.to))
    and in_text.any(at => first - missing <= at <= last + missing)
    and not @boundaries.any(at => low < at <= high)
}

pub fn Problem.best_by_span(self) -> Map<(Int, Int), Best> {
  words = @text_words()
  typed = words.map(word => word.typed)
  var by_span = Map<(Int, Int), Best>(), known = Map<Text, NameWord>()
  for entry in @entries {
    for phrase in entry.names {
      name =
        phrase.words.map(word => copy known.get_or_insert_by(word, () => @name_word(word, typed)))
      links = @links(name, typed)
      if links.is_empty() { continue }
      mismatches = mismatches_of(phrase.words, typed)
      for to in Set.of(links.map(link => link.to)) {
        for from in Set.of(links.map(link => link.from)) {
          if not 0 < to - from <= 3 * name.size + (100 - @threshold) / 10 { continue }
          (start, end) = (words[from].token, words[to - 1].token + 1)
          if @boundaries.any(at => start < at < end) { continue }
          inside = links.filter(link => from <= link.from and link.to <= to)
          for pairing in @pairings_to_try(inside, from, to) {
            if pairing.first()?.from != from or pairing.last()?.to != to { continue }
            (score, reading) = read_by(pairing, entry.id, phrase.text, name, words)
            if reading.similarity < @threshold { continue }
            if not reading.matched_words.any(each => each.is_distinctive) { continue }
            missing = reading.missing_words.size
            if mismatches.any(each => @contradicts(each, pairing, missing, words)) { continue }

            edit best = by_span.get_or_insert((start, end), Best {})
            if score > best.score { best = Best { score } }
            if score == best.score { best.readings.push(reading) }
          }
        }
      }
    }
  }

  by_span
}

// Of the choices with the highest total, the last span ends as early as it can, and is then as long
// as it can be.
pub fn best_spans(by_span: Map<(Int, Int), Best>, size: Size) -> List<(Int, Int)> {
  var totals = List.filled(size + 1, 0), choices = List.filled(size + 1, List<(Int, Int)>())
  for end in 1..=size {
    (totals[end], choices[end]) = (totals[end - 1], copy choices[end - 1])
    for start in 0..end {
      total = totals[start] + (by_span.get((start, end))?.score else continue)
      if total > totals[end] {
        totals[end] = total
        choices[end] = choices[start] + [(start, end)]
      }
    }
  }

  choices[size]
}

// Returns the highest total that the tokens from `from` up to `to` can make by themselves.
fn best_total(by_span: Map<(Int, Int), Best>, from: Int, to: Int) -> Int {
  var totals = List.filled(to + 1, 0)
  for end in from + 1..=to {
    totals[end] = totals[end - 1]
    for start in from..end {
      totals[end] = max(totals[end], totals[start] + (by_span.get((start, end))?.score else 0))
    }
  }

  totals[to]
}

// Returns the spans that some best choice has, by their starts and then their ends.
pub fn contenders(by_span: Map<(Int, Int), Best>, size: Size) -> List<(Int, Int)> {
  highest = best_total(by_span, 0, size)
  by_span.keys().sorted().filter(((start, end)) => {
    around = best_total(by_span, 0, start) + best_total(by_span, end, size)
    around + by_span[(start, end)].score == highest
  })
}

// Returns the id, start and end of each of a chosen span's rivals.
pub fn Problem.rivals(
  self,
  chosen: (Int, Int),
  contenders: [(Int, Int)],
  by_span: Map<(Int, Int), Best>,
) -> List<(Text, Int, Int)> {
  overlapping = contenders.filter(span => max(span.0, chosen.0) < min(span.1, chosen.1))
  @entries.filter_map(entry => {
    if by_span[chosen].ids().has(entry.id) { return none }
    (start, end) = try overlapping.first_where(span => by_span[span].ids().has(entry.id))
    (entry.id, start, end)
  })
}
