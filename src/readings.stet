// Turns a passage's best spans into the annotated mentions that the caller gets.

part rivals, proofs/contradictions, proofs/readings, proofs/rivals

import ./figures { Figure }
import ./index { Index, spelled }
import ./matches { Match, TextWord, spellings_of, text_words }
import ./overlaps { Span }
import ./passages { LookUps, Passage }
import ./scoring { Hit, Term, Threshold }
import ./shortlist { Shortlist }
import ./windows

// Covers the tokens from `start` up to, but not including, `end`.
pub data Mention {
  start: Size,
  end: Size,

  // This grows with a reading's similarity and its matched words, and is the same for all of them.
  score: Int,

  // There's one for each entry that's equally good, in the dictionary's order, and at least one.
  readings: List<Reading>,

  // These scored as well, but lost to entries that the text mentions unambiguously elsewhere.
  ruled_out: List<Reading> = [],

  // There's one for each other entry that overlaps this mention in some choice of spans with the
  // same total, in the dictionary's order. A mention that has any isn't unambiguous.
  rivals: List<Rival> = [],
}

// A match of the tokens from `start` up to `end`, which could have been chosen with no loss.
pub data Rival { start: Size, end: Size, score: Int, reading: Reading } where start < end

// Says how a span matches one entry.
pub data Reading {
  id: Text,
  name: Text,  // This is the name or alias that matched, as the dictionary has it.
  similarity: Int,  // This is 100 for an exact match.
  matched_words: List<MatchedWord>,  // These are in the order of the text.
  missing_words: List<Text>,
  extra_words: Int,
  swaps: Int,
  gaps: Int,  // These are the places between words that a join closes or a split opens.
}

// A word of the name, in lower case and without accents, that was found in the tokens from `token`
// up to `end`. A join's words share a token, and a split word covers its pieces' tokens. It's
// distinctive if the name's word is, and so is the text's, or any of its pieces.
pub data MatchedWord { word: Text, token: Size, end: Size, typos: Int, is_distinctive: Bool }

// There's a reading, and each meets the threshold and has a distinctive word inside the span.
pub spec fn Mention.qualifies(self, threshold: Int) -> Bool {
  @readings.size > 0
    and (every reading in @readings { reading.qualifies(@start, @end, threshold) })
    and (every reading in @ruled_out { reading.qualifies(@start, @end, threshold) })
}

pub spec fn Reading.qualifies(self, start: Int, end: Int, threshold: Int) -> Bool {
  @similarity >= threshold and any word in @matched_words {
    word.is_distinctive and start <= word.token < word.end <= end
  }
}

pub spec fn are_apart(mentions: [Mention]) -> Bool {
  every later in 0..mentions.size {
    every earlier in 0..later { mentions[earlier].end <= mentions[later].start }
  }
}

// The reading says just what the match does, in the dictionary's words and the text's tokens.
pub spec fn describes(reading: Reading, index: Index, text: [TextWord], found: Match) -> Bool {
  opaque

  if found.name >= index.names.size { return false }
  name = index.names[found.name]
  pairs = found.alignment.pairs
  reading.id == index.ids[name.entry]
    and reading.name == name.text
    and reading.similarity == found.alignment.similarity
    and reading.extra_words == found.alignment.extra_words
    and reading.swaps == found.alignment.swaps
    and reading.gaps == found.alignment.gaps
    and reading.missing_words == unpaired_words(index, name.terms, pairs)
    and reading.matched_words.size == paired_words(pairs).size
    and every at, paired in paired_words(pairs) {
      describes_word(reading.matched_words[at], index, text, name.terms, paired)
    }
}

// A pair, and the index of one of its words of the name.
pub data PairedWord { pair: Hit, term: Int }

pub spec fn paired_words(pairs: [Hit]) -> [PairedWord] {
  claim every each: PairedWord {
    result.has(each) == (pairs.has(each.pair) and each.pair.has_term(each.term))
  }

  pair = pairs.last() else return []
  paired_words(pairs[..pairs.size - 1]) + words_in(pair)
}

spec fn words_in(pair: Hit) -> [PairedWord] {
  claim every each: PairedWord {
    result.has(each) == (each.pair == pair and pair.has_term(each.term))
  }

  all = [
    PairedWord { pair, term: pair.term },
    PairedWord { pair, term: pair.term + 1 },
    PairedWord { pair, term: pair.term + 2 },
  ]
  all[..pair.name_words]
}

pub spec fn describes_word(
  matched: MatchedWord,
  index: Index,
  text: [TextWord],
  terms: [Term],
  paired: PairedWord,
) -> Bool {
  PairedWord { pair, term } = paired
  0 <= term < terms.size
    and terms[term].word < index.vocabulary.size
    and pair.end() <= text.size
    and matched.word == index.vocabulary[terms[term].word]
    and matched.is_distinctive == (pair.is_distinctive and terms[term].is_distinctive)
    and matched.token == text[pair.position].token
    and matched.end == text[pair.end() - 1].token + 1
    and matched.typos == pair.typos
}

spec fn unpaired_words(index: Index, terms: [Term], pairs: [Hit]) -> [Text] {
  last = terms.last() else return []
  rest = unpaired_words(index, terms[..terms.size - 1], pairs)
  if any pair in pairs { pair.term < terms.size <= pair.terms_end() } { return rest }
  if last.word < index.vocabulary.size { rest + [index.vocabulary[last.word]] } else { rest }
}

// `other` differs in its numbers alone from a size of the name that's all missing.
spec fn replaces_a_size(other: [u8], name: [Text], pairs: [Hit]) -> Bool {
  any first in 0..name.size {
    any end in first + 1..first + 4 {
      figures.is_cut_like_a_size(name, first, end)
        and scoring.are_missing(pairs, first, end)
        and figures.differ_in_numbers(other, figures.spelling(name, first, end))
    }
  }
}

// The text has such a size near the pairs, and in none of them. `missing` is how many of the name's
// words they lack. The text has no boundary in it.
pub spec fn is_contradicted(typed: [Text], name: [Text], pairs: [Hit], missing: Int) -> Bool {
  any from in 0..typed.size {
    any to in from + 1..from + 4 {
      figures.is_cut_like_a_size(typed, from, to)
        and scoring.is_beside(pairs, missing, from, to)
        and replaces_a_size(figures.spelling(typed, from, to), name, pairs)
    }
  }
}

// The reading describes a real match of these tokens, which no size of the text contradicts.
pub spec fn stands(
  reading: Reading,
  start: Int,
  end: Int,
  index: Index,
  text: [TextWord],
  threshold: Threshold,
) -> Bool {
  opaque

  any found: Match {
    found.is_on(index, text, threshold, start, end)
      and describes(reading, index, text, found)
      and not is_contradicted(
        spellings_of(text),
        spelled(index.names[found.name].terms, index.vocabulary),
        found.alignment.pairs,
        reading.missing_words.size,
      )
  }
}

// The readings that were equally good, before the context was asked.
pub spec fn Mention.tied(self) -> [Reading] { @readings + @ruled_out }

// The reading describes a real match of the tokens from `start` up to `end`, which has this score.
pub spec fn describes_a_match(
  reading: Reading,
  start: Int,
  end: Int,
  score: Int,
  index: Index,
  text: [TextWord],
  threshold: Threshold,
) -> Bool {
  any found: Match {
    found.is_on(index, text, threshold, start, end)
      and found.alignment.score == score
      and describes(reading, index, text, found)
  }
}

// Each reading describes a real match that has the mention's span and score.
pub spec fn is_real(
  mention: Mention,
  index: Index,
  text: [TextWord],
  threshold: Threshold,
) -> Bool {
  every reading in mention.tied() {
    describes_a_match(reading, mention.start, mention.end, mention.score, index, text, threshold)
  }
}

// No match on its span scores more, and each that scores as much has its entry among the readings.
pub spec fn has_every_tie(
  mention: Mention,
  index: Index,
  text: [TextWord],
  threshold: Threshold,
) -> Bool {
  every found: Match {
    if found.is_on(index, text, threshold, mention.start, mention.end) {
      found.alignment.score < mention.score
        or (found.alignment.score == mention.score
          and any reading in mention.tied() { is_of(reading, index, found) })
    }
  }
}

spec fn is_of(reading: Reading, index: Index, found: Match) -> Bool {
  found.name < index.names.size and reading.id == index.ids[index.names[found.name].entry]
}

pub spec fn Mention.repeats_no_entry(self) -> Bool { @tied().all_distinct(reading => reading.id) }

// Some name matches this span with this score.
pub spec fn is_candidate(span: Span, index: Index, text: [TextWord], threshold: Threshold) -> Bool {
  any found: Match {
    found.is_on(index, text, threshold, span.start, span.end)
      and found.alignment.score == span.score
  }
}

pub spec fn total(mentions: [Mention]) -> Int { mentions.sum(mention => mention.score) }

// It's all that a mention should be before ties are broken.
pub spec fn is_best(
  mention: Mention,
  index: Index,
  text: [TextWord],
  threshold: Threshold,
) -> Bool {
  mention.qualifies(threshold)
    and mention.ruled_out.is_empty()
    and mention.repeats_no_entry()
    and is_real(mention, index, text, threshold)
    and has_every_tie(mention, index, text, threshold)
}

// Returns the mentions in the tokens from `start` up to `end`, in order.
pub fn find_between(
  index: Index,
  tokens: [Str],
  start: Size,
  end: Size,
  threshold: Threshold,
  edit look_ups: LookUps,
) -> List<Mention> {
  spec text = text_words(tokens, start, end)

  proved require start <= end <= tokens.size and index.ids.all_distinct(id => id)
  proved require passages.are_looked_up_in(look_ups, index)
  claim are_apart(result) and passages.are_looked_up_in(look_ups, index)
  claim every mention in result {
    start <= mention.start < mention.end <= end
      and is_best(mention, index, text, threshold)
      and has_its_rivals(mention, index, text, threshold)
  }

  claim every other: List<Span> {
    if is_choice(other, index, text, threshold) { overlaps.total(other) <= total(result) }
  }

  passage = Passage(index, tokens, start, end, edit look_ups)
  kept = windows.shortlist_of(passage, index, start, threshold)
  candidates = kept.spans()
  chosen = overlaps.choose(candidates)
  proof shortlist_has_the_best(candidates, kept, index, text, threshold)
  proof best_choices_agree(chosen, candidates, index, text, threshold)
  proof contenders_agree(candidates, index, text, threshold)
  contested = overlaps.overlapping(chosen, overlaps.contenders(candidates))
  var mentions = List<Mention>()
  for at, span in chosen {
    invariant mentions.size == at and total(mentions) == overlaps.total(chosen[..at])

    // Each mention so far has its span, with all its ties and rivals.
    invariant every done, mention in mentions {
      (mention.start, mention.end) == (chosen[done].start, chosen[done].end)
        and is_best(mention, index, text, threshold)
        and has_its_rivals(mention, index, text, threshold)
    }

    proof no_match_is_better(span, kept, index, text, threshold)
    tied = windows.matches_on(passage, index, kept, span, threshold)
    var mention = annotate(index, passage, span, tied, threshold)
    mention.rivals = rivals_of(mention, contested[at], kept, index, passage, threshold)
    prove is_best(mention, index, text, threshold)
    prove has_its_rivals(mention, index, text, threshold)
    mentions.push(mention)
  }

  mentions
}

// `tied` has the best matches for the span.
fn annotate(
  index: Index,
  passage: Passage,
  span: Span,
  tied: [Match],
  threshold: Threshold,
) -> Mention {
  spec text = passage.text

  proved require passage.is_read_by(index)
  proved require index.ids.all_distinct(id => id) and tied.size > 0
  proved require every found in tied {
    found.is_on(index, text, threshold, span.start, span.end)
      and found.alignment.score == span.score
  }

  proved require every found: Match {
    if found.is_on(index, text, threshold, span.start, span.end) {
      found.alignment.score < span.score or tied.has(found)
    }
  }

  claim result.start == span.start and result.end == span.end and result.score == span.score
  claim is_best(result, index, text, threshold)

  best = one_for_each_entry(index, tied)
  var readings = List<Reading>()
  for at, found in best {
    invariant readings.size == at
    invariant every done, reading in readings {
      describes(reading, index, text, best[done])
        and is_of(reading, index, best[done])
        and reading.qualifies(span.start, span.end, threshold)
    }

    readings.push(describe(index, passage, found, threshold))
  }

  Mention { start: span.start, end: span.end, score: span.score, readings }
}

// An entry doesn't tie with itself. Its most similar name speaks for it, or the first of those.
fn one_for_each_entry(index: Index, tied: [Match]) -> List<Match> {
  proved require every found in tied {
    found.name < index.names.size and found.alignment.similarity > 0
  }

  claim every found in result { tied.has(found) }
  claim every found in tied {
    any kept in result { entry_of(index, kept) == entry_of(index, found) }
  }

  claim result.all_distinct(found => entry_of(index, found))

  var best = tied.sorted_by(found => {
    (index.names[found.name].entry, -found.alignment.similarity, found.name)
  })

  proof keep_each_entry(index, best)
  best.dedup_by(found => index.names[found.name].entry)
  best
}

spec fn entry_of(index: Index, found: Match) -> Int { index.names.get(found.name)?.entry else -1 }

fn describe(index: Index, passage: Passage, found: Match, threshold: Threshold) -> Reading {
  spec text = passage.text

  proved require passage.is_read_by(index)
  proved require found.is_in(index, text, threshold)
  claim describes(result, index, text, found) and is_of(result, index, found)
  claim result.qualifies(found.span(text).0, found.span(text).1, threshold)

  proof found.is_sound(index, text, threshold)
  name = index.names[found.name]
  alignment = found.alignment
  matched_words = word_by_word(alignment.pairs).map(each => MatchedWord {
    word: index.vocabulary[name.terms[each.term].word],
    token: passage.words[each.pair.position].token,
    end: passage.words[each.pair.end() - 1].token + 1,
    typos: each.pair.typos,
    is_distinctive: each.pair.is_distinctive and name.terms[each.term].is_distinctive,
  })

  proof has_a_distinctive_word(name.terms, alignment.pairs)
  var missing_words = List<Text>()
  for at, term in name.terms {
    invariant missing_words == unpaired_words(index, name.terms[..at], alignment.pairs)

    if alignment.pairs.all(pair => not pair.has_term(at)) {
      missing_words.push(index.vocabulary[term.word])
    }
  }

  Reading {
    id: index.ids[name.entry],
    name: name.text,
    similarity: alignment.similarity,
    matched_words,
    missing_words,
    extra_words: alignment.extra_words,
    swaps: alignment.swaps,
    gaps: alignment.gaps,
  }
}

// Lists each pair once for each of its words of the name.
fn word_by_word(pairs: [Hit]) -> List<PairedWord> {
  claim result == paired_words(pairs)

  var all = List<PairedWord>()
  for at, pair in pairs {
    for next in 0..Int(pair.name_words) {
      invariant all == paired_words(pairs[..at]) + words_in(pair)[..next]

      all.push(PairedWord { pair, term: pair.term + next })
    }
  }

  all
}
