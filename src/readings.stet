// Turns a passage's best spans into the annotated mentions that the caller gets.

import ./index { Index }
import ./matches { Match }
import ./overlaps { Span }
import ./scoring { Threshold }
import ./windows { LookUps, Passage }

// Covers the tokens from `start` up to, but not including, `end`.
pub data Mention {
  start: Size,
  end: Size,

  // This grows with a reading's similarity and its matched words, and is the same for all of them.
  score: Int,

  // There's one for each entry that's equally good, in the dictionary's order, and at least one.
  readings: List<Reading>,

  // These scored as well, but lost to entries that the text mentions unambiguously elsewhere.
  ruled_out: List<Reading> = [],
}

// Says how a span matches one entry.
pub data Reading {
  id: Text,
  name: Text,  // This is the name or alias that matched, as the dictionary has it.
  similarity: Int,  // This is 100 for an exact match.
  matched_words: List<MatchedWord>,  // These are in the order of the text.
  missing_words: List<Text>,
  extra_words: Int,
  swaps: Int,
}

// A word of the name, in lower case and without accents, and the token that it was found in.
pub data MatchedWord { word: Text, token: Size, typos: Int, is_distinctive: Bool }

// There's a reading, and each meets the threshold and has a distinctive word inside the span.
pub spec fn Mention.qualifies(self, threshold: Int) -> Bool {
  @readings.size > 0
    and (every reading in @readings { reading.qualifies(@start, @end, threshold) })
    and (every reading in @ruled_out { reading.qualifies(@start, @end, threshold) })
}

pub spec fn Reading.qualifies(self, start: Int, end: Int, threshold: Int) -> Bool {
  @similarity >= threshold
    and any word in @matched_words { word.is_distinctive and start <= word.token < end }
}

pub spec fn are_apart(mentions: [Mention]) -> Bool {
  every later in 0..mentions.size {
    every earlier in 0..later { mentions[earlier].end <= mentions[later].start }
  }
}

// Returns the mentions in the tokens from `start` up to `end`, in order.
pub fn find_between(
  index: Index,
  tokens: [Str],
  start: Size,
  end: Size,
  threshold: Threshold,
  edit look_ups: LookUps,
) -> List<Mention> {
  proved require start <= end <= tokens.size and windows.are_from(look_ups, index)
  claim are_apart(result) and windows.are_from(look_ups, index)
  claim every mention in result {
    start <= mention.start < mention.end <= end and mention.qualifies(threshold)
  }

  passage = Passage(index, tokens, start, end, edit look_ups)
  ties = passage.best_matches(index, threshold)
  candidates = ties.map(((from, to), tie) => Span { start: from, end: to, score: tie.score })
  overlaps.choose(candidates).map(span => {
    tie = ties.get((span.start, span.end)) else panic("a chosen span is one of the candidates")
    annotate(index, passage, span, tie.matches)
  })
}

fn annotate(index: Index, passage: Passage, span: Span, matches: [Match]) -> Mention {
  claim result.start == span.start and result.end == span.end and result.ruled_out.is_empty()
  claim result.readings.is_empty() == matches.is_empty()

  readings = one_for_each_entry(index, matches).map(found => describe(index, passage, found))
  Mention { start: span.start, end: span.end, score: span.score, readings }
}

// An entry doesn't tie with itself. Its most similar name speaks for it, or the first of those.
fn one_for_each_entry(index: Index, matches: [Match]) -> List<Match> {
  claim result.is_empty() == matches.is_empty() and every found in result { matches.has(found) }

  var best = matches.sorted_by(found => {
    (index.names[found.name].entry, -found.alignment.similarity, found.name)
  })

  best.dedup_by(found => index.names[found.name].entry)
  best
}

fn describe(index: Index, passage: Passage, found: Match) -> Reading {
  claim result.similarity == found.alignment.similarity
  claim every pair in found.alignment.pairs {
    any word in result.matched_words {
      word.token == passage.words[pair.position].token
        and word.is_distinctive == index.names[found.name].terms[pair.term].is_distinctive
    }
  }

  name = index.names[found.name]
  alignment = found.alignment
  matched_words = alignment.pairs.map(pair => MatchedWord {
    word: index.vocabulary[name.terms[pair.term].word],
    token: passage.words[pair.position].token,
    typos: pair.typos,
    is_distinctive: name.terms[pair.term].is_distinctive,
  })

  var missing_words = List<Text>()
  for at, term in name.terms {
    if alignment.pairs.all(pair => pair.term != at) {
      missing_words.push(index.vocabulary[term.word])
    }
  }

  Reading {
    id: index.ids[name.entry],
    name: name.text,
    similarity: alignment.similarity,
    matched_words,
    missing_words,
    extra_words: alignment.extra_words,
    swaps: alignment.swaps,
  }
}
