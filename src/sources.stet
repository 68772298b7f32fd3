// Ties the package's answers to what the caller gave it: the entries, the options and the tokens.

import ./index { Entry, Index, Options, is_distinctive }
import ./matches { Match, TextWord }
import ./readings { MatchedWord, Mention, Reading, Rival }
import ./scoring { Threshold }
import ./typos
import ./words { words_of }

pub spec fn is_findable(name: Text, entries: [Entry], options: Options) -> Bool {
  opaque

  any word in words_of(name) { is_distinctive(word, entries, options) }
}

pub spec fn has_distinctive_word(
  tokens: [Str],
  start: Int,
  end: Int,
  entries: [Entry],
  options: Options,
) -> Bool {
  opaque

  any at, token in tokens {
    start <= at < end and any typed in words_of(token) { is_distinctive(typed, entries, options) }
  }
}

// The reading has one of its entry's names. Each matched word is in that name and in a token of the
// span, and is rightly marked. At least one is distinctive.
pub spec fn is_grounded(
  reading: Reading,
  start: Int,
  end: Int,
  entries: [Entry],
  options: Options,
  tokens: [Str],
) -> Bool {
  opaque

  (any entry in entries { entry.id == reading.id and entry.names().has(reading.name) })
    and (any matched in reading.matched_words { matched.is_distinctive })
    and every matched in reading.matched_words {
      words_of(reading.name).has(matched.word)
        and is_in_its_token(matched, entries, options, tokens)
        and start <= matched.token < end
    }
}

// The token has the word with just that many typos. A common word is never taken for a misspelling.
spec fn is_in_its_token(
  matched: MatchedWord,
  entries: [Entry],
  options: Options,
  tokens: [Str],
) -> Bool {
  opaque

  matched.token < tokens.size and any typed in words_of(tokens[matched.token]) {
    typos.is_spelling(typed.chars.remaining(), matched.word.chars.remaining(), matched.typos)
      and (matched.typos == 0 or not options.lists(typed))
      and matched.is_distinctive
        == (is_distinctive(matched.word, entries, options)
          and is_distinctive(typed, entries, options))
  }
}

pub proof fn readings_are_grounded(
  mention: Mention,
  index: Index,
  entries: [Entry],
  options: Options,
  tokens: [Str],
  text: [TextWord],
  threshold: Threshold,
) {
  require index.is_made_from(entries, options) and readings.is_real(mention, index, text, threshold)
  require are_from(text, tokens)
  claim every reading in mention.tied() {
    is_grounded(reading, mention.start, mention.end, entries, options, tokens)
  }

  claim if mention.readings.size > 0 {
    has_distinctive_word(tokens, mention.start, mention.end, entries, options)
  }

  prove every reading in mention.tied() {
    every found: Match {
      if found.is_on(index, text, threshold, mention.start, mention.end)
          and readings.describes(reading, index, text, found) {
        is_grounded(reading, mention.start, mention.end, entries, options, tokens)
      }
    }
  } by {
    reading_is_grounded(reading, found, index, entries, options, tokens, text, threshold)
  }

  if mention.readings.first() is some(first) {
    reading_has_distinctive_word(first, mention.start, mention.end, entries, options, tokens)
  }
}

pub proof fn rival_is_grounded(
  rival: Rival,
  index: Index,
  entries: [Entry],
  options: Options,
  tokens: [Str],
  text: [TextWord],
  threshold: Threshold,
) {
  require index.is_made_from(entries, options) and are_from(text, tokens)
  require readings.is_real_rival(rival, index, text, threshold)
  claim is_grounded(rival.reading, rival.start, rival.end, entries, options, tokens)
  claim has_distinctive_word(tokens, rival.start, rival.end, entries, options)

  alone = Mention {
    start: rival.start,
    end: rival.end,
    score: rival.score,
    readings: [rival.reading],
  }

  readings_are_grounded(alone, index, entries, options, tokens, text, threshold)
}

proof fn reading_has_distinctive_word(
  reading: Reading,
  start: Int,
  end: Int,
  entries: [Entry],
  options: Options,
  tokens: [Str],
) {
  require is_grounded(reading, start, end, entries, options, tokens)
  claim has_distinctive_word(tokens, start, end, entries, options)
}

proof fn reading_is_grounded(
  reading: Reading,
  found: Match,
  index: Index,
  entries: [Entry],
  options: Options,
  tokens: [Str],
  text: [TextWord],
  threshold: Threshold,
) {
  require index.is_made_from(entries, options) and are_from(text, tokens)
  require found.is_in(index, text, threshold) and readings.describes(reading, index, text, found)
  claim is_grounded(reading, found.span(text).0, found.span(text).1, entries, options, tokens)

  found.is_sound(index, text, threshold)
  name_is_grounded(index, entries, options, found.name)
  (pairs, terms) = (found.alignment.pairs, index.names[found.name].terms)
  prove every at, matched in reading.matched_words {
    matched.word == index.vocabulary[terms[pairs[at].term].word]
      and matched.is_distinctive == pairs[at].is_distinctive
      and matched.token == text[pairs[at].position].token
      and matched.typos == pairs[at].typos
  }

  prove every matched in reading.matched_words { words_of(reading.name).has(matched.word) }

  prove every at, matched in reading.matched_words {
    is_in_its_token(matched, entries, options, tokens)
  } by {
    prove matches.is_hit(index, text, found.name, pairs[at])
  }
}

proof fn name_is_grounded(index: Index, entries: [Entry], options: Options, at: Size) {
  require index.is_made_from(entries, options) and at < index.names.size

  spec name = index.names[at]

  claim any entry in entries {
    entry.id == index.ids[name.entry] and entry.names().has(name.text)
  }

  claim every term in name.terms {
    words_of(name.text).has(index.vocabulary[term.word])
      and term.is_distinctive == is_distinctive(index.vocabulary[term.word], entries, options)
  }
}

spec fn are_from(text: [TextWord], tokens: [Str]) -> Bool {
  matches.are_in_order(text) and every word in text {
    word.token < tokens.size and words_of(tokens[word.token]).has(word.typed)
  }
}
