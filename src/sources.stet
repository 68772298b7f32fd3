// Ties the package's answers to what the caller gave it: the entries, the options and the tokens.

part proofs/sources

import ./gaps
import ./index { Entry, Index, Options, is_distinctive }
import ./matches { Match, TextWord, spellings_of }
import ./readings { MatchedWord, Mention, PairedWord, Reading, Rival }
import ./respacings { Respacing }
import ./scoring { Threshold }
import ./typos
import ./words { words_of }

pub spec fn is_findable(name: Text, entries: [Entry], options: Options) -> Bool {
  opaque

  any word in words_of(name) { is_distinctive(word, entries, options) }
}

pub spec fn has_distinctive_word(
  tokens: [Str],
  start: Int,
  end: Int,
  entries: [Entry],
  options: Options,
) -> Bool {
  opaque

  any at, token in tokens {
    start <= at < end and any typed in words_of(token) { is_distinctive(typed, entries, options) }
  }
}

// The reading has one of its entry's names. Each matched word is in that name and in tokens of the
// span, and is rightly marked. At least one is distinctive.
pub spec fn is_grounded(
  reading: Reading,
  start: Int,
  end: Int,
  entries: [Entry],
  options: Options,
  tokens: [Str],
) -> Bool {
  opaque

  (any entry in entries { entry.id == reading.id and entry.names().has(reading.name) })
    and (any matched in reading.matched_words { matched.is_distinctive })
    and every matched in reading.matched_words {
      words_of(reading.name).has(matched.word)
        and is_in_its_tokens(matched, reading.name, entries, options, tokens)
        and start <= matched.token < matched.end <= end
    }
}

spec fn is_in_its_tokens(
  matched: MatchedWord,
  name: Text,
  entries: [Entry],
  options: Options,
  tokens: [Str],
) -> Bool {
  is_in_its_token(matched, entries, options, tokens)
    or (options.joins_and_splits
      and matched.typos == 0
      and (is_joined(matched, name, entries, options, tokens)
        or is_split(matched, entries, options, tokens)))
}

// The token has the word with just that many typos. A word that's common, or starts or ends with a
// digit, is never taken for a misspelling.
spec fn is_in_its_token(
  matched: MatchedWord,
  entries: [Entry],
  options: Options,
  tokens: [Str],
) -> Bool {
  opaque

  matched.token + 1 == matched.end <= tokens.size and any typed in words_of(tokens[matched.token]) {
    typos.is_spelling(typed.chars.remaining(), matched.word.chars.remaining(), matched.typos)
      and (matched.typos == 0
        or not (options.lists(typed) or gaps.starts_with_digit(typed) or gaps.ends_in_digit(typed)))
      and matched.is_distinctive
        == (is_distinctive(matched.word, entries, options)
          and is_distinctive(typed, entries, options))
  }
}

// A word of the token, which isn't common, spells it together with its neighbors in the name.
spec fn is_joined(
  matched: MatchedWord,
  name: Text,
  entries: [Entry],
  options: Options,
  tokens: [Str],
) -> Bool {
  opaque

  matched.token + 1 == matched.end <= tokens.size and any typed in words_of(tokens[matched.token]) {
    joins(typed, words_of(name), matched.word)
      and not options.lists(typed)
      and matched.is_distinctive
        == (is_distinctive(matched.word, entries, options)
          and is_distinctive(typed, entries, options))
  }
}

spec fn joins(typed: Text, name: [Text], word: Text) -> Bool {
  opaque

  any end in 0..name.size + 1 {
    any start in 0..end {
      run = name[start..end]
      run.has(word) and gaps.spell(run, typed) and gaps.have_the_numbers_of(run, typed)
    }
  }
}

// Words of its tokens, from the first to the last, are its pieces, and none is common.
spec fn is_split(matched: MatchedWord, entries: [Entry], options: Options, tokens: [Str]) -> Bool {
  opaque

  any pieces: List<TextWord> { is_split_into(pieces, matched, entries, options, tokens) }
}

spec fn is_split_into(
  pieces: [TextWord],
  matched: MatchedWord,
  entries: [Entry],
  options: Options,
  tokens: [Str],
) -> Bool {
  typed = spellings_of(pieces)
  gaps.spell(typed, matched.word)
    and gaps.are_pieces(typed)
    and gaps.have_the_numbers_of(typed, matched.word)
    and are_words_of(pieces, tokens)
    and matched.token == pieces[0].token
    and matched.end == pieces[pieces.size - 1].token + 1
    and (every piece in typed { not options.lists(piece) })
    and matched.is_distinctive
      == (is_distinctive(matched.word, entries, options)
        and any piece in typed { is_distinctive(piece, entries, options) })
}

spec fn are_words_of(text: [TextWord], tokens: [Str]) -> Bool {
  matches.are_in_order(text) and every word in text {
    word.token < tokens.size and words_of(tokens[word.token]).has(word.typed)
  }
}
