// Shows that a reading of a real match has the words of its entry and of its tokens.

part of sources

pub proof fn reading_is_grounded(
  reading: Reading,
  start: Int,
  end: Int,
  score: Int,
  index: Index,
  entries: [Entry],
  options: Options,
  tokens: [Str],
  text: [TextWord],
  threshold: Threshold,
) {
  require index.is_made_from(entries, options) and are_words_of(text, tokens)
  require readings.describes_a_match(reading, start, end, score, index, text, threshold)
  claim is_grounded(reading, start, end, entries, options, tokens)
  claim has_distinctive_word(tokens, start, end, entries, options)

  prove every found: Match {
    if found.is_on(index, text, threshold, start, end)
        and readings.describes(reading, index, text, found) {
      is_grounded(reading, start, end, entries, options, tokens)
    }
  } by {
    match_is_grounded(reading, found, index, entries, options, tokens, text, threshold)
  }

  reading_has_distinctive_word(reading, start, end, entries, options, tokens)
}

proof fn reading_has_distinctive_word(
  reading: Reading,
  start: Int,
  end: Int,
  entries: [Entry],
  options: Options,
  tokens: [Str],
) {
  require is_grounded(reading, start, end, entries, options, tokens)
  claim has_distinctive_word(tokens, start, end, entries, options)

  prove every matched in reading.matched_words {
    if matched.is_distinctive and is_split(matched, entries, options, tokens) {
      has_distinctive_word(tokens, start, end, entries, options)
    }
  }
}

proof fn match_is_grounded(
  reading: Reading,
  found: Match,
  index: Index,
  entries: [Entry],
  options: Options,
  tokens: [Str],
  text: [TextWord],
  threshold: Threshold,
) {
  require index.is_made_from(entries, options) and are_words_of(text, tokens)
  require found.is_in(index, text, threshold) and readings.describes(reading, index, text, found)
  claim is_grounded(reading, found.span(text).0, found.span(text).1, entries, options, tokens)

  found.is_sound(index, text, threshold)
  name_is_grounded(index, entries, options, found.name)
  paired = readings.paired_words(found.alignment.pairs)
  terms = index.names[found.name].terms
  prove reading.matched_words.size == paired.size and every at, each in paired {
    readings.describes_word(reading.matched_words[at], index, text, terms, each)
  }

  prove every at, matched in reading.matched_words {
    words_of(reading.name).has(matched.word)
      and is_in_its_tokens(matched, reading.name, entries, options, tokens)
      and found.span(text).0 <= matched.token < matched.end <= found.span(text).1
  } by {
    prove paired.has(paired[at])
    word_is_grounded(matched, paired[at], found.name, index, entries, options, tokens, text)
  }

  readings.has_a_distinctive_word(terms, found.alignment.pairs)
}

proof fn word_is_grounded(
  matched: MatchedWord,
  paired: PairedWord,
  name: Size,
  index: Index,
  entries: [Entry],
  options: Options,
  tokens: [Str],
  text: [TextWord],
) {
  require index.is_made_from(entries, options) and are_words_of(text, tokens)
  require matches.is_hit(index, text, name, paired.pair) and paired.pair.has_term(paired.term)
  require readings.describes_word(matched, index, text, index.names[name].terms, paired)
  claim is_in_its_tokens(matched, index.names[name].text, entries, options, tokens)

  (pair, terms) = (paired.pair, index.names[name].terms)
  if pair.gaps() > 0 {
    prove every each: Respacing {
      if each.is_in(index, spellings_of(text)) and each.gives(terms, pair) {
        is_in_its_tokens(matched, index.names[name].text, entries, options, tokens)
      }
    } by {
      if pair.text_words == 1 {
        join_is_grounded(matched, paired, each, name, index, entries, options, tokens, text)
      } else {
        split_is_grounded(matched, paired, each, name, index, entries, options, tokens, text)
      }
    }
  }
}

proof fn join_is_grounded(
  matched: MatchedWord,
  paired: PairedWord,
  join: Respacing,
  name: Size,
  index: Index,
  entries: [Entry],
  options: Options,
  tokens: [Str],
  text: [TextWord],
) {
  require index.is_made_from(entries, options)
    and are_words_of(text, tokens)
    and name < index.names.size
  require join.is_in(index, spellings_of(text)) and join.gives(index.names[name].terms, paired.pair)
  require join.text_words == 1 and paired.pair.has_term(paired.term)
  require readings.describes_word(matched, index, text, index.names[name].terms, paired)
  claim is_joined(matched, index.names[name].text, entries, options, tokens)

  name_is_grounded(index, entries, options, name)
  (pair, spelled) = (paired.pair, words_of(index.names[name].text))
  typed = text[pair.position].typed
  prove index.is_join(typed, join.words) and join.is_distinctive == index.finds_distinctive(typed)
  run = spelled[pair.term..pair.terms_end()]
  prove run == join.words.map(word => index.vocabulary[word])
  gaps.keeps_each_number(run, typed)
  prove joins(typed, spelled, matched.word)
}

proof fn split_is_grounded(
  matched: MatchedWord,
  paired: PairedWord,
  split: Respacing,
  name: Size,
  index: Index,
  entries: [Entry],
  options: Options,
  tokens: [Str],
  text: [TextWord],
) {
  require index.is_made_from(entries, options)
    and are_words_of(text, tokens)
    and name < index.names.size
  require split.is_in(index, spellings_of(text))
    and split.gives(index.names[name].terms, paired.pair)
  require split.text_words > 1 and paired.pair.has_term(paired.term)
  require readings.describes_word(matched, index, text, index.names[name].terms, paired)
  claim is_split(matched, entries, options, tokens)

  name_is_grounded(index, entries, options, name)
  pieces = text[paired.pair.position..paired.pair.end()]
  typed = spellings_of(pieces)
  prove typed == spellings_of(text)[paired.pair.position..paired.pair.end()]
  prove index.is_split(typed, split.words[0]) and index.vocabulary[split.words[0]] == matched.word
  prove split.is_distinctive == any piece in typed { is_distinctive(piece, entries, options) }
  prove every piece in pieces { not piece.typed.is_empty() } by {
    words.has_no_empty_word(tokens[piece.token])
  }

  gaps.keeps_each_number(typed, matched.word)
  prove is_split_into(pieces, matched, entries, options, tokens)
}

proof fn name_is_grounded(index: Index, entries: [Entry], options: Options, at: Size) {
  require index.is_made_from(entries, options) and at < index.names.size

  spec name = index.names[at]

  claim any entry in entries {
    entry.id == index.ids[name.entry] and entry.names().has(name.text)
  }

  claim name.terms.size == words_of(name.text).size
  claim every next, term in name.terms { words_of(name.text)[next] == index.vocabulary[term.word] }
  claim every term in name.terms {
    words_of(name.text).has(index.vocabulary[term.word])
      and term.is_distinctive == is_distinctive(index.vocabulary[term.word], entries, options)
  }
}
