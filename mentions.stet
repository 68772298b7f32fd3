// Finds mentions of a dictionary's entries in a tokenized text, even if words are missing, swapped,
// misspelled, run together or cut apart. Make a Dictionary once, and call its `find` for each text.

pub module

must not panic

part src/proofs/mentions

import ./src/context
import ./src/index { Index }
import ./src/overlaps { Span }
import ./src/readings
import ./src/scoring
import ./src/sources
import ./src/whole_text { text_around }

pub type Entry = index.Entry
pub type Options = index.Options
pub type Threshold = scoring.Threshold
pub type Mention = readings.Mention
pub type Rival = readings.Rival
pub type Reading = readings.Reading
pub type MatchedWord = readings.MatchedWord

// This lets a name lose one of three words that are equally rare.
pub const default_threshold: Threshold = 65

pub data BoundaryOutsideText { boundary: Int, token_count: Size }

BoundaryOutsideText is Shown {
  fn text(self) -> Text {
    "boundary {@boundary} is outside a text of {@token_count} tokens"
  }
}

// A name or an alias that has no distinctive word, and so can never be mentioned.
pub data UnfindableName { id: Text, name: Text }

UnfindableName is Shown {
  fn text(self) -> Text {
    "entry {@id} has no distinctive word in \"{@name}\": change common_words or "
      + "max_entries_per_word, or use Dictionary.new_lossy to go without that name"
  }
}

pub data RepeatedId { id: Text }

RepeatedId is Shown {
  fn text(self) -> Text { "two entries have the id {@id}" }
}

// The entries and options aren't stored. They're here so that claims can be about them.
pub type Dictionary { index: Index, entries: ProofOnly<List<Entry>>, options: ProofOnly<Options> }
  claim @index.is_made_from(@entries, @options) and @index.ids.all_distinct(id => id)

// Indexes the entries. It refuses a name that could never be found, rather than lose it silently.
pub fn Dictionary.new(entries: [Entry], options: Options = Options {}) -> Dictionary
    fails RepeatedId | UnfindableName {
  claim terminates
  claim succeeds
    == (entries.all_distinct(entry => entry.id) and every entry in entries {
      every name in entry.names() { sources.is_findable(name, entries, options) }
    })

  claim if succeeds { result.entries == entries and result.options == options }

  dictionary = Dictionary.new_lossy(entries, options)
  unfindable = dictionary.unfindable_names()
  prove every entry in entries {
    every name in entry.names() {
      sources.is_findable(name, entries, options)
        or unfindable.has(UnfindableName { id: entry.id, name })
    }
  }

  if unfindable.first() is some(name) {
    prove unfindable.has(name) and not sources.is_findable(name.name, entries, options)
    fail name
  }

  dictionary
}

// Is like `new`, but accepts names that have no distinctive word. They're never found, and
// `unfindable_names` lists them.
pub fn Dictionary.new_lossy(entries: [Entry], options: Options = Options {}) -> Dictionary
    fails RepeatedId {
  claim succeeds == entries.all_distinct(entry => entry.id)
  claim if succeeds { result.entries == entries and result.options == options }

  // Context tells entries apart by their ids.
  var ids = Set<Text>()
  for at, entry in entries {
    invariant every id: Text {
      ids.has(id) == any each in entries[..at] { each.id == id }
    }

    if not ids.add(entry.id) { fail RepeatedId { id: entry.id } }
  }

  Dictionary {
    index: Index(entries, options),
    entries: proof_only(entries),
    options: proof_only(options),
  }
}

pub fn Dictionary.unfindable_names(self) -> List<UnfindableName> {
  claim every each: UnfindableName {
    result.has(each)
      == (not sources.is_findable(each.name, @entries, @options)
        and any entry in @entries { entry.id == each.id and entry.names().has(each.name) })
  }

  @index.names
    .filter(name => not name.terms.any(term => term.is_distinctive))
    .map(name => UnfindableName { id: @index.ids[name.entry], name: name.text })
}

// Returns the mentions that don't overlap and have the highest total score, in the order of the
// text. A boundary of n is just before token n, and no mention crosses it. The boundaries can be in
// any order. An entry that could have been chosen over a mention with no loss is one of its rivals.
pub fn Dictionary.find(
  self,
  tokens: [Str],
  boundaries: [Int] = [],
  threshold: Threshold = default_threshold,
) -> List<Mention> fails BoundaryOutsideText {
  claim terminates
  claim fails == boundaries.any(at => at < 0 or at > tokens.size)

  // Mentions share no token, and cross no boundary.
  claim if succeeds {
    readings.are_apart(result) and every mention in result {
      mention.start < mention.end <= tokens.size
        and not boundaries.any(at => mention.start < at < mention.end)
    }
  }

  // Each reading is a real match of the text, with a distinctive word and enough similarity.
  claim if succeeds {
    every mention in result {
      text = text_around(tokens, boundaries, mention.start)
      mention.qualifies(threshold) and readings.is_real(mention, @index, text, threshold)
    }
  }

  // Its words are the entry's and the tokens', and are distinctive as the entries and options say.
  // A join or a split has the same numbers in the text as in the name.
  claim if succeeds {
    every mention in result {
      every reading in mention.tied() {
        sources.is_grounded(reading, mention.start, mention.end, @entries, @options, tokens)
      }
    }
  }

  // The text itself has a distinctive word in each mention, whatever that word was taken for.
  claim if succeeds {
    every mention in result {
      sources.has_distinctive_word(tokens, mention.start, mention.end, @entries, @options)
    }
  }

  // The text contradicts no reading, even one that's ruled out or a rival's.
  claim if succeeds {
    every mention in result {
      text = text_around(tokens, boundaries, mention.start)
      every reading in mention.tied() {
        readings.stands(reading, mention.start, mention.end, @index, text, threshold)
      }
    }
  }

  claim if succeeds {
    every mention in result {
      every rival in mention.rivals {
        text = text_around(tokens, boundaries, rival.start)
        readings.stands(rival.reading, rival.start, rival.end, @index, text, threshold)
      }
    }
  }

  // No choice among all the matches of all the names has a higher total.
  claim if succeeds {
    every other: List<Span> {
      if whole_text.is_choice(other, @index, tokens, boundaries, threshold) {
        overlaps.total(other) <= readings.total(result)
      }
    }
  }

  // Nor has any choice among the matches that there would be without joins and splits.
  claim if succeeds {
    every other: List<Span> {
      if whole_text.is_plain_choice(other, @index, tokens, boundaries, threshold) {
        overlaps.total(other) <= readings.total(result)
      }
    }
  }

  // Every entry that's best for a mention's span is there, once.
  claim if succeeds {
    every mention in result {
      text = text_around(tokens, boundaries, mention.start)
      readings.has_every_tie(mention, @index, text, threshold) and mention.repeats_no_entry()
    }
  }

  // An entry that's in any best choice is on every mention that its match overlaps.
  claim if succeeds {
    every mention in result {
      whole_text.has_every_rival(mention, @index, tokens, boundaries, threshold)
    }
  }

  // Every match overlaps some mention, so no such entry is missing from the answer.
  claim if succeeds {
    whole_text.leave_no_room(result, @index, tokens, boundaries, threshold)
  }

  // Each rival is a real match in a best choice, and its words are the entry's and the tokens'.
  claim if succeeds {
    every mention in result {
      whole_text.has_real_rivals(mention, @index, tokens, boundaries, threshold)
        and every rival in mention.rivals {
          sources.is_grounded(rival.reading, rival.start, rival.end, @entries, @options, tokens)
            and sources.has_distinctive_word(tokens, rival.start, rival.end, @entries, @options)
        }
    }
  }

  // An entry is ruled out exactly when one that it ties with is mentioned unambiguously, and it
  // isn't.
  claim if succeeds {
    every mention in result { context.is_settled(mention, result) }
  }

  if boundaries.first_where(at => not 0 <= at <= tokens.size) is some(boundary) {
    fail BoundaryOutsideText { boundary, token_count: tokens.size }
  }

  best = whole_text.best_mentions(@index, tokens, boundaries, threshold)
  settled = context.break_ties(best)

  proof @readings_hold(best, tokens, boundaries, threshold)
  proof whole_text.no_plain_choice_is_better(
    readings.total(best),
    @index,
    tokens,
    boundaries,
    threshold,
  )
  proof whole_text.keep_every_rival(settled, best, @index, tokens, boundaries, threshold)
  settled
}
