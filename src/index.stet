// Weighs the dictionary's words by how rare they are, and files each name under its rarest ones.

import ./scoring { Term, total_weight }
import ./typos { Speller, Suggestion }
import ./words

// Something that the text may mention, by its name or by any of its aliases.
pub data Entry { id: Text, name: Text, aliases: List<Text> = [] }

// Says which words are distinctive.
pub data Options {
  // Words such as "the" and "of". They're never distinctive, weigh the least, and aren't taken for
  // misspellings of other words.
  common_words: List<Text> = [],

  // A word that more entries than this have isn't distinctive. If it's none, the limit is 1% of the
  // entries, and at least 20.
  max_entries_per_word: Size? = none,
}

// A name or an alias, as it was written. `entry` is its entry's position in the dictionary.
pub data Name { entry: Size, text: Text, terms: List<Term> }

// Files a name under one of its words. A span that has none of the name's rarer words can't have a
// similarity above `ceiling`.
pub data Posting { name: u32, ceiling: u8 }

pub type Index {
  pub readonly ids: List<Text>,
  pub readonly names: List<Name>,
  pub readonly vocabulary: List<Text>,

  // There's a list for each word of the vocabulary, with the highest ceiling first.
  postings: List<List<Posting>>,
  speller: Speller,
  common_words: Set<Text>,
}

pub fn Index.new(entries: [Entry], options: Options) -> Index {
  common_words = Set.of(options.common_words.flat_map(text => words.split(text)))
  max_entries = options.max_entries_per_word else max(entries.size / 100, 20)
  var tally = Tally {}
  for at, entry in entries {
    tally.add_name(at, entry.name)
    for alias in entry.aliases { tally.add_name(at, alias) }
  }

  var terms = List<Term>()
  for text, usage in tally.usages {
    is_common = common_words.has(text)
    terms.push(Term {
      word: usage.word,
      letters: text.char_count(),
      weight: if is_common { 1 } else { u8(1 + (entries.size / usage.entries).bit_width()) },
      is_common,
      is_distinctive: not is_common and usage.entries <= max_entries,
    })
  }

  names = tally.names.map(name => {
    Name { entry: name.entry, text: name.text, terms: name.words.map(word => terms[word]) }
  })

  vocabulary = tally.usages.keys()
  postings = post_names(names, tally.usages.values().map(usage => usage.entries))
  ids = entries.map(entry => entry.id)
  Index { ids, names, speller: Speller(vocabulary), vocabulary, postings, common_words }
}

// Returns the words of the vocabulary that a word of the text could be.
pub fn Index.look_up(self, typed: Str) -> List<Suggestion> {
  is_common = @common_words.has(typed)
  @speller.suggest(typed).filter(suggestion => suggestion.typos == 0 or not is_common)
}

// Returns the names for which `word` could be the rarest word of a span that meets the threshold.
pub fn Index.names_under(self, word: Size, threshold: Int) -> [Posting] {
  @postings[word].first_items(@postings[word].partition_point(each => each.ceiling >= threshold))
}

data Usage { word: u32, entries: Size = 0, last_entry: Size? = none }
data SplitName { entry: Size, text: Text, words: List<u32> }

// Numbers the words as they're first seen, and counts the entries that have each.
type Tally { usages: Map<Text, Usage> = Map(), names: List<SplitName> = [] }

// An entry's names have to be added together, so that it's counted once for each word.
fn Tally.add_name(edit self, entry: Size, text: Str) {
  var name = SplitName { entry, text, words: [] }
  for word in words.split(text) {
    unused = Usage { word: u32(@usages.size) }
    edit usage = @usages.get_or_insert(word, unused)
    if usage.last_entry != entry { usage.entries += 1 }
    usage.last_entry = entry
    name.words.push(usage.word)
  }

  @names.push(name)
}

fn post_names(names: [Name], entries_by_word: [Size]) -> List<List<Posting>> {
  var postings = List.filled(entries_by_word.size, List<Posting>())
  for at, name in names {
    rarest_first = name.terms
      .filter(term => term.is_distinctive)
      .sorted_by(term => (entries_by_word[term.word], term.word))
    total = total_weight(name.terms)
    var left = total
    for repeats in rarest_first.chunks_by(term => term.word) {
      postings[repeats[0].word].push(Posting { name: u32(at), ceiling: u8(100 * left / total) })
      left -= total_weight(repeats)
    }
  }

  for edit list in postings { list.sort_by(posting => -Int(posting.ceiling)) }
  postings
}
