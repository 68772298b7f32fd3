// Weighs the dictionary's words by how rare they are, and files each name under its rarest ones.

part joins, proofs/index, proofs/joins

import ./figures { Figure, Shapes }
import ./gaps
import ./hashing
import ./scoring { Alignment, Evidence, Hit, Term, total_weight, weight_of }
import ./slices
import ./typos { Speller, Suggestion }
import ./words { words_of }

// Something that the text may mention, by its name or by any of its aliases.
pub data Entry { id: Text, name: Text, aliases: List<Text> = [] }

// Says which words are distinctive, and whether their spacing has to match.
pub data Options {
  // Words such as "the" and "of". They're never distinctive, weigh the least, and aren't taken for
  // misspellings of other words.
  common_words: List<Text> = [],

  // A word that more entries than this have isn't distinctive. If it's none, the limit is 1% of the
  // entries, and at least 20.
  max_entries_per_word: Size? = none,

  // Lets "sparkplug" be Spark plug, and "head light" be Headlight.
  joins_and_splits: Bool = true,
}

// A name or an alias, as it was written. `entry` is its entry's position in the dictionary.
pub data Name { entry: Size, text: Text, terms: List<Term> }

// Files a name under one of its words. A span that has none of the name's rarer words can't have a
// similarity above `ceiling`.
pub data Posting { name: Size, ceiling: u8 }

pub type Index {
  pub readonly ids: List<Text>,
  pub readonly names: List<Name>,
  pub readonly vocabulary: List<Text>,
  pub readonly shapes: Shapes,
  pub readonly figures_by_name: List<List<Figure>>,

  // There's a list for each word of the vocabulary, with the highest ceiling first.
  postings: List<List<Posting>>,
  speller: Speller,
  common_words: Set<Text>,
  widespread_words: Set<Text>,  // These are the vocabulary's words that aren't distinctive.
  entries_by_word: ProofOnly<List<Size>>,

  // The runs and the words' numbers are only filled in if joins and splits are allowed.
  pub readonly joins_and_splits: Bool,
  runs: List<Run>,
  numbers: Map<Text, u32>,
}
  claim every name in @names {
    name.entry < @ids.size and every term in name.terms { is_term_in(@vocabulary, term) }
  }

  claim @speller.words.size == @vocabulary.size and @postings.size == @vocabulary.size
  claim every at, word in @vocabulary { @speller.words[at] == word.chars.remaining() }
  claim are_posted(@names, @postings, @entries_by_word)
  claim are_figures_of(@figures_by_name, @shapes, @names, @vocabulary)
  claim if @joins_and_splits {
    are_runs_of(@runs, @names, @vocabulary) and are_numbers_of(@numbers, @vocabulary)
  }

pub spec fn is_term_in(vocabulary: [Text], term: Term) -> Bool {
  term.word < vocabulary.size
    and term.letters == vocabulary[term.word].chars.remaining().size
    and not (term.is_common and term.is_distinctive)
}

pub spec fn spelled(terms: [Term], vocabulary: [Text]) -> [Text] {
  terms.map(term => vocabulary.get(term.word) else "")
}

pub spec fn are_figures_of(
  by_name: [List<Figure>],
  shapes: Shapes,
  names: [Name],
  vocabulary: [Text],
) -> Bool {
  by_name.size == names.size and every at, name in names {
    figures.are_all_of(by_name[at], shapes, spelled(name.terms, vocabulary))
  }
}

// It has every name and alias of these entries and no others, and rates their words by these
// options.
pub spec fn Index.is_made_from(self, entries: [Entry], options: Options) -> Bool {
  opaque

  @ids == entries.map(entry => entry.id)
    and @joins_and_splits == options.joins_and_splits
    and (every word: Text { @common_words.has(word) == options.lists(word) })
    and (every word: Text {
      @finds_distinctive(word) == is_distinctive(word, entries, options)
    })
    and (every at, entry in entries {
      every text in entry.names() {
        any name in @names { name.entry == at and name.text == text }
      }
    })
    and every name in @names {
      entries[name.entry].names().has(name.text)
        and name.terms.size == words_of(name.text).size
        and every at, term in name.terms {
          word = words_of(name.text)[at]
          @vocabulary[term.word] == word and is_rated(term, word, entries, options)
        }
    }
}

pub spec fn Entry.names(self) -> [Text] { [@name] + @aliases }

pub spec fn Entry.has_word(self, word: Text) -> Bool {
  any text in @names() { words_of(text).has(word) }
}

pub spec fn Options.lists(self, word: Text) -> Bool {
  any text in @common_words { words_of(text).has(word) }
}

pub spec fn entries_with(entries: [Entry], word: Text) -> Int {
  entries.count(entry => entry.has_word(word))
}

pub spec fn is_distinctive(word: Text, entries: [Entry], options: Options) -> Bool {
  opaque

  sharing = entries_with(entries, word)
  not options.lists(word) and match options.max_entries_per_word {
    some(limit) => sharing <= limit
    none => sharing <= 20 or 100 * sharing <= entries.size
  }
}

// A common word weighs 1. Another weighs 2, plus 1 for each time that its share of the entries
// halves.
pub spec fn is_rated(term: Term, word: Text, entries: [Entry], options: Options) -> Bool {
  sharing = entries_with(entries, word)
  term.is_common == options.lists(word)
    and term.is_distinctive == is_distinctive(word, entries, options)
    and sharing > 0
    and if term.is_common {
      term.weight == 1
    } else {
      term.weight >= 2
        and (1 << (term.weight - 2)) <= entries.size / sharing < (1 << (term.weight - 1))
    }
}

pub fn Index.new(entries: [Entry], options: Options) -> Index {
  claim result.is_made_from(entries, options)

  common_words = common_words_of(options)
  tally = Tally(entries)
  vocabulary = tally.usages.keys()
  entries_by_word = tally.usages.values().map(usage => usage.entries)
  prove every at, word in vocabulary { entries_by_word[at] == count_of(tally.usages, word) }
  terms = rate_words(vocabulary, entries_by_word, common_words, entries, options)
  names = tally.names.map(name => name.with_terms(terms))
  widespread_words = widespread_words_of(vocabulary, terms)
  prove every word: Text {
    is_distinctive(word, entries, options)
      == (not common_words.has(word) and not widespread_words.has(word))
  }

  (shapes, figures_by_name) = figures_of(names, vocabulary)
  Index {
    ids: entries.map(entry => entry.id),
    postings: post_names(names, entries_by_word),
    joins_and_splits: options.joins_and_splits,
    runs: if options.joins_and_splits { runs_of(names, vocabulary) } else { [] },
    numbers: if options.joins_and_splits { numbers_of(vocabulary) } else { Map() },
    names,
    speller: Speller(vocabulary),
    shapes,
    figures_by_name,
    widespread_words,
    vocabulary,
    common_words,
    entries_by_word: proof_only(entries_by_word),
  }
}

fn common_words_of(options: Options) -> Set<Text> {
  claim every word: Text { result.has(word) == options.lists(word) }

  var common_words = Set<Text>()
  for at, text in options.common_words {
    invariant every word: Text {
      common_words.has(word) == any done in 0..at { words_of(options.common_words[done]).has(word) }
    }

    common_words.extend(words.split(text))
  }

  common_words
}

// Returns a term for each word of the vocabulary.
fn rate_words(
  vocabulary: [Text],
  entries_by_word: [Size],
  common_words: Set<Text>,
  entries: [Entry],
  options: Options,
) -> List<Term> {
  proved require entries_by_word.size == vocabulary.size <= 1 << 32
  proved require every word: Text { common_words.has(word) == options.lists(word) }
  proved require every at, word in vocabulary {
    not word.is_empty() and 0 < entries_by_word[at] == entries_with(entries, word)
  }

  claim result.size == vocabulary.size
  claim every at, term in result {
    term.word == at
      and is_term_in(vocabulary, term)
      and is_rated(term, vocabulary[at], entries, options)
  }

  max_entries = options.max_entries_per_word else max(entries.size / 100, 20)
  List.filled_by(vocabulary.size, word => {
    is_common = common_words.has(vocabulary[word])
    Term {
      word: u32(word),
      letters: vocabulary[word].char_count(),
      weight: if is_common { 1 } else { rarity_weight(entries_by_word[word], entries.size) },
      is_common,
      is_distinctive: not is_common and entries_by_word[word] <= max_entries,
    }
  })
}

fn widespread_words_of(vocabulary: [Text], terms: [Term]) -> Set<Text> {
  proved require terms.size == vocabulary.size
  claim every word: Text {
    result.has(word) == any at, term in terms { vocabulary[at] == word and not term.is_distinctive }
  }

  var widespread = Set<Text>()
  for at, term in terms {
    if not term.is_distinctive { widespread.add(vocabulary[at]) }
  }

  widespread
}

fn figures_of(names: [Name], vocabulary: [Text]) -> (Shapes, List<List<Figure>>) {
  proved require every name in names {
    every term in name.terms { term.word < vocabulary.size }
  }

  claim are_figures_of(result.1, result.0, names, vocabulary)

  var shapes = Shapes(), by_name = List<List<Figure>>()
  for at, name in names {
    invariant are_figures_of(by_name, shapes, names[..at], vocabulary)

    by_name.push(shapes.add(name.terms.map(term => vocabulary[term.word])))
  }

  (shapes, by_name)
}

fn rarity_weight(sharing: Size, entries: Size) -> scoring.Weight {
  proved require 0 < sharing <= entries
  claim result >= 2 and (1 << (result - 2)) <= entries / sharing < (1 << (result - 1))

  u8(1 + (entries / sharing).bit_width())
}

// Says whether a word of the text is distinctive, as one that no entry has may be.
pub fn Index.finds_distinctive(self, typed: Text) -> Bool {
  not @common_words.has(typed) and not @widespread_words.has(typed)
}

pub fn Index.evidence(self, name: Size, in_text: [Figure]) -> Evidence {
  proved require name < @names.size

  Evidence { in_text, in_name: @figures_by_name[name] }
}

// A word of the text is the vocabulary's word with this many typos.
pub spec fn Index.reads(self, typed: Text, word: Int, count: Int) -> Bool {
  0 <= word < @vocabulary.size
    and typos.is_spelling(typed.chars.remaining(), @vocabulary[word].chars.remaining(), count)
    and (count == 0
      or not (@common_words.has(typed)
        or gaps.starts_with_digit(typed)
        or gaps.ends_in_digit(typed)))
}

// These are all the words that `typed` could be, once each.
pub spec fn Index.suggests(self, typed: Text, suggestions: [Suggestion]) -> Bool {
  typos.are_in_order(suggestions) and every each: Suggestion {
    suggestions.has(each) == @reads(typed, each.word, each.typos)
  }
}

// Returns the words of the vocabulary that a word of the text could be.
pub fn Index.look_up(self, typed: Text) -> List<Suggestion> {
  claim @suggests(typed, result)

  // A digit at either end is a size, so "2inch" isn't "inch".
  has_a_size = gaps.starts_with_digit(typed) or gaps.ends_in_digit(typed)
  allows_typos = not has_a_size and not @common_words.has(typed)
  @speller.suggest(typed).filter(suggestion => suggestion.typos == 0 or allows_typos)
}

pub spec fn Index.leads_to(self, word: Int, name: Int, threshold: Int) -> Bool {
  0 <= word < @postings.size
    and any posting in @postings[word] { posting.name == name and posting.ceiling >= threshold }
}

// Returns the names for which `word` could be the rarest word of a span that meets the threshold.
pub fn Index.names_under(self, word: Size, threshold: Int) -> [Posting] {
  proved require word < @vocabulary.size
  claim every posting in result { posting.name < @names.size }
  claim every name in 0..@names.size {
    if @leads_to(word, name, threshold) {
      any posting in result { posting.name == name }
    }
  }

  @postings[word].first_items(@postings[word].partition_point(each => each.ceiling >= threshold))
}

data Usage { word: u32, entries: Size = 0, last_entry: Size? = none }
data SplitName { entry: Size, text: Text, words: List<u32> }

fn SplitName.with_terms(self, terms: [Term]) -> Name {
  proved require every word in @words { word < terms.size }

  Name { entry: @entry, text: @text, terms: @words.map(word => terms[word]) }
}

// Numbers the words as they're first seen, and counts the entries that have each.
type Tally { usages: Map<Text, Usage> = Map(), names: List<SplitName> = [] }

fn Tally.new(entries: [Entry]) -> Tally {
  claim result.is_of(entries)

  var tally = Tally {}
  for at, entry in entries {
    invariant tally.is_of(entries[..at])

    tally.add_entry(at, entry)
    prove every word: Text {
      entries_with(entries[..at + 1], word)
        == entries_with(entries[..at], word) + Int(entry.has_word(word))
    }
  }

  tally
}

// An entry's names are added together, so that it's counted once for each word.
fn Tally.add_entry(edit self, at: Size, entry: Entry) {
  proved require at < Size.max_items() and @is_sound(at)
  claim @is_sound(at + 1) and @has_added(old self, at, entry.names())

  @add_name(at, entry.name)
  for done, alias in entry.aliases {
    invariant @is_sound(at + 1) and @has_added(old self, at, entry.names()[..done + 1])

    @add_name(at, alias)
  }
}

fn Tally.add_name(edit self, entry: Size, text: Text) {
  proved require entry < Size.max_items() and @is_sound(entry + 1)
  claim @is_sound(entry + 1) and @has_added(old self, entry, [text])

  var name = SplitName { entry, text, words: [] }
  for at, word in words.split(text) {
    invariant are_numbered(@usages, entry + 1) and (old @usages).keys().is_prefix_of(@usages.keys())
    invariant are_spelled(name.words, words_of(text)[..at], @usages.keys())
    invariant every each: Text {
      is_counted(each, @usages, old @usages, entry, words_of(text)[..at].has(each))
    }

    name.words.push(count_word(edit @usages, word, entry))
  }

  @names.push(name)
}

// Returns the word's number.
fn count_word(edit usages: Map<Text, Usage>, word: Text, entry: Size) -> u32 {
  proved require entry < Size.max_items()
    and not word.is_empty()
    and are_numbered(usages, entry + 1)
  claim are_numbered(usages, entry + 1) and (old usages).keys().is_prefix_of(usages.keys())
  claim result < usages.size and usages.keys()[result] == word
  claim every each: Text { is_counted(each, usages, old usages, entry, each == word) }

  unused = Usage { word: u32(usages.size) }
  edit usage = usages.get_or_insert(word, unused)
  if usage.last_entry != entry { usage.entries += 1 }
  usage.last_entry = entry
  usage.word
}

fn post_names(names: [Name], entries_by_word: [Size]) -> List<List<Posting>> {
  proved require every name in names {
    every term in name.terms { term.word < entries_by_word.size }
  }

  claim result.size == entries_by_word.size and are_posted(names, result, entries_by_word)

  var postings = List.filled(entries_by_word.size, List<Posting>())
  for at, name in names {
    invariant every done in 0..at {
      is_posted(done, names[done].terms, postings, entries_by_word)
    }

    post_name(edit postings, at, name.terms, entries_by_word)
  }

  spec unsorted = postings
  for word in 0..postings.size {
    invariant every at, list in postings { is_permutation(list, unsorted[at]) }
    invariant every done in 0..word { are_highest_first(postings[done]) }

    postings[word].sort_by(posting => -Int(posting.ceiling))
  }

  postings
}

fn post_name(edit postings: [List<Posting>], name: Size, terms: [Term], entries_by_word: [Size]) {
  proved require postings.size == entries_by_word.size and are_below(postings, name)
  proved require every term in terms { term.word < entries_by_word.size }
  claim are_below(postings, name + 1) and has_all_of(postings, old postings)
  claim is_posted(name, terms, postings, entries_by_word)

  rarest_first = terms
    .filter(term => term.is_distinctive)
    .sorted_by(term => (entries_by_word[term.word], term.word))
  total = total_weight(terms)
  var left = total
  for at, term in rarest_first {
    invariant left == total - weight_of(rarest_first[..at])
    invariant are_below(postings, name + 1) and has_all_of(postings, old postings)
    invariant every done in rarest_first[..at] {
      is_posted_under(done, name, terms, postings, entries_by_word)
    }

    if at == 0 or rarest_first[at - 1].word != term.word {
      proof weigh_the_rarer(terms, rarest_first, at, entries_by_word)
      postings[term.word].push(Posting { name, ceiling: u8(100 * left / total) })
    }

    left -= term.weight
  }
}
