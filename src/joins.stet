// Finds the words of the dictionary that a word of the text joins, or that several of them split.
//
// Each run of two or three words of a name is filed by a hash of its spelling. So a word of the
// text is only taken apart where some name has it that way, and a long one is read just a few
// times.

part of index

// Some name has a run with this hash, which starts with this word of the vocabulary.
data Run { hash: u32, first: u32 }

Run is Ordered

// The text's word is these words of the vocabulary, run together.
pub spec fn Index.is_join(self, typed: Text, words: [u32]) -> Bool {
  @joins_and_splits
    and not @common_words.has(typed)
    and (every word in words { word < @vocabulary.size })
    and gaps.spell(words.map(word => @vocabulary[word]), typed)
}

// The text's words are the pieces of this word of the vocabulary.
pub spec fn Index.is_split(self, pieces: [Text], word: Int) -> Bool {
  @joins_and_splits
    and (every piece in pieces { not @common_words.has(piece) })
    and 0 <= word < @vocabulary.size
    and gaps.spell(pieces, @vocabulary[word])
    and gaps.are_pieces(pieces)
}

pub spec fn has_run_at(terms: [Term], at: Int, words: [u32]) -> Bool {
  0 <= at <= terms.size - words.size
    and every next in at..at + words.size { terms[next].word == words[next - at] }
}

// Some name has these words side by side.
pub spec fn Index.has_run(self, words: [u32]) -> Bool {
  opaque

  any name in @names {
    any at in 0..name.terms.size { has_run_at(name.terms, at, words) }
  }
}

// Returns the runs of words that `typed` joins. It has all those that some name has.
pub fn Index.joined_in(self, typed: Text) -> List<List<u32>> {
  claim every words in result { @is_join(typed, words) }
  claim every words: List<u32> {
    if @is_join(typed, words) and @has_run(words) { result.has(words) }
  }

  if not @joins_and_splits or @common_words.has(typed) { return [] }

  var runs = List<List<u32>>()
  firsts = @first_words_of(typed)
  for at, first in firsts {
    invariant every words: List<u32> {
      if @is_join(typed, words) and @is_filed(words) and firsts[..at].has(words[0]) {
        runs.has(words)
      }
    }

    runs.append(@joins_from(first, typed))
  }

  prove every words: List<u32> {
    if @is_join(typed, words) and @has_run(words) { @is_filed(words) and firsts.has(words[0]) }
  } by {
    @files_the_join(typed, words)
  }

  runs
}

// Returns those that start with this word.
fn Index.joins_from(self, first: u32, typed: Text) -> List<List<u32>> {
  proved require @joins_and_splits and not @common_words.has(typed) and first < @vocabulary.size
  claim every words in result { @is_join(typed, words) }
  claim every words: List<u32> {
    if @is_join(typed, words) and @is_filed(words) and words[0] == first { result.has(words) }
  }

  prove every words: List<u32> {
    if @is_join(typed, words) and words[0] == first {
      typed.strip_prefix(@vocabulary[first]) is some(rest) and @has_spelling(rest, words[1..])
    }
  } by {
    @strips(typed, words)
  }

  rest = typed.strip_prefix(@vocabulary[first]) else return []
  var runs = List<List<u32>>()
  if @numbers.get(rest) is some(second) and @joins(typed, [first, second]) {
    runs.push([first, second])
  }

  // The last two words of a run of three are a run too.
  seconds = @first_words_of(rest)
  for at, second in seconds {
    invariant every words in runs { @is_join(typed, words) }
    invariant every words: List<u32> {
      if @is_join(typed, words)
          and words[0] == first
          and (words.size == 2 or seconds[..at].has(words[1])) {
        runs.has(words)
      }
    }

    third = @last_word(rest, second) else continue
    if @joins(typed, [first, second, third]) { runs.push([first, second, third]) }
  }

  runs
}

// Returns the word that makes up the rest of a spelling, after its first.
fn Index.last_word(self, spelling: Str, first: u32) -> u32? {
  proved require @joins_and_splits and first < @vocabulary.size
  claim if result is some(last) { last < @vocabulary.size }
  claim every last: u32 {
    if @has_spelling(spelling, [first, last]) { result == some(last) }
  }

  @numbers.get(try spelling.strip_prefix(@vocabulary[first]))
}

fn Index.joins(self, typed: Text, words: [u32]) -> Bool {
  proved require @joins_and_splits and not @common_words.has(typed)
  proved require 2 <= words.size <= 3 and every word in words { word < @vocabulary.size }
  claim result == @is_join(typed, words)

  gaps.run_together(words.map(word => @vocabulary[word])) == typed
}

// Returns the word of the vocabulary that two or three words of the text are the pieces of.
pub fn Index.split_into(self, pieces: [Text]) -> u32? {
  proved require 2 <= pieces.size <= 3
  claim every word: u32 { (result == some(word)) == @is_split(pieces, word) }

  if not @joins_and_splits or not gaps.can_be_pieces(pieces) { return none }
  word = try @numbers.get(try gaps.run_together(pieces))
  if pieces.any(piece => @common_words.has(piece)) { none } else { word }
}

// Returns the first word of each run that could be spelled this way.
fn Index.first_words_of(self, spelling: Str) -> List<u32> {
  proved require @joins_and_splits
  claim every first in result { first < @vocabulary.size }
  claim every run in @runs {
    if run.hash == hash_of(hashing.empty, spelling.bytes) { result.has(run.first) }
  }

  hash = Int(hash_on(hashing.empty, spelling))
  slices.between(@runs, hash, hash + 1, run => run.hash).map(run => run.first)
}

// Returns the runs of all the names, in order and once each.
fn runs_of(names: [Name], vocabulary: [Text]) -> List<Run> {
  proved require every name in names {
    every term in name.terms { term.word < vocabulary.size }
  }

  claim are_runs_of(result, names, vocabulary)

  var runs = List<Run>()
  for at, name in names {
    invariant every run in runs { run.first < vocabulary.size }
    invariant every done in 0..at { has_runs_of(runs, names[done].terms, vocabulary) }

    add_runs(edit runs, name.terms, vocabulary)
  }

  runs.sort()
  runs.dedup()
  runs
}

fn add_runs(edit runs: List<Run>, terms: [Term], vocabulary: [Text]) {
  proved require every term in terms { term.word < vocabulary.size }
  proved require every run in runs { run.first < vocabulary.size }
  claim every run in runs { run.first < vocabulary.size }
  claim has_runs_of(runs, terms, vocabulary) and every run in old runs { runs.has(run) }

  for at in 0..terms.size - 1 {
    invariant every done in 0..at { has_runs_from(runs, terms, done, vocabulary) }

    first = terms[at].word
    hash = hash_on(hash_on(hashing.empty, vocabulary[first]), vocabulary[terms[at + 1].word])
    runs.push(Run { hash, first })
    if terms.get(at + 2) is some(third) {
      runs.push(Run { hash: hash_on(hash, vocabulary[third.word]), first })
    }
  }
}

fn numbers_of(vocabulary: [Text]) -> Map<Text, u32> {
  proved require vocabulary.size <= 1 << 32 and vocabulary.all_distinct(word => word)
  claim are_numbers_of(result, vocabulary)

  var numbers = Map<Text, u32>()
  for at, word in vocabulary { numbers[word] = u32(at) }
  numbers
}

// Goes on from the hash of the words before.
fn hash_on(before: u32, word: Str) -> u32 {
  claim result == hash_of(before, word.bytes)

  var hash = before
  for byte in word.bytes { hash = hashing.mix(hash, byte) }
  hash
}
