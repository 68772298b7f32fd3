// Finds the words of the dictionary that a word of the text joins, or that several of them split.
//
// Each run of two or three words of a name is filed by a hash of its spelling. So a word of the
// text is only taken apart where some name has it that way, and a long one is read just a few
// times.

part of index

// Some name has a run with this hash, which starts with this word of the vocabulary.
data Run { hash: u32, first: u32 }

Run is Ordered

// The text's word is these words of the vocabulary, run together.
pub spec fn Index.is_join(self, typed: Text, words: [u32]) -> Bool {
  @joins_and_splits
    and not @common_words.has(typed)
    and (every word in words { word < @vocabulary.size })
    and gaps.spell(words.map(word => @vocabulary[word]), typed)
}

// The text's words are the pieces of this word of the vocabulary.
pub spec fn Index.is_split(self, pieces: [Text], word: Int) -> Bool {
  @joins_and_splits
    and (every piece in pieces { not @common_words.has(piece) })
    and 0 <= word < @vocabulary.size
    and gaps.spell(pieces, @vocabulary[word])
    and gaps.are_pieces(pieces)
}

// Returns the runs of words that `typed` joins. It has all those that some name has.
pub fn Index.joined_in(self, typed: Text) -> List<List<u32>> {
  claim every words in result { @is_join(typed, words) }

  if not @joins_and_splits or @common_words.has(typed) { return [] }

  var runs = List<List<u32>>()
  for first in @first_words_of(typed) {
    rest = typed.strip_prefix(@vocabulary[first]) else continue
    if @numbers.get(rest) is some(second) { runs.push([first, second]) }

    // The last two words of a run of three are a run too.
    for second in @first_words_of(rest) {
      last = rest.strip_prefix(@vocabulary[second]) else continue
      if @numbers.get(last) is some(third) { runs.push([first, second, third]) }
    }
  }

  runs.filter(words => gaps.run_together(words.map(word => @vocabulary[word])) is not none)
}

// Returns the word of the vocabulary that two or three words of the text are the pieces of.
pub fn Index.split_into(self, pieces: [Text]) -> u32? {
  proved require 2 <= pieces.size <= 3
  claim every word: u32 { (result == some(word)) == @is_split(pieces, word) }

  if not @joins_and_splits or not gaps.can_be_pieces(pieces) { return none }
  word = try @numbers.get(try gaps.run_together(pieces))
  if pieces.any(piece => @common_words.has(piece)) { none } else { word }
}

// Returns the first word of each run that could be spelled this way.
fn Index.first_words_of(self, spelling: Str) -> List<u32> {
  hash = hash_on(empty_hash, spelling)
  rest = @runs[@runs.partition_point(run => run.hash < hash)..]
  rest.first_items(rest.find_where(run => run.hash > hash) else rest.size).map(run => run.first)
}

// Returns the runs of all the names, in order and once each.
fn runs_of(names: [Name], vocabulary: [Text]) -> List<Run> {
  var runs = List<Run>()
  for name in names {
    for at, term in name.terms {
      var hash = hash_on(empty_hash, vocabulary[term.word])
      for next in name.terms[at + 1..].first_items(gaps.max_words - 1) {
        hash = hash_on(hash, vocabulary[next.word])
        runs.push(Run { hash, first: term.word })
      }
    }
  }

  runs.sort()
  runs.dedup()
  runs
}

fn numbers_of(vocabulary: [Text]) -> Map<Text, u32> {
  var numbers = Map<Text, u32>()
  for at, word in vocabulary { numbers[word] = u32(at) }
  numbers
}

// This is FNV-1a, which can go on from the hash of the words before.
const empty_hash: u32 = 0x811c_9dc5

fn hash_on(before: u32, word: Str) -> u32 {
  var hash = before
  for byte in word.bytes { hash = (hash ^ byte) *% 0x0100_0193 }
  hash
}
