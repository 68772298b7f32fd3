// Finds the names that each span of a passage could mention. A passage is the tokens between two
// boundaries.
//
// Wherever one of a name's rarest words appears, there's a window around it that holds every span
// that could match. Most windows have too little of the name to be worth scoring. In the rest, each
// span that starts and ends with one of the name's words is scored.

import ./index { Index }
import ./scoring { Alignment, Hit, Term, Threshold }
import ./typos { Suggestion, Typos }
import ./words

// `name` is a position in the index's names.
pub data Match { name: Size, alignment: Alignment }

// The matches that have the best score for one span.
pub data Tie { score: Int, matches: List<Match> }

// The key is the span's first token, and the one after its last.
pub type TiesBySpan = Map<(Size, Size), Tie>

// Remembers what each word of a text could be, since a text repeats its words.
pub type LookUps = Map<Text, List<Suggestion>>

// A token may hold several words or none, so positions count words and not tokens.
pub data Word { token: Size, suggestions: List<Suggestion> }

data Occurrence { position: Size, typos: Typos }

pub type Passage {
  pub readonly words: List<Word>,

  // Says where each word of the vocabulary may be, in order of position.
  occurrences: Map<Size, List<Occurrence>>,
}

// The match qualifies, and the span is the tokens from its first word to its last.
pub spec fn Passage.backs(
  self,
  index: Index,
  found: Match,
  start: Int,
  end: Int,
  threshold: Int,
) -> Bool {
  pairs = found.alignment.pairs
  found.name < index.names.size
    and found.alignment.qualifies(index.names[found.name].terms, pairs, threshold)
    and pairs[pairs.size - 1].position < @words.size
    and start == @words[pairs[0].position].token
    and end == @words[pairs[pairs.size - 1].position].token + 1
}

pub spec fn Passage.backs_all(self, index: Index, ties: TiesBySpan, threshold: Int) -> Bool {
  every span, tie in ties {
    tie.matches.size > 0
      and every found in tie.matches { @backs(index, found, span.0, span.1, threshold) }
  }
}

pub spec fn are_in_order(found: [Word]) -> Bool {
  every later in 0..found.size {
    every earlier in 0..later { found[earlier].token <= found[later].token }
  }
}

spec fn are_between(found: [Word], start: Int, end: Int) -> Bool {
  are_in_order(found) and every word in found { start <= word.token < end }
}

// Reads the tokens from `start` up to `end`.
pub fn Passage.new(
  index: Index,
  tokens: [Str],
  start: Size,
  end: Size,
  edit look_ups: LookUps,
) -> Passage {
  claim are_between(result.words, start, end)

  var passage = Passage { words: [], occurrences: Map() }
  for token in start..end {
    invariant are_between(passage.words, start, token)

    for typed in words.split(tokens[token]) {
      suggestions = look_ups.get_or_insert_by(typed, () => index.look_up(typed))
      for suggestion in suggestions {
        occurrence = Occurrence { position: passage.words.size, typos: suggestion.typos }
        passage.occurrences.get_or_insert(suggestion.word, []).push(occurrence)
      }

      passage.words.push(Word { token, suggestions })
    }
  }

  passage
}

// Returns the best matches for every span that has any.
pub fn Passage.best_matches(self, index: Index, threshold: Threshold) -> TiesBySpan {
  claim @backs_all(index, result, threshold)

  // A span may have several of a name's rare words. It's only scored for the first.
  var next_start_by_name = Map<Size, Size>()
  var ties = TiesBySpan()
  for anchor, word in @words {
    for suggestion in word.suggestions {
      for posting in index.names_under(suggestion.word, threshold) {
        terms = index.names[posting.name].terms
        reach = scoring.longest_span(terms, threshold)
        if not @has_enough_of(terms, anchor - reach + 1, anchor + reach, threshold) { continue }

        from = max(anchor - reach + 1, next_start_by_name.get(posting.name) else 0)
        next_start_by_name[posting.name] = anchor + 1
        hits = @hits(terms, from, anchor + reach)
        for alignment in align_around(terms, hits, anchor, threshold) {
          @keep_if_best(edit ties, Match { name: posting.name, alignment })
        }
      }
    }
  }

  ties
}

// Says whether the window has enough of the name's weight to meet the threshold, if it all paired
// up perfectly.
fn Passage.has_enough_of(self, terms: [Term], from: Int, to: Int, threshold: Threshold) -> Bool {
  needed = scoring.least_weight(terms, threshold)
  var possible = scoring.total_weight(terms)
  for term in terms {
    if @occurrences_of(term, from, to).is_empty() { possible -= term.weight }
    if possible < needed { return false }
  }

  true
}

// Returns the window's hits in order of position, and then of term.
fn Passage.hits(self, terms: [Term], from: Int, to: Int) -> List<Hit> {
  var hits = List<Hit>()
  for at, term in terms {
    for found in @occurrences_of(term, from, to) {
      hits.push(Hit { position: found.position, term: at, typos: found.typos })
    }
  }

  hits.sort_by(hit => hit.position)
  hits
}

fn Passage.occurrences_of(self, term: Term, from: Int, to: Int) -> [Occurrence] {
  all = @occurrences.get(term.word) else return []
  rest = all[all.partition_point(each => each.position < from)..]
  rest.first_items(rest.find_where(each => each.position >= to) else rest.size)
}

// Scores each way to trim the window that keeps the anchor. The best of them isn't enough, since a
// shorter one may leave room for a neighbor.
fn align_around(terms: [Term], hits: [Hit], anchor: Size, threshold: Threshold) -> List<Alignment> {
  proved require scoring.are_hits_for(terms, hits)
  claim every alignment in result { alignment.qualifies(terms, alignment.pairs, threshold) }

  reach = scoring.longest_span(terms, threshold)
  needed = scoring.least_weight(terms, threshold)
  places = places_of(terms, hits)
  var alignments = List<Alignment>()
  for at, first in places {
    if first.position > anchor { break }
    var weight = 0
    for last in places[at..] {
      if last.position - first.position >= reach { break }
      weight += last.weight
      if last.position < anchor or weight < needed { continue }
      if scoring.align(terms, hits[first.from..last.to], threshold) is some(alignment) {
        alignments.push(alignment)
      }
    }
  }

  alignments
}

// One word of the text. It has `hits[from..to]`, and the heaviest of their terms has `weight`.
data Place { position: Size, from: Size, to: Size, weight: Int }

fn places_of(terms: [Term], hits: [Hit]) -> List<Place> {
  var places = List<Place>(), from = 0
  for choices in hits.chunks_by(hit => hit.position) {
    weight = choices.map(hit => terms[hit.term].weight).max() else panic("a chunk isn't empty")
    places.push(Place { position: choices[0].position, from, to: from + choices.size, weight })
    from += choices.size
  }

  places
}

fn Passage.keep_if_best(self, edit ties: TiesBySpan, take found: Match) {
  pairs = found.alignment.pairs
  span = (@words[pairs[0].position].token, @words[pairs[pairs.size - 1].position].token + 1)
  score = found.alignment.score
  edit tie = ties.get_or_insert(span, Tie { score, matches: [] })
  if score > tie.score { tie = Tie { score, matches: [] } }
  if score == tie.score { tie.matches.push(found) }
}
