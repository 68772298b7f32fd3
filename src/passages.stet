// Reads a passage, which is the tokens between two boundaries, and says where it has a name's
// words.

part proofs/passages

import ./figures { Figure }
import ./index { Index }
import ./matches { Match, TextWord, are_all_hits, is_hit, spellings_of, text_words }
import ./overlaps { Span }
import ./respacings { Respacing }
import ./scoring { Hit, Term, Threshold, are_hits_for }
import ./slices
import ./typos { Suggestion, Typos }
import ./words { split, words_of }

// Remembers what each word of a text could be, since a text repeats its words.
pub type LookUps = Map<Text, List<Suggestion>>

pub spec fn are_looked_up_in(look_ups: LookUps, index: Index) -> Bool {
  every typed, suggestions in look_ups { index.suggests(typed, suggestions) }
}

// A token may hold several words or none, so positions count words and not tokens.
pub data Word { token: Size, is_distinctive: Bool, suggestions: List<Suggestion> }

data Occurrence { position: Size, typos: Typos }

pub type Passage {
  pub readonly words: List<Word>,
  pub readonly text: ProofOnly<List<TextWord>>,
  pub readonly respacings: List<Respacing>,
  pub readonly figures: List<Figure>,

  // Says where each word of the vocabulary may be, in order of position.
  occurrences: Map<Size, List<Occurrence>>,
}

// Its words, occurrences, respacings and figures are what the index makes of its text.
pub spec fn Passage.is_read_by(self, index: Index) -> Bool {
  @has_words_from(index)
    and matches.are_in_order(@text)
    and respacings.are_found(@respacings, index, spellings_of(@text))
    and figures.are_found(@figures, index.shapes, spellings_of(@text))
}

spec fn Passage.has_words_from(self, index: Index) -> Bool {
  @words.size == @text.size
    and (every at, word in @words {
      word.token == @text[at].token < Size.max_items()
        and word.is_distinctive == index.finds_distinctive(@text[at].typed)
        and index.suggests(@text[at].typed, word.suggestions)
    })
    and are_occurrences_in(@occurrences, @words)
}

// Reads the tokens from `start` up to `end`.
pub fn Passage.new(
  index: Index,
  tokens: [Str],
  start: Size,
  end: Size,
  edit look_ups: LookUps,
) -> Passage {
  proved require start <= end <= tokens.size and are_looked_up_in(look_ups, index)
  claim result.text == text_words(tokens, start, end)
  claim result.is_read_by(index) and are_looked_up_in(look_ups, index)

  var passage = Passage {
    words: [],
    text: proof_only([]),
    respacings: [],
    figures: [],
    occurrences: Map(),
  }

  var spellings = List<Text>()
  for token in start..end {
    invariant passage.text == text_words(tokens, start, token)
    invariant passage.has_words_from(index) and are_looked_up_in(look_ups, index)
    invariant spellings == spellings_of(passage.text)

    for at, typed in split(tokens[token]) {
      invariant passage.text
        == text_words(tokens, start, token)
          + words_of(tokens[token])[..at].map(each => TextWord { token, typed: each })
      invariant passage.has_words_from(index) and are_looked_up_in(look_ups, index)
      invariant spellings == spellings_of(passage.text)

      suggestions = look_ups.get_or_insert_by(typed, () => index.look_up(typed))
      passage.push(Word { token, is_distinctive: index.finds_distinctive(typed), suggestions })
      passage.text = proof_only(passage.text + [TextWord { token, typed }])
      spellings.push(typed)
    }
  }

  passage.respacings = respacings.find(index, spellings)
  passage.figures = figures.find(index.shapes, spellings)
  passage
}

fn Passage.push(edit self, take word: Word) {
  proved require typos.are_in_order(word.suggestions) and are_occurrences_in(@occurrences, @words)
  claim @words == old @words + [word]
    and @text == old @text
    and are_occurrences_in(@occurrences, @words)

  for at, suggestion in word.suggestions {
    invariant are_occurrences_in(
      @occurrences,
      @words + [Word { ..word, suggestions: word.suggestions[..at] }],
    )

    occurrence = Occurrence { position: @words.size, typos: suggestion.typos }
    @occurrences.get_or_insert(suggestion.word, []).push(occurrence)
  }

  @words.push(word)
}

// Returns the words of the vocabulary that may start at this position.
pub fn Passage.words_at(self, position: Size) -> List<Size> {
  proved require position < @words.size and respacings.are_in_order(@respacings)
  claim every word: Size { result.has(word) == @may_have(word, position) }

  joined_or_split =
    respacings.between(@respacings, position, position + 1).flat_map(each => each.words)
  @words[position].suggestions.map(each => each.word) + joined_or_split.map(word => Size(word))
}

// Says whether the window has enough of the name's weight to meet the threshold, if it all paired
// up perfectly.
pub fn Passage.has_enough_of(
  self,
  terms: [Term],
  nearby: [Respacing],
  from: Int,
  to: Int,
  threshold: Threshold,
) -> Bool {
  proved require are_occurrences_in(@occurrences, @words)
  claim result
    or 100 * @weight_between(terms, nearby, from, to) < threshold * scoring.weight_of(terms)

  needed = scoring.least_weight(terms, threshold)
  var possible = scoring.total_weight(terms)
  for at, term in terms {
    invariant possible
      == @weight_between(terms[..at], nearby, from, to) + scoring.weight_of(terms[at..])

    is_there = not @occurrences_of(term, from, to).is_empty()
      or nearby.any(each => each.words.has(term.word))
    if not is_there { possible -= term.weight }
    prove @weight_between(terms, nearby, from, to) <= possible by {
      prove @weight_between(terms[at + 1..], nearby, from, to) <= scoring.weight_of(terms[at + 1..])
    }

    if possible < needed { return false }
  }

  true
}

// Returns the window's hits in order of position, and then of term.
pub fn Passage.hits(self, index: Index, name: Size, from: Int, to: Int) -> List<Hit> {
  proved require @is_read_by(index) and name < index.names.size
  claim are_all_hits(index, @text, name, result, from, to)

  var hits = @plain_hits(index, name, from, to)
  with_gaps = @hits_with_gaps(index, name, from, to)
  if with_gaps.is_empty() { return hits }

  hits.append(with_gaps)
  hits.sort()
  hits.dedup()
  hits
}

fn Passage.hits_with_gaps(self, index: Index, name: Size, from: Int, to: Int) -> List<Hit> {
  proved require @is_read_by(index) and name < index.names.size
  claim every hit in result { scoring.is_hit_for(index.names[name].terms, hit) }
  claim every hit: Hit {
    result.has(hit)
      == (hit.gaps() > 0
        and from <= hit.position
        and hit.end() <= to
        and is_hit(index, @text, name, hit))
  }

  nearby = respacings.between(@respacings, from, to)
  respacings.hits_for(index.names[name].terms, nearby).filter(hit => hit.end() <= to)
}

// Returns those that have one word on each side.
fn Passage.plain_hits(self, index: Index, name: Size, from: Int, to: Int) -> List<Hit> {
  proved require @is_read_by(index) and name < index.names.size
  claim are_hits_for(index.names[name].terms, result)
  claim every hit: Hit {
    result.has(hit)
      == (hit.gaps() == 0 and from <= hit.position < to and is_hit(index, @text, name, hit))
  }

  var hits = List<Hit>()
  for at, term in index.names[name].terms {
    invariant every hit: Hit {
      hits.has(hit)
        == (hit.term < at
          and hit.gaps() == 0
          and from <= hit.position < to
          and is_hit(index, @text, name, hit))
    }

    invariant hits.strictly_sorted(is_before_by_term)

    spec before = hits
    occurrences = @occurrences_of(term, from, to)
    for next, found in occurrences {
      invariant hits == before + occurrences[..next].map(each => @hit_at(each, at, term))

      hits.push(@hit_at(found, at, term))
    }

    prove every hit: Hit {
      if hit.term == at
          and hit.gaps() == 0
          and from <= hit.position < to
          and is_hit(index, @text, name, hit) {
        own = Occurrence { position: hit.position, typos: hit.typos }
        occurrences.has(own) and hit == @hit_at(own, at, term)
      }
    }

    prove every hit: Hit {
      if hit.term == at {
        (any each in occurrences { hit == @hit_at(each, at, term) })
          == (hit.gaps() == 0 and from <= hit.position < to and is_hit(index, @text, name, hit))
      }
    }
  }

  hits.sort_by(hit => hit.position)
  hits
}

fn Passage.hit_at(self, found: Occurrence, at: Size, term: Term) -> Hit {
  proved require found.position < @words.size

  is_distinctive = term.is_distinctive and @words[found.position].is_distinctive
  Hit { position: found.position, term: at, typos: found.typos, is_distinctive }
}

fn Passage.occurrences_of(self, term: Term, from: Int, to: Int) -> [Occurrence] {
  proved require are_occurrences_in(@occurrences, @words)
  claim are_rising(result)
  claim every each: Occurrence {
    result.has(each) == (from <= each.position < to and occurs(@words, term.word, each))
  }

  all = @occurrences.get(term.word) else return []
  slices.between(all, from, to, each => each.position)
}

// Returns the tokens of the words from `first` to `last`.
pub fn span_of_words(words: [Word], first: Size, last: Size, score: Int) -> Span {
  proved require have_tokens_in_order(words) and first <= last < words.size

  Span { start: words[first].token, end: words[last].token + 1, score }
}
