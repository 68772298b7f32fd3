// Says what a match is, with no windows or postings. The claims on `find` are in these terms.

part proofs/matches

import ./figures { Figure }
import ./index { Index, spelled }
import ./overlaps { Span }
import ./respacings { Respacing }
import ./scoring { Alignment, Hit, Term, Threshold, first_of, last_of }
import ./words { words_of }

// `name` is a position in the index's names.
pub data Match { name: Size, alignment: Alignment }

pub data TextWord { token: Size, typed: Text }

// The words of the tokens from `start` up to `end`. A hit's position is an index into these.
pub spec fn text_words(tokens: [Str], start: Size, end: Size) -> [TextWord] {
  decreases end
  claim are_in_order(result)
  claim every word in result {
    start <= word.token < end <= tokens.size and words_of(tokens[word.token]).has(word.typed)
  }

  if end <= start or end > tokens.size { return [] }
  text_words(tokens, start, end - 1)
    + words_of(tokens[end - 1]).map(typed => TextWord { token: end - 1, typed })
}

pub spec fn are_in_order(text: [TextWord]) -> Bool {
  every later in 0..text.size {
    every earlier in 0..later { text[earlier].token <= text[later].token }
  }
}

pub spec fn spellings_of(text: [TextWord]) -> [Text] { text.map(word => word.typed) }

pub spec fn is_hit(index: Index, text: [TextWord], name: Size, hit: Hit) -> Bool {
  name < index.names.size
    and hit.end() <= text.size
    and hit.terms_end() <= index.names[name].terms.size
    and if hit.gaps() == 0 {
      index.reads(text[hit.position].typed, index.names[name].terms[hit.term].word, hit.typos)
        and hit.is_distinctive
          == (index.names[name].terms[hit.term].is_distinctive
            and index.finds_distinctive(text[hit.position].typed))
    } else {
      is_join_or_split(index, text, index.names[name].terms, hit)
    }
}

pub spec fn is_join_or_split(index: Index, text: [TextWord], terms: [Term], hit: Hit) -> Bool {
  opaque

  any each: Respacing {
    each.is_in(index, spellings_of(text)) and each.gives(terms, hit)
  }
}

// These are all the ways that the words from `from` up to `to` could be words of the name.
pub spec fn are_all_hits(
  index: Index,
  text: [TextWord],
  name: Size,
  hits: [Hit],
  from: Int,
  to: Int,
) -> Bool {
  name < index.names.size
    and scoring.are_hits_for(index.names[name].terms, hits)
    and every hit: Hit {
      hits.has(hit) == (from <= hit.position and hit.end() <= to and is_hit(index, text, name, hit))
    }
}

// Scoring the name against the words from the match's first to its last gives this alignment.
pub spec fn Match.is_in(self, index: Index, text: [TextWord], threshold: Threshold) -> Bool {
  opaque

  any hits: List<Hit> {
    any all: List<Figure> { @is_in_by(index, text, threshold, hits, all) }
  }
}

pub spec fn Match.is_in_by(
  self,
  index: Index,
  text: [TextWord],
  threshold: Threshold,
  hits: List<Hit>,
  all: List<Figure>,
) -> Bool {
  if @name >= index.names.size { return false }
  evidence = index.evidence(@name, all)
  are_all_hits(index, text, @name, hits, @first(), @last() + 1)
    and figures.are_found(all, index.shapes, spellings_of(text))
    and scoring.align(index.names[@name].terms, hits, evidence, threshold) == some(@alignment)
}

// It's what the name would match there with joins and splits turned off. This supposes that there's
// enough memory to score the span with them too.
pub spec fn Match.is_plainly_in(
  self,
  index: Index,
  text: [TextWord],
  threshold: Threshold,
) -> Bool {
  opaque

  any hits: List<Hit> {
    any all: List<Figure> { @is_plainly_in_by(index, text, threshold, hits, all) }
  }
}

spec fn Match.is_plainly_in_by(
  self,
  index: Index,
  text: [TextWord],
  threshold: Threshold,
  hits: List<Hit>,
  all: List<Figure>,
) -> Bool {
  if @name >= index.names.size { return false }
  evidence = index.evidence(@name, all)
  plain = scoring.without_gaps(hits)
  are_all_hits(index, text, @name, hits, @first(), @last() + 1)
    and figures.are_found(all, index.shapes, spellings_of(text))
    and scoring.are_hits_for(index.names[@name].terms, plain)
    and scoring.align(index.names[@name].terms, plain, evidence, threshold) == some(@alignment)
    and scoring.align(index.names[@name].terms, hits, evidence, threshold) returns _
}

pub spec fn Match.first(self) -> Int { first_of(@alignment.pairs) }

pub spec fn Match.last(self) -> Int { last_of(@alignment.pairs) }

// The match's first token, and the one after its last.
pub spec fn Match.span(self, text: [TextWord]) -> (Int, Int) {
  if 0 <= @first() <= @last() < text.size {
    (text[@first()].token, text[@last()].token + 1)
  } else {
    (0, 0)
  }
}

// Those tokens, with its score.
pub spec fn Match.scored_span(self, text: [TextWord]) -> Span {
  (start, end) = @span(text)
  score = @alignment.score
  if 0 <= start < end <= Size.max_items() {
    Span { start, end, score }
  } else {
    Span { start: 0, end: 1, score }
  }
}

// It's a match, and covers the tokens from `start` up to `end`.
pub spec fn Match.is_on(
  self,
  index: Index,
  text: [TextWord],
  threshold: Threshold,
  start: Int,
  end: Int,
) -> Bool {
  @is_in(index, text, threshold) and @span(text) == (start, end)
}

// With joins and splits, the same name matches the same words at least as well.
pub spec fn Match.is_kept(self, index: Index, text: [TextWord], threshold: Threshold) -> Bool {
  any kept: Match {
    kept.is_in(index, text, threshold)
      and kept.name == @name
      and (kept.first(), kept.last()) == (@first(), @last())
      and kept.alignment.score >= @alignment.score
  }
}
