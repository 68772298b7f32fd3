// Finds the names that each span of a passage could mention.
//
// Wherever one of a name's rarest words appears, there's a window around it that holds every span
// that could match. Most windows have too little of the name to be worth scoring. The rest are
// trimmed, and their matches go to the search's goal.

part proofs/windows

import ./goals { Goal, WholeTie }
import ./index { Index }
import ./matches { Match, TextWord }
import ./overlaps { Span }
import ./passages { Passage, span_of_words }
import ./respacings
import ./scoring { Alignment, Threshold }
import ./shortlist { Shortlist }
import ./trimmings

// It has only real matches, and accounts for every one.
pub spec fn is_complete(
  kept: Shortlist,
  index: Index,
  text: [TextWord],
  threshold: Threshold,
) -> Bool {
  has_only_real_matches(kept, index, text, threshold, text.size) and every found: Match {
    if found.is_in(index, text, threshold) { kept.accounts_for(found.scored_span(text), found) }
  }
}

// Returns the spans that a best choice could have. `start` is the passage's first token.
pub fn shortlist_of(
  passage: Passage,
  index: Index,
  start: Size,
  threshold: Threshold,
) -> Shortlist {
  proved require passage.is_read_by(index) and every word in passage.text { start <= word.token }
  claim is_complete(result, index, passage.text, threshold)

  pursue(Shortlist(start), passage, index, 0, passage.words.size, threshold)
}

// Returns all the matches that have the tokens and the score of one of the shortlist's spans.
pub fn matches_on(
  passage: Passage,
  index: Index,
  kept: Shortlist,
  span: Span,
  threshold: Threshold,
) -> List<Match> {
  proved require passage.is_read_by(index)
    and is_complete(kept, index, passage.text, threshold)
    and kept.has(span)
  claim result.size > 0 and every found: Match {
    result.has(found)
      == (found.is_on(index, passage.text, threshold, span.start, span.end)
        and found.alignment.score == span.score)
  }

  if kept.matches_on(span) is some(tied) { return tied }

  from = passage.words.partition_point(word => word.token < span.start)
  to = passage.words.partition_point(word => word.token < span.end)
  pursue(WholeTie { span }, passage, index, from, to, threshold).matches
}

// Opens the windows of the words from `from` up to `to`, and returns the goal with their matches.
fn pursue<G: Goal>(
  take goal: G,
  passage: Passage,
  index: Index,
  from: Size,
  to: Size,
  threshold: Threshold,
) -> G {
  spec text = passage.text

  proved require passage.is_read_by(index) and to <= passage.words.size
  proved require every word in text[min(from, to)..] { goal.first_token() <= word.token }
  proved require has_only_real_matches(goal, index, text, threshold, 0)
  claim has_only_real_matches(result, index, text, threshold, to) and wants_the_same(result, goal)
  claim every found: Match {
    if found.is_in(index, text, threshold) and from <= found.first() and found.last() < to {
      result.accounts_for(found.scored_span(text), found)
    }
  }

  // Each window leaves the goal with only real matches, and with all that it had accounted for.
  spec at_first = goal
  var search = Search { goal }
  for anchor in from..to {
    invariant wants_the_same(search.goal, at_first)
      and search.is_sound(index, text, threshold, min(anchor, to))
    invariant every done in from..anchor {
      every word in 0..index.vocabulary.size {
        if passage.may_have(word, done) { search.has_followed(index, text, threshold, done, word) }
      }
    }

    spec before_word = search
    leads = passage.words_at(anchor)
    for at, word in leads {
      invariant search.is_sound(index, text, threshold, anchor + 1)
        and search.keeps(before_word, index, text, threshold, anchor)
      invariant every each in leads[..at] {
        search.has_followed(index, text, threshold, anchor, each)
      }

      spec before_names = search
      postings = index.names_under(word, threshold)
      for next, posting in postings {
        invariant search.is_sound(index, text, threshold, anchor + 1)
          and search.keeps(before_names, index, text, threshold, anchor)
        invariant every each in postings[..next] {
          search.has_tried(index, text, threshold, anchor, each.name)
        }

        search.try_window(passage, index, posting.name, anchor, threshold)
      }
    }
  }

  prove every found: Match {
    if found.is_in(index, text, threshold) and from <= found.first() and found.last() < to {
      search.accounts_for(text, found)
    }
  } by {
    found.is_sound(index, text, threshold)
    index.hides_no_mention(found.name, found.alignment.pairs, found.alignment, threshold)
    prove every pair in found.alignment.pairs {
      every at in pair.term..pair.terms_end() {
        passage.may_have(index.names[found.name].terms[at].word, pair.position)
      }
    } by {
      passage.has_the_hit(index, found.name, pair)
    }
  }

  search.goal
}

type Search<G: Goal> {
  goal: G,

  // A span may have several of a name's rare words. It's only scored for the first.
  next_start_by_name: Map<Size, Size> = Map(),
}

// Scores the spans that have the anchor and could mention the name.
fn Search.try_window(
  edit self,
  passage: Passage,
  index: Index,
  name: Size,
  anchor: Size,
  threshold: Threshold,
) {
  spec text = passage.text

  proved require passage.is_read_by(index)
    and name < index.names.size
    and anchor < passage.words.size
  proved require @is_sound(index, text, threshold, anchor + 1)
    and @goal.first_token() <= text[anchor].token
  claim @is_sound(index, text, threshold, anchor + 1)
    and @keeps(old self, index, text, threshold, anchor)
  claim @has_tried(index, text, threshold, anchor, name)

  reach = reach_of(passage, index, name, anchor, threshold) else return
  terms = index.names[name].terms
  from = max(anchor - reach + 1, @next_start_by_name.get(name) else 0)
  hits = passage.hits(index, name, from, anchor + reach)
  evidence = index.evidence(name, passage.figures)
  alignments =
    trimmings.align_around(@goal, passage.words, terms, hits, evidence, anchor, reach, threshold)
  for at, alignment in alignments {
    invariant @is_sound(index, text, threshold, anchor + 1)
      and @keeps(old self, index, text, threshold, anchor)
    invariant every each in alignments[..at] {
      done = Match { name, alignment: each }
      done.is_in(index, text, threshold) and @accounts_for(text, done)
    }

    found = Match { name, alignment }
    proof trimmings.trimming_is_match(
      index,
      text,
      found,
      hits,
      passage.figures,
      from,
      anchor + reach,
      threshold,
    )
    @keep(passage, index, found, anchor, threshold)
  }

  prove every found: Match {
    if found.is_in(index, text, threshold)
        and found.name == name
        and found.first() <= anchor <= found.last() {
      @accounts_for(text, found)
    }
  } by {
    found.is_sound(index, text, threshold)
    if found.first() >= from {
      trimmings.match_is_trimming(
        index,
        text,
        found,
        hits,
        passage.figures,
        from,
        anchor + reach,
        threshold,
      )
      prove (old self).accounts_for(text, found) or alignments.has(found.alignment)
      prove @accounts_for(text, Match { name, alignment: found.alignment })
    } else {
      // It also has an earlier anchor, so it was scored then.
      prove (old self).has_tried(index, text, threshold, from - 1, name)
      prove (old self).accounts_for(text, found)
    }
  }

  @next_start_by_name[name] = anchor + 1
}

// Returns the most words that a match of the name can span if it has the anchor, or none if there's
// too little of the name within that reach.
fn reach_of(
  passage: Passage,
  index: Index,
  name: Size,
  anchor: Size,
  threshold: Threshold,
) -> Size? {
  spec text = passage.text

  proved require passage.is_read_by(index) and name < index.names.size
  claim every found: Match {
    if found.is_in(index, text, threshold)
        and found.name == name
        and found.first() <= anchor <= found.last() {
      result is some(reach) and found.last() - found.first() < reach
    }
  }

  terms = index.names[name].terms
  widest = scoring.longest_span(terms, threshold, has_splits: true)
  nearby = respacings.between(passage.respacings, anchor - widest + 1, anchor + widest)
  reach = scoring.longest_span(terms, threshold, nearby.any(each => each.splits_one_of(terms)))
  (from, to) = (anchor - reach + 1, anchor + reach)
  prove every found: Match {
    if found.is_in(index, text, threshold)
        and found.name == name
        and found.first() <= anchor <= found.last() {
      found.last() - found.first() < reach
        and 100 * passage.weight_between(terms, nearby, from, to)
          >= threshold * scoring.weight_of(terms)
    }
  } by {
    passage.fits_its_window(index, found, nearby, anchor, reach, threshold)
  }

  if passage.has_enough_of(terms, nearby, from, to, threshold) { reach } else { none }
}

fn Search.keep(
  edit self,
  passage: Passage,
  index: Index,
  take found: Match,
  anchor: Size,
  threshold: Threshold,
) {
  spec text = passage.text

  proved require passage.is_read_by(index) and @is_sound(index, text, threshold, anchor + 1)
  proved require found.is_in(index, text, threshold) and found.first() <= anchor <= found.last()
  proved require anchor < text.size and @goal.first_token() <= text[anchor].token
  claim @is_sound(index, text, threshold, anchor + 1) and @accounts_for(text, found)
  claim @keeps(old self, index, text, threshold, anchor)

  proof found.is_sound(index, text, threshold)
  Alignment { pairs, score, .. } = found.alignment
  span = span_of_words(passage.words, pairs[0].position, pairs[pairs.size - 1].end() - 1, score)
  @goal.add(span, found)
}
