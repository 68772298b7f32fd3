// Finds the names that each span of a passage could mention.
//
// Wherever one of a name's rarest words appears, there's a window around it that holds every span
// that could match. Most windows have too little of the name to be worth scoring. In the rest, each
// span that starts and ends with one of the name's words is scored, unless the best that it could
// get is too little for the threshold or the shortlist.

part proofs/windows

import ./figures { Figure }
import ./gaps
import ./goals { Goal, WholeTie }
import ./index { Index }
import ./matches { Match, TextWord, are_all_hits, spellings_of }
import ./overlaps { Span }
import ./passages { Passage, Word, have_tokens_in_order, span_of_words }
import ./respacings
import ./scoring {
  Alignment, Evidence, Hit, Supply, Term, Threshold, are_hits_for, first_of, last_of,
}
import ./shortlist { Shortlist }

// It has only real matches, and accounts for every one.
pub spec fn is_complete(
  kept: Shortlist,
  index: Index,
  text: [TextWord],
  threshold: Threshold,
) -> Bool {
  has_only_real_matches(kept, index, text, threshold, text.size) and every found: Match {
    if found.is_in(index, text, threshold) { kept.accounts_for(found.scored_span(text), found) }
  }
}

// Returns the spans that a best choice could have. `start` is the passage's first token.
pub fn shortlist_of(
  passage: Passage,
  index: Index,
  start: Size,
  threshold: Threshold,
) -> Shortlist {
  proved require passage.is_read_by(index) and every word in passage.text { start <= word.token }
  claim is_complete(result, index, passage.text, threshold)

  pursue(Shortlist(start), passage, index, 0, passage.words.size, threshold)
}

// Returns all the matches that have the tokens and the score of one of the shortlist's spans.
pub fn matches_on(
  passage: Passage,
  index: Index,
  kept: Shortlist,
  span: Span,
  threshold: Threshold,
) -> List<Match> {
  proved require passage.is_read_by(index)
    and is_complete(kept, index, passage.text, threshold)
    and kept.has(span)
  claim result.size > 0 and every found: Match {
    result.has(found)
      == (found.is_on(index, passage.text, threshold, span.start, span.end)
        and found.alignment.score == span.score)
  }

  if kept.matches_on(span) is some(tied) { return tied }

  from = passage.words.partition_point(word => word.token < span.start)
  to = passage.words.partition_point(word => word.token < span.end)
  pursue(WholeTie { span }, passage, index, from, to, threshold).matches
}

// Opens the windows of the words from `from` up to `to`, and returns the goal with their matches.
fn pursue<G: Goal>(
  take goal: G,
  passage: Passage,
  index: Index,
  from: Size,
  to: Size,
  threshold: Threshold,
) -> G {
  spec text = passage.text

  proved require passage.is_read_by(index) and to <= passage.words.size
  proved require every word in text[min(from, to)..] { goal.first_token() <= word.token }
  proved require has_only_real_matches(goal, index, text, threshold, 0)
  claim has_only_real_matches(result, index, text, threshold, to) and wants_the_same(result, goal)
  claim every found: Match {
    if found.is_in(index, text, threshold) and from <= found.first() and found.last() < to {
      result.accounts_for(found.scored_span(text), found)
    }
  }

  spec at_first = goal
  var search = Search { goal }
  for anchor in from..to {
    invariant wants_the_same(search.goal, at_first)
      and search.is_sound(index, text, threshold, min(anchor, to))
    invariant every done in from..anchor {
      every word in 0..index.vocabulary.size {
        if passage.may_have(word, done) { search.has_followed(index, text, threshold, done, word) }
      }
    }

    spec before_word = search
    leads = passage.words_at(anchor)
    for at, word in leads {
      invariant search.is_sound(index, text, threshold, anchor + 1)
        and search.keeps(before_word, index, text, threshold, anchor)
      invariant every each in leads[..at] {
        search.has_followed(index, text, threshold, anchor, each)
      }

      spec before_names = search
      postings = index.names_under(word, threshold)
      for next, posting in postings {
        invariant search.is_sound(index, text, threshold, anchor + 1)
          and search.keeps(before_names, index, text, threshold, anchor)
        invariant every each in postings[..next] {
          search.has_tried(index, text, threshold, anchor, each.name)
        }

        search.try_window(passage, index, posting.name, anchor, threshold)
      }
    }
  }

  prove every found: Match {
    if found.is_in(index, text, threshold) and from <= found.first() and found.last() < to {
      search.accounts_for(text, found)
    }
  } by {
    found.is_sound(index, text, threshold)
    index.hides_no_mention(found.name, found.alignment.pairs, found.alignment, threshold)
    prove every pair in found.alignment.pairs {
      every at in pair.term..pair.terms_end() {
        passage.may_have(index.names[found.name].terms[at].word, pair.position)
      }
    } by {
      passage.has_the_hit(index, found.name, pair)
    }
  }

  search.goal
}

type Search<G: Goal> {
  goal: G,

  // A span may have several of a name's rare words. It's only scored for the first.
  next_start_by_name: Map<Size, Size> = Map(),
}

// Scores the spans that have the anchor and could mention the name.
fn Search.try_window(
  edit self,
  passage: Passage,
  index: Index,
  name: Size,
  anchor: Size,
  threshold: Threshold,
) {
  spec text = passage.text

  proved require passage.is_read_by(index)
    and name < index.names.size
    and anchor < passage.words.size
  proved require @is_sound(index, text, threshold, anchor + 1)
    and @goal.first_token() <= text[anchor].token
  claim @is_sound(index, text, threshold, anchor + 1)
    and @keeps(old self, index, text, threshold, anchor)
  claim @has_tried(index, text, threshold, anchor, name)

  terms = index.names[name].terms
  widest = scoring.longest_span(terms, threshold, has_splits: true)
  nearby = respacings.between(passage.respacings, anchor - widest + 1, anchor + widest)
  reach = scoring.longest_span(terms, threshold, nearby.any(each => each.splits_one_of(terms)))
  prove every found: Match {
    if found.is_in(index, text, threshold)
        and found.name == name
        and found.first() <= anchor <= found.last() {
      found.last() - found.first() < reach
        and 100 * passage.weight_between(terms, nearby, anchor - reach + 1, anchor + reach)
          >= threshold * scoring.weight_of(terms)
    }
  } by {
    passage.fits_its_window(index, found, nearby, anchor, reach, threshold)
  }

  if not passage.has_enough_of(terms, nearby, anchor - reach + 1, anchor + reach, threshold) {
    return
  }

  from = max(anchor - reach + 1, @next_start_by_name.get(name) else 0)
  hits = passage.hits(index, name, from, anchor + reach)
  evidence = index.evidence(name, passage.figures)
  alignments = @align_around(passage.words, terms, hits, evidence, anchor, reach, threshold)
  for at, alignment in alignments {
    invariant @is_sound(index, text, threshold, anchor + 1)
      and @keeps(old self, index, text, threshold, anchor)
    invariant every each in alignments[..at] {
      done = Match { name, alignment: each }
      done.is_in(index, text, threshold) and @accounts_for(text, done)
    }

    found = Match { name, alignment }
    proof trimming_is_match(
      index,
      text,
      found,
      hits,
      passage.figures,
      from,
      anchor + reach,
      threshold,
    )
    @keep(passage, index, found, anchor, threshold)
  }

  prove every found: Match {
    if found.is_in(index, text, threshold)
        and found.name == name
        and found.first() <= anchor <= found.last() {
      @accounts_for(text, found)
    }
  } by {
    found.is_sound(index, text, threshold)
    if found.first() >= from {
      match_is_trimming(index, text, found, hits, passage.figures, from, anchor + reach, threshold)
      prove is_around(found.alignment, anchor, reach)
      span = span_of_words(passage.words, found.first(), found.last(), found.alignment.score)
      prove span == found.scored_span(text)
      prove (old self).accounts_for(text, found) or alignments.has(found.alignment)
      prove @accounts_for(text, Match { name, alignment: found.alignment })
    } else {
      // It also has an earlier anchor, so it was scored then.
      prove (old self).has_tried(index, text, threshold, from - 1, name)
      prove (old self).accounts_for(text, found)
    }
  }

  @next_start_by_name[name] = anchor + 1
}

// Scores each way to trim the window that keeps the anchor, unless it could only be outdone. The
// best of them isn't enough, since a shorter one may leave room for a neighbor.
fn Search.align_around(
  self,
  words: [Word],
  terms: [Term],
  hits: [Hit],
  evidence: Evidence,
  anchor: Size,
  reach: Int,
  threshold: Threshold,
) -> List<Alignment> {
  proved require are_hits_for(terms, hits) and evidence.is_for(terms)
  proved require have_tokens_in_order(words) and every hit in hits { hit.end() <= words.size }
  claim every alignment in result {
    is_trimming(terms, hits, evidence, alignment, threshold)
      and first_of(alignment.pairs) <= anchor <= last_of(alignment.pairs)
  }

  claim every alignment: Alignment {
    if is_trimming(terms, hits, evidence, alignment, threshold)
        and @wants(words, alignment, anchor, reach) {
      result.has(alignment)
    }
  }

  (needed, whole) = (scoring.least_weight(terms, threshold), scoring.total_weight(terms))
  places = places_of(terms, hits)
  prove every alignment: Alignment {
    if is_trimming(terms, hits, evidence, alignment, threshold) {
      any place in places { place.position == first_of(alignment.pairs) }
    }
  }

  var alignments = List<Alignment>()
  for at, first in places {
    invariant every alignment: Alignment {
      if is_trimming(terms, hits, evidence, alignment, threshold)
          and @wants(words, alignment, anchor, reach)
          and is_short_of(places, at, first_of(alignment.pairs)) {
        alignments.has(alignment)
      }
    }

    if first.position > anchor { break }
    spec before = alignments
    var weight = 0, pieces = 0
    for next in at..places.size {
      invariant weight == places[at..next].sum(place => place.weight)
        and 0 <= weight <= scoring.max_hit_weight * next
      invariant pieces == places[at..next].sum(place => place.pieces) and 0 <= pieces <= 2 * next
      invariant every alignment in alignments {
        is_trimming(terms, hits, evidence, alignment, threshold)
          and first_of(alignment.pairs) <= anchor <= last_of(alignment.pairs)
      }

      invariant every alignment in before { alignments.has(alignment) }
      invariant every alignment: Alignment {
        if is_trimming(terms, hits, evidence, alignment, threshold)
            and @wants(words, alignment, anchor, reach)
            and first_of(alignment.pairs) == first.position
            and is_short_of(places, next, last_of(alignment.pairs)) {
          alignments.has(alignment)
        }
      }

      last = places[next]
      proof trim_between(terms, hits, evidence, places, at, next, threshold)
      if last.position - first.position >= reach { break }
      weight += last.weight
      pieces += last.pieces
      if weight < needed { continue }

      // Most spans can be skipped by their places alone, which takes no pass over their hits.
      (from, to) = (first.position, last.position)
      supply = Supply { pairs: min(next - at + 1, terms.size), weight, pieces }
      proof @skips_nothing_wanted(words, terms, hits, evidence, from, to, supply, threshold)
      if @can_skip(words, from, to, supply, whole, threshold) { continue }
      own = hits[first.from..last.to]
      narrowed = supply.narrowed_to(terms, own)
      proof @skips_nothing_wanted(words, terms, hits, evidence, from, to, narrowed, threshold)
      if @can_skip(words, from, to, narrowed, whole, threshold) { continue }

      // A split's pieces may go on past the last place, as far as the next one.
      furthest = last.position + gaps.max_words
      limit = min(furthest, places.get(next + 1)?.position else furthest)
      alignments.append(
        align_up_to(terms, own, evidence, max(last.position, anchor), limit, threshold)
      )
    }
  }

  alignments
}

// Says that no pairing within the supply is wanted, if it starts at word `first` and reaches
// `last`.
fn Search.can_skip(
  self,
  words: [Word],
  first: Size,
  last: Size,
  supply: Supply,
  whole: Int,
  threshold: Threshold,
) -> Bool {
  proved require have_tokens_in_order(words) and first <= last < words.size
  proved require 0 < whole <= scoring.max_name_weight

  most = supply.ceiling(whole, last - first + 1)
  most.similarity < threshold or @goal.rules_out(span_of_words(words, first, last, most.score))
}

// Scores each span that starts with the first hit, and whose last word is from `from` up to `to`.
fn align_up_to(
  terms: [Term],
  hits: [Hit],
  evidence: Evidence,
  from: Size,
  to: Int,
  threshold: Threshold,
) -> List<Alignment> {
  proved require are_hits_for(terms, hits) and evidence.is_for(terms)
  claim every alignment in result {
    is_trimming(terms, hits, evidence, alignment, threshold)
      and first_of(alignment.pairs) == first_of(hits)
      and from <= last_of(alignment.pairs) < to
  }

  claim every alignment: Alignment {
    if is_trimming(terms, hits, evidence, alignment, threshold)
        and first_of(alignment.pairs) == first_of(hits)
        and from <= last_of(alignment.pairs) < to {
      result.has(alignment)
    }
  }

  var alignments = List<Alignment>()
  for last in from..to {
    if align_ending(terms, hits, evidence, last, threshold) is some(alignment) {
      alignments.push(alignment)
    }
  }

  alignments
}

fn align_ending(
  terms: [Term],
  hits: [Hit],
  evidence: Evidence,
  last: Int,
  threshold: Threshold,
) -> Alignment? {
  proved require are_hits_for(terms, hits) and evidence.is_for(terms)
  claim if result is some(alignment) {
    is_trimming(terms, hits, evidence, alignment, threshold)
      and first_of(alignment.pairs) == first_of(hits)
      and last_of(alignment.pairs) == last
  }

  claim every alignment: Alignment {
    if is_trimming(terms, hits, evidence, alignment, threshold)
        and first_of(alignment.pairs) == first_of(hits)
        and last_of(alignment.pairs) == last {
      result == some(alignment)
    }
  }

  prove every alignment: Alignment {
    if is_trimming(terms, hits, evidence, alignment, threshold) {
      any hit in hits { hit.end() - 1 == last_of(alignment.pairs) }
    }
  }

  if not hits.any(hit => hit.end() - 1 == last) { return none }
  inside = hits.filter(hit => hit.end() - 1 <= last)
  proof trim_to(terms, hits, evidence, inside, last, threshold)

  // The first word's hits may all be splits that go on too far.
  if inside[0].position > hits[0].position { return none }
  scoring.align(terms, inside, evidence, threshold)
}

// One word of the text. `hits[from..to]` start there, and the heaviest of them has `weight`.
// The longest goes on for `pieces` more words.
data Place { position: Size, from: Size, to: Size, weight: Int, pieces: Int }
  where 0 <= weight <= scoring.max_hit_weight and 0 <= pieces < gaps.max_words

fn places_of(terms: [Term], hits: [Hit]) -> List<Place> {
  proved require are_hits_for(terms, hits)
  claim are_places(result, terms, hits)

  var places = List<Place>()
  for at, hit in hits {
    // Hits are in order, so only the last place can grow.
    invariant are_places(places, terms, hits[..at])

    weight = scoring.total_weight(terms[hit.term..hit.terms_end()])
    pieces = Int(hit.text_words) - 1
    if edit places.last() is some(place) and place.position == hit.position {
      place = Place {
        ..place,
        to: at + 1,
        weight: max(place.weight, weight),
        pieces: max(place.pieces, pieces),
      }
    } else {
      places.push(Place { position: hit.position, from: at, to: at + 1, weight, pieces })
    }
  }

  places
}

fn Search.keep(
  edit self,
  passage: Passage,
  index: Index,
  take found: Match,
  anchor: Size,
  threshold: Threshold,
) {
  spec text = passage.text

  proved require passage.is_read_by(index) and @is_sound(index, text, threshold, anchor + 1)
  proved require found.is_in(index, text, threshold) and found.first() <= anchor <= found.last()
  proved require anchor < text.size and @goal.first_token() <= text[anchor].token
  claim @is_sound(index, text, threshold, anchor + 1) and @accounts_for(text, found)
  claim @keeps(old self, index, text, threshold, anchor)

  proof found.is_sound(index, text, threshold)
  Alignment { pairs, score, .. } = found.alignment
  span = span_of_words(passage.words, pairs[0].position, pairs[pairs.size - 1].end() - 1, score)
  @goal.add(span, found)
}
