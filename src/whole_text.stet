// Cuts a text at the caller's boundaries, and gathers the best mentions of each passage.

part proofs/whole_text

import ./context
import ./index { Index }
import ./matches { Match, TextWord, text_words }
import ./overlaps { Span }
import ./passages { LookUps }
import ./readings { Mention }
import ./scoring { Threshold }

// The words of the passage that has this token.
pub spec fn text_around(tokens: [Str], boundaries: [Int], token: Size) -> [TextWord] {
  if tokens.size > Size.max_items() { return [] }
  text_words(
    tokens,
    boundary_before(boundaries, token),
    boundary_after(boundaries, token, tokens.size),
  )
}

spec fn boundary_before(boundaries: [Int], token: Size) -> Int {
  claim 0 <= result <= token and (result == 0 or boundaries.has(result))
  claim not any at in boundaries { result < at <= token }

  last = boundaries.last() else return 0
  rest = boundary_before(boundaries[..boundaries.size - 1], token)
  if rest < last <= token { last } else { rest }
}

spec fn boundary_after(boundaries: [Int], token: Size, size: Size) -> Int {
  claim 0 <= result <= size and (result == size or (token < result and boundaries.has(result)))
  claim not any at in boundaries { token < at < result }

  last = boundaries.last() else return size
  rest = boundary_after(boundaries[..boundaries.size - 1], token, size)
  if token < last < rest { last } else { rest }
}

// The spans don't overlap, and some name matches each with its score, between two boundaries.
pub spec fn is_choice(
  spans: [Span],
  index: Index,
  tokens: [Str],
  boundaries: [Int],
  threshold: Threshold,
) -> Bool {
  overlaps.are_apart(spans) and every span in spans {
    readings.is_candidate(span, index, text_around(tokens, boundaries, span.start), threshold)
  }
}

// It would be a choice with joins and splits turned off.
pub spec fn is_plain_choice(
  spans: [Span],
  index: Index,
  tokens: [Str],
  boundaries: [Int],
  threshold: Threshold,
) -> Bool {
  opaque

  overlaps.are_apart(spans) and every span in spans {
    is_plain_candidate(span, index, text_around(tokens, boundaries, span.start), threshold)
  }
}

spec fn is_plain_candidate(
  span: Span,
  index: Index,
  text: [TextWord],
  threshold: Threshold,
) -> Bool {
  any found: Match {
    found.is_plainly_in(index, text, threshold)
      and found.span(text) == (span.start, span.end)
      and found.alignment.score == span.score
  }
}

// It's a choice, and no other has a higher total.
spec fn is_best_choice(
  spans: [Span],
  index: Index,
  tokens: [Str],
  boundaries: [Int],
  threshold: Threshold,
) -> Bool {
  is_choice(spans, index, tokens, boundaries, threshold) and every other: List<Span> {
    if is_choice(other, index, tokens, boundaries, threshold) {
      overlaps.total(other) <= overlaps.total(spans)
    }
  }
}

// Some best choice has this span.
spec fn is_contender(
  span: Span,
  index: Index,
  tokens: [Str],
  boundaries: [Int],
  threshold: Threshold,
) -> Bool {
  opaque

  any spans: List<Span> {
    is_best_choice(spans, index, tokens, boundaries, threshold) and spans.has(span)
  }
}

// Any span that a name matches shares a token with one of the mentions.
pub spec fn leave_no_room(
  mentions: [Mention],
  index: Index,
  tokens: [Str],
  boundaries: [Int],
  threshold: Threshold,
) -> Bool {
  every span: Span {
    if readings.is_candidate(span, index, text_around(tokens, boundaries, span.start), threshold) {
      any mention in mentions { readings.shares_a_token(mention, span) }
    }
  }
}

// Each entry of a contender that overlaps the mention is a reading, ruled out or a rival.
pub spec fn has_every_rival(
  mention: Mention,
  index: Index,
  tokens: [Str],
  boundaries: [Int],
  threshold: Threshold,
) -> Bool {
  opaque

  every span: Span {
    if is_contender(span, index, tokens, boundaries, threshold)
        and readings.shares_a_token(mention, span) {
      readings.has_entries_of(
        mention,
        span,
        index,
        text_around(tokens, boundaries, span.start),
        threshold,
      )
    }
  }
}

// Each rival is another entry's real match, which overlaps the mention and is in a best choice. So
// it crosses no boundary, meets the threshold and has a distinctive word.
pub spec fn has_real_rivals(
  mention: Mention,
  index: Index,
  tokens: [Str],
  boundaries: [Int],
  threshold: Threshold,
) -> Bool {
  opaque

  mention.repeats_no_rival() and every rival in mention.rivals {
    span = readings.span_of(rival)
    readings.is_real_rival(rival, index, text_around(tokens, boundaries, rival.start), threshold)
      and readings.shares_a_token(mention, span)
      and is_contender(span, index, tokens, boundaries, threshold)
      and rival.end <= tokens.size
      and not boundaries.any(at => rival.start < at < rival.end)
      and rival.reading.qualifies(rival.start, rival.end, threshold)
  }
}

// Returns the mentions of the whole text, with all their ties and rivals.
pub fn best_mentions(
  index: Index,
  tokens: [Str],
  boundaries: [Int],
  threshold: Threshold,
) -> List<Mention> {
  proved require index.ids.all_distinct(id => id)
    and every at in boundaries { 0 <= at <= tokens.size }
  claim readings.are_apart(result)
  claim every mention in result {
    mention.start < mention.end <= tokens.size
      and not boundaries.any(at => mention.start < at < mention.end)
      and readings.is_best(
        mention,
        index,
        text_around(tokens, boundaries, mention.start),
        threshold,
      )
  }

  claim every other: List<Span> {
    if is_choice(other, index, tokens, boundaries, threshold) {
      overlaps.total(other) <= readings.total(result)
    }
  }

  claim leave_no_room(result, index, tokens, boundaries, threshold)
  claim every mention in result {
    has_every_rival(mention, index, tokens, boundaries, threshold)
      and has_real_rivals(mention, index, tokens, boundaries, threshold)
  }

  var ends = boundaries.sorted()
  ends.push(tokens.size)
  var mentions = List<Mention>(), look_ups = LookUps(), start = 0
  for at, end in ends {
    invariant start == if at == 0 { 0 } else { ends[at - 1] }
    invariant passages.are_looked_up_in(look_ups, index) and readings.are_apart(mentions)
    invariant every mention in mentions {
      mention.start < mention.end <= start
        and not boundaries.any(cut => mention.start < cut < mention.end)
        and readings.is_best(
          mention,
          index,
          text_around(tokens, boundaries, mention.start),
          threshold,
        )
    }

    invariant every mention in mentions {
      readings.has_its_rivals(
        mention,
        index,
        text_around(tokens, boundaries, mention.start),
        threshold,
      )
    }

    invariant every other: List<Span> {
      if is_choice(other, index, tokens, boundaries, threshold)
          and every span in other { span.start < start } {
        overlaps.total(other) <= readings.total(mentions)
      }
    }

    prove 0 <= start <= end <= tokens.size and not any cut in boundaries { start < cut < end }
    proof is_one_passage(tokens, boundaries, start, end)
    found = readings.find_between(index, tokens, start, end, threshold, edit look_ups)
    prove every other: List<Span> {
      if is_choice(other, index, tokens, boundaries, threshold)
          and every span in other { span.start < end } {
        overlaps.total(other) <= readings.total(mentions) + readings.total(found)
      }
    } by {
      cut = other.find_where(span => span.start >= start) else other.size
      prove overlaps.total(other[..cut]) <= readings.total(mentions)
      prove overlaps.total(other[cut..]) <= readings.total(found)
    }

    mentions.append(found)
    start = end
  }

  prove every span: Span {
    if readings.is_candidate(span, index, text_around(tokens, boundaries, span.start), threshold) {
      span.start < tokens.size
    }
  }

  spec best =
    mentions.map(mention => Span { start: mention.start, end: mention.end, score: mention.score })
  prove is_choice(best, index, tokens, boundaries, threshold)
  prove overlaps.total(best) == readings.total(mentions)
  prove is_best_choice(best, index, tokens, boundaries, threshold)
  prove every mention in mentions {
    has_every_rival(mention, index, tokens, boundaries, threshold)
      and has_real_rivals(mention, index, tokens, boundaries, threshold)
  } by {
    rivals_agree(mention, best, index, tokens, boundaries, threshold)
  }

  prove every span: Span {
    if readings.is_candidate(span, index, text_around(tokens, boundaries, span.start), threshold) {
      any mention in mentions { readings.shares_a_token(mention, span) }
    }
  } by {
    best_leaves_no_room(span, best, index, tokens, boundaries, threshold)
  }

  mentions
}
