// Shows that a choice is best for the whole text just when it's best for each passage.

part of whole_text

// The tokens from `start` up to `end` have a boundary at each end, and none inside.
spec fn is_passage(tokens: [Str], boundaries: [Int], start: Int, end: Int) -> Bool {
  0 <= start <= end <= tokens.size <= Size.max_items()
    and (start == 0 or boundaries.has(start))
    and (end == tokens.size or boundaries.has(end))
    and not any cut in boundaries { start < cut < end }
}

proof fn is_one_passage(tokens: [Str], boundaries: [Int], start: Size, end: Size) {
  require is_passage(tokens, boundaries, start, end)
  claim every token in start..end {
    text_around(tokens, boundaries, token) == text_words(tokens, start, end)
  }
}

proof fn choice_crosses_nothing(
  spans: [Span],
  index: Index,
  tokens: [Str],
  boundaries: [Int],
  threshold: Threshold,
) {
  require tokens.size <= Size.max_items(), is_choice(spans, index, tokens, boundaries, threshold)
  claim every span in spans {
    span.end <= tokens.size and not any cut in boundaries { span.start < cut < span.end }
  }
}

proof fn few_spans_fit(spans: [Span], size: Int) {
  require size >= 0, overlaps.are_apart(spans), every span in spans { span.end <= size }
  claim spans.size <= size
  decreases spans.size

  if spans.last() is some(last) { few_spans_fit(spans[..spans.size - 1], last.start) }
}

spec fn count_started(spans: [Span], token: Int) -> Int {
  claim 0 <= result <= spans.size
  claim if overlaps.are_apart(spans) {
    every at in 0..spans.size { (at < result) == (spans[at].start < token) }
  }

  spans.find_where(span => span.start >= token) else spans.size
}

// The spans that start from `start` up to `end`.
spec fn part_of(spans: [Span], start: Int, end: Int) -> [Span] {
  from = count_started(spans, start)
  spans[from..max(from, count_started(spans, end))]
}

// The spans, with `other` in place of that part.
spec fn with_part(spans: [Span], start: Int, end: Int, other: [Span]) -> [Span] {
  spans[..count_started(spans, start)] + other + spans[count_started(spans, end)..]
}

proof fn part_is_choice(
  spans: [Span],
  index: Index,
  tokens: [Str],
  boundaries: [Int],
  start: Size,
  end: Size,
  threshold: Threshold,
) {
  spec own = part_of(spans, start, end)

  require is_passage(tokens, boundaries, start, end)
  require is_choice(spans, index, tokens, boundaries, threshold)

  claim readings.is_choice(own, index, text_words(tokens, start, end), threshold)
  claim own.size <= spans.size
  claim every span in spans {
    if start <= span.start < end { own.has(span) }
  }

  is_one_passage(tokens, boundaries, start, end)
}

// Any choice for a passage can take the place of that part of a choice for the whole text.
proof fn replace_part(
  spans: [Span],
  other: [Span],
  index: Index,
  tokens: [Str],
  boundaries: [Int],
  start: Size,
  end: Size,
  threshold: Threshold,
) {
  spec changed = with_part(spans, start, end, other)

  require is_passage(tokens, boundaries, start, end)
  require is_choice(spans, index, tokens, boundaries, threshold)
  require readings.is_choice(other, index, text_words(tokens, start, end), threshold)

  claim is_choice(changed, index, tokens, boundaries, threshold) and changed.size <= tokens.size
  claim overlaps.total(changed) - overlaps.total(other)
    == overlaps.total(spans) - overlaps.total(part_of(spans, start, end))
  claim every span in other { changed.has(span) }

  choice_crosses_nothing(spans, index, tokens, boundaries, threshold)

  prove every span in spans[..count_started(spans, start)] { span.end <= start }
  few_spans_fit(changed, tokens.size)
}

proof fn best_has_best_parts(
  spans: [Span],
  index: Index,
  tokens: [Str],
  boundaries: [Int],
  start: Size,
  end: Size,
  threshold: Threshold,
) {
  spec text = text_words(tokens, start, end)

  require is_passage(tokens, boundaries, start, end)
  require is_best_choice(spans, index, tokens, boundaries, threshold)

  claim readings.is_best_choice(part_of(spans, start, end), index, text, threshold)

  part_is_choice(spans, index, tokens, boundaries, start, end, threshold)
  prove every other: List<Span> {
    if readings.is_choice(other, index, text, threshold) {
      overlaps.total(other) <= overlaps.total(part_of(spans, start, end))
    }
  } by {
    replace_part(spans, other, index, tokens, boundaries, start, end, threshold)
  }
}

// `best` shows that the other passages have best choices too.
proof fn contenders_agree(
  span: Span,
  best: [Span],
  index: Index,
  tokens: [Str],
  boundaries: [Int],
  start: Size,
  end: Size,
  threshold: Threshold,
) {
  spec text = text_words(tokens, start, end)

  require is_passage(tokens, boundaries, start, end)
  require best.size <= Size.max_items(), is_best_choice(best, index, tokens, boundaries, threshold)

  claim readings.is_contender(span, index, text, threshold)
    == (start <= span.start
      and span.end <= end
      and is_contender(span, index, tokens, boundaries, threshold))

  prove every spans: List<Span> {
    if is_best_choice(spans, index, tokens, boundaries, threshold)
        and spans.has(span)
        and start <= span.start < end {
      readings.is_contender(span, index, text, threshold)
    }
  } by {
    best_has_best_parts(spans, index, tokens, boundaries, start, end, threshold)
  }

  prove every other: List<Span> {
    if readings.is_best_choice(other, index, text, threshold) and other.has(span) {
      start <= span.start
        and span.end <= end
        and is_contender(span, index, tokens, boundaries, threshold)
    }
  } by {
    part_is_choice(best, index, tokens, boundaries, start, end, threshold)
    replace_part(best, other, index, tokens, boundaries, start, end, threshold)
    prove is_best_choice(with_part(best, start, end, other), index, tokens, boundaries, threshold)
  }
}

// The rivals that a mention has in its passage are those that it has in the whole text.
proof fn rivals_agree(
  mention: Mention,
  best: [Span],
  index: Index,
  tokens: [Str],
  boundaries: [Int],
  threshold: Threshold,
) {
  spec text = text_around(tokens, boundaries, mention.start)

  require mention.start < mention.end <= tokens.size <= Size.max_items()
  require not any cut in boundaries { mention.start < cut < mention.end }
  require best.size <= Size.max_items(), is_best_choice(best, index, tokens, boundaries, threshold)
  require readings.has_its_rivals(mention, index, text, threshold)

  claim has_every_rival(mention, index, tokens, boundaries, threshold)
  claim has_real_rivals(mention, index, tokens, boundaries, threshold)

  start = boundary_before(boundaries, mention.start)
  end = boundary_after(boundaries, mention.start, tokens.size)
  prove every span: Span {
    if is_contender(span, index, tokens, boundaries, threshold)
        and readings.shares_a_token(mention, span) {
      text_around(tokens, boundaries, span.start) == text
        and readings.is_contender(span, index, text, threshold)
    }
  } by {
    contenders_agree(span, best, index, tokens, boundaries, start, end, threshold)
  }

  prove every rival in mention.rivals {
    start <= rival.start
      and rival.end <= end
      and is_contender(readings.span_of(rival), index, tokens, boundaries, threshold)
  } by {
    contenders_agree(
      readings.span_of(rival),
      best,
      index,
      tokens,
      boundaries,
      start,
      end,
      threshold,
    )
  }
}

// Ruling a reading out leaves its entry on the mention.
pub proof fn keep_every_rival(
  settled: [Mention],
  best: [Mention],
  index: Index,
  tokens: [Str],
  boundaries: [Int],
  threshold: Threshold,
) {
  require settled.size == best.size and every at, before in best {
    before.ruled_out.is_empty()
      and context.is_narrowed_from(settled[at], before)
      and has_every_rival(before, index, tokens, boundaries, threshold)
  }

  claim every at, after in settled {
    has_every_rival(after, index, tokens, boundaries, threshold)
  } by {
    prove every reading in best[at].tied() { after.tied().has(reading) }
  }
}

// A match that overlapped no span of a best choice could be added to it, for a higher total.
proof fn best_leaves_no_room(
  span: Span,
  best: [Span],
  index: Index,
  tokens: [Str],
  boundaries: [Int],
  threshold: Threshold,
) {
  spec text = text_around(tokens, boundaries, span.start)

  require tokens.size <= Size.max_items(),
    is_best_choice(best, index, tokens, boundaries, threshold)
  require readings.is_candidate(span, index, text, threshold)

  claim any each in best { each.start < span.end and span.start < each.end }

  prove every found: Match {
    if found.is_in(index, text, threshold) { found.alignment.score > 0 }
  } by {
    found.scores_something(index, text, threshold)
  }

  if every each in best { each.start >= span.end or span.start >= each.end } {
    at = count_started(best, span.start)
    more = best[..at] + [span] + best[at..]
    few_spans_fit(more, tokens.size)
    prove overlaps.total(more) <= overlaps.total(best)  // The span's score makes this impossible.
  }
}

spec fn is_as_good(better: Span, span: Span) -> Bool {
  better.start == span.start and better.end == span.end and better.score >= span.score
}

proof fn candidate_is_kept(span: Span, index: Index, text: [TextWord], threshold: Threshold) {
  require is_plain_candidate(span, index, text, threshold)
  claim any better: Span {
    is_as_good(better, span) and readings.is_candidate(better, index, text, threshold)
  }

  prove every found: Match {
    if found.is_plainly_in(index, text, threshold) { found.is_kept(index, text, threshold) }
  } by {
    found.is_never_lost(index, text, threshold)
  }

  prove every kept: Match {
    if kept.is_on(index, text, threshold, span.start, span.end)
        and kept.alignment.score >= span.score {
      better = Span { ..span, score: kept.alignment.score }
      is_as_good(better, span) and readings.is_candidate(better, index, text, threshold)
    }
  }
}

// A total that no choice beats isn't beaten without joins and splits either.
pub proof fn no_plain_choice_is_better(
  most: Int,
  index: Index,
  tokens: [Str],
  boundaries: [Int],
  threshold: Threshold,
) {
  require every other: List<Span> {
    if is_choice(other, index, tokens, boundaries, threshold) { overlaps.total(other) <= most }
  }

  claim every other: List<Span> {
    if is_plain_choice(other, index, tokens, boundaries, threshold) {
      overlaps.total(other) <= most
    }
  } by {
    trade_each_span(other, 0, most, index, tokens, boundaries, threshold)
  }
}

// Each span of a plain choice can be traded for a match that's as good. The first `done` of them
// have been already.
proof fn trade_each_span(
  spans: [Span],
  done: Size,
  most: Int,
  index: Index,
  tokens: [Str],
  boundaries: [Int],
  threshold: Threshold,
) {
  require spans.size <= Size.max_items() and done <= spans.size and overlaps.are_apart(spans)
  require every at, span in spans {
    text = text_around(tokens, boundaries, span.start)
    if at < done {
      readings.is_candidate(span, index, text, threshold)
    } else {
      is_plain_candidate(span, index, text, threshold)
    }
  }

  require every other: List<Span> {
    if is_choice(other, index, tokens, boundaries, threshold) { overlaps.total(other) <= most }
  }

  claim overlaps.total(spans) <= most
  decreases spans.size - done

  if spans.get(done) is some(span) {
    text = text_around(tokens, boundaries, span.start)
    candidate_is_kept(span, index, text, threshold)
    prove every better: Span {
      if is_as_good(better, span) and readings.is_candidate(better, index, text, threshold) {
        overlaps.total(spans) <= most
      }
    } by {
      traded = spans.with_item_at(done, better)
      trade_each_span(traded, done + 1, most, index, tokens, boundaries, threshold)
    }
  }
}
