// Shows that no choice beats the totals, and that going back through them reaches just the spans of
// the best choices.

part of overlaps

spec fn is_tabulated(spans: [Span], totals: [i128]) -> Bool {
  is_sorted_by_end(spans)
    and totals.size == spans.size + 1
    and spans.size <= Size.max_items()
    and are_best_totals(spans, totals)
}

// A best choice among the first `count` spans.
spec fn best_of_first(spans: [Span], totals: [i128], count: Int) -> [Span] {
  decreases count

  if not 0 < count <= spans.size or count >= totals.size { return [] }
  before = ended_by(spans, spans[count - 1].start)
  if totals[count] == totals[count - 1] or before >= count {
    best_of_first(spans, totals, count - 1)
  } else {
    best_of_first(spans, totals, before) + [spans[count - 1]]
  }
}

proof fn total_is_reached(spans: [Span], totals: [i128], count: Int) {
  spec best = best_of_first(spans, totals, count)

  require is_tabulated(spans, totals), 0 <= count <= spans.size

  claim is_choice(best, spans) and total(best) == totals[count] and best.size <= count
  claim if best.size > 0 { best[best.size - 1].end <= spans[count - 1].end }

  decreases count

  if count > 0 {
    total_is_reached(spans, totals, count - 1)
    total_is_reached(spans, totals, ended_by(spans, spans[count - 1].start))
  }
}

// Some spans can follow the best of the first `count`, and bring it to the highest total.
spec fn can_finish(spans: [Span], totals: [i128], count: Int) -> Bool {
  opaque

  any rest: List<Span> { finishes(rest, spans, totals, count) }
}

spec fn finishes(rest: [Span], spans: [Span], totals: [i128], count: Int) -> Bool {
  0 <= count <= spans.size - rest.size
    and totals.size == spans.size + 1
    and is_choice(rest, spans)
    and totals[count] + total(rest) == totals[spans.size]
    and if count > 0 and rest.size > 0 { spans[count - 1].end <= rest[0].start }
}

proof fn finish_with(rest: [Span], spans: [Span], totals: [i128], count: Int) {
  require spans.size <= Size.max_items(), finishes(rest, spans, totals, count)
  claim can_finish(spans, totals, count)
}

proof fn contend_in(best: [Span], span: Span, spans: [Span], totals: [i128]) {
  require is_tabulated(spans, totals), best.size <= spans.size
  require is_choice(best, spans), total(best) == totals[spans.size], best.has(span)
  claim is_contender(span, spans)

  prove every other: List<Span> {
    if is_choice(other, spans) { total(other) <= total(best) }
  } by {
    no_choice_is_better(spans, totals, other, spans.size)
  }
}

// What can finish the spans up to one can finish those before it, by leaving it out or taking it.
proof fn step_back(spans: [Span], totals: [i128], at: Int) {
  require is_tabulated(spans, totals), 0 <= at < spans.size, can_finish(spans, totals, at + 1)

  spec span = spans[at]
  spec before = ended_by(spans, span.start)
  spec can_take = totals[at + 1] == totals[before] + span.score

  claim if totals[at + 1] == totals[at] { can_finish(spans, totals, at) }
  claim if can_take {
    can_finish(spans, totals, before) and is_contender(span, spans)
  }

  prove every rest: List<Span> {
    if finishes(rest, spans, totals, at + 1) and can_take {
      can_finish(spans, totals, before) and is_contender(span, spans)
    }
  } by {
    total_is_reached(spans, totals, before)
    join_choices(best_of_first(spans, totals, before), [span] + rest, spans)
    contend_in(best_of_first(spans, totals, before) + ([span] + rest), span, spans, totals)
  }
}

proof fn join_choices(first: [Span], second: [Span], spans: [Span]) {
  require is_choice(first, spans), is_choice(second, spans)
  require if first.size > 0 and second.size > 0 { first[first.size - 1].end <= second[0].start }
  claim is_choice(first + second, spans) and total(first + second) == total(first) + total(second)
}

// Both ways back from the span at `at` have been taken, if they lose nothing.
spec fn is_followed(
  spans: [Span],
  totals: [i128],
  can_begin: [Bool],
  found: [Span],
  at: Int,
) -> Bool {
  if not 0 <= at < spans.size or totals.size <= spans.size or can_begin.size <= spans.size {
    return false
  }

  before = ended_by(spans, spans[at].start)
  not can_begin[at + 1]
    or ((totals[at + 1] != totals[at] or can_begin[at])
      and (totals[at + 1] != totals[before] + spans[at].score
        or (can_begin[before] and found.has(spans[at]))))
}

// A best choice among the first `count` spans either ends with the last of them or does without it.
proof fn best_is_found(
  spans: [Span],
  totals: [i128],
  can_begin: [Bool],
  found: [Span],
  best: [Span],
  count: Int,
) {
  require is_tabulated(spans, totals), can_begin.size == totals.size
  require every at in 0..spans.size { is_followed(spans, totals, can_begin, found, at) }
  require 0 <= count <= spans.size, can_begin[count]
  require is_choice(best, spans), total(best) >= totals[count]
  require best.size == 0 or any at in 0..count { spans[at] == best[best.size - 1] }
  claim every span in best { found.has(span) }
  decreases count

  if best.size > 0 {
    span = spans[count - 1]
    if best[best.size - 1] == span {
      (rest, before) = (best[..best.size - 1], ended_by(spans, span.start))
      no_choice_is_better(spans, totals, rest, before)
      best_is_found(spans, totals, can_begin, found, rest, before)
    } else {
      no_choice_is_better(spans, totals, best, count - 1)
      best_is_found(spans, totals, can_begin, found, best, count - 1)
    }
  }
}

proof fn contenders_are_found(spans: [Span], totals: [i128], can_begin: [Bool], found: [Span]) {
  require is_tabulated(spans, totals), can_begin.size == totals.size, can_begin[spans.size]
  require every at in 0..spans.size { is_followed(spans, totals, can_begin, found, at) }
  claim every span: Span {
    if is_contender(span, spans) { found.has(span) }
  }

  total_is_reached(spans, totals, spans.size)
  prove every best: List<Span> {
    if is_best(best, spans) {
      every span in best { found.has(span) }
    }
  } by {
    best_is_found(spans, totals, can_begin, found, best, spans.size)
  }
}

proof fn order_is_ignored(candidates: [Span], spans: [Span]) {
  require every span: Span { candidates.has(span) == spans.has(span) }
  claim every span: Span { is_contender(span, candidates) == is_contender(span, spans) }
}

// A choice among the first `count` spans either ends with the last of them or does without it.
proof fn no_choice_is_better(spans: [Span], totals: [i128], other: [Span], count: Int) {
  require is_sorted_by_end(spans), totals.size == spans.size + 1, are_best_totals(spans, totals)
  require 0 <= count <= spans.size, is_choice(other, spans)
  require other.size == 0 or any at in 0..count { spans[at] == other[other.size - 1] }
  claim total(other) <= totals[count]
  decreases count

  if count > 0 {
    span = spans[count - 1]
    if other.size > 0 and other[other.size - 1] == span {
      no_choice_is_better(spans, totals, other[..other.size - 1], ended_by(spans, span.start))
    } else {
      no_choice_is_better(spans, totals, other, count - 1)
    }
  }
}
