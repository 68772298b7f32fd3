// Shows that the shortlist has every span of every best choice.

part of shortlist

spec fn total_at(totals: [i128], at: Int) -> Int {
  if totals.size == 0 { 0 } else { totals[max(0, min(at, totals.size - 1))] }
}

spec fn are_totals(totals: [i128]) -> Bool {
  totals.size > 0
    and (every at, total in totals { 0 <= total <= at * Int.max_value() })
    and every later in 0..totals.size {
      every earlier in 0..later { totals[earlier] <= totals[later] }
    }
}

// Each span ends here and makes the total, and there's one if that's higher than the last.
spec fn are_ties_at(at: Int, ties: [Tie], start: Int, totals: [i128]) -> Bool {
  ties.all_distinct(tie => tie.span)
    and (ties.size > 0 or total_at(totals, at) == total_at(totals, at - 1))
    and every tie in ties {
      tie.span.end == start + at
        and total_at(totals, tie.span.start - start) + tie.span.score == total_at(totals, at)
    }
}

spec fn is_listed(ties: [Tie], span: Span, found: Match) -> Bool {
  any tie in ties {
    tie.span == span and tie.matches is some(tied) and tied.has(found)
  }
}

spec fn is_not_left_out(ties: [Tie], span: Span, found: Match) -> Bool {
  every tie in ties {
    if tie.span == span and tie.matches is some(tied) { tied.has(found) }
  }
}

// A choice makes at most the total where it ends, and less if it has a span that's outdone.
proof fn Shortlist.bounds(self, spans: [Span], end: Int) {
  spec most = total_at(@totals, end - @start)

  require overlaps.are_apart(spans)
  require every span in spans { span.end <= end and (@outdoes(span) or @has(span)) }

  claim overlaps.total(spans) <= most
  claim overlaps.total(spans) < most or every span in spans { @has(span) }

  decreases spans.size

  if spans.last() is some(last) { @bounds(spans[..spans.size - 1], last.start) }
}

// A choice of its spans that makes item `at` of the totals.
spec fn Shortlist.best_by(self, at: Int) -> [Span] {
  decreases at

  if not 0 < at < @ties.size { return [] }
  tie = @ties[at].first() else return @best_by(at - 1)
  @best_by(max(0, min(tie.span.start - @start, at - 1))) + [tie.span]
}

proof fn Shortlist.reaches(self, at: Int, candidates: [Span]) {
  spec best = @best_by(at)

  require 0 <= at < @totals.size and every span: Span { candidates.has(span) == @has(span) }

  claim overlaps.is_choice(best, candidates) and overlaps.total(best) == @totals[at]
  claim best.size <= at and every span in best { span.end <= @start + at }

  decreases at

  if at > 0 {
    @reaches(at - 1, candidates)
    if @ties[at].first() is some(tie) { @reaches(max(0, tie.span.start - @start), candidates) }
  }
}

// A choice that has an outdone span isn't a best one.
pub proof fn Shortlist.loses_no_best_choice(self, spans: [Span], candidates: [Span]) {
  require every span: Span { candidates.has(span) == @has(span) }
  require overlaps.are_apart(spans) and every span in spans { @outdoes(span) or @has(span) }
  claim overlaps.is_choice(spans, candidates) or is_beaten(spans, candidates)

  @bounds(spans, spans.last()?.end else 0)
  @reaches(@totals.size - 1, candidates)
}
