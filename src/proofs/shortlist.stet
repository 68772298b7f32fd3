// Shows that the shortlist has every span of every best choice.

part of shortlist

spec fn total_at(totals: [i128], at: Int) -> Int {
  if totals.size == 0 { 0 } else { totals[max(0, min(at, totals.size - 1))] }
}

spec fn are_totals(totals: [i128]) -> Bool {
  totals.size > 0
    and (every at, total in totals { 0 <= total <= at * Int.max_value() })
    and every later in 0..totals.size {
      every earlier in 0..later { totals[earlier] <= totals[later] }
    }
}

// Each span ends here and makes the total, and there's one if that's higher than the last.
spec fn are_ties_at(at: Int, ties: [Tie], start: Int, totals: [i128]) -> Bool {
  ties.all_distinct(tie => tie.span)
    and (ties.size > 0 or total_at(totals, at) == total_at(totals, at - 1))
    and every tie in ties {
      tie.span.end == start + at
        and total_at(totals, tie.span.start - start) + tie.span.score == total_at(totals, at)
    }
}

spec fn is_listed(ties: [Tie], span: Span, found: Match) -> Bool {
  any tie in ties {
    tie.span == span and tie.matches is some(tied) and tied.has(found)
  }
}

spec fn is_not_left_out(ties: [Tie], span: Span, found: Match) -> Bool {
  every tie in ties {
    if tie.span == span and tie.matches is some(tied) { tied.has(found) }
  }
}
