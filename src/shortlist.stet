// Keeps just the matches that could be in a best choice, as a search goes through a passage.
//
// A span is outdone if the tokens up to its end have a higher total without it than with it. No
// best choice has such a span, whatever comes later. So there's no need to keep its matches, or to
// score one that can't do better.

part proofs/shortlist

import ./matches { Match }
import ./overlaps { Span }

// The first words of a name tie between all its variants, and are seldom chosen. So a tie with more
// matches than this forgets them, and they're found again if they're needed.
const max_matches = 8

data Tie { span: Span, matches: List<Match>? }

pub type Shortlist {
  pub readonly start: Size,

  // Item n is the highest total so far of the n tokens from `start`.
  totals: List<i128>,

  // Item n has the spans that end there, and make that total.
  ties: List<List<Tie>>,
}
  claim @ties.size == @totals.size and are_totals(@totals)
  claim every at, ties in @ties { are_ties_at(at, ties, @start, @totals) }

// It has the span, with that score.
pub spec fn Shortlist.has(self, span: Span) -> Bool {
  at = span.end - @start
  0 <= at < @ties.size and any tie in @ties[at] { tie.span == span }
}

// It has the match on the span.
pub spec fn Shortlist.lists(self, span: Span, found: Match) -> Bool {
  at = span.end - @start
  0 <= at < @ties.size and is_listed(@ties[at], span, found)
}

// The match's span is outdone, or else has the match unless it forgot them all.
pub spec fn Shortlist.accounts_for(self, span: Span, found: Match) -> Bool {
  at = span.end - @start
  @outdoes(span) or (@has(span) and is_not_left_out(@ties[at], span, found))
}

// Some choice among the candidates has a higher total.
pub spec fn is_beaten(spans: [Span], candidates: [Span]) -> Bool {
  any better: List<Span> {
    overlaps.is_choice(better, candidates) and overlaps.total(better) > overlaps.total(spans)
  }
}

// `start` is the passage's first token.
pub fn Shortlist.new(start: Size) -> Shortlist {
  claim result.start == start and every span: Span { not result.has(span) }

  Shortlist { start, totals: [0], ties: [[]] }
}

pub fn Shortlist.outdoes(self, span: Span) -> Bool {
  @total_by(span.start) + span.score < @total_by(span.end)
}

// Returns the highest total so far of the tokens before this one.
fn Shortlist.total_by(self, token: Size) -> i128 {
  claim result == total_at(@totals, token - @start)

  @totals[(token - @start).clamp(0, @totals.size - 1)]
}

// Adds a match, unless its span is outdone. It has to end after all the earlier ones start, so that
// the totals before those are final.
pub fn Shortlist.add(edit self, span: Span, take found: Match) {
  proved require @start < span.end
  proved require every other: Span {
    if @has(other) { other.start < span.end }
  }

  claim @start == old @start and @accounts_for(span, found)
  claim every other: Span {
    if @has(other) { other == span or (old self).has(other) }
  }

  claim every other: Span {
    every each: Match {
      if @lists(other, each) {
        (other == span and each == found) or (old self).lists(other, each)
      }
    }
  }

  claim every other: Span {
    every each: Match {
      if other.start < span.end and (old self).accounts_for(other, each) {
        @accounts_for(other, each)
      }
    }
  }

  if @outdoes(span) { return }

  (end, total) = (span.end - @start, @total_by(span.start) + span.score)
  @totals.grow_to(end + 1, @totals[@totals.size - 1])
  @ties.grow_to(end + 1, [])
  spec totals = @totals
  spec ties = @ties
  for at in end..@totals.size {
    invariant @totals.size == @ties.size == totals.size and every done, before in totals {
      if end <= done < at {
        before < total and @totals[done] == total and @ties[done].is_empty()
      } else {
        @totals[done] == before and @ties[done] == ties[done]
      }
    }

    if @totals[at] >= total { break }
    @totals[at] = total
    @ties[at] = []
  }

  add_to_tie(edit @ties[end], span, found)
}

fn add_to_tie(edit ties: List<Tie>, span: Span, take found: Match) {
  proved require ties.all_distinct(tie => tie.span)
  claim ties.all_distinct(tie => tie.span) and is_not_left_out(ties, span, found)
  claim every other: Span {
    (any tie in ties { tie.span == other })
      == (other == span or any tie in old ties { tie.span == other })
  }

  claim every other: Span {
    every each: Match {
      (not is_listed(ties, other, each)
          or (other == span and each == found)
          or is_listed(old ties, other, each))
        and if (any tie in old ties { tie.span == other })
            and is_not_left_out(old ties, other, each) {
              is_not_left_out(ties, other, each)
            }
    }
  }

  at = ties.find_where(tie => tie.span == span) else {
    ties.push(Tie { span, matches: [found] })
    return
  }

  if edit ties[at].matches is some(tied) and tied.size < max_matches {
    tied.push(found)
  } else {
    ties[at].matches = none
  }
}

// Returns the spans that aren't outdone.
pub fn Shortlist.spans(self) -> List<Span> {
  claim every span: Span { result.has(span) == @has(span) }

  @ties.flat_map(ties => ties.map(tie => tie.span))
}

// Returns a span's matches, or none if it had too many to keep.
pub fn Shortlist.matches_on(self, span: Span) -> List<Match>? {
  proved require @has(span)
  claim if result is some(tied) {
    every found: Match {
      (if tied.has(found) { @lists(span, found) })
        and if @accounts_for(span, found) { tied.has(found) }
    }
  }

  (try @ties[span.end - @start].first_where(tie => tie.span == span)).matches
}
