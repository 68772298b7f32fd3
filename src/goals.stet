// Says what a search is for. One over a passage fills a shortlist, and one over a span gathers its
// tie.

import ./matches { Match }
import ./overlaps { Span }
import ./shortlist { Shortlist }

pub trait Goal {
  // Each match that it's given has to end after this token.
  spec first_token(self) -> Int
  spec wants(self, span: Span) -> Bool

  // It has kept the span, with that score, and has kept this match on it.
  spec has(self, span: Span) -> Bool
  spec lists(self, span: Span, found: Match) -> Bool

  // Adding the match would tell it nothing that it needs.
  spec accounts_for(self, span: Span, found: Match) -> Bool

  // Says that it has no use for the span, or for one from its start that's longer or scores less.
  rules_out(self, span: Span) -> Bool uses nothing
    claim every other: Span {
      every found: Match {
        if result and is_no_better(other, span) { @accounts_for(other, found) }
      }
    }

  // The match has to end after all the earlier ones start.
  add(edit self, span: Span, take found: Match) uses nothing
    proved require @first_token() < span.end
    proved require every other: Span {
      if @has(other) { other.start < span.end }
    }
    claim @first_token() == (old self).first_token() and @accounts_for(span, found)
    claim every other: Span {
      @wants(other) == (old self).wants(other)
        and if @has(other) { other == span or (old self).has(other) }
    }
    claim every other: Span {
      every each: Match {
        if @lists(other, each) {
          (other == span and each == found) or (old self).lists(other, each)
        }
      }
    }
    claim every other: Span {
      every each: Match {
        if other.start < span.end and (old self).accounts_for(other, each) {
          @accounts_for(other, each)
        }
      }
    }
}

pub spec fn is_no_better(other: Span, span: Span) -> Bool {
  other.start == span.start and other.end >= span.end and other.score <= span.score
}

pub Shortlist is Goal {
  spec fn first_token(self) -> Int { @start }
  spec fn wants(self, _span: Span) -> Bool { true }
  spec fn has(self, span: Span) -> Bool { Shortlist.has(self, span) }
  spec fn lists(self, span: Span, found: Match) -> Bool { Shortlist.lists(self, span, found) }

  spec fn accounts_for(self, span: Span, found: Match) -> Bool {
    Shortlist.accounts_for(self, span, found)
  }

  fn rules_out(self, span: Span) -> Bool { @outdoes(span) }
  fn add(edit self, span: Span, take found: Match) { Shortlist.add(edit self, span, found) }
}

// All the matches that have one span's tokens and score, however many there are.
pub data WholeTie { span: Span, matches: List<Match> = [] }

pub WholeTie is Goal {
  spec fn first_token(self) -> Int { @span.start }
  spec fn wants(self, span: Span) -> Bool { span == @span }
  spec fn has(self, span: Span) -> Bool { span == @span and @matches.size > 0 }
  spec fn lists(self, span: Span, found: Match) -> Bool { span == @span and @matches.has(found) }

  spec fn accounts_for(self, span: Span, found: Match) -> Bool {
    span != @span or @matches.has(found)
  }

  fn rules_out(self, span: Span) -> Bool {
    span.start != @span.start or span.end > @span.end or span.score < @span.score
  }

  fn add(edit self, span: Span, take found: Match) {
    if span == @span { @matches.push(found) }
  }
}
