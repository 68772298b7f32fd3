// Shows that no match is lost to a window's limits, or to a window that's left unopened.

part of windows

// Every match of the name that has the anchor is accounted for.
spec fn Search.has_tried(
  self,
  index: Index,
  text: [TextWord],
  threshold: Threshold,
  anchor: Int,
  name: Int,
) -> Bool {
  every found: Match {
    if found.is_in(index, text, threshold)
        and found.name == name
        and found.first() <= anchor <= found.last() {
      @accounts_for(text, found)
    }
  }
}

spec fn Search.has_followed(
  self,
  index: Index,
  text: [TextWord],
  threshold: Threshold,
  anchor: Int,
  word: Int,
) -> Bool {
  every name in 0..index.names.size {
    if index.leads_to(word, name, threshold) { @has_tried(index, text, threshold, anchor, name) }
  }
}

spec fn Search.is_sound(
  self,
  index: Index,
  text: [TextWord],
  threshold: Threshold,
  anchors: Int,
) -> Bool {
  has_only_real_matches(@goal, index, text, threshold, anchors)
    and every name, next in @next_start_by_name {
      next <= anchors and @has_tried(index, text, threshold, next - 1, name)
    }
}

// Each span has a real match that starts before word `anchors`, and only real matches.
spec fn has_only_real_matches(
  kept: any Goal,
  index: Index,
  text: [TextWord],
  threshold: Threshold,
  anchors: Int,
) -> Bool {
  every span: Span {
    (not kept.has(span) or any found: Match {
      found.is_in(index, text, threshold)
        and found.scored_span(text) == span
        and found.first() < anchors
    })
      and every found: Match {
        if kept.lists(span, found) {
          found.is_in(index, text, threshold) and found.scored_span(text) == span
        }
      }
  }
}

spec fn Search.accounts_for(self, text: [TextWord], found: Match) -> Bool {
  @goal.accounts_for(found.scored_span(text), found)
}

spec fn wants_the_same<G: Goal>(goal: G, before: G) -> Bool {
  goal.first_token() == before.first_token()
    and every span: Span { goal.wants(span) == before.wants(span) }
}

// It still accounts for the matches that start by the anchor.
spec fn Search.keeps(
  self,
  before: Search<G>,
  index: Index,
  text: [TextWord],
  threshold: Threshold,
  anchor: Int,
) -> Bool {
  wants_the_same(@goal, before.goal) and every found: Match {
    if found.is_in(index, text, threshold)
        and found.first() <= anchor
        and before.accounts_for(text, found) {
      @accounts_for(text, found)
    }
  }
}
