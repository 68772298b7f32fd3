// Chooses the spans that don't overlap and have the highest total score. This is weighted interval
// scheduling.

// Covers the tokens from `start` up to, but not including, `end`.
pub data Span { start: Size, end: Size, score: Int } where start < end

// Returns the chosen spans in the order of the text. If two choices have the same total, it takes
// the one whose last span ends first, and then the one whose last span is longer.
pub fn choose(candidates: [Span]) -> List<Span> {
  spans = candidates.sorted_by(span => (span.end, span.start))
  totals = best_totals(spans)
  var chosen = List<Span>(), left = spans.size
  while left > 0 {
    if totals[left] == totals[left - 1] {
      left -= 1
    } else {
      chosen.push(spans[left - 1])
      left = count_ended(spans, spans[left - 1].start)
    }
  }

  chosen.reversed()
}

// Item n of the result is the highest total that the first n spans can make.
fn best_totals(spans: [Span]) -> List<Int> {
  var totals: List<Int> = [0]
  for at, span in spans {
    totals.push(max(totals[at], totals[count_ended(spans, span.start)] + span.score))
  }

  totals
}

// Counts the spans that end at or before `position`. They're sorted by their ends.
fn count_ended(spans: [Span], position: Int) -> Size {
  spans.partition_point(span => span.end <= position)
}
