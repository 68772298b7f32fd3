import random
import ./scoring { Alignment }

fn match_of(name: Size, score: Int) -> Match {
  alignment = Alignment { pairs: [], extra_words: 0, swaps: 0, gaps: 0, similarity: 100, score }
  Match { name, alignment }
}

// Each span's name is its position in the list.
fn shortlist_of(spans: [Span]) -> Shortlist {
  var kept = Shortlist(5)
  for name, span in spans { kept.add(span, match_of(name, span.score)) }
  kept
}

test "a span is dropped if the tokens up to its end do better without it" {
  whole = Span { start: 5, end: 8, score: 500 }
  (first, last) = (Span { start: 5, end: 7, score: 300 }, Span { start: 7, end: 8, score: 100 })
  longer = Span { start: 6, end: 9, score: 499 }
  expect shortlist_of([first, longer, whole, last]).spans() == [first, whole]
}

test "a tie keeps its matches in order, until there are too many" {
  span = Span { start: 5, end: 7, score: 300 }
  expect shortlist_of(List.filled(max_matches, span)).matches_on(span)
    == List.filled_by(max_matches, name => match_of(name, 300))

  crowded = shortlist_of(List.filled(max_matches + each(1, 2), span))
  expect crowded.spans() == [span] and crowded.matches_on(span) is none
}

test "the spans that are kept have the same best choices as all of them" (seed: u64) {
  var rng = random.new(seed), spans = List<Span>()
  for anchor in 5..20 {
    for _ in 0..rng.below(4) {
      (start, end) = (max(anchor - rng.below(3), 5), anchor + 1 + rng.below(3))
      spans.push(Span { start, end, score: 1 + rng.below(4) })
    }
  }

  kept = shortlist_of(spans).spans()
  expect overlaps.choose(kept) == overlaps.choose(spans)
  expect Set.of(overlaps.contenders(kept)) == Set.of(overlaps.contenders(spans))
}
