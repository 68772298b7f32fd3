fn span(start: Size, end: Size, score: Int) -> Span { Span { start, end, score } }

test "two spans that touch can beat the one that overlaps both" {
  expect choose([span(2, 4, 3), span(1, 3, 5), span(0, 2, 3)]) == [span(0, 2, 3), span(2, 4, 3)]
  expect choose([span(2, 4, 3), span(1, 3, 7), span(0, 2, 3)]) == [span(1, 3, 7)]
  expect choose([]).is_empty()
}

test "a tie goes to the span that ends first, and then to the longer" {
  expect choose([span(1, 3, 5), span(0, 2, 5)]) == [span(0, 2, 5)]
  expect choose([span(1, 2, 5), span(0, 1, 5), span(0, 2, 10)]) == [span(0, 2, 10)]
}

// Tries each span both in and out.
fn best_by_trying(spans: [Span]) -> Int {
  first = spans.first() else return 0
  max(best_by_trying(spans[1..]), best_with(first, spans[1..]))
}

fn best_with(taken: Span, spans: [Span]) -> Int {
  apart = spans.filter(other => other.end <= taken.start or taken.end <= other.start)
  taken.score + best_by_trying(apart)
}

fn spans_from(drawn: [(u8, u8, u8)]) -> List<Span> {
  drawn.first_items(12).map(((at, size, score)) => span(at % 10, at % 10 + size % 4 + 1, score % 8))
}

test "no subset has a higher total" (drawn: List<(u8, u8, u8)>) {
  spans = spans_from(drawn)
  chosen = choose(spans)
  expect chosen.all(each => spans.has(each))
  for at in 1..chosen.size { expect chosen[at - 1].end <= chosen[at].start }
  expect chosen.sum(each => each.score) == best_by_trying(spans)
}

test "a span contends only if a choice with the highest total has it" {
  chain = [span(0, 2, 3), span(1, 3, 3), span(2, 4, 3), span(3, 5, 3)]
  expect contenders(chain[..3]) == [chain[2], chain[0]]
  expect contenders(chain) == chain.reversed()
  expect contenders([]).is_empty()
}

test "the contenders are the spans that lose nothing by being taken" (drawn: List<(u8, u8, u8)>) {
  spans = spans_from(drawn)
  highest = best_by_trying(spans)
  expect Set.of(contenders(spans))
    == Set.of(spans.filter(each => best_with(each, spans) == highest))
}
