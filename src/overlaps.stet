// Chooses the spans that don't overlap and have the highest total score. This is weighted interval
// scheduling.

part proofs/overlaps

// Covers the tokens from `start` up to, but not including, `end`.
pub data Span { start: Size, end: Size, score: Int } where start < end

pub spec fn are_apart(spans: [Span]) -> Bool {
  every later in 0..spans.size {
    every earlier in 0..later { spans[earlier].end <= spans[later].start }
  }
}

// The spans are all candidates, and each ends before the next one starts.
pub spec fn is_choice(spans: [Span], candidates: [Span]) -> Bool {
  (every span in spans { candidates.has(span) })
    and every at in 1..spans.size { spans[at - 1].end <= spans[at].start }
}

pub spec fn total(spans: [Span]) -> Int { spans.sum(span => span.score) }

// It's a choice, and no other has a higher total.
pub spec fn is_best(spans: [Span], candidates: [Span]) -> Bool {
  is_choice(spans, candidates) and every other: List<Span> {
    if is_choice(other, candidates) { total(other) <= total(spans) }
  }
}

// Some best choice has this span.
pub spec fn is_contender(span: Span, candidates: [Span]) -> Bool {
  opaque

  any spans: List<Span> { is_best(spans, candidates) and spans.has(span) }
}

// Returns the chosen spans in the order of the text. If two choices have the same total, it takes
// the one whose last span ends first, and then the one whose last span is longer.
pub fn choose(candidates: [Span]) -> List<Span> {
  claim is_choice(result, candidates) and are_apart(result)
  claim every other: List<Span> {
    if is_choice(other, candidates) { total(other) <= total(result) }
  }

  spans = candidates.sorted_by(span => (span.end, span.start))
  totals = best_totals(spans)
  var chosen = List<Span>(), left = spans.size
  while left > 0 {
    invariant 0 <= left <= spans.size and total(chosen) + totals[left] == totals[spans.size]
    invariant every span in chosen { spans.has(span) }
    invariant every at in 1..chosen.size { chosen[at].end <= chosen[at - 1].start }
    invariant if chosen.size > 0 and left > 0 {
      spans[left - 1].end <= chosen[chosen.size - 1].start
    }

    decreases left

    if totals[left] == totals[left - 1] {
      left -= 1
    } else {
      chosen.push(spans[left - 1])
      left = count_ended(spans[..left - 1], spans[left - 1].start)
    }
  }

  prove every other: List<Span> {
    if is_choice(other, spans) { total(other) <= totals[spans.size] }
  } by {
    no_choice_is_better(spans, totals, other, spans.size)
  }

  chosen.reversed()
}

// Returns the spans that are in any choice with the highest total, from the last to end to the
// first. It goes back through the totals as `choose` does, but both ways where they tie.
pub fn contenders(candidates: [Span]) -> List<Span> {
  claim every span: Span { result.has(span) == is_contender(span, candidates) }

  spans = candidates.sorted_by(span => (span.end, span.start))
  totals = best_totals(spans)

  // Item n says that the best of the first n spans can begin a best choice of them all.
  var can_begin = List.filled(totals.size, false), found = List<Span>()
  can_begin[spans.size] = true
  proof finish_with([], spans, totals, spans.size)
  for at, span in reverse spans {
    invariant every count in 0..totals.size {
      if can_begin[count] { can_finish(spans, totals, count) }
    }

    invariant every each in found { is_contender(each, spans) }
    invariant every done in at..spans.size { is_followed(spans, totals, can_begin, found, done) }

    if not can_begin[at + 1] { continue }
    proof step_back(spans, totals, at)
    if totals[at + 1] == totals[at] { can_begin[at] = true }
    before = count_ended(spans, span.start)
    if totals[at + 1] == totals[before] + span.score {
      can_begin[before] = true
      found.push(span)
    }
  }

  proof contenders_are_found(spans, totals, can_begin, found)
  proof order_is_ignored(candidates, spans)
  found
}

// They're different spans that share a token.
pub spec fn compete(a: Span, b: Span) -> Bool { a != b and a.start < b.end and b.start < a.end }

// Returns a list for each chosen span, of the others that share a token with it.
pub fn overlapping(chosen: [Span], others: [Span]) -> List<List<Span>> {
  proved require are_apart(chosen)
  claim result.size == chosen.size
  claim every at, span in chosen {
    every other: Span {
      result[at].has(other) == (others.has(other) and compete(span, other))
    }
  }

  var lists = List.filled(chosen.size, List<Span>())
  for next, other in others {
    invariant lists.size == chosen.size and every at, span in chosen {
      every each: Span {
        lists[at].has(each) == (others[..next].has(each) and compete(span, each))
      }
    }

    spec before = lists
    for at in count_ended(chosen, other.start)..chosen.size {
      invariant lists.size == chosen.size and every done, span in chosen {
        lists[done]
          == if done < at and compete(span, other) { before[done] + [other] } else { before[done] }
      }

      if chosen[at].start >= other.end { break }
      if chosen[at] != other { lists[at].push(other) }
    }
  }

  lists
}

// Item n of the result is the highest total that the first n spans can make.
fn best_totals(spans: [Span]) -> List<i128> {
  proved require is_sorted_by_end(spans)
  claim result.size == spans.size + 1 and are_best_totals(spans, result)
  claim every each in result { 0 <= each <= spans.size * Int.max_value() }

  var totals: List<i128> = [0]
  for at, span in spans {
    invariant totals.size == at + 1 and every each in totals { 0 <= each <= at * Int.max_value() }

    totals.push(max(totals[at], totals[count_ended(spans, span.start)] + span.score))
  }

  totals
}

// Counts the spans that end at or before `position`. They're sorted by their ends.
fn count_ended(spans: [Span], position: Int) -> Size {
  proved require is_sorted_by_end(spans)
  claim result <= spans.size
  claim result == ended_by(spans, position)

  spans.partition_point(span => span.end <= position)
}

spec fn is_sorted_by_end(spans: [Span]) -> Bool {
  every later in 0..spans.size {
    every earlier in 0..later { spans[earlier].end <= spans[later].end }
  }
}

spec fn ended_by(spans: [Span], position: Int) -> Int {
  claim 0 <= result <= spans.size
  claim if is_sorted_by_end(spans) {
    every at in 0..spans.size { (at < result) == (spans[at].end <= position) }
  }

  spans.find_where(span => span.end > position) else spans.size
}

// Each total is the better of leaving a span out and taking it.
spec fn are_best_totals(spans: [Span], totals: [i128]) -> Bool {
  1 <= totals.size <= spans.size + 1 and totals[0] == 0 and every at in 0..totals.size - 1 {
    before = ended_by(spans, spans[at].start)
    before <= at and totals[at + 1] == max(totals[at], totals[before] + spans[at].score)
  }
}
