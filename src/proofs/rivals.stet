// Shows that the best choices among each span's best matches are the best choices among them all,
// and that no entry of theirs is left off the list of rivals.

part of readings

// The candidates are the spans that have a match, each with its best score.
spec fn are_best_spans(
  candidates: [Span],
  ties: TiesBySpan,
  index: Index,
  text: [TextWord],
  threshold: Threshold,
) -> Bool {
  (every span in candidates { is_candidate(span, index, text, threshold) }) and every span: Span {
    if is_candidate(span, index, text, threshold) {
      span.score <= score_of(ties, span) and candidates.has(raised(ties, span))
    }
  }
}

spec fn raised(ties: TiesBySpan, span: Span) -> Span {
  ties.get((span.start, span.end)).map(tie => Span { ..span, score: tie.score }) else span
}

// Giving each span its best score adds to the total, unless they all have it already.
proof fn raise_the_total(ties: TiesBySpan, spans: [Span]) {
  spec better = spans.map(span => raised(ties, span))

  require every span in spans { span.score <= raised(ties, span).score }

  claim overlaps.total(spans) <= overlaps.total(better)
  claim if overlaps.total(spans) == overlaps.total(better) {
    every span in spans { span == raised(ties, span) }
  }

  decreases spans.size

  if spans.size > 0 { raise_the_total(ties, spans[..spans.size - 1]) }
}

proof fn best_choices_agree(
  spans: [Span],
  candidates: [Span],
  ties: TiesBySpan,
  index: Index,
  text: [TextWord],
  threshold: Threshold,
) {
  require are_best_spans(candidates, ties, index, text, threshold)
  require spans.size <= Size.max_items()
  claim overlaps.is_best(spans, candidates) == is_best_choice(spans, index, text, threshold)

  prove every other: List<Span> {
    if overlaps.is_choice(other, candidates) { is_choice(other, index, text, threshold) }
  }

  if overlaps.is_best(spans, candidates) {
    prove every other: List<Span> {
      if is_choice(other, index, text, threshold) { overlaps.total(other) <= overlaps.total(spans) }
    } by {
      raise_the_total(ties, other)
    }
  }

  if is_best_choice(spans, index, text, threshold) {
    // Raising a best choice can't add to its total, so its spans are candidates already.
    raise_the_total(ties, spans)
    better = spans.map(span => raised(ties, span))
    prove overlaps.is_choice(better, candidates)
    prove overlaps.total(better) <= overlaps.total(spans)
  }
}

proof fn contenders_agree(
  candidates: [Span],
  ties: TiesBySpan,
  index: Index,
  text: [TextWord],
  threshold: Threshold,
) {
  require are_best_spans(candidates, ties, index, text, threshold)
  claim every span: Span {
    overlaps.is_contender(span, candidates) == is_contender(span, index, text, threshold)
  }

  claim every span: Span {
    if overlaps.is_contender(span, candidates) { candidates.has(span) }
  }

  prove every spans: List<Span> {
    overlaps.is_best(spans, candidates) == is_best_choice(spans, index, text, threshold)
  } by {
    best_choices_agree(spans, candidates, ties, index, text, threshold)
  }
}

spec fn is_drawn_from(
  rival: Rival,
  spans: [Span],
  index: Index,
  text: [TextWord],
  threshold: Threshold,
) -> Bool {
  spans.has(span_of(rival))
    and is_real_rival(rival, index, text, threshold)
    and rival.reading.qualifies(rival.start, rival.end, threshold)
}

// The ids are those of the mention's readings and the rivals, and no rival repeats one.
spec fn are_listed(ids: Set<Text>, mention: Mention, rivals: [EntryRival]) -> Bool {
  (every id: Text {
    ids.has(id)
      == ((any reading in mention.readings { reading.id == id })
        or any each in rivals { each.rival.reading.id == id })
  })
    and rivals.all_distinct(each => each.rival.reading.id)
    and every each in rivals {
      every reading in mention.readings { reading.id != each.rival.reading.id }
    }
}

spec fn has_id_of(ids: Set<Text>, index: Index, found: Match) -> Bool {
  found.name < index.names.size and ids.has(index.ids[index.names[found.name].entry])
}

proof fn ids_are_shown(ids: Set<Text>, mention: Mention, rivals: [EntryRival], index: Index) {
  spec listed = rivals.map(each => each.rival)

  require are_listed(ids, mention, rivals)

  claim every found: Match {
    if has_id_of(ids, index, found) {
      (any reading in mention.readings { is_of(reading, index, found) })
        or any rival in listed { is_of(rival.reading, index, found) }
    }
  }
}
