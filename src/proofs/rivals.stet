// Shows that the best choices among the shortlist's spans are the best choices among all matches,
// and that no entry of theirs is left off the list of rivals.

part of readings

// The candidates are all matched, and any choice that has another span loses to a choice of theirs.
spec fn are_best_spans(
  candidates: [Span],
  index: Index,
  text: [TextWord],
  threshold: Threshold,
) -> Bool {
  (every span in candidates { is_candidate(span, index, text, threshold) })
    and every spans: List<Span> {
      if is_choice(spans, index, text, threshold) {
        overlaps.is_choice(spans, candidates) or shortlist.is_beaten(spans, candidates)
      }
    }
}

proof fn shortlist_has_the_best(
  candidates: [Span],
  kept: Shortlist,
  index: Index,
  text: [TextWord],
  threshold: Threshold,
) {
  require windows.is_complete(kept, index, text, threshold)
  require matches.are_in_order(text) and every word in text { word.token < Size.max_items() }
  require every span: Span { candidates.has(span) == kept.has(span) }
  claim are_best_spans(candidates, index, text, threshold)

  prove every spans: List<Span> {
    if is_choice(spans, index, text, threshold) {
      overlaps.is_choice(spans, candidates) or shortlist.is_beaten(spans, candidates)
    }
  } by {
    kept.loses_no_best_choice(spans, candidates)
  }
}

proof fn no_match_is_better(
  span: Span,
  kept: Shortlist,
  index: Index,
  text: [TextWord],
  threshold: Threshold,
) {
  require windows.is_complete(kept, index, text, threshold) and kept.has(span)
  require matches.are_in_order(text) and every word in text { word.token < Size.max_items() }
  claim every found: Match {
    if found.is_on(index, text, threshold, span.start, span.end) {
      found.alignment.score <= span.score
    }
  }
}

// A choice with any other span is beaten, so leaving those out changes no best choice.
proof fn best_choices_agree(
  spans: [Span],
  candidates: [Span],
  index: Index,
  text: [TextWord],
  threshold: Threshold,
) {
  require are_best_spans(candidates, index, text, threshold)
  require spans.size <= Size.max_items()
  claim overlaps.is_best(spans, candidates) == is_best_choice(spans, index, text, threshold)

  prove every other: List<Span> {
    if overlaps.is_choice(other, candidates) { is_choice(other, index, text, threshold) }
  }
}

proof fn contenders_agree(
  candidates: [Span],
  index: Index,
  text: [TextWord],
  threshold: Threshold,
) {
  require are_best_spans(candidates, index, text, threshold)
  claim every span: Span {
    overlaps.is_contender(span, candidates) == is_contender(span, index, text, threshold)
  }

  claim every span: Span {
    if overlaps.is_contender(span, candidates) { candidates.has(span) }
  }

  prove every spans: List<Span> {
    overlaps.is_best(spans, candidates) == is_best_choice(spans, index, text, threshold)
  } by {
    best_choices_agree(spans, candidates, index, text, threshold)
  }
}

spec fn is_drawn_from(
  rival: Rival,
  spans: [Span],
  index: Index,
  text: [TextWord],
  threshold: Threshold,
) -> Bool {
  spans.has(span_of(rival))
    and is_real_rival(rival, index, text, threshold)
    and rival.reading.qualifies(rival.start, rival.end, threshold)
}

// The ids are those of the mention's readings and the rivals, and no rival repeats one.
spec fn are_ids_of(ids: Set<Text>, mention: Mention, rivals: [EntryRival]) -> Bool {
  (every id: Text {
    ids.has(id)
      == ((any reading in mention.readings { reading.id == id })
        or any each in rivals { each.rival.reading.id == id })
  })
    and rivals.all_distinct(each => each.rival.reading.id)
    and every each in rivals {
      every reading in mention.readings { reading.id != each.rival.reading.id }
    }
}

spec fn has_id_of(ids: Set<Text>, index: Index, found: Match) -> Bool {
  found.name < index.names.size and ids.has(index.ids[index.names[found.name].entry])
}

proof fn ids_are_shown(ids: Set<Text>, mention: Mention, rivals: [EntryRival], index: Index) {
  spec listed = rivals.map(each => each.rival)

  require are_ids_of(ids, mention, rivals)

  claim every found: Match {
    if has_id_of(ids, index, found) {
      (any reading in mention.readings { is_of(reading, index, found) })
        or any rival in listed { is_of(rival.reading, index, found) }
    }
  }
}
