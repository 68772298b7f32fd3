// Finds the entries that a mention hides, because their spans overlap it and are just as good a
// choice.

part of readings

// The spans don't overlap, and some name matches each with its score.
pub spec fn is_choice(spans: [Span], index: Index, text: [TextWord], threshold: Threshold) -> Bool {
  overlaps.are_apart(spans) and every span in spans { is_candidate(span, index, text, threshold) }
}

pub spec fn is_best_choice(
  spans: [Span],
  index: Index,
  text: [TextWord],
  threshold: Threshold,
) -> Bool {
  is_choice(spans, index, text, threshold) and every other: List<Span> {
    if is_choice(other, index, text, threshold) { overlaps.total(other) <= overlaps.total(spans) }
  }
}

// Some best choice for the passage has this span.
pub spec fn is_contender(span: Span, index: Index, text: [TextWord], threshold: Threshold) -> Bool {
  opaque

  any spans: List<Span> {
    is_best_choice(spans, index, text, threshold) and spans.has(span)
  }
}

pub spec fn span_of(rival: Rival) -> Span {
  Span { start: rival.start, end: rival.end, score: rival.score }
}

// Its reading describes a real match that has its span and score.
pub spec fn is_real_rival(
  rival: Rival,
  index: Index,
  text: [TextWord],
  threshold: Threshold,
) -> Bool {
  describes_a_match(rival.reading, rival.start, rival.end, rival.score, index, text, threshold)
}

pub spec fn shares_a_token(mention: Mention, span: Span) -> Bool {
  span.start < mention.end and mention.start < span.end
}

// No entry is a rival twice, or both a rival and one of the tied.
pub spec fn Mention.repeats_no_rival(self) -> Bool {
  @rivals.all_distinct(rival => rival.reading.id) and every rival in @rivals {
    every reading in @tied() { reading.id != rival.reading.id }
  }
}

// Each entry that matches the span with its score is a reading, ruled out or a rival.
pub spec fn has_entries_of(
  mention: Mention,
  span: Span,
  index: Index,
  text: [TextWord],
  threshold: Threshold,
) -> Bool {
  every found: Match {
    if found.is_on(index, text, threshold, span.start, span.end)
        and found.alignment.score == span.score {
      (any reading in mention.tied() { is_of(reading, index, found) })
        or any rival in mention.rivals { is_of(rival.reading, index, found) }
    }
  }
}

// Its rivals are the other entries of the passage's contenders that overlap it.
pub spec fn has_its_rivals(
  mention: Mention,
  index: Index,
  text: [TextWord],
  threshold: Threshold,
) -> Bool {
  opaque

  mention.repeats_no_rival()
    and (every rival in mention.rivals {
      is_real_rival(rival, index, text, threshold)
        and rival.reading.qualifies(rival.start, rival.end, threshold)
        and shares_a_token(mention, span_of(rival))
        and is_contender(span_of(rival), index, text, threshold)
    })
    and every span: Span {
      if is_contender(span, index, text, threshold) and shares_a_token(mention, span) {
        has_entries_of(mention, span, index, text, threshold)
      }
    }
}

// `spans` are the contenders that overlap the mention. An entry that several of them have gets the
// one that starts first, and of those the one that ends first.
fn rivals_of(
  mention: Mention,
  spans: [Span],
  kept: Shortlist,
  index: Index,
  passage: Passage,
  threshold: Threshold,
) -> List<Rival> {
  spec text = passage.text

  proved require passage.is_read_by(index)
  proved require windows.is_complete(kept, index, text, threshold) and mention.ruled_out.is_empty()
  proved require every span in spans { kept.has(span) }
  claim Mention { ..mention, rivals: result }.repeats_no_rival()
  claim every rival in result { is_drawn_from(rival, spans, index, text, threshold) }
  claim every span in spans {
    has_entries_of(Mention { ..mention, rivals: result }, span, index, text, threshold)
  }

  if spans.is_empty() { return [] }

  var ids = Set.of(mention.readings.map(reading => reading.id)), rivals = List<EntryRival>()
  in_order = spans.sorted_by(span => (span.start, span.end))
  for at, span in in_order {
    invariant are_ids_of(ids, mention, rivals)
    invariant every each in rivals { is_drawn_from(each.rival, spans, index, text, threshold) }
    invariant every done in in_order[..at] {
      every found: Match {
        if found.is_on(index, text, threshold, done.start, done.end)
            and found.alignment.score == done.score {
          has_id_of(ids, index, found)
        }
      }
    }

    spec before = ids
    tied = windows.matches_on(passage, index, kept, span, threshold)
    prove every found in tied {
      found.name < index.names.size and found.alignment.similarity > 0
    } by {
      found.is_sound(index, text, threshold)
    }

    best = one_for_each_entry(index, tied)
    for next, found in best {
      invariant are_ids_of(ids, mention, rivals) and every id: Text {
        if before.has(id) { ids.has(id) }
      }

      invariant every each in rivals { is_drawn_from(each.rival, spans, index, text, threshold) }
      invariant every done in best[..next] { has_id_of(ids, index, done) }

      entry = index.names[found.name].entry
      if not ids.add(index.ids[entry]) { continue }
      reading = describe(index, passage, found, threshold)
      rival = Rival { start: span.start, end: span.end, score: span.score, reading }
      prove is_drawn_from(rival, spans, index, text, threshold)
      rivals.push(EntryRival { entry, rival })
    }
  }

  rivals.sort_by(each => each.entry)
  proof ids_are_shown(ids, mention, rivals, index)
  rivals.map(each => each.rival)
}

// `entry` is the position in the dictionary of the rival's entry.
data EntryRival { entry: Size, rival: Rival }
