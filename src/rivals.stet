// Finds the entries that a mention hides, because their spans overlap it and are just as good a
// choice.

part of readings

pub spec fn span_of(rival: Rival) -> Span {
  Span { start: rival.start, end: rival.end, score: rival.score }
}

// Its reading describes a real match that has its span and score.
pub spec fn is_real_rival(
  rival: Rival,
  index: Index,
  text: [TextWord],
  threshold: Threshold,
) -> Bool {
  any found: Match {
    found.is_on(index, text, threshold, rival.start, rival.end)
      and found.alignment.score == rival.score
      and describes(rival.reading, index, text, found)
  }
}

pub spec fn shares_a_token(mention: Mention, span: Span) -> Bool {
  span.start < mention.end and mention.start < span.end
}

// No entry is a rival twice, or both a rival and one of the tied.
pub spec fn Mention.repeats_no_rival(self) -> Bool {
  @rivals.all_distinct(rival => rival.reading.id) and every rival in @rivals {
    every reading in @tied() { reading.id != rival.reading.id }
  }
}

// Each entry that matches the span with its score is a reading, ruled out or a rival.
pub spec fn has_entries_of(
  mention: Mention,
  span: Span,
  index: Index,
  text: [TextWord],
  threshold: Threshold,
) -> Bool {
  every found: Match {
    if found.is_on(index, text, threshold, span.start, span.end)
        and found.alignment.score == span.score {
      (any reading in mention.tied() { is_of(reading, index, found) })
        or any rival in mention.rivals { is_of(rival.reading, index, found) }
    }
  }
}

// `spans` are the contenders that overlap the mention. An entry that several of them have gets the
// one that starts first, and of those the one that ends first.
fn rivals_of(
  mention: Mention,
  spans: [Span],
  ties: TiesBySpan,
  index: Index,
  passage: Passage,
  threshold: Threshold,
) -> List<Rival> {
  if spans.is_empty() { return [] }

  var ids = Set.of(mention.readings.map(reading => reading.id)), rivals = List<EntryRival>()
  for span in spans.sorted_by(each => (each.start, each.end)) {
    for found in one_for_each_entry(index, ties[(span.start, span.end)].matches) {
      entry = index.names[found.name].entry
      if not ids.add(index.ids[entry]) { continue }
      reading = describe(index, passage, found, threshold)
      rival = Rival { start: span.start, end: span.end, score: span.score, reading }
      rivals.push(EntryRival { entry, rival })
    }
  }

  rivals.sort_by(each => each.entry)
  rivals.map(each => each.rival)
}

// `entry` is the position in the dictionary of the rival's entry.
data EntryRival { entry: Size, rival: Rival }
