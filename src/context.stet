// Breaks ties between entries, by what the rest of the text mentions unambiguously.

import ./readings { Mention }

// Some mention matches this entry and no other, and has no rival. Winning a tie doesn't count.
spec fn is_certain(mentions: [Mention], id: Str) -> Bool {
  any mention in mentions { is_only(mention, id) }
}

spec fn is_only(mention: Mention, id: Str) -> Bool {
  mention.ruled_out.is_empty()
    and mention.rivals.is_empty()
    and mention.readings.size == 1
    and mention.readings[0].id == id
}

// If any of the tied entries is certain, just those stay. Otherwise they all do.
pub spec fn is_settled(mention: Mention, mentions: [Mention]) -> Bool {
  if any reading in mention.tied() { is_certain(mentions, reading.id) } {
    (every reading in mention.readings { is_certain(mentions, reading.id) })
      and every reading in mention.ruled_out { not is_certain(mentions, reading.id) }
  } else {
    mention.ruled_out.is_empty()
  }
}

// Where some of a mention's readings are of entries that are mentioned unambiguously elsewhere,
// this rules out the others.
pub fn break_ties(mentions: [Mention]) -> List<Mention> {
  proved require every mention in mentions {
    mention.ruled_out.is_empty() and mention.repeats_no_entry()
  }

  claim result.size == mentions.size and readings.total(result) == readings.total(mentions)
  claim every at, before in mentions { is_narrowed_from(result[at], before) }
  claim every mention in result { is_settled(mention, result) }

  certain = certain_ids(mentions)
  settled = mentions.map(mention => narrowed(mention, certain))
  prove every id: Text { is_certain(settled, id) == certain.has(id) }
  settled
}

// Only the readings have changed. None is lost or made up, and at least one stays.
pub spec fn is_narrowed_from(after: Mention, before: Mention) -> Bool {
  after.start == before.start
    and after.end == before.end
    and after.score == before.score
    and after.rivals == before.rivals
    and (if before.readings.size > 0 { after.readings.size > 0 })
    and (every reading in before.readings { after.tied().has(reading) })
    and (every reading in after.tied() { before.readings.has(reading) })
    and after.repeats_no_entry()
}

fn certain_ids(mentions: [Mention]) -> Set<Text> {
  proved require every mention in mentions { mention.ruled_out.is_empty() }
  claim every id: Text { result.has(id) == is_certain(mentions, id) }

  var ids = Set<Text>()
  for mention in mentions {
    if mention.readings.size == 1 and mention.rivals.is_empty() { ids.add(mention.readings[0].id) }
  }

  ids
}

fn narrowed(mention: Mention, certain: Set<Text>) -> Mention {
  proved require mention.ruled_out.is_empty() and mention.repeats_no_entry()
  claim is_narrowed_from(result, mention)
  claim if result.ruled_out.is_empty() { result.readings == mention.readings }
  claim if any reading in mention.readings { certain.has(reading.id) } {
    (every reading in result.readings { certain.has(reading.id) })
      and every reading in result.ruled_out { not certain.has(reading.id) }
  } else {
    result.ruled_out.is_empty()
  }

  supported = mention.readings.filter(reading => certain.has(reading.id))
  if supported.is_empty() { return mention }
  ruled_out = mention.readings.filter(reading => not certain.has(reading.id))
  Mention { ..mention, readings: supported, ruled_out }
}
