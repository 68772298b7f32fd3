// Breaks ties between entries, by what the rest of the text mentions unambiguously.

import ./readings { Mention }

// Some mention has this entry as its only reading.
spec fn is_certain(mentions: [Mention], id: Str) -> Bool {
  any mention in mentions { mention.readings.size == 1 and mention.readings[0].id == id }
}

// Where some of a mention's readings are of entries that are mentioned unambiguously elsewhere,
// this rules out the others.
pub fn break_ties(mentions: [Mention]) -> List<Mention> {
  proved require every mention in mentions {
    mention.ruled_out.is_empty() and mention.repeats_no_entry()
  }

  claim result.size == mentions.size and readings.total(result) == readings.total(mentions)
  claim every at, before in mentions { is_narrowed_from(result[at], before) }

  // A reading stays exactly when its entry is certain, or none of its rivals is.
  claim every at, before in mentions {
    every reading in before.readings {
      result[at].readings.has(reading)
        == (is_certain(mentions, reading.id)
          or not any rival in before.readings { is_certain(mentions, rival.id) })
    }
  }

  certain = certain_ids(mentions)
  mentions.map(mention => narrowed(mention, certain))
}

// Only the readings have changed. None is lost or made up, and at least one stays.
pub spec fn is_narrowed_from(after: Mention, before: Mention) -> Bool {
  after.start == before.start
    and after.end == before.end
    and after.score == before.score
    and (if before.readings.size > 0 { after.readings.size > 0 })
    and (every reading in before.readings { after.tied().has(reading) })
    and (every reading in after.tied() { before.readings.has(reading) })
    and after.repeats_no_entry()
}

fn certain_ids(mentions: [Mention]) -> Set<Text> {
  claim every id: Text { result.has(id) == is_certain(mentions, id) }

  var ids = Set<Text>()
  for mention in mentions {
    if mention.readings.size == 1 { ids.add(mention.readings[0].id) }
  }

  ids
}

fn narrowed(mention: Mention, certain: Set<Text>) -> Mention {
  proved require mention.ruled_out.is_empty() and mention.repeats_no_entry()
  claim is_narrowed_from(result, mention)
  claim every reading in mention.readings {
    result.readings.has(reading)
      == (certain.has(reading.id) or not any rival in mention.readings { certain.has(rival.id) })
  }

  supported = mention.readings.filter(reading => certain.has(reading.id))
  if supported.is_empty() { return mention }
  ruled_out = mention.readings.filter(reading => not certain.has(reading.id))
  Mention { ..mention, readings: supported, ruled_out }
}
