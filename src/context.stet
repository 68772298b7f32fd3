// Breaks ties between entries, by what the rest of the text mentions unambiguously.

import ./readings { Mention }

// Where some of a mention's readings are of entries that are mentioned unambiguously elsewhere,
// this rules out the others.
pub fn break_ties(mentions: [Mention]) -> List<Mention> {
  certain = certain_ids(mentions)
  mentions.map(mention => narrowed(mention, certain))
}

fn certain_ids(mentions: [Mention]) -> Set<Text> {
  var ids = Set<Text>()
  for mention in mentions {
    if mention.readings.size == 1 { ids.add(mention.readings[0].id) }
  }

  ids
}

fn narrowed(mention: Mention, certain: Set<Text>) -> Mention {
  supported = mention.readings.filter(reading => certain.has(reading.id))
  if supported.is_empty() { return mention }
  ruled_out = mention.readings.filter(reading => not certain.has(reading.id))
  Mention { ..mention, readings: supported, ruled_out }
}
