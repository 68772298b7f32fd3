// Lets a test give a dictionary as a list of names, and a text as one string that's cut at spaces.

import mentions { Dictionary, Entry, Mention, Options, Reading, Threshold, default_threshold }

pub data Catalog { dictionary: Dictionary }

pub fn catalog(entries: [Entry], options: Options = Options {}) -> Catalog {
  Catalog { dictionary: Dictionary(entries, options) }
}

// Each name is its entry's id.
pub fn named(names: [Str], options: Options = Options {}) -> Catalog {
  catalog(names.map(name => Entry { id: name, name }), options)
}

pub fn Catalog.find(
  self,
  text: Str,
  boundaries: [Int] = [],
  threshold: Threshold = default_threshold,
) -> List<Mention> {
  @dictionary.find(text.words().list(), boundaries, threshold)
}

// Describes each mention as "its ids, start..end, similarity, score", and then any gaps.
pub fn Catalog.read(
  self,
  text: Str,
  boundaries: [Int] = [],
  threshold: Threshold = default_threshold,
) -> List<Text> {
  @find(text, boundaries, threshold).map(mention => {
    ids = mention.readings.map(each => each.id).join(" or ")
    first = mention.readings[0]
    gaps = if first.gaps == 0 { "" } else { ", {first.gaps.with_noun("gap", "gaps")}" }
    "{ids}, {mention.start}..{mention.end}, {first.similarity}, {mention.score}{gaps}"
  })
}

// Returns the first reading of the first mention.
pub fn Catalog.reading(self, text: Str) -> Reading { @find(text)[0].readings[0] }
