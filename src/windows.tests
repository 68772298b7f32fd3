import ./index { Entry, Options }
import ./passages { LookUps }

// Describes each match of the shortlist's spans, as "start..end name".
fn spans(names: [Str], text: Str, threshold: Threshold) -> List<Text> {
  dictionary = Index(names.map(name => Entry { id: name, name }), Options {})
  var look_ups = LookUps(), found = List<Text>()
  tokens = text.words().list()
  passage = Passage(dictionary, tokens, 0, tokens.size, edit look_ups)
  kept = shortlist_of(passage, dictionary, 0, threshold)
  for span in kept.spans() {
    for each in matches_on(passage, dictionary, kept, span, threshold) {
      found.push("{span.start}..{span.end} {names[each.name]}")
    }
  }

  found.sorted()
}

test "each trimming that meets the threshold is found once, unless it's outdone" {
  expect spans(["red hex bolt"], "a red hex bolt here", 100) == ["1..4 red hex bolt"]
  expect spans(["red hex bolt"], "a red hex bolt here", 60)
    == ["1..3 red hex bolt", "1..4 red hex bolt"]
  expect spans(["red hex bolt", "very dark red"], "very dark red hex bolt", 60)
    == ["0..2 very dark red", "0..3 very dark red", "2..5 red hex bolt", "3..5 red hex bolt"]
}

test "a window has room for as many extra words as the threshold allows" {
  expect spans(["hex bolt"], "bolt a b c hex", 65) == ["0..5 hex bolt"]
  expect spans(["hex bolt"], "hex a b c bolt", 70) == ["0..5 hex bolt"]
  expect spans(["hex bolt"], "hex a b c d bolt", 65).is_empty()
}

test "a misspelled rare word still opens a window" {
  expect spans(["spring washer"], "sprnig washr", 65) == ["0..2 spring washer"]
}

test "only a span's best matches are kept" {
  expect spans(["bolt hex", "hex bolt", "hex-bolt"], "hex bolt", 90)
    == ["0..2 hex bolt", "0..2 hex-bolt"]
}

test "spans count tokens, which may hold several words or none" {
  expect spans(["coca cola"], "( Coca-Cola )", 100) == ["1..2 coca cola"]
  expect spans(["coca cola"], "( Coca - Cola )", 100) == ["1..4 coca cola"]
}

test "a span's matches are all found once, even if they're too many to keep" {
  names = List.filled_by(each(7..12), n => "hex bolt{".".repeat(n)}")
  expect spans(names, "bolt hex bolt", 90)
    == names.map(name => "0..2 {name}") + names.map(name => "1..3 {name}")
}
