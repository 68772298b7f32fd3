// Finds the parts that a mechanic's note mentions. Pass your own note as the arguments, or none to
// see a sample.

import mentions { Dictionary, Entry, Mention, Options, Reading }

const sample = "Replaced the fuel pump gaskit and the belt tensioner, timing. Brake pads are thin. "
  + "Customer wants the pump checked again. Stainless clamp is loose. "
  + "Ordered front ceramic brake pads. Lost the oil filter wrench. Needs a timingbelt."

fn catalog() -> List<Entry> {
  [
    Entry { id: "FP-100", name: "Electric fuel pump", aliases: ["the pump"] },
    Entry { id: "FP-114", name: "Fuel pump gasket" },
    Entry { id: "WP-200", name: "Water pump", aliases: ["the pump"] },
    Entry { id: "TB-310", name: "Timing belt" },
    Entry { id: "TB-315", name: "Timing belt tensioner" },
    Entry { id: "BP-401", name: "Front ceramic brake pads", aliases: ["brake pads"] },
    Entry { id: "BP-402", name: "Rear ceramic brake pads", aliases: ["brake pads"] },
    Entry { id: "HC-550", name: "Stainless hose clamp" },
    Entry { id: "OF-600", name: "Oil filter" },
    Entry { id: "FW-710", name: "Filter wrench" },
  ]
}

fn describe(reading: Reading) -> Text {
  var parts: List<Text> = ["{reading.id} {reading.name}", "{reading.similarity}%"]
  for word in reading.missing_words { parts.push("\"{word}\" is missing") }
  for each in reading.matched_words {
    if each.typos > 0 { parts.push("\"{each.word}\" is misspelled") }
  }

  if reading.swaps > 0 { parts.push("out of order") }
  if reading.gaps > 0 { parts.push("words are joined or split") }
  parts.join(", ")
}

fn print_mention(tokens: [Str], mention: Mention) {
  Console.print(tokens[mention.start..mention.end].join(" "))
  for at, reading in mention.readings {
    Console.print("  {if at == 0 { "is" } else { "or" }} {describe(reading)}")
  }

  for reading in mention.ruled_out { Console.print("  not {reading.id}, going by the context") }
  for rival in mention.rivals {
    words = tokens[rival.start..rival.end].join(" ")
    Console.print("  or \"{words}\" is {describe(rival.reading)}")
  }
}

fn annotate(note: Str) {
  parts = Dictionary(catalog(), Options { common_words: ["the", "and", "of"] })
  tokens = note.words().list()
  var sentence_ends = List<Int>()
  for at, token in tokens {
    if token.ends_with(".") { sentence_ends.push(at + 1) }
  }

  for mention in parts.find(tokens, boundaries: sentence_ends) { print_mention(tokens, mention) }
}

fn main() {
  args = Env.args()
  annotate(if args.is_empty() { sample } else { args.map(arg => arg.utf8_lossy()).join(" ") })
}
