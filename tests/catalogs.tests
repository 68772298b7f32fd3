// Limits what a list of a catalog's variants costs, whatever their names are like. Work is counted
// in steps, so it's the same on every machine.

import mentions { Dictionary, Entry, Options }
import random
import runtime
import tasks

// Returns one of 676 words, which are too short to be misspelled.
fn word_for(n: Int) -> Text { "{Char(u8(n / 26) + 'a')}{Char(u8(n % 26) + 'a')}" }

// Each of the 64 variants has one of four words in each of three places, anywhere in the name.
fn random_variants(edit rng: random.Rng, option: Str) -> List<Text> {
  var parts = List.filled_by(4 + rng.below(8), n => word_for(n))
  for place in ["A", "B", "C"] {
    parts.insert(rng.below(parts.size + 1), option.replace("#", place))
  }

  List.filled_by(64, n => {
    parts.join(" ")
      .replace("A", "{10 + n / 16}")
      .replace("B", "{20 + n / 4 % 4}")
      .replace("C", "{30 + n % 4}")
  })
}

data Order { catalog: Dictionary, lines: List<Text>, tokens: List<Text>, ends: List<Int> }

fn random_order(edit rng: random.Rng, variants: [Text], size: Size, preamble: Str = "") -> Order {
  var tokens = List<Text>(), ends = List<Int>()
  lines = List.filled_by(size, _ => copy variants[rng.below(variants.size)])
  for line in lines {
    for word in "{preamble} {line}".words() { tokens.push(word) }
    ends.push(tokens.size)
  }

  // The other entries give some weight to the words that all the variants have.
  entries = (variants + List.filled_by(1_000, n => "item{n}")).map(name => Entry { id: name, name })
  Order {
    catalog: Dictionary(entries, Options { max_entries_per_word: variants.size }),
    lines,
    tokens,
    ends,
  }
}

fn Order.ids(self, boundaries: [Int]) -> List<Text> {
  @catalog.find(@tokens, boundaries).flat_map(mention => mention.readings.map(each => each.id))
}

// Returns the steps that a search takes, for each variant and each token.
fn Order.cost(self, boundaries: [Int]) -> Int {
  before = steps()
  expect @ids(boundaries) == @lines
  (steps() - before) / (64 * @tokens.size)
}

fn steps() -> Int {
  runtime.read(:test_steps) else panic("a test counts its steps")
}

test "a list of variants takes only a few times the work with no boundaries" (seed: u64) {
  var rng = random.new(seed)
  variants = random_variants(edit rng, "v#v")
  order = random_order(edit rng, variants, 6)
  expect order.cost([]) <= 6 * order.cost(order.ends)
}

test "a list of variants that repeat their unit isn't paired with each of them" (seed: u64) {
  var rng = random.new(seed)
  variants = random_variants(edit rng, "# mm")
  order = random_order(edit rng, variants, 4)
  expect max(order.cost([]), order.cost(order.ends)) <= 50_000
}

test "a long text with no boundaries holds no match for each variant at each mention" {
  var rng = random.new(1)
  stem = "soft gray wool crew neck long sleeve top".words().list()
  at = each(0, 4, 8)
  variants = List.filled_by(300, n => "{stem[..at].join(" ")} {word_for(n)} {stem[at..].join(" ")}")
  order = random_order(edit rng, variants, 200, each("", "and then please send us one more"))
  limits = tasks.Limits { memory: 3 << 20 }
  expect tasks.isolated(limits: limits, () => order.ids([])) == order.lines
}
