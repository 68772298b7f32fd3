// Compares the package's answers with the plain model's, on each kind of problem.

import mentions { Dictionary, Entry, Options, Reading }
import random
import ./plain_model { Best, Problem, best_spans, contenders }
import ./problems {
  contested_problem, crowded_problem, doubtful_problem, numbered_problem, numbered_words,
  random_problem, respaced_problem, sized_problem, variants_problem,
}

fn Problem.dictionary(self) -> Dictionary {
  entries = @entries.map(entry => {
    texts = entry.names.map(name => name.text)
    Entry { id: entry.id, name: texts[0], aliases: texts[1..] }
  })

  common_words = @common.map(phrase => phrase.text)
  Dictionary.new_lossy(entries, Options {
    common_words,
    max_entries_per_word: @max_entries,
    joins_and_splits: @joins_and_splits,
  })
}

fn check(problem: Problem) {
  tokens = problem.tokens.map(token => token.text)
  found = problem.dictionary().find(tokens, problem.boundaries, problem.threshold)
  by_span = problem.best_by_span()
  spans = best_spans(by_span, tokens.size)
  expect found.map(mention => (Int(mention.start), Int(mention.end))) == spans

  for mention in found {
    covered = problem.tokens[mention.start..mention.end]
    expect covered.any(token => token.words.any(word => problem.is_distinctive(word)))
  }

  bests = spans.map(span => by_span.get(span) else Best {})
  contending = contenders(by_span, tokens.size)
  rivals = spans.map(span => problem.rivals(span, contending, by_span))
  var certain = List<Text>()
  for at, best in bests {
    if best.ids().size == 1 and rivals[at].is_empty() { certain.append(best.ids()) }
  }

  for at, mention in found {
    ids = bests[at].ids()
    supported = ids.filter(id => certain.has(id))
    kept = if supported.is_empty() { ids } else { supported }
    expect mention.score > 0 and mention.score == bests[at].score
    expect mention.readings.map(reading => reading.id) == kept
    expect mention.ruled_out.map(reading => reading.id) == ids.filter(id => not kept.has(id))
    for reading in mention.readings + mention.ruled_out { check_reading(reading, bests[at]) }

    expect mention.rivals.map(each => (each.reading.id, Int(each.start), Int(each.end)))
      == rivals[at]
    for rival in mention.rivals {
      best = by_span[(rival.start, rival.end)]
      expect rival.score == best.score
      check_reading(rival.reading, best)
    }
  }

  // No entry that some best choice has is missing from the whole answer.
  shown =
    found.flat_map(each => each.readings + each.ruled_out + each.rivals.map(rival => rival.reading))
  for span in contending {
    expect by_span[span].ids().all(id => shown.any(reading => reading.id == id))
  }
}

// One name may match a span's words in two ways that are equally good, and either will do.
fn check_reading(reading: Reading, best: Best) {
  own = best.readings.filter(each => each.id == reading.id)
  expect own.has(reading) and own.all(each => each.similarity <= reading.similarity)
  expect own.first_where(each => each.similarity == reading.similarity)?.name == reading.name
}

test "find agrees with the model when names overlap and words are garbled" (seed: u64) {
  var rng = random.new(seed)
  for _ in 0..5 { check(random_problem(edit rng)) }
}

test "find agrees with the model when words are run together and cut apart" (seed: u64) {
  var rng = random.new(seed)
  for _ in 0..5 { check(respaced_problem(edit rng)) }
}

test "find agrees with the model when joins and splits put many words in doubt" (seed: u64) {
  var rng = random.new(seed)
  check(doubtful_problem(edit rng))
}

test "find agrees with the model when the text has other numbers than the name" (seed: u64) {
  var rng = random.new(seed)
  for _ in 0..10 { check(numbered_problem(edit rng)) }
}

test "find agrees with the model when the name and the text each have several sizes, spaced at random" (
  seed: u64,
) {
  var rng = random.new(seed)
  for _ in 0..20 { check(sized_problem(edit rng)) }
}

test "find agrees with the model when many entries differ in their numbers" (seed: u64) {
  var rng = random.new(seed)

  // A misspelling could move a "." or a "," from between its digits, and so make other words.
  vocabulary = numbered_words.filter(word => not word.has('.') and not word.has(','))
  for _ in 0..5 { check(random_problem(edit rng, vocabulary)) }
}

test "find agrees with the model when many choices are equally good" (seed: u64) {
  var rng = random.new(seed)
  for _ in 0..20 { check(contested_problem(edit rng)) }
}

test "find agrees with the model when the text is a list of one name's variants" (seed: u64) {
  var rng = random.new(seed)
  for _ in 0..2 { check(variants_problem(edit rng)) }
}

test "find agrees with the model when words are at the default limit of 20 entries" (seed: u64) {
  var rng = random.new(seed)
  check(crowded_problem(edit rng, 40 + rng.below(200), 20))
}

test "find agrees with the model when words are at the default limit of 1% of the entries" {
  var rng = random.new(each(0..10))
  (size, limit) = each((2_099, 20), (2_100, 21), (3_050, 30))
  check(crowded_problem(edit rng, size, limit))
}

fn check_totals(problem: Problem) {
  on = Problem { ..problem, joins_and_splits: true }.dictionary()
  off = Problem { ..problem, joins_and_splits: false }.dictionary()
  for end in 1..=problem.tokens.size {
    tokens = problem.tokens[..end].map(token => token.text)
    expect on.find(tokens, [], problem.threshold).sum(mention => mention.score)
      >= off.find(tokens, [], problem.threshold).sum(mention => mention.score)
  }
}

test "turning joins and splits on never lowers a total" (seed: u64) {
  var rng = random.new(seed)
  check_totals(
    if rng.chance(0.5) { respaced_problem(edit rng) } else { doubtful_problem(edit rng) }
  )
  check_totals(numbered_problem(edit rng))
}
