// Shows what follows from being a match, and that joins and splits lose none.

part of matches

// What follows from being a match.
pub proof fn Match.is_sound(self, index: Index, text: [TextWord], threshold: Threshold) {
  spec pairs = @alignment.pairs

  require @is_in(index, text, threshold)

  claim @name < index.names.size and 0 <= @first() <= @last() < text.size
  claim every pair in pairs {
    is_hit(index, text, @name, pair) and @first() <= pair.position and pair.end() <= @last() + 1
  }

  claim scoring.are_hits_for(index.names[@name].terms, pairs)
  claim @alignment.qualifies(index.names[@name].terms, pairs, threshold)
}

pub proof fn Match.scores_something(self, index: Index, text: [TextWord], threshold: Threshold) {
  require @is_in(index, text, threshold)
  claim @alignment.score > 0

  scoring.keeps_a_point(index.names[@name].terms, @alignment.pairs)
}

pub proof fn Match.is_never_lost(self, index: Index, text: [TextWord], threshold: Threshold) {
  require @is_plainly_in(index, text, threshold)
  claim @is_kept(index, text, threshold)

  prove every hits: List<Hit> {
    every all: List<Figure> {
      if @is_plainly_in_by(index, text, threshold, hits, all) { @is_kept(index, text, threshold) }
    }
  } by {
    terms = index.names[@name].terms
    evidence = index.evidence(@name, all)
    scoring.gaps_cost_nothing(terms, hits, evidence, @alignment, threshold)
    if scoring.align(terms, hits, evidence, threshold) is some(alignment) {
      kept = Match { name: @name, alignment }
      prove hits.has(@alignment.pairs[0]) and hits.has(@alignment.pairs[@alignment.pairs.size - 1])
      prove kept.first() == @first() and kept.last() == @last()
      prove kept.is_in(index, text, threshold)
    }
  }
}

// A span's hits are what `contradicts_all` takes them to be, with joins and splits or without. No
// other proof needs this. It's here because README.md says that the shortcut is proved, so keep it.
pub proof fn copies_are_alike(
  index: Index,
  text: [TextWord],
  name: Size,
  hits: [Hit],
  all: List<Figure>,
  from: Int,
  to: Int,
) {
  require are_all_hits(index, text, name, hits, from, to) and all.size <= Size.max_items()
  require figures.are_found(all, index.shapes, spellings_of(text))

  spec evidence = index.evidence(name, all)

  claim evidence.treats_copies_alike(hits)
  claim evidence.treats_copies_alike(scoring.without_gaps(hits))

  typed = spellings_of(text)
  own = spelled(index.names[name].terms, index.vocabulary)
  exact = hits.filter(hit => hit.is_exact())
  prove every hit in exact { typed[hit.position] == own[hit.term] } by {
    are_spelled_alike(typed[hit.position], own[hit.term])
  }

  prove every a in exact {
    every c in exact {
      if typed[a.position] == own[c.term] {
        any d in exact { d.position == a.position and d.term == c.term }
      }
    }
  } by {
    is_distinctive =
      index.names[name].terms[c.term].is_distinctive and index.finds_distinctive(typed[a.position])
    prove exact.has(Hit { position: a.position, term: c.term, typos: 0, is_distinctive })
  }

  prove every a in exact {
    every b in exact {
      (if a.term == b.term { figures.is_copied(all, a.position, b.position) })
        and if a.position == b.position { figures.is_copied(evidence.in_name, a.term, b.term) }
    }
  } by {
    index.shapes.are_alike_in_text(all, typed, a.position, b.position)
    index.shapes.are_alike_in_name(evidence.in_name, own, a.term, b.term)
  }

  have_no_gaps(hits)
}

proof fn have_no_gaps(hits: [Hit]) {
  claim scoring.without_gaps(hits).filter(hit => hit.is_exact())
    == hits.filter(hit => hit.is_exact())
  decreases hits.size

  if hits.size > 0 { have_no_gaps(hits[..hits.size - 1]) }
}

proof fn are_spelled_alike(a: Text, b: Text) {
  require a.chars.remaining() == b.chars.remaining()
  claim a == b

  has_its_code_points(a)
  has_its_code_points(b)
  utf8_back(a.bytes, b.bytes)
}

proof fn has_its_code_points(word: Str) {
  claim word.chars.remaining().map(c => Int(c)) == utf8_chars(word.bytes)
  decreases word.size

  if word.size > 0 { has_its_code_points(word[utf8_width(word[0])..]) }
}
