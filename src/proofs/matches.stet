// Shows what follows from being a match, and that joins and splits lose none.

part of matches

// What follows from being a match.
pub proof fn Match.is_sound(self, index: Index, text: [TextWord], threshold: Threshold) {
  spec pairs = @alignment.pairs

  require @is_in(index, text, threshold)

  claim @name < index.names.size and 0 <= @first() <= @last() < text.size
  claim every pair in pairs {
    is_hit(index, text, @name, pair) and @first() <= pair.position and pair.end() <= @last() + 1
  }

  claim scoring.are_hits_for(index.names[@name].terms, pairs)
  claim @alignment.qualifies(index.names[@name].terms, pairs, threshold)
}

pub proof fn Match.scores_something(self, index: Index, text: [TextWord], threshold: Threshold) {
  require @is_in(index, text, threshold)
  claim @alignment.score > 0

  scoring.keeps_a_point(index.names[@name].terms, @alignment.pairs)
}

pub proof fn Match.is_never_lost(self, index: Index, text: [TextWord], threshold: Threshold) {
  require @is_plainly_in(index, text, threshold)
  claim @is_kept(index, text, threshold)

  prove every hits: List<Hit> {
    every all: List<Figure> {
      if @is_plainly_in_by(index, text, threshold, hits, all) { @is_kept(index, text, threshold) }
    }
  } by {
    terms = index.names[@name].terms
    evidence = index.evidence(@name, all)
    scoring.gaps_cost_nothing(terms, hits, evidence, @alignment, threshold)
    if scoring.align(terms, hits, evidence, threshold) is some(alignment) {
      kept = Match { name: @name, alignment }
      prove hits.has(@alignment.pairs[0]) and hits.has(@alignment.pairs[@alignment.pairs.size - 1])
      prove kept.first() == @first() and kept.last() == @last()
      prove kept.is_in(index, text, threshold)
    }
  }
}
