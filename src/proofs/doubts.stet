// Shows that no pairing escapes a contradiction by its choice among exact hits.
//
// The guess pairs as many copies of each word as there can be. So another pairing lacks at least as
// many of the name's words, and whatever is near the guess is near it. Where the guess leaves a
// word unused, in the text or the name, so does that pairing, or else a copy with the same figure.

part of scoring

// It's a pairing that no hit could be added to.
spec fn is_a_guess(guess: [Hit], hits: [Hit]) -> Bool {
  is_pairing(guess, hits) and every hit in hits {
    any pair in guess { displaces(pair, hit) }
  }
}

// Any hit that shares a word with another is doubtful.
spec fn are_the_doubtful(doubtful: [Hit], hits: [Hit]) -> Bool {
  (every hit in doubtful { hits.has(hit) }) and every a in hits {
    every b in hits {
      a == b or can_follow(a, b) or can_follow(b, a) or (doubtful.has(a) and doubtful.has(b))
    }
  }
}

// Two words of the text that are the same word of the name have the same hits and the same figure,
// and two words of the name that are the same word of the text have the same figure.
pub spec fn Evidence.treats_copies_alike(self, hits: [Hit]) -> Bool {
  opaque

  exact = hits.filter(hit => hit.is_exact())
  is_full(exact, hit => hit.position, hit => hit.term) and every a in exact {
    every b in exact {
      (if a.term == b.term { figures.is_copied(@in_text, a.position, b.position) })
        and if a.position == b.position { figures.is_copied(@in_name, a.term, b.term) }
    }
  }
}

// Think of the hits as cells of a table, with the text's words along one side and the name's along
// the other. Any three corners of a rectangle come with the fourth.
pub spec fn is_full(cells: [Hit], row: fn(Hit) -> Int, column: fn(Hit) -> Int) -> Bool {
  every a in cells {
    every b in cells {
      every c in cells {
        if column(a) == column(b) and row(b) == row(c) {
          any d in cells { row(d) == row(a) and column(d) == column(c) }
        }
      }
    }
  }
}

// No two of the picks share a row or a column.
spec fn are_picks(picks: [Hit], cells: [Hit], row: fn(Hit) -> Int, column: fn(Hit) -> Int) -> Bool {
  (every pick in picks { cells.has(pick) })
    and picks.all_distinct(row)
    and picks.all_distinct(column)
}

// Each cell shares its row or its column with a pick.
spec fn block_all(picks: [Hit], cells: [Hit], row: fn(Hit) -> Int, column: fn(Hit) -> Int) -> Bool {
  every cell in cells {
    any pick in picks { row(pick) == row(cell) or column(pick) == column(cell) }
  }
}

// The column of the pick in this row.
spec fn column_at(picks: [Hit], at: Int, row: fn(Hit) -> Int, column: fn(Hit) -> Int) -> Int {
  claim if any pick in picks { row(pick) == at } {
    any pick in picks { row(pick) == at and column(pick) == result }
  }

  pick = picks.first_where(each => row(each) == at) else return -1
  column(pick)
}

// If the guess leaves a row free, so do any other picks, and the two rows share a column.
proof fn leaves_a_copy(
  spare: Hit,
  guess: [Hit],
  picks: [Hit],
  cells: [Hit],
  row: fn(Hit) -> Int,
  column: fn(Hit) -> Int,
) {
  spec is_left = any cell in cells {
    column(cell) == column(spare) and every pick in picks { row(pick) != row(cell) }
  }

  require is_full(cells, row, column) and block_all(guess, cells, row, column)
  require are_picks(guess, cells, row, column) and are_picks(picks, cells, row, column)
  require cells.has(spare) and every pair in guess { row(pair) != row(spare) }

  claim is_left

  if not is_left {
    // The picks would have a column for each of the guess's copies, and one more.
    copies = guess.filter(pair => any cell in cells {
      row(cell) == row(spare) and column(cell) == column(pair)
    })

    rows = copies + [spare]
    prove copies.all_distinct(row) and every pair in copies { row(pair) != row(spare) }
    prove rows.all_distinct(row)
    prove every each in rows {
      any cell in cells { row(cell) == row(each) and column(cell) == column(spare) }
    }

    prove every each in rows {
      any pick in picks {
        row(pick) == row(each) and column(pick) == column_at(picks, row(each), row, column)
      }
    }

    prove every each in rows {
      any cell in cells {
        row(cell) == row(spare) and column(cell) == column_at(picks, row(each), row, column)
      }
    }

    prove every each in rows {
      any pair in copies { column(pair) == column_at(picks, row(each), row, column) }
    }

    pigeonhole(rows, each => column_at(picks, row(each), row, column), copies.map(column))
  }
}

// The column has a cell in a row that the guess leaves free.
spec fn is_crowded(at: Int, guess: [Hit], cells: [Hit]) -> Bool {
  any cell in cells {
    cell.term == at and every pair in guess { pair.position != cell.position }
  }
}

// The guess has a pair for each pick. It has the pick's term if that word has copies to spare in
// the text, and otherwise the pick's position.
spec fn stand_in(pick: Hit, guess: [Hit], cells: [Hit]) -> Int {
  if is_crowded(pick.term, guess, cells) { return pick.term }
  column_at(guess, pick.position, hit => hit.position, hit => hit.term)
}

proof fn picks_no_more(guess: [Hit], picks: [Hit], cells: [Hit]) {
  require is_full(cells, hit => hit.position, hit => hit.term)
  require block_all(guess, cells, hit => hit.position, hit => hit.term)
  require are_picks(guess, cells, hit => hit.position, hit => hit.term)
  require are_picks(picks, cells, hit => hit.position, hit => hit.term)
  claim picks.size <= guess.size

  prove every pick in picks {
    any pair in guess {
      pair.term == stand_in(pick, guess, cells)
        and (is_crowded(pick.term, guess, cells) or pair.position == pick.position)
    }
  }

  // No two picks have the same stand-in, since it's crowded just when the pick is.
  prove every pick in picks {
    is_crowded(stand_in(pick, guess, cells), guess, cells) == is_crowded(pick.term, guess, cells)
  }

  pigeonhole(picks, pick => stand_in(pick, guess, cells), guess.map(pair => Int(pair.term)))
}

proof fn count_the_copies(picks: [Hit], words: Int) {
  require words >= 0
    and picks.all_distinct(pick => pick.term)
    and every pick in picks { pick.name_words == 1 }
  claim missing_among(picks, words) == words - picks.count(pick => pick.term < words)
  decreases words

  if words > 0 { count_the_copies(picks, words - 1) }
}

spec fn among(pairs: [Hit], doubtful: [Hit]) -> [Hit] { pairs.filter(pair => doubtful.has(pair)) }

// The guess has every hit that isn't doubtful, so the pairs can only gain by their doubtful ones.
proof fn gains_only_copies(guess: [Hit], pairs: [Hit], doubtful: [Hit], words: Int) {
  require is_pairing(guess, guess) and is_pairing(pairs, pairs)
  require every pair in pairs {
    doubtful.has(pair)
      or (guess.has(pair) and every hit in doubtful { not hit.shares_a_term(pair) })
  }

  claim missing_among(pairs, words) - missing_among(among(pairs, doubtful), words)
    >= missing_among(guess, words) - missing_among(among(guess, doubtful), words)
  decreases words

  if words > 0 { gains_only_copies(guess, pairs, doubtful, words - 1) }
}

// All that the lemmas below need to know of a span's hits, its guess and another pairing.
spec fn is_another_choice(pairs: [Hit], guess: [Hit], doubtful: [Hit]) -> Bool {
  (every hit in doubtful { hit.text_words == 1 and hit.name_words == 1 })
    and is_pairing(guess, guess)
    and is_pairing(pairs, pairs)
    and is_full(doubtful, hit => hit.position, hit => hit.term)
    and block_all(among(guess, doubtful), doubtful, hit => hit.position, hit => hit.term)
    and every pair in pairs {
      doubtful.has(pair)
        or (guess.has(pair)
          and every hit in doubtful { can_follow(hit, pair) or can_follow(pair, hit) })
    }
}

proof fn pairs_are_picks(pairs: [Hit], doubtful: [Hit]) {
  require is_pairing(pairs, pairs)
  claim are_picks(among(pairs, doubtful), doubtful, hit => hit.position, hit => hit.term)
  claim are_picks(among(pairs, doubtful), doubtful, hit => hit.term, hit => hit.position)
}

proof fn lacks_as_many(pairs: [Hit], guess: [Hit], doubtful: [Hit], words: Size) {
  require is_another_choice(pairs, guess, doubtful) and every hit in doubtful { hit.term < words }
  claim missing_among(pairs, words) >= missing_among(guess, words)

  pairs_are_picks(pairs, doubtful)
  pairs_are_picks(guess, doubtful)
  picks_no_more(among(guess, doubtful), among(pairs, doubtful), doubtful)
  count_the_copies(among(pairs, doubtful), words)
  count_the_copies(among(guess, doubtful), words)
  gains_only_copies(guess, pairs, doubtful, words)
}

proof fn leaves_a_word_of_the_text(spare: Hit, pairs: [Hit], guess: [Hit], doubtful: [Hit]) {
  require is_another_choice(pairs, guess, doubtful) and doubtful.has(spare)
  require every pair in guess { pair.position != spare.position }
  claim any hit in doubtful {
    hit.term == spare.term
      and every pair in pairs { hit.position < pair.position or pair.end() <= hit.position }
  }

  pairs_are_picks(pairs, doubtful)
  pairs_are_picks(guess, doubtful)
  (own, picks) = (among(guess, doubtful), among(pairs, doubtful))
  leaves_a_copy(spare, own, picks, doubtful, hit => hit.position, hit => hit.term)
}

proof fn leaves_a_word_of_the_name(spare: Hit, pairs: [Hit], guess: [Hit], doubtful: [Hit]) {
  require is_another_choice(pairs, guess, doubtful) and doubtful.has(spare)
  require every pair in guess { pair.term != spare.term }
  claim any hit in doubtful {
    hit.position == spare.position and are_missing(pairs, hit.term, hit.term + 1)
  }

  pairs_are_picks(pairs, doubtful)
  pairs_are_picks(guess, doubtful)
  (own, picks) = (among(guess, doubtful), among(pairs, doubtful))
  leaves_a_copy(spare, own, picks, doubtful, hit => hit.term, hit => hit.position)
}

spec fn is_like(a: Figure, b: Figure) -> Bool { a.text == b.text and a.shape == b.shape }

proof fn text_keeps_a_copy(
  figure: Figure,
  all: [Figure],
  reach: Int,
  pairs: [Hit],
  guess: [Hit],
  doubtful: [Hit],
) {
  require is_another_choice(pairs, guess, doubtful) and all.has(figure) and reach >= 0
  require every a in doubtful {
    every b in doubtful {
      if a.term == b.term { figures.is_copied(all, a.position, b.position) }
    }
  }

  require reach_both_ends(pairs, guess) and reach_both_ends(pairs, doubtful)
  require is_beside(guess, reach, figure.position, figure.end)
  require figure.end == figure.position + 1
    or every hit in doubtful { not hit.overlaps(figure.position, figure.end) }
  claim any other in all {
    is_like(other, figure) and is_beside(pairs, reach, other.position, other.end)
  }

  if doubtful.first_where(hit => hit.overlaps(figure.position, figure.end)) is some(spare) {
    leaves_a_word_of_the_text(spare, pairs, guess, doubtful)
  }
}

proof fn name_keeps_a_copy(
  own: Figure,
  all: [Figure],
  pairs: [Hit],
  guess: [Hit],
  doubtful: [Hit],
) {
  require is_another_choice(pairs, guess, doubtful) and all.has(own)
  require every a in doubtful {
    every b in doubtful {
      if a.position == b.position { figures.is_copied(all, a.term, b.term) }
    }
  }

  require are_missing(guess, own.position, own.end)
  require own.end == own.position + 1
    or every hit in doubtful { not hit.has_a_term_in(own.position, own.end) }
  claim any other in all {
    is_like(other, own) and are_missing(pairs, other.position, other.end)
  }

  if doubtful.first_where(hit => hit.has_a_term_in(own.position, own.end)) is some(spare) {
    leaves_a_word_of_the_name(spare, pairs, guess, doubtful)
  }
}

// Whole columns of a full table make a full table.
proof fn stays_full(part: [Hit], cells: [Hit]) {
  require is_full(cells, hit => hit.position, hit => hit.term)
  require every hit in part {
    cells.has(hit) and every other in cells {
      if other.term == hit.term { part.has(other) }
    }
  }

  claim is_full(part, hit => hit.position, hit => hit.term)

  prove every a in part {
    every b in part {
      every c in part {
        if a.term == b.term and b.position == c.position {
          any d in part { d.position == a.position and d.term == c.term }
        }
      }
    }
  } by {
    prove any d in cells { d.position == a.position and d.term == c.term }
  }
}

proof fn chooses_among_copies(
  evidence: Evidence,
  pairs: [Hit],
  hits: [Hit],
  guess: [Hit],
  doubtful: [Hit],
) {
  require is_a_guess(guess, hits) and is_pairing(pairs, hits) and are_the_doubtful(doubtful, hits)
  require evidence.treats_copies_alike(hits) and every hit in doubtful { hit.is_exact() }
  claim is_another_choice(pairs, guess, doubtful)
  claim every a in doubtful {
    every b in doubtful {
      (if a.term == b.term { figures.is_copied(evidence.in_text, a.position, b.position) })
        and if a.position == b.position { figures.is_copied(evidence.in_name, a.term, b.term) }
    }
  }

  prove every hit in hits { doubtful.has(hit) or guess.has(hit) }

  exact = hits.filter(hit => hit.is_exact())
  prove every hit in doubtful {
    every other in exact {
      if other.term == hit.term { doubtful.has(other) }
    }
  }

  stays_full(doubtful, exact)
}

// `lasting` has only figures that no choice among the doubtful hits gets rid of.
proof fn lasts(
  lasting: Evidence,
  evidence: Evidence,
  terms: [Term],
  hits: [Hit],
  guess: [Hit],
  doubtful: [Hit],
) {
  require are_hits_for(terms, hits) and is_a_guess(guess, hits) and terms.size <= Size.max_items()
  require are_the_doubtful(doubtful, hits) and every hit in doubtful { hit.is_exact() }
  require every figure in lasting.in_text {
    evidence.in_text.has(figure)
      and (figure.end == figure.position + 1
        or every hit in doubtful { not hit.overlaps(figure.position, figure.end) })
  }

  require every own in lasting.in_name {
    evidence.in_name.has(own)
      and (own.end == own.position + 1
        or every hit in doubtful { not hit.has_a_term_in(own.position, own.end) })
  }

  claim every pairs: List<Hit> {
    if lasting.is_against(terms, guess)
        and evidence.treats_copies_alike(hits)
        and is_pairing(pairs, hits)
        and reach_both_ends(pairs, hits) {
      evidence.is_against(terms, pairs)
    }
  } by {
    chooses_among_copies(evidence, pairs, hits, guess, doubtful)
    lacks_as_many(pairs, guess, doubtful, terms.size)
    reach = missing_among(pairs, terms.size)
    prove every figure in lasting.in_text {
      every own in lasting.in_name {
        if is_beside(guess, reach, figure.position, figure.end)
            and figure.clashes_with(own)
            and are_missing(guess, own.position, own.end) {
          evidence.is_against(terms, pairs)
        }
      }
    } by {
      text_keeps_a_copy(figure, evidence.in_text, reach, pairs, guess, doubtful)
      name_keeps_a_copy(own, evidence.in_name, pairs, guess, doubtful)
    }
  }
}
