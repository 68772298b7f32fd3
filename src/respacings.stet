// Finds a passage's joins and splits, and the words of a name that each could be.

import ./gaps { WordCount }
import ./index { Index }
import ./scoring { Hit, Term }

// A join or a split. The text's words from `position` on are the vocabulary's `words`, spaced
// another way. It's distinctive if any of the text's words is.
pub data Respacing { position: Size, text_words: WordCount, words: List<u32>, is_distinctive: Bool }
  where 1 <= words.size <= 3 and (text_words == 1) != (words.size == 1)

// Returns the joins and splits of a passage's words, in order of position.
pub fn find(index: Index, typed: [Text]) -> List<Respacing> {
  var found = List<Respacing>()
  for position, word in typed {
    for words in index.joined_in(word) {
      is_distinctive = index.finds_distinctive(word)
      found.push(Respacing { position, text_words: 1, words, is_distinctive })
    }

    for size in 2..min(gaps.max_words, typed.size - position) + 1 {
      pieces = typed[position..position + size]
      whole = index.split_into(pieces) else continue
      is_distinctive = pieces.any(piece => index.finds_distinctive(piece))
      found.push(Respacing { position, text_words: u8(size), words: [whole], is_distinctive })
    }
  }

  found
}

// Returns those that start from `from` up to `to`.
pub fn between(all: [Respacing], from: Int, to: Int) -> [Respacing] {
  rest = all[all.partition_point(each => each.position < from)..]
  rest.first_items(rest.find_where(each => each.position >= to) else rest.size)
}

// Returns a hit for each place where the name has the words of one of the respacings.
pub fn hits_for(terms: [Term], respacings: [Respacing]) -> List<Hit> {
  var hits = List<Hit>()
  for each in respacings {
    for at in 0..terms.size {
      if each.hit_at(terms, at) is some(hit) { hits.push(hit) }
    }
  }

  hits
}

pub fn Respacing.splits_one_of(self, terms: [Term]) -> Bool {
  @text_words > 1 and terms.any(term => term.word == @words[0])
}

fn Respacing.hit_at(self, terms: [Term], at: Size) -> Hit? {
  if at + @words.size > terms.size { return none }
  own = terms[at..at + @words.size]
  for next, term in own {
    if term.word != @words[next] { return none }
  }

  Hit {
    position: @position,
    term: at,
    typos: 0,
    is_distinctive: @is_distinctive and own.any(term => term.is_distinctive),
    text_words: @text_words,
    name_words: u8(@words.size),
  }
}
