// Finds a passage's joins and splits, and the words of a name that each could be.

import ./gaps { WordCount }
import ./index { Index, has_run_at }
import ./scoring { Hit, Term }
import ./slices

// A join or a split. The text's words from `position` on are the vocabulary's `words`, spaced
// another way. It's distinctive if any of the text's words is.
pub data Respacing { position: Size, text_words: WordCount, words: List<u32>, is_distinctive: Bool }
  where 1 <= words.size <= 3 and (text_words == 1) != (words.size == 1)

pub spec fn Respacing.is_in(self, index: Index, typed: [Text]) -> Bool {
  opaque

  claim if result {
    index.joins_and_splits
      and @position + @text_words <= typed.size
      and every word in @words { word < index.vocabulary.size }
  }

  if @position + @text_words > typed.size { return false }
  own = typed[@position..@position + @text_words]
  if any word in own { word.size > Size.max_items() } { return false }
  (if @text_words == 1 { index.is_join(own[0], @words) } else { index.is_split(own, @words[0]) })
    and @is_distinctive == any word in own { index.finds_distinctive(word) }
}

// The hit has its words of the text, at a place where the name has its words of the vocabulary.
pub spec fn Respacing.gives(self, terms: [Term], hit: Hit) -> Bool {
  hit.position == @position
    and hit.text_words == @text_words
    and hit.name_words == @words.size
    and has_run_at(terms, hit.term, @words)
    and hit.is_distinctive
      == (@is_distinctive and any at in hit.term..hit.terms_end() { terms[at].is_distinctive })
}

pub spec fn are_in_order(all: [Respacing]) -> Bool {
  every later in 0..all.size {
    every earlier in 0..later { all[earlier].position <= all[later].position }
  }
}

// It's in the text, and is a split or else a join that some name has.
pub spec fn Respacing.is_wanted(self, index: Index, typed: [Text]) -> Bool {
  @is_in(index, typed) and (@text_words > 1 or index.has_run(@words))
}

pub spec fn are_found(all: [Respacing], index: Index, typed: [Text]) -> Bool {
  opaque

  are_in_order(all) and (every each in all { each.is_in(index, typed) }) and every each: Respacing {
    if each.is_wanted(index, typed) { all.has(each) }
  }
}

// Returns the joins and splits of a passage's words, in order of position.
pub fn find(index: Index, typed: [Text]) -> List<Respacing> {
  claim are_found(result, index, typed)

  if not index.joins_and_splits { return [] }

  var found = List<Respacing>()
  for position in 0..typed.size {
    invariant are_in_order(found)
    invariant every each in found { each.position < position and each.is_in(index, typed) }
    invariant every each: Respacing {
      if each.position < position and each.is_wanted(index, typed) { found.has(each) }
    }

    found.append(joins_at(index, typed, position))
    if split_at(index, typed, position, 2) is some(split) { found.push(split) }
    if split_at(index, typed, position, 3) is some(split) { found.push(split) }
  }

  found
}

fn joins_at(index: Index, typed: [Text], position: Size) -> List<Respacing> {
  proved require position < typed.size
  claim every each in result { each.position == position and each.is_in(index, typed) }
  claim every each: Respacing {
    if each.position == position and each.text_words == 1 and each.is_wanted(index, typed) {
      result.has(each)
    }
  }

  word = typed[position]
  index.joined_in(word).map(words => {
    Respacing { position, text_words: 1, words, is_distinctive: index.finds_distinctive(word) }
  })
}

fn split_at(index: Index, typed: [Text], position: Size, text_words: WordCount) -> Respacing? {
  proved require text_words > 1
  claim every each: Respacing {
    (result == some(each))
      == (each.position == position and each.text_words == text_words and each.is_in(index, typed))
  }

  if position + text_words > typed.size { return none }
  pieces = typed[position..position + text_words]
  whole = try index.split_into(pieces)
  is_distinctive = pieces.any(piece => index.finds_distinctive(piece))
  Respacing { position, text_words, words: [whole], is_distinctive }
}

// Returns those that start from `from` up to `to`.
pub fn between(all: [Respacing], from: Int, to: Int) -> [Respacing] {
  proved require are_in_order(all)
  claim every each: Respacing {
    result.has(each) == (from <= each.position < to and all.has(each))
  }

  slices.between(all, from, to, each => each.position)
}

// Returns a hit for each place where the name has the words of one of the respacings.
pub fn hits_for(terms: [Term], respacings: [Respacing]) -> List<Hit> {
  claim every hit: Hit {
    result.has(hit) == any each in respacings { each.gives(terms, hit) }
  }

  var hits = List<Hit>()
  for each in respacings {
    spec before = hits
    for at in 0..terms.size {
      invariant every hit: Hit {
        hits.has(hit) == (before.has(hit) or (hit.term < at and each.gives(terms, hit)))
      }

      if each.hit_at(terms, at) is some(hit) { hits.push(hit) }
    }
  }

  hits
}

pub fn Respacing.splits_one_of(self, terms: [Term]) -> Bool {
  @text_words > 1 and terms.any(term => term.word == @words[0])
}

fn Respacing.hit_at(self, terms: [Term], at: Size) -> Hit? {
  claim every hit: Hit {
    (result == some(hit)) == (hit.term == at and @gives(terms, hit))
  }

  if at + @words.size > terms.size { return none }
  for next, word in @words {
    if terms[at + next].word != word { return none }
  }

  Hit {
    position: @position,
    term: at,
    typos: 0,
    is_distinctive: @is_distinctive
      and terms[at..at + @words.size].any(term => term.is_distinctive),
    text_words: @text_words,
    name_words: u8(@words.size),
  }
}
