// Shows that every reading is true of the caller's entries and tokens, whether it's a mention's or
// a rival's.

part of mentions

// Its words are the entry's and the tokens', one is distinctive, and the text doesn't contradict
// it.
spec fn Dictionary.holds(
  self,
  reading: Reading,
  start: Size,
  end: Size,
  tokens: [Str],
  boundaries: [Int],
  threshold: Threshold,
) -> Bool {
  sources.is_grounded(reading, start, end, @entries, @options, tokens)
    and sources.has_distinctive_word(tokens, start, end, @entries, @options)
    and readings.stands(
      reading,
      start,
      end,
      @index,
      text_around(tokens, boundaries, start),
      threshold,
    )
}

proof fn Dictionary.reading_holds(
  self,
  reading: Reading,
  start: Size,
  end: Size,
  score: Int,
  tokens: [Str],
  boundaries: [Int],
  threshold: Threshold,
) {
  spec text = text_around(tokens, boundaries, start)

  require readings.describes_a_match(reading, start, end, score, @index, text, threshold)

  claim @holds(reading, start, end, tokens, boundaries, threshold)

  sources.reading_is_grounded(
    reading, start, end, score, @index, @entries, @options, tokens, text, threshold,
  )
  readings.real_readings_stand(start, end, @index, text, threshold)
}

proof fn Dictionary.readings_hold(
  self,
  best: [Mention],
  tokens: [Str],
  boundaries: [Int],
  threshold: Threshold,
) {
  require every mention in best {
    readings.is_real(mention, @index, text_around(tokens, boundaries, mention.start), threshold)
      and whole_text.has_real_rivals(mention, @index, tokens, boundaries, threshold)
  }

  claim every mention in best {
    every reading in mention.tied() {
      @holds(reading, mention.start, mention.end, tokens, boundaries, threshold)
    }
  } by {
    @reading_holds(
      reading, mention.start, mention.end, mention.score, tokens, boundaries, threshold,
    )
  }

  claim every mention in best {
    every rival in mention.rivals {
      @holds(rival.reading, rival.start, rival.end, tokens, boundaries, threshold)
    }
  } by {
    @reading_holds(
      rival.reading, rival.start, rival.end, rival.score, tokens, boundaries, threshold,
    )
  }
}
