# Notes

## Rules that must always hold
1. No token is in two mentions.
2. Every reading is a real match, whether it's chosen, ruled out or a rival's. It meets my threshold,
   matches a distinctive word inside its span, and crosses no boundary that I marked.
3. I never get a reading that the text contradicts, however the name and the text space their sizes.
   Such a reading isn't a match, so the other rules don't count it.
4. No other choice of spans has a higher total score, so neither the index nor a shortcut hides a
   match.
5. If entries are equally good and the text doesn't separate them, I get all of them. An entry that's
   in any best choice is on every mention that its match overlaps: as a reading, as ruled out, or as
   a rival. Every rival is in a best choice.
6. An entry only loses a tie to one that has a mention with no other tied entry and no rival.
7. Joins and splits never make one number out of two, or two out of one.
8. Turning joins and splits on never loses a match or lowers a match's score, so the total never
   falls. The other rules hold either way.

## Other rules
SPEC.md and README.md give the rest.

### Words
- Composed and decomposed letters are the same, and so are the digits of every script. Superscripts
  and subscripts aren't digits.
- A word keeps a final `+` or `#`. A `++` always ends its word, so "C++11" is "C++" and "11".
- Before a `.`, whatever can be part of a word counts as a letter, such as a vowel sign or "²".
- The apostrophes are "'", "‘", "’", "ʻ", "ʼ" and the full-width one. A prime ("′") isn't one.
- A unit of one character is spelled out before any other rule applies, and with no space. So "20℃"
  is "20°C", which is "20 C", and "3㏠" is "31日".
- "ℓ" is "l" directly after "μ", "m", "d" or "k", so "㎖", "mℓ" and "ml" are the same. Any other "ℓ"
  stays, so "2ℓ" isn't "2l".
- The one-character fractions are those that Unicode spells with a fraction slash, from "¼" to "↉",
  and not those of scripts such as Malayalam. They're written out after the units, so "¼½" is
  "1/4 1/2", and "½2" is "1/22".

### Scores and ties
- A mention starts and ends with a matched word. Of a span's pairings with the same score, the more
  similar is used, and then one with no gap.
- A word of the text may be taken for a misspelling even if it's in the dictionary.
- Similarity is rounded down, and so is each misspelled word's percentage before that.
- Equally good means exactly the same score, or for a rival, the same total. An entry never ties with
  itself: its most similar name for the span is reported, or the first of those.
- Context reaches across boundaries, but not from one call to the next.
- Boundaries may repeat, be in any order, or be at either end of the text.

### Joins and splits
- A lone letter is any word of one character that isn't a digit, in any script, so "東 京" isn't 東京.
- A token with no word doesn't part two pieces, so "head - light" is Headlight.
- A matched word of a join is marked distinctive only if it's distinctive itself, so the "of" in
  "Isleof Man" isn't.

### Contradicted numbers
- A size of several words contradicts a reading even if joins and splits are off, or one of them is
  common, as in "45 in". At a cut, any character that isn't a digit counts as a letter.
- Nearness to a reading counts words, not tokens. Common words count, in the text and among the
  missing ones, and a word that's missing twice counts twice.
