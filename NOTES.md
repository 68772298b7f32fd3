# Notes

## Open questions
- Should "ℓ" be "l" everywhere? Unicode spells "㎖" as "mℓ", and that as "ml", so all three are read
  alike, as are those of "㎕", "㎗" and "㎘". Any other "ℓ" stays, so "2ℓ" isn't "2l".

## Rules that must always hold
1. No token is in two mentions.
2. No mention crosses a boundary that I marked.
3. Every reading of a mention meets my threshold, and matches a distinctive word inside the span.
4. No other choice of spans has a higher total score, so the index never hides a match.
5. If entries are equally good and the text doesn't separate them, I get all of them. An entry that's
   in any best choice is on every mention that its match overlaps: as a reading, as ruled out, or as
   a rival.
6. An entry only loses a tie to one that has a mention with no other tied entry and no rival.
7. Every rival is a real match in a best choice, so it meets my threshold, has a distinctive word
   and crosses no boundary.
8. Joins and splits never make one number out of two, or two out of one.
9. Turning joins and splits on never loses a match or lowers a match's score, so the total never
   falls. Rules 1 to 7 hold either way.
10. I never get a reading that the text contradicts, whether it's chosen, ruled out or a rival's.
    That's however the name and the text space their sizes. Such a reading isn't a match, so
    rules 4 to 9 don't count it.
11. If the text has no digit, or the dictionary has none, rule 10 changes no answer.
12. Making it faster changes no answer: no mention, tie or rival is lost to save time or memory.

## Other rules
- A mention starts and ends with a matched word, and no word of the name or the text is used twice.
  Of a span's pairings with the same score, the more similar is used, and then one with no gap.
- A lone letter is any word of one character that isn't a digit, in any script, so "東 京" isn't 東京.
- A token with no word doesn't part two pieces, so "head - light" is Headlight.
- A matched word of a join is marked distinctive only if it's distinctive itself, so the "of" in
  "Isleof Man" isn't.
- A span covers whole tokens. Words of its first or last token that are outside the match cost
  nothing, so "Berlin's" is an exact mention of Berlin.
- Composed and decomposed letters are the same, and so are the digits of every script.
- A number keeps the `.`, `,` or `/` between its digits, and a word keeps a final `+` or `#`.
  A `++` always ends its word, so "C++11" is "C++" and "11".
- Before a `.`, whatever can be part of a word counts as a letter, such as a vowel sign or "²".
- The one-character fractions are those that Unicode spells with a fraction slash, from "¼" to "↉",
  and not those of scripts such as Malayalam. Superscripts and subscripts aren't digits.
- The apostrophes are "'", "‘", "’", "ʻ", "ʼ" and the full-width one. A prime ("′") isn't one.
- A unit of one character is spelled out before any other rule applies, and with no space. So "20℃"
  is "20°C", which is "20 C", and "3㏠" is "31日".
- A fraction is written out next, so "¼½" is "1/4 1/2", and "½2" is "1/22".
- A size of several words contradicts a reading even if joins and splits are off, or one of them is
  common, as in "45 in". At a cut, any character that isn't a digit counts as a letter.
- Nearness to a reading counts words, not tokens. Common words count, in the text and among the
  missing ones, and a word that's missing twice counts twice.
- A word of the text is never taken for a misspelling if it's common, or starts or ends with a digit.
  Any other word may be, even one that's in the dictionary.
- Similarity is rounded down, and so is each misspelled word's percentage before that.
- Equally good means exactly the same score, or for a rival, the same total. An entry never ties with
  itself: its most similar name for the span is reported, or the first of those.
- Context reaches across boundaries, but not from one call to the next.
- Boundaries may repeat, be in any order, or be at either end of the text.
