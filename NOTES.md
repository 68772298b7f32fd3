# Notes

## Open questions
- **Is the threshold on the number that gets added up?** Not here. A total of percentages would
  prefer "New York" and "Times" to "New York Times". So the threshold is on a similarity, and the
  total is of scores that also grow with the number of words matched.
- **What is a distinctive word?** Here, one that few entries have, and that the caller hasn't listed
  as common. A misspelling of it counts, unless that's a word that many entries have. A name without
  one could never be found, so it's refused unless the caller asks to carry on.
- **What counts as context?** Here, only an unambiguous mention of one of the tied entries itself.
  The dictionary doesn't say which entries are related, so "Illinois" doesn't settle "Springfield".
  If two of the tied entries are mentioned, both stay, however often or near each one is.
- **Should one token hold two mentions?** Here it can't, so "Paris/London" is a tie, and a "Paris"
  elsewhere rules out London. The alternative is for spans to count words and not tokens.
- **Which other punctuation tells names apart?** Here a leading `.` or `-` doesn't, so ".5 mm" is an
  exact mention of "5 mm", and "½" isn't "1/2". Keeping them would also change "No.5" and "M8-20".
- **Should words be rejoined?** Here they aren't, so "McDonalds" isn't "McDonald's", and a tokenizer
  that cuts up "3/4" or "C++" hides those names. The alternative is to index joined forms too.

## Rules that must always hold
1. No token is in two mentions.
2. No mention crosses a boundary that I marked.
3. Every reading of a mention meets my threshold, and matches a distinctive word inside the span.
4. No other choice of spans has a higher total score, so the index never hides a match.
5. If entries are equally good and the text doesn't separate them, I get all of them. An entry that's
   in any best choice is on every mention that its match overlaps: as a reading, as ruled out, or as
   a rival.
6. An entry only loses a tie to one that has a mention with no other tied entry and no rival.
7. Every rival is a real match in a best choice, so it meets my threshold, has a distinctive word
   and crosses no boundary.

## Other rules
- A mention starts and ends with a matched word, and each word of a name is matched at most once.
  The pairing with the highest score is used. But if more than six of a name's words are in doubt,
  because they repeat or are spelled alike, exact spellings are paired first, from left to right.
- A span covers whole tokens. Words of its first or last token that are outside the match cost
  nothing, so "Berlin's" is an exact mention of Berlin. "Paris/London", as one token, is a tie.
- Composed and decomposed letters are the same, and so are the digits of every script.
- A number keeps the `.`, `,` or `/` between its digits, and a word keeps a final `+` or `#`.
  A `++` always ends its word, so "C++11" is "C++" and "11".
- A `.` directly before a digit is read as `0.`, unless it directly follows a letter, a digit or
  another `.`. Whatever can be part of a word counts as a letter there, such as a vowel sign or "²".
- A one-character fraction is read as if it were written out with `/`, after a space if it follows a
  digit or another fraction. No space comes after it, so "½2" is "1/22". These are the ones that
  Unicode spells with a fraction slash, from "¼" to "↉", and not those of scripts such as Malayalam.
- A fraction slash (U+2044) between digits is `/`. Superscripts and subscripts aren't digits.
- Words that are run together or split apart aren't rejoined: "fuelpump" isn't "fuel pump".
- A common word in the text is never taken for a misspelling. Any other word may be, even one that's
  in the dictionary.
- Similarity is rounded down, and so is each misspelled word's percentage before that.
- Equally good means exactly the same score, or for a rival, the same total. An entry never ties with
  itself: its most similar name for the span is reported, or the first of those.
- Context reaches across boundaries, but not from one call to the next.
- Boundaries may repeat, be in any order, or be at either end of the text.
