# Reviews

## 2027-01-07, of ea4f907

Tokens are cut at spaces. Options and the threshold are the defaults, and there are no boundaries,
unless a case says otherwise.

### What I tried
- A separate model, written from README.md's rules, which tries every pairing. It agreed with `find`
  on the totals, ties, similarities, rivals and context of about 200,000 random short texts, with
  numbers, typos, joins, splits, common words, boundaries and thresholds from 1 to 80.
- Product names and sizes by hand, lists of parts, the same name twice, many scripts, symbols, and
  empty names, tokens and dictionaries.
- Times, against the build before the last ticket too: catalogs of sizes, long titles, 200,000 codes,
  20,000 aliases, huge tokens and a boundary at every token. `find` never panicked.

### Bugs
1. **A 100-line order takes six minutes, if the catalog's names give three sizes.**
   - Entries: "Cardboard box A mm x B mm x C mm" for each A, B and C in 100, 150, …, 550, with C
     changing fastest. After those 1,000 come "item0 part0" to "item98999 part98999", so that the
     boxes' words are distinctive by the default limit.
   - Text: the names of every tenth box, exactly and one after another. That's 1,000 tokens.
   - Right: those 100 mentions, in seconds at most. README.md gives 20 s for a million tokens at
     100,000 entries. It warns of names that repeat their words, but its worst case is 3 ms a token.
   - Seen: the right mentions, after 379 s. Just the first ten lines take 37 s. With a boundary after
     each line, the 100 lines still take 13 s. The build before the last ticket is as slow on the ten.
   - With only 20 such boxes as the whole dictionary, 100 lines take 4.5 s.
2. **A decimal that's written with the Arabic decimal point is read as another size, exactly.**
   - Entries: "5 mm drill bit" and "2.5 mm drill bit". Text: "٢٫٥ mm drill bit", which is 2.5 as
     Arabic writes it, with U+066B. Persian's "۲٫۵" does the same.
   - Right: the 2.5 mm bit, as for "٢.٥ mm drill bit", and never the 5 mm one. No rule names this mark,
     but NOTES.md says that the digits of every script are the same, and it's the harm that was
     mended for ".5" and "½".
   - Seen: only "5 mm drill bit", at 0..4, with similarity 100 and no rival.
   - So is "2·5 mm drill bit", with a raised point. And with the entries "2 inch pipe" and
     "1/2 inch pipe", "1∕2 inch pipe" with a division slash (U+2215) is the 2 inch pipe, at 100.

### For the owner to decide
These keep the written rules, but could hurt a user. The first five give the wrong part, with no tie
or rival to warn of it.
1. A reading can borrow its number from a neighbor, and then nothing contradicts it. With the M6 and
   M8 stainless hex bolts, "M10 stainless hex bolt, M8 stainless hex bolt" gives the M10's words and
   the "M8" as an M8 bolt, at 95. The real M8 bolt is left with 66. "M10 stainless hex bolt, M8 washer"
   is an M8 bolt too, and rules out the M6 elsewhere. "Apple iPhone 15 Pro Max for 14 days" is the
   14 Pro Max, at 75.
2. A number that's one word in the text and two in the name doesn't contradict it, nor does a size in
   three words. README.md says so of codes, but it's true of everyday units too.
   "45mm brass flat washer pack" is "40 mm brass flat washer pack", at 66.
   "10 x 30 steel shelf bracket" is "10x20 steel shelf bracket", at 75.
3. A digit can be taken for a typo. "Sony PlayStation4 Pro console" is
   "Sony PlayStation 5 Pro console", at 76, though "Sony PlayStation 4 Pro console" finds nothing.
4. A mixed number is two words. "2½ inch copper pipe elbow" is "1/2 inch copper pipe elbow", at 100.
5. NOTES.md's open question is as it says: "45 mm washer 2 mm thick" is "40mm washer 2 mm thick", at 65.
6. A minus means nothing, so "Freezer -18 C" ties with "Freezer 18 C".
7. A footnote mark is part of its word, so "Nike Air¹" doesn't find Nike Air.
8. An ordinary name can have more than six words in doubt. "box 10 x mm 10 mm x 20 mm" gets 85 for
   "box 10 mm x 10 mm x 20 mm", where its best pairing has 95. I saw no mention lost at the default
   threshold.
9. Two typos that touch may count as three. "tnrsmission" drops a letter of "transmission" and swaps
   the two that are then neighbors, but isn't taken for it.
