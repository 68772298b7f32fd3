# Reviews

## 2027-01-07, of ea4f907

Tokens are cut at spaces. Options and the threshold are the defaults, and there are no boundaries,
unless a case says otherwise.

### What I tried
- A separate model, written from README.md's rules, which tries every pairing. It agreed with `find`
  on the totals, ties, similarities, rivals and context of about 200,000 random short texts, with
  numbers, typos, joins, splits, common words, boundaries and thresholds from 1 to 80.
- Product names and sizes by hand, lists of parts, the same name twice, many scripts, symbols, and
  empty names, tokens and dictionaries.
- Times, against the build before the last ticket too: catalogs of sizes, long titles, 200,000 codes,
  20,000 aliases, huge tokens and a boundary at every token. `find` never panicked.

### Bugs
1. **A 100-line order takes six minutes, if the catalog's names give three sizes.**
   - Entries: "Cardboard box A mm x B mm x C mm" for each A, B and C in 100, 150, …, 550, with C
     changing fastest. After those 1,000 come "item0 part0" to "item98999 part98999", so that the
     boxes' words are distinctive by the default limit.
   - Text: the names of every tenth box, exactly and one after another. That's 1,000 tokens.
   - Right: those 100 mentions, in seconds at most. README.md gives 20 s for a million tokens at
     100,000 entries. It warns of names that repeat their words, but its worst case is 3 ms a token.
   - Seen: the right mentions, after 379 s. Just the first ten lines take 37 s. With a boundary after
     each line, the 100 lines still take 13 s. The build before the last ticket is as slow on the ten.
   - With only 20 such boxes as the whole dictionary, 100 lines take 4.5 s.
2. **A decimal that's written with the Arabic decimal point is read as another size, exactly.**
   - Entries: "5 mm drill bit" and "2.5 mm drill bit". Text: "٢٫٥ mm drill bit", which is 2.5 as
     Arabic writes it, with U+066B. Persian's "۲٫۵" does the same.
   - Right: the 2.5 mm bit, as for "٢.٥ mm drill bit", and never the 5 mm one. No rule names this mark,
     but NOTES.md says that the digits of every script are the same, and it's the harm that was
     mended for ".5" and "½".
   - Seen: only "5 mm drill bit", at 0..4, with similarity 100 and no rival.
   - So is "2·5 mm drill bit", with a raised point. And with the entries "2 inch pipe" and
     "1/2 inch pipe", "1∕2 inch pipe" with a division slash (U+2215) is the 2 inch pipe, at 100.

### For the owner to decide
These keep the written rules, but could hurt a user. The first five give the wrong part, with no tie
or rival to warn of it.
1. A reading can borrow its number from a neighbor, and then nothing contradicts it. With the M6 and
   M8 stainless hex bolts, "M10 stainless hex bolt, M8 stainless hex bolt" gives the M10's words and
   the "M8" as an M8 bolt, at 95. The real M8 bolt is left with 66. "M10 stainless hex bolt, M8 washer"
   is an M8 bolt too, and rules out the M6 elsewhere. "Apple iPhone 15 Pro Max for 14 days" is the
   14 Pro Max, at 75.
2. A number that's one word in the text and two in the name doesn't contradict it, nor does a size in
   three words. README.md says so of codes, but it's true of everyday units too.
   "45mm brass flat washer pack" is "40 mm brass flat washer pack", at 66.
   "10 x 30 steel shelf bracket" is "10x20 steel shelf bracket", at 75.
3. A digit can be taken for a typo. "Sony PlayStation4 Pro console" is
   "Sony PlayStation 5 Pro console", at 76, though "Sony PlayStation 4 Pro console" finds nothing.
4. A mixed number is two words. "2½ inch copper pipe elbow" is "1/2 inch copper pipe elbow", at 100.
5. NOTES.md's open question is as it says: "45 mm washer 2 mm thick" is "40mm washer 2 mm thick", at 65.
6. A minus means nothing, so "Freezer -18 C" ties with "Freezer 18 C".
7. A footnote mark is part of its word, so "Nike Air¹" doesn't find Nike Air.
8. An ordinary name can have more than six words in doubt. "box 10 x mm 10 mm x 20 mm" gets 85 for
   "box 10 mm x 10 mm x 20 mm", where its best pairing has 95. I saw no mention lost at the default
   threshold.
9. Two typos that touch may count as three. "tnrsmission" drops a letter of "transmission" and swaps
   the two that are then neighbors, but isn't taken for it.

## 2027-01-07, of 780d6d8

A second look at the same code, where the first didn't go. Its cases are written the same way.

### What I tried
- Real names. Each of 12,821 ISO regions and languages was found at 100 as it's written, in capitals,
  without accents, decomposed and in quotes. I also tried 3,000 of Unicode's character names, and 601
  sentences as names, with words dropped, swapped or added.
- Changing one thing in each of 20,000 random cases: the entries' order, the threshold, a boundary,
  joins and splits, punctuation, and tokens with two words or none. The answers kept the rules.
- Time and memory with and without boundaries, for catalogs of variants, and names of up to 400 words.
- Every accented letter, symbols, other forms of letters, lists of common words, extreme boundaries,
  the demo, and slow/importer.sh, which passes. Nothing panicked.

### Bugs
1. **With no boundaries, a catalog of variants takes minutes and gigabytes.** Unlike the first
   review's boxes, these names repeat no word, and the variants have no digit.
   - Entries: "Northwind Classic Organic Cotton Crew Neck Long Sleeve Shirt C P S" for each C, P and S
     below, with S changing fastest. After those 1,000 come "item0 part0" to "item98999 part98999".
     - C: red blue green black white yellow orange purple pink brown grey navy teal olive maroon beige
       cream coral khaki silver
     - P: plain striped dotted checked floral paisley camo heather marled washed
     - S: petite small medium large tall
   - Text A: the 1,000 shirts' names, exactly and in order, twice. That's 24,000 tokens.
   - Text B: 20,000 lines, each "the customer wrote again on monday to say that she would like us to
     send one more" and then the next shirt's name. That's 580,000 tokens.
   - Right: one mention a name, at about the cost with a boundary after each line. README.md gives
     twice the time with no boundaries, and a peak of 1.0 GB for a million tokens at 100,000 entries.
   - Seen: A has the right mentions after 134 s, with a peak of 1.4 GB. With boundaries, the same
     answer takes 4.5 s and 0.1 GB. B has its 20,000 mentions, with a peak of 8.5 GB, against 0.16 GB
     with boundaries. That grows by about 15 KB a token.
   - For a quick check, every tenth shirt (1,200 tokens) takes 6.8 s, against 0.2 s.
2. **A unit that's written as one character is dropped, so another dose or size is an exact match.**
   - Entry: "Folic acid 500㎎" (U+338E, mg). Text: "Folic acid 500㎍" (U+338D, μg). Korean and Japanese
     text often writes units this way.
   - Right: anything but an exact match. Spelled "500mg" and "500μg", it gets 66, with "500mg" missing.
     README.md says that case, accents and punctuation don't count, and a unit is none of those. No
     rule names these characters, so I count it for its harm: the dose is a thousand times off.
   - Seen: the 500㎎ entry at 0..3, with similarity 100 and no missing word. If both are entries, they tie.
   - So "Brass rod 5㎝" is "Brass rod 5㎜", and "Sonata in B major" is "Sonata in B♭ major", each at 100.

### For the owner to decide
These keep the written rules, but could hurt a user. The first four give the wrong entry, with no tie
or rival to warn of it.
1. A thousands mark other than "," or "." cuts the number. With the entries "500 ml glass bottle" and
   "1500 ml glass bottle", "1'500 ml glass bottle" is the 500 ml one, at 100. So is "1 500" with a
   narrow space (U+202F), as French writes it. "1,500 ml glass bottle" finds nothing.
2. "×" is dropped, but "x" is a letter. "M12×60 hex head bolt" is "M8x40 hex head bolt", at 75, though
   "M12x60" contradicts it. And "M10x50 hex head bolt" doesn't find "M10×50 hex head bolt", with
   "M8×40 hex head bolt" as the other entry.
3. A weak match settles ties all through the text. With "Portland, Maine" and "Portland, Oregon", both
   with the alias "Portland", "Portland main street is shut so avoid Portland today" is Maine at 76,
   and that rules out Oregon for the second Portland.
4. The rest of a token costs nothing, so "non-toxic glue" is Toxic glue, at 100. And a "+" only counts
   at a word's end, so "Galaxy S9 + phone case" and "Galaxy S9+phone case" are the S9's case at 100,
   even if "Galaxy S9+ phone case" is an entry.
5. Too many words in doubt can lose a mention at the default threshold, which the first review didn't
   see. The entry is "whether that is true depends on what the library does and what the program that
   uses the library does", and the common words are "the", "of", "and", "a", "to" and "or". With
   "of the" added after "on", it finds nothing, though two extra words would leave 80. That happened in
   15 of 21,788 such texts, and never with just one word added, dropped or swapped.
6. A common word is split and loses its accents, like any other. So with "new" and "haven't" listed,
   New Haven is never found. "don't" does the same to Don, and "mais" to Maïs.
7. Half-width kana and Arabic presentation forms aren't read as their letters, though full-width Latin
   and "ﬁ" are. So "ｶﾞｽ ﾎﾞﾝﾍﾞ" doesn't find "ガス ボンベ".
8. A missing space loses a mention if the caller cuts at spaces. In "fuel pump,spark plug", Spark plug
   is only a rival of Fuel pump.
