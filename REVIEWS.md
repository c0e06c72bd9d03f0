# Reviews

## 2027-01-08, at ee37479

**No bug found.**

### What was tried
All of it was from a Rust caller that isn't committed.
- README.md's first example, and about forty small books by hand: odd Arabic and transliterated
  text, articles, exceptions, leading words, numbers, blank levels, shared spellings, references
  between spellings and between indexes, and a term of 129 levels.
- 100,000 random books, on four threads at once. With a limit of 0 to 3, each had the pages and
  references of its unlimited indexes, cut short by separate code. Reversing the input, and repeating
  its marks and references, changed neither index.
- 100,000 books of awkward Unicode under random house rules. No call failed.
- 20,000 names with 300,000 marks took 1.7 s with short names and 3.5 s with long ones. They took
  10 s with 500 exceptions to the articles, and 15 s with a different subheading on every mark, so
  README.md's "under four seconds" holds only for the plainer books.

### For the owner to decide
Each was seen, and the written rules allow it. The rules are the standard ones unless it says
otherwise, and no problem is listed unless it says so.

1. **Under a limit, a name can say "see also" to its own counterpart.** Declare ["Ibn Sina",
   "ابن سينا"], mark "Ibn Sina: logic" on 1 and "ابن سينا: الشفاء" on 3, and refer from the first to
   the second. With a limit of 1, it prints "Ibn Sina (ابن سينا), 1, 3. See also ابن سينا in the Arabic
   index", where the reader finds the same two pages. Does "leaves out any to itself" cover this?
   It's close to the second open question in NOTES.md.
2. **A subentry in the Arabic index can have only some of its pages.** With that declaration, mark
   "Ibn Sina: logic" on 1 and "ابن سينا: logic" on 3. English has both under "logic". Arabic has 3
   there and 1 under the name, so an Arabic reference to that subentry leads only to 3.
3. **A leading word can have no exception.** "An Lushan" is under L, even if it's listed in
   `article_exceptions`. "ʿan (preposition)" is under P, and "A (letter)" under L. To keep them
   under A, a house has to stop ignoring "a" or "an" everywhere.
4. **A leading word isn't ignored before a hyphen,** though NOTES.md says that a hyphen counts as a
   space. A house that ignores "Abu" gets "Abu Zayd" under Z, but "Abu-Lughod" under A. Adding the
   leading word "Abu-" changes nothing. The same rule is what keeps "A-bomb" under A.
5. **An exception doesn't cover its possessive.** With the exception "El-Alamein", that's under E, but
   "El-Alamein's defences" is under A.
6. **A word that only seems to have an article is misfiled until the house lists it.** "التزام" is
   under ت, "الياس" without its hamza is under ي, and "Al-i Ahmad" is under I.
7. **A decimal sorts as two whole numbers.** "7.7 mm" comes before "7.62 mm", and "0.05" is reported
   as sorting the same as "0.5". That suits sura and verse, but not measurements.
8. **A slip in a reference's source can go unreported.** Declare ["Ibn Sina", "Avicenna"], mark only
   "Galen", and refer to it from "avicenna". It prints "avicenna. See Galen".
9. **A book's own declaration can't add to the house's.** With ["Ibn Sina", "Avicenna"] and
   ["Ibn Sina", "ابن سينا"], all three spellings get separate entries. That's reported.
