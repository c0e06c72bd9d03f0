# Reviews

The owner has settled all sixteen questions below. Those numbered 1, 3, 10, 12 and 16 changed a rule,
and the rest stay as built. The bug about speed is fixed. README.md and NOTES.md say what holds today.

## 2027-01-08, at ee37479

**No bug found.**

### What was tried
All of it was from a Rust caller that isn't committed.
- README.md's first example, and about forty small books by hand: odd Arabic and transliterated
  text, articles, exceptions, leading words, numbers, blank levels, shared spellings, references
  between spellings and between indexes, and a term of 129 levels.
- 100,000 random books, on four threads at once. With a limit of 0 to 3, each had the pages and
  references of its unlimited indexes, cut short by separate code. Reversing the input, and repeating
  its marks and references, changed neither index.
- 100,000 books of awkward Unicode under random house rules. No call failed.
- 20,000 names with 300,000 marks took 1.7 s with short names and 3.5 s with long ones. They took
  10 s with 500 exceptions to the articles, and 15 s with a different subheading on every mark, so
  README.md's "under four seconds" holds only for the plainer books.

### For the owner to decide
Each was seen, and the written rules allow it. The rules are the standard ones unless it says
otherwise, and no problem is listed unless it says so.

1. **Under a limit, a name can say "see also" to its own counterpart.** Declare ["Ibn Sina",
   "ابن سينا"], mark "Ibn Sina: logic" on 1 and "ابن سينا: الشفاء" on 3, and refer from the first to
   the second. With a limit of 1, it prints "Ibn Sina (ابن سينا), 1, 3. See also ابن سينا in the Arabic
   index", where the reader finds the same two pages. Does "leaves out any to itself" cover this?
   It's close to the second open question in NOTES.md.
2. **A subentry in the Arabic index can have only some of its pages.** With that declaration, mark
   "Ibn Sina: logic" on 1 and "ابن سينا: logic" on 3. English has both under "logic". Arabic has 3
   there and 1 under the name, so an Arabic reference to that subentry leads only to 3.
3. **A leading word can have no exception.** "An Lushan" is under L, even if it's listed in
   `article_exceptions`. "ʿan (preposition)" is under P, and "A (letter)" under L. To keep them
   under A, a house has to stop ignoring "a" or "an" everywhere.
4. **A leading word isn't ignored before a hyphen,** though NOTES.md says that a hyphen counts as a
   space. A house that ignores "Abu" gets "Abu Zayd" under Z, but "Abu-Lughod" under A. Adding the
   leading word "Abu-" changes nothing. The same rule is what keeps "A-bomb" under A.
5. **An exception doesn't cover its possessive.** With the exception "El-Alamein", that's under E, but
   "El-Alamein's defences" is under A.
6. **A word that only seems to have an article is misfiled until the house lists it.** "التزام" is
   under ت, "الياس" without its hamza is under ي, and "Al-i Ahmad" is under I.
7. **A decimal sorts as two whole numbers.** "7.7 mm" comes before "7.62 mm", and "0.05" is reported
   as sorting the same as "0.5". That suits sura and verse, but not measurements.
8. **A slip in a reference's source can go unreported.** Declare ["Ibn Sina", "Avicenna"], mark only
   "Galen", and refer to it from "avicenna". It prints "avicenna. See Galen".
9. **A book's own declaration can't add to the house's.** With ["Ibn Sina", "Avicenna"] and
   ["Ibn Sina", "ابن سينا"], all three spellings get separate entries. That's reported.

## 2027-01-08, a second review, at c451641

**One bug, which is about speed.** No wrong index was found.

### Bug: references among unmarked names take minutes
- **Input.** The standard rules, no variants, and the names "Scholar 1" to "Scholar 10000". For each n
  from 2 to 10,000, refer from "Scholar n" to "Scholar n/2", rounded down, and back again, as between
  a pupil and a teacher. Mark only the last ten names, on page 1. A press could have such a book when
  it sets a sample, or makes a first pass before there are pages, with the whole work's references.
- **The right answer** is 10,000 entries that each refer to those ten, in seconds. Asking for those
  references directly takes 1.3 s, and the same book with every name marked takes 0.5 s. README.md
  warns of a long chain of references, but no name here is more than 25 references from another.
- **What it did.** It took **4 min 37 s**. With no marks at all it took 2 min 24 s, to report every
  reference as a circle. With 2,500 names it took 11 s, and with 5,000 it took 46 s. With 20,000 it was
  stopped after 21 minutes. At 2,500 names the answer was checked, and was right. That book is slow at
  9785c56 too, before there were limits on levels.

### What was tried
All of it was from a Rust caller that isn't committed, built with `--release`.
- Today's answers against those from before limits (9785c56) and before kinds (4cc3fdb), on 30,000
  random books each. They were identical, and a book of 300,000 marks took as long as before limits.
- Nearly 400,000 headings built from a known order, in both scripts and both orders, and then given
  articles, vowels, accents, capitals and either Unicode form. The order was right, and there was one
  report for each group of ties.
- About sixty small books by hand, many with two house rules that meet. They included references
  through unmarked names, other alphabets, and the largest page, note number and limit.
- Two million marks (4 s), 20,000 ties, 20,000 references from one entry, a name with 2,000 spellings
  and headings of a megabyte. Memory stayed level over 5,000 calls, whether they succeeded or failed.
- Small stacks. A term of 128 levels works on Rust's usual 2 MiB, and returns an error on 512 KiB.

### For the owner to decide
As above, each was seen and the written rules allow it. The numbers go on from the first review's.

10. **Rulers aren't in the order of their numbers.** "Ramses IX" comes before "Ramses V", "Ptolemy IX"
    before "Ptolemy VIII", and "رمسيس التاسع" before "رمسيس الثاني". A caller can't give one heading a
    place of its own.
11. **An unmarked name passes on its "see also" references.** Mark "Galen" and "Rhazes", and refer both
    ways between each and "Hippocrates", who isn't marked. It prints "Galen. See also Rhazes", which
    nobody asked for. With the bug's references among 2,000 names, and every fiftieth name marked,
    3,998 references become 38,005.
12. **A house that ignores the hyphen gets dates out of order.** "1914–18 war" sorts as 191418, after
    "1952 revolution", and "632–661" comes after both. Letter-by-letter order doesn't do this.
13. **A qualifier in brackets sorts as one more word.** "Cairo (governorate)" is between "Cairo Geniza"
    and "Cairo University", and not next to "Cairo".
14. **The standard rules miss some letters of transliteration.** Words that begin with the
    Egyptologists' ꜣ or ꜥ come after Z, as do "ʽUmar" (U+02BD), "Əliyev" and "Đurđević". "Adʹham" comes
    after "Adz". The Turkish "Âl-i Osman" is under I, until the house lists the exception "Al-i".
15. **A year as a subheading reaches only one index.** Declare ["Cairo", "القاهرة"], and mark
    "Cairo: 1952" on 1 and "القاهرة: ١٩٥٢" on 3. Each index has one page under the year and the other
    under the city, though the two years sort the same.
16. **Under a limit, an entry can refer to one name twice.** Declare ["Ibn Sina", "ابن سينا"], mark
    "Galen" and "ابن سينا: الشفاء", and refer from "Galen" to that term and to "Ibn Sina". With a limit
    of 1, Galen says "see also" to the name in both indexes, which have the same page. It's close to
    the second open question in NOTES.md.
