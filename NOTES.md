# Notes

## Open questions
None.

## Rules that always hold
1. **No page is lost.** Every page of every mark is listed under its heading, or under the entry where its term is cut short, as that kind, with its note number, except that main stands in for ordinary.
2. **No page is invented.** A range never includes a page, or a note number, that wasn't marked as that kind for that heading, or for a term that's cut short there.
3. **Spellings are kept.** Ignoring an article or a vowel mark for sorting never changes the printed spelling.
4. **Only declared variants merge.** Two names share an entry only if one declaration lists them both.
5. **No reference dangles.** Every printed cross-reference leads to a real entry.
6. **An apostrophe sorts as an ayn.** Under the standard rules, typing ʿ or ʾ as an apostrophe (U+0027, U+2018, U+2019 or U+0060) never changes what a heading sorts as, and it's still printed as it was typed.
7. **No heading is blank.** No entry, and no target of a reference, ever has a blank heading.
8. **Entries are in order.** Every level follows the house's rules, and has no heading twice.
9. **Runs are joined.** An entry's ranges are in order, and those of each kind are as long as the rules for joining allow.
10. **Declared variants do merge,** unless a spelling is blank or another name shares it.
11. **Reports change nothing.** Reporting a near miss never merges, moves or respells an entry.
12. **No slip goes unreported.** Every marked spelling that's undeclared, and sorts the same as a declared one, is named in a problem.
13. **A long list of names is fast.** A house's list of 20,000 names takes seconds, with all the reports, and with 300,000 marks of mixed kinds.
14. **A long passage costs no more.** Time and memory don't grow with a passage's length.
15. **Plain books are unaffected.** A book with only ordinary marks on single pages, under a house that joins neighbours and doesn't limit levels, gets the indexes and problems that it would get if there were no kinds or passages.
16. **No entry is too deep.** No entry in either index is deeper than the house's limit on levels.
17. **No limit, no change.** With no limit on levels, a book gets the indexes and problems that it would get if there were no such rule, and as fast.
18. **No reference crosses over needlessly.** No reference sends the reader to the other index for an entry that has pages in their own. A counterpart is the one exception.
19. **A sample is fast.** A book of 20,000 names, with a few references each, takes seconds however few are marked, unless its printed references run to millions.

## Other rules
Headings:
- Spellings match byte for byte. A difference of case, spacing or Unicode form makes a separate entry, which is reported as a look-alike if another entry beside it sorts the same.
- A term belongs in the index of its main heading's first letter, or of its first digit if it has no letters. Whatever isn't Arabic goes in the English index.
- A name that's declared in both scripts lists all its pages in both indexes.
- In a term's own index, a subheading is printed in the index's script if it has a declared spelling there, and otherwise in its own.
- A subheading goes into the other index only if it's spelled in that script. A term goes that deep there, and its page is listed at that level. With "Ibn Sina: logic" on page 1 and "ابن سينا: logic" on page 5, the Arabic index has 5 under "logic", and 1 under the name itself.
- A spelling that two names share merges with neither, and is reported. It can't be either name's heading, so the next in that script is. An exact repeat of a declaration is ignored.
- Two declarations with the same spellings in another order are two names, so their spellings are reported and merge nothing.
- A spelling or a level is blank if it has only spaces and invisible characters, or nothing. Control characters count as invisible.
- A blank spelling is left out of its declaration, so it's never shared, and doesn't stop a repeat from being exact. Each declaration that has any is reported once, by its position.
- A mark's blank levels are left out. A mark with nothing else has no heading, so its page isn't printed. Both are reported.
- A term of more than 128 levels fails the call, unless the house's limit cuts it to 128 or fewer.

A limit on levels:
- `max_levels` is the most levels that an index prints, and a main heading is level 1. By default, and in the standard rules, there's no limit. A limit of 0 counts as 1.
- A deeper term is cut short at the limit, in each index, after its blank levels are left out. That isn't a problem.
- Cross-references are resolved and reported on whole terms, as if there were no limit, and that also decides which indexes they're printed in. Then both their ends are cut short.
- Once its target is cut, a reference points into its own index if that has the cut entry, with pages. Counterparts stay as they are.
- The entry where a reference's source is cut says "see also" if it has pages, and "see" if it has none. It prints each reference once.
- A reference that's cut so that it leads from an entry to that same entry is left out, and that isn't a problem.
- Entries that sort the same, or differ only in spacing, are reported as entries only if they're printed. A marked spelling that resembles a declared one is reported even if its level is cut off.

Pages:
- A mark is ordinary, a main discussion, a figure, a table or a note. A note has a number, or none if it's shown by an asterisk.
- A mark of any kind that gives a last page is a passage, and marks every page from its first to its last.
- If the last page comes before the first, or is in another section, the mark counts as two marks of its kind, on just those two pages. It's reported once, by its position. If its term is blank too, that's a problem of its own.
- Only marks of one kind, in one section, join. Notes also need the same number, or both to have none.
- Marks that share a page always join.
- Marks on neighbouring pages join, so two pages already make a range, unless the house turns off `joins_neighbours`. Notes on neighbouring pages never join.
- After that, notes with consecutive numbers that each lie on just the same one page become one range of notes, whatever the house rule.
- A page that's both main and ordinary under one entry is listed only as main, which may split an ordinary range. Nothing else hides a page, and an entry and its subentries don't affect each other's pages.
- An entry's ranges are ordered by section, then by first page, then by kind as listed above, and then by first note number, with an unnumbered note first.
- A mark keeps its kind when variants merge, and in the other index. These rules apply to all the marks that reach an entry, including those whose terms are cut short there.
- The small caller puts the section before a main discussion's asterisks, as in "1:*14–15*".
- It doesn't double ح for a range of notes, as in "٤٥ح٣–٥".

Near misses:
- Two headings differ only in spacing if they'd sort the same with spaces and hyphens ignored, with no article or leading word ignored, and with Roman numerals taken as plain letters. A slash counts as a space here too, unless it's between digits. A comma doesn't.
- A space or a hyphen between digits counts as spacing, so "10 000" beside "10000" is reported, and so is "1-2" beside "12".
- Each group of such entries under one parent, or among one index's main entries, is one problem. There's none if they're all spellings of one declared name, or if they all sort the same, which is reported already.
- A marked spelling, at any level, that no declaration lists is reported if it sorts the same as a declared spelling, or differs from one only in spacing. That one needn't be printed. Declaring the marked spelling on its own ends the report.
- Each such spelling is one problem, however often it's marked, which names the declared spellings that it resembles, in the order that they were declared. It leaves out any that a problem about entries names beside it, anywhere in the book, and isn't listed if none is left.
- A spelling that two names share counts as declared. It belongs to neither, so its entry is reported if it's like either's.
- A spelling that's only in a cross-reference isn't marked, so it's reported only if its entry is like another.

Cross-references:
- Pages of any kind count as pages, for cross-references and for counterparts.
- An entry that has pages, of its own or in its subentries, says "see also". One that has none says "see".
- A reference to an entry that has no pages, and only refers on, is printed as a reference to where that leads. So two marked names that each refer both ways to an unmarked one say "see also" each other.
- A reference is printed in both indexes if all of its source is spelled in both. It points into the other index only if its own has no such entry.
- A variant gets a "see" entry only if its name is a main entry in this book, and the two don't sort the same. `lists_variants` turns these off, apart from those that the author asks for.
- A reference between two spellings of one name isn't a circle. It's printed as a "see" from the variant, at the first level where the source is spelled as neither the target nor the heading is, and adds nothing if there's no such level. Its deeper levels are kept only if the name has no pages there.

Sorting:
- Case, invisible characters and most punctuation are ignored. A hyphen or a slash counts as a space, and a comma comes before a space.
- A qualifier in brackets sorts as one more word, so "Cairo (governorate)" comes after "Cairo Geniza".
- A decimal sorts as two whole numbers, so "7.7 mm" comes before "7.62 mm".
- Numbers come before letters and sort by value, in either script's digits. Latin letters come before Arabic ones, in both indexes.
- The whole word IX, in any case, sorts as VIIII would, and XIX, XXIX and XXXIX likewise, except as the first word that a heading sorts by. That's the first after any leading words and article, in a subheading too. Spaces and any punctuation that isn't ignored end a word, and so does an ignored space, hyphen, comma or slash.
- A comma of either script, or the Arabic thousands separator (U+066C), is ignored if it has a digit just before it and exactly three digits just after it.
- An article is ignored on every word of a heading, so "Ibn al-Haytham" sorts as "Ibn Haytham". An alif with a hamza or a madda doesn't begin "ال".
- An A with a macron, in either case and either Unicode form, doesn't begin "al-", so "Āl-i Aḥmad" is under A. A house that wants it ignored lists "āl-" as an article. In its other words, an ignored macron makes no difference.
- A macron stops only "al-". A house that adds the article "al " (with a space) files "Āl Saʿūd" under S, unless it lists that name as an exception.
- An article is ignored before a quotation mark or a bracket, as in "الـ«يونسكو»". One that stands apart counts: before a space, a comma, a dash or a slash, or at the end, as in "ال التعريف", "الـ «يونسكو»" and "Farabi, al-".
- The word after an article is never a leading word, so a house that ignores "ابن" still files "الابن الضال" under ا.
- Punctuation in a house's article or leading word has to be in the heading too, even if the house ignores it, and so does a mark such as ʼ that ends an article. So "l'" leaves "Luxor" under L, and "al-" leaves "Aleppo" under A.
- In a house's article or leading word, any of the four apostrophes (U+0027, U+2018, U+2019, U+0060) matches any of the four in a heading, and also ʼ (U+02BC) and ʾ (U+02BE). Nothing else is matched more loosely, so a house lists both "أبو" and "ابو".
- That holds for the article or leading word in an exception too, so the exception "L'Aquila" keeps "L’Aquila" under L.
- A leading word isn't ignored where one of the house's exceptions begins with it and matches the heading from there, in whole words. No later word is ignored as a leading word either, though articles still are. An exception that's just a leading word keeps it everywhere.
- A character that's both ignored and in `sorts_as` is ignored. In `sorts_as`, "-" stands for every dash and " " for every space.
- Leading words are found after marks are ignored, so a house that ignores "." files "A. J. Arberry" under J.
- An ignored space, hyphen, comma or slash has no place in the order, but an article after it is still found.
- An ignored hyphen, dash or slash between two digits still ends the first number, even with other ignored characters beside it. No other ignored character does, so a house that ignores spaces sorts "10 000" as 10000.
- An article only begins a word, so "'l-" matches in "Abu 'l-Fida", and not in "Abu'l-Fida".
- The standard rules ignore the Qur'an's own marks as well as the usual vowels.
- The standard rules don't ignore "Ibn", "Abu" or their Arabic forms, or assimilated articles such as "ash-". A house can add them.
- Headings that sort the same are ordered by their code points.
