# Notes

## Open questions
None.

## Rules that always hold
1. **No page is lost.** Every page of every mark is listed as its kind, with its note number, except that main stands in for ordinary. It's under the mark's heading, or under the entry where its term is cut short or stops early.
2. **No page is invented.** A range never includes a page, or a note number, that wasn't marked as that kind for a term that goes under that entry.
3. **Runs are joined.** An entry's ranges are in order, and those of each kind are as long as the rules for joining allow.
4. **Spellings are kept.** Ignoring an article or a vowel mark for sorting never changes the printed spelling.
5. **Only declared variants merge, and they do.** Two spellings share an entry just if one declaration lists them both, neither is blank, and no other name shares either.
6. **No reference dangles.** Every printed cross-reference leads to an entry that has pages, of its own or in its subentries.
7. **No reference crosses over needlessly.** Only a counterpart sends the reader to the other index for an entry that has pages in their own.
8. **No heading is blank,** in an entry or in the target of a reference.
9. **No entry is too deep** for the house's limit on levels, in either index.
10. **Entries are in order.** Every level follows the house's rules, and has no heading twice.
11. **An apostrophe sorts as an ayn.** Under the standard rules, typing ʿ or ʾ as an apostrophe (U+0027, U+2018, U+2019 or U+0060) never changes what a heading sorts as.
12. **No slip goes unreported.** Every marked spelling that's undeclared, and sorts the same as a declared one, is named in a problem. A report never merges, moves or respells an entry.
13. **A large book takes seconds.** That holds for 20,000 names with all their reports and 300,000 marks of mixed kinds. It holds with a few references each, however few are marked, unless the printed references run to millions. Time and memory don't grow with a passage's length.

## Other rules
Headings:
- Spellings match byte for byte, so a difference of case, spacing or Unicode form makes a separate entry.
- A term's own index is that of its main heading's first letter, or of its first digit if it has no letters. Whatever isn't Arabic goes in the English index.
- In a term's own index, a subheading is printed in the index's script if it has a declared spelling there, and otherwise in its own.
- A spelling that two names share merges with neither. It can't be either name's heading, so the next in that script is. An exact repeat of a declaration is ignored, but the same spellings in another order are a second name.
- A spelling or a level is blank if it has only spaces and invisible characters, or nothing. Control characters count as invisible.
- A blank spelling is left out of its declaration, so it's never shared, and doesn't stop a repeat from being exact. Each declaration that has any is reported once, by its position.
- A mark's blank levels are left out, and don't count toward a limit on levels. A mark with nothing else has no heading, so its page isn't printed. Both are reported.

Pages:
- A broken passage counts as two marks of its kind, on just its two ends. It's reported once, by its position. If its term is blank too, that's a problem of its own.
- Only marks of one kind join, and notes also need the same number, or both to have none. Such marks always join if they share a page.
- After that, notes with consecutive numbers that each lie on just the same one page become one range of notes, whatever the house's rules.
- A main discussion may split an ordinary range. Nothing else hides a page, and an entry and its subentries don't affect each other's pages.
- Ranges that begin on one page are in the order ordinary, main, figure, table, unnumbered note, and then numbered notes by their first number.
- A mark keeps its kind when variants merge, and in the other index. These rules apply to all the marks that reach an entry, including those whose terms are cut short or stop early there.
- The small caller doesn't double ح for a range of notes, as in "٤٥ح٣–٥".

Near misses:
- Two headings differ only in spacing if they'd sort the same with spaces and hyphens ignored, with no article or leading word ignored, and with Roman numerals taken as plain letters. That reports "10 000" beside "10000", and "1-2" beside "12". A slash counts as a space here too, unless it's between digits. A comma doesn't.
- Each group of such entries under one parent, or among one index's main entries, is one problem. There's none if they're all spellings of one declared name, or if they all sort the same, which is reported already.
- Entries are compared only if they're printed. A marked spelling is compared with the declared ones at any level, even one that a limit cuts off, and whether or not those are printed. A spelling that's only in a cross-reference isn't marked.
- Each undeclared spelling that's like a declared one is one problem, however often it's marked, which names the declared spellings that it resembles, in the order that they were declared. It leaves out any that a problem about entries names beside it, anywhere in the book, and isn't listed if none is left.
- A spelling that two names share counts as declared. It belongs to neither, so its entry is reported if it's like either's.

Cross-references:
- An entry that has pages of any kind, of its own or in its subentries, says "see also", and may have a counterpart. One that has none says "see". Under a limit, that goes by the entry where the source is cut short.
- A reference to an entry that has no pages, and only refers on, is printed as a reference to where that leads. So two marked names that each refer both ways to an unmarked one say "see also" each other.
- A reference is printed in both indexes if its whole source is spelled in both, whatever a limit leaves of that.
- A variant gets a "see" entry only if its name is a main entry in this book, and the two don't sort the same. `lists_variants` turns these off, apart from those that the author asks for.
- A reference between two spellings of one name isn't a circle. It's printed as a "see" from the variant, at the first level where the source is spelled as neither the target nor the heading is, and adds nothing if there's no such level. Its deeper levels are kept only if the name has no pages there.

Sorting:
- Case, invisible characters and most punctuation are ignored. A hyphen or a slash counts as a space, and a comma comes before a space. A qualifier in brackets is one more word, so "Cairo (governorate)" comes after "Cairo Geniza".
- Numbers come before letters and sort by value, in either script's digits. Latin letters come before Arabic ones, in both indexes.
- A decimal sorts as two whole numbers, so "7.7 mm" comes before "7.62 mm". A comma of either script, or the Arabic thousands separator (U+066C), is ignored if it has a digit just before it and exactly three digits just after it.
- For a Roman numeral, the first word is the first after any leading words and article. Spaces and any punctuation that isn't ignored end a word, and so does an ignored space, hyphen, comma or slash.
- An ignored hyphen, dash or slash between two digits still ends the first number, even with other ignored characters beside it. No other ignored character does, so a house that ignores spaces sorts "10 000" as 10000.
- A character that's both ignored and in `sorts_as` is ignored. In `sorts_as`, "-" stands for every dash and " " for every space.
- The standard rules ignore the Qur'an's own marks as well as the usual vowels. They don't ignore "Ibn", "Abu" or their Arabic forms, or assimilated articles such as "ash-".

Articles, leading words and exceptions:
- An article is ignored at the start of every word, so "Ibn al-Haytham" sorts as "Ibn Haytham", and "'l-" matches in "Abu 'l-Fida" but not in "Abu'l-Fida". It's still found after an ignored space, hyphen, comma or slash.
- An article is ignored before a quotation mark or a bracket, as in "الـ«يونسكو»". One that stands apart counts: before a space, a comma, a dash or a slash, or at the end, as in "ال التعريف", "الـ «يونسكو»" and "Farabi, al-".
- An alif with a hamza or a madda doesn't begin "ال". An A with a macron, in either case and either Unicode form, doesn't begin "al-", unless the house lists "āl-". An ignored macron stops nothing else, so a house that adds the article "al " (with a space) files "Āl Saʿūd" under S.
- Leading words are found after marks are ignored, so a house that ignores "." files "A. J. Arberry" under J. The word after an article is never one, so a house that ignores "ابن" still files "الابن الضال" under ا.
- Punctuation in a house's article or leading word has to be in the heading too, even if the house ignores it, and so does a mark such as ʼ that ends an article. So "l'" leaves "Luxor" under L, and "al-" leaves "Aleppo" under A.
- In a house's article or leading word, any of the four apostrophes of rule 11 matches any of the four in a heading, and also ʼ (U+02BC) and ʾ (U+02BE). That holds in an exception too, so "L'Aquila" keeps "L’Aquila" under L. Nothing else is matched more loosely, so a house lists both "أبو" and "ابو".
- An exception keeps a leading word where it begins with that word and matches the heading from there. No later word is then ignored as a leading word, though articles still are. An exception that's just a leading word keeps it everywhere.
