# Notes

## Open questions
- Should a page that's marked in one script be listed in the other script's index? It is, if the name is declared in both, so that a reader of either index finds every mention.
- Do two declarations that share a spelling name one person? They're taken not to, since a grandfather and a grandson may both be "Ibn Rushd". The shared spelling merges with neither, and is reported.
- Who chooses between "see" and "see also"? The library does: "see also" from an entry that has pages, and "see" from one that has none.

## Rules that always hold
1. **No page is lost.** Every marked page appears under its heading.
2. **No page is invented.** A range never includes a page that wasn't marked for that heading.
3. **Spellings are kept.** Ignoring an article or a vowel mark for sorting never changes the printed spelling.
4. **Only declared variants merge.** Two names share an entry only if one declaration lists them both.
5. **No reference dangles.** Every printed cross-reference leads to a real entry.
