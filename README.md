# Fihris

Fihris builds a scholarly book's Arabic and English indexes, for a typesetting program in Rust. In
such a book, one scholar's name may appear in Arabic and in several English spellings.

You pass in the marked terms with their pages, the declared variants of names, any cross-references
and the house's rules. Fihris merges the variants, sorts the headings, joins pages into ranges and
checks the references. You get back a nested index for each script and a list of problems, and you
lay out the pages.

## Building a book's indexes

Build the crate with this command:

    stet build --lib rust fihris.stet -o dist/rust

Then add `stet_fihris = { path = "dist/rust" }` to your program's dependencies, with the path from
your own Cargo.toml. This whole program indexes a small book:

```rust
use stet_fihris::{build_indexes, stet, Book, CrossReference, Entry, HouseRules, Mark, Page, Variants};

fn main() -> Result<(), stet::CallError> {
    let texts = |texts: &[&str]| texts.iter().map(|text| text.to_string()).collect::<Vec<_>>();
    let mark = |term, number| Mark::with_defaults(texts(term), Page { section: 1, number });
    let refer = |source, target| CrossReference { source: texts(source), target: texts(target) };
    let book = Book {
        marks: vec![
            mark(&["Avicenna"], 12),
            mark(&["ابن سينا"], 13),
            mark(&["Avicenna", "logic"], 20),
            mark(&["al-Fārābī"], 40),
            mark(&["الجاحظ"], 7),
        ],
        // The first spelling in each script is the name's heading there.
        variants: vec![Variants { spellings: texts(&["Ibn Sīnā", "Avicenna", "ابن سينا"]) }],
        cross_references: vec![
            refer(&["al-Fārābī"], &["Avicenna"]),
            refer(&["Averroes"], &["Ibn Rushd"]),
        ],
    };

    let indexes = build_indexes(&book, &HouseRules::standard()?)?;
    println!("English");
    print(&indexes.english, "  ");
    println!("Arabic");
    print(&indexes.arabic, "  ");

    // An editor should see these before the book is printed.
    for problem in &indexes.problems {
        println!("Problem: {problem}");
    }
    Ok(())
}

fn print(entries: &[Entry], indent: &str) {
    for entry in entries {
        print!("{indent}{}", entry.heading);
        for range in &entry.pages {
            print!(", {}", range.first);
            if range.last > range.first {
                print!("–{}", range.last);
            }
        }
        for reference in &entry.references {
            print!(" [{:?}: {}]", reference.kind, reference.target.path.join(": "));
        }
        println!();
        print(&entry.subentries, &format!("{indent}  "));
    }
}
```

It prints this:

```text
English
  Avicenna [See: Ibn Sīnā]
  al-Fārābī, 40 [SeeAlso: Ibn Sīnā]
  Ibn Sīnā, 12–13 [Counterpart: ابن سينا]
    logic, 20
Arabic
  ابن سينا, 12–13, 20 [Counterpart: Ibn Sīnā]
  الجاحظ, 7
Problem: the reference from "Averroes" to "Ibn Rushd" leads to no entry that has pages
```

The small caller in [hosts/rust](hosts/rust) has a fuller layout, with volumes, kinds of pages and
Arabic digits. Run it with `cargo run --manifest-path hosts/rust/Cargo.toml`.

### What goes in and what comes out

- A **term** is a main heading followed by any subheadings.
- A **page** has a section, such as the front matter or a volume, and a number. No range crosses
  sections.
- A **mark** has a term, a page, a kind and, for a passage, a last page.
- The **house rules** give the articles, leading words and marks to ignore, the letters that sort
  alike, word-by-word or letter-by-letter order, whether neighbouring pages join, and any limit on
  levels. Start from `HouseRules::standard()`. [src/rules.stet](src/rules.stet) describes each one.
- An **entry** has a heading, page ranges, references and subentries. A reference is a "see", a "see
  also" or the same name's counterpart in the other index, and says which index its target is in.
- A **problem** is something for an editor to look at, and never stops the indexes from being built.

A term's own index is the one for the script that its main heading was marked in. If that heading
has a declared spelling in the other script, all the term's pages are in the other index too. There
the term **stops early**, before its first subheading that has no spelling in that script. That's why
page 20 above is under "logic" in English, but under ابن سينا itself in Arabic.

These are the problems that are reported:

- A mark has a blank heading, or is a passage that runs backward or leaves its section.
- A declaration has a blank spelling, or a spelling is declared for two names.
- A cross-reference has a blank heading, leads nowhere or goes in a circle.
- Entries sort the same or differ only in spacing, but weren't declared as variants.
- A marked spelling is undeclared, but is like a declared one in either of those ways. If you mean a
  different name, declare it on its own.

### Kinds and passages

```rust
let page = |number| Page { section: 1, number };
let cairo = |number| Mark::with_defaults(vec!["Cairo".into()], page(number));
let marks = vec![
    cairo(7),                                                          // 7
    Mark { last_page: Some(page(12)), ..cairo(10) },                   // 10–12
    Mark { kind: Kind::Main, last_page: Some(page(15)), ..cairo(14) }, // *14–15*
    Mark { kind: Kind::Note(None), ..cairo(45) },                      // 45n, shown by an asterisk
    Mark { kind: Kind::Note(Some(3)), ..cairo(45) },                   // 45n3
    Mark { kind: Kind::Figure, ..cairo(88) },                          // 88f
    Mark { kind: Kind::Table, ..cairo(90) },                           // 90t
];
```

A mark of any kind may be a passage, which marks every page from its first to its last. A note that
runs over has to be one, since notes on neighbouring pages never join. Other marks of one kind do, so
that two pages already make a range, unless you set `rules.joins_neighbours` to false. A page that's
both main and ordinary under one entry is listed only as main.

Each range's `kind` is a `RangeKind`: `Ordinary`, `Main`, `Figure`, `Table`, `UnnumberedNote` or
`Notes { first, last }`, as in 45nn3–5. Print it if you mark other kinds, since ranges of different
kinds may overlap. The small caller prints a range's section first, as in `1:*14–15*`. In Arabic it
uses ح for notes, ش for a figure and ج for a table.

### A limit on levels

```rust
let mut rules = HouseRules::standard()?;
rules.max_levels = Some(2); // Main headings and one level of subheadings.
```

The default is `None`, for no limit, and 0 counts as 1. A deeper term is **cut short** in each index,
so with this limit "Cairo: gates" on 10 and "Cairo: gates: Bab Zuwayla" on 11 give "gates, 10–11"
under Cairo. Pages keep their kinds, and join by the usual rules.

Cross-references are resolved and reported on their whole terms, and then both their ends are cut
short. So one from "Bab Zuwayla" there stands under "gates", and one to it leads to "Cairo: gates".
It points into its own index if that has pages for the cut entry, even if the whole target was only
in the other. It's printed once, and left out if it would lead to its own entry. None of this is a
problem.

An entry can be at most 128 levels deep. If a mark, or the source of a printed cross-reference, has
more, and the house's limit doesn't cut it to that, the call returns an error (`AnswerLost`) and no
indexes.

### How long it takes

These times are rough, and depend on the machine and on how long the names are.

- A book of 20,000 names and 300,000 marks, of any kinds, takes about five seconds if each name has
  at most one subheading, and the house has few exceptions. A list of 20,000 names that are all
  mistyped takes no longer, and a passage costs the same however long it is.
- Time goes with the number of different headings. With a different subheading on each of those
  marks, it takes ten to fifteen seconds. With 500 exceptions, it takes about ten.
- A book of 20,000 names with a few references each takes seconds, however few are marked. An
  unmarked name refers to every marked one that it leads to, and a million printed references take
  about three seconds. A limit that merges 100 million into 10,000 can take ten seconds, and 700 MB.
- Time grows with the square of a term's whole depth, so 4,000 levels take about two seconds. It also
  grows with the number of pairs of a marked and a declared spelling that are alike, and four million
  take about a second.

## What's proved

These promises hold for any book and any house rules, if the call returns its indexes. They hold
whatever problems are reported.

**No page is lost, and none is invented.**

- Every page of every mark is listed in its term's own index, unless the whole term is blank. It's
  under its heading, or where the house's limit cuts that short. A broken passage marks just its two
  ends.
- Each page keeps its kind and note number, except that a page that's both ordinary and main under
  one entry is listed only as main.
- No range includes a page, or a note number, that wasn't marked as that kind for its heading, or for
  a term that's cut short or stops early there.

**Names keep their spellings, and merge only as declared.**

- Every heading above a page is spelled exactly as it was marked, or as a declared variant. Any
  other entry has a spelling that the book gives too, in a mark, a reference's source or a
  declaration. The sorting rules can't change a spelling.
- Two marked spellings share a heading only if one declaration lists both. Two that it does list
  get the same heading wherever they're printed in the same script, unless one is blank or another
  name shares it.
- If a marked spelling is undeclared, and sorts the same as a declared one or differs from it only
  in spacing, a problem names them both. Blank spellings don't count.

**Every printed cross-reference leads somewhere.**

- It leads to an entry in the index that it names, and that entry has pages of its own or in its
  subentries. It's never the entry that the reference stands under.
- Unless it's a counterpart, it leads to the other index only if its own has no pages for that
  entry, with each name given its heading there.

**The indexes are in order, and in the house's form.**

- At every level, no heading is printed twice, and the entries are in the order of what their
  headings sort as. Those that sort the same are in the order of their code points.
- The main heading above a page is in the script of its index. No entry is deeper than the house's
  limit, and no entry or target of a reference has a blank heading at any level.
- An entry's ranges are in order of section, first page, kind and first note number. No two of them
  list a page as the same kind, with the same note number.
- Neighbouring pages of one kind and note number share a range in just two cases: one passage of
  that kind has them both, or the house joins neighbours and they aren't notes.
- Consecutive notes that each lie on just the same one page are one range, and a range of several
  notes never has more than one page.

## What's only tested

The proofs take the answers of three jobs as given: which script a spelling is in, whether a heading
is blank, and what a heading sorts as, with its spacing and without. All three have examples, and
[tests/characters.tests](tests/characters.tests) tries the last two on whole ranges of characters.
Generated headings test that an article, a vowel mark or a thousands separator doesn't move one, that
an apostrophe sorts as ʿ does, and that two ways of spacing a name are always reported. They also
test the order of Roman numerals and of spans of years, and where an exception keeps a leading word.

[tests/rules.tests](tests/rules.tests) compares generated books with [a plain model](tests/model.tests).
They're made from over forty words in both scripts, with blank levels, marks of every kind and varied
house rules, with and without a limit on levels. These are tested in that way, and aren't proved:

- The right spelling of a name is its heading, a subheading is printed in the right script, and a
  term's pages reach the other index, at the right level.
- Each cross-reference is either reported or printed, in the right index, under the right heading,
  of the right kind, with the right target and in order. One from a name's heading to another of its
  spellings is neither, since the reader is already at its entry, and nor is one whose ends are cut
  short to the same entry.
- The counterparts and the variants' "see" entries are all there, and nothing else is.
- The right problems are listed, once each. That covers broken passages, and entries that sort the
  same or differ in spacing.
- Neither a blank spelling nor the order of the input changes the indexes, and nor does a limit that
  no term passes.

That the call ends without a panic is only tested too, and so is its speed. A position in a list or
a text, or a sum, that the compiler can't prove safe is checked as it's used. If a bug made one fail,
the call would return an error (`Aborted`).

[test/hosts.sh](test/hosts.sh) tests the program above, the small caller, large books, passages of
billions of pages, a long list of mistyped names, a large book that's cut short and the limit of 128
levels. It also times books of 20,000 names with few marks, whose references have several shapes.

To check it all, run `stet prove --thorough` and then `stet test --thorough --scripts`.

## Fine points of sorting

The standard rules ignore the articles "al-", "el-" and "ال", the leading words "the", "a" and "an",
and accents and vowel marks. A house can add its own, so `rules.leading_words.push("ابن".into())`
files ابن سينا under س.

- The standard rules ignore ʿ and ʾ even when they're typed as apostrophes, so "al-‘Umari" is under U.
- A house's "l'" also matches "l’Égypte", with a word processor's apostrophe.
- "1,001 Nights" sorts as 1001, so a list such as "100,101" needs a space after its comma.
- "1914–18" sorts as 1914 and then 18, even if the house ignores hyphens, dashes or slashes.

[NOTES.md](NOTES.md) has the rest of the rules.

### Names that need a house rule

- If a name begins like an article or a leading word, list it in `article_exceptions`. "An Lushan"
  then keeps "An Lushan" and "The An Lushan rebellion" under A, while "An Essay" is still under E.
- "Āl-i Aḥmad" is under A, since its macron shows that it has no article. "Al-i Ahmad", typed without
  the macron, needs an exception such as "Al-i".
- An exception matches whole words, and an ignored apostrophe doesn't end one. So to cover a
  possessive, list "El-Alamein's" beside "El-Alamein", and "An Lushan's" beside "An Lushan".
- A leading word is only ignored before a space, so a house that ignores "Abu" has "Abu-Lughod" under
  A. To file it under L, add "Abu-" to `articles`, which ignores it on any word.
- The standard rules don't know letters such as ꜣ, ꜥ and ʽ (U+02BD), so those come after Z. Add one to
  `ignored_marks` to pass over it, as with ʿ, or to `sorts_as` to file it with a letter, as in
  `rules.sorts_as.insert('ꜣ', "a".into())`.

### Rulers and dynasties

The whole word IX, in any case, sorts as VIIII would, and so do XIX, XXIX and XXXIX. That puts I to
XXXIX in order, as in "Ramses VIII", "Ramses IX", "Ramses X". They're still sorted as letters, so
the rule has limits:

- It doesn't apply to the first word that a heading sorts by. "IX Corps" is under I, and a subheading
  that's just "XIX" comes before "XVIII", so mark it as "Dynasty XIX".
- Larger numerals are out of order: XL comes between XIV and XV, and L before V.
- Arabic ordinals sort as words, so "رمسيس التاسع" comes before "رمسيس الثاني". Digits, as in
  "رمسيس ٩", sort by value.
- Letter by letter, an epithet runs on from the numeral, so "Ptolemy IX Soter" comes before
  "Ptolemy VIII Physcon". A comma after each numeral keeps them in order.
- A numeral with an ending, as in "XIXth" or "Ramses IX's tomb", isn't a whole word.
