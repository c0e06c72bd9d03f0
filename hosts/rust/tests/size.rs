mod common;

use common::{build, build_with, error_of, limited_to};
use stet_fihris::{stet, Book, Kind, Problem, Variants};
use typesetter::{mark, passage, refer, strings, ENGLISH};

/// About the size of a biographical dictionary in fifty volumes.
#[test]
fn twenty_thousand_names_with_300_000_marks() {
    const NAMES: u32 = 20_000;
    let mut book = Book::with_defaults(vec![]);
    for n in (0..NAMES).map(|n| n * 7919 % NAMES) {
        let english = format!("al-Rāzī {n}");
        let latin = format!("Rhazes {n}");
        let arabic = format!("الرَّازي {n}");
        for page in 1..=5 {
            book.marks.push(mark(&[&latin], n % 50, 2 * page));
            book.marks.push(mark(&[&arabic], n % 50, 2 * page + 1));
            book.marks.push(mark(&[&english, "works"], n % 50, 11 + page));
        }
        book.variants.push(Variants { spellings: strings(&[&english, &latin, &arabic]) });
        book.cross_references.push(refer(&[&arabic], &[&format!("Rhazes {}", (n + 1) % NAMES)]));
    }

    let indexes = build(&book);
    assert_eq!(indexes.problems, []);
    assert_eq!(indexes.english.len(), 2 * NAMES as usize);
    assert_eq!(indexes.arabic.len(), NAMES as usize);
    for (n, entry) in indexes.arabic.iter().enumerate() {
        assert_eq!(entry.heading, format!("الرَّازي {n}"));
        let runs: Vec<_> = entry.pages.iter().map(|run| (run.first, run.last)).collect();
        assert_eq!(runs, [(2, 16)]);
        assert_eq!(entry.references.len(), 2);
    }
}

/// Taking these passages a page at a time would never end.
#[test]
fn twenty_thousand_names_with_300_000_marks_of_mixed_kinds() {
    const NAMES: u32 = 20_000;
    let marked = [
        (Kind::Ordinary, 0, 3_000_000_000),
        (Kind::Ordinary, 2_000_000_000, u32::MAX),
        (Kind::Ordinary, 7, 7),
        (Kind::Main, 10, 1_000_000_000),
        (Kind::Main, 1_000_000_001, 1_000_000_001),
        (Kind::Figure, 5, 5),
        (Kind::Figure, 6, 6),
        (Kind::Table, 0, u32::MAX),
        (Kind::Note(None), 5, 5),
        (Kind::Note(Some(1)), 5, 5),
        (Kind::Note(Some(2)), 5, 5),
        (Kind::Note(Some(3)), 5, 5),
        (Kind::Note(Some(4)), 5, 4_000_000_000),
        (Kind::Note(Some(4)), 6, 6),
        (Kind::Note(Some(1)), 6, 6),
    ];
    let mut book = Book::with_defaults(vec![]);
    for n in (0..NAMES).map(|n| n * 7919 % NAMES) {
        let spellings = vec![format!("al-Rāzī {n}"), format!("Rhazes {n}"), format!("الرَّازي {n}")];
        for ((kind, first, last), spelling) in marked.iter().cloned().zip(spellings.iter().cycle())
        {
            book.marks.push(passage(&[spelling], kind, 1, first, last));
        }
        book.variants.push(Variants { spellings });
    }

    let indexes = build(&book);
    assert_eq!(indexes.problems, []);
    assert_eq!(indexes.arabic.len(), NAMES as usize);
    for (n, line) in ENGLISH.lines(&indexes.english)[..NAMES as usize].iter().enumerate() {
        let ranges = "1:0–9, 1:0–4294967295t, 1:5–6f, 1:5n, 1:5nn1–3, 1:5–4000000000n4, 1:6n1, \
                      1:*10–1000000001*, 1:1000000002–4294967295";
        assert_eq!(*line, format!("al-Rāzī {n} (الرَّازي {n}), {ranges}"));
        assert_eq!(indexes.arabic[n].pages, indexes.english[n].pages);
    }
}

/// Comparing each ordinary range with each main one, or each note with each other, would be slow.
#[test]
fn one_entry_with_300_000_marks() {
    const EACH: u32 = 100_000;
    let mut book = Book::with_defaults(vec![]);
    for n in (0..EACH).map(|n| n * 7919 % EACH) {
        book.marks.push(passage(&["Cairo"], Kind::Ordinary, 1, 4 * n, 4 * n + 2));
        book.marks.push(passage(&["Cairo"], Kind::Main, 1, 4 * n + 1, 4 * n + 1));
        book.marks.push(passage(&["Cairo"], Kind::Note(Some(n)), 0, 1, 1));
    }

    let indexes = build(&book);
    assert_eq!(indexes.english[0].pages.len(), 3 * EACH as usize + 1);
    assert!(ENGLISH.lines(&indexes.english)[0]
        .starts_with("Cairo, 0:1nn0–99999, 1:0, 1:*1*, 1:2, 1:4, 1:*5*, 1:6, "));
}

/// All the pages and references move up to one entry, where comparing each with each would be slow.
#[test]
fn twenty_thousand_names_with_300_000_marks_are_cut_short() {
    const NAMES: u32 = 20_000;
    let mut book = Book::with_defaults(vec![mark(&["Baghdad", "schools", "Nizamiyya"], 1, 1)]);
    for n in (0..NAMES).map(|n| n * 7919 % NAMES) {
        let (name, next) = (format!("al-Rāzī {n}"), format!("al-Rāzī {}", (n + 1) % NAMES));
        let term = ["Rayy", "scholars", &name, "works"];
        book.marks.extend((0..15).map(|page| mark(&term, 1, 15 * n + page)));
        let arabic = format!("الرَّازي {n}");
        book.variants.push(Variants { spellings: strings(&[&name, &arabic]) });
        book.cross_references.push(refer(&term, &["Baghdad", "schools", "Nizamiyya"]));
        book.cross_references.push(refer(&term, &["Rayy", "scholars", &next]));
    }

    let indexes = build_with(&book, &limited_to(2));
    assert_eq!(indexes.problems, []);
    assert_eq!(
        ENGLISH.lines(&indexes.english),
        ["Baghdad", "  schools, 1:1", "Rayy", "  scholars, 1:0–299999. See also Baghdad: schools"]
    );
}

/// Comparing each marked spelling with each declared one would take minutes.
#[test]
fn twenty_thousand_names_that_are_all_mistyped() {
    const NAMES: usize = 20_000;
    let mut book = Book::with_defaults(vec![]);
    for n in 0..NAMES {
        let (english, arabic) = (format!("ʿAbd al-Raḥmān {n}"), format!("أحمد {n}"));
        book.variants.push(Variants { spellings: strings(&[&english, &arabic, "Muhammad"]) });
        book.marks.push(mark(&[&format!("احمد {n}")], 1, 1));
        book.marks.push(mark(&[&format!("Abdalrahman {n}"), "muhammad"], 1, 2));
        book.marks.push(mark(&[&format!("Abd Alrahman {n}"), "Muhammad"], 1, 3));
    }

    let problems = build(&book).problems;
    let count = |is_kind: fn(&Problem) -> bool| problems.iter().filter(|p| is_kind(p)).count();
    assert_eq!(count(|p| matches!(p, Problem::AmbiguousSpelling(_))), 1);
    assert_eq!(count(|p| matches!(p, Problem::SpacedDifferently(two) if two.len() == 2)), NAMES);
    assert_eq!(
        count(|p| matches!(p, Problem::NearMiss { declared, .. } if declared.len() == 1)),
        3 * NAMES + 1
    );
    assert_eq!(problems.len(), 4 * NAMES + 2);
}

/// The crate's bindings set this limit, so a new version of Stet could move it. README.md gives it.
const MAX_LEVELS: usize = 128;

/// One book marks a term of that many levels, and the other refers on from it.
fn deep_books(levels: usize) -> [Book; 2] {
    let term = vec!["gates"; levels];
    let mut referring = Book::with_defaults(vec![mark(&["Cairo"], 1, 1)]);
    referring.cross_references.push(refer(&term, &["Cairo"]));
    [Book::with_defaults(vec![mark(&term, 1, 1)]), referring]
}

#[test]
fn a_term_may_have_128_levels() {
    for (book, ending) in deep_books(MAX_LEVELS).iter().zip([", 1:1", ". See Cairo"]) {
        let indexes = build(book);
        let deepest = format!("{}gates{ending}", "  ".repeat(MAX_LEVELS - 1));
        assert_eq!(ENGLISH.lines(&indexes.english).last(), Some(&deepest));
    }
}

#[test]
fn one_more_level_is_an_error() {
    for book in deep_books(MAX_LEVELS + 1) {
        assert_eq!(error_of(&book).kind, stet::ErrorKind::AnswerLost);
    }
}

#[test]
fn a_deeper_term_is_no_error_if_the_house_cuts_it_short() {
    for (too_deep, cut) in deep_books(MAX_LEVELS + 1).iter().zip(deep_books(MAX_LEVELS)) {
        assert_eq!(build_with(too_deep, &limited_to(MAX_LEVELS as u32)), build(&cut));
    }
}
