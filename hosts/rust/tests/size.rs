use stet_fihris::{build_indexes, stet, Book, HouseRules, Problem, Variants};
use typesetter::{mark, refer, strings, ENGLISH};

/// About the size of a biographical dictionary in fifty volumes.
#[test]
fn twenty_thousand_names_with_300_000_marks() {
    const NAMES: u32 = 20_000;
    let mut book = Book::with_defaults(vec![]);
    for n in (0..NAMES).map(|n| n * 7919 % NAMES) {
        let english = format!("al-Rāzī {n}");
        let latin = format!("Rhazes {n}");
        let arabic = format!("الرَّازي {n}");
        for page in 1..=5 {
            book.marks.push(mark(&[&latin], n % 50, 2 * page));
            book.marks.push(mark(&[&arabic], n % 50, 2 * page + 1));
            book.marks.push(mark(&[&english, "works"], n % 50, 11 + page));
        }
        book.variants.push(Variants { spellings: strings(&[&english, &latin, &arabic]) });
        book.cross_references.push(refer(&[&arabic], &[&format!("Rhazes {}", (n + 1) % NAMES)]));
    }

    let indexes = build_indexes(&book, &HouseRules::standard().unwrap()).unwrap();
    assert_eq!(indexes.problems, []);
    assert_eq!(indexes.english.len(), 2 * NAMES as usize);
    assert_eq!(indexes.arabic.len(), NAMES as usize);
    for (n, entry) in indexes.arabic.iter().enumerate() {
        assert_eq!(entry.heading, format!("الرَّازي {n}"));
        let runs: Vec<_> = entry.pages.iter().map(|run| (run.first, run.last)).collect();
        assert_eq!(runs, [(2, 16)]);
        assert_eq!(entry.references.len(), 2);
    }
}

/// Comparing each marked spelling with each declared one would take minutes.
#[test]
fn twenty_thousand_names_that_are_all_mistyped() {
    const NAMES: usize = 20_000;
    let mut book = Book::with_defaults(vec![]);
    for n in 0..NAMES {
        let (english, arabic) = (format!("ʿAbd al-Raḥmān {n}"), format!("أحمد {n}"));
        book.variants.push(Variants { spellings: strings(&[&english, &arabic, "Muhammad"]) });
        book.marks.push(mark(&[&format!("احمد {n}")], 1, 1));
        book.marks.push(mark(&[&format!("Abdalrahman {n}"), "muhammad"], 1, 2));
        book.marks.push(mark(&[&format!("Abd Alrahman {n}"), "Muhammad"], 1, 3));
    }

    let problems = build_indexes(&book, &HouseRules::standard().unwrap()).unwrap().problems;
    let count = |is_kind: fn(&Problem) -> bool| problems.iter().filter(|p| is_kind(p)).count();
    assert_eq!(count(|p| matches!(p, Problem::AmbiguousSpelling(_))), 1);
    assert_eq!(count(|p| matches!(p, Problem::SpacedDifferently(two) if two.len() == 2)), NAMES);
    assert_eq!(
        count(|p| matches!(p, Problem::NearMiss { declared, .. } if declared.len() == 1)),
        3 * NAMES + 1
    );
    assert_eq!(problems.len(), 4 * NAMES + 2);
}

/// The crate's bindings set this limit, so a new version of Stet could move it. README.md gives it.
const MAX_LEVELS: usize = 128;

/// One book marks a term of that many levels, and the other refers on from it.
fn deep_books(levels: usize) -> [Book; 2] {
    let term = vec!["gates"; levels];
    let mut referring = Book::with_defaults(vec![mark(&["Cairo"], 1, 1)]);
    referring.cross_references.push(refer(&term, &["Cairo"]));
    [Book::with_defaults(vec![mark(&term, 1, 1)]), referring]
}

#[test]
fn a_term_may_have_128_levels() {
    for (book, ending) in deep_books(MAX_LEVELS).iter().zip([", 1:1", ". See Cairo"]) {
        let indexes = build_indexes(book, &HouseRules::standard().unwrap()).unwrap();
        let deepest = format!("{}gates{ending}", "  ".repeat(MAX_LEVELS - 1));
        assert_eq!(ENGLISH.lines(&indexes.english).last(), Some(&deepest));
    }
}

#[test]
fn one_more_level_is_an_error() {
    for book in deep_books(MAX_LEVELS + 1) {
        let error = build_indexes(&book, &HouseRules::standard().unwrap()).unwrap_err();
        assert_eq!(error.kind, stet::ErrorKind::AnswerLost);
    }
}
