//! Books that have a whole work's references, but few of its marks.

mod common;

use common::{build_within, limited_to, standard};
use stet_fihris::{Book, Fault, Problem, Variants};
use typesetter::{mark, refer, strings, ENGLISH};

fn scholar(n: usize) -> String {
    format!("Scholar {n}")
}

fn pupils_and_teachers() -> Book {
    let mut book = Book::with_defaults(vec![]);
    for n in 2..=10_000 {
        book.cross_references.push(refer(&[&scholar(n)], &[&scholar(n / 2)]));
        book.cross_references.push(refer(&[&scholar(n / 2)], &[&scholar(n)]));
    }
    book
}

#[test]
fn ten_of_ten_thousand_names_are_marked() {
    let marked = 9_991..=10_000;
    let mut book = pupils_and_teachers();
    book.marks.extend(marked.clone().map(|n| mark(&[&scholar(n)], 1, 1)));

    let indexes = build_within(10, book, standard());
    assert_eq!(indexes.problems, []);
    assert_eq!((indexes.english.len(), indexes.arabic.len()), (10_000, 0));
    for (n, line) in (1..).zip(ENGLISH.lines(&indexes.english)) {
        let others: Vec<_> = marked.clone().filter(|&other| other != n).map(scholar).collect();
        let says = if marked.contains(&n) { ", 1:1. See also" } else { ". See" };
        assert_eq!(line, format!("{}{says} {}", scholar(n), others.join("; ")));
    }
}

#[test]
fn none_of_ten_thousand_names_is_marked() {
    let indexes = build_within(10, pupils_and_teachers(), standard());
    assert!(indexes.english.is_empty() && indexes.arabic.is_empty());
    assert_eq!(indexes.problems.len(), 19_998);
    for problem in indexes.problems {
        assert!(matches!(problem, Problem::BrokenReference { fault: Fault::Circular, .. }));
    }
}

const NAMES: usize = 20_000;

/// Each gives the names that name `n` refers to, so that all of them lead to the last.
const SHAPES: [fn(usize) -> Vec<usize>; 5] = [
    |n| (n + 1..NAMES).take(1).collect(),
    |n| (n + 1..NAMES).take(3).collect(),
    |n| vec![(n + 1) % NAMES, (n + NAMES - 1) % NAMES],
    |n| vec![(n + 1) % NAMES, (n * 7919 + 1) % NAMES, (n * n + 2) % NAMES],
    |n| if n == 0 { (1..NAMES).collect() } else { vec![0] },
];

/// The shapes are a chain, a braid, a ring, a tangle and a star.
#[test]
fn any_shape_of_references_takes_seconds() {
    for (shape, is_marked) in SHAPES.iter().flat_map(|shape| [(shape, true), (shape, false)]) {
        let last = scholar(NAMES - 1);
        let mut book = Book::with_defaults(vec![]);
        book.marks.extend(is_marked.then(|| mark(&[&last], 1, 1)));
        for n in 0..NAMES {
            let (name, variant) = (scholar(n), format!("Shaykh {n}"));
            book.variants.push(Variants { spellings: strings(&[&name, &variant]) });
            book.cross_references.push(refer(&[&variant], &[&name]));
            for other in shape(n) {
                book.cross_references.push(refer(&[&name], &[&scholar(other)]));
            }
        }

        let reference_count = book.cross_references.len();
        let indexes = build_within(20, book, standard());
        if is_marked {
            let lines = ENGLISH.lines(&indexes.english);
            let ending = format!(". See {last}");
            assert_eq!(lines.iter().filter(|line| line.ends_with(&ending)).count(), 2 * NAMES - 1);
        } else {
            assert_eq!((indexes.english.len(), indexes.problems.len()), (0, reference_count));
        }
    }
}

/// Each unmarked name leads to up to 10,000 marked ones, but a limit leaves few of those references.
#[test]
fn references_that_a_limit_cuts_away_take_seconds() {
    const HALF: usize = NAMES / 2;
    for (cuts_sources, cuts_targets) in [(true, true), (true, false), (false, true)] {
        let mut book = Book::with_defaults(vec![]);
        for n in 0..HALF {
            let (name, next, work) = (scholar(n), scholar((n + 1) % HALF), format!("Work {n}"));
            let (source, onward) = (["Scholars", &name], ["Scholars", &next]);
            let from = usize::from(!cuts_sources);
            let target = &["Works", &work][usize::from(!cuts_targets)..];
            book.marks.push(mark(target, 1, 1));
            book.cross_references.push(refer(&source[from..], &onward[from..]));
            book.cross_references.push(refer(&source[from..], target));
        }

        let indexes = build_within(30, book, limited_to(1));
        let printed: usize = indexes.english.iter().map(|entry| entry.references.len()).sum();
        assert_eq!(indexes.problems, []);
        assert_eq!(printed, if cuts_sources && cuts_targets { 1 } else { HALF });
    }
}

#[test]
fn nearly_a_million_printed_references_take_seconds() {
    let name = |n: usize| format!("Abū ʿAbd Allāh Muḥammad al-Rāzī {}", n % NAMES);
    let mut book = Book::with_defaults((0..49).map(|n| mark(&[&name(n)], 1, 1)).collect());
    for n in 0..NAMES {
        book.cross_references.push(refer(&[&name(n)], &["Rayy"]));
        book.cross_references.push(refer(&["Rayy"], &[&name(n)]));
    }

    let indexes = build_within(30, book, standard());
    let printed: usize = indexes.english.iter().map(|entry| entry.references.len()).sum();
    assert_eq!(printed, 49 * NAMES);
}
