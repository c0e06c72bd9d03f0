//! Books that have a whole work's references, but few of its marks.

use std::{sync::mpsc, thread, time::Duration};
use stet_fihris::{build_indexes, Book, Fault, HouseRules, Indexes, Problem};
use typesetter::{mark, refer, ENGLISH};

/// Fails as soon as the time is up, since a slow call may take hours.
fn build_within(seconds: u64, book: Book, max_levels: Option<u32>) -> Indexes {
    let rules = HouseRules { max_levels, ..HouseRules::standard().unwrap() };
    let (sender, receiver) = mpsc::channel();
    thread::spawn(move || sender.send(build_indexes(&book, &rules).unwrap()));
    receiver.recv_timeout(Duration::from_secs(seconds)).expect("no indexes in time")
}

fn scholar(n: usize) -> String {
    format!("Scholar {n}")
}

fn pupils_and_teachers() -> Book {
    let mut book = Book::with_defaults(vec![]);
    for n in 2..=10_000 {
        book.cross_references.push(refer(&[&scholar(n)], &[&scholar(n / 2)]));
        book.cross_references.push(refer(&[&scholar(n / 2)], &[&scholar(n)]));
    }
    book
}

#[test]
fn ten_of_ten_thousand_names_are_marked() {
    let marked = 9_991..=10_000;
    let mut book = pupils_and_teachers();
    book.marks.extend(marked.clone().map(|n| mark(&[&scholar(n)], 1, 1)));

    let indexes = build_within(10, book, None);
    assert_eq!(indexes.problems, []);
    assert_eq!((indexes.english.len(), indexes.arabic.len()), (10_000, 0));
    for (n, line) in (1..).zip(ENGLISH.lines(&indexes.english)) {
        let others: Vec<_> = marked.clone().filter(|&other| other != n).map(scholar).collect();
        let says = if marked.contains(&n) { ", 1:1. See also" } else { ". See" };
        assert_eq!(line, format!("{}{says} {}", scholar(n), others.join("; ")));
    }
}

#[test]
fn none_of_ten_thousand_names_is_marked() {
    let indexes = build_within(10, pupils_and_teachers(), None);
    assert!(indexes.english.is_empty() && indexes.arabic.is_empty());
    assert_eq!(indexes.problems.len(), 19_998);
    for problem in indexes.problems {
        assert!(matches!(problem, Problem::BrokenReference { fault: Fault::Circular, .. }));
    }
}
