//! How the tests call the library.

// Each test file is a crate of its own, and uses only some of these.
#![allow(dead_code)]

use std::{sync::mpsc, thread, time::Duration};
use stet_fihris::{build_indexes, stet, Book, HouseRules, Indexes};

pub fn standard() -> HouseRules {
    HouseRules::standard().unwrap()
}

pub fn limited_to(levels: u32) -> HouseRules {
    HouseRules { max_levels: Some(levels), ..standard() }
}

pub fn build(book: &Book) -> Indexes {
    build_with(book, &standard())
}

pub fn build_with(book: &Book, rules: &HouseRules) -> Indexes {
    build_indexes(book, rules).unwrap()
}

/// Fails as soon as the time is up, since a slow call may take hours.
pub fn build_within(seconds: u64, book: Book, rules: HouseRules) -> Indexes {
    let (sender, receiver) = mpsc::channel();
    thread::spawn(move || sender.send(build_with(&book, &rules)));
    receiver.recv_timeout(Duration::from_secs(seconds)).expect("no indexes in time")
}

pub fn error_of(book: &Book) -> stet::CallError {
    build_indexes(book, &standard()).unwrap_err()
}
