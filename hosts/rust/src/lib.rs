//! The caller's half of the job: it numbers the pages, and lays an index out as plain text.

use stet_fihris::{Entry, Mark, Page, PageRange};

/// The digits and punctuation of one index.
pub struct Style {
    zero: char,
    comma: &'static str,
}

pub const ARABIC: Style = Style { zero: '٠', comma: "، " };
pub const ENGLISH: Style = Style { zero: '0', comma: ", " };

/// This caller uses a section for each volume.
pub fn mark(term: &[&str], volume: u32, number: u32) -> Mark {
    Mark { term: strings(term), page: Page { section: volume, number } }
}

pub fn strings(texts: &[&str]) -> Vec<String> {
    texts.iter().map(|text| text.to_string()).collect()
}

impl Style {
    /// Returns a line for each entry, with its subentries indented below it.
    pub fn lines(&self, entries: &[Entry]) -> Vec<String> {
        let mut lines = Vec::new();
        for entry in entries {
            lines.push(self.line(entry));
            lines.extend(self.lines(&entry.subentries).iter().map(|line| format!("  {line}")));
        }
        lines
    }

    fn line(&self, entry: &Entry) -> String {
        let mut parts = vec![entry.heading.clone()];
        parts.extend(entry.pages.iter().map(|range| self.range(range)));
        parts.join(self.comma)
    }

    fn range(&self, range: &PageRange) -> String {
        let start = format!("{}:{}", self.number(range.section), self.number(range.first));
        if range.first == range.last {
            start
        } else {
            format!("{start}–{}", self.number(range.last))
        }
    }

    fn number(&self, number: u32) -> String {
        let digit = |ascii: u8| char::from_u32(self.zero as u32 + u32::from(ascii - b'0')).unwrap();
        number.to_string().bytes().map(digit).collect()
    }
}
