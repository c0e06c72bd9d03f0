//! The caller's half of the job: it numbers the pages, and lays an index out as plain text.

use stet_fihris::{
    CrossReference, Entry, Kind, Mark, Page, PageRange, RangeKind, Reference, ReferenceKind, Script,
};

/// The digits, punctuation and words of one index.
pub struct Style {
    script: Script,
    zero: char,
    comma: &'static str,
    semicolon: &'static str,
    figure: &'static str,
    table: &'static str,
    note: &'static str,
    notes: &'static str,
    see: &'static str,
    see_also: &'static str,
    in_other_index: &'static str,
}

pub const ARABIC: Style = Style {
    script: Script::Arabic,
    zero: '٠',
    comma: "، ",
    semicolon: "؛ ",
    figure: "ش",
    table: "ج",
    note: "ح",
    notes: "ح",
    see: "انظر",
    see_also: "انظر أيضًا",
    in_other_index: "في الفهرس الإنجليزي",
};

pub const ENGLISH: Style = Style {
    script: Script::English,
    zero: '0',
    comma: ", ",
    semicolon: "; ",
    figure: "f",
    table: "t",
    note: "n",
    notes: "nn",
    see: "See",
    see_also: "See also",
    in_other_index: "in the Arabic index",
};

/// This caller uses a section for each volume.
pub fn mark(term: &[&str], volume: u32, number: u32) -> Mark {
    Mark::with_defaults(strings(term), Page { section: volume, number })
}

/// Marks a term as one kind, on every page from `first` to `last`.
pub fn passage(term: &[&str], kind: Kind, volume: u32, first: u32, last: u32) -> Mark {
    let last_page = Some(Page { section: volume, number: last });
    Mark { kind, last_page, ..mark(term, volume, first) }
}

pub fn refer(source: &[&str], target: &[&str]) -> CrossReference {
    CrossReference { source: strings(source), target: strings(target) }
}

pub fn strings(texts: &[&str]) -> Vec<String> {
    texts.iter().map(|text| text.to_string()).collect()
}

impl Style {
    /// Returns a line for each entry, with its subentries indented below it.
    pub fn lines(&self, entries: &[Entry]) -> Vec<String> {
        let mut lines = Vec::new();
        for entry in entries {
            lines.push(self.line(entry));
            lines.extend(self.lines(&entry.subentries).iter().map(|line| format!("  {line}")));
        }
        lines
    }

    fn line(&self, entry: &Entry) -> String {
        let mut line = entry.heading.clone();
        let of_kind = |kind| entry.references.iter().filter(move |to| to.kind == kind);
        for counterpart in of_kind(ReferenceKind::Counterpart) {
            line += &format!(" ({})", counterpart.target.path[0]);
        }
        for range in &entry.pages {
            line += &format!("{}{}", self.comma, self.range(range));
        }
        for (kind, words) in
            [(ReferenceKind::See, self.see), (ReferenceKind::SeeAlso, self.see_also)]
        {
            let targets: Vec<_> = of_kind(kind).map(|to| self.target(to)).collect();
            if !targets.is_empty() {
                line += &format!(". {words} {}", targets.join(self.semicolon));
            }
        }
        line
    }

    fn target(&self, reference: &Reference) -> String {
        let path = reference.target.path.join(": ");
        if reference.target.script == self.script {
            path
        } else {
            format!("{path} {}", self.in_other_index)
        }
    }

    fn range(&self, range: &PageRange) -> String {
        let pages = self.span(range.first, range.last);
        let text = match range.kind {
            RangeKind::Ordinary => pages,
            RangeKind::Main => format!("*{pages}*"),
            RangeKind::Figure => pages + self.figure,
            RangeKind::Table => pages + self.table,
            RangeKind::UnnumberedNote => pages + self.note,
            RangeKind::Notes { first, last } => {
                let letters = if first == last { self.note } else { self.notes };
                pages + letters + &self.span(first, last)
            }
        };
        format!("{}:{text}", self.number(range.section))
    }

    fn span(&self, first: u32, last: u32) -> String {
        if first == last {
            self.number(first)
        } else {
            format!("{}–{}", self.number(first), self.number(last))
        }
    }

    fn number(&self, number: u32) -> String {
        let digit = |ascii: u8| char::from_u32(self.zero as u32 + u32::from(ascii - b'0')).unwrap();
        number.to_string().bytes().map(digit).collect()
    }
}
