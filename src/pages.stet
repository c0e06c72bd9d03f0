// Pages, the kinds of marks on them, and the ranges that they're printed as.

// A position in the book. Pages are ordered by section, and then by number.
pub data Page {
  // Which of the book's numberings the page belongs to, such as 0 for the front matter and 1 for
  // the text, or a number for each volume.
  section: u32,
  number: u32,
}

// How a page treats a term.
pub type Kind =
  | ordinary
  // A main discussion. A page that's both this and ordinary under one entry is listed only as main.
  | main
  | figure
  | table
  // With its number, or none if it's shown by an asterisk.
  | note(u32?)

// Consecutive pages that are marked as one kind, including both ends.
pub data Passage { section: u32, first: u32, last: u32, kind: Kind } where first <= last

// Consecutive pages of one section, including both ends. A lone page has `first == last`.
pub data PageRange { section: u32, first: u32, last: u32, kind: RangeKind } where first <= last

// The kind of the marks that a range is made from.
pub type RangeKind =
  | ordinary
  | main
  | figure
  | table
  | unnumbered_note
  // Consecutive note numbers, including both ends. If there are several, they're on one page.
  | notes(first: u32, last: u32)

pub spec fn spans(passage: Passage, page: Page, kind: Kind) -> Bool {
  passage.kind == kind
    and passage.section == page.section
    and passage.first <= page.number <= passage.last
}

pub spec fn includes(range: PageRange, page: Page, kind: Kind) -> Bool {
  stands_for(range.kind, kind)
    and range.section == page.section
    and range.first <= page.number <= range.last
}

spec fn stands_for(listed: RangeKind, marked: Kind) -> Bool {
  match listed {
    :ordinary => marked is :ordinary
    :main => marked is :main
    :figure => marked is :figure
    :table => marked is :table
    :unnumbered_note => marked is :note(none)
    :notes(first, last) => marked is :note(some(number)) and first <= number <= last
  }
}

pub spec fn covers(ranges: [PageRange], page: Page, kind: Kind) -> Bool {
  any range in ranges { includes(range, page, kind) }
}

// Whether `b` is the page after `a`.
pub spec fn are_neighbours(a: Page, b: Page) -> Bool {
  a.section == b.section and a.number + 1 == b.number
}

// Whether one range has both pages.
pub spec fn covers_both(ranges: [PageRange], a: Page, b: Page, kind: Kind) -> Bool {
  any range in ranges { includes(range, a, kind) and includes(range, b, kind) }
}

spec fn comes_before(a: PageRange, b: PageRange) -> Bool {
  (a.section, a.first, place_of(a.kind)) < (b.section, b.first, place_of(b.kind))
}

pub spec fn place_of(kind: RangeKind) -> (Int, Int) {
  match kind {
    :ordinary => (0, 0)
    :main => (1, 0)
    :figure => (2, 0)
    :table => (3, 0)
    :unnumbered_note => (4, 0)
    :notes(first, _) => (5, first)
  }
}

// Whether `a` and `b` are notes on just the same one page, and `b`'s numbers follow on from `a`'s.
spec fn are_consecutive_notes(a: PageRange, b: PageRange) -> Bool {
  a.section == b.section
    and a.first == a.last
    and b.first == a.first
    and b.last == a.last
    and a.kind is :notes(_, last)
    and b.kind is :notes(first, _)
    and last + 1 == first
}

// Whether `a` comes before `b`, no page is in both as one kind, and they aren't notes that should
// be one range.
spec fn is_apart(a: PageRange, b: PageRange) -> Bool {
  comes_before(a, b)
    and not are_consecutive_notes(a, b)
    and every page: Page, kind: Kind { not (includes(a, page, kind) and includes(b, page, kind)) }
}

pub spec fn all_apart(ranges: [PageRange]) -> Bool {
  every later in 0..ranges.size {
    every earlier in 0..later { is_apart(ranges[earlier], ranges[later]) }
  }
}

// Whether each range of notes has one number, or else has several in order on one page.
pub spec fn notes_are_sound(ranges: [PageRange]) -> Bool {
  every range in ranges {
    if range.kind is :notes(first, last) {
      first == last or (first < last and range.first == range.last)
    }
  }
}
