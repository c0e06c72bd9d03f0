// Joins marked pages into ranges.

// A position in the book. Pages are ordered by section, and then by number.
pub data Page {
  // Which of the book's numberings the page belongs to, such as 0 for the front matter and 1 for
  // the text, or a number for each volume.
  section: u32,
  number: u32,
}

// How a page treats a term.
pub type Kind =
  | ordinary
  // A main discussion. A page that's both this and ordinary under one entry is listed only as main.
  | main
  | figure
  | table
  // With its number, or none if it's shown by an asterisk.
  | note(u32?)

// Consecutive pages that are marked as one kind, including both ends.
pub data Passage { section: u32, first: u32, last: u32, kind: Kind } where first <= last

// Consecutive pages of one section, including both ends. A lone page has `first == last`.
pub data PageRange { section: u32, first: u32, last: u32, kind: RangeKind } where first <= last

// The kind of the marks that a range is made from.
pub type RangeKind =
  | ordinary
  | main
  | figure
  | table
  | unnumbered_note
  // Consecutive note numbers, including both ends. If there are several, they're on one page.
  | notes(first: u32, last: u32)

pub spec fn spans(passage: Passage, page: Page, kind: Kind) -> Bool {
  passage.kind == kind
    and passage.section == page.section
    and passage.first <= page.number <= passage.last
}

pub spec fn any_spans(passages: [Passage], page: Page, kind: Kind) -> Bool {
  any passage in passages { spans(passage, page, kind) }
}

pub spec fn includes(range: PageRange, page: Page, kind: Kind) -> Bool {
  stands_for(range.kind, kind)
    and range.section == page.section
    and range.first <= page.number <= range.last
}

spec fn stands_for(listed: RangeKind, marked: Kind) -> Bool {
  match listed {
    :ordinary => marked is :ordinary
    :main => marked is :main
    :figure => marked is :figure
    :table => marked is :table
    :unnumbered_note => marked is :note(none)
    :notes(first, last) => marked is :note(some(number)) and first <= number <= last
  }
}

pub spec fn covers(ranges: [PageRange], page: Page, kind: Kind) -> Bool {
  any range in ranges { includes(range, page, kind) }
}

// Whether `b` is the page after `a`.
pub spec fn are_neighbours(a: Page, b: Page) -> Bool {
  a.section == b.section and a.number + 1 == b.number
}

// Whether one range has both pages.
pub spec fn covers_both(ranges: [PageRange], a: Page, b: Page, kind: Kind) -> Bool {
  any range in ranges { includes(range, a, kind) and includes(range, b, kind) }
}

spec fn comes_before(a: PageRange, b: PageRange) -> Bool {
  (a.section, a.first, place_of(a.kind)) < (b.section, b.first, place_of(b.kind))
}

spec fn place_of(kind: RangeKind) -> (Int, Int) {
  match kind {
    :ordinary => (0, 0)
    :main => (1, 0)
    :figure => (2, 0)
    :table => (3, 0)
    :unnumbered_note => (4, 0)
    :notes(first, _) => (5, first)
  }
}

// Whether `a` comes before `b`, and no page is in both as one kind.
spec fn is_apart(a: PageRange, b: PageRange) -> Bool {
  comes_before(a, b)
    and every page: Page, kind: Kind { not (includes(a, page, kind) and includes(b, page, kind)) }
}

pub spec fn all_apart(ranges: [PageRange]) -> Bool {
  every later in 0..ranges.size {
    every earlier in 0..later { is_apart(ranges[earlier], ranges[later]) }
  }
}

// Returns the ranges to print for one entry's `passages`, which may be in any order and may
// overlap.
pub fn ranges_of(passages: [Passage], joins_neighbours: Bool) -> List<PageRange> {
  claim every page: Page, kind: Kind {
    covers(result, page, kind)
      == (any_spans(passages, page, kind)
        and not (kind is :ordinary and any_spans(passages, page, :main)))
  }

  claim all_apart(result)

  runs = without_outranked(join_runs(passages, joins_neighbours))
  join_notes(runs.sorted_by(run => (run.section, run.first, rank(run.kind))))
}

// Orders the ranges that begin on one page.
fn rank(kind: Kind) -> Int {
  match kind {
    :ordinary => 0
    :main => 1
    :figure => 2
    :table => 3
    :note(none) => 4
    :note(some(number)) => 5 + Int(number)
  }
}

// Returns the longest runs of each kind, in order of their kinds and then of their pages.
fn join_runs(passages: [Passage], joins_neighbours: Bool) -> List<Passage> {
  var runs = List<Passage>()
  for next in passages.sorted_by(passage => (rank(passage.kind), passage.section, passage.first)) {
    // Many books number their notes afresh on each page.
    reach = if joins_neighbours and next.kind is not :note(_) { 1 } else { 0 }
    if edit runs.last() is some(run)
        and run.kind == next.kind
        and run.section == next.section
        and next.first <= Int(run.last) + reach {
      run.last = max(run.last, next.last)
    } else {
      runs.push(next)
    }
  }

  runs
}

// Takes the main discussions' pages out of the ordinary runs. `runs` is from `join_runs`.
fn without_outranked(runs: [Passage]) -> List<Passage> {
  mains = runs.filter(run => run.kind is :main)
  var kept = List<Passage>()
  for run in runs {
    if run.kind is :ordinary { kept.append(parts_outside(run, mains)) } else { kept.push(run) }
  }

  kept
}

// Returns what's left of `run` without the pages of `mains`, which are in order and don't overlap.
fn parts_outside(run: Passage, mains: [Passage]) -> List<Passage> {
  start = mains.partition_point(main => (main.section, main.last) < (run.section, run.first))
  var parts = List<Passage>(), first = run.first
  for main in mains[start..] {
    if main.section != run.section or main.first > run.last { break }
    if first < main.first { parts.push(Passage { ..run, first, last: main.first - 1 }) }
    if main.last >= run.last { return parts }
    first = main.last + 1
  }

  parts.push(Passage { ..run, first })
  parts
}

// Makes a range of each run, except that consecutive notes on just one page share a range. `runs`
// are in the order that they're printed, which puts such notes side by side.
fn join_notes(runs: [Passage]) -> List<PageRange> {
  var ranges = List<PageRange>()
  for run in runs {
    if edit ranges.last() is some(range) and with_note(range, run) is some(kind) {
      range.kind = kind
    } else {
      Passage { section, first, last, kind } = run
      ranges.push(PageRange { section, first, last, kind: range_kind(kind) })
    }
  }

  ranges
}

// Returns the notes of `range` with `next` added, or none if `next` can't join them.
fn with_note(range: PageRange, next: Passage) -> RangeKind? {
  :notes(first, last) = range.kind else return none
  :note(some(number)) = next.kind else return none
  is_one_page = range.section == next.section
    and range.first == range.last
    and next.first == range.first
    and next.last == range.last
  if is_one_page and number == Int(last) + 1 { :notes(first, number) } else { none }
}

fn range_kind(kind: Kind) -> RangeKind {
  match kind {
    :ordinary => :ordinary
    :main => :main
    :figure => :figure
    :table => :table
    :note(none) => :unnumbered_note
    :note(some(number)) => :notes(number, number)
  }
}
