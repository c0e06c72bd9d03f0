// Joins marked pages into ranges.

// A position in the book. Pages are ordered by section, and then by number.
pub data Page {
  // Which of the book's numberings the page belongs to, such as 0 for the front matter and 1 for
  // the text, or a number for each volume.
  section: u32,
  number: u32,
}

// How a page treats a term.
pub type Kind = ordinary | figure | table

// Consecutive pages that are marked as one kind, including both ends.
pub data Passage { section: u32, first: u32, last: u32, kind: Kind } where first <= last

// Consecutive pages of one section, including both ends. A lone page has `first == last`.
pub data PageRange { section: u32, first: u32, last: u32, kind: Kind } where first <= last

pub spec fn spans(passage: Passage, page: Page, kind: Kind) -> Bool {
  passage.kind == kind
    and passage.section == page.section
    and passage.first <= page.number <= passage.last
}

pub spec fn includes(range: PageRange, page: Page, kind: Kind) -> Bool {
  range.kind == kind and range.section == page.section and range.first <= page.number <= range.last
}

pub spec fn covers(ranges: [PageRange], page: Page, kind: Kind) -> Bool {
  any range in ranges { includes(range, page, kind) }
}

// Whether `b` is the page after `a`.
pub spec fn are_neighbours(a: Page, b: Page) -> Bool {
  a.section == b.section and a.number + 1 == b.number
}

// Whether one range has both pages.
pub spec fn covers_both(ranges: [PageRange], a: Page, b: Page, kind: Kind) -> Bool {
  any range in ranges { includes(range, a, kind) and includes(range, b, kind) }
}

spec fn comes_before(a: PageRange, b: PageRange) -> Bool {
  (a.section, a.first, Int(a.kind)) < (b.section, b.first, Int(b.kind))
}

// Whether `a` comes before `b`, and no page is in both as one kind.
spec fn is_apart(a: PageRange, b: PageRange) -> Bool {
  comes_before(a, b)
    and every page: Page, kind: Kind { not (includes(a, page, kind) and includes(b, page, kind)) }
}

pub spec fn all_apart(ranges: [PageRange]) -> Bool {
  every later in 0..ranges.size {
    every earlier in 0..later { is_apart(ranges[earlier], ranges[later]) }
  }
}

// Returns the ranges to print for one entry's `passages`, which may be in any order and may
// overlap.
pub fn ranges_of(passages: [Passage], joins_neighbours: Bool) -> List<PageRange> {
  claim every page: Page, kind: Kind {
    covers(result, page, kind) == any passage in passages { spans(passage, page, kind) }
  }

  claim all_apart(result)

  join_runs(passages, joins_neighbours)
    .sorted_by(run => (run.section, run.first, rank(run.kind)))
    .map(run => PageRange {
      section: run.section,
      first: run.first,
      last: run.last,
      kind: run.kind,
    })
}

// Orders the ranges that begin on one page.
fn rank(kind: Kind) -> Int {
  match kind {
    :ordinary => 0
    :figure => 1
    :table => 2
  }
}

// Returns the longest runs of each kind, in order of their kinds and then of their pages.
fn join_runs(passages: [Passage], joins_neighbours: Bool) -> List<Passage> {
  reach = if joins_neighbours { 1 } else { 0 }
  var runs = List<Passage>()
  for next in passages.sorted_by(passage => (rank(passage.kind), passage.section, passage.first)) {
    if edit runs.last() is some(run)
        and run.kind == next.kind
        and run.section == next.section
        and next.first <= Int(run.last) + reach {
      run.last = max(run.last, next.last)
    } else {
      runs.push(next)
    }
  }

  runs
}
