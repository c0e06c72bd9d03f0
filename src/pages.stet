// Joins marked pages into ranges.

// A position in the book. Pages are ordered by section, and then by number.
pub data Page {
  // Which of the book's numberings the page belongs to, such as 0 for the front matter and 1 for
  // the text, or a number for each volume.
  section: u32,
  number: u32,
}

// The consecutive pages that one mark is on, including both ends.
pub data Passage { section: u32, first: u32, last: u32 } where first <= last

// Consecutive pages of one section, including both ends. A lone page has `first == last`.
pub data PageRange { section: u32, first: u32, last: u32 } where first <= last

pub spec fn spans(passage: Passage, page: Page) -> Bool {
  passage.section == page.section and passage.first <= page.number <= passage.last
}

pub spec fn includes(range: PageRange, page: Page) -> Bool {
  range.section == page.section and range.first <= page.number <= range.last
}

pub spec fn covers(ranges: [PageRange], page: Page) -> Bool {
  any range in ranges { includes(range, page) }
}

// Whether `b` is the page after `a`.
pub spec fn are_neighbours(a: Page, b: Page) -> Bool {
  a.section == b.section and a.number + 1 == b.number
}

// Whether one range has both pages.
pub spec fn covers_both(ranges: [PageRange], a: Page, b: Page) -> Bool {
  any range in ranges { includes(range, a) and includes(range, b) }
}

// Whether `a` comes before `b`, and the two share no page.
spec fn is_apart(a: PageRange, b: PageRange) -> Bool {
  a.section < b.section or (a.section == b.section and a.last < b.first)
}

pub spec fn all_apart(ranges: [PageRange]) -> Bool {
  every at in 1..ranges.size { is_apart(ranges[at - 1], ranges[at]) }
}

// Returns the longest runs in `passages`, which may be in any order and may overlap.
pub fn join_runs(passages: [Passage], joins_neighbours: Bool) -> List<PageRange> {
  claim every page: Page {
    covers(result, page) == any passage in passages { spans(passage, page) }
  }

  claim all_apart(result)

  reach = if joins_neighbours { 1 } else { 0 }
  var runs = List<PageRange>()
  for next in passages.sorted_by(passage => (passage.section, passage.first)) {
    if edit runs.last() is some(run)
        and run.section == next.section
        and next.first <= Int(run.last) + reach {
      run.last = max(run.last, next.last)
    } else {
      runs.push(PageRange { section: next.section, first: next.first, last: next.last })
    }
  }

  runs
}
