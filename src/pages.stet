// Joins marked pages into ranges.

// A position in the book. Pages are ordered by section, and then by number.
pub data Page {
  // Which of the book's numberings the page belongs to, such as 0 for the front matter and 1 for
  // the text, or a number for each volume.
  section: u32,
  number: u32,
}

// Consecutive pages of one section, including both ends. A lone page has `first == last`.
pub data PageRange { section: u32, first: u32, last: u32 } where first <= last

pub spec fn includes(range: PageRange, page: Page) -> Bool {
  range.section == page.section and range.first <= page.number <= range.last
}

pub spec fn covers(ranges: [PageRange], page: Page) -> Bool {
  any range in ranges { includes(range, page) }
}

// Whether `a` comes before `b`, and the two couldn't be printed as one range.
spec fn is_apart(a: PageRange, b: PageRange) -> Bool {
  a.section < b.section or (a.section == b.section and a.last + 1 < b.first)
}

pub spec fn all_apart(ranges: [PageRange]) -> Bool {
  every at in 1..ranges.size { is_apart(ranges[at - 1], ranges[at]) }
}

// Returns the longest runs in `pages`, which may be in any order and may repeat.
pub fn join_runs(pages: [Page]) -> List<PageRange> {
  claim every page: Page { covers(result, page) == pages.has(page) }
  claim all_apart(result)

  in_order = pages.sorted_by(page => (page.section, page.number))
  var ranges = List<PageRange>()
  for at, page in in_order {
    invariant every other: Page { covers(ranges, other) == in_order[..at].has(other) }
    invariant if ranges.last() is some(run) {
      at > 0 and run.section == in_order[at - 1].section and run.last == in_order[at - 1].number
    }

    if edit ranges.last() is some(run)
        and run.section == page.section
        and page.number - run.last <= 1 {
      run.last = page.number
    } else {
      ranges.push(PageRange { section: page.section, first: page.number, last: page.number })
    }
  }

  ranges
}
