// Nests the contents of one index under its headings.

import ./pages { Page, PageRange, covers, join_runs }
import ./sorting { Collator }

// A heading, with all that's printed under it.
pub data Entry {
  // Exactly as the caller spelled it.
  heading: Text,
  // In order. These don't include the pages of its subentries.
  pages: List<PageRange>,
  // In the house's order.
  subentries: List<Entry>,
}

// A page to print under the entry at `path`, which is a main heading followed by any subheadings.
pub data Posting { path: List<Text>, page: Page }

// Whether a reader who follows `path` down from `entries` finds `page`.
pub spec fn shows(entries: [Entry], path: [Text], page: Page) -> Bool {
  decreases 2 * path.size

  path.size > 0 and any entry in entries {
    entry.heading == path[0] and shows_below(entry, path[1..], page)
  }
}

spec fn shows_below(entry: Entry, path: [Text], page: Page) -> Bool {
  decreases 2 * path.size + 1

  if path.size == 0 { covers(entry.pages, page) } else { shows(entry.subentries, path, page) }
}

pub spec fn is_posted(postings: [Posting], path: [Text], page: Page) -> Bool {
  any posting in postings { posting.path == path and posting.page == page }
}

// Returns an entry for each heading that begins a path.
pub fn nest(postings: [Posting], collator: Collator) -> List<Entry> {
  claim every path: List<Text>, page: Page {
    shows(result, path, page) == (path.size > 0 and is_posted(postings, path, page))
  }

  groups = split_by_heading(postings)
  var entries = List<Entry>()
  for heading, below in groups {
    invariant every done, _ in groups {
      _rest.has(done) or any entry in entries { entry.heading == done }
    }

    invariant every entry in entries {
      groups.has(entry.heading) and holds_exactly(entry, groups[entry.heading])
    }

    pages = own_pages(below)

    // allow(may-not-terminate): Each level takes a heading off every path.
    subentries = nest(below, collator)
    entry = Entry { heading, pages, subentries }
    prove holds_exactly(entry, below)
    entries.push(entry)
  }

  prove every path: List<Text>, page: Page {
    if path.size > 0 {
      shows(entries, path, page)
        == (groups.get(path[0]) is some(below) and is_posted(below, path[1..], page))
    }
  }

  in_house_order(entries, collator)
}

spec fn holds_exactly(entry: Entry, postings: [Posting]) -> Bool {
  every path: List<Text>, page: Page {
    shows_below(entry, path, page) == is_posted(postings, path, page)
  }
}

fn own_pages(postings: [Posting]) -> List<PageRange> {
  claim every page: Page { covers(result, page) == is_posted(postings, [], page) }

  join_runs(postings.filter_map(posting => if posting.path.is_empty() {
    posting.page
  } else {
    none
  }))
}

// Ties go by spelling, so that the order of the input makes no difference.
fn in_house_order(take entries: List<Entry>, collator: Collator) -> List<Entry> {
  claim every path: List<Text>, page: Page {
    shows(result, path, page) == shows(old entries, path, page)
  }

  entries.sorted_by(entry => (collator.key(entry.heading), entry.heading))
}

// Groups postings by their first heading, which it takes off their paths.
fn split_by_heading(postings: [Posting]) -> Map<Text, List<Posting>> {
  claim every path: List<Text>, page: Page {
    if path.size > 0 {
      is_posted(postings, path, page)
        == (result.get(path[0]) is some(below) and is_posted(below, path[1..], page))
    }
  }

  var groups = Map<Text, List<Posting>>()
  for posting in postings {
    heading = posting.path.first() else continue
    groups.get_or_insert(heading, []).push(Posting { ..posting, path: posting.path[1..] })
  }

  groups
}
