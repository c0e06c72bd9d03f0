// Nests the contents of one index under its headings.

import ./joining { ranges_of }
import ./pages {
  Kind, Page, PageRange, Passage, all_apart, are_neighbours, covers, covers_both, notes_are_sound,
  spans,
}
import ./script { Script }
import ./sorting { Collator, SortKey }

// A heading, with all that's printed under it.
pub data Entry {
  // Exactly as the caller spelled it.
  heading: Text,
  // By section, first page, kind and first note number. These don't include the pages of its
  // subentries.
  pages: List<PageRange>,
  // By kind, and then in the house's order.
  references: List<Reference>,
  // In the house's order.
  subentries: List<Entry>,
}

// Where an entry is: its index, and its main heading followed by any subheadings, as they're
// printed.
pub data Location { script: Script, path: List<Text> }

// A cross-reference to print. Its target has pages, of its own or in its subentries.
pub data Reference { kind: ReferenceKind, target: Location }

pub type ReferenceKind =
  // From an entry that has no pages, even in its subentries.
  | see
  // From an entry that has some.
  | see_also
  // From a main entry to the same name in the other index.
  | counterpart

pub type Item = passage(Passage) | reference(Reference)

// An item to print under the entry at `path`, which is a main heading followed by any subheadings.
pub data Posting { path: List<Text>, item: Item }

// Something that a reader may find under an entry. Only claims use this.
pub type Listing =
  | page(Page, Kind)
  // A page and the next one, in one range.
  | neighbours(Page, Page, Kind)
  | reference(Reference)

// Whether a reader who follows `path` down from `entries` finds `listing`.
pub spec fn shows(entries: [Entry], path: [Text], listing: Listing) -> Bool {
  decreases 2 * path.size

  path.size > 0 and any entry in entries {
    entry.heading == path[0] and shows_below(entry, path[1..], listing)
  }
}

spec fn shows_below(entry: Entry, path: [Text], listing: Listing) -> Bool {
  decreases 2 * path.size + 1

  if path.size > 0 { return shows(entry.subentries, path, listing) }
  match listing {
    :page(page, kind) => covers(entry.pages, page, kind)
    :neighbours(a, b, kind) => are_neighbours(a, b) and covers_both(entry.pages, a, b, kind)
    :reference(reference) => entry.references.has(reference)
  }
}

// Whether there's an entry at `path`, even one with nothing under it.
pub spec fn has_entry(entries: [Entry], path: [Text]) -> Bool {
  decreases path.size

  path.size > 0 and any entry in entries {
    entry.heading == path[0] and (path.size == 1 or has_entry(entry.subentries, path[1..]))
  }
}

// Whether `a` is printed before `b`, among the subentries of `parent`. If that's empty, they're
// main entries.
pub spec fn precedes(entries: [Entry], parent: [Text], a: Text, b: Text) -> Bool {
  decreases parent.size

  if parent.size == 0 {
    return any later in 0..entries.size {
      entries[later].heading == b and any earlier in 0..later { entries[earlier].heading == a }
    }
  }

  any entry in entries {
    entry.heading == parent[0] and precedes(entry.subentries, parent[1..], a, b)
  }
}

// Whether the ranges of each entry and subentry are in order and don't overlap, and their notes
// are joined.
pub spec fn ranges_are_ordered_and_apart(entries: [Entry]) -> Bool {
  every entry in entries {
    all_apart(entry.pages)
      and notes_are_sound(entry.pages)
      and ranges_are_ordered_and_apart(entry.subentries)
  }
}

pub spec fn is_posted(postings: [Posting], path: [Text], listing: Listing) -> Bool {
  any posting in postings { posting.path == path and gives(posting.item, listing) }
}

spec fn gives(item: Item, listing: Listing) -> Bool {
  match listing {
    :page(page, kind) => item is :passage(passage) and spans(passage, page, kind)
    :neighbours(a, b, kind) =>
      item is :passage(passage) and spans(passage, a, kind) and spans(passage, b, kind)
    :reference(reference) => item == :reference(reference)
  }
}

// Whether the entry at `path` should show `listing`.
pub spec fn is_due(
  postings: [Posting],
  path: [Text],
  listing: Listing,
  joins_neighbours: Bool,
) -> Bool {
  match listing {
    :page(page, kind) => is_page_due(postings, path, page, kind)
    :neighbours(a, b, kind) => are_neighbours(a, b)
      and is_page_due(postings, path, a, kind)
      and is_page_due(postings, path, b, kind)
      and ((joins_neighbours and kind is not :note(_)) or is_posted(postings, path, listing))
    :reference(_) => is_posted(postings, path, listing)
  }
}

spec fn is_page_due(postings: [Posting], path: [Text], page: Page, kind: Kind) -> Bool {
  is_posted(postings, path, :page(page, kind))
    and not (kind is :ordinary and is_posted(postings, path, :page(page, :main)))
}

// Whether `path` is the entry at `parent`, or a subentry of it at any depth.
pub spec fn is_within(path: [Text], parent: [Text]) -> Bool {
  0 < parent.size <= path.size and path[..parent.size] == parent
}

pub spec fn is_posted_within(postings: [Posting], parent: [Text]) -> Bool {
  any posting in postings { is_within(posting.path, parent) }
}

// Returns an entry for each heading that begins a path.
pub fn nest(postings: [Posting], collator: Collator, joins_neighbours: Bool) -> List<Entry> {
  var target_keys = Map<Text, SortKey>()
  nest_level(postings, collator, edit target_keys, joins_neighbours)
}

// `target_keys` remembers what the headings of references' targets sort as, since thousands of
// references may share one.
fn nest_level(
  postings: [Posting],
  collator: Collator,
  edit target_keys: Map<Text, SortKey>,
  joins_neighbours: Bool,
) -> List<Entry> {
  claim every path: List<Text>, listing: Listing {
    shows(result, path, listing)
      == (path.size > 0 and is_due(postings, path, listing, joins_neighbours))
  }

  claim every path: List<Text> {
    if has_entry(result, path) { is_posted_within(postings, path) }
  }

  claim every parent: List<Text>, a: Text, b: Text {
    if precedes(result, parent, a, b) { collator.puts_before(a, b) }
  }

  claim ranges_are_ordered_and_apart(result)

  groups = split_by_heading(postings)
  var entries = List<Entry>()
  for heading, below in groups {
    // No heading is skipped, which is why no page is lost.
    invariant every done, _ in groups {
      _rest.has(done) or any entry in entries { entry.heading == done }
    }

    invariant every entry in entries {
      groups.has(entry.heading) and holds_exactly(entry, groups[entry.heading], joins_neighbours)
    }

    invariant every entry in entries { not _rest.has(entry.heading) }
    invariant headings_differ(entries)
    invariant every entry in entries {
      every parent: List<Text>, a: Text, b: Text {
        if precedes(entry.subentries, parent, a, b) { collator.puts_before(a, b) }
      }
    }

    pages = own_pages(below, joins_neighbours)
    references = own_references(below, collator, edit target_keys)

    // allow(may-not-terminate): Each level takes a heading off every path.
    subentries = nest_level(below, collator, edit target_keys, joins_neighbours)
    entries.push(Entry { heading, pages, references, subentries })
  }

  in_house_order(entries, collator)
}

spec fn holds_exactly(entry: Entry, postings: [Posting], joins_neighbours: Bool) -> Bool {
  every path: List<Text>, listing: Listing {
    shows_below(entry, path, listing) == is_due(postings, path, listing, joins_neighbours)
  }
}

spec fn headings_differ(entries: [Entry]) -> Bool {
  every later in 0..entries.size {
    every earlier in 0..later { entries[earlier].heading != entries[later].heading }
  }
}

fn own_pages(postings: [Posting], joins_neighbours: Bool) -> List<PageRange> {
  claim every page: Page, kind: Kind {
    covers(result, page, kind) == is_page_due(postings, [], page, kind)
  }

  claim every a: Page, b: Page, kind: Kind {
    if are_neighbours(a, b) {
      covers_both(result, a, b, kind)
        == is_due(postings, [], :neighbours(a, b, kind), joins_neighbours)
    }
  }

  passages = postings.filter_map(posting => {
    if posting.path.is_empty() and posting.item is :passage(passage) { passage } else { none }
  })

  ranges_of(passages, joins_neighbours)
}

fn own_references(
  postings: [Posting],
  collator: Collator,
  edit target_keys: Map<Text, SortKey>,
) -> List<Reference> {
  claim every reference: Reference {
    result.has(reference) == is_posted(postings, [], :reference(reference))
  }

  references = postings.filter_map(posting => {
    if posting.path.is_empty() and posting.item is :reference(reference) { reference } else { none }
  })

  if references.size <= 1 { return references }

  for reference in references {
    for heading in reference.target.path {
      if not target_keys.has(heading) { target_keys[heading] = collator.key(heading) }
    }
  }

  Set.of(references).keys().sorted_by(reference => {
    (Int(reference.kind), reference.target.path.map(heading => (target_keys[heading], heading)))
  })
}

fn in_house_order(take entries: List<Entry>, collator: Collator) -> List<Entry> {
  claim every path: List<Text>, listing: Listing {
    shows(result, path, listing) == shows(old entries, path, listing)
  }

  claim every entry in result { (old entries).has(entry) }
  claim every a: Text, b: Text {
    if headings_differ(old entries) and precedes(result, [], a, b) { collator.puts_before(a, b) }
  }

  entries.sorted_by(entry => collator.rank(entry.heading))
}

// Groups postings by their first heading, which it takes off their paths.
fn split_by_heading(postings: [Posting]) -> Map<Text, List<Posting>> {
  claim every path: List<Text>, listing: Listing {
    if path.size > 0 {
      is_posted(postings, path, listing)
        == (result.get(path[0]) is some(below) and is_posted(below, path[1..], listing))
    }
  }

  claim every path: List<Text> {
    if path.size > 0
        and result.get(path[0]) is some(below)
        and (path.size == 1 or is_posted_within(below, path[1..])) {
      is_posted_within(postings, path)
    }
  }

  var groups = Map<Text, List<Posting>>()
  for posting in postings {
    heading = posting.path.first() else continue
    groups.get_or_insert(heading, []).push(Posting { ..posting, path: posting.path[1..] })
  }

  groups
}
