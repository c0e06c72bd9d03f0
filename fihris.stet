// Builds a book's Arabic and English indexes from its marked terms.

import ./src/blanks { none_blank }
import ./src/book { Book, is_marked, passages_of }
import ./src/entries {
  Entry, Listing, Location, Posting, Reference, has_entry, is_posted, is_within, nest, precedes,
  ranges_are_ordered_and_apart, shows,
}
import ./src/names { is_declared }
import ./src/pages { Kind, Page, are_neighbours }
import ./src/placement { Placement }
import ./src/placing { cut_short, levels_of, path_of, spells }
import ./src/problems {
  Problem, ambiguous_spellings, are_compared, blank_marks, blank_spellings, broken_passages,
  near_misses, similar_entries,
}
import ./src/references { Link, counterparts, is_same_entry }
import ./src/resolver { Resolver }
import ./src/rules { HouseRules }
import ./src/script { Script, script_of }
import ./src/sorting { Collator }

// The main entries of each index, in the house's order.
pub data Indexes { arabic: List<Entry>, english: List<Entry>, problems: List<Problem> }

spec fn Indexes.entries(self, script: Script) -> [Entry] {
  match script {
    :arabic => @arabic
    :english => @english
  }
}

spec fn Indexes.shows(self, entry: Location, listing: Listing) -> Bool {
  shows(@entries(entry.script), entry.path, listing)
}

spec fn Indexes.has_entry(self, entry: Location) -> Bool {
  has_entry(@entries(entry.script), entry.path)
}

// Whether there's an entry at `location`, with a page of its own or below it.
spec fn Indexes.has_pages_at(self, location: Location) -> Bool {
  any path: List<Text>, page: Page, kind: Kind {
    is_within(path, location.path) and shows(@entries(location.script), path, :page(page, kind))
  }
}

// Whether `path` begins a marked term or a reference's source, as that was typed or in declared
// variants, or else is a declared spelling.
spec fn is_spelled_in(book: Book, path: [Text]) -> Bool {
  book.marks.any(mark => spells(book.variants, levels_of(mark.term), path))
    or book.cross_references.any(reference => spells(book.variants, reference.source, path))
    or (path is [spelling] and is_declared(book.variants, spelling))
}

// Builds both indexes. Whatever is wrong with the book is listed in the result's `problems`.
export fn build_indexes(book: Book, rules: HouseRules) -> Indexes {
  spec placed = Placement(book, rules.max_levels)

  // **No page is lost. No page is invented.** Main stands in for ordinary.
  claim every entry: Location, page: Page, kind: Kind {
    result.shows(entry, :page(page, kind))
      == (placed.has_mark(entry, page, kind)
        and not (kind is :ordinary and placed.has_mark(entry, page, :main)))
  }

  // **No entry is too deep.**
  claim every entry: Location {
    if result.has_entry(entry) and rules.max_levels is some(limit) {
      entry.path.size <= max(limit, 1)
    }
  }

  // No reference sends the reader to the entry that it stands under.
  claim every entry: Location, reference: Reference {
    if result.shows(entry, :reference(reference)) { reference.target != entry }
  }

  // **No reference crosses over needlessly.** The reader's own index has no pages for that entry.
  claim every entry: Location, reference: Reference, own: List<Text> {
    if result.shows(entry, :reference(reference))
        and reference.kind is not :counterpart
        and reference.target.script != entry.script
        and is_same_entry(placed.names, entry.script, own, reference.target.path) {
      not result.has_pages_at(Location { script: entry.script, path: own })
    }
  }

  // **Each index keeps to its script.**
  claim every entry: Location, page: Page, kind: Kind {
    if result.shows(entry, :page(page, kind)) { script_of(entry.path[0]) == entry.script }
  }

  // **No reference dangles.**
  claim every entry: Location, reference: Reference {
    if result.shows(entry, :reference(reference)) { result.has_pages_at(reference.target) }
  }

  // **Spellings are kept,** also in an entry that only refers on. The rules have no say in that.
  claim every entry: Location {
    if result.has_entry(entry) { is_spelled_in(book, entry.path) }
  }

  // **No heading is blank,** in an entry or in a reference's target.
  claim every entry: Location {
    if result.has_entry(entry) { none_blank(entry.path) }
  }

  claim every entry: Location, reference: Reference {
    if result.shows(entry, :reference(reference)) { none_blank(reference.target.path) }
  }

  // **Entries are in order,** at every level. It's strict, so no heading is printed twice.
  claim every script: Script, parent: List<Text>, a: Text, b: Text {
    if precedes(result.entries(script), parent, a, b) { Collator(rules).puts_before(a, b) }
  }

  // **Runs are joined,** just where the house or a passage joins them.
  claim every entry: Location, a: Page, b: Page, kind: Kind {
    result.shows(entry, :neighbours(a, b, kind))
      == (are_neighbours(a, b)
        and result.shows(entry, :page(a, kind))
        and result.shows(entry, :page(b, kind))
        and ((rules.joins_neighbours and kind is not :note(_))
          or placed.has_passage(entry, a, b, kind)))
  }

  claim ranges_are_ordered_and_apart(result.arabic) and ranges_are_ordered_and_apart(result.english)

  // **No slip goes unreported.**
  claim every marked: Text, declared: Text {
    if is_marked(book.marks, marked)
        and not is_declared(book.variants, marked)
        and is_declared(book.variants, declared)
        and (Collator(rules).key(marked) == Collator(rules).key(declared)
          or Collator(rules).unspaced_key(marked) == Collator(rules).unspaced_key(declared)) {
      are_compared(result.problems, marked, declared)
    }
  }

  placement = Placement(book, rules.max_levels)
  (names, with_pages) = (placement.names, placement.with_pages)
  collator = Collator(rules)

  var resolver = Resolver(book.cross_references, placement)
  (requested, broken_references) = resolver.resolve_all(book.cross_references)
  var links = requested + counterparts(placement)
  if rules.lists_variants { links += resolver.variant_links(collator) }

  // Leaving the blank spellings out makes no new variants.
  prove every levels: List<Text>, path: List<Text> {
    if spells(names.declared, levels, path) { spells(book.variants, levels, path) }
  }

  // Each entry is above a page or a link, and both are spelled as the book has them.
  prove every script: Script, path: List<Text> {
    if any mark in book.marks { is_within(path_of(mark.term, script, names), path) } {
      is_spelled_in(book, path)
    }
  }

  prove every link in links {
    every path: List<Text> {
      if is_within(link.source.path, path) { is_spelled_in(book, path) }
    }
  }

  prove every link in links {
    none_blank(link.source.path) and none_blank(link.reference.target.path)
  }

  arabic = build_index(:arabic, placement, links, collator, rules.joins_neighbours)
  english = build_index(:english, placement, links, collator, rules.joins_neighbours)
  similar = similar_entries(arabic, :arabic, names, collator)
    + similar_entries(english, :english, names, collator)
  problems = blank_marks(book.marks)
    + broken_passages(book.marks)
    + blank_spellings(book.variants)
    + ambiguous_spellings(names)
    + broken_references
    + similar
    + near_misses(book.marks, names, collator, similar)
  indexes = Indexes { arabic, english, problems }

  // The mark that gave an entry its pages has one printed there.
  prove every location in with_pages { indexes.has_pages_at(placement.cut(location)) } by {
    Location { script, path } = location
    found = book.marks.first_where(mark => is_within(path_of(mark.term, script, names), path))
    if found is some(mark) {
      listed_at = placement.path(mark, script)
      prove placement.has_mark(Location { script, path: listed_at }, mark.page, mark.kind)
      prove shows(indexes.entries(script), listed_at, :page(mark.page, mark.kind))
        or shows(indexes.entries(script), listed_at, :page(mark.page, :main))
    }
  }

  // Any entry that has pages is among those.
  prove every location: Location {
    if indexes.has_pages_at(location) { with_pages.has(location) }
  }

  indexes
}

fn build_index(
  script: Script,
  placement: Placement,
  links: [Link],
  collator: Collator,
  joins_neighbours: Bool,
) -> List<Entry> {
  claim every path: List<Text>, page: Page, kind: Kind {
    shows(result, path, :page(page, kind))
      == (placement.has_mark(Location { script, path }, page, kind)
        and not (kind is :ordinary and placement.has_mark(Location { script, path }, page, :main)))
  }

  claim every path: List<Text>, a: Page, b: Page, kind: Kind {
    shows(result, path, :neighbours(a, b, kind))
      == (are_neighbours(a, b)
        and shows(result, path, :page(a, kind))
        and shows(result, path, :page(b, kind))
        and ((joins_neighbours and kind is not :note(_))
          or placement.has_passage(Location { script, path }, a, b, kind)))
  }

  claim every path: List<Text>, reference: Reference {
    if shows(result, path, :reference(reference)) {
      any link in links {
        link.source.script == script and link.source.path == path and link.reference == reference
      }
    }
  }

  claim every path: List<Text> {
    if has_entry(result, path) {
      (any mark in placement.marks { is_within(placement.path(mark, script), path) })
        or any link in links { is_within(link.source.path, path) }
    }
  }

  claim every parent: List<Text>, a: Text, b: Text {
    if precedes(result, parent, a, b) { collator.puts_before(a, b) }
  }

  claim ranges_are_ordered_and_apart(result)

  pages = page_postings(script, placement)
  references = links
    .filter(link => link.source.script == script)
    .map(link => Posting { path: link.source.path, item: :reference(link.reference) })
  nest(pages + references, collator, joins_neighbours)
}

fn page_postings(script: Script, placement: Placement) -> List<Posting> {
  claim every path: List<Text>, page: Page, kind: Kind {
    if path.size > 0 {
      is_posted(result, path, :page(page, kind))
        == placement.has_mark(Location { script, path }, page, kind)
    }
  }

  claim every path: List<Text>, a: Page, b: Page, kind: Kind {
    if are_neighbours(a, b) {
      is_posted(result, path, :neighbours(a, b, kind))
        == placement.has_passage(Location { script, path }, a, b, kind)
    }
  }

  claim every posting in result {
    posting.item is :passage(_)
      and any mark in placement.marks { placement.path(mark, script) == posting.path }
  }

  placement.marks.flat_map(mark => {
    whole = path_of(mark.term, script, placement.names)
    path = cut_short(whole, placement.max_levels)
    passages_of(mark).map(passage => Posting { path, item: :passage(passage) })
  })
}
