// Builds a book's Arabic and English indexes from its marked terms.

part proofs/lemmas

import ./src/blanks { none_blank }
import ./src/book { Book, is_marked }
import ./src/entries {
  Entry, Listing, Location, Reference, has_entry, is_within, precedes, ranges_are_ordered_and_apart,
  shows,
}
import ./src/index { build_index }
import ./src/names { Names, is_declared }
import ./src/pages { Kind, Page, are_neighbours }
import ./src/placement { Placement }
import ./src/terms { levels_of, path_of, spells }
import ./src/problems { Problem, are_compared, problems_of }
import ./src/references { Link, is_same_entry }
import ./src/resolver { has_source_in, links_of }
import ./src/rules { HouseRules }
import ./src/script { Script, script_of }
import ./src/sorting { Collator }

// The main entries of each index, in the house's order.
pub data Indexes { arabic: List<Entry>, english: List<Entry>, problems: List<Problem> }

spec fn Indexes.entries(self, script: Script) -> [Entry] {
  match script {
    :arabic => @arabic
    :english => @english
  }
}

spec fn Indexes.shows(self, entry: Location, listing: Listing) -> Bool {
  shows(@entries(entry.script), entry.path, listing)
}

spec fn Indexes.has_entry(self, entry: Location) -> Bool {
  has_entry(@entries(entry.script), entry.path)
}

// Whether there's an entry at `location`, with a page of its own or below it.
spec fn Indexes.has_pages_at(self, location: Location) -> Bool {
  any path: List<Text>, page: Page, kind: Kind {
    is_within(path, location.path)
      and @shows(Location { script: location.script, path }, :page(page, kind))
  }
}

// Whether `path` begins a marked term or a reference's source, as that was typed or in declared
// variants, or else is a declared spelling.
spec fn is_spelled_in(book: Book, path: [Text]) -> Bool {
  book.marks.any(mark => spells(book.variants, levels_of(mark.term), path))
    or book.cross_references.any(reference => spells(book.variants, reference.source, path))
    or (path is [spelling] and is_declared(book.variants, spelling))
}

// Builds both indexes. Whatever is wrong with the book is listed in the result's `problems`.
export fn build_indexes(book: Book, rules: HouseRules) -> Indexes {
  // Of the rules, only the limit on levels has a say in where a mark goes.
  spec placed = Placement(book, rules.max_levels)

  // **No page is lost. No page is invented.** Main stands in for ordinary.
  claim every entry: Location, page: Page, kind: Kind {
    result.shows(entry, :page(page, kind))
      == (placed.has_mark(entry, page, kind)
        and not (kind is :ordinary and placed.has_mark(entry, page, :main)))
  }

  // **No entry is too deep.**
  claim every entry: Location {
    if result.has_entry(entry) and rules.max_levels is some(limit) {
      entry.path.size <= max(limit, 1)
    }
  }

  // No reference sends the reader to the entry that it stands under.
  claim every entry: Location, reference: Reference {
    if result.shows(entry, :reference(reference)) { reference.target != entry }
  }

  // **No reference crosses over needlessly.** The reader's own index has no pages for that entry.
  claim every entry: Location, reference: Reference, own: List<Text> {
    if result.shows(entry, :reference(reference))
        and reference.kind is not :counterpart
        and reference.target.script != entry.script
        and is_same_entry(placed.names, entry.script, own, reference.target.path) {
      not result.has_pages_at(Location { script: entry.script, path: own })
    }
  }

  // **Each index keeps to its script.**
  claim every entry: Location, page: Page, kind: Kind {
    if result.shows(entry, :page(page, kind)) { script_of(entry.path[0]) == entry.script }
  }

  // **No reference dangles.**
  claim every entry: Location, reference: Reference {
    if result.shows(entry, :reference(reference)) { result.has_pages_at(reference.target) }
  }

  // **Spellings are kept,** also in an entry that only refers on. The rules have no say in that.
  claim every entry: Location {
    if result.has_entry(entry) { is_spelled_in(book, entry.path) }
  }

  // **No heading is blank,** in an entry or in a reference's target.
  claim every entry: Location {
    if result.has_entry(entry) { none_blank(entry.path) }
  }

  claim every entry: Location, reference: Reference {
    if result.shows(entry, :reference(reference)) { none_blank(reference.target.path) }
  }

  // **Entries are in order,** at every level. It's strict, so no heading is printed twice.
  claim every script: Script, parent: List<Text>, a: Text, b: Text {
    if precedes(result.entries(script), parent, a, b) { Collator(rules).puts_before(a, b) }
  }

  // **Runs are joined,** just where the house or a passage joins them.
  claim every entry: Location, a: Page, b: Page, kind: Kind {
    result.shows(entry, :neighbours(a, b, kind))
      == (are_neighbours(a, b)
        and result.shows(entry, :page(a, kind))
        and result.shows(entry, :page(b, kind))
        and ((rules.joins_neighbours and kind is not :note(_))
          or placed.has_passage(entry, a, b, kind)))
  }

  claim ranges_are_ordered_and_apart(result.arabic) and ranges_are_ordered_and_apart(result.english)

  // **No slip goes unreported.**
  claim every marked: Text, declared: Text {
    if is_marked(book.marks, marked)
        and not is_declared(book.variants, marked)
        and is_declared(book.variants, declared)
        and (Collator(rules).key(marked) == Collator(rules).key(declared)
          or Collator(rules).unspaced_key(marked) == Collator(rules).unspaced_key(declared)) {
      are_compared(result.problems, marked, declared)
    }
  }

  placement = Placement(book, rules.max_levels)
  collator = Collator(rules)
  (links, broken_references) = links_of(book, placement, collator, rules.lists_variants)
  arabic = build_index(:arabic, placement, links, collator, rules.joins_neighbours)
  english = build_index(:english, placement, links, collator, rules.joins_neighbours)
  problems = problems_of(book, placement.names, collator, broken_references, arabic, english)
  indexes = Indexes { arabic, english, problems }

  proof sources_are_spelled_in(book, placement, links)
  proof pages_are_where_placed(indexes, placement)
  proof same_spellings_are_declared(book, placement.names)
  indexes
}
