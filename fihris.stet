// Builds a book's Arabic and English indexes from its marked terms.

import ./src/blanks { none_blank }
import ./src/book { Book, Mark, is_in_passage, is_marked, is_on, passages_of }
import ./src/entries {
  Entry, Location, Posting, Reference, has_entry, is_posted, is_within, nest, precedes,
  ranges_are_ordered_and_apart, shows,
}
import ./src/names { Names, is_declared }
import ./src/pages { Kind, Page, are_neighbours }
import ./src/placing { cut_short, levels_of, path_of, spells }
import ./src/problems {
  Problem, ambiguous_spellings, are_compared, blank_marks, blank_spellings, broken_passages,
  near_misses, similar_entries,
}
import ./src/references {
  Link, counterparts, cut_links, cut_location, is_same_entry, entries_with_pages,
}
import ./src/resolver { Resolver }
import ./src/rules { HouseRules }
import ./src/script { Script, script_of }
import ./src/sorting { Collator }

// The main entries of each index, in the house's order.
pub data Indexes { arabic: List<Entry>, english: List<Entry>, problems: List<Problem> }

spec fn Indexes.entries(self, script: Script) -> [Entry] {
  match script {
    :arabic => @arabic
    :english => @english
  }
}

// Whether there's an entry at `location`, with a page of its own or below it.
spec fn Indexes.has_pages_at(self, location: Location) -> Bool {
  any path: List<Text>, page: Page, kind: Kind {
    is_within(path, location.path) and shows(@entries(location.script), path, :page(page, kind))
  }
}

// Whether `path` begins a marked term or a reference's source, as that was typed or in declared
// variants, or else is a declared spelling.
spec fn is_spelled_in(book: Book, path: [Text]) -> Bool {
  book.marks.any(mark => spells(book.variants, levels_of(mark.term), path))
    or book.cross_references.any(reference => spells(book.variants, reference.source, path))
    or (path is [spelling] and is_declared(book.variants, spelling))
}

// Whether a mark of this kind on `page` goes under the entry at `path`.
spec fn is_marked_at(
  marks: [Mark],
  names: Names,
  max_levels: u32?,
  script: Script,
  path: [Text],
  page: Page,
  kind: Kind,
) -> Bool {
  path.size > 0 and any mark in marks {
    mark.kind == kind
      and is_on(mark, page)
      and cut_short(path_of(mark.term, script, names), max_levels) == path
  }
}

// Whether one such mark is a passage that has both pages.
spec fn is_one_passage(
  marks: [Mark],
  names: Names,
  max_levels: u32?,
  script: Script,
  path: [Text],
  a: Page,
  b: Page,
  kind: Kind,
) -> Bool {
  any mark in marks {
    mark.kind == kind
      and is_in_passage(mark, a)
      and is_in_passage(mark, b)
      and cut_short(path_of(mark.term, script, names), max_levels) == path
  }
}

// Builds both indexes. Whatever is wrong with the book is listed in the result's `problems`.
export fn build_indexes(book: Book, rules: HouseRules) -> Indexes {
  // **No page is lost. No page is invented.** Main stands in for ordinary. Of the rules, only the
  // limit on levels has a say.
  claim every script: Script, path: List<Text>, page: Page, kind: Kind {
    shows(result.entries(script), path, :page(page, kind))
      == (is_marked_at(book.marks, Names(book.variants), rules.max_levels, script, path, page, kind)
        and not (kind is :ordinary
          and is_marked_at(
            book.marks,
            Names(book.variants),
            rules.max_levels,
            script,
            path,
            page,
            :main,
          )))
  }

  // **No entry is too deep.**
  claim every script: Script, path: List<Text> {
    if has_entry(result.entries(script), path) and rules.max_levels is some(limit) {
      path.size <= max(limit, 1)
    }
  }

  // Cutting a reference short never sends the reader to the entry that it stands under.
  claim every script: Script, path: List<Text>, reference: Reference {
    if shows(result.entries(script), path, :reference(reference)) and rules.max_levels is not none {
      reference.target.script != script or reference.target.path != path
    }
  }

  // **No reference crosses over needlessly.** The reader's own index has no pages for that entry.
  claim every script: Script, path: List<Text>, reference: Reference, own: List<Text> {
    if shows(result.entries(script), path, :reference(reference))
        and reference.kind is not :counterpart
        and reference.target.script != script
        and is_same_entry(Names(book.variants), script, own, reference.target.path) {
      not result.has_pages_at(Location { script, path: own })
    }
  }

  // **Each index keeps to its script.**
  claim every script: Script, path: List<Text>, page: Page, kind: Kind {
    if shows(result.entries(script), path, :page(page, kind)) { script_of(path[0]) == script }
  }

  // **No reference dangles.**
  claim every script: Script, path: List<Text>, reference: Reference {
    if shows(result.entries(script), path, :reference(reference)) {
      result.has_pages_at(reference.target)
    }
  }

  // **Spellings are kept,** also in an entry that only refers on. The rules have no say in that.
  claim every script: Script, path: List<Text> {
    if has_entry(result.entries(script), path) { is_spelled_in(book, path) }
  }

  // **No heading is blank,** in an entry or in a reference's target.
  claim every script: Script, path: List<Text> {
    if has_entry(result.entries(script), path) { none_blank(path) }
  }

  claim every script: Script, path: List<Text>, reference: Reference {
    if shows(result.entries(script), path, :reference(reference)) {
      none_blank(reference.target.path)
    }
  }

  // **Entries are in order,** at every level. It's strict, so no heading is printed twice.
  claim every script: Script, parent: List<Text>, a: Text, b: Text {
    if precedes(result.entries(script), parent, a, b) { Collator(rules).puts_before(a, b) }
  }

  // **Runs are joined,** just where the house or a passage joins them.
  claim every script: Script, path: List<Text>, a: Page, b: Page, kind: Kind {
    shows(result.entries(script), path, :neighbours(a, b, kind))
      == (are_neighbours(a, b)
        and shows(result.entries(script), path, :page(a, kind))
        and shows(result.entries(script), path, :page(b, kind))
        and ((rules.joins_neighbours and kind is not :note(_))
          or is_one_passage(
            book.marks,
            Names(book.variants),
            rules.max_levels,
            script,
            path,
            a,
            b,
            kind,
          )))
  }

  claim ranges_are_ordered_and_apart(result.arabic) and ranges_are_ordered_and_apart(result.english)

  // **No slip goes unreported.**
  claim every marked: Text, declared: Text {
    if is_marked(book.marks, marked)
        and not is_declared(book.variants, marked)
        and is_declared(book.variants, declared)
        and (Collator(rules).key(marked) == Collator(rules).key(declared)
          or Collator(rules).unspaced_key(marked) == Collator(rules).unspaced_key(declared)) {
      are_compared(result.problems, marked, declared)
    }
  }

  names = Names(book.variants)
  collator = Collator(rules)
  with_pages = entries_with_pages(book.marks, names)

  var resolver = Resolver(book.cross_references, with_pages, names, rules.max_levels)
  (requested, broken_references) = resolver.resolve_all(book.cross_references)
  var links = requested + counterparts(with_pages, names)
  if rules.lists_variants { links += resolver.variant_links(collator) }

  // Leaving the blank spellings out makes no new variants.
  prove every levels: List<Text>, path: List<Text> {
    if spells(names.declared, levels, path) { spells(book.variants, levels, path) }
  }

  // Each entry is above a page or a link, and both are spelled as the book has them.
  prove every script: Script, path: List<Text> {
    if any mark in book.marks { is_within(path_of(mark.term, script, names), path) } {
      is_spelled_in(book, path)
    }
  }

  prove every link in links {
    every path: List<Text> {
      if is_within(link.source.path, path) { is_spelled_in(book, path) }
    }
  }

  printed = cut_links(links, with_pages, names, rules.max_levels)

  prove every link in printed {
    none_blank(link.source.path) and none_blank(link.reference.target.path)
  }

  arabic = build_index(:arabic, book.marks, printed, names, collator, rules)
  english = build_index(:english, book.marks, printed, names, collator, rules)
  similar = similar_entries(arabic, :arabic, names, collator)
    + similar_entries(english, :english, names, collator)
  problems = blank_marks(book.marks)
    + broken_passages(book.marks)
    + blank_spellings(book.variants)
    + ambiguous_spellings(names)
    + broken_references
    + similar
    + near_misses(book.marks, names, collator, similar)
  indexes = Indexes { arabic, english, problems }

  // The mark that gave an entry its pages has one printed there.
  prove every location in with_pages {
    indexes.has_pages_at(cut_location(location, rules.max_levels))
  } by {
    Location { script, path } = location
    found = book.marks.first_where(mark => is_within(path_of(mark.term, script, names), path))
    if found is some(mark) {
      listed_at = cut_short(path_of(mark.term, script, names), rules.max_levels)
      prove is_marked_at(
        book.marks, names, rules.max_levels, script, listed_at, mark.page, mark.kind,
      )
      prove shows(indexes.entries(script), listed_at, :page(mark.page, mark.kind))
        or shows(indexes.entries(script), listed_at, :page(mark.page, :main))
    }
  }

  // Any entry that has pages is among those.
  prove every location: Location {
    if indexes.has_pages_at(location) { with_pages.has(location) }
  }

  indexes
}

fn build_index(
  script: Script,
  marks: [Mark],
  links: [Link],
  names: Names,
  collator: Collator,
  rules: HouseRules,
) -> List<Entry> {
  claim every path: List<Text>, page: Page, kind: Kind {
    shows(result, path, :page(page, kind))
      == (is_marked_at(marks, names, rules.max_levels, script, path, page, kind)
        and not (kind is :ordinary
          and is_marked_at(marks, names, rules.max_levels, script, path, page, :main)))
  }

  claim every path: List<Text>, a: Page, b: Page, kind: Kind {
    shows(result, path, :neighbours(a, b, kind))
      == (are_neighbours(a, b)
        and shows(result, path, :page(a, kind))
        and shows(result, path, :page(b, kind))
        and ((rules.joins_neighbours and kind is not :note(_))
          or is_one_passage(marks, names, rules.max_levels, script, path, a, b, kind)))
  }

  claim every path: List<Text>, reference: Reference {
    if shows(result, path, :reference(reference)) {
      any link in links {
        link.source.script == script and link.source.path == path and link.reference == reference
      }
    }
  }

  claim every path: List<Text> {
    if has_entry(result, path) {
      (any mark in marks {
        is_within(cut_short(path_of(mark.term, script, names), rules.max_levels), path)
      }) or any link in links { is_within(link.source.path, path) }
    }
  }

  claim every parent: List<Text>, a: Text, b: Text {
    if precedes(result, parent, a, b) { collator.puts_before(a, b) }
  }

  claim ranges_are_ordered_and_apart(result)

  pages = page_postings(script, marks, names, rules.max_levels)
  references = links
    .filter(link => link.source.script == script)
    .map(link => Posting { path: link.source.path, item: :reference(link.reference) })
  nest(pages + references, collator, rules.joins_neighbours)
}

fn page_postings(script: Script, marks: [Mark], names: Names, max_levels: u32?) -> List<Posting> {
  claim every path: List<Text>, page: Page, kind: Kind {
    if path.size > 0 {
      is_posted(result, path, :page(page, kind))
        == is_marked_at(marks, names, max_levels, script, path, page, kind)
    }
  }

  claim every path: List<Text>, a: Page, b: Page, kind: Kind {
    if are_neighbours(a, b) {
      is_posted(result, path, :neighbours(a, b, kind))
        == is_one_passage(marks, names, max_levels, script, path, a, b, kind)
    }
  }

  claim every posting in result {
    posting.item is :passage(_) and any mark in marks {
      cut_short(path_of(mark.term, script, names), max_levels) == posting.path
    }
  }

  marks.flat_map(mark => {
    path = path_of(mark.term, script, names)
    passages_of(mark)
      .map(passage => Posting { path: cut_short(path, max_levels), item: :passage(passage) })
  })
}
