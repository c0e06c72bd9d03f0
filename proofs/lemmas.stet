// The steps that prove `build_indexes`' claims from those of its parts.

part of fihris

// Each entry is above a page or a link, and both are spelled as the book has them.
proof fn sources_are_spelled_in(book: Book, placement: Placement, links: [Link]) {
  require placement.marks == book.marks and identical(placement.names, Names(book.variants))
  require every link in links { has_source_in(link, book.cross_references, placement) }

  claim every script: Script, path: List<Text> {
    if any mark in book.marks { is_within(placement.path(mark, script), path) } {
      is_spelled_in(book, path)
    }
  }

  claim every link in links {
    every path: List<Text> {
      if is_within(link.source.path, path) { is_spelled_in(book, path) }
    }
  }

  // Leaving the blank spellings out makes no new variants.
  prove every levels: List<Text>, path: List<Text> {
    if spells(placement.names.declared, levels, path) { spells(book.variants, levels, path) }
  }

  prove every script: Script, path: List<Text> {
    if any mark in book.marks { is_within(path_of(mark.term, script, placement.names), path) } {
      is_spelled_in(book, path)
    }
  }
}

// The entries that are printed with pages are those of `with_pages` that are within the limit.
proof fn pages_are_where_placed(indexes: Indexes, placement: Placement) {
  require every entry: Location, page: Page, kind: Kind {
    indexes.shows(entry, :page(page, kind))
      == (placement.has_mark(entry, page, kind)
        and not (kind is :ordinary and placement.has_mark(entry, page, :main)))
  }

  claim every entry: Location {
    if indexes.has_pages_at(entry) { placement.with_pages.has(entry) }
  }

  claim every entry in placement.with_pages {
    if placement.fits(entry) { indexes.has_pages_at(entry) }
  } by {
    // The mark that gave the entry its pages has one printed there.
    Location { script, path } = entry
    found = placement.marks.first_where(
      mark => is_within(path_of(mark.term, script, placement.names), path)
    )

    if found is some(mark) {
      listed = Location { script, path: placement.path(mark, script) }
      prove placement.has_mark(listed, mark.page, mark.kind)
      prove indexes.shows(listed, :page(mark.page, mark.kind))
        or indexes.shows(listed, :page(mark.page, :main))
    }
  }
}

// Leaving the blank spellings out of the declarations loses none that count.
proof fn same_spellings_are_declared(book: Book, names: Names) {
  require identical(names, Names(book.variants))
  claim every spelling: Text {
    is_declared(names.declared, spelling) == is_declared(book.variants, spelling)
  }
}
