// Where all of a book's marks go, in both indexes.

import ./blanks { none_blank }
import ./book { Book, Mark, is_in_passage, is_on }
import ./entries { Location, is_within }
import ./names { Names }
import ./pages { Kind, Page }
import ./terms { cut_short, path_of }
import ./script { Script }

// A book's marks, with all that decides which entries they go under.
pub type Placement {
  pub readonly marks: [Mark],
  pub readonly names: Names,
  pub readonly max_levels: u32?,
  // The entries that have pages, of their own or below them, before any are cut short. These are
  // the ones that a reference may lead to.
  pub readonly with_pages: Set<Location>,
}
  claim every location in @with_pages {
    any mark in @marks {
      is_within(path_of(mark.term, location.script, @names), location.path)
    }
  }
  claim every mark in @marks {
    every script: Script {
      has_each_level(@with_pages, script, path_of(mark.term, script, @names))
    }
  }
  claim every location in @with_pages { none_blank(location.path) }

pub fn Placement.new(book: Book, max_levels: u32?) -> Placement {
  claim result.marks == book.marks and result.max_levels == max_levels
  claim identical(result.names, Names(book.variants))

  names = Names(book.variants)
  var with_pages = Set<Location>()
  for mark in book.marks {
    add_levels(edit with_pages, :arabic, path_of(mark.term, :arabic, names))
    add_levels(edit with_pages, :english, path_of(mark.term, :english, names))
  }

  Placement { marks: book.marks, names, max_levels, with_pages }
}

spec fn has_each_level(with_pages: Set<Location>, script: Script, path: [Text]) -> Bool {
  every parent: List<Text> {
    if is_within(path, parent) { with_pages.has(Location { script, path: parent }) }
  }
}

fn add_levels(edit with_pages: Set<Location>, script: Script, path: [Text]) {
  claim every location: Location {
    with_pages.has(location)
      == ((old with_pages).has(location)
        or (location.script == script and is_within(path, location.path)))
  }

  for at in 0..path.size {
    with_pages.add(Location { script, path: copy path[..at + 1] })
  }
}

// The headings that `mark` is listed under in one index, which may be none.
pub spec fn Placement.path(self, mark: Mark, script: Script) -> [Text] {
  cut_short(path_of(mark.term, script, @names), @max_levels)
}

// Whether a mark of this kind on `page` goes under `entry`.
pub spec fn Placement.has_mark(self, entry: Location, page: Page, kind: Kind) -> Bool {
  entry.path.size > 0 and any mark in @marks {
    mark.kind == kind and is_on(mark, page) and @path(mark, entry.script) == entry.path
  }
}

// Whether one such mark is a passage that has both pages.
pub spec fn Placement.has_passage(self, entry: Location, a: Page, b: Page, kind: Kind) -> Bool {
  any mark in @marks {
    mark.kind == kind
      and is_in_passage(mark, a)
      and is_in_passage(mark, b)
      and @path(mark, entry.script) == entry.path
  }
}

// Returns the entry that's printed for `entry`, under the house's limit on levels.
pub fn Placement.cut(self, entry: Location) -> Location {
  Location { script: entry.script, path: cut_short(entry.path, @max_levels) }
}

// Whether the limit leaves `entry` as it is.
pub spec fn Placement.fits(self, entry: Location) -> Bool {
  if @max_levels is some(limit) { entry.path.size <= max(limit, 1) }
}
